import server/scenarios { anonymous }
import ./desk
import ./main { play }
import ./requests
import ./helpers/accounts { checker, programmer }
import ./helpers/desks { Desk, desk_with_long_sleeve }
import ./helpers/page_calls {
  closing, issuing, remeasuring, reopening, reporting, revising, sending_back, withdrawing,
}
import ./helpers/races { Lag, only_winner, race }
import ./helpers/sleeves { add_sleeve, row_counts, sample_of, sleeve }

test "a report is of a real version that came out wrong, and comes from a checker" with scenarios {
  play(() => {
    (pia, cy) = (programmer("pia"), checker("cy"))
    id = add_sleeve(pia)
    expect pia.send(reporting(id)) fails e and e.message == "Only a sample checker can do that."
    expect cy.send(reporting(id, sample_of(2))) fails e
      and e.message == "That panel has no version 2."
    expect cy.send(reporting(id, sample_of(1, 49.0))) fails e
      and e.message == "That's exactly the intended size, so there's nothing to correct."
    expect cy.send(reporting(id)) == 1
    expect cy.send(reporting(id)) fails e
      and e.message == "Request 1 is already open for this panel."
    expect cy.send(reporting(add_sleeve(pia, sleeve("L")))) == 2
    expect anonymous().send(Server.requests.one(1)) fails e and e.kind is :signed_out
  })
}

test "two checkers report one panel at once, and only one request is opened" (lags: [Lag; 2])
    with scenarios {
  play(() => {
    (id, checkers) = (add_sleeve(programmer("pia")), [checker("cy"), checker("di")])
    samples = [sample_of(1, 53.0), sample_of(1, 52.0)]
    winner = only_winner(race(lags, i => checkers[i].post_call(reporting(id, samples[i]))))
    expect checkers[0].send(Server.desk.of_panel(id)).map(row => row.sample) == [samples[winner]]
  })
}

test "a checker replaces a sample's figures, and the history keeps both" with scenarios {
  play(() => {
    Desk { pia, cy, di, .. } = desk_with_long_sleeve()
    (measuring, late) = (remeasuring(cy, sample_of(1, 52.0)), remeasuring(cy, sample_of(1, 54.0)))
    expect pia.send(measuring) fails e and e.kind is :forbidden
    di.send(measuring)
    expect cy.send(late) fails e and e.code == "changed_elsewhere"

    request = pia.send(Server.requests.one(1))
    expect request.sample == sample_of(1, 52.0)
    expect request.history.map(it => "{it.author} {it.step.name} {it.sample.measured.length}")
      == ["cy report 53.0", "di remeasure 52.0"]
  })
}

test "withdrawing takes a reason, is final, and frees the panel for a new report" with scenarios {
  play(() => {
    Desk { pia, cy, di, medium, .. } = desk_with_long_sleeve()
    withdrawal = withdrawing(cy, "Wrong panel")
    expect pia.send(withdrawal) fails e and e.kind is :forbidden
    expect cy.send(withdrawing(cy, "")) fails e and e.message == "Say why it's being withdrawn."
    cy.send(withdrawal)
    expect di.send(withdrawal) fails e and e.message == "cy has withdrawn this request."
    expect cy.send(Server.requests.one(1)).allowed.is_empty()
    expect cy.send(reporting(medium)) == 2
  })
}

test "a checker closes a request once the new version has been knitted" with scenarios {
  play(() => {
    Desk { pia, cy, .. } = desk_with_long_sleeve()
    expect cy.send(closing(cy, 1, 49.0)) fails e
      and e.message == "cy has sent this request to the programmers, who haven't answered yet."
    _ = pia.send(issuing(pia, 200))
    expect pia.send(closing(pia, 2, 49.0)) fails e and e.kind is :forbidden
    expect pia.send(reopening(pia, 2, 52.0)) fails e and e.kind is :forbidden
    expect cy.send(closing(cy, 1, 49.0)) fails e
      and e.message == "pia has issued version 2, so version 1 is out of date."
    expect cy.send(closing(cy, 2, 50.1)) fails e
      and e.message == "It's outside tolerance, so say why it's acceptable."

    cy.send(each(closing(cy, 2, 50.0), closing(cy, 2, 50.1, note: "The buyer agreed")))
    expect cy.send(Server.requests.one(1)).status is :closed
  })
}

test "a second correction is scaled from the second sample's version" with scenarios {
  play(() => {
    Desk { pia, cy, medium, .. } = desk_with_long_sleeve()
    _ = pia.send(issuing(pia, 188))
    cy.send(reopening(cy, 2, 45.0))

    // 188 × 49 ÷ 45 is about 205. From version 1 it would be 231, between 224 and 236.
    expect pia.send(issuing(pia, each(224, 236))) fails e and e.kind is :invalid
    expect pia.send(issuing(pia, 200)) == 3
    expect row_counts(pia, medium) == [200, 188, 212]
  })
}

test "a version that was revised while it was being knitted can't be passed" with scenarios {
  play(() => {
    Desk { pia, cy, medium, .. } = desk_with_long_sleeve()
    _ = pia.send(issuing(pia, 200))
    stale = closing(cy, 2, 49.0)
    _ = pia.send(revising(medium, 2, 188))
    expect cy.send(stale) fails e and e.code == "changed_elsewhere"
    expect cy.send(closing(cy, 2, 49.0)) fails e
      and e.message == "pia has issued version 3, so version 2 is out of date."
  })
}

test "a late close doesn't undo a whole round that came after it" with scenarios {
  play(() => {
    Desk { pia, cy, .. } = desk_with_long_sleeve()
    _ = pia.send(issuing(pia, 200))
    late = closing(cy, 2, 49.0)
    cy.send(reopening(cy, 2, 52.0))
    pia.send(sending_back(pia, "The tension was off"))
    expect cy.send(late) fails e and e.code == "changed_elsewhere"
  })
}
