import test_tabs { css }
import server/scenarios { anonymous, wait }
import ../share/samples { Dimensions }
import ./desk
import ./main { play }
import ./requests
import ./helpers/accounts { checker, programmer }
import ./helpers/desks { Desk, desk_with_long_sleeve }
import ./helpers/page_calls {
  closing, issuing, remeasuring, reopening, reporting, revising, sending_back, withdrawing,
}
import ./helpers/races { Lag, only_winner, race }
import ./helpers/sleeves { add_sleeve, row_counts, sample_of, sleeve }

test "a report is of a real version that came out wrong, and comes from a checker" with scenarios {
  play(() => {
    (pia, cy) = (programmer("pia"), checker("cy"))
    id = add_sleeve(pia)
    expect pia.send(reporting(id)) fails e and e.message == "Only a sample checker can do that."
    expect cy.send(reporting(id, sample_of(2))) fails e
      and e.message == "That panel has no version 2."
    expect cy.send(reporting(id, sample_of(1, 49.0))) fails e
      and e.message == "That's exactly the intended size, so there's nothing to correct."
    expect cy.send(reporting(id)) == 1
    expect cy.send(reporting(id)) fails e
      and e.message == "Request 1 is already open for this panel."
    expect cy.send(reporting(add_sleeve(pia, sleeve("L")))) == 2
    expect anonymous().send(Server.requests.one(1)) fails e and e.kind is :signed_out
  })
}

test "two checkers report one panel at once, and only one request is opened" (lags: [Lag; 2])
    with scenarios {
  play(() => {
    (id, checkers) = (add_sleeve(programmer("pia")), [checker("cy"), checker("di")])
    samples = [sample_of(1, 53.0), sample_of(1, 52.0)]
    winner = only_winner(race(lags, i => checkers[i].post_call(reporting(id, samples[i]))))
    expect checkers[0].send(Server.desk.of_panel(id)).map(row => row.sample) == [samples[winner]]
  })
}

test "a checker replaces a sample's figures, and the history keeps both" with scenarios {
  play(() => {
    Desk { pia, cy, di, .. } = desk_with_long_sleeve()
    (measuring, late) = (remeasuring(cy, sample_of(1, 52.0)), remeasuring(cy, sample_of(1, 54.0)))
    expect pia.send(measuring) fails e and e.kind is :forbidden
    di.send(measuring)
    expect cy.send(late) fails e and e.code == "changed_elsewhere"

    request = pia.send(Server.requests.one(1))
    expect request.sample == sample_of(1, 52.0)
    expect request.history.map(it => "{it.author} {it.step.name} {it.sample.measured.length}")
      == ["cy report 53.0", "di remeasure 52.0"]
  })
}

test "withdrawing takes a reason, is final, and frees the panel for a new report" with scenarios {
  play(() => {
    Desk { pia, cy, di, medium, .. } = desk_with_long_sleeve()
    withdrawal = withdrawing(cy, "Wrong panel")
    expect pia.send(withdrawal) fails e and e.kind is :forbidden
    expect cy.send(withdrawing(cy, "")) fails e and e.message == "Say why it's being withdrawn."
    cy.send(withdrawal)
    expect di.send(withdrawal) fails e and e.message == "cy has withdrawn this request."
    expect cy.send(Server.requests.one(1)).allowed.is_empty()
    expect cy.send(reporting(medium)) == 2
  })
}

test "a checker closes a request once the new version has been knitted" with scenarios {
  play(() => {
    Desk { pia, cy, .. } = desk_with_long_sleeve()
    expect cy.send(closing(cy, 1, 49.0)) fails e
      and e.message == "cy has sent this request to the programmers, who haven't answered yet."
    _ = pia.send(issuing(pia, 200))
    expect pia.send(closing(pia, 2, 49.0)) fails e and e.kind is :forbidden
    expect pia.send(reopening(pia, 2, 52.0)) fails e and e.kind is :forbidden
    expect cy.send(closing(cy, 1, 49.0)) fails e
      and e.message == "pia has issued version 2, so version 1 is out of date."
    expect cy.send(closing(cy, 2, 50.1)) fails e
      and e.message == "It's outside tolerance, so say why it's acceptable."

    cy.send(each(closing(cy, 2, 50.0), closing(cy, 2, 50.1, note: "The buyer agreed")))
    expect cy.send(Server.requests.one(1)).status is :closed
  })
}

test "a second correction is scaled from the second sample's version" with scenarios {
  play(() => {
    Desk { pia, cy, medium, .. } = desk_with_long_sleeve()
    _ = pia.send(issuing(pia, 188))
    cy.send(reopening(cy, 2, 45.0))

    // 188 × 49 ÷ 45 is about 205. From version 1 it would be 231, between 224 and 236.
    expect pia.send(issuing(pia, each(224, 236))) fails e and e.kind is :invalid
    expect pia.send(issuing(pia, 200)) == 3
    expect row_counts(pia, medium) == [200, 188, 212]
  })
}

test "a version that was revised while it was being knitted can't be passed" with scenarios {
  play(() => {
    Desk { pia, cy, medium, .. } = desk_with_long_sleeve()
    _ = pia.send(issuing(pia, 200))
    stale = closing(cy, 2, 49.0)
    _ = pia.send(revising(medium, 2, 188))
    expect cy.send(stale) fails e and e.code == "changed_elsewhere"
    expect cy.send(closing(cy, 2, 49.0)) fails e
      and e.message == "pia has issued version 3, so version 2 is out of date."
  })
}

test "a late close doesn't undo a whole round that came after it" with scenarios {
  play(() => {
    Desk { pia, cy, .. } = desk_with_long_sleeve()
    _ = pia.send(issuing(pia, 200))
    late = closing(cy, 2, 49.0)
    cy.send(reopening(cy, 2, 52.0))
    pia.send(sending_back(pia, "The tension was off"))
    expect cy.send(late) fails e and e.code == "changed_elsewhere"
  })
}

test "a closed request can be reopened, unless its panel has another" with scenarios {
  play(() => {
    Desk { pia, cy, medium, .. } = desk_with_long_sleeve()
    _ = pia.send(issuing(pia, 200))
    cy.send(closing(cy, 2, 49.0))
    _ = cy.send(reporting(medium, sample_of(2)))
    expect cy.send(reopening(cy, 2, 52.0)) fails e and e.message == superseded
    cy.send(withdrawing(cy, "A twin", request: 2))
    cy.send(reopening(cy, 2, 52.0))
    expect cy.send(Server.requests.one(1)).status is :to_correct
  })
}

// ## Reopening an old request

// Request 1 shortens the sleeve to 49 cm, and Di passes version 2.
fn pass_at_49(desk: Desk) {
  _ = desk.pia.send(issuing(desk.pia, 200))
  desk.di.send(closing(desk.di, 2, 50.0))
}

// Request 2 lengthens it to 56 cm, and Di passes version 3.
fn pass_at_56(desk: Desk) {
  longer = sample_of(2, 50.0, intended: Dimensions { width: 40.0, length: 56.0 })
  _ = desk.cy.send(reporting(desk.medium, longer))
  _ = desk.pia.send(issuing(desk.pia, 224, request: 2))
  desk.di.send(closing(desk.di, 3, 56.0, request: 2))
}

const superseded = "Request 2 came later for this panel, so this one can't be reopened."

test "an old request isn't reopened past a later one, which can be" with scenarios {
  play(() => {
    desk = desk_with_long_sleeve()
    pass_at_49(desk)
    from_old_form = reopening(desk.di, 3, 56.0)
    pass_at_56(desk)
    for attempt in [reopening(desk.di, 3, 56.0), from_old_form] {
      expect desk.di.send(attempt) fails e and e.message == superseded
    }

    expect desk.di.send(Server.requests.one(1)).history.size == 3
    desk.di.send(reopening(desk.di, 3, 59.0, request: 2))
    latest = desk.di.send(Server.requests.one(2))
    expect latest.status is :to_correct
    expect latest.sample.intended == Dimensions { width: 40.0, length: 56.0 }
  })
}

test "an old request's screen links to the later one, in place of its form"
    with scenarios, test_tabs {
  play(() => {
    desk = desk_with_long_sleeve()
    pass_at_49(desk)
    tab = desk.cy.open_tab("/requests/1")
    tab.click("Reopen it with a later sample")
    tab.type("Version that was knitted", "2")
    tab.type("Measured width, cm", "40")
    tab.type("Measured length, cm", "56")
    tab.set_network(:late_request(5s))
    tab.click("Reopen the request")
    pass_at_56(desk)
    wait(10s)
    expect tab.has_text(css("body"), superseded)
    expect desk.di.send(Server.requests.one(1)).history.size == 3

    tab.set_network(:ok)
    tab.reload()
    expect not tab.is_visible("Reopen it with a later sample")
    tab.click("Request 2")
    expect tab.address() == "/requests/2" and tab.is_visible("Reopen it with a later sample")
  })
}

test "a later request that was withdrawn doesn't stop a reopening" with scenarios {
  play(() => {
    desk = desk_with_long_sleeve()
    pass_at_49(desk)
    wider = sample_of(2, intended: Dimensions { width: 44.0, length: 56.0 })
    _ = desk.di.send(reporting(desk.medium, wider))
    desk.di.send(withdrawing(desk.di, "Wrong panel", request: 2))
    desk.di.send(reopening(desk.di, 2, 52.0))
    expect desk.di.send(Server.requests.one(1)).sample == sample_of(2, 52.0)
  })
}

test "the refusal names the panel's highest request that wasn't withdrawn" with scenarios {
  play(() => {
    desk = desk_with_long_sleeve()
    pass_at_49(desk)
    pass_at_56(desk)
    for _ in 3..=4 {
      number = desk.di.send(reporting(desk.medium, sample_of(3)))
      desk.pia.send(sending_back(desk.di, "The yarn", request: number))
      desk.di.send(
        if number == 3 {
          closing(desk.di, 3, 49.0, request: number)
        } else {
          withdrawing(desk.di, "A twin", request: number)
        }
      )
    }

    expect desk.di.send(reporting(desk.large)) == 5
    expect desk.di.send(reopening(desk.di, 3, 52.0)) fails e
      and e.message == "Request 3 came later for this panel, so this one can't be reopened."
    expect [1, 2, 3, 4, 5].map(number => desk.di.send(Server.requests.one(number)).superseded_by)
      == [3, 3, none, none, none]
  })
}
