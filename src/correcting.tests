import server/scenarios { kill, start }
import ./main { play }
import ./requests
import ./helpers/accounts { checker, programmer }
import ./helpers/desks { Desk, desk_with_long_sleeve }
import ./helpers/page_calls { issuing, remeasuring, reporting, revising, sending_back }
import ./helpers/races { Lag, only_winner, race }
import ./helpers/sleeves { add_sleeve, row_counts, sample_of }

test "a correction is one of the choices, and goes to the checkers" with scenarios {
  play(() => {
    Desk { pia, cy, medium, .. } = desk_with_long_sleeve()
    expect cy.send(issuing(cy, 200)) fails e and e.message == "Only a programmer can do that."
    for rows in [196, 176] {
      expect pia.send(issuing(pia, rows)) fails e
        and e.message == "Those counts aren't among the choices for this sample."
    }

    expect pia.send(issuing(pia, 212)) fails e
      and e.message == "Those are the same counts as version 1."
    expect pia.send(issuing(pia, 200)) == 2
    expect row_counts(pia, medium) == [200, 212]
    expect cy.send(Server.requests.one(1)).allowed == [:close, :reopen, :withdraw]
    expect pia.send(Server.requests.one(1)).allowed.is_empty()
  })
}

test "a sample of a version that has a successor can only be sent back" with scenarios {
  play(() => {
    (pia, cy) = (programmer("pia"), checker("cy"))
    id = add_sleeve(pia)
    _ = programmer("raj").send(revising(id, 1, 224))
    _ = cy.send(reporting(id, sample_of(1)))
    expect pia.send(Server.requests.one(1)).knitted.program.rows.total == 212
    expect pia.send(issuing(pia, 200)) fails e
      and e.message == "raj has issued version 2, so version 1 is out of date."

    sending = sending_back(pia, "Try Raj's")
    expect cy.send(sending) fails e and e.kind is :forbidden
    expect pia.send(sending_back(pia, " ")) fails e and e.field == "note"
    pia.send(sending)
    expect pia.send(Server.requests.one(1)).status is :to_knit and row_counts(pia, id) == [224, 212]
  })
}

test "a correction isn't issued from figures that have since been replaced" with scenarios {
  play(() => {
    Desk { pia, cy, .. } = desk_with_long_sleeve()
    stale = issuing(pia, 200)  // That's a choice for both measurements.
    cy.send(remeasuring(cy, sample_of(1, 51.0)))
    expect pia.send(stale) fails e and e.code == "changed_elsewhere"
  })
}

test "of two corrections and a revision that are sent at once, only one is issued" (lags: [Lag; 3])
    with scenarios {
  play(() => {
    Desk { pia, raj, medium, .. } = desk_with_long_sleeve()
    programmers = [copy raj, programmer("sam"), copy pia]
    attempts = [issuing(pia, 188), issuing(pia, 200), revising(medium, 1, 224)]
    winner = only_winner(race(lags, i => programmers[i].post_call(attempts[i])))
    expect row_counts(pia, medium) == [[188, 200, 224][winner], 212]
    expect pia.send(Server.requests.one(1)).status
      == if winner == 2 { :to_correct } else { :to_knit }
  })
}

test "a correction is issued once, even if the server crashes or its disk fails" with scenarios {
  play(() => {
    Desk { pia, medium, .. } = desk_with_long_sleeve()
    (same_call, correction) = (pia.with_header("idempotency-key", "k1"), issuing(pia, 200))
    _ = simulate(() => same_call.post_call(correction))
    expect same_call.send(correction) == 2
    kill()
    start([])
    expect row_counts(pia, medium) == [200, 212]
    expect pia.send(Server.requests.one(1)).history.map(entry => entry.step) == [:report, :issue]
  })
}
