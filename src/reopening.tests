// Reopening a closed request, and what stops that.
import test_tabs { css }
import server/scenarios { wait }
import ../share/samples { Dimensions }
import ./main { play }
import ./requests
import ./helpers/desks { Desk, desk_with_intended_sizes, desk_with_long_sleeve }
import ./helpers/page_calls {
  closing, for_small, grading_from, issuing, passing, reopening, reporting, revising, sending_back,
  withdrawing,
}
import ./helpers/races { Lag, only_winner, race }
import ./helpers/screens { graded_since, target_shown, type_size }
import ./helpers/sleeves { sample_of, spot_on }

// ## A later request

const superseded = "Request 2 came later for this panel, so this one can't be reopened."

test "a closed request can be reopened, unless its panel has another" with scenarios {
  play(() => {
    Desk { pia, cy, medium, .. } = desk_with_long_sleeve()
    _ = pia.send(issuing(pia, 200))
    cy.send(closing(cy, 2, 49.0))
    _ = cy.send(reporting(medium, sample_of(2)))
    expect cy.send(reopening(cy, 2, 52.0)) fails e and e.message == superseded
    cy.send(withdrawing(cy, "A twin", request: 2))
    cy.send(reopening(cy, 2, 52.0))
    expect cy.send(Server.requests.one(1)).status is :to_correct
  })
}

// Request 1 shortens the sleeve to 49 cm, and Di passes version 2.
fn pass_at_49(desk: Desk) {
  _ = desk.pia.send(issuing(desk.pia, 200))
  desk.di.send(closing(desk.di, 2, 50.0))
}

// Request 2 lengthens it to 56 cm, and Di passes version 3.
fn pass_at_56(desk: Desk) {
  longer = sample_of(2, 50.0, intended: Dimensions { width: 40.0, length: 56.0 })
  _ = desk.cy.send(reporting(desk.medium, longer))
  _ = desk.pia.send(issuing(desk.pia, 224, request: 2))
  desk.di.send(closing(desk.di, 3, 56.0, request: 2))
}

test "an old request isn't reopened past a later one, which can be" with scenarios {
  play(() => {
    desk = desk_with_long_sleeve()
    pass_at_49(desk)
    from_old_form = reopening(desk.di, 3, 56.0)
    pass_at_56(desk)
    for attempt in [reopening(desk.di, 3, 56.0), from_old_form] {
      expect desk.di.send(attempt) fails e and e.message == superseded
    }

    expect desk.di.send(Server.requests.one(1)).history.size == 3
    desk.di.send(reopening(desk.di, 3, 59.0, request: 2))
    latest = desk.di.send(Server.requests.one(2))
    expect latest.status is :to_correct
    expect latest.sample.intended == Dimensions { width: 40.0, length: 56.0 }
  })
}

test "an old request's screen links to the later one, in place of its form"
    with scenarios, test_tabs {
  play(() => {
    desk = desk_with_long_sleeve()
    pass_at_49(desk)
    tab = desk.cy.open_tab("/requests/1")
    tab.click("Reopen it with a later sample")
    tab.type("Version that was knitted", "2")
    tab.type("Measured width, cm", "40")
    tab.type("Measured length, cm", "56")
    tab.set_network(:late_request(5s))
    tab.click("Reopen the request")
    pass_at_56(desk)
    wait(10s)
    expect tab.has_text(css("body"), superseded)
    expect desk.di.send(Server.requests.one(1)).history.size == 3

    tab.set_network(:ok)
    tab.reload()
    expect not tab.is_visible("Reopen it with a later sample")
    tab.click("Request 2")
    expect tab.address() == "/requests/2" and tab.is_visible("Reopen it with a later sample")
  })
}

test "a later request that was withdrawn doesn't stop a reopening" with scenarios {
  play(() => {
    desk = desk_with_long_sleeve()
    pass_at_49(desk)
    wider = sample_of(2, intended: Dimensions { width: 44.0, length: 56.0 })
    _ = desk.di.send(reporting(desk.medium, wider))
    desk.di.send(withdrawing(desk.di, "Wrong panel", request: 2))
    desk.di.send(reopening(desk.di, 2, 52.0))
    expect desk.di.send(Server.requests.one(1)).sample == sample_of(2, 52.0)
  })
}

test "the refusal names the panel's highest request that wasn't withdrawn" with scenarios {
  play(() => {
    desk = desk_with_long_sleeve()
    pass_at_49(desk)
    pass_at_56(desk)
    for _ in 3..=4 {
      number = desk.di.send(reporting(desk.medium, sample_of(3)))
      desk.pia.send(sending_back(desk.di, "The yarn", request: number))
      desk.di.send(
        if number == 3 {
          closing(desk.di, 3, 49.0, request: number)
        } else {
          withdrawing(desk.di, "A twin", request: number)
        }
      )
    }

    expect desk.di.send(reporting(desk.large)) == 5
    expect desk.di.send(reopening(desk.di, 3, 52.0)) fails e
      and e.message == "Request 3 came later for this panel, so this one can't be reopened."
    expect [1, 2, 3, 4, 5].map(number => desk.di.send(Server.requests.one(number)).obstacles)
      == [[:later_request(3)], [:later_request(3)], [], [], []]
  })
}

// ## A later grading

// Request 4 passed the S's version 1 at 37.0 × 50.0 cm. Its version 2 was revised to 92 × 212.
fn with_small_passed() -> Desk {
  desk = desk_with_intended_sizes()
  expect desk.cy.send(passing(desk.small, spot_on(1, 50.0, width: 37.0))) == 4
  _ = desk.pia.send(revising(desk.small, 1, 212, stitches: 92))
  desk
}

test "a request that was closed before its panel was graded can't be reopened to undo that"
    with scenarios, test_tabs {
  play(() => {
    (desk, offer) = (with_small_passed(), "Reopen it with a later sample")
    tab = desk.di.open_tab("/requests/4")
    expect tab.is_visible(offer) and not tab.is_visible(graded_since)
    desk.grade_small(37.0, 46.5, 188)

    expect desk.di.send(reopening(desk.di, 3, 47.0, width: 37.0, request: 4)) fails e
      and e.message == graded_since
    expect desk.di.send(Server.requests.one(4)).history.size == 1
    wait(15s)
    expect not tab.is_visible(offer) and tab.is_visible(graded_since)

    tab.click("Report the sample afresh.")
    expect target_shown(tab) == ["37.0", "46.5", "1.0"]
    tab.type("Version that was knitted", "3")
    type_size(tab, "Measured", "37", "47")
    tab.click("It's right")
    expect tab.address() == "/requests/5" and tab.is_visible(offer)
    desk.di.send(reopening(desk.di, 1, 56.0))
  })
}

test "of a grading and a reopening that arrive at once, only one is taken" (lags: [Lag; 2])
    with scenarios {
  set_time_limit(2m)
  play(() => {
    desk = with_small_passed()
    sheet = desk.sheet()
    reopen = reopening(desk.di, 2, 53.0, width: 37.0, request: 4)
    winner = only_winner(race(lags, i => if i == 0 {
      desk.pia.post_call(grading_from(sheet, [for_small(sheet)]))
    } else {
      desk.di.post_call(reopen)
    }))

    expect (desk.rows().0, desk.di.send(Server.requests.one(4)).status)
      == if winner == 0 { ([188, 212, 200], :closed) } else { ([212, 200], :to_correct) }
  })
}

// ## Both

test "a screen gives both reasons with their links, and a refusal only the later request"
    with scenarios, test_tabs {
  play(() => {
    desk = with_small_passed()
    desk.grade_small(37.0, 46.5, 188)
    expect desk.cy.send(passing(desk.small, spot_on(3, 47.0, width: 37.0))) == 5
    later = "Request 5 came later for this panel, so this one can't be reopened."
    tab = desk.di.open_tab("/requests/4")
    expect not tab.is_visible("Reopen it with a later sample")
    expect tab.texts(css(".alert")) == ["Version 1 was knitted and passed.", later, graded_since]
    expect tab.texts(css(".alert a")) == ["Request 5", "Report the sample afresh."]
    expect tab.attribute("Request 5", "href") == "/requests/5"
    expect tab.attribute("Report the sample afresh.", "href") == "/panels/{desk.small}/report"
    expect desk.di.send(reopening(desk.di, 3, 50.0, width: 37.0, request: 4)) fails e
      and e.message == later
  })
}
