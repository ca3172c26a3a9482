// Passing a sample that's right first time.
import test_tabs { BrowserTab, css }
import server/scenarios { TestClient, kill, start, wait }
import ../share/samples { Sample, Span, Tolerance }
import ./desk
import ./grading
import ./main { play }
import ./requests
import ./helpers/accounts { signed_in }
import ./helpers/desks { Desk, desk_with_pass, new_desk }
import ./helpers/page_calls {
  closing, for_small, grading_from, passing, reopening, reporting, revising, withdrawing,
}
import ./helpers/races { Lag, only_winner, race }
import ./helpers/screens { pass_graded_small, target_shown, tray, type_intended, type_size }
import ./helpers/sleeves { row_counts, sample_of, spot_on, steps_of }

// The M is meant to be 40 by 53 cm.
fn medium_at(width: Span, length: Span, tolerance: Tolerance = 1.0) -> Sample {
  sample_of(1, length, width, intended: spot_on(1).intended, tolerance: tolerance)
}

test "a pass is a closed request with one step, and lasts through a restart" with scenarios {
  play(() => {
    Desk { cy, medium, .. } = new_desk()
    expect cy.send(reporting(medium, spot_on(1))) fails e
      and e.message == "That's exactly the intended size, so there's nothing to correct."
    expect cy.send(passing(medium)) == 1
    if each(false, true) {
      kill()
      start([])
    }

    request = cy.send(Server.requests.one(1))
    expect request.status is :closed and request.sample == spot_on(1)
    expect steps_of(cy) == ["cy pass"] and request.allowed == [:reopen]
    trays = cy.send(Server.desk.trays())
    expect trays.closed.map(row => row.number) == [1]
    expect trays.to_correct.is_empty() and trays.to_knit.is_empty()
    expect row_counts(cy, medium) == [212]
    expect cy.send(Server.desk.target_of(medium))?.intended == spot_on(1).intended
  })
}

test "a sample that's outside tolerance isn't passed, even with a reason" with scenarios {
  play(() => {
    Desk { cy, medium, .. } = new_desk()
    for sample in [
      medium_at(41.1, 53.0),
      medium_at(40.0, 51.9),
      medium_at(40.0, 53.1, tolerance: 0.0),
    ] {
      expect cy.send(passing(medium, sample, "The buyer agreed")) fails e
        and e.message == "It's outside tolerance, so it has to go to the programmers."
    }

    expect cy.send(Server.desk.of_panel(medium)).is_empty()
    expect cy.send(passing(medium, medium_at(41.0, 52.0))) == 1
    expect cy.send(passing(medium, medium_at(40.0, 53.0, tolerance: 0.0))) == 2
  })
}

test "a pass waits for an open request, and is a checker's or an admin's" with scenarios {
  play(() => {
    Desk { pia, cy, di, medium, .. } = new_desk()
    expect cy.send(reporting(medium, medium_at(40.0, 53.5))) == 1
    expect cy.send(Server.desk.trays()).to_correct.map(row => row.number) == [1]
    expect cy.send(closing(cy, 1, 53.5)) fails e
      and e.message == "cy has sent this request to the programmers, who haven't answered yet."
    expect di.send(passing(medium)) fails e
      and e.message == "Request 1 is already open for this panel."

    cy.send(withdrawing(cy, "It was fine"))
    expect pia.send(passing(medium)) fails e and e.message == "Only a sample checker can do that."
    expect signed_in("admin").send(passing(medium)) == 2
    expect steps_of(cy, 2) == ["Admin pass"]
  })
}

test "a second pass is its panel's latest, in place of the first" with scenarios {
  play(() => {
    Desk { pia, di, medium, .. } = desk_with_pass()
    expect di.send(passing(medium, medium_at(40.0, 53.4))) == 2
    expect di.send(reopening(di, 1, 56.0)) fails e
      and e.message == "Request 2 came later for this panel, so this one can't be reopened."
    first = pia.send(Server.grading.sheet(1))
    expect pia.send(grading_from(first, [for_small(first)])) fails e
      and e.message == "Request 2 came later for this panel, so this one can't be graded from."

    second = pia.send(Server.grading.sheet(2))
    expect pia.send(grading_from(second, [for_small(second)])) == 1
    di.send(reopening(di, 1, 56.0, request: 2))
    expect steps_of(di, 2) == ["di pass", "di reopen"]
  })
}

test "only a panel's current version is passed" with scenarios {
  play(() => {
    Desk { pia, cy, medium, .. } = new_desk()
    second = spot_on(2)
    expect cy.send(passing("no-such-panel")) fails e and e.kind is :not_found
    expect cy.send(passing(medium, second)) fails e and e.message == "That panel has no version 2."
    _ = pia.send(revising(medium, 1, 200))
    expect cy.send(passing(medium)) fails e
      and e.message == "pia has issued version 2, so version 1 is out of date."
    expect cy.send(passing(medium, second)) == 1
  })
}

test "of a pass and a grading of one size that arrive at once, only one goes through" (
  lags: [Lag; 2],
) with scenarios {
  set_time_limit(2m)
  play(() => {
    Desk { pia, cy, small, .. } = desk_with_pass()
    sheet = pia.send(Server.grading.sheet(1))
    winner = only_winner(race(lags, i => if i == 0 {
      cy.post_call(passing(small, spot_on(1, 50.0, width: 37.0)))
    } else {
      pia.post_call(grading_from(sheet, [for_small(sheet)]))
    }))

    expect (cy.send(Server.desk.of_panel(small)).size, row_counts(cy, small))
      == if winner == 0 { (1, [200]) } else { (0, [188, 200]) }
  })
}

test "a pass is saved once, even if the server crashes or its disk fails" with scenarios {
  play(() => {
    Desk { cy, medium, .. } = new_desk()
    same_call = cy.with_header("idempotency-key", "k1")
    _ = simulate(() => same_call.post_call(passing(medium)))
    expect same_call.send(passing(medium)) == 1
    expect cy.send(Server.desk.of_panel(medium)).size == 1 and steps_of(cy) == ["cy pass"]
  })
}

// ## The screens

const its_right = "It's right"
const send_it = "Send to the programmers"

// Fills in the M's report form, against 40 by 53 cm.
fn measuring(by: TestClient, panel_id: Str, width: Str, length: Str) -> BrowserTab {
  tab = by.open_tab("/panels/{panel_id}/report")
  type_size(tab, "Measured", width, length)
  type_size(tab, "Intended", "40.0", "53.0")
  tab
}

test "a checker finds a panel, and says once that its sample is right" with scenarios, test_tabs {
  play(() => {
    Desk { cy, medium, .. } = new_desk()
    tab = cy.open_tab("/")
    tab.click("Report a sample")
    expect tab.texts(css("h1")) == ["Which panel is the sample of?"]
    tab.type("Find a panel", "m")
    wait(1s)
    tab.press("enter")
    expect not tab.is_visible(its_right)
    type_size(tab, "Measured", "40.0", "53.0")
    type_size(tab, "Intended", "40.0", "53.0")
    tab.click(send_it)
    expect tab.is_visible("That's exactly the intended size, so there's nothing to correct.")

    tab.set_network(each(:ok, :lost_request(1), :lost_reply(1), :repeat(5s)))
    tab.click(its_right)
    wait(45s)
    expect tab.address() == "/requests/1" and tab.is_visible("Version 1 was knitted and passed.")
    expect tab.texts(css("ol p")) == [
      "cy passed a sample of version 1 straight away",
      "Within tolerance: 40.0 × 53.0 cm against 40.0 × 53.0 cm, ±1.0 cm",
    ]

    tab.visit("/")
    expect tray(tab, "Lately closed") == ["Aran · Sleeve · M", "Version 1 passed"]
    expect tray(tab, "To correct") + tray(tab, "To knit") == ["0", "0"]
    tab.visit("/panels/{medium}")
    expect tab.texts(css(".list li")) == ["Request 1 Within tolerance, from version 1 Closed"]
    tab.click("Report a sample")
    expect target_shown(tab) == ["40.0", "53.0", "1.0"] and tab.value("Measured length, cm") == ""
  })
}

test "the form only offers a pass while both sizes are within tolerance" with scenarios, test_tabs {
  play(() => {
    Desk { cy, medium, .. } = new_desk()
    tab = measuring(cy, medium, "", "")
    for (width, length, tolerance, is_offered) in [
      ("41.1", "53.0", "1.0", false),
      ("40.0", "51.9", "1.0", false),
      ("40.0", "53.0", "0", true),
      ("40.0", "53.1", "0", false),
      ("40.0", "53.0", "", false),
      ("40.0", "", "1.0", false),
      ("41.0", "52.0", "1.0", true),
    ] {
      type_size(tab, "Measured", width, length)
      tab.type("Tolerance, ± cm", tolerance)
      expect tab.is_visible(its_right) == is_offered and tab.is_visible(send_it)
    }

    tab.type("Note for the programmer", "Washed once")
    tab.click(its_right)
    expect tab.texts(css("ol p"))[1..]
      == ["Within tolerance: 41.0 × 52.0 cm against 40.0 × 53.0 cm, ±1.0 cm", "Washed once"]
  })
}

test "a good sample still goes to the programmers, by its button or by Enter"
    with scenarios, test_tabs {
  play(() => {
    Desk { cy, di, medium, .. } = new_desk()
    (tab, other) = (measuring(cy, medium, "40.0", "53.5"), measuring(di, medium, "40.0", "53.0"))
    if each(true, false) {
      tab.click(send_it)
    } else {
      tab.press_in("Measured length, cm", "enter")
    }

    other.click(its_right)
    expect other.is_visible("Request 1 is already open for this panel.")
    expect cy.send(Server.desk.of_panel(medium)).map(row => row.status) == [:to_correct]
  })
}

test "a version that's issued while the form is open isn't passed in place of the knitted one"
    with scenarios, test_tabs {
  play(() => {
    Desk { pia, cy, medium, .. } = new_desk()
    tab = measuring(cy, medium, "40.0", "53.0")
    _ = pia.send(revising(medium, 1, 200))
    if each(true, false) { wait(15s) }  // for the screen to hear of it
    for _ in 0..2 { tab.click(its_right) }
    tab.type("Version that was knitted", "1")
    tab.click(its_right)
    expect tab.is_visible("pia has issued version 2, so version 1 is out of date.")
    expect cy.send(Server.desk.of_panel(medium)).is_empty()
  })
}

test "another size is graded from a pass, and is then passed itself" with scenarios, test_tabs {
  play(() => {
    desk = desk_with_pass()
    tab = desk.pia.open_tab("/requests/1")
    tab.click("Grade the other sizes")
    type_intended(tab, "S", "37.0", "46.5")
    expect tab.texts(css(".scaled")) == ["Scaled: 92.5", "Scaled: 186.0"]
    tab.click("Issue the picked sizes")
    expect tab.is_visible("92 stitches × 188 rows")

    pass_graded_small(desk)
    tab.visit("/requests/1/grade")
    expect tab.is_visible("Request 2 passed its current version.") and tab.is_disabled("Grade S")
  })
}
