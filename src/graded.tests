// What the desk shows after a grading.
import test_tabs { css }
import server/scenarios { kill, start, wait }
import ./desk
import ./main { play }
import ./requests
import ./helpers/desks {
  Desk, desk_with_closed_request, desk_with_graded_sizes, desk_with_intended_sizes,
}
import ./helpers/forced_states { with_reopening_past_grading }
import ./helpers/page_calls {
  closing, for_large, for_small, grading_both, grading_from, issuing, passing, reopening, revising,
}
import ./helpers/races { Lag, only_winner, race }
import ./helpers/screens { sampled_again, target_shown, type_size, warnings }
import ./helpers/sleeves { edit_details, sleeve, spot_on }

const from_request_1 = "Graded from request 1 Intended 37.0 × 46.5 cm, expected 36.8 × 47.0 cm"

test "a graded version's screen and ticket say where it came from" with scenarios, test_tabs {
  play(() => {
    desk = desk_with_graded_sizes()
    kill()
    start([])
    tab = desk.cy.open_tab("/panels/{desk.small}")

    // That's under the current version, and in its row of the table.
    expect tab.texts(css(".graded-from")) == [from_request_1, from_request_1]
    tab.click("Knitting ticket")
    expect tab.texts(css(".ticket strong")) == ["v2", "92", "188"]
    expect tab.texts(css(".ticket .graded-from")) == [from_request_1]
    tab.click("Graded from request 1")
    expect tab.texts(css(".graded-sizes li")) == [
      "Aran · Sleeve · S, version 2 92 stitches × 188 rows Intended 37.0 × 46.5 cm, expected 36.8 × 47.0 cm",
      "Aran · Sleeve · L, version 2 116 stitches × 216 rows Intended 46.0 × 52.5 cm, expected 46.4 × 54.0 cm",
    ]

    tab.visit("/panels/{desk.small}/versions/1")
    expect tab.count(css(".graded-from")) == 0
  })
}

test "a request lists the latest version that it gave each size, whatever came later"
    with scenarios, test_tabs {
  play(() => {
    desk = desk_with_closed_request()
    tab = desk.cy.open_tab("/requests/1")
    expect tab.count(css(".graded-sizes")) == 0
    _ = desk.pia.send(grading_both(desk.sheet()))
    sheet = desk.sheet()
    _ = desk.raj.send(grading_from(sheet, [for_large(sheet, rows: 204)]))
    _ = desk.raj.send(revising(desk.small, 2, 176))
    edit_details(desk.raj, desk.small, sleeve("Small"))
    desk.interrupt(:reopen)
    tab.reload()
    expect tab.texts(css(".graded-sizes a"))
      == ["Aran · Sleeve · Small, version 2", "Aran · Sleeve · L, version 3"]
    tab.click("Aran · Sleeve · Small, version 2")
    expect tab.texts(css(".ticket .graded-from")) == [from_request_1]
    expect desk.cy.send(Server.requests.one(desk.report(desk.large))).graded.is_empty()
  })
}

// ## When the sample is overtaken

// Gives the sizes that warn, which has to be because the M has been sampled again.
fn warned(desk: Desk) -> Text {
  var sizes = ""
  for (size, id) in [("S", copy desk.small), ("M", copy desk.medium), ("L", copy desk.large)] {
    shown = warnings(desk.cy, id)
    if shown.is_empty() { continue }
    expect shown == [sampled_again]
    sizes.add(size)
  }

  sizes
}

test "graded sizes warn from a reopening until they're graded again" with scenarios, test_tabs {
  play(() => {
    desk = desk_with_graded_sizes()
    expect warned(desk) == ""
    desk.di.send(reopening(desk.di, 2, 53.0))
    expect warned(desk) == "SL" and desk.rows() == ([188, 200], [216, 228])
    _ = desk.pia.send(issuing(desk.pia, 188))
    desk.di.send(closing(desk.di, 3, 49.8))
    expect warned(desk) == "SL"
    tab = desk.cy.open_tab("/panels/{desk.small}/versions/2")
    expect tab.texts(css(".graded-from")) == [from_request_1]

    sheet = desk.sheet()
    _ = desk.pia.send(grading_from(sheet, [for_small(sheet, rows: 176)]))
    expect warned(desk) == "L"
    tab.visit("/panels/{desk.large}/versions/1")
    expect tab.texts(css(".alert")) == ["This is an old version. The current one is 2."]
  })
}

test "a later request warns unless it's withdrawn, and a reopening warns even then"
    with scenarios, test_tabs {
  play(() => {
    desk = desk_with_graded_sizes()
    later = desk.report(desk.medium)
    expect warned(desk) == "SL"
    desk.withdraw(later)
    expect warned(desk) == ""

    // A new version isn't a new sample.
    desk.interrupt(:revise_medium)
    expect warned(desk) == ""
    if each(true, false) {
      desk.pass(desk.report(desk.medium))
    } else {
      desk.interrupt(:reopen)
      desk.withdraw(1)
    }

    expect warned(desk) == "SL"
  })
}

test "a graded version stops warning once it's passed or replaced" with scenarios, test_tabs {
  play(() => {
    desk = desk_with_graded_sizes()
    desk.interrupt(:reopen_and_close)
    own = desk.report(desk.large)
    expect warned(desk) == "SL"
    desk.pass(own)
    expect warned(desk) == "S"
    _ = desk.raj.send(revising(desk.small, 2, 176))
    expect warned(desk) == ""
  })
}

// ## The intended size

test "a sample of a graded version is reported and corrected like any other"
    with scenarios, test_tabs {
  play(() => {
    desk = desk_with_graded_sizes()
    tab = desk.cy.open_tab("/panels/{desk.small}/report")
    expect target_shown(tab) == ["37.0", "46.5", "1.0"]
    tab.type("Version that was knitted", "2")
    tab.type("Measured width, cm", "37")
    tab.type("Measured length, cm", "50")
    tab.click("Send to the programmers")

    correcting = desk.pia.open_tab("/requests/2")
    expect correcting.texts(css(".length .sum")) == ["188 rows × 46.5 ÷ 50.0 = 174.8"]
    expect correcting.texts(css(".length .total strong")) == ["164", "176", "188"]
    correcting.click("Issue version 3: 92 × 176")
    desk.di.send(closing(desk.di, 3, 46.8, width: 37.0, request: 2))
    expect desk.sheet().sizes[0].refusal == "Request 2 passed its current version."
  })
}

// Gives what the S's next report starts with, having checked that a grading starts with that size.
fn small_target(desk: Desk) -> Text? {
  target = desk.cy.send(Server.desk.target_of(desk.small))
  expect desk.sheet().sizes[0].intended == target?.intended
  target.map(it => "{it.intended.width} × {it.intended.length} ± {it.tolerance}")
}

test "a panel's intended size is the latest, from a request or from a graded version"
    with scenarios {
  play(() => {
    desk = desk_with_closed_request(tolerance: 2.0)
    (requested, graded) = ("40.0 × 49.0 ± 1.0", "37.0 × 46.5 ± 2.0")
    expect small_target(desk) is none
    desk.pass(desk.report(desk.small))
    desk.withdraw(desk.report(desk.small))
    _ = desk.raj.send(revising(desk.small, 1, 212))
    expect small_target(desk) == requested
    _ = desk.pia.send(grading_both(desk.sheet()))
    expect small_target(desk) == graded
    _ = desk.raj.send(revising(desk.small, 3, 176))
    expect small_target(desk) == graded

    expect desk.di.send(reopening(desk.di, 4, 44.0, width: 37.0, request: 2)) fails e
      and e.message == graded_since
    expect small_target(desk) == graded
    desk.withdraw(desk.report(desk.small))
    expect small_target(desk) == requested
  })
}

test "a request that an earlier release reopened past a grading gives the intended size" {
  target = latest_target(with_reopening_past_grading(), backend.fake_user("ann"), "sleeve")
  expect target?.intended == Dimensions { width: 40.0, length: 49.0 }
}

// ## Reopening

const graded_since = """
  This panel has been graded since this request was closed, so it can't be reopened. Report the sample afresh.
  """

// Request 4 passed the S's version 1 at 37.0 × 50.0 cm. Its version 2 was revised to 92 × 212.
fn with_small_passed() -> Desk {
  desk = desk_with_intended_sizes()
  expect desk.cy.send(passing(desk.small, spot_on(1, 50.0, width: 37.0))) == 4
  _ = desk.pia.send(revising(desk.small, 1, 212, stitches: 92))
  desk
}

test "a request that was closed before its panel was graded can't be reopened to undo that"
    with scenarios, test_tabs {
  play(() => {
    (desk, offer) = (with_small_passed(), "Reopen it with a later sample")
    tab = desk.di.open_tab("/requests/4")
    expect tab.is_visible(offer) and not tab.is_visible(graded_since)
    desk.grade_small(37.0, 46.5, 188)

    expect desk.di.send(reopening(desk.di, 3, 47.0, width: 37.0, request: 4)) fails e
      and e.message == graded_since
    expect desk.di.send(Server.requests.one(4)).history.size == 1
    wait(15s)
    expect not tab.is_visible(offer) and tab.is_visible(graded_since)

    tab.click("Report the sample afresh.")
    expect target_shown(tab) == ["37.0", "46.5", "1.0"]
    tab.type("Version that was knitted", "3")
    type_size(tab, "Measured", "37", "47")
    tab.click("It's right")
    expect tab.address() == "/requests/5" and tab.is_visible(offer)
    desk.di.send(reopening(desk.di, 1, 56.0))
  })
}

test "of a grading and a reopening that arrive at once, only one is taken" (lags: [Lag; 2])
    with scenarios {
  set_time_limit(2m)
  play(() => {
    desk = with_small_passed()
    sheet = desk.sheet()
    reopen = reopening(desk.di, 2, 53.0, width: 37.0, request: 4)
    winner = only_winner(race(lags, i => if i == 0 {
      desk.pia.post_call(grading_from(sheet, [for_small(sheet)]))
    } else {
      desk.di.post_call(reopen)
    }))

    expect (desk.rows().0, desk.di.send(Server.requests.one(4)).status)
      == if winner == 0 { ([188, 212, 200], :closed) } else { ([212, 200], :to_correct) }
  })
}
