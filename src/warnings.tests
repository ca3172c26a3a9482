// The warning that a panel's screen and ticket give about its current version.
import test_tabs { css }
import server/scenarios { kill, start }
import ../share/samples { Dimensions }
import ./main { play }
import ./helpers/desks { Desk, desk_with_graded_sizes, desk_with_intended_sizes, desk_with_pass }
import ./helpers/page_calls {
  closing, for_small, grading_from, issuing, passing, reopening, reporting, revising,
}
import ./helpers/screens {
  from_request_1, pass_graded_small, sampled_again, type_size, warnings, withdrawal_warning,
}
import ./helpers/sleeves { sample_of, spot_on, steps_of }

// ## A correction whose request is withdrawn

test "a correction warns once its request is withdrawn, until it's replaced or passed"
    with scenarios, test_tabs {
  play(() => {
    desk = desk_with_intended_sizes()
    mistyped = sample_of(1, 65.0, width: 43.0, intended: Dimensions { width: 43.0, length: 56.0 })
    expect desk.cy.send(reporting(desk.large, mistyped)) == 4
    expect desk.pia.send(issuing(desk.pia, 188, stitches: 108, request: 4)) == 2
    expect warnings(desk.cy, desk.large) == []

    desk.withdraw(4)
    for _ in 0..2 {
      expect warnings(desk.cy, desk.large) == [withdrawal_warning(4)]
      expect warnings(desk.cy, desk.small) == [] and desk.rows() == ([200], [188, 224])
      kill()
      start([])
    }

    tab = desk.cy.open_tab("/panels/{desk.large}/versions/1")
    expect tab.texts(css(".alert")) == ["This is an old version. The current one is 2."]
    tab.visit("/panels/{desk.large}/versions/2")
    tab.click("request 4")
    expect tab.is_visible("This request was withdrawn.")

    if each(true, false) {
      _ = desk.pia.send(revising(desk.large, 2, 224, stitches: 108))
    } else {
      _ = desk.cy.send(passing(desk.large, spot_on(2, 47.0, width: 43.0)))
    }

    expect warnings(desk.cy, desk.large) == []
  })
}

// ## A graded version whose source is sampled again

// Gives the sizes that warn, which has to be because the M has been sampled again.
fn warned(desk: Desk) -> Text {
  var sizes = ""
  for (size, id) in [("S", copy desk.small), ("M", copy desk.medium), ("L", copy desk.large)] {
    shown = warnings(desk.cy, id)
    if shown.is_empty() { continue }
    expect shown == [sampled_again]
    sizes.add(size)
  }

  sizes
}

test "graded sizes warn from a reopening until they're graded again" with scenarios, test_tabs {
  play(() => {
    desk = desk_with_graded_sizes()
    expect warned(desk) == ""
    desk.di.send(reopening(desk.di, 2, 53.0))
    expect warned(desk) == "SL" and desk.rows() == ([188, 200], [216, 228])
    _ = desk.pia.send(issuing(desk.pia, 188))
    desk.di.send(closing(desk.di, 3, 49.8))
    expect warned(desk) == "SL"
    tab = desk.cy.open_tab("/panels/{desk.small}/versions/2")
    expect tab.texts(css(".graded-from")) == [from_request_1]

    sheet = desk.sheet()
    _ = desk.pia.send(grading_from(sheet, [for_small(sheet, rows: 176)]))
    expect warned(desk) == "L"
    tab.visit("/panels/{desk.large}/versions/1")
    expect tab.texts(css(".alert")) == ["This is an old version. The current one is 2."]
  })
}

test "a later request warns unless it's withdrawn, and a reopening warns even then"
    with scenarios, test_tabs {
  play(() => {
    desk = desk_with_graded_sizes()
    later = desk.report(desk.medium)
    expect warned(desk) == "SL"
    desk.withdraw(later)
    expect warned(desk) == ""

    // A new version isn't a new sample.
    desk.interrupt(:revise_medium)
    expect warned(desk) == ""
    if each(true, false) {
      desk.pass(desk.report(desk.medium))
    } else {
      desk.interrupt(:reopen)
      desk.withdraw(1)
    }

    expect warned(desk) == "SL"
  })
}

test "a graded version stops warning once it's passed or replaced" with scenarios, test_tabs {
  play(() => {
    desk = desk_with_graded_sizes()
    desk.interrupt(:reopen_and_close)
    own = desk.report(desk.large)
    expect warned(desk) == "SL"
    desk.pass(own)
    expect warned(desk) == "S"
    _ = desk.raj.send(revising(desk.small, 2, 176))
    expect warned(desk) == ""
  })
}

test "reopening a pass warns of the sizes that were graded from it, until they're passed"
    with scenarios, test_tabs {
  play(() => {
    desk = desk_with_pass()
    sheet = desk.sheet()
    _ = desk.pia.send(grading_from(sheet, [for_small(sheet)]))
    expect warnings(desk.cy, desk.small) == []

    tab = desk.di.open_tab("/requests/1")
    tab.click("Reopen it with a later sample")
    tab.type("Version that was knitted", "1")
    type_size(tab, "Measured", "40.0", "56.0")
    tab.click("Reopen the request")
    expect steps_of(desk.di) == ["cy pass", "di reopen"]
    office = desk.pia.open_tab("/requests/1")
    expect office.texts(css(".length .sum")) == ["212 rows × 53.0 ÷ 56.0 = 200.6"]
    expect office.texts(css(".length .total strong")) == ["200", "212"]
    expect warnings(desk.cy, desk.small) == [sampled_again]

    pass_graded_small(desk)
    expect warnings(desk.cy, desk.small) == []
  })
}

// ## One after the other

test "a panel only has its current version's warning" with scenarios, test_tabs {
  play(() => {
    desk = desk_with_intended_sizes()
    long = sample_of(1, 53.0, width: 37.0, intended: Dimensions { width: 37.0, length: 46.5 })
    expect desk.cy.send(reporting(desk.small, long)) == 4
    _ = desk.pia.send(issuing(desk.pia, 176, stitches: 92, request: 4))
    desk.withdraw(4)
    expect warnings(desk.cy, desk.small) == [withdrawal_warning(4)]
    desk.grade_small(37.0, 46.5, 188)
    expect warnings(desk.cy, desk.small) == []
    _ = desk.cy.send(passing(desk.medium))
    expect warnings(desk.cy, desk.small) == [sampled_again]
  })
}
