// The grading screen, as programmers use it.
import test_tabs { BrowserTab, css }
import server/scenarios { wait }
import ../share/panel_details { Details }
import ./main { play }
import ./panels
import ./helpers/accounts { signed_in }
import ./helpers/desks {
  Desk, Interruption, desk_with_closed_request, desk_with_intended_sizes, desk_with_long_sleeve,
  desk_with_pass, refusal_for_change,
}
import ./helpers/page_calls { closing, grading_both, issuing, reopening, revising }
import ./helpers/screens { type_intended }
import ./helpers/sleeves { edit_details, row_counts, sleeve }

const press = "Issue the picked sizes"

fn intended(tab: BrowserTab, size: Str) -> List<Text> {
  ["width", "length"].map(direction => tab.value("Intended {direction} of {size}, cm"))
}

fn summary(tab: BrowserTab) -> List<Text> { tab.texts(css(".summary li")) }

// Opens Pia's screen, and types the intended sizes that `grading_both` has.
fn with_both_typed(desk: Desk) -> BrowserTab {
  tab = desk.pia.open_tab("/requests/1/grade")
  type_intended(tab, "S", "37.0", "46.5")
  type_intended(tab, "L", "46", "52,5")
  tab
}

test "only a closed request offers grading, and only to programmers and admins"
    with scenarios, test_tabs {
  play(() => {
    (desk, offer) = (desk_with_long_sleeve(), "Grade the other sizes")
    edit_details(desk.pia, desk.medium, Details { ..sleeve(), style: "Guernsey" })
    _ = desk.pia.send(issuing(desk.pia, 200))
    expect not desk.pia.open_tab("/requests/1").is_visible(offer)
    desk.cy.send(closing(desk.cy, 2, 50.0))
    expect not desk.cy.open_tab("/requests/1").is_visible(offer)
    expect desk.cy.open_tab("/requests/1/grade").is_visible("Only a programmer can do that.")
    for person in [copy desk.pia, signed_in("admin")] {
      tab = person.open_tab("/requests/1")
      tab.click(offer)
      expect tab.is_visible("This panel has no other sizes.") and not tab.is_visible(press)
    }
  })
}

test "a programmer enters two intended sizes, and issues the suggested counts"
    with scenarios, test_tabs {
  play(() => {
    desk = desk_with_closed_request()
    tab = desk.pia.open_tab("/requests/1/grade")
    expect tab.texts(css(".basis")) == [
      "Version 2, with 100 stitches × 200 rows, was passed at 40.0 × 50.0 cm. A tick is within ±1.0 cm.",
    ]
    expect tab.texts(css(".size")) == ["S v1: 92 × 200", "L v1: 108 × 228"]
    expect intended(tab, "S") + intended(tab, "L") == ["", "", "", ""] and tab.is_disabled(press)
    type_intended(tab, "S", "37.0", "46.5")
    tab.press_in("Intended length of S, cm", "enter")
    type_intended(tab, "L", "46.0", "52.5")
    expect tab.texts(css(".counts > *")) == [
      "Scaled: 92.5",
      "92 36.8 cm Suggested Current",
      "100 40.0 cm (outside tolerance)",
      "Scaled: 186.0",
      "176 44.0 cm (outside tolerance)",
      "188 47.0 cm Suggested",
      "200 50.0 cm (outside tolerance) Current",
      "Scaled: 115.0",
      "108 43.2 cm (outside tolerance) Current",
      "116 46.4 cm Suggested",
      "Scaled: 210.0",
      "204 51.0 cm (outside tolerance)",
      "216 54.0 cm (outside tolerance) Suggested",
      "228 57.0 cm (outside tolerance) Current",
    ]
    expect tab.texts(css(".outcome.success")) == ["36.8 cm", "47.0 cm", "46.4 cm"]
    expect tab.is_checked("188 rows for S") and tab.is_checked("216 rows for L")
    expect summary(tab) == ["S: version 2, 92 × 188", "L: version 2, 116 × 216"]

    tab.type("Note for each new version", "As the M")
    tab.set_network(:lost_reply(1))
    tab.click(press)
    wait(45s)
    expect tab.texts(css(".graded-sizes small + small")) == [
      "Intended 37.0 × 46.5 cm, expected 36.8 × 47.0 cm",
      "Intended 46.0 × 52.5 cm, expected 46.4 × 54.0 cm",
    ]
    expect desk.rows() == ([188, 200], [216, 228])
    expect desk.cy.send(Server.panels.one(desk.large)).current.note == "As the M"
  })
}

test "the screen starts from the last grading, and shortens nothing twice"
    with scenarios, test_tabs {
  play(() => {
    desk = desk_with_closed_request()
    _ = desk.pia.send(grading_both(desk.sheet()))
    tab = desk.raj.open_tab("/requests/1/grade")
    expect intended(tab, "S") + intended(tab, "L") == ["37.0", "46.5", "46.0", "52.5"]
    expect tab.texts(css(".count:has(.badge.primary) b")) == ["92", "188", "116", "216"]
    for size in ["S", "L"] { tab.click("Grade {size}") }
    tab.click(press)
    expect tab.is_visible("Every size that's picked already has those counts.")
    tab.click("204 rows for L")
    expect summary(tab) == ["S: stays at version 2", "L: version 3, 116 × 204"]
    tab.click(press)
    expect desk.rows() == ([188, 200], [204, 216, 228])
  })
}

test "ticks go by the request's tolerance, and a choice that's gone isn't kept"
    with scenarios, test_tabs {
  play(() => {
    tab = desk_with_closed_request(tolerance: 2.0).pia.open_tab("/requests/1/grade")
    type_intended(tab, "S", "37.0", "48.0")
    expect tab.texts(css(".length > *"))
      == ["Scaled: 192.0", "188 47.0 cm", "200 50.0 cm Suggested Current"]
    tab.click("188 rows for S")
    type_intended(tab, "S", "1.0", "1.0")
    expect tab.texts(css(".count b")) == ["12", "92", "32", "200"]
    expect summary(tab) == ["S: version 2, 12 × 32"]
  })
}

test "nothing is issued while a picked size has no proper intended size" with scenarios, test_tabs {
  play(() => {
    desk = desk_with_closed_request()
    tab = with_both_typed(desk)
    typed = each("", "52.55", "0", "1000", "long")
    tab.type("Intended length of L, cm", typed)
    expect summary(tab)[1]
        == "L: needs a width and length from 0.1 to 999.9 cm, to one decimal place"
      and tab.is_disabled(press)
    expect intended(tab, "L") == ["46", typed]
    tab.click("Grade L")
    tab.click(press)
    expect desk.rows() == ([188, 200], [228])
  })
}

test "the screen warns of a size that's more than a quarter out, and still issues it"
    with scenarios, test_tabs {
  play(() => {
    desk = desk_with_pass()
    tab = desk.pia.open_tab("/requests/1/grade")
    wide = "That width is more than a quarter out from the current 36.8 cm. Check the figures."
    long = "That length is more than a quarter out from the current 50.0 cm. Check the figures."
    cases: List<(Text, Text, List<Text>)> = [
      ("37.0", "39.9", [long]),
      ("37.0", "40.0", []),
      ("37.0", "46.5", []),
      ("37.0", "66.6", []),
      ("37.0", "66.7", [long]),
      ("20.0", "46.5", [wide]),
      ("20.0", "5.5", [wide, long]),
      ("37.0", "5.5", [long]),
    ]

    type_intended(tab, "L", "43.0", "56.0")
    for (width, length, expected) in cases {
      type_intended(tab, "S", width, length)
      expect tab.texts(css(".alert")) == expected
      expect tab.texts(css("tr:has([aria-label='Grade S']) .alert")) == expected
    }

    tab.click("Issue the picked sizes")
    expect tab.is_visible("92 stitches × 32 rows") and row_counts(desk.cy, desk.small) == [32, 200]
  })
}

test "the screen says why a size, or the whole request, can't be graded" with scenarios, test_tabs {
  play(() => {
    desk = desk_with_closed_request()
    desk.add_odd_sizes()
    tab = desk.pia.open_tab("/requests/1/grade")
    sizes: List<Text> = ["XS", "S", "L", "XL", "2XL", "3XL", "4XL"]
    expect tab.texts(css(".size b")) == sizes
    expect sizes.filter(size => not tab.is_disabled("Grade {size}")) == ["S", "L", "4XL"]
    expect tab.texts(css(".refusal")) == desk.sheet().sizes.filter_map(size => size.refusal)

    desk.interrupt(:revise_medium)
    wait(15s)
    expect tab.is_visible("Version 2 was passed, but version 3 has replaced it.")
    expect not tab.is_visible("Grade S") and not tab.is_visible(press)
  })
}

test "every press is refused after a change, until the programmer has seen it"
    with scenarios, test_tabs {
  play(() => {
    (desk, interruption) = (desk_with_closed_request(), each(Interruption.all))
    tab = with_both_typed(desk)
    desk.interrupt(interruption)
    if each(true, false) { wait(15s) }  // for the screen to hear of it
    for _ in 0..2 {
      tab.click(press)
      expect tab.is_visible(refusal_for_change(interruption.changes)) and desk.rows().0 == [200]
    }

    wait(15s)
    expect tab.has_text(
      css(".alert"),
      "There's been a change to {interruption.changes}, which isn't shown yet.",
    )
    tab.click("Show the latest")
    if desk.sheet().refusal is some(reason) {
      expect tab.is_visible(reason)
      return
    }

    is_large_lost = interruption is :report_large | :restyle_large
    expect summary(tab).size == if is_large_lost { 1 } else { 2 }
    tab.click(press)
    expect desk.rows().0.size == 2 and (desk.rows().1 == [228]) == is_large_lost
  })
}

test "renamed sizes go by the names that the programmer saw, until the latest is shown"
    with scenarios, test_tabs {
  play(() => {
    desk = desk_with_intended_sizes()
    tab = desk.pia.open_tab("/requests/1/grade")
    for size in ["S", "L"] { tab.click("Grade {size}") }
    edit_details(desk.raj, desk.medium, sleeve("Medium"))
    edit_details(desk.raj, desk.large, sleeve("Large"))
    wait(15s)
    expect tab.has_text(
      css(".alert"),
      "There's been a change to size M and size L, which isn't shown yet.",
    )
    tab.click(press)
    expect tab.is_visible(refusal_for_change("size M and size L"))
    tab.click("Show the latest")
    expect summary(tab) == ["S: version 2, 92 × 188", "Large: version 2, 108 × 236"]
  })
}

test "a change to a size that isn't picked is shown, and stops nothing" with scenarios, test_tabs {
  play(() => {
    desk = desk_with_closed_request()
    tab = with_both_typed(desk)
    is_unpicked_first = each(true, false)
    if is_unpicked_first { tab.click("Grade L") }
    desk.interrupt(:revise_large)
    wait(15s)
    if not is_unpicked_first { tab.click("Grade L") }
    expect tab.texts(css(".size"))[1] == "L v2: 108 × 240" and tab.count(css(".alert")) == 0
    tab.click(press)
    expect desk.rows() == ([188, 200], [240, 228])
  })
}

test "a request that has been closed again grades from its new sample" with scenarios, test_tabs {
  play(() => {
    desk = desk_with_closed_request()
    _ = desk.pia.send(grading_both(desk.sheet()))
    desk.di.send(reopening(desk.di, 2, 53.0))
    _ = desk.pia.send(issuing(desk.pia, 188))
    desk.di.send(closing(desk.di, 3, 49.8))
    tab = desk.pia.open_tab("/requests/1/grade")
    tab.click("Grade S")
    expect tab.texts(css(".length > *"))[..4] == [
      "Scaled: 175.5",
      "164 43.4 cm (outside tolerance)",
      "176 46.6 cm Suggested",
      "188 49.8 cm (outside tolerance) Current",
    ]

    tab.click(press)
    expect desk.rows() == ([176, 188, 200], [216, 228])
  })
}

// ## What a row keeps

test "a size that was only ticked takes in a colleague's grading, and doesn't undo it"
    with scenarios, test_tabs {
  play(() => {
    (desk, is_left_ticked) = (desk_with_intended_sizes(), each(false, true))
    tab = desk.pia.open_tab("/requests/1/grade")
    tab.click("Grade S")
    if not is_left_ticked { tab.click("Grade S") }
    desk.grade_small(37.0, 53.0, 212)
    wait(15s)
    if is_left_ticked {
      expect tab.has_text(css(".alert"), "There's been a change to size S, which isn't shown yet.")
      expect tab.texts(css(".size"))[0] == "S v1: 92 × 200"
      expect intended(tab, "S") == ["37.0", "46.5"]
      tab.click("Show the latest")
    } else {
      tab.click("Grade S")
    }

    expect tab.texts(css(".size"))[0] == "S v2: 92 × 212"
    expect intended(tab, "S") == ["37.0", "53.0"]
    expect summary(tab) == ["S: stays at version 2"]
  })
}

test "a row that takes in a colleague's grading keeps what was typed, and forgets what was chosen"
    with scenarios, test_tabs {
  play(() => {
    desk = desk_with_intended_sizes()
    tab = desk.pia.open_tab("/requests/1/grade")
    tab.type("Intended width of S, cm", "38.0")
    tab.click("176 rows for S")
    tab.click("Grade S")
    desk.grade_small(37.0, 45.5, 188)
    wait(15s)
    expect intended(tab, "S") == ["38.0", "45.5"]
    expect tab.texts(css("tbody tr:first-child .length b")) == ["176", "188"]
    expect tab.is_checked("188 rows for S")
    tab.click("Grade S")
    expect summary(tab) == ["S: stays at version 2"]
  })
}

test "a row that takes in a colleague's revision forgets the stitches that were chosen"
    with scenarios, test_tabs {
  play(() => {
    desk = desk_with_intended_sizes()
    tab = desk.pia.open_tab("/requests/1/grade")
    tab.click("100 stitches for S")
    expect summary(tab) == ["S: version 2, 100 × 188"]
    tab.click("Grade S")
    _ = desk.raj.send(revising(desk.small, 1, 212, stitches: 92))
    wait(15s)
    tab.click("Grade S")
    expect summary(tab) == ["S: version 3, 92 × 188"]
  })
}

test "what was typed outlasts a time when its size can't be graded" with scenarios, test_tabs {
  play(() => {
    desk = desk_with_intended_sizes()
    tab = desk.pia.open_tab("/requests/1/grade")
    tab.type("Intended width of S, cm", "38.0")
    number = desk.report(desk.small)
    wait(15s)
    tab.click("Show the latest")
    expect tab.is_visible("Request {number} is open for it.")
    desk.withdraw(number)
    wait(15s)
    expect intended(tab, "S") == ["38.0", "49.0"] and not tab.is_checked("Grade S")
  })
}

test "a click on the suggested count picks its size" with scenarios, test_tabs {
  play(() => {
    desk = desk_with_intended_sizes()
    tab = desk.pia.open_tab("/requests/1/grade")
    expect tab.is_checked("188 rows for S")
    tab.click("188 rows for S")
    expect tab.is_checked("Grade S")
    tab.click("Grade L")
    tab.click(press)
    expect [copy desk.small, copy desk.large]
        .map(id => desk.cy.send(Server.panels.one(id)).current.program)
        .map(program => (Int(program.stitches.total), Int(program.rows.total)))
      == [(92, 188), (108, 236)]
  })
}

test "a click on the count that shows as selected replaces an earlier choice"
    with scenarios, test_tabs {
  play(() => {
    tab = desk_with_intended_sizes().pia.open_tab("/requests/1/grade")
    tab.click("176 rows for S")
    tab.type("Intended length of S, cm", "47.5")
    expect tab.is_checked("188 rows for S")
    tab.click("188 rows for S")
    tab.type("Intended length of S, cm", "46.5")
    expect summary(tab) == ["S: version 2, 92 × 188"]
  })
}
