// A request's screens, as checkers and programmers use them.
import calls { Seen }
import test_tabs { css }
import server/saved_state
import server/scenarios { TestClient, wait }
import ../share/panel_details { Details }
import ../share/samples { Dimensions }
import ./checking
import ./desk
import ./main { play }
import ./helpers/accounts { checker, programmer }
import ./helpers/desks { Desk, desk_with_intended_sizes, desk_with_long_sleeve }
import ./helpers/forced_states { force_details, with_long_request, with_older_request }
import ./helpers/page_calls {
  closing, issuing, remeasuring, reopening, reporting, revising, sending_back, withdrawing,
}
import ./helpers/races { Lag, only_winner, race }
import ./helpers/screens { type_size }
import ./helpers/sleeves { add_sleeve, row_counts, sample_of, sleeve }

test "a checker finds a panel and reports its sample" with scenarios, test_tabs {
  play(() => {
    pia = programmer("pia")
    _ = (add_sleeve(pia), add_sleeve(pia, sleeve("XL")))
    tab = checker("cy").open_tab("/report")
    tab.type("Find a panel", "xl")
    wait(1s)
    tab.press("enter")
    type_size(tab, "Measured", "38", "53.25")
    type_size(tab, "Intended", "40", "49")
    tab.click("Send to the programmers")
    expect tab.count(css(".field-error")) == 1

    tab.type("Measured length, cm", "530")
    expect tab.is_visible("That's more than a quarter out. Check the figures.")
    tab.type("Measured length, cm", "53")
    tab.type("Note for the programmer", "Washed once")
    tab.set_network(:lost_reply(1))
    tab.click("Send to the programmers")
    wait(45s)
    expect tab.texts(css("h1")) == ["Request 1: Aran · Sleeve · XL"]
    expect tab.texts(css(".readings dd"))
      == ["2.0 cm too narrow", "Outside ±1.0 cm", "4.0 cm too long", "Outside ±1.0 cm"]
    expect tab.texts(css("ol p")) == [
      "cy reported a sample of version 1",
      "2.0 cm too narrow and 4.0 cm too long: 38.0 × 53.0 cm against 40.0 × 49.0 cm, ±1.0 cm",
      "Washed once",
    ]
  })
}

test "a checker is offered twelve panels at most, and told how many more there are"
    with scenarios, test_tabs {
  play(() => {
    desk = desk_with_intended_sizes()
    for size in 1..=11 {
      _ = add_sleeve(desk.pia, Details { ..sleeve("{size}"), style: "Guernsey" })
    }

    (tab, offered) = (desk.cy.open_tab("/"), css("[role=option] > span"))
    tab.click("Report a sample")
    expect tab.count(offered) == 12 and tab.is_visible("Keep typing to find one of the other 2.")
    tab.type("Find a panel", "aran")
    wait(1s)
    expect tab.texts(offered) == ["Aran · Sleeve · L", "Aran · Sleeve · M", "Aran · Sleeve · S"]
    expect not tab.has_text(css(".picker"), "Keep typing")
  })
}

test "a report has to say which version was knitted, if there's a choice"
    with scenarios, test_tabs {
  play(() => {
    Desk { pia, cy, medium, .. } = desk_with_long_sleeve()
    _ = pia.send(revising(medium, 1, 200))
    tab = cy.open_tab("/panels/{medium}")
    expect tab.texts(css(".list li")) == ["Request 1 4.0 cm too long, from version 1 To correct"]
    tab.visit("/panels/{medium}/report")
    expect tab.value("Version that was knitted") == ""
      and tab.value("Intended length, cm") == "49.0"
    expect tab.has_text(css(".alert"), "Request 1 is already open for this panel.")
  })
}

test "a measurement that's added to an open request isn't taken to be of the same version"
    with scenarios, test_tabs {
  play(() => {
    (pia, cy) = (programmer("pia"), checker("cy"))
    id = add_sleeve(pia)
    _ = pia.send(revising(id, 1, 176))
    _ = cy.send(reporting(id, sample_of(2, 45.0)))

    // Di has a sample of version 1, and is sent to the request that's open.
    tab = checker("di").open_tab("/panels/{id}/report")
    tab.click("Request 1")
    tab.click("Change the figures")
    type_size(tab, "Measured", "40", "53")
    tab.click("Save the new figures")
    expect cy.send(Server.requests.one(1)).sample == sample_of(2, 45.0)
    tab.type("Version that was knitted", "1")
    tab.click("Save the new figures")
    expect cy.send(Server.requests.one(1)).sample == sample_of(1, 53.0)
  })
}

type SampleForm = report | remeasure | close | reopen
type Arrival = before_opening | before_typing | while_typing

test "no form saves a sample of a panel that has two versions until it's told which was knitted"
    with scenarios, test_tabs {
  play(() => {
    Desk { pia, cy, medium, .. } = desk_with_long_sleeve()
    (kind, arrival) = (each(SampleForm.all), each(Arrival.all))
    if kind is :report { cy.send(withdrawing(cy, "A new spec sheet")) }

    if kind is :close | :reopen { pia.send(sending_back(pia, "The yarn")) }

    second_version = revising(medium, 1, 200)
    if arrival is :before_opening { _ = pia.send(second_version) }
    tab = cy.open_tab(match kind {
      :report => Text("/panels/{medium}/report")
      :remeasure => "/requests/1/measure"
      :close | :reopen => "/requests/1"
    })

    if arrival is :before_typing { _ = pia.send(second_version) }
    wait(15s)
    type_size(tab, "Measured", "40", if kind is :close { "49" } else { "52" })
    if arrival is :while_typing { _ = pia.send(second_version) }
    wait(15s)
    saved = cy.send(Server.desk.of_panel(medium))
    for _ in 0..2 {
      if tab.is_visible("Measured length, cm") { tab.press_in("Measured length, cm", "enter") }
    }

    expect cy.send(Server.desk.of_panel(medium)) == saved
  })
}

test "a checker changes the figures, and the drawing follows them to scale"
    with scenarios, test_tabs {
  play(() => {
    Desk { pia, cy, .. } = desk_with_long_sleeve()
    expect not pia.open_tab("/requests/1").is_visible("Change the figures")
    tab = cy.open_tab("/requests/1")
    tab.click("Change the figures")
    type_size(tab, "Measured", "40.5", "60")
    tab.click("Save the new figures")
    expect tab.texts(css(".readings dd"))
      == ["0.5 cm too wide", "Within ±1.0 cm", "11.0 cm too long", "Outside ±1.0 cm"]
    expect tab.texts(css("figcaption span"))
      == ["Measured 40.5 × 60.0 cm", "Intended 40.0 × 49.0 cm"]

    // 60 cm fills the box's 240 units, so there are 4 to a centimeter. These are each sleeve's
    // widest and highest corners, from a center of 120 and a hem at 240.
    corners =
      ["measured", "intended"].map(name => tab.attribute(css("polygon.{name}"), "points") else "")
    expect corners[0].contains("201.0,57.6") and corners[0].contains("139.4,0.0")
    expect corners[1].contains("200.0,91.0") and corners[1].contains("139.2,44.0")
  })
}

test "the history shows that a tolerance was changed" with scenarios, test_tabs {
  play(() => {
    Desk { pia, cy, .. } = desk_with_long_sleeve()
    cy.send(remeasuring(cy, sample_of(1, tolerance: 3.5)))
    expect pia.open_tab("/requests/1").texts(css(".figures")) == [
      "4.0 cm too long: 40.0 × 53.0 cm against 40.0 × 49.0 cm, ±1.0 cm",
      "4.0 cm too long: 40.0 × 53.0 cm against 40.0 × 49.0 cm, ±3.5 cm",
    ]
  })
}

// ## Correcting

// The strokes of the two icons.
const tick = "M20 6 9 17l-5-5"
const cross = "M18 6 6 18M6 6l12 12"

test "a programmer sees the choices on either side, and issues one" with scenarios, test_tabs {
  play(() => {
    (pia, cy) = (programmer("pia"), checker("cy"))
    id = add_sleeve(pia)
    _ = cy.send(reporting(id, sample_of(1, length: 53.0, width: 36.0)))
    expect not cy.open_tab("/requests/1").is_visible("200 rows")
    tab = pia.open_tab("/requests/1")
    expect tab.texts(css(".sum"))
      == ["100 stitches × 40.0 ÷ 36.0 = 111.1", "212 rows × 49.0 ÷ 53.0 = 196.0"]
    expect tab.texts(css(".width .option > :is(span, small)")) == [
      "No change",
      "100 stitches (as knitted)",
      "12 repeats of 8 + 4 edge stitches",
      "36.0 cm · 4.0 cm too narrow (outside tolerance)",
      "Nearest below Suggested",
      "108 stitches (+8)",
      "13 repeats of 8 + 4 edge stitches",
      "38.9 cm · 1.1 cm too narrow (outside tolerance)",
      "Nearest above",
      "116 stitches (+16)",
      "14 repeats of 8 + 4 edge stitches",
      "41.8 cm · 1.8 cm too wide (outside tolerance)",
    ]
    expect tab.count(css(".width .no-fit")) == 1 and tab.count(css(".length .no-fit")) == 0
    expect tab.texts(css(".length .total"))
      == ["188 rows (−24)", "200 rows (−12)", "212 rows (as knitted)"]
    expect tab.texts(css(".length .success")) == ["50.0 cm · 1.0 cm too long"]

    marks = [1, 2, 3].map(i => {
      tab.attribute(css(".length .option:nth-child({i}) .outcome path"), "d") else ""
    })

    expect marks == [cross, tick, cross]

    // The tape runs from 46 to 54 cm, so 47 is an eighth of the way along, and 48 to 50 a quarter.
    expect tab.is_checked("200 rows")
      and tab.attribute(css(".length .chosen circle"), "cx") == "50.0%"
    expect tab.attribute(css(".length .intended"), "x1") == "37.5%"
    tab.click("188 rows")
    expect tab.attribute(css(".length .chosen circle"), "cx") == "12.5%"
    expect ["x", "width"].map(it => tab.attribute(css(".length .acceptable"), it) else "")
      == ["25.0%", "25.0%"]

    tab.set_network(each(:ok, :lost_request(1), :lost_reply(1), :repeat(5s)))
    tab.click("Issue version 2: 108 × 188")
    wait(45s)
    expect tab.is_visible("pia issued version 2") and tab.is_visible("108 stitches × 188 rows")
    expect row_counts(pia, id) == [188, 212]
  })
}

test "a scaled count that fits the pattern is marked as exact, and a blank note isn't shown"
    with scenarios, test_tabs {
  play(() => {
    desk = desk_with_intended_sizes()
    long = sample_of(1, 50.0, width: 37.0, intended: Dimensions { width: 37.0, length: 47.0 })
    expect desk.cy.send(reporting(desk.small, long, note: "\u{200e}")) == 4
    tab = desk.pia.open_tab("/requests/4")
    expect tab.texts(css(".length .sum")) == ["200 rows × 47.0 ÷ 50.0 = 188.0"]
    expect tab.texts(css(".length :is(.kind, .total strong, .outcome)")) == [
      "Exact Suggested",
      "188",
      "47.0 cm · Spot on",
      "No change",
      "200",
      "50.0 cm · 3.0 cm too long (outside tolerance)",
    ]
    expect tab.count(css(".note")) == 0
  })
}

test "the second of two programmers is told that the first got there" with scenarios, test_tabs {
  play(() => {
    Desk { pia, raj, medium, .. } = desk_with_long_sleeve()
    tab = raj.open_tab("/requests/1")
    tab.set_network(:late_request(2s))
    tab.click("Issue version 2: 100 × 200")
    _ = pia.send(issuing(pia, 188))
    wait(10s)
    expect tab.has_text(css("body"), "pia has already sent version 2 to be knitted.")
    expect row_counts(pia, medium) == [188, 212]
  })
}

test "in a correction, a click on the count that shows as selected replaces an earlier choice"
    with scenarios, test_tabs {
  play(() => {
    Desk { pia, cy, .. } = desk_with_long_sleeve()
    tab = pia.open_tab("/requests/1")
    tab.click("188 rows")
    cy.send(remeasuring(cy, sample_of(1, 51.5)))
    wait(15s)
    expect tab.is_checked("200 rows")
    tab.click("200 rows")
    cy.send(remeasuring(cy, sample_of(1, 53.0)))
    wait(15s)
    expect tab.is_visible("Issue version 2: 100 × 200")
  })
}

test "new figures replace the choices, and stop a press that was meant for the old ones"
    with scenarios, test_tabs {
  play(() => {
    Desk { pia, cy, medium, .. } = desk_with_long_sleeve()
    tab = pia.open_tab("/requests/1")
    tab.click("188 rows")
    cy.send(remeasuring(cy, sample_of(1, 45.0)))
    wait(15s)
    tab.click("Issue version 2: 100 × 236")
    expect tab.has_text(css("body"), "changed since") and row_counts(pia, medium) == [212]
    tab.click("Issue version 2: 100 × 236")
    expect row_counts(pia, medium) == [236, 212]
  })
}

test "an old version's sample is scaled from that version, and is sent back"
    with scenarios, test_tabs {
  play(() => {
    Desk { pia, raj, medium, .. } = desk_with_long_sleeve()
    _ = raj.send(revising(medium, 1, 176))
    tab = pia.open_tab("/requests/1")
    expect tab.texts(css(".length .sum")) == ["212 rows × 49.0 ÷ 53.0 = 196.0"]
    expect tab.has_text(
      css(".alert"),
      "raj has since issued version 2, with 100 stitches × 176 rows",
    )
    expect tab.texts(css("footer button")) == ["Send version 2 to be knitted"]
    tab.click("Send version 2 to be knitted")
    tab.type("Why is there no correction?", "Raj has shortened it")
    tab.click("Send to the checkers")
    expect tab.is_visible("pia sent version 2 to be knitted, with no correction")
    expect tab.is_visible("Raj has shortened it") and tab.count(css("dialog")) == 0
  })
}

// ## Knitting it

test "a checker reopens a short sample, and closes the next one" with scenarios, test_tabs {
  play(() => {
    Desk { pia, cy, .. } = desk_with_long_sleeve()
    tab = cy.open_tab("/requests/1")
    _ = pia.send(issuing(pia, 188, note: "Steam it lightly"))
    wait(15s)
    expect tab.is_visible("pia: Steam it lightly")
    expect tab.is_visible("Knit version 2") and tab.is_visible("14 repeats of 12 + 20 edge rows")
    expect tab.is_visible("Going by the last sample, it should come out at 40.0 × 47.0 cm.")
    expect not pia.open_tab("/requests/1").is_visible("How did it come out?")

    tab.type("Version that was knitted", "2")
    type_size(tab, "Measured", "40", "46")
    expect tab.texts(css(".result dt + dd")) == ["Spot on", "3.0 cm too short"]
    tab.click("Reopen the request")

    office = pia.open_tab("/requests/1")
    expect office.texts(css(".length .sum")) == ["188 rows × 49.0 ÷ 46.0 = 200.3"]
    office.click("Issue version 3: 100 × 200")
    wait(15s)
    expect tab.value("Version that was knitted") == "" and tab.value("Measured length, cm") == ""
    tab.type("Version that was knitted", "3")
    type_size(tab, "Measured", "40.2", "48.9")
    tab.click("Close the request")
    expect tab.is_visible("Version 3 was knitted and passed.")
    expect tab.texts(css(".deed")) == [
      "cy reported a sample of version 1",
      "pia issued version 2",
      "cy reopened this with a sample of version 2",
      "pia issued version 3",
      "cy closed this on a sample of version 3",
    ]
    expect tab.texts(css(".figures")) == [
      "4.0 cm too long: 40.0 × 53.0 cm against 40.0 × 49.0 cm, ±1.0 cm",
      "100 stitches × 188 rows",
      "3.0 cm too short: 40.0 × 46.0 cm against 40.0 × 49.0 cm, ±1.0 cm",
      "100 stitches × 200 rows",
      "Within tolerance: 40.2 × 48.9 cm against 40.0 × 49.0 cm, ±1.0 cm",
    ]
  })
}

test "a checker is warned if the version that they were sent is replaced"
    with scenarios, test_tabs {
  play(() => {
    Desk { pia, cy, medium, .. } = desk_with_long_sleeve()
    _ = pia.send(issuing(pia, 200))
    _ = pia.send(revising(medium, 2, 188))
    tab = cy.open_tab("/requests/1")
    expect tab.is_visible("Knit version 3") and tab.texts(css(".count strong")) == ["100", "188"]
    expect tab.texts(css(".alert"))
      == ["Version 2 was sent to be knitted, but pia has replaced it: A new spec sheet"]
  })
}

test "a checker can pass a sample that's outside tolerance, with a reason"
    with scenarios, test_tabs {
  play(() => {
    Desk { pia, cy, .. } = desk_with_long_sleeve()
    _ = pia.send(issuing(pia, 200))
    tab = cy.open_tab("/requests/1")
    tab.type("Version that was knitted", "2")
    type_size(tab, "Measured", "40", "50.4")
    tab.click("It's right")
    tab.click("Close the request")
    expect tab.is_visible("It's outside tolerance, so say why it's acceptable.")
    tab.type("Note", "The buyer agreed")
    tab.click("Close the request")
    expect tab.is_visible("Version 2 was knitted and passed.")
  })
}

test "calling a good sample right doesn't pass the bad figures that replace it"
    with scenarios, test_tabs {
  play(() => {
    Desk { pia, cy, .. } = desk_with_long_sleeve()
    _ = pia.send(issuing(pia, 200))
    tab = cy.open_tab("/requests/1")
    tab.type("Version that was knitted", "2")
    type_size(tab, "Measured", "40", "49")
    tab.click("It's right")
    tab.type("Note", "Washed once")
    tab.type("Measured length, cm", "59")
    tab.press_in("Measured length, cm", "enter")
    expect cy.send(Server.requests.one(1)).status is :to_correct
  })
}

table Touch   | length: Str {
  types_good  | "49.5"
  types_long  | "52"
  types_short | "47"
  says_right  | ""
  says_wrong  | ""
}

test "the verdict only goes against the tolerance if the checker's last press did" (
  touches: [Touch; 12],
) with scenarios, test_tabs {
  set_time_limit(2m)
  play(() => {
    Desk { pia, cy, .. } = desk_with_long_sleeve()
    _ = pia.send(issuing(pia, 200))
    tab = cy.open_tab("/requests/1")
    tab.type("Version that was knitted", "2")
    type_size(tab, "Measured", "40", "49")
    var is_good = true, passes_anyway = false, fails_anyway = false
    for touch in touches {
      if touch is :says_right | :says_wrong {
        tab.click(if touch is :says_right { "It's right" } else { "It needs correcting" })
        passes_anyway = touch is :says_right and not is_good
        fails_anyway = touch is :says_wrong and is_good
      } else {
        tab.type("Measured length, cm", touch.length)
        is_good = touch is :types_good
      }

      expect tab.is_visible("Close the request")
        == if is_good { not fails_anyway } else { passes_anyway }
    }
  })
}

test "a checker reopens a closed request, and then withdraws it" with scenarios, test_tabs {
  play(() => {
    Desk { pia, cy, .. } = desk_with_long_sleeve()
    _ = pia.send(issuing(pia, 200))
    cy.send(closing(cy, 2, 49.0))
    tab = cy.open_tab("/requests/1")
    tab.click("Reopen it with a later sample")
    tab.type("Version that was knitted", "2")
    type_size(tab, "Measured", "40", "49.5")
    tab.click("Reopen the request")
    expect tab.is_visible("To correct")

    tab.click("Withdraw")
    tab.type("Why isn't it needed?", "The style was dropped")
    tab.click("Withdraw it for good")
    expect tab.is_visible("This request was withdrawn.") and not tab.is_visible("Withdraw")
  })
}

test "comments go between the steps, and don't stop a decision" with scenarios, test_tabs {
  play(() => {
    Desk { pia, cy, .. } = desk_with_long_sleeve()
    tab = pia.open_tab("/requests/1")
    tab.type("Comment", "Was it washed?")
    tab.click("Post")
    cy.send(Server.requests.comment(1, "Yes, twice"))
    wait(15s)
    tab.click("Issue version 2: 100 × 200")
    cy.send(Server.requests.comment(1, "Thanks"))
    tab.reload()
    expect tab.texts(css(".deed")) == [
      "cy reported a sample of version 1",
      "pia wrote",
      "cy wrote",
      "pia issued version 2",
      "cy wrote",
    ]
    expect tab.texts(css("ol .note")) == ["Was it washed?", "Yes, twice", "Thanks"]
    expect cy.send(Server.requests.comment(1, " ")) fails e
      and e.message == "Write something first."
    expect cy.send(Server.requests.comment(2, "Hello")) fails e and e.kind is :not_found
  })
}

// ## Limits

fn post_comments(by: TestClient, count: Int) {
  for i in 1..=count { by.send(Server.requests.comment(1, "Comment {i}")) }
}

const comments_full = "This request has reached its limit of 200 comments."

test "of two comments that are posted at once, only one can be the 200th" (lags: [Lag; 2])
    with scenarios {
  set_time_limit(5m)
  play(() => {
    Desk { cy, di, .. } = desk_with_long_sleeve()
    checkers = [cy, di]
    post_comments(checkers[0], 199)
    replies = race(lags, i => checkers[i].post_call(Server.requests.comment(1, "Last word")))
    winner = only_winner(replies)
    expect replies[1 - winner].contains(comments_full)
    comments = checkers[0].send(Server.requests.one(1)).history[0].comments
    expect comments.size == 200 and comments.last()?.author == ["cy", "di"][winner]
  })
}

test "a request with 200 comments says that it takes no more, but still takes steps"
    with scenarios, test_tabs {
  play(() => {
    Desk { pia, cy, large, .. } = desk_with_long_sleeve()
    post_comments(cy, 199)
    tab = pia.open_tab("/requests/1")
    expect not tab.is_visible(comments_full)
    tab.type("Comment", "Last word")
    tab.click("Post")
    expect tab.count(css("ol .note")) == 200
    expect tab.is_visible(comments_full) and not tab.is_visible("Post")

    tab.type("Note for the checker", "Steam it lightly")
    tab.click("Issue version 2: 100 × 200")
    expect tab.is_visible("pia: Steam it lightly") and tab.is_visible(comments_full)
    expect cy.send(Server.requests.comment(1, "Thanks")) fails e and e.message == comments_full
    expect cy.send(reporting(large)) == 2
    cy.send(Server.requests.comment(2, "This one has room"))
  })
}

// Changes the figures of request 1, which has only been reported. They end at 52 or 53 cm.
fn change_figures(by: TestClient, times: Int) {
  for revision_seen in 1..=times {
    seen = Seen.of(Standing { number: 1, revision: revision_seen, current: 1 })
    sample = sample_of(1, if revision_seen % 2 == 1 { 52.0 } else { 53.0 })
    by.send(Server.checking.remeasure(seen, sample, ""))
  }
}

fn steps_full(ending: Str) -> Text {
  "This request has reached its limit of 200 steps, so it {ending}."
}

test "a request that's corrected at step 200 can be closed, and never reopened"
    with scenarios, test_tabs {
  play(() => {
    Desk { pia, cy, medium, .. } = desk_with_long_sleeve()
    change_figures(cy, 198)
    expect pia.send(issuing(pia, 200)) == 2
    only_ends = steps_full("can only be closed or withdrawn")
    expect cy.send(reopening(cy, 2, 52.0)) fails e and e.message == only_ends
    expect cy.send(Server.requests.one(1)).allowed == [:close, :withdraw]

    // A bad sample can't go back, but that doesn't make Enter pass it.
    tab = cy.open_tab("/requests/1")
    tab.type("Version that was knitted", "2")
    type_size(tab, "Measured", "40", "52")
    tab.type("Note", "Washed once")
    tab.press_in("Measured length, cm", "enter")
    expect tab.is_visible(only_ends) and tab.is_disabled("Close the request")
    expect tab.has_text(css(".result"), "To pass it anyway, press “It's right”.")
    expect not tab.is_visible("Reopen the request") and not tab.is_visible("It needs correcting")
    if each(true, false) {
      tab.type("Measured length, cm", "49.5")
    } else {
      tab.click("It's right")
    }

    tab.click("Close the request")

    stays_closed = steps_full("can't be reopened")
    expect tab.is_visible("Version 2 was knitted and passed.") and tab.is_visible(stays_closed)
    expect tab.count(css(".deed")) == 201 and not tab.is_visible("Reopen it with a later sample")
    expect cy.send(reopening(cy, 2, 52.0)) fails e and e.message == stays_closed
    cy.send(Server.requests.comment(1, "See the next request"))
    expect cy.send(reporting(medium, sample_of(2))) == 2
  })
}

test "a request that's still with the programmers at step 200 can only be withdrawn"
    with scenarios, test_tabs {
  play(() => {
    Desk { pia, cy, medium, .. } = desk_with_long_sleeve()
    change_figures(cy, 199)
    full = steps_full("can only be withdrawn")
    expect pia.send(issuing(pia, 200)) fails e and e.message == full
    expect pia.send(sending_back(pia, "The yarn")) fails e and e.message == full
    expect cy.send(remeasuring(cy, sample_of(1, 51.0))) fails e and e.message == full
    expect cy.send(closing(cy, 1, 49.0)) fails e and e.kind is :invalid
    expect row_counts(pia, medium) == [212]

    office = pia.open_tab("/requests/1")
    expect office.texts(css(".alert")) == [full] and office.texts(css("main button")) == ["Post"]
    tab = cy.open_tab("/requests/1/measure")
    expect tab.is_visible(full) and not tab.is_visible("Save the new figures")
    tab.visit("/requests/1")
    expect tab.texts(css(".alert")) == [full] and not tab.is_visible("Change the figures")
    tab.click("Withdraw")
    tab.type("Why isn't it needed?", "Starting afresh")
    tab.click("Withdraw it for good")
    expect tab.texts(css(".alert")) == ["This request was withdrawn."]
  })
}

// ## Requests that an earlier release saved

test "an older request gives its panel's earliest known title, and doesn't guess at its own" {
  var db = with_older_request()
  user = backend.fake_user("ann")
  expect one(user, db, 1).former_title is none
  for size in ["XL", "L"] {
    force_details(edit db, "sleeve", sleeve(size))
    expect one(user, db, 1).former_title == :earliest_known("Aran · Sleeve · M")
  }

  force_details(edit db, "sleeve", sleeve("M"))
  expect one(user, db, 1).former_title is none
}

test "a request that's already over the limits shows all that it has, and can be ended" {
  var db = with_long_request(250, comments: 300)
  var tx = saved_state.fake_tx("ann", Moment.epoch())
  user = backend.fake_user("ann")
  shown = one(user, db, 1)
  expect shown.history.size == 250 and shown.history.sum(entry => entry.comments.size) == 300
  expect shown.allowed == [:withdraw] and shown.comment_limit == comments_full
  checking.withdraw(user, edit db, edit tx, Seen.of(shown.standing), "Starting afresh")
  expect one(user, db, 1).status is :withdrawn
}
