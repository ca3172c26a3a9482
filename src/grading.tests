// What may be graded, what a grading issues, and what it leaves behind. grading_screen.tests has
// the screen where it's done.
import test_tabs { css }
import server/scenarios { kill, start }
import ../share/typed_counts { TypedCount, TypedProgram }
import ./desk
import ./main { play }
import ./panels
import ./requests
import ./helpers/accounts { signed_in }
import ./helpers/desks {
  Desk, Interruption, desk_with_closed_request, desk_with_graded_sizes, refusal_for_change,
}
import ./helpers/forced_states { force_details, with_long_request, with_older_request }
import ./helpers/page_calls {
  closing, for_large, for_size, for_small, grading_both, grading_from, reopening, reporting,
  revising, sending_back,
}
import ./helpers/races { Lag, only_winner, race }
import ./helpers/screens { from_request_1, target_shown }
import ./helpers/sleeves { add_sleeve, edit_details, sample_of, sleeve, sleeve_counts }

// Gives each size, and why it can't be graded.
fn listed(sheet: Sheet) -> List<Text> {
  sheet.sizes.map(size => "{size.standing.details.size}: {size.refusal else "yes"}")
}

// ## Which panels

test "the other sizes are listed by stitches, then rows, then size, and only for programmers"
    with scenarios {
  play(() => {
    desk = desk_with_closed_request()
    expect listed(desk.sheet()) == ["S: yes", "L: yes"]
    for (size, stitches, rows) in [
      ("A", 100, 248), ("10", 100, 200), ("9", 100, 200), ("Z", 84, 260),
    ] {
      _ = add_sleeve(desk.pia, sleeve(size), sleeve_counts(stitches, rows))
    }

    _ = desk.raj.send(revising(desk.small, 1, 212))
    expect desk.sheet().sizes.map(it => Text(it.standing.details.size))
      == ["Z", "9", "10", "S", "A", "L"]
    expect desk.cy.send(Server.grading.sheet(1)) fails e
      and e.message == "Only a programmer can do that."
  })
}

test "a size that can't be graded is listed with its reason" with scenarios {
  play(() => {
    desk = desk_with_closed_request()
    desk.add_odd_sizes()
    for (style, name) in [
      ("Aran", "Back"), ("Aran", "Sleeves"), ("Aran crew", "Sleeve"), ("AranS", "leeve"),
    ] {
      _ = add_sleeve(desk.pia, Details { ..sleeve("S"), style, name })
    }

    expect listed(desk.sheet()) == [
      "XS: Its yarn differs from the sample's.",
      "S: yes",
      "L: yes",
      "XL: Its stitch or row repeat differs from the sample's.",
      "2XL: Request 2 is open for it.",
      "3XL: Request 3 passed its current version.",
      "4XL: yes",
    ]
  })
}

test "a size gives the first reason that applies" with scenarios {
  play(() => {
    desk = desk_with_closed_request()
    desk.pass(desk.report(desk.small))
    expect listed(desk.sheet())[0] == "S: Request 2 passed its current version."
    _ = desk.report(desk.small)
    expect listed(desk.sheet())[0] == "S: Request 3 is open for it."
    other_repeat = TypedProgram {
      ..sleeve_counts(92, 200),
      stitches: TypedCount { total: 92, repeat: 4, edge: 4 },
    }

    _ = desk.raj.send(Server.versions.revise(desk.small, 1, other_repeat, "A finer cable"))
    expect listed(desk.sheet())[0] == "S: Its stitch or row repeat differs from the sample's."
    edit_details(desk.raj, desk.small, Details { ..sleeve("S"), yarn: "" })
    expect listed(desk.sheet())[0] == "S: Its yarn differs from the sample's."
  })
}

test "a pass outlasts a later request that's withdrawn, but not a new version" with scenarios {
  play(() => {
    desk = desk_with_closed_request()
    desk.pass(desk.report(desk.small))
    desk.withdraw(desk.report(desk.small))
    expect listed(desk.sheet())[0] == "S: Request 2 passed its current version."
    _ = desk.raj.send(revising(desk.small, 1, 212))
    expect listed(desk.sheet())[0] == "S: yes"
  })
}

// ## When

// The screen has to give the reason, and a press has to be refused for it.
fn Desk.expect_refusal(self, reason: Str?) {
  sheet = @sheet()
  expect sheet.refusal == reason
  if reason is some(message) {
    expect @pia.send(grading_from(sheet, [for_small(sheet)])) fails e and e.message == message
  }
}

test "nothing is graded once the passed version has been replaced" with scenarios {
  play(() => {
    desk = desk_with_closed_request()
    desk.expect_refusal(none)
    _ = desk.raj.send(revising(desk.medium, 2, 188))
    desk.expect_refusal("Version 2 was passed, but version 3 has replaced it.")
  })
}

test "nothing is graded past a later request, unless that's withdrawn" with scenarios {
  play(() => {
    desk = desk_with_closed_request()
    _ = desk.report(desk.medium)
    desk.expect_refusal("Request 2 came later for this panel, so this one can't be graded from.")
    desk.withdraw(2)
    desk.expect_refusal(none)
    desk.pass(desk.report(desk.medium))
    desk.expect_refusal("Request 3 came later for this panel, so this one can't be graded from.")
    expect desk.sheet(number: 3).refusal is none
  })
}

test "nothing is graded while the yarn isn't the one that was reported" with scenarios {
  play(() => {
    desk = desk_with_closed_request()
    changed = "This panel's yarn has changed since request 1 was reported."
    for (yarn, reason) in [("LAMBS WOOL", none), ("Cotton", some(changed)), ("Lambswool", none)] {
      for (id, size) in [(copy desk.small, "S"), (copy desk.medium, "M"), (copy desk.large, "L")] {
        edit_details(desk.raj, id, Details { ..sleeve(size), yarn })
      }

      desk.expect_refusal(reason)
    }

    // A change from before the report is no reason.
    edit_details(desk.raj, desk.medium, Details { ..sleeve("M"), yarn: "Silk" })
    desk.pass(desk.report(desk.medium))
    expect desk.sheet(number: 2).refusal is none
  })
}

test "nothing is graded from a request that isn't closed" with scenarios {
  play(() => {
    desk = desk_with_closed_request()
    reason = "Request 1 isn't closed, so it has no passed sample to grade from."
    desk.di.send(reopening(desk.di, 2, 53.0))
    desk.expect_refusal(reason)
    desk.pia.send(sending_back(desk.pia, "Knit it again"))
    desk.expect_refusal(reason)
    desk.withdraw(1)
    desk.expect_refusal(reason)
  })
}

test "a request that's older than the record of changes goes by the earliest yarn on record" {
  var db = with_older_request()
  user = backend.fake_user("ann")
  request = Request { ..lookup.request(db, user, 1), status: :closed }
  details = lookup.panel(db, user, "sleeve").details
  expect refusal(db, user, 1, request) is none
  for yarn in ["Cotton", "Silk", "Lambswool"] {
    force_details(edit db, "sleeve", Details { ..details, yarn })
    expect (refusal(db, user, 1, request) is none) == (yarn == "Lambswool")
  }
}

test "a request's limit of 200 steps doesn't stop a grading, which isn't one" {
  (db, user) = (with_long_request(250), backend.fake_user("ann"))
  expect refusal(db, user, 1, Request { ..lookup.request(db, user, 1), status: :closed }) is none
}

// ## Issuing

test "a grading gives each size its next version, and leaves the request alone" with scenarios {
  play(() => {
    desk = desk_with_closed_request()
    sheet = desk.sheet()
    expect desk.pia.send(
      grading_from(sheet, [for_small(sheet), for_large(sheet)], note: "As the M")
    ) == 2
    kill()
    start([])
    for (id, typed, pick) in [
      (copy desk.small, sleeve_counts(92, 188), for_small(sheet)),
      (copy desk.large, sleeve_counts(116, 216, edge_rows: 24), for_large(sheet)),
    ] {
      version = desk.cy.send(Server.panels.one(id)).current
      expect version.number == 2 and version.program == versions.checked(typed)
      expect version.author == "pia" and version.note == "As the M"
      basis = Basis {
        request: 1,
        revision: 3,
        sample: sample_of(2, 50.0),
        knitted: versions.checked(sleeve_counts(100, 200)),
      }

      expect version.origin == :graded(Grade { basis, intended: pick.intended })
      expect desk.cy.send(Server.desk.of_panel(id)).is_empty()
    }

    expect desk.cy.send(Server.requests.one(1)).history.map(it => it.step)
      == [:report, :issue, :close]
  })
}

test "a size that keeps its counts gets no version, and that can't be all of them" with scenarios {
  play(() => {
    desk = desk_with_closed_request()
    _ = desk.pia.send(grading_both(desk.sheet()))
    sheet = desk.sheet()
    expect desk.raj.send(grading_both(sheet)) fails e
      and e.message == "Every size that's picked already has those counts."
    expect desk.raj.send(grading_from(sheet, [for_small(sheet), for_large(sheet, rows: 204)])) == 1
    expect desk.rows() == ([188, 200], [204, 216, 228])
  })
}

test "one picked size that can't be graded stops the whole grading" with scenarios {
  play(() => {
    desk = desk_with_closed_request()
    desk.add_odd_sizes()
    back = add_sleeve(desk.pia, Details { ..sleeve("S"), name: "Back" }, sleeve_counts(92, 200))
    sheet = desk.sheet()
    for size in sheet.sizes {
      reason = size.refusal else continue
      (name, rows) = (size.standing.details.size, size.program.rows.total)

      // That's so even if it would have kept its counts.
      for stitches in [size.program.stitches.total, 92] {
        expect desk.pia.send(grading_from(sheet, [
          for_small(sheet),
          for_size(sheet, name, 37.0, 46.5, stitches, rows),
        ])) fails e and e.message == "Size {name} can't be graded. {reason}"
      }
    }

    of_back = PanelStanding {
      ..for_small(sheet).seen,
      id: back,
      details: Details { ..sleeve("S"), name: "Back" },
    }

    for seen in [of_back, copy sheet.sampled] {
      expect desk.pia.send(grading_from(sheet, [
        for_small(sheet),
        Pick { ..for_small(sheet), seen },
      ])) fails e and e.message == "{seen.details.title()} isn't another size of Aran · Sleeve · M."
    }

    expect desk.rows() == ([200], [228])
    expect desk.pia.send(grading_from(sheet, [for_size(sheet, "4XL", 56.0, 56.0, 140, 224)])) == 1
  })
}

test "a grading is a programmer's, and takes one of the choices for each size" with scenarios {
  play(() => {
    desk = desk_with_closed_request()
    sheet = desk.sheet()
    expect desk.cy.send(grading_both(sheet)) fails e
      and e.message == "Only a programmer can do that."
    refused: [(List<Pick>, Str)] = [
      (
        [for_large(sheet), for_small(sheet, rows: 164)],
        "Those counts aren't among the choices for size S.",
      ),
      (
        [for_large(sheet), for_small(sheet, rows: 186)],
        "Those counts aren't among the choices for size S.",
      ),
      ([for_small(sheet), for_small(sheet, rows: 176)], "A size can only be picked once."),
      ([], "Pick a size first."),
    ]

    for (picks, message) in refused {
      expect desk.pia.send(grading_from(sheet, picks)) fails e and e.message == message
    }

    expect desk.rows() == ([200], [228])
    expect signed_in("admin").send(grading_both(sheet)) == 2
  })
}

test "a change since the screen was shown stops a grading, unless that size isn't picked"
    with scenarios {
  play(() => {
    (desk, interruption) = (desk_with_closed_request(), each(Interruption.all))
    sheet = desk.sheet()
    desk.interrupt(interruption)
    expect desk.pia.send(grading_both(sheet)) fails e
      and e.message == refusal_for_change(interruption.changes)
    expect desk.rows().0 == [200]

    desk.cy.send(Server.requests.comment(1, "A comment is no change"))
    expect (desk.pia.post_call(grading_from(sheet, [for_small(sheet)])).status() == 200)
      == (interruption.changes == "size L")
  })
}

test "a refusal names everything that has changed" with scenarios {
  play(() => {
    desk = desk_with_closed_request()
    late = grading_both(desk.sheet())
    _ = desk.raj.send(late)
    desk.interrupt(:reopen)
    expect desk.pia.send(late) fails e
      and e.message == refusal_for_change("request 1 and size S and size L")
  })
}

test "of two gradings and a revision that are sent at once, only one is issued" (lags: [Lag; 3])
    with scenarios {
  set_time_limit(2m)
  play(() => {
    desk = desk_with_closed_request()
    both = grading_both(desk.sheet())
    by_hand = revising(desk.large, 1, 240, stitches: 108, edge_rows: 24)
    winner = only_winner(race(lags, i => match i {
      0 => desk.pia.post_call(both)
      1 => desk.raj.post_call(both)
      else => desk.raj.post_call(by_hand)
    }))

    expect desk.rows() == if winner == 2 { ([200], [240, 228]) } else { ([188, 200], [216, 228]) }
  })
}

test "a grading is issued whole and once, even if the server crashes or its disk fails"
    with scenarios {
  play(() => {
    desk = desk_with_closed_request()
    (same_call, both) = (desk.pia.with_header("idempotency-key", "k1"), grading_both(desk.sheet()))
    _ = simulate(() => same_call.post_call(both))
    (small, large) = desk.rows()
    expect small.size == large.size
    expect same_call.send(both) == 2
    kill()
    start([])
    expect desk.rows() == ([188, 200], [216, 228])
  })
}

test "a grading and a report that arrive at once end as if they had taken turns" (lags: [Lag; 2])
    with scenarios {
  set_time_limit(2m)
  play(() => {
    desk = desk_with_closed_request()
    both = grading_both(desk.sheet())
    replies = race(lags, i => if i == 0 {
      desk.pia.post_call(both)
    } else {
      desk.cy.post_call(reporting(desk.large))
    })

    expect replies[1].status() == 200

    // A report names the version that was current, which tells which came first.
    is_graded = desk.cy.send(Server.requests.one(2)).history[0].current == 2
    expect replies[0].status() == if is_graded { 200 } else { 400 }
    expect desk.rows() == if is_graded { ([188, 200], [216, 228]) } else { ([200], [228]) }
  })
}

// ## Afterwards

test "a graded version's screen and ticket say where it came from" with scenarios, test_tabs {
  play(() => {
    desk = desk_with_graded_sizes()
    kill()
    start([])
    tab = desk.cy.open_tab("/panels/{desk.small}")

    // That's under the current version, and in its row of the table.
    expect tab.texts(css(".graded-from")) == [from_request_1, from_request_1]
    tab.click("Knitting ticket")
    expect tab.texts(css(".ticket strong")) == ["v2", "92", "188"]
    expect tab.texts(css(".ticket .graded-from")) == [from_request_1]
    tab.click("Graded from request 1")
    expect tab.texts(css(".graded-sizes li")) == [
      "Aran · Sleeve · S, version 2 92 stitches × 188 rows Intended 37.0 × 46.5 cm, expected 36.8 × 47.0 cm",
      "Aran · Sleeve · L, version 2 116 stitches × 216 rows Intended 46.0 × 52.5 cm, expected 46.4 × 54.0 cm",
    ]

    tab.visit("/panels/{desk.small}/versions/1")
    expect tab.count(css(".graded-from")) == 0
  })
}

test "a request lists the latest version that it gave each size, whatever came later"
    with scenarios, test_tabs {
  play(() => {
    desk = desk_with_closed_request()
    tab = desk.cy.open_tab("/requests/1")
    expect tab.count(css(".graded-sizes")) == 0
    _ = desk.pia.send(grading_both(desk.sheet()))
    sheet = desk.sheet()
    _ = desk.raj.send(grading_from(sheet, [for_large(sheet, rows: 204)]))
    _ = desk.raj.send(revising(desk.small, 2, 176))
    edit_details(desk.raj, desk.small, sleeve("Small"))
    desk.interrupt(:reopen)
    tab.reload()
    expect tab.texts(css(".graded-sizes a"))
      == ["Aran · Sleeve · Small, version 2", "Aran · Sleeve · L, version 3"]
    tab.click("Aran · Sleeve · Small, version 2")
    expect tab.texts(css(".ticket .graded-from")) == [from_request_1]
    expect desk.cy.send(Server.requests.one(desk.report(desk.large))).graded.is_empty()
  })
}

test "a sample of a graded version is reported and corrected like any other"
    with scenarios, test_tabs {
  play(() => {
    desk = desk_with_graded_sizes()
    tab = desk.cy.open_tab("/panels/{desk.small}/report")
    expect target_shown(tab) == ["37.0", "46.5", "1.0"]
    tab.type("Version that was knitted", "2")
    tab.type("Measured width, cm", "37")
    tab.type("Measured length, cm", "50")
    tab.click("Send to the programmers")

    correcting = desk.pia.open_tab("/requests/2")
    expect correcting.texts(css(".length .sum")) == ["188 rows × 46.5 ÷ 50.0 = 174.8"]
    expect correcting.texts(css(".length .total strong")) == ["164", "176", "188"]
    correcting.click("Issue version 3: 92 × 176")
    desk.di.send(closing(desk.di, 3, 46.8, width: 37.0, request: 2))
    expect desk.sheet().sizes[0].refusal == "Request 2 passed its current version."
  })
}
