// The numbered cases are the ticket's.
import calls { Edit, Seen }
import server/scenarios { TestClient }
import ../share/counts { Edge, Repeat, Total }
import ../share/samples { Dimensions, Measurement, Sample, Span, Tolerance }
import ../share/typed_counts { TypedCount, TypedProgram }
import ./checking { as_seen, closing, reopening, reporting, sample_of }
import ./correcting { issuing }
import ./main { play }
import ./panels { NewPanel, sleeve_counts }
import ./people { checker, programmer }
import ./state { force_details, with_older_request }
import ./versions { revision }

pub fn aran(size: Str) -> Details {
  Details { style: "Aran", name: "Sleeve", size, yarn: "Lambswool", outline: :sleeve }
}

pub fn counts(
  stitches: Total,
  rows: Total,
  edge_rows: Edge = 20,
  row_repeat: Repeat = 12,
) -> TypedProgram {
  TypedProgram {
    ..sleeve_counts(stitches),
    rows: TypedCount { total: rows, repeat: row_repeat, edge: edge_rows },
  }
}

// Pia and Raj are programmers, and Cy and Di are checkers. The rest are the panels' ids.
pub data Sleeves {
  pia: TestClient,
  raj: TestClient,
  cy: TestClient,
  di: TestClient,
  small: Text,
  medium: Text,
  large: Text,
}

// Request 1 has passed the M's version 2, which is 100 × 200, at 40.0 × 50.0 cm.
pub fn passed_sleeve(tolerance: Tolerance = 1.0) -> Sleeves {
  (pia, cy, di) = (programmer("pia"), checker("cy"), checker("di"))
  large = add_size(pia, aran("L"), counts(108, 228, edge_rows: 24))
  medium = add_size(pia, aran("M"), counts(100, 212))
  small = add_size(pia, aran("S"), counts(92, 200))
  _ = cy.send(reporting(medium, Sample { ..sample_of(1, 52.0), tolerance }))
  _ = pia.send(issuing(pia, 200))
  di.send(closing(di, 2, 50.0))
  Sleeves { pia, raj: programmer("raj"), cy, di, small, medium, large }
}

pub fn add_size(
  by: TestClient,
  details: Details,
  program: TypedProgram = counts(116, 236),
) -> Text {
  by.send(Server.panels.add(NewPanel { details, program }))
}

pub fn Sleeves.sheet(self, number: Int = 1) -> Sheet { @pia.send(Server.grading.sheet(number)) }

pub fn Sleeves.edit_details(self, id: Str, details: Details) {
  saved = @raj.send(Server.panels.one(id)).details
  _ = @raj.send(Server.panels.update(id, Edit.of(saved, details)))
}

// Reports the panel's current version, and returns the request's number.
pub fn Sleeves.report(self, id: Str) -> Int {
  @cy.send(reporting(id, sample_of(@cy.send(Server.panels.one(id)).current.number)))
}

pub fn Sleeves.withdraw(self, number: Int) {
  @cy.send(Server.checking.withdraw(as_seen(@cy, number), "A slip of the tape"))
}

// Has an open request's current version knitted again, and passed.
pub fn Sleeves.pass(self, number: Int) {
  @pia.send(Server.correcting.send_back(as_seen(@pia, number), "Knit it again"))
  seen = as_seen(@di, number)
  knitted = Measurement { version: seen.value.current, measured: sample_of(1).intended }
  @di.send(Server.checking.close(seen, knitted, "It looks right"))
}

// Gives each size, and why it can't be graded.
fn listed(sheet: Sheet) -> List<Text> {
  sheet.sizes.map(size => "{size.standing.details.size}: {size.refusal else "yes"}")
}

// ## Which panels

test "the other sizes are listed by stitches, then rows, then size, and only for programmers"
    with scenarios {
  play(() => {
    desk = passed_sleeve()
    expect listed(desk.sheet()) == ["S: yes", "L: yes"]
    for (size, stitches, rows) in [
      ("A", 100, 248), ("10", 100, 200), ("9", 100, 200), ("Z", 84, 260),
    ] {
      _ = add_size(desk.pia, aran(size), counts(stitches, rows))
    }

    _ = desk.raj.send(revision(desk.small, 1, 212))
    expect desk.sheet().sizes.map(it => Text(it.standing.details.size))
      == ["Z", "9", "10", "S", "A", "L"]
    expect desk.cy.send(Server.grading.sheet(1)) fails e
      and e.message == "Only a programmer can do that."
  })
}

// Adds case 4's sizes, of which only the 4XL can be graded.
pub fn Sleeves.add_odd_sizes(self) {
  _ = add_size(@pia, Details { ..aran("XS"), yarn: "Cotton" }, counts(84, 188))
  _ = add_size(@pia, aran("XL"), counts(116, 228, row_repeat: 16))
  _ = @report(add_size(@pia, aran("2XL"), counts(124, 236)))
  @pass(@report(add_size(@pia, aran("3XL"), counts(132, 236))))
  respelled = Details { ..aran("4XL"), style: "ARAN", name: "sleeve", yarn: "lambs wool" }
  _ = add_size(@pia, respelled, counts(140, 236))
}

test "case 4: a size that can't be graded is listed with its reason" with scenarios {
  play(() => {
    desk = passed_sleeve()
    desk.add_odd_sizes()
    for (style, name) in [
      ("Aran", "Back"), ("Aran", "Sleeves"), ("Aran crew", "Sleeve"), ("AranS", "leeve"),
    ] {
      _ = add_size(desk.pia, Details { ..aran("S"), style, name })
    }

    expect listed(desk.sheet()) == [
      "XS: Its yarn differs from the sample's.",
      "S: yes",
      "L: yes",
      "XL: Its stitch or row repeat differs from the sample's.",
      "2XL: Request 2 is open for it.",
      "3XL: Request 3 passed its current version.",
      "4XL: yes",
    ]
  })
}

test "a size gives the first reason that applies" with scenarios {
  play(() => {
    desk = passed_sleeve()
    desk.pass(desk.report(desk.small))
    expect listed(desk.sheet())[0] == "S: Request 2 passed its current version."
    _ = desk.report(desk.small)
    expect listed(desk.sheet())[0] == "S: Request 3 is open for it."
    other_repeat = TypedProgram {
      ..counts(92, 200),
      stitches: TypedCount { total: 92, repeat: 4, edge: 4 },
    }

    _ = desk.raj.send(Server.versions.revise(desk.small, 1, other_repeat, "A finer cable"))
    expect listed(desk.sheet())[0] == "S: Its stitch or row repeat differs from the sample's."
    desk.edit_details(desk.small, Details { ..aran("S"), yarn: "" })
    expect listed(desk.sheet())[0] == "S: Its yarn differs from the sample's."
  })
}

test "a pass outlasts a later request that's withdrawn, but not a new version" with scenarios {
  play(() => {
    desk = passed_sleeve()
    desk.pass(desk.report(desk.small))
    desk.withdraw(desk.report(desk.small))
    expect listed(desk.sheet())[0] == "S: Request 2 passed its current version."
    _ = desk.raj.send(revision(desk.small, 1, 212))
    expect listed(desk.sheet())[0] == "S: yes"
  })
}

// ## When

fn Sleeves.expect_refusal(self, reason: Str?) { expect @sheet().refusal == reason }

test "case 6: nothing is graded once the passed version has been replaced" with scenarios {
  play(() => {
    desk = passed_sleeve()
    desk.expect_refusal(none)
    _ = desk.raj.send(revision(desk.medium, 2, 188))
    desk.expect_refusal("Version 2 was passed, but version 3 has replaced it.")
  })
}

test "case 6: nothing is graded past a later request, unless that's withdrawn" with scenarios {
  play(() => {
    desk = passed_sleeve()
    _ = desk.report(desk.medium)
    desk.expect_refusal("Request 2 came later for this panel, so this one can't be graded from.")
    desk.withdraw(2)
    desk.expect_refusal(none)
    desk.pass(desk.report(desk.medium))
    desk.expect_refusal("Request 3 came later for this panel, so this one can't be graded from.")
    expect desk.sheet(number: 3).refusal is none
  })
}

test "case 6: nothing is graded while the yarn isn't the one that was reported" with scenarios {
  play(() => {
    desk = passed_sleeve()
    changed = "This panel's yarn has changed since request 1 was reported."
    for (yarn, reason) in [("LAMBS WOOL", none), ("Cotton", some(changed)), ("Lambswool", none)] {
      for (id, size) in [(copy desk.small, "S"), (copy desk.medium, "M"), (copy desk.large, "L")] {
        desk.edit_details(id, Details { ..aran(size), yarn })
      }

      desk.expect_refusal(reason)
    }

    // A change from before the report is no reason.
    desk.edit_details(desk.medium, Details { ..aran("M"), yarn: "Silk" })
    desk.pass(desk.report(desk.medium))
    expect desk.sheet(number: 2).refusal is none
  })
}

test "nothing is graded from a request that isn't closed" with scenarios {
  play(() => {
    desk = passed_sleeve()
    reason = "Request 1 isn't closed, so it has no passed sample to grade from."
    desk.di.send(reopening(desk.di, 2, 53.0))
    desk.expect_refusal(reason)
    desk.pia.send(Server.correcting.send_back(as_seen(desk.pia), "Knit it again"))
    desk.expect_refusal(reason)
    desk.withdraw(1)
    desk.expect_refusal(reason)
  })
}

test "a request that's older than the record of changes goes by the earliest yarn on record" {
  var db = with_older_request()
  user = backend.fake_user("ann")
  request = Request { ..access.request(db, user, 1), status: :closed }
  details = access.panel(db, user, "sleeve").details
  expect refusal(db, user, 1, request) is none
  for yarn in ["Cotton", "Silk", "Lambswool"] {
    force_details(edit db, "sleeve", Details { ..details, yarn })
    expect (refusal(db, user, 1, request) is none) == (yarn == "Lambswool")
  }
}
