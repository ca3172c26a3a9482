// States that are written row by row, with none of the mutations' checks. They're for breaking a
// rule on purpose, and for standing in for what an earlier release saved. Ann is the author of it
// all.
import ../../share/panel_details { Details }
import ../../share/samples { Dimensions, Sample }
import ../state {
  Basis, Change, Comment, Entry, Grade, Origin, Panel, Request, State, Version, empty_state,
}
import ../versions
import ../workflow { Step }
import ./sleeves { sample_of, sleeve, sleeve_counts }

// ## Panels and versions

pub fn version_with(rows: Int, origin: Origin = :revised) -> Version {
  program = versions.checked(sleeve_counts(100, rows)) catch _ { panic("those don't fit") }
  Version { program, origin, note: "Roomier", author_id: "ann", issued_at: Moment.epoch() }
}

// Saves a version of the sleeve as its current one.
pub fn force_version(edit db: State, number: Int, version: Version) {
  db.panels.put("sleeve", Panel { details: sleeve(), current: number })
  db.versions.put(("sleeve", number), version)
}

pub fn with_two_versions() -> State {
  var db = empty_state()
  force_version(edit db, 1, version_with(212, :first))
  force_version(edit db, 2, version_with(200))
  db
}

// Changes a panel's details, and records that.
pub fn force_details(edit db: State, id: Str, details: Details) {
  panel = db.panels.get(id) else panic("there's no such panel")
  change = Change { was: panel.details, became: details, author_id: "ann", at: Moment.epoch() }
  db.changes.put((id, db.changes.count_under(id) + 1), change)
  db.panels.put(id, Panel { ..panel, details })
}

// ## Requests

pub fn entry_for(step: Step, sample: Sample) -> Entry {
  Entry { step, sample, current: 2, note: "It was the yarn", author_id: "ann", at: Moment.epoch() }
}

// Takes a request through a step.
pub fn force_step(
  edit db: State,
  step: Step,
  sample: Sample = sample_of(2),
  number: Int = 1,
  changes_before: Int? = 0,
) {
  request = Request {
    panel_id: "sleeve",
    status: step.leads_to,
    sample,
    revision: (db.requests.get(number)?.revision else 0) + 1,
    changed_at: Moment.epoch(),
    changes_before,
  }

  current = db.panels.get("sleeve")?.current else panic("there's no sleeve")
  db.save_step(number, request, Entry { ..entry_for(step, sample), current })
}

pub fn after_steps(steps: [Step]) -> State {
  var db = with_two_versions()
  for step in steps { force_step(edit db, step) }
  db
}

// Answers request 1 with version 3.
pub fn force_correction(edit db: State, rows: Int) {
  force_version(edit db, 3, version_with(rows, :corrected(1)))
  force_step(edit db, :issue)
}

pub fn force_comment(edit db: State) {
  revision = db.history.count_under(1)
  comment = Comment { text: "Fine by me", revision, author_id: "ann", at: Moment.epoch() }
  db.comments.put((1, "{db.comments.size().zero_pad(3)}"), comment)
}

// ## Grading

// Request 1 has passed the sleeve's version 2, whose 200 rows came out at 50 cm. The L has 236.
pub fn with_passed_sample() -> State {
  var db = after_steps([:report, :send_back])
  force_step(edit db, :close, sample_of(2, 50.0))
  db.panels.put("large", Panel { details: sleeve("L"), current: 1 })
  db.versions.put(("large", 1), version_with(236, :first))
  db
}

pub fn passed_basis() -> Basis {
  Basis { request: 1, revision: 3, sample: sample_of(2, 50.0), knitted: version_with(200).program }
}

// At 54 cm, that scales to between 212 and 224 rows.
pub fn force_grade(
  edit db: State,
  rows: Int = 212,
  basis: Basis = passed_basis(),
  id: Str = "large",
) {
  panel = db.panels.get(id) else panic("there's no such panel")
  grade = Grade { basis, intended: Dimensions { width: 40.0, length: 54.0 } }
  db.panels.put(id, Panel { ..panel, current: panel.current + 1 })
  db.versions.put((id, panel.current + 1), version_with(rows, :graded(grade)))
}

// Gives the sleeve its next version, as if it had been graded from another size.
pub fn force_own_grade(edit db: State) { force_grade(edit db, id: "sleeve") }

// ## What an earlier release may have saved

// Ann and Bo have one name, which an earlier release allowed.
pub fn with_namesakes() -> State {
  var db = empty_state()
  for (id, name) in [("ann", "Cy"), ("bo", "cy"), ("di", "Di")] { db.names.put(id, name) }
  db
}

// A sleeve whose request 1 was reported before changes were recorded.
pub fn with_older_request() -> State {
  var db = with_two_versions()
  force_step(edit db, :report, changes_before: none)
  db
}

// Request 1 is with the programmers, unless `last` has answered it. An earlier release may have let
// it have any number of steps and comments.
pub fn with_long_request(steps: Int, comments: Int = 0, last: Step = :remeasure) -> State {
  var db = after_steps([Step.report] + List.filled(steps - 2, Step.remeasure) + [last])
  for _ in 0..comments { force_comment(edit db) }
  db
}

// Request 1 was closed, its sleeve was graded to version 3, and an earlier release reopened it.
pub fn with_reopening_past_grading() -> State {
  var db = with_passed_sample()
  force_own_grade(edit db)
  force_step(edit db, :reopen, sample_of(3))
  db
}
