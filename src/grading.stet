// Gives a style's other sizes their next versions, scaled from the one size whose sample passed.
// This file has what its parts share: what a grading rests on, and what may be graded.
import calls
import extra/text_order
import server/backend { Tx, User }
import ../share/counts { Program, Total }
import ../share/notes { Note }
import ../share/panel_details { Details }
import ../share/samples { Dimensions }
import ../share/scaling
import ../share/spelling
import ./access
import ./lookup
import ./rules
import ./state { Basis, Grade, Origin, Request, State }
import ./steps
import ./targets
import ./versions { ShownVersion }

part grading/sheet, grading/issue, grading/results, grading/specs

// All that a grading rests on, of one panel. `steps` are those of all its requests, and `edits` are
// its recorded changes. Both only go up, so a change that has been undone still shows.
pub data PanelStanding { id: Text, details: Details, current: Int, steps: Int, edits: Int }

fn standing(db: State, user: User, id: Str) -> PanelStanding {
  claim if succeeds { result.id == id and is_as_seen(db, result) }

  panel = lookup.panel(db, user, id)
  PanelStanding {
    id,
    details: panel.details,
    current: panel.current,
    steps: lookup.steps_taken(db, user, id),
    edits: db.changes.count_under(id),
  }
}

fn basis_of(db: State, user: User, number: Int, request: Request) -> Basis {
  Basis {
    request: number,
    revision: request.revision,
    sample: request.sample,
    knitted: lookup.version(db, user, request.panel_id, request.sample.version).program,
  }
}

// Says why nothing can be graded from this request now.
fn refusal(db: State, user: User, number: Int, request: Request) -> Text? {
  if request.status is not :closed {
    return "Request {number} isn't closed, so it has no passed sample to grade from."
  }

  (panel, passed) = (lookup.panel(db, user, request.panel_id), request.sample.version)
  if panel.current != passed {
    return "Version {passed} was passed, but version {panel.current} has replaced it."
  }

  if steps.superseded_by(db, user, number, request) is some(later) {
    return "Request {later} came later for this panel, so this one can't be graded from."
  }

  if lookup.first_change_since(db, user, request) is some(change)
      and not change.was.has_yarn_of(panel.details) {
    return "This panel's yarn has changed since request {number} was reported."
  }

  none
}

// Gives the first reason why a size can't be graded from a sample of `knitted`.
fn size_refusal(db: State, user: User, id: Str, sampled: Details, knitted: Program) -> Text? {
  claim if succeeds and result is none {
    db.panels.row(id) is some(panel)
      and spelling.key(panel.details.yarn) == spelling.key(sampled.yarn)
      and db.versions.row((id, panel.current)) is some(version)
      and version.program.has_repeats_of(knitted)
      and rules.is_unsampled(db, id, panel.current)
  }

  if not lookup.panel(db, user, id).details.has_yarn_of(sampled) {
    return "Its yarn differs from the sample's."
  }

  if not lookup.current_program(db, user, id).has_repeats_of(knitted) {
    return "Its stitch or row repeat differs from the sample's."
  }

  if lookup.open_request(db, user, id) is some(open) { return "Request {open} is open for it." }
  "Request {try lookup.passed_by(db, user, id)} passed its current version."
}

// Sizes are listed smallest first, which their names don't show.
fn size_order(program: Program, details: Details) -> (Int, Int, Text) {
  (program.stitches.total, program.rows.total, text_order.sort_key(details.size))
}
