// Gives a style's other sizes their next versions, scaled from the one size whose sample passed.
import extra/text_order
import server/backend { User }
import ../share/counts { Program }
import ../share/panel_details { Details }
import ./access
import ./state { Basis, Request, State }
import ./steps

// All that a grading rests on, of one panel. `steps` are those of all its requests, and `edits` are
// its recorded changes. Both only go up, so a change that has been undone still shows.
pub data PanelStanding { id: Text, details: Details, current: Int, steps: Int, edits: Int }

fn standing(db: State, user: User, id: Str) -> PanelStanding {
  panel = access.panel(db, user, id)
  PanelStanding {
    id,
    details: panel.details,
    current: panel.current,
    steps: access.requests_of(db, user, id).sum(((_, request)) => request.revision),
    edits: db.changes.count_under(id),
  }
}

// `program` is its current one, and `refusal` says why it can't be graded.
pub data OtherSize { standing: PanelStanding, program: Program, refusal: Text? }

// `sampled` is the request's own panel, and `refusal` says why nothing can be graded from it.
pub data Sheet { basis: Basis, sampled: PanelStanding, refusal: Text?, sizes: List<OtherSize> }

export query sheet(user: User, db: State, number: Int) -> Sheet {
  access.check_does(user, :programming)
  request = access.request(db, user, number)
  (basis, sampled) = (basis_of(db, user, number, request), standing(db, user, request.panel_id))
  sizes = access.other_sizes(db, user, request.panel_id).map(id => OtherSize {
    standing: standing(db, user, id),
    program: access.current_program(db, user, id),
    refusal: size_refusal(db, user, id, sampled.details, basis.knitted),
  })

  Sheet {
    basis,
    sampled,
    refusal: refusal(db, user, number, request),
    sizes: sizes.sorted_by(size => size_order(size.program, size.standing.details)),
  }
}

fn size_order(program: Program, details: Details) -> (Int, Int, Text) {
  (program.stitches.total, program.rows.total, text_order.sort_key(details.size))
}

fn basis_of(db: State, user: User, number: Int, request: Request) -> Basis {
  Basis {
    request: number,
    revision: request.revision,
    sample: request.sample,
    knitted: access.version(db, user, request.panel_id, request.sample.version).program,
  }
}

// Says why nothing can be graded from this request now.
fn refusal(db: State, user: User, number: Int, request: Request) -> Text? {
  if request.status is not :closed {
    return "Request {number} isn't closed, so it has no passed sample to grade from."
  }

  (panel, passed) = (access.panel(db, user, request.panel_id), request.sample.version)
  if panel.current != passed {
    return "Version {passed} was passed, but version {panel.current} has replaced it."
  }

  if steps.superseded_by(db, user, number, request) is some(later) {
    return "Request {later} came later for this panel, so this one can't be graded from."
  }

  if access.first_change_since(db, user, request) is some(change)
      and not change.was.has_yarn_of(panel.details) {
    return "This panel's yarn has changed since request {number} was reported."
  }

  none
}

// Gives the first reason why a size can't be graded from a sample of `knitted`.
fn size_refusal(db: State, user: User, id: Str, sampled: Details, knitted: Program) -> Text? {
  if not access.panel(db, user, id).details.has_yarn_of(sampled) {
    return "Its yarn differs from the sample's."
  }

  if not access.current_program(db, user, id).has_repeats_of(knitted) {
    return "Its stitch or row repeat differs from the sample's."
  }

  if access.open_request(db, user, id) is some(open) { return "Request {open} is open for it." }
  "Request {try access.passed_by(db, user, id)} passed its current version."
}
