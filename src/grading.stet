// Gives a style's other sizes their next versions, scaled from the one size whose sample passed.
import calls
import extra/text_order
import server/backend { Tx, User }
import ../share/counts { Program, Total }
import ../share/notes { Note }
import ../share/panel_details { Details }
import ../share/samples { Dimensions }
import ../share/scaling
import ./access
import ./state { Basis, Grade, Origin, Request, State }
import ./steps
import ./versions

// All that a grading rests on, of one panel. `steps` are those of all its requests, and `edits` are
// its recorded changes. Both only go up, so a change that has been undone still shows.
pub data PanelStanding { id: Text, details: Details, current: Int, steps: Int, edits: Int }

fn standing(db: State, user: User, id: Str) -> PanelStanding {
  panel = access.panel(db, user, id)
  PanelStanding {
    id,
    details: panel.details,
    current: panel.current,
    steps: access.requests_of(db, user, id).sum(((_, request)) => request.revision),
    edits: db.changes.count_under(id),
  }
}

// `program` is its current one, and `refusal` says why it can't be graded.
pub data OtherSize { standing: PanelStanding, program: Program, refusal: Text? }

// `sampled` is the request's own panel, and `refusal` says why nothing can be graded from it.
pub data Sheet { basis: Basis, sampled: PanelStanding, refusal: Text?, sizes: List<OtherSize> }

export query sheet(user: User, db: State, number: Int) -> Sheet {
  access.check_does(user, :programming)
  request = access.request(db, user, number)
  (basis, sampled) = (basis_of(db, user, number, request), standing(db, user, request.panel_id))
  sizes = access.other_sizes(db, user, request.panel_id).map(id => OtherSize {
    standing: standing(db, user, id),
    program: access.current_program(db, user, id),
    refusal: size_refusal(db, user, id, sampled.details, basis.knitted),
  })

  Sheet {
    basis,
    sampled,
    refusal: refusal(db, user, number, request),
    sizes: sizes.sorted_by(size => size_order(size.program, size.standing.details)),
  }
}

fn size_order(program: Program, details: Details) -> (Int, Int, Text) {
  (program.stitches.total, program.rows.total, text_order.sort_key(details.size))
}

fn basis_of(db: State, user: User, number: Int, request: Request) -> Basis {
  Basis {
    request: number,
    revision: request.revision,
    sample: request.sample,
    knitted: access.version(db, user, request.panel_id, request.sample.version).program,
  }
}

// Says why nothing can be graded from this request now.
fn refusal(db: State, user: User, number: Int, request: Request) -> Text? {
  if request.status is not :closed {
    return "Request {number} isn't closed, so it has no passed sample to grade from."
  }

  (panel, passed) = (access.panel(db, user, request.panel_id), request.sample.version)
  if panel.current != passed {
    return "Version {passed} was passed, but version {panel.current} has replaced it."
  }

  if steps.superseded_by(db, user, number, request) is some(later) {
    return "Request {later} came later for this panel, so this one can't be graded from."
  }

  if access.first_change_since(db, user, request) is some(change)
      and not change.was.has_yarn_of(panel.details) {
    return "This panel's yarn has changed since request {number} was reported."
  }

  none
}

// Gives the first reason why a size can't be graded from a sample of `knitted`.
fn size_refusal(db: State, user: User, id: Str, sampled: Details, knitted: Program) -> Text? {
  if not access.panel(db, user, id).details.has_yarn_of(sampled) {
    return "Its yarn differs from the sample's."
  }

  if not access.current_program(db, user, id).has_repeats_of(knitted) {
    return "Its stitch or row repeat differs from the sample's."
  }

  if access.open_request(db, user, id) is some(open) { return "Request {open} is open for it." }
  "Request {try access.passed_by(db, user, id)} passed its current version."
}

// A request and its own panel, as the programmer saw them.
pub data SeenRequest { number: Int, revision: Int, panel: PanelStanding }

// A size as the programmer saw it, with what they entered and chose for it.
pub data Pick { seen: PanelStanding, intended: Dimensions, stitches: Total, rows: Total }

// Returns how many versions were issued. A refusal of one size undoes those before it, since a
// mutation that fails saves nothing.
export mutation issue(
  user: User,
  edit db: State,
  edit tx: Tx,
  seen: SeenRequest,
  picks: List<Pick>,
  note: Note,
) -> Int {
  access.permit(tx, :programming)
  if picks.is_empty() { fail calls.invalid("Pick a size first.") }
  if Set.of(picks.map(pick => pick.seen.id)).size < picks.size {
    fail calls.invalid("A size can only be picked once.")
  }

  request = access.request(db, user, seen.number)
  check_unchanged(db, user, request, seen, picks)
  if refusal(db, user, seen.number, request) is some(reason) { fail calls.invalid(reason) }

  basis = basis_of(db, user, seen.number, request)
  var issued = 0
  for pick in picks {
    program = checked(db, user, request.panel_id, basis, pick)
    if program == access.current_program(db, user, pick.seen.id) { continue }
    origin = Origin.graded(Grade { basis, intended: pick.intended })
    _ = versions.add_successor(edit db, tx, user, pick.seen.id, program, origin, note)
    issued += 1
  }

  if issued == 0 {
    fail calls.invalid("Every size that's picked already has those counts.")
  }

  issued
}

// A size is named as it was seen, since it may be its name that has changed.
fn check_unchanged(db: State, user: User, request: Request, seen: SeenRequest, picks: [Pick]) {
  var changed = List<Text>()
  if request.revision != seen.revision {
    changed.push("request {seen.number}")
  } else if standing(db, user, request.panel_id) != seen.panel {
    changed.push("size {seen.panel.details.size}")
  }

  for pick in picks {
    if standing(db, user, pick.seen.id) != pick.seen {
      changed.push("size {pick.seen.details.size}")
    }
  }

  if not changed.is_empty() {
    fail calls.invalid(
      "There's been a change to {changed.join(" and ")} since you looked, so nothing was issued."
    )
  }
}

// Returns a picked size's program with the chosen counts, if it may be given them.
fn checked(db: State, user: User, sampled_id: Str, basis: Basis, pick: Pick) -> Program {
  id = pick.seen.id
  (details, sampled) =
    (access.panel(db, user, id).details, access.panel(db, user, sampled_id).details)
  if id == sampled_id or not details.is_size_of(sampled) {
    fail calls.invalid("{details.title()} isn't another size of {sampled.title()}.")
  }

  if size_refusal(db, user, id, sampled, basis.knitted) is some(reason) {
    fail calls.invalid("Size {details.size} can't be graded. {reason}")
  }

  current = access.current_program(db, user, id)
  scaling.graded(basis.knitted, basis.sample, current, pick.intended, pick.stitches, pick.rows)
    else fail calls.invalid("Those counts aren't among the choices for size {details.size}.")
}
