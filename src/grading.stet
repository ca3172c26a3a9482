// Gives a style's other sizes their next versions, scaled from the one size whose sample passed.
import calls
import server/backend { Tx, User }
import ../share/counts { Program, Total }
import ../share/notes { Note }
import ../share/panel_details { Details, label_key }
import ../share/samples { Dimensions }
import ../share/scaling
import ./access
import ./graded
import ./lookup
import ./rules
import ./state { Basis, Grade, Origin, Request, State }
import ./steps
import ./versions

// All that a grading rests on, of one panel. `steps` are those of all its requests, and `edits` are
// its recorded changes. Both only go up, so a change that has been undone still shows.
pub data PanelStanding { id: Text, details: Details, current: Int, steps: Int, edits: Int }

fn standing(db: State, user: User, id: Str) -> PanelStanding {
  claim if succeeds { result.id == id and is_as_seen(db, result) }

  panel = lookup.panel(db, user, id)
  PanelStanding {
    id,
    details: panel.details,
    current: panel.current,
    steps: lookup.steps_taken(db, user, id),
    edits: db.changes.count_under(id),
  }
}

// `program` is its current one, `intended` is its latest, and `refusal` says why it can't be
// graded.
pub data OtherSize {
  standing: PanelStanding,
  program: Program,
  intended: Dimensions?,
  refusal: Text?,
}

// `sampled` is the request's own panel, and `refusal` says why nothing can be graded from it.
pub data Sheet { basis: Basis, sampled: PanelStanding, refusal: Text?, sizes: List<OtherSize> }

export query sheet(user: User, db: State, number: Int) -> Sheet {
  access.check_does(user, :programming)
  request = lookup.request(db, user, number)
  (basis, sampled) = (basis_of(db, user, number, request), standing(db, user, request.panel_id))
  sizes = lookup.other_sizes(db, user, request.panel_id).map(id => OtherSize {
    standing: standing(db, user, id),
    program: lookup.current_program(db, user, id),
    intended: graded.latest_target(db, user, id)?.intended,
    refusal: size_refusal(db, user, id, sampled.details, basis.knitted),
  })

  Sheet {
    basis,
    sampled,
    refusal: refusal(db, user, number, request),
    sizes: sizes.sorted_by(size => graded.size_order(size.program, size.standing.details)),
  }
}

fn basis_of(db: State, user: User, number: Int, request: Request) -> Basis {
  Basis {
    request: number,
    revision: request.revision,
    sample: request.sample,
    knitted: lookup.version(db, user, request.panel_id, request.sample.version).program,
  }
}

// Says why nothing can be graded from this request now.
fn refusal(db: State, user: User, number: Int, request: Request) -> Text? {
  if request.status is not :closed {
    return "Request {number} isn't closed, so it has no passed sample to grade from."
  }

  (panel, passed) = (lookup.panel(db, user, request.panel_id), request.sample.version)
  if panel.current != passed {
    return "Version {passed} was passed, but version {panel.current} has replaced it."
  }

  if steps.superseded_by(db, user, number, request) is some(later) {
    return "Request {later} came later for this panel, so this one can't be graded from."
  }

  if lookup.first_change_since(db, user, request) is some(change)
      and not change.was.has_yarn_of(panel.details) {
    return "This panel's yarn has changed since request {number} was reported."
  }

  none
}

// Gives the first reason why a size can't be graded from a sample of `knitted`.
fn size_refusal(db: State, user: User, id: Str, sampled: Details, knitted: Program) -> Text? {
  claim if succeeds and result is none {
    db.panels.row(id) is some(panel)
      and label_key(panel.details.yarn) == label_key(sampled.yarn)
      and db.versions.row((id, panel.current)) is some(version)
      and version.program.has_repeats_of(knitted)
      and rules.is_unsampled(db, id, panel.current)
  }

  if not lookup.panel(db, user, id).details.has_yarn_of(sampled) {
    return "Its yarn differs from the sample's."
  }

  if not lookup.current_program(db, user, id).has_repeats_of(knitted) {
    return "Its stitch or row repeat differs from the sample's."
  }

  if lookup.open_request(db, user, id) is some(open) { return "Request {open} is open for it." }
  "Request {try lookup.passed_by(db, user, id)} passed its current version."
}

// A request and its own panel, as the programmer saw them.
pub data SeenRequest { number: Int, revision: Int, panel: PanelStanding }

// A size as the programmer saw it, with what they entered and chose for it.
pub data Pick { seen: PanelStanding, intended: Dimensions, stitches: Total, rows: Total }

// Returns how many versions were issued.
export mutation issue(
  user: User,
  edit db: State,
  edit tx: Tx,
  seen: SeenRequest,
  picks: List<Pick>,
  note: Note,
) -> Int {
  claim if succeeds {
    (old db).requests.row(seen.number) is some(answered)
      and answered.revision == seen.revision
      and answered.panel_id == seen.panel.id
      and is_as_seen(old db, seen.panel)
  }

  claim if succeeds {
    every pick in picks { is_as_seen(old db, pick.seen) }
  }

  // Every picked size ends up with the counts that were chosen for it, and no other is touched.
  claim if succeeds {
    every pick in picks { has_chosen_counts(db, pick, seen.number) }
  }

  claim if succeeds {
    every id: Text {
      if picks.all(pick => pick.seen.id != id) { db.panels.row(id) == (old db).panels.row(id) }
    }
  }

  access.permit(tx, :programming)
  if picks.is_empty() { fail calls.invalid("Pick a size first.") }
  request = lookup.request(db, user, seen.number)
  check_unchanged(db, user, request, seen, picks)
  if refusal(db, user, seen.number, request) is some(reason) { fail calls.invalid(reason) }

  basis = basis_of(db, user, seen.number, request)
  var next = successors(db, user, request.panel_id, basis, picks)
  next.retain((id, successor) => successor.program != successor.replaces)
  if next.is_empty() {
    fail calls.invalid("Every size that's picked already has those counts.")
  }

  add_all(edit db, tx, user, next, note)
  next.size
}

data Successor { replaces: Program, program: Program, grade: Grade }

// Returns what each picked size is to become, by its panel's id. It fails if any of them may not.
fn successors(
  db: State,
  user: User,
  sampled_id: Str,
  basis: Basis,
  picks: [Pick],
) -> Map<Text, Successor> {
  claim if succeeds {
    every id, successor in result {
      picks.any(pick => pick.seen.id == id) and may_succeed(db, sampled_id, basis, id, successor)
    }
  }

  claim if succeeds {
    every pick in picks {
      result.get(pick.seen.id) is some(successor) and is_chosen(successor, pick)
    }
  }

  var next = Map<Text, Successor>()
  for pick in picks {
    if next.has(pick.seen.id) { fail calls.invalid("A size can only be picked once.") }
    next[pick.seen.id] = checked(db, user, sampled_id, basis, pick)
  }

  next
}

spec fn is_chosen(successor: Successor, pick: Pick) -> Bool {
  successor.program.stitches.total == pick.stitches
    and successor.program.rows.total == pick.rows
    and successor.grade.intended == pick.intended
}

// What `State.rules` asks of each size.
spec fn may_succeed(
  db: State,
  sampled_id: Str,
  basis: Basis,
  id: Str,
  successor: Successor,
) -> Bool {
  Successor { replaces, program, grade } = successor
  db.panels.row(id) is some(panel)
    and db.panels.row(sampled_id) is some(sampled)
    and id != sampled_id
    and label_key(panel.details.style) == label_key(sampled.details.style)
    and label_key(panel.details.name) == label_key(sampled.details.name)
    and label_key(panel.details.yarn) == label_key(sampled.details.yarn)
    and db.versions.row((id, panel.current))?.program == replaces
    and program.has_repeats_of(basis.knitted)
    and grade.basis == basis
    and scaling.graded(
      basis.knitted, basis.sample, replaces, grade.intended, program.stitches.total,
      program.rows.total,
    ) == program
    and rules.is_unsampled(db, id, panel.current)
}

// The claims say just which rows change, which is what the proofs of `State.rules` go by.
fn add_all(edit db: State, tx: Tx, user: User, next: Map<Text, Successor>, note: Note) {
  claim if succeeds {
    every id, successor in next { is_added(old db, db, tx, id, successor) }
  }

  claim if succeeds {
    every id: Text { next.has(id) or db.panels.row(id) == (old db).panels.row(id) }
  }

  claim if succeeds {
    every key: (Text, Int) {
      db.versions.row(key) == (old db).versions.row(key)
        or (next.has(key.0) and db.panels.row(key.0)?.current == key.1)
    }
  }

  claim identical(db.requests, (old db).requests)
    and identical(db.history, (old db).history)
    and identical(db.names, (old db).names)
    and identical(db.changes, (old db).changes)
    and identical(db.comments, (old db).comments)

  for id, successor in next {
    invariant every other: Text {
      if next.get(other) is some(planned) and not _rest.has(other) {
        is_added(old db, db, tx, other, planned)
      } else {
        db.panels.row(other) == (old db).panels.row(other)
      }
    }

    invariant every key: (Text, Int) {
      db.versions.row(key) == (old db).versions.row(key)
        or (next.has(key.0) and not _rest.has(key.0) and db.panels.row(key.0)?.current == key.1)
    }

    origin = Origin.graded(successor.grade)
    _ = versions.add_successor(edit db, tx, user, id, successor.program, origin, note)
  }
}

spec fn is_added(before: State, after: State, tx: Tx, id: Text, successor: Successor) -> Bool {
  before.panels.row(id) is some(was)
    and after.panels.row(id) is some(panel)
    and panel.details == was.details
    and panel.current == was.current + 1
    and before.versions.row((id, panel.current)) is none
    and after.versions.row((id, panel.current)) is some(version)
    and version.program == successor.program
    and version.origin == :graded(successor.grade)
    and version.author_id == tx.user_id
}

spec fn is_as_seen(db: State, seen: PanelStanding) -> Bool {
  db.panels.row(seen.id) is some(panel)
    and panel.current == seen.current
    and panel.details == seen.details
    and db.changes.count_in(:under(seen.id)) == seen.edits
    and db.requests
        .all_with_key(it => it.panel, seen.id)
        .to_list()
        .sum(((_, request)) => request.revision)
      == seen.steps
}

// A new version also has to name the request, and the intended size that was entered.
spec fn has_chosen_counts(db: State, pick: Pick, request: Int) -> Bool {
  db.panels.row(pick.seen.id) is some(panel)
    and db.versions.row((pick.seen.id, panel.current)) is some(version)
    and version.program.stitches.total == pick.stitches
    and version.program.rows.total == pick.rows
    and (panel.current == pick.seen.current
      or (version.origin is :graded(grade)
        and grade.basis.request == request
        and grade.intended == pick.intended))
}

// A size is named as it was seen, since it may be its name that has changed.
fn check_unchanged(db: State, user: User, request: Request, seen: SeenRequest, picks: [Pick]) {
  claim if succeeds {
    request.revision == seen.revision
      and request.panel_id == seen.panel.id
      and is_as_seen(db, seen.panel)
  }

  claim if succeeds {
    every pick in picks { is_as_seen(db, pick.seen) }
  }

  var changed = List<Text>()
  if request.revision != seen.revision {
    changed.push("request {seen.number}")
  } else if standing(db, user, request.panel_id) != seen.panel {
    changed.push("size {seen.panel.details.size}")
  }

  for pick in picks {
    if standing(db, user, pick.seen.id) != pick.seen {
      changed.push("size {pick.seen.details.size}")
    }
  }

  if not changed.is_empty() {
    fail calls.invalid(
      "There's been a change to {changed.join(" and ")} since you looked, so nothing was issued."
    )
  }
}

fn checked(db: State, user: User, sampled_id: Str, basis: Basis, pick: Pick) -> Successor {
  claim if succeeds {
    may_succeed(db, sampled_id, basis, pick.seen.id, result) and is_chosen(result, pick)
  }

  id = pick.seen.id
  (details, sampled) =
    (lookup.panel(db, user, id).details, lookup.panel(db, user, sampled_id).details)
  if id == sampled_id or not details.is_size_of(sampled) {
    fail calls.invalid("{details.title()} isn't another size of {sampled.title()}.")
  }

  if size_refusal(db, user, id, sampled, basis.knitted) is some(reason) {
    fail calls.invalid("Size {details.size} can't be graded. {reason}")
  }

  replaces = lookup.current_program(db, user, id)
  program = scaling.graded(
    basis.knitted, basis.sample, replaces, pick.intended, pick.stitches, pick.rows,
  ) else fail calls.invalid("Those counts aren't among the choices for size {details.size}.")
  Successor { replaces, program, grade: Grade { basis, intended: pick.intended } }
}
