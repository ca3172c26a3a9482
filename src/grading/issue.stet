// The mutation that issues a grading, followed by its helpers in the order that it calls them.
part of grading

// A request and its own panel, as the programmer saw them.
pub data SeenRequest { number: Int, revision: Int, panel: PanelStanding }

// A size as the programmer saw it, with what they entered and chose for it.
pub data Pick { seen: PanelStanding, intended: Dimensions, stitches: Total, rows: Total }

// Returns how many versions were issued.
export mutation issue(
  user: User,
  edit db: State,
  edit tx: Tx,
  seen: SeenRequest,
  picks: List<Pick>,
  note: Note,
) -> Int {
  claim if succeeds {
    (old db).requests.row(seen.number) is some(answered)
      and answered.revision == seen.revision
      and answered.panel_id == seen.panel.id
      and is_as_seen(old db, seen.panel)
  }

  claim if succeeds {
    every pick in picks { is_as_seen(old db, pick.seen) }
  }

  // Every picked size ends up with the counts that were chosen for it, and no other is touched.
  claim if succeeds {
    every pick in picks { has_chosen_counts(db, pick, seen.number) }
  }

  claim if succeeds {
    every id: Text {
      if picks.all(pick => pick.seen.id != id) { db.panels.row(id) == (old db).panels.row(id) }
    }
  }

  access.permit(tx, :programming)
  if picks.is_empty() { fail calls.invalid("Pick a size first.") }
  request = lookup.request(db, user, seen.number)
  check_unchanged(db, user, request, seen, picks)
  if refusal(db, user, seen.number, request) is some(reason) { fail calls.invalid(reason) }

  basis = basis_of(db, user, seen.number, request)
  var next = successors(db, user, request.panel_id, basis, picks)
  next.retain((id, successor) => successor.program != successor.replaces)
  if next.is_empty() {
    fail calls.invalid("Every size that's picked already has those counts.")
  }

  add_all(edit db, tx, user, next, note)
  next.size
}

// A size is named as it was seen, since it may be its name that has changed.
fn check_unchanged(db: State, user: User, request: Request, seen: SeenRequest, picks: [Pick]) {
  claim if succeeds {
    request.revision == seen.revision
      and request.panel_id == seen.panel.id
      and is_as_seen(db, seen.panel)
  }

  claim if succeeds {
    every pick in picks { is_as_seen(db, pick.seen) }
  }

  var changed = List<Text>()
  if request.revision != seen.revision {
    changed.push("request {seen.number}")
  } else if standing(db, user, request.panel_id) != seen.panel {
    changed.push("size {seen.panel.details.size}")
  }

  for pick in picks {
    if standing(db, user, pick.seen.id) != pick.seen {
      changed.push("size {pick.seen.details.size}")
    }
  }

  if not changed.is_empty() {
    fail calls.invalid(
      "There's been a change to {changed.join(" and ")} since you looked, so nothing was issued."
    )
  }
}

data Successor { replaces: Program, program: Program, grade: Grade }

// Returns what each picked size is to become, by its panel's id. It fails if any of them may not.
fn successors(
  db: State,
  user: User,
  sampled_id: Str,
  basis: Basis,
  picks: [Pick],
) -> Map<Text, Successor> {
  claim if succeeds {
    every id, successor in result {
      picks.any(pick => pick.seen.id == id) and may_succeed(db, sampled_id, basis, id, successor)
    }
  }

  claim if succeeds {
    every pick in picks {
      result.get(pick.seen.id) is some(successor) and is_chosen(successor, pick)
    }
  }

  var next = Map<Text, Successor>()
  for pick in picks {
    if next.has(pick.seen.id) { fail calls.invalid("A size can only be picked once.") }
    next[pick.seen.id] = successor_for(db, user, sampled_id, basis, pick)
  }

  next
}

// Fails if the size can't be graded, or those counts aren't among its choices.
fn successor_for(db: State, user: User, sampled_id: Str, basis: Basis, pick: Pick) -> Successor {
  claim if succeeds {
    may_succeed(db, sampled_id, basis, pick.seen.id, result) and is_chosen(result, pick)
  }

  id = pick.seen.id
  (details, sampled) =
    (lookup.panel(db, user, id).details, lookup.panel(db, user, sampled_id).details)
  if id == sampled_id or not details.is_size_of(sampled) {
    fail calls.invalid("{details.title()} isn't another size of {sampled.title()}.")
  }

  if size_refusal(db, user, id, sampled, basis.knitted) is some(reason) {
    fail calls.invalid("Size {details.size} can't be graded. {reason}")
  }

  replaces = lookup.current_program(db, user, id)
  program = scaling.graded(
    basis.knitted, basis.sample, replaces, pick.intended, pick.stitches, pick.rows,
  ) else fail calls.invalid("Those counts aren't among the choices for size {details.size}.")
  Successor { replaces, program, grade: Grade { basis, intended: pick.intended } }
}

// The claims say just which rows change, which is what the proofs of `State.rules` go by.
fn add_all(edit db: State, tx: Tx, user: User, next: Map<Text, Successor>, note: Note) {
  claim if succeeds {
    every id, successor in next { is_added(old db, db, tx, id, successor) }
  }

  claim if succeeds {
    every id: Text { next.has(id) or db.panels.row(id) == (old db).panels.row(id) }
  }

  claim if succeeds {
    every key: (Text, Int) {
      db.versions.row(key) == (old db).versions.row(key)
        or (next.has(key.0) and db.panels.row(key.0)?.current == key.1)
    }
  }

  claim identical(db.requests, (old db).requests)
    and identical(db.history, (old db).history)
    and identical(db.names, (old db).names)
    and identical(db.changes, (old db).changes)
    and identical(db.comments, (old db).comments)

  for id, successor in next {
    invariant every other: Text {
      if next.get(other) is some(planned) and not _rest.has(other) {
        is_added(old db, db, tx, other, planned)
      } else {
        db.panels.row(other) == (old db).panels.row(other)
      }
    }

    invariant every key: (Text, Int) {
      db.versions.row(key) == (old db).versions.row(key)
        or (next.has(key.0) and not _rest.has(key.0) and db.panels.row(key.0)?.current == key.1)
    }

    origin = Origin.graded(successor.grade)
    _ = versions.add_successor(edit db, tx, user, id, successor.program, origin, note)
  }
}
