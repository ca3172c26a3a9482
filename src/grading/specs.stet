// The terms in which grading's claims are written. None of this runs. It repeats some of the code
// on purpose, so that one slip can't change both.
part of grading

spec fn is_as_seen(db: State, seen: PanelStanding) -> Bool {
  db.panels.row(seen.id) is some(panel)
    and panel.current == seen.current
    and panel.details == seen.details
    and db.changes.count_in(:under(seen.id)) == seen.edits
    and db.requests
        .all_with_key(it => it.panel, seen.id)
        .to_list()
        .sum(((_, request)) => request.revision)
      == seen.steps
}

// A new version also has to name the request, and the intended size that was entered.
spec fn has_chosen_counts(db: State, pick: Pick, request: Int) -> Bool {
  db.panels.row(pick.seen.id) is some(panel)
    and db.versions.row((pick.seen.id, panel.current)) is some(version)
    and version.program.stitches.total == pick.stitches
    and version.program.rows.total == pick.rows
    and (panel.current == pick.seen.current
      or (version.origin is :graded(grade)
        and grade.basis.request == request
        and grade.intended == pick.intended))
}

// What `State.rules` asks of each size.
spec fn may_succeed(
  db: State,
  sampled_id: Str,
  basis: Basis,
  id: Str,
  successor: Successor,
) -> Bool {
  Successor { replaces, program, grade } = successor
  db.panels.row(id) is some(panel)
    and db.panels.row(sampled_id) is some(sampled)
    and id != sampled_id
    and spelling.key(panel.details.style) == spelling.key(sampled.details.style)
    and spelling.key(panel.details.name) == spelling.key(sampled.details.name)
    and spelling.key(panel.details.yarn) == spelling.key(sampled.details.yarn)
    and db.versions.row((id, panel.current))?.program == replaces
    and program.has_repeats_of(basis.knitted)
    and grade.basis == basis
    and scaling.graded(
      basis.knitted, basis.sample, replaces, grade.intended, program.stitches.total,
      program.rows.total,
    ) == program
    and rules.is_unsampled(db, id, panel.current)
}

spec fn is_chosen(successor: Successor, pick: Pick) -> Bool {
  successor.program.stitches.total == pick.stitches
    and successor.program.rows.total == pick.rows
    and successor.grade.intended == pick.intended
}

spec fn is_added(before: State, after: State, tx: Tx, id: Text, successor: Successor) -> Bool {
  before.panels.row(id) is some(was)
    and after.panels.row(id) is some(panel)
    and panel.details == was.details
    and panel.current == was.current + 1
    and before.versions.row((id, panel.current)) is none
    and after.versions.row((id, panel.current)) is some(version)
    and version.program == successor.program
    and version.origin == :graded(successor.grade)
    and version.author_id == tx.user_id
}
