// A programmer's side of a request.
import calls { Seen }
import server/backend { Tx, User }
import ../share/counts { Total }
import ../share/notes { Note }
import ../share/samples { VersionNumber }
import ../share/scaling
import ./lookup
import ./state { State }
import ./steps { Standing }
import ./versions

// Issues the successor of the version that was knitted, and returns its number. The page only says
// which totals were chosen. What they're scaled from comes from the saved sample.
export mutation issue(
  user: User,
  edit db: State,
  edit tx: Tx,
  seen: Seen<Standing>,
  stitches: Total,
  rows: Total,
  note: Note,
) -> VersionNumber {
  claim if succeeds { steps.is_as_seen(old db, seen.value) }
  claim if succeeds { steps.has_taken(db, seen.value.number, :issue, note) }
  claim if succeeds {
    (old db).requests.row(seen.value.number) is some(answered)
      and versions.was_succeeded(old db, db, answered.panel_id, answered.sample.version)
      and result == answered.sample.version + 1
      and db.versions.row((answered.panel_id, result)) is some(saved)
      and saved.program.stitches.total == stitches
      and saved.program.rows.total == rows
  }

  number = seen.value.number
  request = steps.decide(db, tx, user, seen, :issue)
  (panel_id, sample) = (request.panel_id, request.sample)
  versions.check_is_current(db, user, panel_id, sample.version)
  knitted = lookup.version(db, user, panel_id, sample.version).program
  program = scaling.corrected(knitted, sample, stitches, rows)
    else fail calls.invalid("Those counts aren't among the choices for this sample.")

  issued = versions.add_successor(edit db, tx, user, panel_id, program, :corrected(number), note)
  steps.record(edit db, tx, user, number, request, :issue, sample, note)
  issued
}

// Asks for the current version to be knitted. That suits a sample of an older one, or a fault that
// lay with the machine or the yarn.
export mutation send_back(
  user: User,
  edit db: State,
  edit tx: Tx,
  seen: Seen<Standing>,
  note: Note,
) {
  claim if succeeds { steps.is_as_seen(old db, seen.value) }
  claim if succeeds { steps.has_taken(db, seen.value.number, :send_back, note) }

  request = steps.decide(db, tx, user, seen, :send_back)
  steps.check_has_reason(note, "Tell the checker why there's no correction.")
  steps.record(edit db, tx, user, seen.value.number, request, :send_back, request.sample, note)
}
