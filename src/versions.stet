// A panel's versions. They form one line, in which each is the only successor of the one before.
import calls
import server/backend { Tx, User }
import ../share/counts { Count, Direction, Program }
import ../share/invisible
import ../share/notes { Note }
import ../share/samples { VersionNumber }
import ../share/typed_counts { TypedCount, TypedProgram }
import ./access
import ./account
import ./lookup
import ./state { Origin, Panel, State, Version }

pub data ShownVersion {
  key number: Int,
  program: Program,
  origin: Origin,
  note: Text,
  author: Text,
  issued_at: Moment,
}

pub fn shown(db: State, number: Int, version: Version) -> ShownVersion {
  ShownVersion {
    number,
    program: version.program,
    origin: version.origin,
    note: version.note,
    author: account.name_of(db, version.author_id),
    issued_at: version.issued_at,
  }
}

export query one(user: User, db: State, panel_id: Text, number: Int) -> ShownVersion {
  shown(db, number, lookup.version(db, user, panel_id, number))
}

// Issues a version by hand. `follows` is the one that the programmer started from.
export mutation revise(
  user: User,
  edit db: State,
  edit tx: Tx,
  panel_id: Text,
  follows: VersionNumber,
  program: TypedProgram,
  note: Note,
) -> VersionNumber {
  claim if succeeds {
    was_succeeded(old db, db, panel_id, follows)
      and result == follows + 1
      and has_counts(db, panel_id, result, program)
  }

  access.permit(tx, :programming)
  check_is_current(db, user, panel_id, follows)
  fitted = checked(program)
  if invisible.is_blank(note) { fail calls.invalid("Say why it's changing.", field: "note") }
  add_successor(edit db, tx, user, panel_id, fitted, :revised, note)
}

// Whether `number` was the panel's current version, and the next one now is. `State.rules` never
// lets a panel go back, so that can only happen once for each version.
pub spec fn was_succeeded(before: State, after: State, panel_id: Text, number: Int) -> Bool {
  before.panels.row(panel_id)?.current == number
    and after.panels.row(panel_id)?.current == number + 1
}

// Whether a version is saved with the figures that were typed.
pub spec fn has_counts(db: State, panel_id: Text, number: Int, typed: TypedProgram) -> Bool {
  db.versions.row((panel_id, number)) is some(version)
    and is_as_typed(version.program.stitches, typed.stitches)
    and is_as_typed(version.program.rows, typed.rows)
}

spec fn is_as_typed(count: Count, typed: TypedCount) -> Bool {
  count.total == typed.total
    and count.pattern.repeat == typed.repeat
    and count.pattern.edge == typed.edge
}

// This is what stops the second of two programmers who both started from one version.
pub fn check_is_current(db: State, user: User, panel_id: Str, number: VersionNumber) {
  _ = lookup.version(db, user, panel_id, number)
  current = lookup.panel(db, user, panel_id).current
  if number == current { return }
  author = account.name_of(db, lookup.current_version(db, user, panel_id).author_id)
  fail calls.invalid("{author} has issued version {current}, so version {number} is out of date.")
}

// Makes `program` the panel's current version, and returns its number.
pub fn add_successor(
  edit db: State,
  tx: Tx,
  user: User,
  panel_id: Str,
  program: Program,
  origin: Origin,
  note: Note,
) -> VersionNumber {
  panel = lookup.panel(db, user, panel_id)
  if program == lookup.current_program(db, user, panel_id) {
    fail calls.invalid("Those are the same counts as version {panel.current}.")
  }

  number = VersionNumber.of(panel.current + 1)
    else fail calls.invalid("This panel can't have any more versions.")
  version = Version { program, origin, note, author_id: tx.user_id, issued_at: tx.now }
  db.versions.insert((panel_id, number), version)
  db.panels.put(panel_id, Panel { ..panel, current: number })
  number
}

pub fn checked(typed: TypedProgram) -> Program {
  Program {
    stitches: checked_count(typed.stitches, :width),
    rows: checked_count(typed.rows, :length),
  }
}

fn checked_count(typed: TypedCount, direction: Direction) -> Count {
  typed.count() else fail calls.invalid(typed.misfit(direction))
}
