// These tests break each rule on purpose. The mutations never do, so nothing else would notice if a
// rule were weakened or removed.
import ./panels { sleeve, sleeve_counts }
import ./versions

// Returns the name of the rule that this edit breaks, or "" if it's allowed. It's made by Ann.
fn broken_rule(before: State, role: Role, make_edit: fn(edit State)) -> Text {
  var after = copy before, tx = saved_state.fake_tx("ann", Moment.epoch(), role.rank())
  make_edit(edit after)
  saved_state.run_rules(before, after, edit tx)
  if tx.broken_rule is some(broken) { "{broken.text()}" } else { "" }
}

test "only an admin sets someone else's name" {
  expect broken_rule(State {}, :checker, db => db.names.put("ann", "Ann")) == ""
  expect broken_rule(State {}, :admin, db => db.names.put("bo", "Bo")) == ""
  expect broken_rule(State {}, :programmer, db => db.names.put("bo", "Bo"))
    == "only an admin sets someone else's name"
}

fn version_with(rows: Int, origin: Origin = :revised) -> Version {
  program = versions.checked(sleeve_counts(100, rows)) catch _ { panic("those don't fit") }
  Version { program, origin, note: "", author_id: "ann", issued_at: Moment.epoch() }
}

// Saves a version of the sleeve as its current one, with none of the mutations' checks.
fn force_version(edit db: State, number: Int, version: Version) {
  db.panels.put("sleeve", Panel { details: sleeve(), current: number })
  db.versions.put(("sleeve", number), version)
}

fn with_two_versions() -> State {
  var db = State {}
  force_version(edit db, 1, version_with(212))
  force_version(edit db, 2, version_with(200))
  db
}

test "only a programmer changes a panel or issues a version" {
  (before, rule) = (with_two_versions(), "only a programmer changes a panel or issues a version")
  renamed = Panel { details: sleeve("L"), current: 2 }
  expect broken_rule(before, :programmer, db => db.panels.put("sleeve", renamed)) == ""
  expect broken_rule(before, :checker, db => db.panels.put("sleeve", renamed)) == rule
  expect broken_rule(before, :programmer, db => force_version(edit db, 3, version_with(188))) == ""
  expect broken_rule(before, :checker, db => force_version(edit db, 3, version_with(188))) == rule
}

test "a version is signed by its author, and never changed or removed" {
  before = with_two_versions()
  rule = "a version is signed by its author, and never changed or removed"
  forged = Version { ..version_with(188), author_id: "bo" }
  expect broken_rule(before, :admin, db => force_version(edit db, 3, forged)) == rule
  expect broken_rule(before, :admin, db => force_version(edit db, 2, version_with(188))) == rule
  expect broken_rule(before, :admin, db => db.versions.remove(("sleeve", 1))) == rule
}

test "a version has only one successor" {
  (before, rule) = (with_two_versions(), "a version has only one successor")
  expect broken_rule(before, :admin, db => force_version(edit db, 4, version_with(188))) == rule
  expect broken_rule(before, :admin, db => db.versions.put(("sleeve", 3), version_with(188)))
    == rule
  moved = Panel { details: sleeve(), current: each(1, 3) }
  expect broken_rule(before, :admin, db => db.panels.put("sleeve", moved)) == rule
  expect broken_rule(before, :admin, db => db.panels.remove("sleeve")) == rule
}
