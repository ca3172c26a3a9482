// These tests break each rule on purpose. The mutations never do, so nothing else would notice if a
// rule were weakened or removed.
import ./panels { sleeve }

// Returns the name of the rule that this edit breaks, or "" if it's allowed. It's made by Ann.
fn broken_rule(before: State, role: Role, make_edit: fn(edit State)) -> Text {
  var after = copy before, tx = saved_state.fake_tx("ann", Moment.epoch(), role.rank())
  make_edit(edit after)
  saved_state.run_rules(before, after, edit tx)
  if tx.broken_rule is some(broken) { "{broken.text()}" } else { "" }
}

test "only an admin sets someone else's name" {
  expect broken_rule(State {}, :checker, db => db.names.put("ann", "Ann")) == ""
  expect broken_rule(State {}, :admin, db => db.names.put("bo", "Bo")) == ""
  expect broken_rule(State {}, :programmer, db => db.names.put("bo", "Bo"))
    == "only an admin sets someone else's name"
}

test "only a programmer changes a panel" {
  panel = Panel { details: sleeve() }
  expect broken_rule(State {}, :programmer, db => db.panels.put("sleeve", panel)) == ""
  expect broken_rule(State {}, :checker, db => db.panels.put("sleeve", panel))
    == "only a programmer changes a panel"
}
