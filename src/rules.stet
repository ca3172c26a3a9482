// The tests behind `State.rules`. Each compares the State before a change with the State after it,
// and reads only the rows that changed.
import ./state { State }

pub fn only_names(before: State, after: State, user_id: Str) -> Bool {
  after.names.all_changes(before.names, (id, _, _) => id == user_id)
}

pub fn leaves_panels_alone(before: State, after: State) -> Bool {
  after.panels.all_changes(before.panels, (_, _, _) => false)
}
