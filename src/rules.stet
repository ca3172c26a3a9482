// The tests behind `State.rules`. Each compares the State before a change with the State after it,
// and reads only the rows that changed.
import ./state { State }

pub fn only_names(before: State, after: State, user_id: Str) -> Bool {
  after.names.all_changes(before.names, (id, _, _) => id == user_id)
}

pub fn leaves_panels_alone(before: State, after: State) -> Bool {
  after.panels.all_changes(before.panels, (_, _, _) => false)
    and after.versions.all_changes(before.versions, (_, _, _) => false)
}

pub fn only_adds_versions(before: State, after: State, user_id: Str) -> Bool {
  after.versions.all_changes(before.versions, (_, old_version, new_version) => {
    old_version is none and new_version?.author_id == user_id
  })
}

// A new version follows the one that was current and takes its place, and nothing else moves a
// panel's current version. So whoever comes second no longer has the current one to follow.
pub fn keeps_succession(before: State, after: State) -> Bool {
  follows_current = after.versions.all_changes(before.versions, (key, _, _) => {
    (panel_id, number) = key
    number == (before.panels.get(panel_id)?.current else 0) + 1
      and after.panels.get(panel_id)?.current == number
  })

  only_moves_on = after.panels.all_changes(before.panels, (id, old_panel, new_panel) => {
    current = new_panel?.current else return false
    previous = old_panel?.current else 0
    current == previous or (current == previous + 1 and after.versions.has((id, current)))
  })

  follows_current and only_moves_on
}
