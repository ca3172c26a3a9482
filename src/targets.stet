// A panel's latest intended size, which its next report or grading starts with.
import server/backend { User }
import ../share/samples { Dimensions, Tolerance }
import ./lookup
import ./state { State }

pub data Target { intended: Dimensions, tolerance: Tolerance }

// Returns the size that a panel was last meant to be, by a request or by a graded version. Each
// step names the version that was current, which tells what came first even if the clock doesn't.
pub fn latest(db: State, user: User, panel_id: Str) -> Target? {
  last_graded = lookup.last_graded(db, user, panel_id)
  for (number, request) in lookup.requests_of(db, user, panel_id) {
    if last_graded is some((version, _)) and lookup.last_entry(db, user, number).current < version {
      continue
    }

    return Target { intended: request.sample.intended, tolerance: request.sample.tolerance }
  }

  (_, grade) = try last_graded
  Target { intended: grade.intended, tolerance: grade.basis.sample.tolerance }
}
