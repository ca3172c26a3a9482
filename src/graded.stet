// What follows from the versions that have been graded.
import extra/text_order
import server/backend { User }
import ../share/counts { Program }
import ../share/panel_details { Details }
import ../share/samples { Dimensions, Tolerance }
import ./lookup
import ./state { State }
import ./versions { ShownVersion }

pub fn size_order(program: Program, details: Details) -> (Int, Int, Text) {
  (program.stitches.total, program.rows.total, text_order.sort_key(details.size))
}

pub data GradedSize { key panel_id: Text, details: Details, version: ShownVersion }

// Returns the latest version that a request gave each size, smallest size first.
pub fn sizes_given(db: State, user: User, request: Int) -> List<GradedSize> {
  var latest = Map<Text, Int>()
  for (panel_id, number) in lookup.graded_from(db, user, request) { latest[panel_id] = number }
  latest
    .map((panel_id, number) => GradedSize {
      panel_id,
      details: lookup.panel(db, user, panel_id).details,
      version: versions.shown(db, number, lookup.version(db, user, panel_id, number)),
    })
    .sorted_by(size => size_order(size.version.program, size.details))
}

pub data Target { intended: Dimensions, tolerance: Tolerance }

// Returns the size that a panel was last meant to be, by a request or by a graded version. Each
// step names the version that was current, which tells what came first even if the clock doesn't.
pub fn latest_target(db: State, user: User, panel_id: Str) -> Target? {
  last_graded = lookup.last_graded(db, user, panel_id)
  for (number, request) in lookup.requests_of(db, user, panel_id) {
    if last_graded is some((version, _)) and lookup.last_entry(db, user, number).current < version {
      continue
    }

    return Target { intended: request.sample.intended, tolerance: request.sample.tolerance }
  }

  (_, grade) = try last_graded
  Target { intended: grade.intended, tolerance: grade.basis.sample.tolerance }
}
