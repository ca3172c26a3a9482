// The versions that have been graded from a request, for that request's screen.
part of grading

pub data GradedSize { key panel_id: Text, details: Details, version: ShownVersion }

// Returns the latest version that a request gave each size, smallest size first.
pub fn sizes_given(db: State, user: User, request: Int) -> List<GradedSize> {
  var latest = Map<Text, Int>()
  for (panel_id, number) in lookup.graded_from(db, user, request) { latest[panel_id] = number }
  latest
    .map((panel_id, number) => GradedSize {
      panel_id,
      details: lookup.panel(db, user, panel_id).details,
      version: versions.shown(db, number, lookup.version(db, user, panel_id, number)),
    })
    .sorted_by(size => size_order(size.version.program, size.details))
}
