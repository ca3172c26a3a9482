// Why a panel's current version should be checked before it's knitted.
import server/backend { User }
import ./lookup
import ./state { Basis, State }
import ./steps

// A correction warns once its request has been withdrawn, and a graded version once the size that
// it came from has been sampled again. No version is both, so none has two warnings.
pub type Warning = request_withdrawn(number: Int) | source_sampled_again

pub fn of_panel(db: State, user: User, id: Str) -> Warning? {
  match lookup.current_version(db, user, id).origin {
    :corrected(number) if is_withdrawn(db, user, number) and is_unpassed(db, user, id) =>
      :request_withdrawn(number)
    :graded(grade) if is_unpassed(db, user, id) and is_sampled_again(db, user, grade.basis) =>
      :source_sampled_again
    else => none
  }
}

// Once the current version has been passed, its own sample has settled any doubt.
fn is_unpassed(db: State, user: User, id: Str) -> Bool { lookup.passed_by(db, user, id) is none }

fn is_withdrawn(db: State, user: User, number: Int) -> Bool {
  lookup.request(db, user, number).status is :withdrawn
}

fn is_sampled_again(db: State, user: User, basis: Basis) -> Bool {
  request = lookup.request(db, user, basis.request)

  // It was closed then, so any step since began with a reopening.
  request.revision != basis.revision
    or steps.superseded_by(db, user, basis.request, request) is not none
}
