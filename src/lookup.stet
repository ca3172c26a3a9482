// Finds saved rows. Everyone who has been invited works on the same panels and requests, so nothing
// here checks a role. Each function takes a `User`, which an export only has once they've signed
// in.
import calls
import server/backend { User }
import ../share/counts { Program }
import ./state { Change, Comment, Entry, Grade, Panel, Request, State, Version }

// ## Panels

pub fn all_panels(db: State, _user: User) -> List<(Text, Panel)> {
  db.panels.all().map(row => (row.key(), row.value()))
}

pub fn panel(db: State, _user: User, id: Str) -> Panel {
  db.panels.get(id) else fail calls.not_found("There's no such panel.")
}

// Returns the ids of the other panels that have this one's style and name.
pub fn other_sizes(db: State, user: User, id: Str) -> List<Text> {
  (style, name, _) = panel(db, user, id).details.name_key()
  db.panels.all_by(it => it.name).under((style, name)).keys().filter(other => other != id)
}

// Returns a panel's changes, newest first.
pub fn changes(db: State, _user: User, panel_id: Str) -> List<Change> {
  db.changes.all().under(panel_id).reversed().values()
}

// Returns the first change on record that came after a request's report, to its panel.
pub fn first_change_since(db: State, _user: User, request: Request) -> Change? {
  db.changes.get((request.panel_id, (request.changes_before else 0) + 1))
}

// ## Versions

pub fn version(db: State, _user: User, panel_id: Str, number: Int) -> Version {
  db.versions.get((panel_id, number))
    else fail calls.not_found("That panel has no version {number}.")
}

pub fn current_version(db: State, user: User, panel_id: Str) -> Version {
  version(db, user, panel_id, panel(db, user, panel_id).current)
}

pub fn current_program(db: State, user: User, panel_id: Str) -> Program {
  current_version(db, user, panel_id).program
}

// Returns a panel's versions with their numbers, newest first.
pub fn versions(db: State, _user: User, panel_id: Str) -> List<(Int, Version)> {
  db.versions.all().under(panel_id).reversed().map(row => (row.key().1, row.value()))
}

// Returns the number and grade of a panel's newest graded version, of those that come `after` one.
pub fn last_graded(db: State, _user: User, panel_id: Str, after: Int = 0) -> (Int, Grade)? {
  // The rule on reopening past a grading is proved from this.
  claim if result is none {
    db.versions.all()
      .under(panel_id)
      .to_list()
      .all(((key, saved)) => { key.1 <= after or saved.origin is not :graded(_) })
  }

  for row in db.versions.all().under(panel_id).after((panel_id, after)).reversed() {
    if row.value().origin is :graded(grade) { return (row.key().1, grade) }
  }

  none
}

// Returns the panel and number of each version that was graded from a request, in that order.
pub fn graded_from(db: State, _user: User, request: Int) -> List<(Text, Int)> {
  db.versions.all_with_key(it => it.graded_from, request).keys()
}

// ## Requests

pub fn request(db: State, _user: User, number: Int) -> Request {
  db.requests.get(number) else fail calls.not_found("There's no request {number}.")
}

// Returns the number of the request that's open for a panel, if there is one.
pub fn open_request(db: State, _user: User, panel_id: Str) -> Int? {
  db.requests.find(it => it.open, panel_id)?.0
}

// Returns the highest number among a panel's requests that weren't withdrawn.
pub fn latest_request(db: State, _user: User, panel_id: Str) -> Int? {
  db.requests
    .all_with_key(it => it.panel, panel_id)
    .to_list()
    .filter(((_, saved)) => saved.status is not :withdrawn)
    .map(((number, _)) => number)
    .max()
}

// Returns the number of a closed request that passed a panel's current version.
pub fn passed_by(db: State, user: User, panel_id: Str) -> Int? {
  current = panel(db, user, panel_id).current
  db.requests
    .all_with_key(it => it.panel, panel_id)
    .to_list()
    .last_where(((_, saved)) => saved.status is :closed and saved.sample.version == current)?.0
}

// Counts the steps of all of a panel's requests.
pub fn steps_taken(db: State, _user: User, panel_id: Str) -> Int {
  db.requests.all_with_key(it => it.panel, panel_id).to_list().sum(((_, saved)) => saved.revision)
}

// Returns a panel's requests with their numbers, newest first.
pub fn requests_of(db: State, _user: User, panel_id: Str) -> List<(Int, Request)> {
  db.requests.all_with_key(it => it.panel, panel_id).reversed().map(row => (row.key(), row.value()))
}

pub fn all_requests(db: State, _user: User) -> List<(Int, Request)> {
  db.requests.all().map(row => (row.key(), row.value()))
}

pub fn open_requests(db: State, _user: User) -> List<(Int, Request)> {
  db.requests.all_by(it => it.open).map(row => (row.key(), row.value()))
}

pub fn latest_closed(db: State, _user: User, most: Size) -> List<(Int, Request)> {
  db.requests.all_by(it => it.closed_at).reversed().limit(most).map(row => (row.key(), row.value()))
}

// ## Steps and comments

// Returns a request's steps, oldest first.
pub fn history(db: State, _user: User, number: Int) -> List<Entry> {
  db.history.all().under(number).values()
}

pub fn last_entry(db: State, user: User, number: Int) -> Entry {
  db.history.get((number, request(db, user, number).revision)) else panic("every step is recorded")
}

pub fn comments(db: State, _user: User, number: Int) -> List<Comment> {
  db.comments.all().under(number).values()
}
