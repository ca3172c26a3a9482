// A request as the page shows it, and what people say about it.
import calls
import server/backend { Tx, User }
import ../share/invisible
import ../share/notes { Note }
import ../share/obstacles { Obstacle }
import ../share/samples { Sample }
import ./access
import ./account
import ./grading { GradedSize }
import ./lookup
import ./panels { ShownPanel }
import ./state { Comment, Entry, Request, State }
import ./steps { Standing }
import ./versions { ShownVersion }
import ./workflow { Status, Step }

// A request's screen loads all of its comments.
const most_comments = 200

pub data ShownComment { text: Text, author: Text, at: Moment }

// `current` is the version that the step left the panel at, and `comments` came before the next.
pub data ShownEntry {
  step: Step,
  sample: Sample,
  current: Int,
  note: Text,
  author: Text,
  at: Moment,
  comments: List<ShownComment>,
}

// A request that's older than the record of changes may have been reported under yet another title.
pub type FormerTitle = reported_as(Text) | earliest_known(Text)

// `knitted` is the version that the sample is of, `allowed` has the steps that this user can take
// now, and `history` is oldest first. `obstacles` keep it from being
// reopened. `step_limit` and `comment_limit` say so once it has reached either.
pub data ShownRequest {
  standing: Standing,
  status: Status,
  panel: ShownPanel,
  former_title: FormerTitle?,
  sample: Sample,
  knitted: ShownVersion,
  allowed: List<Step>,
  offers_grading: Bool,
  obstacles: List<Obstacle>,
  step_limit: Text?,
  comment_limit: Text?,
  graded: List<GradedSize>,
  history: List<ShownEntry>,
}

export query one(user: User, db: State, number: Int) -> ShownRequest {
  request = lookup.request(db, user, number)
  knitted = lookup.version(db, user, request.panel_id, request.sample.version)
  ShownRequest {
    standing: steps.standing(db, user, number),
    status: request.status,
    panel: panels.shown(db, user, request.panel_id),
    former_title: former_title(db, user, request),
    sample: request.sample,
    knitted: versions.shown(db, request.sample.version, knitted),
    allowed: Step.all.filter(
      step => access.does(user, step.job) and steps.refusal(db, user, number, request, step) is none
    ),
    offers_grading: request.status is :closed and access.does(user, :programming),
    obstacles: steps.obstacles_to_reopening(db, user, number, request),
    step_limit: steps.limit_reached(request),
    comment_limit: comment_limit_reached(db, number),
    graded: grading.sizes_given(db, user, number),
    history: shown_history(db, user, number),
  }
}

// Returns none while the panel has the style, name and size that it had then.
fn former_title(db: State, user: User, request: Request) -> FormerTitle? {
  next = try lookup.first_change_since(db, user, request)
  if next.was.labels() == lookup.panel(db, user, request.panel_id).details.labels() { return none }
  title = next.was.title()
  if request.changes_before is none { :earliest_known(title) } else { :reported_as(title) }
}

fn shown_history(db: State, user: User, number: Int) -> List<ShownEntry> {
  comments = lookup.comments(db, user, number)
  var history = List<ShownEntry>()
  for i, entry in lookup.history(db, user, number) {
    Entry { step, sample, current, note, author_id, at } = entry
    replies = comments.filter(it => it.revision == i + 1).map(it => shown_comment(db, it))
    author = account.name_of(db, author_id)
    history.push(ShownEntry { step, sample, current, note, author, at, comments: replies })
  }

  history
}

fn shown_comment(db: State, saved: Comment) -> ShownComment {
  ShownComment { text: saved.text, author: account.name_of(db, saved.author_id), at: saved.at }
}

fn comment_limit_reached(db: State, number: Int) -> Text? {
  if db.comments.count_under(number) < most_comments { return none }
  "This request has reached its limit of {most_comments} comments."
}

// Anyone at the desk may comment. That isn't a step, so it doesn't stop someone who is deciding.
export mutation comment(user: User, edit db: State, edit tx: Tx, number: Int, note: Note) {
  access.check_signed_in(tx)
  revision = lookup.request(db, user, number).revision
  if comment_limit_reached(db, number) is some(reason) { fail calls.invalid(reason) }
  if invisible.is_blank(note) { fail calls.invalid("Write something first.", field: "note") }
  db.comments.insert((number, tx.new_id()), Comment {
    text: note,
    revision,
    author_id: tx.user_id,
    at: tx.now,
  })
}
