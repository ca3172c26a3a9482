// What every step of a request does: it checks that it's still this step's turn, and then saves the
// request together with a line of its history.
import calls { Seen }
import server/backend { Tx, User }
import ../share/invisible
import ../share/notes { Note }
import ../share/obstacles { Obstacle }
import ../share/samples { Sample }
import ./access
import ./account
import ./lookup
import ./state { Entry, Request, State }
import ./workflow { Step }

// A request's screen loads all of its steps. One more can end it.
const most_steps = 200

// All that a decision rests on. Each step raises `revision`, and `current` is the panel's version.
pub data Standing { number: Int, revision: Int, current: Int }

pub fn standing(db: State, user: User, number: Int) -> Standing {
  request = lookup.request(db, user, number)
  Standing {
    number,
    revision: request.revision,
    current: lookup.panel(db, user, request.panel_id).current,
  }
}

// Whether the request and its panel's current version are still as they were shown.
pub spec fn is_as_seen(db: State, seen: Standing) -> Bool {
  db.requests.row(seen.number) is some(request)
    and request.revision == seen.revision
    and db.panels.row(request.panel_id)?.current == seen.current
}

// Whether a request's latest step is this one, with this note.
pub spec fn has_taken(db: State, number: Int, step: Step, note: Note) -> Bool {
  db.requests.row(number) is some(request)
    and db.history.row((number, request.revision)) is some(entry)
    and entry.step == step
    and entry.note == note
}

// Returns the request, if the caller may take this step now, and it's still as they saw it.
pub fn decide(db: State, tx: Tx, user: User, seen: Seen<Standing>, step: Step) -> Request {
  claim if succeeds {
    is_as_seen(db, seen.value) and db.requests.row(seen.value.number) == result
  }

  access.permit(tx, step.job)
  number = seen.value.number
  request = lookup.request(db, user, number)
  if refusal(db, user, number, request, step) is some(reason) { fail calls.invalid(reason) }
  seen.check_unchanged(standing(db, user, number))
  request
}

// Says why nobody can take this step now. The page only offers the steps that get none.
pub fn refusal(db: State, user: User, number: Int, request: Request, step: Step) -> Text? {
  // No limit keeps a request open for good.
  claim if step is :close | :withdraw and step.may_follow(request.status) {
    succeeds and result is none
  }

  if not step.may_follow(request.status) { return whose_turn(db, user, number, request) }
  if later_request(db, user, number, request) is some(obstacle) { return obstacle.refusal() }
  if later_grading(db, user, request) is some(obstacle) { return obstacle.refusal() }
  if step is :close | :withdraw { none } else { limit_reached(request) }
}

// Says what's left for a request that has all the steps that it can take.
pub fn limit_reached(request: Request) -> Text? {
  if request.revision < most_steps { return none }
  outcome = match request.status {
    :to_correct => "can only be withdrawn"
    :to_knit => "can only be closed or withdrawn"
    :closed => "can't be reopened"
    :withdrawn => return none
  }

  "This request has reached its limit of {most_steps} steps, so it {outcome}."
}

// Returns all that keeps a closed request from being reopened. `refusal` stops at the first.
pub fn obstacles_to_reopening(
  db: State,
  user: User,
  number: Int,
  request: Request,
) -> List<Obstacle> {
  [later_request(db, user, number, request), later_grading(db, user, request)].filter_map(it => it)
}

fn later_request(db: State, user: User, number: Int, request: Request) -> Obstacle? {
  :later_request(try superseded_by(db, user, number, request))
}

// A closed request's sample is of the version that was current when it was closed.
fn later_grading(db: State, user: User, request: Request) -> Obstacle? {
  if request.status is not :closed { return none }
  _ = try lookup.last_graded(db, user, request.panel_id, after: request.sample.version)
  :later_grading
}

// Returns the highest later request of a closed one's panel, of those that weren't withdrawn.
pub fn superseded_by(db: State, user: User, number: Int, request: Request) -> Int? {
  if request.status is not :closed { return none }
  latest = try lookup.latest_request(db, user, request.panel_id)
  if latest > number { latest } else { none }
}

fn whose_turn(db: State, user: User, number: Int, request: Request) -> Text {
  last = lookup.last_entry(db, user, number)
  author = account.name_of(db, last.author_id)
  match request.status {
    :to_correct => "{author} has sent this request to the programmers, who haven't answered yet."
    :to_knit => "{author} has already sent version {last.current} to be knitted."
    :closed => "{author} has closed this request."
    :withdrawn => "{author} has withdrawn this request."
  }
}

// Saves the request as `step` leaves it, with `sample` as its latest.
pub fn record(
  edit db: State,
  tx: Tx,
  user: User,
  number: Int,
  request: Request,
  step: Step,
  sample: Sample,
  note: Note,
) {
  current = lookup.panel(db, user, request.panel_id).current
  db.save_step(
    number,
    Request {
      ..request,
      status: step.leads_to,
      sample,
      revision: request.revision + 1,
      changed_at: tx.now,
    },
    Entry { step, sample, current, note, author_id: tx.user_id, at: tx.now },
  )
}

pub fn check_has_reason(note: Note, question: Str) {
  if invisible.is_blank(note) { fail calls.invalid(question, field: "note") }
}
