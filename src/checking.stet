// A sample checker's side of a request.
import calls { Seen }
import server/backend { Tx, User }
import ../share/notes { Note }
import ../share/samples { Measurement, Sample }
import ./access
import ./lookup
import ./state { Request, State }
import ./steps { Standing }
import ./versions
import ./workflow { Step }

// Opens a request, and returns its number.
export mutation report(
  user: User,
  edit db: State,
  edit tx: Tx,
  panel_id: Text,
  sample: Sample,
  note: Note,
) -> Int {
  claim if succeeds { was_added(old db, db, result, panel_id, sample) }
  claim if succeeds { steps.has_taken(db, result, :report, note) }

  access.permit(tx, :checking)
  check_needs_correcting(db, user, panel_id, sample)
  check_none_is_open(db, user, panel_id)
  add_request(edit db, tx, user, panel_id, :report, sample, note)
}

// Passes a sample straight away, as a request that's already closed, and returns its number.
export mutation pass(
  user: User,
  edit db: State,
  edit tx: Tx,
  panel_id: Text,
  sample: Sample,
  note: Note,
) -> Int {
  claim if succeeds { was_added(old db, db, result, panel_id, sample) }
  claim if succeeds { steps.has_taken(db, result, :pass, note) }

  access.permit(tx, :checking)
  check_none_is_open(db, user, panel_id)
  versions.check_is_current(db, user, panel_id, sample.version)
  if not sample.is_within_tolerance() {
    fail calls.invalid("It's outside tolerance, so it has to go to the programmers.")
  }

  add_request(edit db, tx, user, panel_id, :pass, sample, note)
}

spec fn was_added(
  before: State,
  after: State,
  number: Int,
  panel_id: Text,
  sample: Sample,
) -> Bool {
  before.requests.row(number) is none
    and after.requests.row(number) is some(saved)
    and saved.panel_id == panel_id
    and saved.sample == sample
}

// Saves a new request as its first step leaves it, and returns its number.
fn add_request(
  edit db: State,
  tx: Tx,
  user: User,
  panel_id: Str,
  step: Step,
  sample: Sample,
  note: Note,
) -> Int {
  number = db.requests.size() + 1
  if db.requests.has(number) { panic("requests are numbered in order, and never removed") }
  request = Request {
    panel_id,
    status: step.leads_to,
    sample,
    revision: 0,
    changed_at: tx.now,
    changes_before: db.changes.count_under(panel_id),
  }

  steps.record(edit db, tx, user, number, request, step, sample, note)
  number
}

// Replaces the sample's figures, as after a slip of the tape. The history keeps the old ones.
export mutation remeasure(
  user: User,
  edit db: State,
  edit tx: Tx,
  seen: Seen<Standing>,
  sample: Sample,
  note: Note,
) {
  claim if succeeds { steps.is_as_seen(old db, seen.value) }
  claim if succeeds { steps.has_taken(db, seen.value.number, :remeasure, note) }
  claim if succeeds { db.requests.row(seen.value.number)?.sample == sample }

  request = steps.decide(db, tx, user, seen, :remeasure)
  check_needs_correcting(db, user, request.panel_id, sample)
  if sample == request.sample {
    fail calls.invalid("Those are the figures that it already has.")
  }

  steps.record(edit db, tx, user, seen.value.number, request, :remeasure, sample, note)
}

// Passes the panel's current version.
export mutation close(
  user: User,
  edit db: State,
  edit tx: Tx,
  seen: Seen<Standing>,
  knitted: Measurement,
  note: Note,
) {
  claim if succeeds { steps.is_as_seen(old db, seen.value) }
  claim if succeeds { steps.has_taken(db, seen.value.number, :close, note) }
  claim if succeeds { has_measurement(db, seen.value.number, knitted) }

  request = steps.decide(db, tx, user, seen, :close)
  versions.check_is_current(db, user, request.panel_id, knitted.version)
  sample = request.sample.followed_by(knitted)
  if not sample.is_within_tolerance() {
    steps.check_has_reason(note, "It's outside tolerance, so say why it's acceptable.")
  }

  steps.record(edit db, tx, user, seen.value.number, request, :close, sample, note)
}

// Sends a new sample to the programmers. The next correction is scaled from that one.
export mutation reopen(
  user: User,
  edit db: State,
  edit tx: Tx,
  seen: Seen<Standing>,
  knitted: Measurement,
  note: Note,
) {
  claim if succeeds { steps.is_as_seen(old db, seen.value) }
  claim if succeeds { steps.has_taken(db, seen.value.number, :reopen, note) }
  claim if succeeds { has_measurement(db, seen.value.number, knitted) }

  request = steps.decide(db, tx, user, seen, :reopen)
  sample = request.sample.followed_by(knitted)
  check_needs_correcting(db, user, request.panel_id, sample)
  if not request.status.is_open() { check_none_is_open(db, user, request.panel_id) }
  steps.record(edit db, tx, user, seen.value.number, request, :reopen, sample, note)
}

export mutation withdraw(
  user: User,
  edit db: State,
  edit tx: Tx,
  seen: Seen<Standing>,
  note: Note,
) {
  claim if succeeds { steps.is_as_seen(old db, seen.value) }
  claim if succeeds { steps.has_taken(db, seen.value.number, :withdraw, note) }

  request = steps.decide(db, tx, user, seen, :withdraw)
  steps.check_has_reason(note, "Say why it's being withdrawn.")
  steps.record(edit db, tx, user, seen.value.number, request, :withdraw, request.sample, note)
}

// The next correction is scaled from these, so they have to be what the checker entered.
spec fn has_measurement(db: State, number: Int, knitted: Measurement) -> Bool {
  db.requests.row(number) is some(request)
    and request.sample.version == knitted.version
    and request.sample.measured == knitted.measured
}

fn check_needs_correcting(db: State, user: User, panel_id: Str, sample: Sample) {
  _ = lookup.version(db, user, panel_id, sample.version)
  if sample.measured == sample.intended {
    fail calls.invalid("That's exactly the intended size, so there's nothing to correct.")
  }
}

fn check_none_is_open(db: State, user: User, panel_id: Str) {
  if lookup.open_request(db, user, panel_id) is some(number) {
    fail calls.invalid("Request {number} is already open for this panel.")
  }
}
