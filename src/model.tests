// The real server against a plain model of one sleeve, which is written from NOTES.md and shares no
// code with it. A server that refused everything would keep every rule, but wouldn't match this.
import calls { Seen }
import test_tabs
import server/scenarios { Reply, TestClient }
import ../share/samples { Measurement, Sample, Span }
import ./checking
import ./correcting
import ./desk
import ./main { play }
import ./panels
import ./requests
import ./steps { Standing }
import ./versions
import ./workflow { Status }
import ./helpers/accounts { checker, programmer, signed_in }
import ./helpers/races { Lag, race }
import ./helpers/screens { warnings, withdrawal_warning }
import ./helpers/sleeves { add_sleeve, row_counts, sample_of, sleeve_counts }

// ## The model

type Deed = report | pass | remeasure | issue | send_back | close | reopen | withdraw | revise

table Person | shown: Str {
  cy         | "cy"
  pia        | "pia"
  admin      | "Admin"
}

// `history` has a line such as "cy report" for each step.
data PlainRequest { status: Status, sample: Sample, history: List<Text> }

// `rows` has each version's count. Both lists start with number 1. `answers` is the request that
// the current version is a correction for.
data Model { rows: List<Int> = [212], requests: List<PlainRequest> = [], answers: Int? = none }

// `seen` is what the caller's screen shows. A deed uses only the fields it needs.
data Call { deed: Deed, by: Person, seen: Standing, sample: Sample, rows: Int, note: Text }

// Returns the workable row counts just below and above the scaled one, by trying each in turn.
fn nearest_rows(knitted: Int, length: Span) -> (Int, Int) {
  var below = 32, above = 32
  while length * (below + 12) <= Span(49.0) * knitted { below += 12 }
  while length * above < Span(49.0) * knitted { above += 12 }
  (below, above)
}

fn Model.has_open_request(self) -> Bool {
  @requests.any(request => request.status is :to_correct | :to_knit)
}

fn Model.allows(self, call: Call) -> Bool {
  is_programming = call.deed is :issue | :send_back | :revise
  if call.by == if is_programming { :cy } else { :pia } { return false }

  (current, has_note, length) = (@rows.size, call.note != "", call.sample.measured.length)
  needs_correcting = call.sample.version <= current and length != 49.0
  if call.deed is :report { return needs_correcting and not @has_open_request() }
  if call.deed is :pass {
    return call.sample.version == current and 48.0 <= length <= 50.0 and not @has_open_request()
  }

  if call.deed is :revise {
    return call.sample.version == current and call.rows != @rows[current - 1] and has_note
  }

  request = @requests.get(call.seen.number - 1) else return false
  if request.history.size >= 200 and call.deed is not :close | :withdraw { return false }
  is_as_seen = call.seen.revision == request.history.size and call.seen.current == current
  (below, above) = nearest_rows(@rows[request.sample.version - 1], request.sample.measured.length)
  match (call.deed, request.status) {
    (:remeasure, :to_correct) => is_as_seen and needs_correcting and call.sample != request.sample
    (:issue, :to_correct) => is_as_seen
      and request.sample.version == current
      and (call.rows == below or call.rows == above)
      and call.rows != @rows[current - 1]
    (:send_back, :to_correct) | (:withdraw, :to_correct | :to_knit) => is_as_seen and has_note
    (:close, :to_knit) =>
      is_as_seen and call.sample.version == current and (48.0 <= length <= 50.0 or has_note)
    (:reopen, :to_knit) => is_as_seen and needs_correcting
    (:reopen, :closed) => is_as_seen
      and needs_correcting
      and not @has_open_request()
      and @requests[call.seen.number..].all(later => later.status is :withdrawn)
    else => false
  }
}

// Returns false, and changes nothing, if the call should be refused.
fn Model.apply(edit self, call: Call) -> Bool {
  if not @allows(call) { return false }
  if call.deed is :issue | :revise {
    @rows.push(call.rows)
    @answers = if call.deed is :issue { call.seen.number } else { none }
  }

  if call.deed is :revise { return true }

  line: Text = "{call.by.shown} {call.deed.name}"
  if call.deed is :report | :pass {
    status: Status = if call.deed is :pass { :closed } else { :to_correct }
    @requests.push(PlainRequest { status, sample: call.sample, history: [line] })
    return true
  }

  edit request = @requests[call.seen.number - 1]
  request.history.push(line)
  if call.deed is :remeasure | :close | :reopen { request.sample = call.sample }
  request.status = match call.deed {
    :issue | :send_back => :to_knit
    :close => :closed
    :withdraw => :withdrawn
    else => :to_correct
  }

  true
}

// Returns the request that the sleeve's screen and ticket should warn of.
fn Model.warns_of(self) -> Int? {
  number = try @answers
  is_passed = @requests.any(it => it.status is :closed and it.sample.version == @rows.size)
  if @requests[number - 1].status is :withdrawn and not is_passed { number } else { none }
}

// ## What people try

// The sleeve should be 48 to 50 cm long.
table Length | cm: Span {
  long       | 53.0
  short      | 45.0
  just_out   | 50.1
  just_in    | 48.0
  exact      | 49.0
}

// Each call has at most one thing odd about it, so that plenty of them succeed.
type Twist =
  | plain
  | larger_count
  | far_count
  | by_admin
  | wrong_job
  | old_screen
  | earlier_request
  | earlier_version
  | unissued_version
  | no_note

data Action { deed: Deed, twist: Twist, length: Length }

// Returns the call that someone who is looking at this model would make.
fn Model.call_for(self, action: Action) -> Call {
  Action { deed, twist, length } = action
  number = max(1, @requests.size - if twist is :earlier_request { 1 } else { 0 })
  (request, current) = (@requests.get(number - 1), @rows.size)
  seen_sample = request?.sample else sample_of(1)
  (below, above) = nearest_rows(@rows[seen_sample.version - 1], seen_sample.measured.length)
  version = match twist {
    :earlier_version => max(1, current - 1)
    :unissued_version => current + 1
    else => current
  }

  is_by_pia = (deed is :issue | :send_back | :revise) != (twist is :wrong_job)
  Call {
    deed,
    by: if twist is :by_admin { :admin } else if is_by_pia { :pia } else { :cy },
    seen: Standing { number, revision: request?.history.size else 0, current },
    sample: sample_of(version, length.cm),
    rows: match twist {
      :larger_count => above
      :far_count => above + 12
      else => below
    },
    note: if twist is :no_note { "" } else { "It was the yarn" },
  }
}

// ## The server

// `people` are in the order of `Person`.
data Factory { people: List<TestClient>, panel_id: Text }

fn open_factory() -> Factory {
  pia = programmer("pia")
  Factory { panel_id: add_sleeve(pia), people: [checker("cy"), pia, signed_in("admin")] }
}

fn Factory.send(self, call: Call) -> Reply {
  Call { deed, by, seen, sample, rows, note } = call
  (client, decision) = (@people[Int(by)], Seen.of(seen))
  knitted = Measurement { version: sample.version, measured: sample.measured }
  match deed {
    :report => client.post_call(Server.checking.report(@panel_id, sample, note))
    :pass => client.post_call(Server.checking.pass(@panel_id, sample, note))
    :remeasure => client.post_call(Server.checking.remeasure(decision, sample, note))
    :issue => client.post_call(Server.correcting.issue(decision, 100, rows, note))
    :send_back => client.post_call(Server.correcting.send_back(decision, note))
    :close => client.post_call(Server.checking.close(decision, knitted, note))
    :reopen => client.post_call(Server.checking.reopen(decision, knitted, note))
    :withdraw => client.post_call(Server.checking.withdraw(decision, note))
    :revise => client.post_call(
      Server.versions.revise(@panel_id, sample.version, sleeve_counts(100, rows), note)
    )
  }
}

// A 500 would mean that a mutation had left it to `State.rules` to stop the call.
fn was_accepted(reply: Reply) -> Bool {
  expect reply.status() is 200 | 400 | 403 | 404
  reply.status() == 200
}

// Returns what the server shows, in the model's terms.
fn Factory.shown(self) -> Model {
  cy = @people[0]
  requests = cy.send(Server.desk.of_panel(@panel_id)).reversed().map(row => {
    request = cy.send(Server.requests.one(row.number))
    history = request.history.map(entry => "{entry.author} {entry.step.name}")
    PlainRequest { status: request.status, sample: request.sample, history }
  })

  origin = cy.send(Server.panels.one(@panel_id)).current.origin
  answers = if origin is :corrected(number) { some(number) } else { none }
  Model { rows: row_counts(cy, @panel_id).reversed(), requests, answers }
}

// Takes each action in both the server and a model, and returns the model.
fn Factory.work_through(self, actions: [Action]) -> Model {
  var model = Model {}, previous = Model {}
  for action in actions {
    call = if action.twist is :old_screen {
      previous.call_for(action)
    } else {
      model.call_for(action)
    }

    if model.allows(call) { previous = model }
    expect was_accepted(@send(call)) == model.apply(call)
  }

  expect @shown() == model
  model
}

test "the server accepts just what a plain model does, and shows the same" (actions: [Action; 40])
    with scenarios {
  set_time_limit(2m)
  play(() => { _ = open_factory().work_through(actions) })
}

fn plain(deeds: [Deed]) -> List<Action> {
  deeds.map(deed => Action { deed, twist: :plain, length: :long })
}

// Generated actions seldom get as far as ending two requests.
test "the server agrees with the model about a request that another has followed" with scenarios {
  play(() => {
    later = [Deed.report, :send_back, each(Deed.close, :withdraw, :reopen)]
    on_earlier =
      Deed.all.reversed().map(deed => Action { deed, twist: :earlier_request, length: :long })
    _ = open_factory().work_through(plain([:report, :issue, :close]) + plain(later) + on_earlier)
  })
}

test "the server agrees with the model about every pass, and what may follow it" with scenarios {
  play(() => {
    factory = open_factory()
    earlier = plain([:report, :issue, each(Deed.close, :withdraw, :reopen, :revise)])
    passes =
      Twist.all.flat_map(twist => Length.all.map(length => Action { deed: :pass, twist, length }))
    on_earlier = Action { deed: :reopen, twist: :earlier_request, length: :long }
    _ = factory.work_through(earlier + passes + [on_earlier] + plain(Deed.all.reversed()))
  })
}

test "the server agrees with the model on either side of a request's 200th step" with scenarios {
  set_time_limit(2m)
  play(() => {
    changes = List.filled_by(each(196..200), i => {
      Action { deed: :remeasure, twist: :plain, length: if i % 2 == 0 { :short } else { :long } }
    })

    later =
      plain([:send_back, :close, :reopen, :issue, :reopen, :close, :reopen, :withdraw, :report])
    _ = open_factory().work_through(plain([:report]) + changes + later)
  })
}

// A request starts with a report or a reopening, gets an answer, and ends.
data Round { is_reopening: Bool, is_corrected: Bool, is_withdrawn: Bool, then: Sequel }
type Sequel = nothing | pass | revise

fn Round.actions(self) -> List<Action> {
  steps = plain([
    if @is_reopening { :reopen } else { :report },
    if @is_corrected { :issue } else { :send_back },
    if @is_withdrawn { :withdraw } else { :close },
  ])

  match @then {
    :nothing => steps
    :pass => steps + [Action { deed: :pass, twist: :plain, length: :just_in }]
    :revise => steps + [Action { deed: :revise, twist: :far_count, length: :long }]
  }
}

test "a sleeve warns just while it has an unpassed correction for a withdrawn request" (
  rounds: [Round; 4],
) with scenarios, test_tabs {
  set_time_limit(5m)
  play(() => {
    factory = open_factory()
    (cy, id) = (factory.people[0], factory.panel_id)
    var model = Model {}
    for action in rounds.flat_map(round => round.actions()) {
      call = model.call_for(action)
      expect was_accepted(factory.send(call)) == model.apply(call)
      expect cy.send(Server.panels.one(id)).warning
        == if model.warns_of() is some(number) { some(:request_withdrawn(number)) } else { none }
    }

    expect warnings(cy, id)
      == if model.warns_of() is some(number) { [withdrawal_warning(number)] } else { [] }
  })
}

const orders_of_three = [[0, 1, 2], [0, 2, 1], [1, 0, 2], [1, 2, 0], [2, 0, 1], [2, 1, 0]]

test "any three calls at once end as if they had taken turns" (
  earlier: [Action; 12],
  rivals: [Action; 24],
  lags: [Lag; 3],
) with scenarios {
  set_time_limit(2m)
  play(() => {
    factory = open_factory()
    start = factory.work_through(earlier)

    // Calls that would each succeed alone come first, since those are the ones that can collide.
    calls = rivals.map(action => start.call_for(action)).sorted_by(call => not start.allows(call))
    accepted = race(lags, i => factory.send(calls[i])).map(reply => was_accepted(reply))
    shown = factory.shown()
    expect orders_of_three.any(order => {
      var model = copy start
      for i in order {
        if model.apply(calls[i]) != accepted[i] { return false }
      }

      model == shown
    })
  })
}
