// The real server against a plain model of three sizes, which is written from NOTES.md
// and shares no code with it. model.tests has a request's own steps, so only proper ones are taken
// here.
import server/scenarios { Reply }
import ../share/panel_details { Details }
import ../share/samples { Span }
import ./desk
import ./grading { Sheet }
import ./main { play }
import ./panels
import ./requests
import ./helpers/desks { Desk, desk_with_closed_request }
import ./helpers/page_calls {
  closing, for_size, grading_from, passing, reopening, reporting, revising, sending_back,
}
import ./helpers/sleeves { edit_details, row_counts, sample_of, sleeve }

// ## The model

table Fit | size: Str | stitches: Int | edge: Int {
  small   | "S"       | 92            | 20
  medium  | "M"       | 100           | 20
  large   | "L"       | 108           | 24
}

// `request` is an index from 0, and `reopenings` counts its own. Lengths are in millimeters.
data PlainGrade { request: Int, reopenings: Int }
data PlainVersion { rows: Int, grade: PlainGrade? = none }

// `changes` counts all that has happened to it, and `intended` is the last length that it was
// given.
data PlainPanel {
  versions: List<PlainVersion>,
  is_cotton: Bool = false,
  intended: Int? = none,
  changes: Int = 0,
}

type Stage = open | closed | withdrawn

// `is_graded_since` is whether its size has been graded since it ended.
data PlainRequest {
  fit: Fit,
  stage: Stage,
  version: Int,
  measured: Int,
  was_cotton: Bool,
  reopenings: Int = 0,
  is_graded_since: Bool = false,
}

// This starts as `desk_with_closed_request` does.
data Model {
  panels: List<PlainPanel> = [
    PlainPanel { versions: [PlainVersion { rows: 200 }] },
    PlainPanel {
      versions: [PlainVersion { rows: 212 }, PlainVersion { rows: 200 }],
      intended: 490,
    },
    PlainPanel { versions: [PlainVersion { rows: 228 }] },
  ],
  requests: List<PlainRequest> = [
    PlainRequest { fit: :medium, stage: :closed, version: 2, measured: 500, was_cotton: false },
  ],
}

fn Model.current(self, fit: Fit) -> Int { @panels[Int(fit)].versions.size }
fn Model.rows(self, fit: Fit) -> Int { @panels[Int(fit)].versions[@current(fit) - 1].rows }

// Returns the index of a size's last request that wasn't withdrawn.
fn Model.last_request(self, fit: Fit) -> Size? {
  @requests.find_last_where(it => it.fit == fit and it.stage != :withdrawn)
}

fn Model.is_open(self, fit: Fit) -> Bool {
  @requests.any(it => it.fit == fit and it.stage is :open)
}

fn Model.is_passed(self, fit: Fit) -> Bool {
  @requests.any(it => it.fit == fit and it.stage is :closed and it.version == @current(fit))
}

fn Model.is_followed(self, index: Int) -> Bool {
  @requests[index + 1..].any(it => it.fit == @requests[index].fit and it.stage != :withdrawn)
}

fn Model.may_reopen(self, index: Int) -> Bool {
  request = @requests[index]
  request.stage is :closed and not @is_followed(index) and not request.is_graded_since
}

fn Model.may_grade_from(self, index: Int) -> Bool {
  request = @requests[index]
  request.stage is :closed
    and request.version == @current(request.fit)
    and not @is_followed(index)
    and request.was_cotton == @panels[Int(request.fit)].is_cotton
}

fn Model.may_grade(self, index: Int, fit: Fit) -> Bool {
  @panels[Int(fit)].is_cotton == @panels[Int(@requests[index].fit)].is_cotton
    and not @is_open(fit)
    and not @is_passed(fit)
}

fn Model.warns(self, fit: Fit) -> Bool {
  grade = @panels[Int(fit)].versions[@current(fit) - 1].grade else return false
  not @is_passed(fit)
    and (@requests[grade.request].reopenings > grade.reopenings or @is_followed(grade.request))
}

// Returns the workable counts just below and above the scaled one, by trying each in turn.
fn Model.nearest(self, index: Int, fit: Fit, intended: Int) -> (Int, Int) {
  request = @requests[index]
  wanted = @panels[Int(request.fit)].versions[request.version - 1].rows * intended
  var below = fit.edge + 12, above = fit.edge + 12
  while (below + 12) * request.measured <= wanted { below += 12 }
  while above * request.measured < wanted { above += 12 }
  (below, above)
}

data PlainPick { fit: Fit, intended: Int, rows: Int }

// `seen` is how things stood when the programmer looked.
data Press { seen: Model, request: Int, picks: List<PlainPick> }

// Returns false, and changes nothing, if the press should be refused.
fn Model.grade(edit self, press: Press) -> Bool {
  Press { seen, request, picks } = press
  for fit in [@requests[request].fit] + picks.map(pick => pick.fit) {
    if seen.panels[Int(fit)].changes != @panels[Int(fit)].changes { return false }
  }

  if not @may_grade_from(request) { return false }
  for pick in picks {
    (below, above) = @nearest(request, pick.fit, pick.intended)
    if not @may_grade(request, pick.fit) or not [below, above, @rows(pick.fit)].has(pick.rows) {
      return false
    }
  }

  new = picks.filter(pick => pick.rows != @rows(pick.fit))
  grade = PlainGrade { request, reopenings: @requests[request].reopenings }
  for pick in new {
    edit panel = @panels[Int(pick.fit)]
    panel.versions.push(PlainVersion { rows: pick.rows, grade })
    panel.intended = pick.intended
    panel.changes += 1
    for edit own in @requests {
      if own.fit == pick.fit { own.is_graded_since = true }
    }
  }

  not new.is_empty()
}

// Returns what the screens should show.
fn Model.screens(self) -> List<Text> {
  var lines = List<Text>()
  for fit in Fit.all {
    panel = @panels[Int(fit)]
    lines.push(panel_line(panel.versions.map(it => it.rows), @warns(fit), panel.intended))
  }

  for i, request in @requests {
    others = Fit.all.filter(fit => fit != request.fit)
    given = others.filter_map(fit => {
      last = try @panels[Int(fit)].versions.find_last_where(it => it.grade?.request == i)
      "{fit.size} v{last + 1}"
    })

    lines.push(request_line(@may_grade_from(i), others.map(fit => @may_grade(i, fit)), given))
    lines.push("offers reopening {@may_reopen(i)}")
  }

  lines
}

fn panel_line(rows: [Int], warns: Bool, intended: Int?) -> Text {
  "rows {rows.map(it => "{it}").join(" ")}, warns {warns}, intended {intended else 0}"
}

fn request_line(may_grade: Bool, sizes: [Bool], given: [Text]) -> Text {
  "grades {may_grade}, sizes {sizes.map(it => "{it}").join(" ")}, gave {given.join(" ")}"
}

// ## What people try

type Choice = below | above | current | too_far
type Millimeters = Int where 440 <= it <= 560

// A size isn't picked if it has no choice.
data Wish { choice: Choice?, intended: Millimeters }
data Attempt { wishes: [Wish; 2], is_old_request: Bool, is_old_screen: Bool }

// `advance` reports a size, or passes the sample that's open. `pass` passes one straight away.
type Deed = advance | pass | reopen | withdraw | revise | change_yarn

// Each deed is followed by a press, from a screen that was opened before it or after.
data Action { press: Attempt, deed: Deed, fit: Fit, measured: Millimeters }

fn Model.press_for(self, attempt: Attempt) -> Press {
  usable = @requests.find_last_where(it => it.stage is :closed) else 0
  request = if attempt.is_old_request { 0 } else { usable }
  var picks = List<PlainPick>()
  for i, fit in Fit.all.filter(it => it != @requests[request].fit) {
    Wish { choice, intended } = attempt.wishes[i]
    (below, above) = @nearest(request, fit, intended)
    rows = match choice else continue {
      :below => below
      :above => above
      :current => @rows(fit)
      :too_far => above + 12
    }

    picks.push(PlainPick { fit, intended, rows })
  }

  Press { seen: self, request, picks }
}

// ## The server

fn id_of(desk: Desk, fit: Fit) -> Text {
  [copy desk.small, copy desk.medium, copy desk.large][Int(fit)]
}

fn cm(millimeters: Int) -> Span { Span.units(millimeters) }

// The stitches always stay as they are, which is a choice whatever the width.
fn send(desk: Desk, sheet: Sheet, press: Press) -> Reply {
  picks = press.picks.map(
    it => for_size(sheet, it.fit.size, 40.0, cm(it.intended), it.fit.stitches, it.rows)
  )
  desk.pia.post_call(grading_from(sheet, picks))
}

// A 500 would mean that the mutation had left it to `State.rules` to stop the call.
fn was_accepted(reply: Reply) -> Bool {
  expect reply.status() is 200 | 400
  reply.status() == 200
}

// Does the deed in both the server and the model, unless the workflow has no place for it.
fn Model.perform(edit self, desk: Desk, action: Action) {
  Action { deed, fit, measured, .. } = action
  (id, current, last) = (id_of(desk, fit), @current(fit), @last_request(fit))
  (width, length) = (cm(410), cm(measured))
  match (deed, last, @is_open(fit)) {
    (:advance, some(i), true) => {
      desk.pia.send(sending_back(desk.pia, "Knit it again", request: i + 1))
      desk.di.send(closing(desk.di, current, length, width, note: "It will do", request: i + 1))
      @requests[i] = PlainRequest { ..@requests[i], stage: :closed, version: current, measured }
    }
    (:advance, _, _) => {
      _ = desk.cy.send(reporting(id, sample_of(current)))
      was_cotton = @panels[Int(fit)].is_cotton
      @requests.push(PlainRequest {
        fit,
        stage: :open,
        version: current,
        measured: 530,
        was_cotton,
      })

      @panels[Int(fit)].intended = 490
    }
    (:pass, _, false) => {
      // This tolerance takes in every length that's generated.
      sample = sample_of(current, length, width, tolerance: 7.0)
      _ = desk.cy.send(passing(id, sample))
      was_cotton = @panels[Int(fit)].is_cotton
      @requests.push(PlainRequest { fit, stage: :closed, version: current, measured, was_cotton })
      @panels[Int(fit)].intended = 490
    }
    (:reopen, some(i), false) => {
      reply = desk.di.post_call(reopening(desk.di, current, length, width, request: i + 1))
      expect was_accepted(reply) == @may_reopen(i)
      if not @may_reopen(i) { return }
      reopenings = @requests[i].reopenings + 1
      @requests[i] = PlainRequest {
        ..@requests[i],
        stage: :open,
        version: current,
        measured,
        reopenings,
      }

      @panels[Int(fit)].intended = 490
    }
    (:withdraw, some(i), true) => {
      desk.withdraw(i + 1)
      @requests[i].stage = :withdrawn
    }
    (:revise, _, _) => {
      rows = @rows(fit) + 12
      _ = desk.raj.send(revising(id, current, rows, stitches: fit.stitches, edge_rows: fit.edge))
      @panels[Int(fit)].versions.push(PlainVersion { rows })
    }
    (:change_yarn, _, _) => {
      is_cotton = not @panels[Int(fit)].is_cotton
      edit_details(desk.raj, id, Details {
        ..sleeve(fit.size),
        yarn: if is_cotton { "Cotton" } else { "Lambswool" },
      })

      @panels[Int(fit)].is_cotton = is_cotton
    }
    else => return
  }

  @panels[Int(fit)].changes += 1
}

// Returns what the server shows, in the model's terms.
fn screens(desk: Desk, requests: Int) -> List<Text> {
  var lines = List<Text>()
  for id in Fit.all.map(fit => id_of(desk, fit)) {
    warns = desk.cy.send(Server.panels.one(id)).warning == :source_sampled_again
    intended = desk.cy.send(Server.desk.target_of(id))?.intended.length.units
    lines.push(panel_line(row_counts(desk.cy, id).reversed(), warns, intended))
  }

  for number in 1..=requests {
    sheet = desk.sheet(number: number)
    request = desk.cy.send(Server.requests.one(number))
    given = request.graded.map(it => "{it.details.size} v{it.version.number}")
    lines.push(
      request_line(sheet.refusal is none, sheet.sizes.map(it => it.refusal is none), given)
    )
    lines.push("offers reopening {request.allowed.has(:reopen)}")
  }

  lines
}

test "the server grades just what a plain model does, and shows the same" (actions: [Action; 12])
    with scenarios {
  set_time_limit(5m)
  play(() => {
    desk = desk_with_closed_request()
    var model = Model {}
    for action in actions {
      is_late = action.press.is_old_screen
      if not is_late { model.perform(desk, action) }
      press = model.press_for(action.press)
      sheet = desk.sheet(number: press.request + 1)
      if is_late { model.perform(desk, action) }
      expect was_accepted(send(desk, sheet, press)) == model.grade(press)
      expect screens(desk, model.requests.size) == model.screens()
    }
  })
}
