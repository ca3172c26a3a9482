// One row of the grading screen against a plain model, which is written from NOTES.md. Pia works on
// the S while her colleagues change it. The model leaves the arithmetic to scaling.tests, and reads
// the choices and the suggestion from the page.
import test_tabs { BrowserTab, css }
import server/scenarios { wait }
import ../share/samples { Dimensions, Span }
import ./main { play }
import ./panels
import ./helpers/desks { Desk, desk_with_intended_sizes }
import ./helpers/page_calls { revising }

// ## The model

// `changes` counts all that has happened to it.
data PlainSize { version: Int = 1, rows: Int = 200, intended: Dimensions, changes: Int = 0 }

// `saved` is the S as the server has it, and `shown` is the S that the row is of. The rest is what
// Pia has entered.
data Model {
  saved: PlainSize,
  shown: PlainSize,
  is_picked: Bool = false,
  width: Span? = none,
  length: Span? = none,
  rows: Int? = none,
}

fn Model.intended(self) -> Dimensions {
  Dimensions {
    width: @width else @shown.intended.width,
    length: @length else @shown.intended.length,
  }
}

fn Model.take_in(edit self) {
  if (@shown.version, @shown.intended) != (@saved.version, @saved.intended) { @rows = none }
  @shown = @saved
}

// ## What people do

// With so few, a size often comes back to one that it had.
table Fit | width: Span | length: Span | rows: Int {
  short   | 37.0        | 46.5         | 188
  wide    | 38.0        | 46.5         | 176
  long    | 37.0        | 53.0         | 212
}

// Pia does the first five, and her colleagues the rest.
type Deed = tick | type_width | type_length | choose | show_latest | grade | revise | resize
type Position = Int where 0 <= it <= 2

data Action { deed: Deed, fit: Fit, position: Position }

fn counts_at(tab: BrowserTab, selector: Str) -> List<Int> {
  tab.texts(css("tbody tr:first-child .length {selector} b")).filter_map(it => it.to_int())
}

// Does the deed in both the app and the model, unless there's no place for it.
fn Model.perform(edit self, desk: Desk, tab: BrowserTab, action: Action) {
  Action { deed, fit, position } = action
  size = Dimensions { width: fit.width, length: fit.length }
  match deed {
    :tick => {
      tab.click("Grade S")
      @is_picked = not @is_picked
    }
    :type_width => {
      tab.type("Intended width of S, cm", "{fit.width}")
      @width = fit.width
    }
    :type_length => {
      tab.type("Intended length of S, cm", "{fit.length}")
      @length = fit.length
    }
    :choose => {
      rows = counts_at(tab, ".count").get(position) else return
      tab.click("{rows} rows for S")
      @rows = rows
    }
    :show_latest => {
      if @shown == @saved { return }
      tab.click("Show the latest")
      @take_in()
    }
    :grade => {
      if fit.rows == @saved.rows { return }
      desk.grade_small(fit.width, fit.length, fit.rows)
      @saved = PlainSize { ..@saved, version: @saved.version + 1, rows: fit.rows, intended: size }
    }
    :revise => {
      if fit.rows == @saved.rows { return }
      _ = desk.raj.send(revising(desk.small, @saved.version, fit.rows, stitches: 92))
      @saved = PlainSize { ..@saved, version: @saved.version + 1, rows: fit.rows }
    }
    :resize => {
      desk.set_intended(desk.small, fit.width, fit.length)
      @saved.intended = size
    }
  }

  if deed is :type_width | :type_length | :choose { @is_picked = true }
  if deed is :grade | :revise | :resize {
    @saved.changes += 1
    wait(15s)  // for the screen to hear of it
  }

  if not @is_picked { @take_in() }
}

fn Model.expect_on(self, tab: BrowserTab) {
  expect tab.texts(css(".size"))[0] == "S v{@shown.version}: 92 × {@shown.rows}"
  expect tab.value("Intended width of S, cm") == "{@intended().width}"
  expect tab.value("Intended length of S, cm") == "{@intended().length}"
  expect tab.is_checked("Grade S") == @is_picked
  expect tab.is_visible("Show the latest") == (@shown != @saved)
  chosen = counts_at(tab, ".count").filter(rows => rows == @rows)
  expect counts_at(tab, ".count:has(:checked)")
    == if chosen.is_empty() { counts_at(tab, ".count:has(.badge.primary)") } else { chosen }
}

test "a row shows and issues only what Pia entered, or else the size's latest" (
  actions: [Action; 14],
) with scenarios, test_tabs {
  set_time_limit(5m)
  play(() => {
    desk = desk_with_intended_sizes()
    tab = desk.pia.open_tab("/requests/1/grade")
    first = PlainSize { intended: Dimensions { width: 37.0, length: 46.5 } }
    var model = Model { saved: first, shown: first }
    for action in actions {
      model.perform(desk, tab, action)
      model.expect_on(tab)
    }

    if not model.is_picked { tab.click("Grade S") }
    rows = counts_at(tab, ".count:has(:checked)")[0]
    tab.click("Issue the picked sizes")
    current = desk.cy.send(Server.panels.one(desk.small)).current
    is_issued = model.shown == model.saved and rows != model.saved.rows
    expect current.number == model.saved.version + if is_issued { 1 } else { 0 }
    if is_issued {
      expect current.program.rows.total == rows
      expect current.origin is :graded(grade) and grade.intended == model.intended()
    }
  })
}
