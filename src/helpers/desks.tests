// The desk that most scenes start from, at each stage of its work, and what its people can do next.
import server/scenarios { TestClient }
import ../../share/counts { Total }
import ../../share/panel_details { Details }
import ../../share/samples { Dimensions, Span, Tolerance }
import ../../share/typed_counts { TypedProgram }
import ../grading { Sheet }
import ../panels
import ./accounts { checker, programmer }
import ./page_calls {
  as_seen, closing, for_size, grading_both, grading_from, issuing, passing, reopening, reporting,
  revising, sending_back, withdrawing,
}
import ./sleeves { add_sleeve, edit_details, row_counts, sample_of, sleeve, sleeve_counts }

// Pia and Raj are programmers, and Cy and Di are checkers. The rest are the ids of a sleeve's
// sizes.
pub data Desk {
  pia: TestClient,
  raj: TestClient,
  cy: TestClient,
  di: TestClient,
  small: Text,
  medium: Text,
  large: Text,
}

// The S is 92 × 200, the M is 100 × 212, and the L is 108 × 224. None has been sampled.
pub fn new_desk(large_counts: TypedProgram = sleeve_counts(108, 224)) -> Desk {
  (pia, raj, cy, di) = (programmer("pia"), programmer("raj"), checker("cy"), checker("di"))

  // They're added out of order, so that a list of them has to be sorted.
  medium = add_sleeve(pia)
  large = add_sleeve(pia, sleeve("L"), large_counts)
  small = add_sleeve(pia, sleeve("S"), sleeve_counts(92, 200))
  Desk { pia, raj, cy, di, small, medium, large }
}

// Cy has reported the M at 40.0 × 53.0 cm against 40.0 × 49.0, as request 1.
pub fn desk_with_long_sleeve() -> Desk {
  desk = new_desk()
  _ = desk.cy.send(reporting(desk.medium))
  desk
}

// Cy has passed the M straight away at 40.0 × 53.0 cm, as request 1.
pub fn desk_with_pass() -> Desk {
  desk = new_desk()
  _ = desk.cy.send(passing(desk.medium))
  desk
}

// After that pass, requests 2 and 3 were withdrawn. They left the S meant to be 37.0 × 46.5 cm, and
// the L 43.0 × 59.0.
pub fn desk_with_intended_sizes() -> Desk {
  desk = desk_with_pass()
  desk.set_intended(desk.small, 37.0, 46.5)
  desk.set_intended(desk.large, 43.0, 59.0)
  desk
}

// Request 1 corrected the M to version 2, which is 100 × 200, and was closed at 40.0 × 50.0 cm.
// This L has 228 rows, since it has 24 edge rows where the others have 20.
pub fn desk_with_closed_request(tolerance: Tolerance = 1.0) -> Desk {
  desk = new_desk(sleeve_counts(108, 228, edge_rows: 24))
  _ = desk.cy.send(reporting(desk.medium, sample_of(1, 52.0, tolerance: tolerance)))
  _ = desk.pia.send(issuing(desk.pia, 200))
  desk.di.send(closing(desk.di, 2, 50.0))
  desk
}

// From that closed request, Pia has graded the S to 92 × 188, and the L to 116 × 216.
pub fn desk_with_graded_sizes() -> Desk {
  desk = desk_with_closed_request()
  _ = desk.pia.send(grading_both(desk.sheet()))
  desk
}

// ## What its people do

// Reports the panel's current version, and returns the request's number.
pub fn Desk.report(self, id: Str) -> Int {
  @cy.send(reporting(id, sample_of(@cy.send(Server.panels.one(id)).current.number)))
}

pub fn Desk.withdraw(self, number: Int) {
  @cy.send(withdrawing(@cy, "A slip of the tape", request: number))
}

// Has an open request's current version knitted again, and passed.
pub fn Desk.pass(self, number: Int) {
  @pia.send(sending_back(@pia, "Knit it again", request: number))
  current = as_seen(@di, number).value.current
  @di.send(closing(@di, current, 49.0, note: "It looks right", request: number))
}

// Gives a panel an intended size, by a request that's withdrawn with no correction.
pub fn Desk.set_intended(self, id: Str, width: Span, length: Span) {
  sample = sample_of(1, 99.0, intended: Dimensions { width, length })
  @withdraw(@cy.send(reporting(id, sample)))
}

pub fn Desk.sheet(self, number: Int = 1) -> Sheet { @pia.send(Server.grading.sheet(number)) }

// Has Raj grade the S from request 1, with the 92 stitches that it has.
pub fn Desk.grade_small(self, width: Span, length: Span, rows: Total) {
  sheet = @sheet()
  _ = @raj.send(grading_from(sheet, [for_size(sheet, "S", width, length, 92, rows)]))
}

// Gives the rows of each version of the S and of the L, newest first.
pub fn Desk.rows(self) -> (List<Int>, List<Int>) {
  (row_counts(@cy, @small), row_counts(@cy, @large))
}

// Adds five sizes, of which only the 4XL can be graded.
pub fn Desk.add_odd_sizes(self) {
  _ = add_sleeve(@pia, Details { ..sleeve("XS"), yarn: "Cotton" }, sleeve_counts(84, 188))
  _ = add_sleeve(@pia, sleeve("XL"), sleeve_counts(116, 228, row_repeat: 16))
  _ = @report(add_sleeve(@pia, sleeve("2XL"), sleeve_counts(124, 236)))
  @pass(@report(add_sleeve(@pia, sleeve("3XL"), sleeve_counts(132, 236))))
  respelled = Details { ..sleeve("4XL"), style: "ARAN", name: "sleeve", yarn: "lambs wool" }
  _ = add_sleeve(@pia, respelled, sleeve_counts(140, 236))
}

// What the rest of the desk may do while Pia is grading the S and the L, on
// `desk_with_closed_request`. `changes` is what she's then told has changed.
pub table Interruption       | changes: Str {
  revise_large               | "size L"
  report_large               | "size L"
  report_and_withdraw_large  | "size L"
  resize_large               | "size L"
  restyle_large              | "size L"
  rename_large_and_back      | "size L"
  redraw_large               | "size L"
  reopen                     | "request 1"
  reopen_and_close           | "request 1"
  revise_medium              | "size M"
  rename_medium              | "size M"
  report_and_withdraw_medium | "size M"
}

pub fn Desk.interrupt(self, interruption: Interruption) {
  match interruption {
    :revise_large => {
      _ = @raj.send(revising(@large, 1, 240, stitches: 108, edge_rows: 24))
    }
    :report_large => { _ = @report(@large) }
    :report_and_withdraw_large => @withdraw(@report(@large))
    :resize_large => edit_details(@raj, @large, sleeve("Large"))
    :restyle_large => edit_details(@raj, @large, Details { ..sleeve("L"), style: "Guernsey" })
    :rename_large_and_back => {
      for size in ["Large", "L"] { edit_details(@raj, @large, sleeve(size)) }
    }
    :redraw_large => edit_details(@raj, @large, Details { ..sleeve("L"), outline: :body })
    :reopen | :reopen_and_close => {
      @di.send(reopening(@di, 2, 53.0))
      if interruption is :reopen_and_close { @pass(1) }
    }
    :revise_medium => { _ = @raj.send(revising(@medium, 2, 188)) }
    :rename_medium => edit_details(@raj, @medium, sleeve("Medium"))
    :report_and_withdraw_medium => @withdraw(@report(@medium))
  }
}

pub fn refusal_for_change(changes: Str) -> Text {
  "There's been a change to {changes} since you looked, so nothing was issued."
}
