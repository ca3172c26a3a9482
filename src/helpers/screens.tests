// Filling in and reading the screens that more than one file of tests uses.
import test_tabs { BrowserTab, css }
import server/scenarios { TestClient }
import ./desks { Desk }

pub fn sign_in_by_form(tab: BrowserTab, name: Str, password: Str) {
  tab.type("Email", "{name}@example.com")
  tab.type("Password", password)
  tab.click("Sign in")
}

pub fn tray(tab: BrowserTab, title: Str) -> List<Text> {
  tab.texts(css("[aria-label='{title}'] :is(.badge, b, .summary)"))
}

// Fills in one direction of a panel's counts.
pub fn type_count(tab: BrowserTab, units: Str, total: Int, repeat: Int, edge: Int) {
  tab.type("Total {units}", "{total}")
  tab.type("Repeat, in {units}", "{repeat}")
  tab.type("Edge {units}, in all", "{edge}")
}

pub fn type_size(tab: BrowserTab, kind: Str, width: Str, length: Str) {
  tab.type("{kind} width, cm", width)
  tab.type("{kind} length, cm", length)
}

// Gives the intended width, the intended length and the tolerance that a report's form has.
pub fn target_shown(tab: BrowserTab) -> List<Text> {
  ["Intended width, cm", "Intended length, cm", "Tolerance, ± cm"].map(it => tab.value(it))
}

// Fills in a size's row on the grading screen.
pub fn type_intended(tab: BrowserTab, size: Str, width: Str, length: Str) {
  tab.type("Intended width of {size}, cm", width)
  tab.type("Intended length of {size}, cm", length)
}

// Where the S's version 2 came from, on `desk_with_graded_sizes`.
pub const from_request_1 = "Graded from request 1 Intended 37.0 × 46.5 cm, expected 36.8 × 47.0 cm"

// Cy passes the S's version 2 on the page, at 37.0 × 47.0 cm, as request 2.
pub fn pass_graded_small(desk: Desk) {
  tab = desk.cy.open_tab("/panels/{desk.small}/report")
  expect target_shown(tab) == ["37.0", "46.5", "1.0"]
  type_size(tab, "Measured", "37.0", "47.0")
  tab.click("It's right")
  expect tab.count(css(".field-error")) == 1  // The version hasn't been chosen.
  tab.type("Version that was knitted", "2")
  tab.click("It's right")
  expect tab.address() == "/requests/2" and tab.is_visible("Version 2 was knitted and passed.")
}

// ## What they warn of

// Gives the warnings on a panel's screen, having checked that its current ticket has the same.
pub fn warnings(by: TestClient, id: Str) -> List<Text> {
  tab = by.open_tab("/panels/{id}")
  shown = tab.texts(css(".alert"))
  tab.click("Knitting ticket")
  expect tab.texts(css(".ticket .alert")) == shown
  tab.close()
  shown
}

pub fn withdrawal_warning(number: Int) -> Text {
  "This version is a correction for request {number}, which has been withdrawn. Check it before knitting."
}

pub const sampled_again = "The size that this version was graded from has been sampled again since."

pub const graded_since = """
  This panel has been graded since this request was closed, so it can't be reopened. Report the sample afresh.
  """
