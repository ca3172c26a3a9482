// What the desk shows after a grading. The numbered cases are the ticket's.
import test_tabs { css }
import server/scenarios { kill, start }
import ./grading { Sleeves, aran, for_large, grading, grading_both, passed_sleeve }
import ./main { play }
import ./requests
import ./versions { revision }

// The S's version 2 is 92 × 188, and the L's is 116 × 216.
fn after_case_1() -> Sleeves {
  desk = passed_sleeve()
  _ = desk.pia.send(grading_both(desk.sheet()))
  desk
}

const from_request_1 = "Graded from request 1 Intended 37.0 × 46.5 cm, expected 36.8 × 47.0 cm"

test "case 1: a graded version's screen and ticket say where it came from"
    with scenarios, test_tabs {
  play(() => {
    desk = after_case_1()
    kill()
    start([])
    tab = desk.cy.open_tab("/panels/{desk.small}")

    // That's under the current version, and in its row of the table.
    expect tab.texts(css(".graded-from")) == [from_request_1, from_request_1]
    tab.click("Knitting ticket")
    expect tab.texts(css(".ticket strong")) == ["v2", "92", "188"]
    expect tab.texts(css(".ticket .graded-from")) == [from_request_1]
    tab.click("Graded from request 1")
    expect tab.texts(css(".graded-sizes li")) == [
      "Aran · Sleeve · S, version 2 Intended 37.0 × 46.5 cm, expected 36.8 × 47.0 cm 92 stitches × 188 rows",
      "Aran · Sleeve · L, version 2 Intended 46.0 × 52.5 cm, expected 46.4 × 54.0 cm 116 stitches × 216 rows",
    ]

    tab.visit("/panels/{desk.small}/versions/1")
    expect tab.count(css(".graded-from")) == 0
  })
}

test "case 2: a request lists the latest version that it gave each size, whatever came later"
    with scenarios, test_tabs {
  play(() => {
    desk = passed_sleeve()
    tab = desk.cy.open_tab("/requests/1")
    expect tab.count(css(".graded-sizes")) == 0
    _ = desk.pia.send(grading_both(desk.sheet()))
    sheet = desk.sheet()
    _ = desk.raj.send(grading(sheet, [for_large(sheet, rows: 204)]))
    _ = desk.raj.send(revision(desk.small, 2, 176))
    desk.edit_details(desk.small, aran("Small"))
    desk.interrupt(:reopen)
    tab.reload()
    expect tab.texts(css(".graded-sizes a"))
      == ["Aran · Sleeve · Small, version 2", "Aran · Sleeve · L, version 3"]
    tab.click("Aran · Sleeve · Small, version 2")
    expect tab.texts(css(".ticket .graded-from")) == [from_request_1]
    expect desk.cy.send(Server.requests.one(desk.report(desk.large))).graded.is_empty()
  })
}
