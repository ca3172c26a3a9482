import test_tabs { css }
import server/scenarios { TestClient, wait }
import ./main { play }
import ./requests
import ./helpers/accounts { checker, programmer }
import ./helpers/desks { desk_with_intended_sizes }
import ./helpers/page_calls { closing, issuing, passing, reporting, revising, withdrawing }
import ./helpers/screens { tray }
import ./helpers/sleeves { add_sleeve, sample_of, sleeve }

// There's a request for each size. XS and L are still to correct, M and then S have been corrected,
// XL is closed, and XXL is withdrawn. Returns a checker.
fn busy_desk() -> TestClient {
  (pia, cy) = (programmer("pia"), checker("cy"))
  for size in ["XS", "S", "M", "L", "XL", "XXL"] {
    _ = cy.send(
      reporting(add_sleeve(pia, sleeve(size)), sample_of(1, if size == "L" { 47.5 } else { 53.0 }))
    )
  }

  for number in [3, 2, 5] {
    wait(1m)
    _ = pia.send(issuing(pia, 200, request: number))
  }

  cy.send(closing(cy, 2, 49.5, request: 5))
  cy.send(withdrawing(cy, "Dropped", request: 6))
  cy
}

test "the desk has each open request in its tray, longest waiting first" with scenarios, test_tabs {
  play(() => {
    tab = busy_desk().open_tab("/")
    expect tray(tab, "To correct") == [
      "2",
      "Aran · Sleeve · XS",
      "4.0 cm too long",
      "Aran · Sleeve · L",
      "1.5 cm too short",
    ]
    expect tray(tab, "To knit") == [
      "2",
      "Aran · Sleeve · M",
      "Knit version 2",
      "Aran · Sleeve · S",
      "Knit version 2",
    ]
    expect tray(tab, "Lately closed") == ["Aran · Sleeve · XL", "Version 2 passed"]
    expect tab.has_text(css("[aria-label='To knit']"), "#3 · pia")
    expect tab.texts(css(".mine h2")) == ["To knit"] and not tab.is_visible("Add a panel")
    tab.click("Request 4: Aran · Sleeve · L")
    expect tab.address() == "/requests/4"
  })
}

test "the last request to be closed comes first" with scenarios {
  play(() => {
    cy = busy_desk()
    for number in [2, 3] {
      wait(1m)
      cy.send(closing(cy, 2, 49.5, request: number))
    }

    expect cy.send(Server.desk.trays()).closed.map(row => row.number) == [3, 2, 5]
  })
}

test "only the last five requests to be closed are on the desk" with scenarios, test_tabs {
  play(() => {
    desk = desk_with_intended_sizes()
    for number in 4..=8 {
      wait(1m)
      expect desk.cy.send(passing(desk.medium)) == number
    }

    lines = desk.cy.open_tab("/").texts(css("[aria-label='Lately closed'] small"))
    expect lines.map(line => Text(line.cut(' ').0)) == ["#8", "#7", "#6", "#5", "#4"]
  })
}

test "an empty desk says so, and a report arrives without a reload" with scenarios, test_tabs {
  play(() => {
    pia = programmer("pia")
    tab = pia.open_tab("/")
    expect tab.is_visible("No sample is waiting for new counts.")
      and not tab.is_visible("Report a sample")
    id = add_sleeve(pia)
    _ = checker("cy").send(reporting(id))
    wait(15s)
    expect tray(tab, "To correct") == ["1", "Aran · Sleeve · M", "4.0 cm too long"]
    _ = pia.send(revising(id, 1, 200))
    wait(15s)
    expect tab.is_visible("A sample of an old version")
  })
}

test "every request can be found by its panel, its number or its status" with scenarios, test_tabs {
  play(() => {
    tab = busy_desk().open_tab("/requests")
    expect tab.texts(css("td .badge"))
      == ["Withdrawn", "Closed", "To correct", "To knit", "To knit", "To correct"]
    for (address, numbers) in [
      ("search=xl", "#5"),
      ("search=ara+sleeve+s", "#2"),
      ("search=3", "#3"),
      ("search=%233", "#3"),
      ("filter=status:to_knit", "#3 #2"),
      ("sort=changed_at", "#1 #4 #3 #2 #5 #6"),
      ("page=2&page_size=4", "#2 #1"),
    ] {
      tab.visit("/requests?{address}")
      expect tab.texts(css("td:nth-child(2)")).join(" ") == numbers
    }
  })
}

test "a call that's far larger than any form's is refused unread, and the longest note isn't"
    with scenarios {
  play(() => {
    cy = busy_desk()
    filter = List.filled_by(10_000, i => Text("status:x{i}")).join(",")
    expect cy.post_call(Server.desk.list(Query { filter })).status() == 413

    // JSON takes six bytes for a control character, and four for an emoji.
    note = each("\u{1}", "🧶").repeat(1_999) + "🧶"
    cy.send(withdrawing(cy, note, request: 1))
    expect cy.send(Server.requests.one(1)).history.last()?.note == note
  })
}
