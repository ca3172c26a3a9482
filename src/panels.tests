import test_tabs { css }
import server/scenarios { TestClient, anonymous, kill, start }
import ./main { play }
import ./requests
import ./helpers/accounts { checker, programmer }
import ./helpers/page_calls { reporting, withdrawing }
import ./helpers/races { Lag, race }
import ./helpers/screens { type_count }
import ./helpers/sleeves { add_sleeve, edit_details, sleeve }

test "only a programmer adds a panel, and a visitor sees none" with scenarios {
  play(() => {
    expect add_sleeve(checker("cy")) fails e and e.message == "Only a programmer can do that."
    expect anonymous().send(Server.panels.list(Query {})) fails e and e.kind is :signed_out
  })
}

test "a panel's name can't be taken twice, however it's typed" with scenarios {
  play(() => {
    pia = programmer("pia")
    _ = add_sleeve(pia, Details { ..sleeve(), style: "Aran crew" })
    expect add_sleeve(pia, Details { ..sleeve(), style: " ARAN  crew" }) fails e
      and e.message == "There's already a panel called Aran crew · Sleeve · M."
  })
}

test "panels are listed by name, and can be searched" with scenarios, test_tabs {
  play(() => {
    (pia, tab) = (programmer("pia"), checker("cy").open_tab("/panels"))
    expect tab.is_visible("No panels have been added yet.")
    for size in ["XL", "M"] { _ = add_sleeve(pia, sleeve(size)) }
    tab.reload()
    names = css("tbody td:first-child")
    expect tab.texts(names) == ["Aran · Sleeve · M", "Aran · Sleeve · XL"]
    tab.type("Search panels", "xl aran")
    expect scenarios.becomes_true(2s, () => tab.texts(names) == ["Aran · Sleeve · XL"])
  })
}

test "a panel is renamed only by a programmer, and not to another's name" with scenarios {
  play(() => {
    pia = programmer("pia")
    (id, _) = (add_sleeve(pia), add_sleeve(pia, sleeve("L")))
    to_small = Server.panels.update(id, Edit.of(sleeve(), sleeve("S")))
    expect checker("cy").send(to_small) fails e and e.kind is :forbidden
    expect pia.send(Server.panels.update(id, Edit.of(sleeve(), sleeve("l")))) fails e
      and e.message == "There's already a panel called Aran · Sleeve · L."
    _ = pia.send(to_small)
    expect pia.send(Server.panels.one(id)).details.size == "S"
  })
}

test "a panel keeps its name through a change of yarn, which a late edit doesn't undo"
    with scenarios {
  play(() => {
    pia = programmer("pia")
    (id, cotton) = (add_sleeve(pia), Details { ..sleeve(), yarn: "Cotton" })
    _ = pia.send(Server.panels.update(id, Edit.of(sleeve(), cotton)))
    expect pia.send(Server.panels.update(id, Edit.of(sleeve(), sleeve("S")))) fails e
      and e.code == "changed_elsewhere"
    expect pia.send(Server.panels.one(id)).details == cotton
  })
}

test "a programmer adds a panel, once its counts fit the pattern" with scenarios, test_tabs {
  play(() => {
    tab = programmer("pia").open_tab("/panels")
    tab.click("Add a panel")
    for (label, text) in [("Style", "Guernsey"), ("Panel", "Back"), ("Size", "L")] {
      tab.type(label, text)
    }

    type_count(tab, "stitches", 150, 14, 2)
    type_count(tab, "rows", 240, 6, 30)
    misfit = "The pattern doesn't fit 150 stitches. Try 142 or 156."
    expect tab.texts(css(".fit")) == [misfit, "35 repeats of 6 + 30 edge rows"]
    tab.click("Add panel")
    expect tab.has_text(css(".form-error"), misfit)

    tab.type("Total stitches", "156")
    tab.click("Add panel")
    expect tab.texts(css("h1")) == ["Guernsey · Back · L"]
    expect tab.texts(css(".count p")) == [
      "156 stitches",
      "11 repeats of 14 + 2 edge stitches",
      "240 rows",
      "35 repeats of 6 + 30 edge rows",
    ]
    rows = css(".count:last-child .alternate")
    expect ["x1", "x2"].map(name => tab.attribute(rows, name) else "") == ["30", "240"]
    stitches = css(".count:first-child .alternate")
    expect ["x1", "x2", "stroke-dasharray"].map(name => tab.attribute(stitches, name) else "")
      == ["1", "155", "14"]
  })
}

test "another size starts with the same pattern, and a panel can be renamed"
    with scenarios, test_tabs {
  play(() => {
    pia = programmer("pia")
    tab = pia.open_tab("/panels/{add_sleeve(pia)}")
    tab.click("Add another size")
    expect ["Style", "Size", "Total rows", "Repeat, in rows"].map(it => tab.value(it))
      == ["Aran", "", "", "12"]
    for (label, text) in [("Size", "L"), ("Total stitches", "108"), ("Total rows", "224")] {
      tab.type(label, text)
    }

    tab.click("Add panel")
    tab.click("Edit details")
    tab.type("Size", "XL")
    tab.click("Save")
    tab.visit("/panels")
    expect tab.texts(css("tbody td:nth-child(-n+2)")) == [
      "Aran · Sleeve · M", "v1 100 stitches × 212 rows",
      "Aran · Sleeve · XL", "v1 108 stitches × 224 rows",
    ]
  })
}

// ## The record of changes

const no_yarn = Details { ..sleeve(), yarn: "" }

fn changes_listed(by: TestClient, id: Str) -> List<Text> {
  by.open_tab("/panels/{id}").texts(css(".changes .change"))
}

test "a panel's screen lists who changed its size and yarn, newest first"
    with scenarios, test_tabs {
  play(() => {
    (pia, cy) = (programmer("Pia"), checker("Cy"))
    id = add_sleeve(pia, no_yarn)
    _ = cy.send(reporting(id))
    edit_details(pia, id, Details { ..no_yarn, size: "XL" })
    edit_details(pia, id, Details { ..no_yarn, size: "XL", outline: :body })
    edit_details(pia, id, Details { ..no_yarn, size: "XL", outline: :body, yarn: "Merino" })
    listed: List<Text> = [
      "Pia changed the yarn from none to “Merino”",
      "Pia changed the size from “M” to “XL”",
    ]
    expect changes_listed(cy, id) == listed

    edit_details(pia, id, Details { ..no_yarn, outline: :body, yarn: "Merino" })
    for _ in 0..2 {
      expect changes_listed(cy, id) == ["Pia changed the size from “XL” to “M”"] + listed
      kill()
      start([])
    }
  })
}

// Returns the heading of a request's screen, and any other title that it gives.
fn titles(by: TestClient, number: Int) -> List<Text> {
  by.open_tab("/requests/{number}").texts(css("h1, .former-title"))
}

test "a request gives the title that it was reported under, while its panel has another"
    with scenarios, test_tabs {
  play(() => {
    (pia, cy) = (programmer("Pia"), checker("Cy"))
    id = add_sleeve(pia, no_yarn)
    _ = cy.send(reporting(id))
    cases: List<(Text, List<Text>)> = [
      ("XL", ["Request 1: Aran · Sleeve · XL", "This was reported as “Aran · Sleeve · M”."]),
      ("M", ["Request 1: Aran · Sleeve · M"]),
    ]

    for (size, expected) in cases {
      edit_details(pia, id, Details { ..no_yarn, size })
      edit_details(pia, id, Details { ..no_yarn, size, outline: :body, yarn: "Merino" })
      expect titles(cy, 1) == expected
      kill()
      start([])
      expect titles(cy, 1) == expected
    }
  })
}

test "one edit is one change, with its time, and a refused edit is none" with scenarios, test_tabs {
  play(() => {
    (pia, raj, cy) = (programmer("Pia"), programmer("Raj"), checker("Cy"))
    (id, other) = (add_sleeve(pia, no_yarn), add_sleeve(pia, sleeve("XS")))
    for (by, edit_made) in [
      (copy pia, Edit.of(no_yarn, sleeve("XS"))),
      (copy cy, Edit.of(no_yarn, sleeve("S"))),
      (copy pia, Edit.of(sleeve("L"), sleeve("S"))),
    ] {
      expect by.send(Server.panels.update(id, edit_made)) fails e and e.kind != :failed
    }

    edit_details(pia, id, no_yarn)
    tab = cy.open_tab("/panels/{id}")
    expect tab.is_visible("No change to its style, name, size or yarn has been recorded.")

    scenarios.move_clock(26h)
    edit_details(raj, id, Details { style: "ARAN", name: "Back", size: "L", yarn: "Silk" })
    tab.reload()
    expect tab.texts(css(".changes .change")) == [
      "Raj changed the style from “Aran” to “ARAN”, and the name from “Sleeve” to “Back”, and the size from “M” to “L”, and the yarn from none to “Silk”",
    ]
    expect tab.has_text(css(".changes small"), "Mar 2, 2027, 11:00")
    expect changes_listed(cy, other).is_empty()
  })
}

test "each request keeps its own title, through any changes before and after it" with scenarios {
  play(() => {
    (pia, cy) = (programmer("Pia"), checker("Cy"))
    id = add_sleeve(pia, no_yarn)
    var reported = List<Details>()
    for details in [
      copy no_yarn,
      Details { ..no_yarn, size: "XL" },
      Details { ..no_yarn, size: "XL", yarn: "Silk" },
      Details { ..no_yarn, name: "Back" },
      Details { ..no_yarn, style: "ARAN" },
      Details { ..no_yarn, yarn: "Silk" },
    ] {
      edit_details(pia, id, details)
      number = cy.send(reporting(id))
      cy.send(withdrawing(cy, "A new spec sheet", request: number))
      reported.push(details)
      for i, then in reported {
        expect cy.send(Server.requests.one(i + 1)).former_title
          == if then.title() == details.title() { none } else { some(:reported_as(then.title())) }
      }
    }
  })
}

test "two edits and a report that arrive at once leave an unbroken record" (lags: [Lag; 3])
    with scenarios {
  play(() => {
    (programmers, cy) = ([programmer("Pia"), programmer("Raj")], checker("Cy"))
    id = add_sleeve(programmers[0], no_yarn)
    edits = [Details { ..no_yarn, size: "XL" }, Details { ..no_yarn, size: "S" }]
    replies = race(lags, i => if i == 2 {
      cy.post_call(reporting(id))
    } else {
      programmers[i].post_call(Server.panels.update(id, Edit.of(no_yarn, edits[i])))
    })

    winner = if replies[0].status() == 200 { 0 } else { 1 }
    expect replies[winner].status() == 200 and replies[1 - winner].contains("changed_elsewhere")
    expect cy.send(Server.panels.changes(id)).map(it => (it.author, it.was, it.became))
      == [(["Pia", "Raj"][winner], no_yarn, edits[winner])]
    former = cy.send(Server.requests.one(1)).former_title
    expect former is none or former == :reported_as(no_yarn.title())
  })
}
