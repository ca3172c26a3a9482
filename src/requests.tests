// A request's screens, as checkers and programmers use them.
import test_tabs { BrowserTab, css }
import server/scenarios { wait }
import ./checking { Desk, desk_with_long_sleeve }
import ./main { play }
import ./panels { add_sleeve }
import ./people { checker, programmer }
import ./versions { revision }

fn type_size(tab: BrowserTab, kind: Str, width: Str, length: Str) {
  tab.type("{kind} width, cm", width)
  tab.type("{kind} length, cm", length)
}

test "a checker finds a panel and reports its sample" with scenarios, test_tabs {
  play(() => {
    pia = programmer("pia")
    _ = (add_sleeve(pia), add_sleeve(pia, "XL"))
    tab = checker("cy").open_tab("/report")
    tab.type("Find a panel", "xl")
    wait(1s)
    tab.press("enter")
    type_size(tab, "Measured", "38", "53.25")
    type_size(tab, "Intended", "40", "49")
    tab.click("Send to the programmers")
    expect tab.count(css(".field-error")) == 1

    tab.type("Measured length, cm", "530")
    expect tab.is_visible("That's more than a quarter out. Check the figures.")
    tab.type("Measured length, cm", "53")
    tab.type("Note for the programmer", "Washed once")
    tab.set_network(:lost_reply(1))
    tab.click("Send to the programmers")
    wait(45s)
    expect tab.texts(css("h1")) == ["Request 1: Aran crew · Sleeve · XL"]
    expect tab.texts(css(".readings dd"))
      == ["2.0 cm narrow", "Outside ±1.0 cm", "4.0 cm long", "Outside ±1.0 cm"]
    expect tab.texts(css("ol p")) == [
      "cy reported a sample of version 1",
      "2.0 cm narrow and 4.0 cm long: 38.0 × 53.0 cm against 40.0 × 49.0 cm",
      "Washed once",
    ]
  })
}

test "a report has to say which version was knitted, if there's a choice"
    with scenarios, test_tabs {
  play(() => {
    Desk { pia, cy, panel_id } = desk_with_long_sleeve()
    _ = pia.send(revision(panel_id, 1, 200))
    tab = cy.open_tab("/panels/{panel_id}")
    expect tab.texts(css(".list li")) == ["Request 1 4.0 cm long, from version 1 To correct"]
    tab.visit("/panels/{panel_id}/report")
    expect tab.value("Version that was knitted") == ""
      and tab.value("Intended length, cm") == "49.0"
    expect tab.has_text(css(".alert"), "Request 1 is already open for this panel.")
  })
}

test "a checker changes the figures, and the drawing follows them to scale"
    with scenarios, test_tabs {
  play(() => {
    Desk { pia, cy, .. } = desk_with_long_sleeve()
    expect not pia.open_tab("/requests/1").is_visible("Change the figures")
    tab = cy.open_tab("/requests/1")
    tab.click("Change the figures")
    type_size(tab, "Measured", "40.5", "60")
    tab.click("Save the new figures")
    expect tab.texts(css(".readings dd"))
      == ["0.5 cm wide", "Within ±1.0 cm", "11.0 cm long", "Outside ±1.0 cm"]
    expect tab.texts(css("figcaption span"))
      == ["Measured 40.5 × 60.0 cm", "Intended 40.0 × 49.0 cm"]

    // 60 cm fills the box's 240 units, so there are 4 to a centimeter. These are each sleeve's
    // widest and highest corners, from a center of 120 and a hem at 240.
    corners =
      ["measured", "intended"].map(name => tab.attribute(css("polygon.{name}"), "points") else "")
    expect corners[0].contains("201.0,57.6") and corners[0].contains("139.4,0.0")
    expect corners[1].contains("200.0,91.0") and corners[1].contains("139.2,44.0")
  })
}
