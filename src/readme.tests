// The example in README.md, step by step. If either changes, change the other.
import test_tabs { css, open_tab }
import server/scenarios
import ./main { play }
import ./helpers/screens { sign_in_by_form, type_count, type_size }

test "an admin takes a long sleeve from a new desk to a closed request" with scenarios, test_tabs {
  play(() => {
    tab = open_tab("/")
    sign_in_by_form(tab, "admin", "a-password")
    tab.click("Add a panel")
    for (label, text) in [("Style", "Aran"), ("Panel", "Sleeve"), ("Size", "M")] {
      tab.type(label, text)
    }

    type_count(tab, "stitches", 100, 8, 4)
    type_count(tab, "rows", 212, 12, 20)
    tab.click("Add panel")
    expect tab.texts(css("h1")) == ["Aran · Sleeve · M"] and tab.is_visible("Version 1 is current")

    tab.click("Report a sample")
    expect tab.value("Version that was knitted") == "1" and tab.value("Tolerance, ± cm") == "1.0"
    type_size(tab, "Measured", "40.0", "53.0")
    type_size(tab, "Intended", "40.0", "49.0")
    tab.click("Send to the programmers")

    expect tab.texts(css(".width .total strong")) == ["100"]
    expect tab.texts(css(".length .sum")) == ["212 rows × 49.0 ÷ 53.0 = 196.0"]
    expect tab.texts(css(".length :is(.kind, .total strong, .outcome)")) == [
      "Nearest below",
      "188",
      "47.0 cm · 2.0 cm too short (outside tolerance)",
      "Nearest above Suggested",
      "200",
      "50.0 cm · 1.0 cm too long",
      "No change",
      "212",
      "53.0 cm · 4.0 cm too long (outside tolerance)",
    ]
    tab.click("Issue version 2: 100 × 200")

    expect tab.is_visible("Knit version 2") and tab.is_visible("How did it come out?")
    tab.type("Version that was knitted", "2")
    type_size(tab, "Measured", "40.0", "49.8")
    tab.click("Close the request")
    expect tab.is_visible("Version 2 was knitted and passed.")
  })
}
