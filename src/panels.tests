import test_tabs { css }
import server/scenarios { anonymous }
import ./main { play }
import ./people { checker, programmer }

pub fn sleeve(size: Str = "M") -> Details {
  Details { style: "Aran crew", name: "Sleeve", size, yarn: "Lambswool", outline: :sleeve }
}

test "only a programmer adds a panel, and a visitor sees none" with scenarios {
  play(() => {
    expect checker("cy").send(Server.panels.add(sleeve())) fails e
      and e.message == "Only a programmer can do that."
    expect anonymous().send(Server.panels.list(Query {})) fails e and e.kind is :signed_out
  })
}

test "a panel's name can't be taken twice, however it's typed" with scenarios {
  play(() => {
    pia = programmer("pia")
    _ = pia.send(Server.panels.add(sleeve()))
    expect pia.send(Server.panels.add(Details { ..sleeve(), style: " ARAN  crew" })) fails e
      and e.message == "There's already a panel called Aran crew · Sleeve · M."
  })
}

test "panels are listed by name, and can be searched" with scenarios, test_tabs {
  play(() => {
    (pia, tab) = (programmer("pia"), checker("cy").open_tab("/"))
    expect tab.is_visible("No panels have been added yet.")
    for size in ["XL", "M"] { _ = pia.send(Server.panels.add(sleeve(size))) }
    tab.reload()
    names = css("tbody td:first-child")
    expect tab.texts(names) == ["Aran crew · Sleeve · M", "Aran crew · Sleeve · XL"]
    tab.type("Search panels", "xl aran")
    expect scenarios.becomes_true(2s, () => tab.texts(names) == ["Aran crew · Sleeve · XL"])
  })
}
