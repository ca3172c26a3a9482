import test_tabs { css }
import server/scenarios { TestClient, anonymous, becomes_true, checkpoint, start }
import ./main { play }
import ./reset
import ./helpers/accounts {
  checker, id_of, invited, mailed_code, programmer, renaming, signed_in, taken,
}
import ./helpers/races { Lag, only_winner, race }

test "an admin invites a programmer, makes them a checker, and disables them"
    with scenarios, test_tabs {
  play(() => {
    (office, since) = (signed_in("admin").open_tab("/account"), checkpoint())
    office.click("People")
    office.type("Their name", "ann")
    office.type("Their email", "ann@example.com")
    office.type("Their role", "programmer")
    office.click("Invite")
    anonymous().send(Server.reset.set_password(mailed_code("ann", since), "a-password"))

    ann = signed_in("ann")
    expect ann.send(Server.account.me()).role is :programmer
    office.click("Make ann@example.com checker")
    expect ann.send(Server.account.me()).role is :checker
    office.click("Disable ann@example.com")
    expect ann.send(Server.account.me()) fails e and e.kind is :signed_out
  })
}

test "only an admin can list people, invite them, give a role or disable them" with scenarios {
  play(() => {
    ((ann, ann_id), (_, bo_id)) = (invited("ann", each(:checker, :programmer)), invited("bo"))
    expect ann.send(Server.people.list()) fails e and e.kind is :forbidden
    inviting = Server.people.invite("cy", "cy@example.com", :checker)
    expect ann.send(inviting) fails e and e.kind is :forbidden
    expect ann.send(Server.people.set_role(ann_id, :admin)) fails e and e.kind is :forbidden
    expect ann.send(Server.people.set_disabled(bo_id, true)) fails e and e.kind is :forbidden
  })
}

test "an admin can disable another, even the first, but not themselves" with scenarios {
  play(() => {
    ((ann, ann_id), first) = (invited("ann", :admin), signed_in("admin"))
    ann.send(Server.people.set_disabled(id_of(ann, "admin"), true))
    expect first.send(Server.people.list()) fails e and e.kind is :signed_out
    expect ann.send(Server.people.set_disabled(ann_id, true)) fails e and e.kind is :forbidden
  })
}

// ## Names

fn names_listed(admin: TestClient) -> List<Text> {
  admin.send(Server.people.list()).map(person => copy person.name).sorted()
}

test "nobody takes a colleague's name, even once they've left, but may respell their own"
    with scenarios {
  play(() => {
    ((_, cy_id), di, admin) = (invited("Cy"), checker("Di"), signed_in("admin"))
    for has_left in [false, true] {
      if has_left { admin.send(Server.people.set_disabled(cy_id, true)) }
      for name in ["Cy", "cy", "C y"] {
        expect di.send(renaming(di, name)) fails e and e.message == taken
      }
    }

    for name in ["DI", "Di B"] { expect di.send(renaming(di, name)) == name }
    expect names_listed(admin) == ["Admin", "Cy", "Di B"]
  })
}

test "an invitation needs a free name, and holds it until it's withdrawn" with scenarios {
  play(() => {
    (_, di, admin) = (programmer("Pia"), checker("Di"), signed_in("admin"))
    since = checkpoint()
    expect admin.send(Server.people.invite("pia", "new@example.com", :checker)) fails e
      and e.message == taken
    for sent in 1..=2 {
      admin.send(Server.people.invite("Eve", "eve@example.com", :checker))
      expect becomes_true(20s, () => since.outgoing_calls("MAIL eve@example.com").size == sent)
    }

    expect admin.send(Server.people.invite("Di", "eve@example.com", :checker)) fails e
      and e.message == taken
    expect since.outgoing_calls("MAIL new@example.com").is_empty()
    expect names_listed(admin) == ["Admin", "Di", "Eve", "Pia"]
    expect di.send(renaming(di, "Eve")) fails e and e.message == taken
    admin.send(Server.people.withdraw(id_of(admin, "eve")))
    expect di.send(renaming(di, "Eve")) == "Eve"
  })
}

test "an admin from the server's settings gets the first free name" with scenarios {
  play(() => {
    start(["ADMIN_EMAIL=second@example.com"])
    second = signed_in("second")
    expect names_listed(second) == ["Admin", "Admin 2"]

    second.send(Server.people.set_disabled(id_of(second, "admin"), true))
    second.send(Server.people.invite("admin3", "eve@example.com", :checker))
    start(["ADMIN_EMAIL=third@example.com"])
    expect signed_in("third").send(Server.account.me()).name == "Admin 4"

    _ = second.send(renaming(second, "Morag"))
    start(["ADMIN_EMAIL=fourth@example.com"])
    expect signed_in("fourth").send(Server.account.me()).name == "Admin 2"
  })
}

test "both forms say that a name is taken" with scenarios, test_tabs {
  play(() => {
    _ = checker("Cy")
    tab = signed_in("admin").open_tab("/account")
    tab.type("Your name", "cy")
    tab.click("Change name")
    expect tab.is_visible(taken) and tab.has_text(css(".shell > header"), "Admin")
    tab.visit("/people")
    tab.type("Their name", "CY")
    tab.type("Their email", "new@example.com")
    tab.click("Invite")
    expect tab.is_visible(taken) and tab.count(css(".list li")) == 2
  })
}

test "of two renames and an invitation that want one name at once, only one gets it" (
  lags: [Lag; 3],
) with scenarios {
  play(() => {
    (cy, di, admin) = (checker("Cy"), checker("Di"), signed_in("admin"))
    (renames, inviting) = (
      [renaming(cy, "Eve"), renaming(di, "EVE")],
      Server.people.invite("eve", "eve@example.com", :checker),
    )

    winner = only_winner(race(lags, i => match i {
      0 => cy.post_call(renames[0])
      1 => di.post_call(renames[1])
      else => admin.post_call(inviting)
    }))

    expect names_listed(admin) == match winner {
      0 => ["Admin", "Di", "Eve"]
      1 => ["Admin", "Cy", "EVE"]
      else => ["Admin", "Cy", "Di", "eve"]
    }
  })
}

test "the longest name can be saved, though its key is far longer" with scenarios {
  play(() => {
    (cy, di) = (checker("Cy"), checker("Di"))
    name = each("\u{fdfa}".repeat(100), "\u{0}".repeat(99) + "x")
    expect cy.send(renaming(cy, name)) == name
    start([])
    expect di.send(renaming(di, name)) fails e and e.message == taken
  })
}
