import test_tabs { css }
import server/scenarios { wait }
import ./main { play }
import ./panels
import ./helpers/accounts { checker, programmer }
import ./helpers/page_calls { revising }
import ./helpers/races { Lag, only_winner, race }
import ./helpers/sleeves { add_sleeve, row_counts }

test "a revision becomes the current version, and the old one is kept" with scenarios {
  play(() => {
    pia = programmer("pia")
    id = add_sleeve(pia)
    expect programmer("raj").send(revising(id, 1, 200)) == 2
    panel = pia.send(Server.panels.one(id))
    expect panel.current.number == 2
    expect panel.versions.map(it => "{it.number} {it.author} {it.program.rows.total}")
      == ["2 raj 200", "1 pia 212"]
  })
}

test "a revision has to fit the pattern, change something and say why" with scenarios {
  play(() => {
    pia = programmer("pia")
    id = add_sleeve(pia)
    expect pia.send(revising(id, 1, 196)) fails e
      and e.message == "The pattern doesn't fit 196 rows. Try 188 or 200."
    expect pia.send(revising(id, 1, 20)) fails e
      and e.message == "The pattern doesn't fit 20 rows. Try 32."
    expect pia.send(revising(id, 1, 212)) fails e
      and e.message == "Those are the same counts as version 1."
    expect pia.send(revising(id, 1, 212, stitches: 108, note: " ")) fails e
      and e.message == "Say why it's changing."
    expect pia.send(revising(id, 2, 200)) fails e and e.message == "That panel has no version 2."
    expect checker("cy").send(revising(id, 1, 200)) fails e and e.kind is :forbidden
  })
}

test "a programmer who started from an old version is told who got there first" with scenarios {
  play(() => {
    (pia, raj) = (programmer("pia"), programmer("raj"))
    id = add_sleeve(pia)
    _ = pia.send(revising(id, 1, 200))
    expect raj.send(revising(id, 1, 188)) fails e
      and e.message == "pia has issued version 2, so version 1 is out of date."
  })
}

test "three programmers revise one version at once, and only one succeeds" (lags: [Lag; 3])
    with scenarios {
  play(() => {
    programmers = ["pia", "raj", "sam"].map(name => programmer(name))
    id = add_sleeve(programmers[0])
    winner = only_winner(race(lags, i => programmers[i].post_call(revising(id, 1, 176 + 12 * i))))
    expect row_counts(programmers[0], id) == [176 + 12 * winner, 212]
  })
}

test "a form that's out of date is refused, and offers the colleague's version"
    with scenarios, test_tabs {
  play(() => {
    (pia, raj) = (programmer("pia"), programmer("raj"))
    id = add_sleeve(pia)
    tab = raj.open_tab("/panels/{id}")
    tab.click("Revise by hand")
    tab.type("Total stitches", "108")
    tab.type("Why it's changing", "Roomier")
    _ = pia.send(revising(id, 1, 200))
    wait(15s)
    tab.click("Issue version 2")
    expect tab.is_visible("pia has issued version 2, so version 1 is out of date.")

    tab.click("Start from that one")
    expect tab.value("Total rows") == "200"
    tab.type("Total stitches", "108")
    tab.type("Why it's changing", "Roomier")
    tab.click("Issue version 3")
    expect tab.is_visible("Version 3 is current")
    expect tab.texts(css("td b")) == ["v3", "108", "200", "v2", "100", "200", "v1", "100", "212"]
    expect tab.texts(css("td .badge")) == ["+8", "−12"]
    expect tab.texts(css("td .note")) == ["Roomier", "A new spec sheet"]
    expect not checker("cy").open_tab("/panels/{id}").is_visible("Revise by hand")
  })
}

test "a ticket has its own version's counts, and says if that's an old one"
    with scenarios, test_tabs {
  play(() => {
    pia = programmer("pia")
    id = add_sleeve(pia)
    _ = pia.send(revising(id, 1, 200))
    tab = checker("cy").open_tab("/panels/{id}")
    tab.click("Knitting ticket")
    expect tab.texts(css(".ticket strong")) == ["v2", "100", "200"]
      and tab.count(css(".alert")) == 0
    tab.back()
    tab.click("v1")
    expect tab.texts(css(".ticket strong")) == ["v1", "100", "212"]
    expect tab.is_visible("This is an old version. The current one is 2.")
  })
}
