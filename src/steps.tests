// Nobody decides on a request that has changed since they saw it. In each of these it's still the
// step's turn, so only the comparison with what was seen can refuse it.
import test_tabs { BrowserTab, css }
import server/scenarios { TestClient, wait }
import ../share/samples { Span }
import ./main { play }
import ./requests
import ./helpers/desks { Desk, desk_with_long_sleeve }
import ./helpers/page_calls {
  closing, issuing, remeasuring, reopening, revising, sending_back, withdrawing,
}
import ./helpers/sleeves { sample_of, steps_of }

fn measure_again(by: TestClient, sample: Sample = sample_of(1, 51.0)) {
  by.send(remeasuring(by, sample))
}

test "a request isn't withdrawn by someone who hasn't seen its correction" with scenarios {
  play(() => {
    Desk { pia, cy, .. } = desk_with_long_sleeve()
    late = withdrawing(cy, "Nobody is answering")
    _ = pia.send(issuing(pia, 200))
    expect cy.send(late) fails e and e.code == "changed_elsewhere"
    cy.send(withdrawing(cy, "The style was dropped"))
    expect steps_of(cy) == ["cy report", "pia issue", "cy withdraw"]
  })
}

test "a request isn't reopened by someone who hasn't seen it closed" with scenarios {
  play(() => {
    Desk { pia, cy, .. } = desk_with_long_sleeve()
    _ = pia.send(issuing(pia, 200))
    late = reopening(cy, 2, 52.0)
    cy.send(closing(cy, 2, 49.0))
    expect cy.send(late) fails e and e.code == "changed_elsewhere"
    cy.send(reopening(cy, 2, 52.0))
    expect steps_of(cy) == ["cy report", "pia issue", "cy close", "cy reopen"]
  })
}

test "a request isn't sent back by someone who hasn't seen its new figures or its new version"
    with scenarios {
  play(() => {
    Desk { pia, cy, medium, .. } = desk_with_long_sleeve()
    late = sending_back(pia, "The tension was off")
    if each(true, false) { measure_again(cy) } else { _ = pia.send(revising(medium, 1, 200)) }
    expect pia.send(late) fails e and e.code == "changed_elsewhere"
    pia.send(sending_back(pia, "The tension was off"))
    expect steps_of(cy).count(step => step.ends_with("send_back")) == 1
  })
}

// ## On the page
// A screen follows other people's changes, so it could send what it has only just been given.

test "a change stops the first press in a dialog that was already open" with scenarios, test_tabs {
  play(() => {
    Desk { pia, cy, .. } = desk_with_long_sleeve()
    (person, opener, question, accept, step) = each(
      (copy cy, "Withdraw", "Why isn't it needed?", "Withdraw it for good", "cy withdraw"),
      (
        copy pia,
        "Send version 1 to be knitted",
        "Why is there no correction?",
        "Send to the checkers",
        "pia send_back",
      ),
    )

    tab = person.open_tab("/requests/1")
    tab.click(opener)
    tab.type(question, "It was the yarn")
    measure_again(cy)
    wait(15s)
    tab.click(accept)
    expect tab.has_text(css("body"), "changed since")
      and steps_of(cy) == ["cy report", "cy remeasure"]
    tab.click(accept)
    expect steps_of(cy) == ["cy report", "cy remeasure", step]
  })
}

test "a withdrawal from a screen that's older than the correction leaves it to be knitted"
    with scenarios, test_tabs {
  play(() => {
    Desk { pia, cy, .. } = desk_with_long_sleeve()
    tab = cy.open_tab("/requests/1")
    tab.click("Withdraw")
    tab.type("Why isn't it needed?", "Nobody is answering")
    tab.set_network(:late_request(2s))
    tab.click("Withdraw it for good")
    _ = pia.send(issuing(pia, 200))
    wait(10s)
    expect tab.has_text(css("body"), "changed")
    expect cy.send(Server.requests.one(1)).status is :to_knit
  })
}

test "a new version stops the first press of a checker who was entering a result"
    with scenarios, test_tabs {
  play(() => {
    Desk { pia, cy, medium, .. } = desk_with_long_sleeve()
    _ = pia.send(issuing(pia, 200))
    tab = cy.open_tab("/requests/1")
    tab.type("Version that was knitted", "2")
    tab.type("Measured width, cm", "40")
    tab.type("Measured length, cm", "52")
    _ = pia.send(revising(medium, 2, 188))
    wait(15s)
    tab.click("Reopen the request")
    expect tab.has_text(css("body"), "changed since") and steps_of(cy) == ["cy report", "pia issue"]
    tab.click("Reopen the request")
    expect steps_of(cy) == ["cy report", "pia issue", "cy reopen"]
  })
}

// A change only stops one press in some forms, so this presses twice.
fn insist_on_saving(tab: BrowserTab) {
  tab.type("Version that was knitted", "1")
  for _ in 0..2 {
    if tab.is_visible("Save the new figures") { tab.press_in("Measured width, cm", "enter") }
  }
}

test "figures that were typed for one sample aren't saved on the next" with scenarios, test_tabs {
  play(() => {
    Desk { pia, cy, di, .. } = desk_with_long_sleeve()
    tab = cy.open_tab("/requests/1/measure")
    tab.type("Measured width, cm", "36")

    // The next sample is of a new version, or else it happens to measure just what the first did.
    next = each(sample_of(2, 46.0), sample_of(1))
    if next.version == 2 {
      _ = pia.send(issuing(pia, 188))
    } else {
      pia.send(sending_back(pia, "The tension was off"))
    }

    di.send(reopening(di, next.version, next.measured.length))
    wait(15s)
    insist_on_saving(tab)
    expect cy.send(Server.requests.one(1)).sample == next
  })
}

test "a form that's out of date keeps its typing, and leads to one for the new figures"
    with scenarios, test_tabs {
  play(() => {
    Desk { pia, cy, medium, .. } = desk_with_long_sleeve()
    tab = cy.open_tab("/requests/1/measure")
    tab.type("Measured width, cm", "36")
    length = each(Span(51.0), Span(53.0))
    if length == 51.0 { measure_again(cy) } else { _ = pia.send(revising(medium, 1, 200)) }
    wait(15s)
    expect tab.is_disabled("Save the new figures") and tab.value("Measured width, cm") == "36"
    tab.click("See what's new")
    tab.click("Change the figures")
    expect tab.value("Measured length, cm") == "{length}"
    tab.type("Version that was knitted", "1")
    tab.type("Measured width, cm", "37")
    tab.click("Save the new figures")
    expect cy.send(Server.requests.one(1)).sample == sample_of(1, length, width: 37.0)
  })
}

// What the rest of the desk may do to a request that's waiting for the programmers.
type Deed = comment | other_length | other_version | same_figures_again | next_round

fn do_meanwhile(desk: Desk, deed: Deed) {
  request = desk.di.send(Server.requests.one(1))
  (sample, current) = (request.sample, request.standing.current)
  length = if sample.measured.length == 53.0 { Span(52.0) } else { Span(53.0) }
  if deed is :other_version | :next_round {
    _ = desk.pia.send(revising(desk.medium, current, 212 + 12 * current))
  }

  if deed is :same_figures_again | :next_round {
    desk.pia.send(sending_back(desk.pia, "Knit it again"))
  }

  match deed {
    :comment => desk.di.send(Server.requests.comment(1, "Was it washed?"))
    :other_length => measure_again(desk.di, sample: sample_of(sample.version, length))
    :other_version => measure_again(desk.di, sample: sample_of(current + 1, length))
    :same_figures_again => desk.di.send(reopening(desk.di, sample.version, sample.measured.length))
    :next_round => desk.di.send(reopening(desk.di, current + 1, length))
  }
}

test "new figures are saved just when the request has taken no step since their form was opened"
    with scenarios, test_tabs {
  play(() => {
    desk = desk_with_long_sleeve()
    tab = desk.cy.open_tab("/requests/1/measure")
    tab.type("Measured width, cm", "36")
    deeds = [each(Deed.all), each(Deed.all)]
    for deed in deeds { do_meanwhile(desk, deed) }
    latest = desk.di.send(Server.requests.one(1)).sample
    if each(true, false) { wait(15s) }  // for the screen to hear of them
    insist_on_saving(tab)
    is_untouched = deeds.all(it => it is :comment)
    expect desk.di.send(Server.requests.one(1)).sample
      == if is_untouched { sample_of(1, width: 36.0) } else { latest }
  })
}
