import test_tabs
import server/scenarios
import ./desk
import ./main { play }
import ./helpers/desks { Desk, desk_with_closed_request, desk_with_long_sleeve }
import ./helpers/forced_states { with_reopening_past_grading }
import ./helpers/page_calls { grading_both, reopening, reporting, revising, withdrawing }
import ./helpers/screens { graded_since, target_shown }
import ./helpers/sleeves { sample_of }

test "a report starts from the intended size of the panel's latest request"
    with scenarios, test_tabs {
  play(() => {
    Desk { cy, medium, .. } = desk_with_long_sleeve()
    cy.send(withdrawing(cy, "A new spec sheet"))
    longer = sample_of(1, intended: Dimensions { width: 41.0, length: 51.0 }, tolerance: 0.5)
    _ = cy.send(reporting(medium, longer))
    tab = cy.open_tab("/panels/{medium}/report")
    expect target_shown(tab) == ["41.0", "51.0", "0.5"]
  })
}

// Gives what the S's next report starts with, having checked that a grading starts with that size.
fn small_target(desk: Desk) -> Text? {
  target = desk.cy.send(Server.desk.target_of(desk.small))
  expect desk.sheet().sizes[0].intended == target?.intended
  target.map(it => "{it.intended.width} × {it.intended.length} ± {it.tolerance}")
}

test "a panel's intended size is the latest, from a request or from a graded version"
    with scenarios {
  play(() => {
    desk = desk_with_closed_request(tolerance: 2.0)
    (requested, from_grading) = ("40.0 × 49.0 ± 1.0", "37.0 × 46.5 ± 2.0")
    expect small_target(desk) is none
    desk.pass(desk.report(desk.small))
    desk.withdraw(desk.report(desk.small))
    _ = desk.raj.send(revising(desk.small, 1, 212))
    expect small_target(desk) == requested
    _ = desk.pia.send(grading_both(desk.sheet()))
    expect small_target(desk) == from_grading
    _ = desk.raj.send(revising(desk.small, 3, 176))
    expect small_target(desk) == from_grading

    expect desk.di.send(reopening(desk.di, 4, 44.0, width: 37.0, request: 2)) fails e
      and e.message == graded_since
    expect small_target(desk) == from_grading
    desk.withdraw(desk.report(desk.small))
    expect small_target(desk) == requested
  })
}

test "a request that an earlier release reopened past a grading gives the intended size" {
  target = latest(with_reopening_past_grading(), backend.fake_user("ann"), "sleeve")
  expect target?.intended == Dimensions { width: 40.0, length: 49.0 }
}
