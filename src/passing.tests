// Passing a sample that's right first time. The numbered cases are that ticket's.
import calls { ExportCall }
import server/scenarios { TestClient, kill, start }
import ../share/samples { Dimensions, Measurement, Sample, Span, Tolerance }
import ./account { signed_in }
import ./checking { as_seen, closing, reopening, reporting }
import ./correcting { row_counts }
import ./desk
import ./grading { add_size, aran, counts, for_small, grading }
import ./main { play }
import ./people { checker, programmer }
import ./requests
import ./versions { revision }

// Pia is a programmer, and Cy and Di are checkers. The rest are the panels' ids.
data Unsampled { pia: TestClient, cy: TestClient, di: TestClient, small: Text, medium: Text }

fn two_sizes() -> Unsampled {
  pia = programmer("pia")
  Unsampled {
    small: add_size(pia, aran("S"), counts(92, 200)),
    medium: add_size(pia, aran("M"), counts(100, 212)),
    pia,
    cy: checker("cy"),
    di: checker("di"),
  }
}

// The M is meant to be 40 by 53 cm.
fn medium_at(width: Span, length: Span, tolerance: Tolerance = 1.0) -> Sample {
  Sample {
    version: 1,
    measured: Dimensions { width, length },
    intended: Dimensions { width: 40.0, length: 53.0 },
    tolerance,
  }
}

const spot_on = medium_at(40.0, 53.0)

fn passing(panel_id: Str, sample: Sample = spot_on, note: Str = "") -> ExportCall<Int> {
  Server.checking.pass(panel_id, sample, note)
}

fn after_case_1() -> Unsampled {
  desk = two_sizes()
  _ = desk.cy.send(passing(desk.medium))
  desk
}

// Gives a line such as "cy pass" for each step.
fn steps_of(by: TestClient, number: Int) -> List<Text> {
  by.send(Server.requests.one(number)).history.map(it => "{it.author} {it.step.name}")
}

test "case 1: a pass is a closed request with one step, and lasts through a restart"
    with scenarios {
  play(() => {
    Unsampled { cy, medium, .. } = two_sizes()
    expect cy.send(reporting(medium, spot_on)) fails e
      and e.message == "That's exactly the intended size, so there's nothing to correct."
    expect cy.send(passing(medium)) == 1
    if each(false, true) {
      kill()
      start([])
    }

    request = cy.send(Server.requests.one(1))
    expect request.status is :closed and request.sample == spot_on
    expect steps_of(cy, 1) == ["cy pass"] and request.allowed == [:reopen]
    trays = cy.send(Server.desk.trays())
    expect trays.closed.map(row => row.number) == [1]
    expect trays.to_correct.is_empty() and trays.to_knit.is_empty()
    expect row_counts(cy, medium) == [212]
    expect cy.send(Server.desk.target_of(medium))?.intended == spot_on.intended
  })
}

test "case 2: a sample that's outside tolerance isn't passed, even with a reason" with scenarios {
  play(() => {
    Unsampled { cy, medium, .. } = two_sizes()
    for sample in [
      medium_at(41.1, 53.0),
      medium_at(40.0, 51.9),
      medium_at(40.0, 53.1, tolerance: 0.0),
    ] {
      expect cy.send(passing(medium, sample, "The buyer agreed")) fails e
        and e.message == "It's outside tolerance, so it has to go to the programmers."
    }

    expect cy.send(Server.desk.of_panel(medium)).is_empty()
    expect cy.send(passing(medium, medium_at(41.0, 52.0))) == 1
    expect cy.send(passing(medium, medium_at(40.0, 53.0, tolerance: 0.0))) == 2
  })
}

test "case 3: a pass waits for an open request, and is a checker's or an admin's" with scenarios {
  play(() => {
    Unsampled { pia, cy, di, medium, .. } = two_sizes()
    expect cy.send(reporting(medium, medium_at(40.0, 53.5))) == 1
    expect cy.send(Server.desk.trays()).to_correct.map(row => row.number) == [1]
    expect cy.send(closing(cy, 1, 53.5)) fails e
      and e.message == "cy has sent this request to the programmers, who haven't answered yet."
    expect di.send(passing(medium)) fails e
      and e.message == "Request 1 is already open for this panel."

    cy.send(Server.checking.withdraw(as_seen(cy), "It was fine"))
    expect pia.send(passing(medium)) fails e and e.message == "Only a sample checker can do that."
    expect signed_in("admin").send(passing(medium)) == 2
    expect steps_of(cy, 2) == ["Admin pass"]
  })
}

test "case 6: a second pass is its panel's latest, in place of the first" with scenarios {
  play(() => {
    Unsampled { pia, di, medium, .. } = after_case_1()
    expect di.send(passing(medium, medium_at(40.0, 53.4))) == 2
    expect di.send(reopening(di, 1, 56.0)) fails e
      and e.message == "Request 2 came later for this panel, so this one can't be reopened."
    first = pia.send(Server.grading.sheet(1))
    expect pia.send(grading(first, [for_small(first)])) fails e
      and e.message == "Request 2 came later for this panel, so this one can't be graded from."

    second = pia.send(Server.grading.sheet(2))
    expect pia.send(grading(second, [for_small(second)])) == 1
    knitted = Measurement { version: 1, measured: Dimensions { width: 40.0, length: 56.0 } }
    di.send(Server.checking.reopen(as_seen(di, 2), knitted, ""))
    expect steps_of(di, 2) == ["di pass", "di reopen"]
  })
}

test "only a panel's current version is passed" with scenarios {
  play(() => {
    Unsampled { pia, cy, medium, .. } = two_sizes()
    second = Sample { ..spot_on, version: 2 }
    expect cy.send(passing("no-such-panel")) fails e and e.kind is :not_found
    expect cy.send(passing(medium, second)) fails e and e.message == "That panel has no version 2."
    _ = pia.send(revision(medium, 1, 200))
    expect cy.send(passing(medium)) fails e
      and e.message == "pia has issued version 2, so version 1 is out of date."
    expect cy.send(passing(medium, second)) == 1
  })
}
