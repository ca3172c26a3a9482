// These tests break each rule on purpose. The mutations never do, so nothing else would notice if a
// rule were weakened or removed. They're in the order of `State.rules`, under each rule's name
// there. A change that breaks several rules is reported under the first.
import ../share/counts { Count, Pattern }
import ./helpers/forced_states {
  after_steps, entry_for, force_comment, force_correction, force_details, force_grade,
  force_own_grade, force_step, force_version, passed_basis, version_with, with_long_request,
  with_namesakes, with_passed_sample, with_reopening_past_grading, with_two_versions,
}
import ./helpers/sleeves { sample_of, sleeve }

// Only this module can build a State, so helpers/forced_states.tests starts from this one.
pub fn empty_state() -> State { State {} }

// Returns the name of the rule that this edit breaks, or "" if it's allowed. It's made by Ann.
fn broken_rule(before: State, role: Role, make_edit: fn(edit State)) -> Text {
  broken_by("ann", before, role, make_edit)
}

fn broken_by(caller: Str, before: State, role: Role, make_edit: fn(edit State)) -> Text {
  var after = copy before, tx = saved_state.fake_tx(caller, Moment.epoch(), role.rank())
  make_edit(edit after)
  saved_state.run_rules(before, after, edit tx)
  if tx.broken_rule is some(broken) { "{broken.text()}" } else { "" }
}

// ## Names

// ### kept_own_names

test "only an admin sets someone else's name" {
  expect broken_rule(State {}, :checker, db => db.names.put("ann", "Ann")) == ""
  expect broken_rule(State {}, :admin, db => db.names.put("bo", "Bo")) == ""
  expect broken_rule(State {}, :programmer, db => db.names.put("bo", "Bo"))
    == "only an admin sets someone else's name"
}

// ### kept_names_apart

const namesake = "nobody is given a name that someone else has"

test "nobody is given a name that someone else has, however it's spelled" {
  var before = State {}
  before.names.put("ann", "Ann")
  before.names.put("cy", "Cy")
  id = each("ann", "newcomer")
  for name in ["Cy", "CY", " c\u{a0}y", "Cy\u{200b}"] {
    expect broken_rule(before, :admin, db => db.names.put(id, name)) == namesake
  }

  // The last has a Cyrillic letter, which only looks like a C.
  for name in ["Cy B", "Cyd", "\u{421}y"] {
    expect broken_rule(before, :admin, db => db.names.put(id, name)) == ""
  }

  expect broken_rule(before, :admin, db => {
    db.names.put(id, "Eve")
    db.names.put("cy", "eve")
  }) == namesake
}

test "namesakes from an earlier release can respell their name or leave it, but not be joined" {
  for (id, name, broken) in [
    ("ann", "CY", ""),
    ("ann", "Ann", ""),
    ("di", "Di B", ""),
    ("ann", "Di", namesake),
    ("di", "Cy", namesake),
  ] {
    expect broken_rule(with_namesakes(), :admin, db => db.names.put(id, name)) == broken
  }
}

// ### kept_names_legible

const illegible = "a new name isn't blank, and no new name or yarn has a right-to-left override"

test "a new name can be read, though one that an earlier release saved may stay" {
  name = each("\u{fffc}", "\u{2800} \u{1}", "\u{202e}yc")
  expect broken_rule(State {}, :admin, db => db.names.put("bo", name)) == illegible
  var before = State {}
  before.names.put("bo", name)
  for (new_name, broken) in [(Text(name), ""), ("Bo", ""), ("{name}\u{200e}", illegible)] {
    expect broken_rule(before, :admin, db => db.names.put("bo", new_name)) == broken
  }
}

test "a panel's new details can be read, though one that an earlier release saved may stay" {
  text = each("\u{fffc}", "\u{202e}LX")
  for (details, broken) in [
    (Details { ..sleeve(), style: text }, illegible),
    (Details { ..sleeve(), name: text }, illegible),
    (sleeve(text), illegible),
    (Details { ..sleeve(), yarn: text }, if text == "\u{fffc}" { "" } else { illegible }),
  ] {
    var saved = with_two_versions()
    expect broken_rule(saved, :admin, db => force_details(edit db, "sleeve", details)) == broken
    expect broken_rule(State {}, :admin, db => {
      db.panels.put("other", Panel { details, current: 1 })
      db.versions.put(("other", 1), version_with(212, :first))
    }) == broken

    force_details(edit saved, "sleeve", details)
    for edited in [Details { ..details, style: "Guernsey" }, Details { ..details, size: "L" }] {
      expect broken_rule(saved, :admin, db => force_details(edit db, "sleeve", edited)) == ""
    }
  }
}

// ## Panels

// ### kept_programmers_job

test "only a programmer changes a panel or issues a version" {
  (before, rule) = (with_two_versions(), "only a programmer changes a panel or issues a version")
  expect broken_rule(before, :programmer, db => force_details(edit db, "sleeve", sleeve("L"))) == ""
  expect broken_rule(before, :checker, db => force_details(edit db, "sleeve", sleeve("L"))) == rule
  expect broken_rule(before, :programmer, db => force_version(edit db, 3, version_with(188))) == ""
  expect broken_rule(before, :checker, db => force_version(edit db, 3, version_with(188))) == rule
}

test "a checker can't add a version, even if they leave its panel alone" {
  expect broken_rule(
    with_two_versions(),
    :checker,
    db => db.versions.put(("sleeve", 3), version_with(188)),
  ) == "only a programmer changes a panel or issues a version"
}

// ### kept_changes_on_record

const off_record =
  "a change to a panel's style, name, size or yarn is on record, which is never rewritten"

test "a change to a panel's style, name, size or yarn is recorded, and no other is" {
  for (details, is_recorded) in [
    (Details { ..sleeve(), style: "ARAN" }, true),
    (Details { ..sleeve(), name: "Back" }, true),
    (sleeve("XL"), true),
    (Details { ..sleeve(), yarn: "" }, true),
    (Details { ..sleeve(), outline: :body }, false),
    (sleeve(), false),
  ] {
    (before, panel) = (with_two_versions(), Panel { details, current: 2 })
    expect broken_rule(before, :admin, db => db.panels.put("sleeve", panel))
      == if is_recorded { off_record } else { "" }
    expect broken_rule(before, :admin, db => force_details(edit db, "sleeve", details))
      == if is_recorded { "" } else { off_record }
  }
}

test "a recorded change is its panel's next, and says truly who did what, and when" {
  before = with_two_versions()
  change = Change { was: sleeve(), became: sleeve("L"), author_id: "ann", at: Moment.epoch() }
  for (number, saved, broken) in [
    (1, copy change, ""),
    (2, copy change, off_record),
    (1, Change { ..change, was: sleeve("S") }, off_record),
    (1, Change { ..change, became: sleeve("S") }, off_record),
    (1, Change { ..change, author_id: "bo" }, off_record),
    (1, Change { ..change, at: Moment.epoch() + 1s }, off_record),
  ] {
    expect broken_rule(before, :admin, db => {
      force_details(edit db, "sleeve", sleeve("L"))
      db.changes.put(("sleeve", number), saved)
    }) == broken
  }

  expect broken_rule(before, :admin, db => db.changes.put(("sleeve", 1), change)) == off_record
}

test "not even its author edits or removes a recorded change" {
  var before = with_two_versions()
  force_details(edit before, "sleeve", sleeve("L"))
  expect broken_rule(before, :admin, db => db.changes.remove(("sleeve", 1))) == off_record
  expect broken_rule(before, :admin, db => {
    db.changes.remove(("sleeve", 1))
    force_details(edit db, "sleeve", sleeve("XL"))
  }) == off_record
}

// ### takes_free_names

const name_taken = "a panel isn't given another's name"

test "a panel isn't added or renamed with another's name, whatever its capitals or spacing" {
  var with_other = with_two_versions()
  with_other.panels.put("other", Panel { details: sleeve("XS"), current: 1 })
  for (details, is_taken) in [
    (Details { ..sleeve(), style: " AR \u{a0}an" }, true),
    (Details { ..sleeve(), name: "sleeve " }, true),
    (Details { ..sleeve(" m"), yarn: "Cotton" }, true),
    (Details { ..sleeve(), style: "Aran vee" }, false),
    (Details { ..sleeve(), name: "Back" }, false),
    (sleeve("L"), false),
  ] {
    (panel, broken) = (Panel { details, current: 1 }, if is_taken { name_taken } else { "" })
    expect broken_rule(with_other, :admin, db => force_details(edit db, "other", details)) == broken
    expect broken_rule(with_two_versions(), :admin, db => {
      db.panels.put("other", panel)
      db.versions.put(("other", 1), version_with(212, :first))
    }) == broken
  }
}

test "twins that an earlier release let in can still be revised, and renamed apart" {
  var before = with_two_versions()
  before.panels.put("twin", Panel { details: sleeve("M\u{200b}"), current: 1 })
  expect broken_rule(before, :admin, db => force_version(edit db, 3, version_with(188))) == ""
  for (size, broken) in [("L", ""), ("M", name_taken)] {
    expect broken_rule(before, :admin, db => force_details(edit db, "twin", sleeve(size))) == broken
  }
}

// ## Versions

// ### kept_versions_fixed

test "a version is signed by its author, and never changed or removed" {
  before = with_two_versions()
  rule = "a version is signed by its author, and never changed or removed"
  forged = Version { ..version_with(188), author_id: "bo" }
  expect broken_rule(before, :admin, db => force_version(edit db, 3, forged)) == rule
  expect broken_rule(before, :admin, db => force_version(edit db, 2, version_with(188))) == rule
  expect broken_rule(before, :admin, db => db.versions.remove(("sleeve", 1))) == rule
}

// ### kept_one_successor

test "a version has only one successor" {
  (before, rule) = (with_two_versions(), "a version has only one successor")
  expect broken_rule(before, :admin, db => force_version(edit db, 4, version_with(188))) == rule
  expect broken_rule(before, :admin, db => db.versions.put(("sleeve", 3), version_with(188)))
    == rule
  moved = Panel { details: sleeve(), current: each(1, 3) }
  expect broken_rule(before, :admin, db => db.panels.put("sleeve", moved)) == rule
  expect broken_rule(before, :admin, db => db.panels.remove("sleeve")) == rule
}

test "a version can't be slipped in under a panel's current number" {
  var before = with_two_versions()
  before.versions.remove(("sleeve", 2))
  expect broken_rule(before, :admin, db => db.versions.put(("sleeve", 2), version_with(188)))
    == "a version has only one successor"
}

// ### kept_scaled_from_knitted

test "a correction is scaled from the version that was knitted" {
  rule = "a correction is scaled from the version that was knitted"

  // At 53 cm, version 2's 200 rows scale to between 176 and 188. Version 1's 212 would give 200.
  before = after_steps([:report])
  for (rows, broken) in [(176, ""), (188, ""), (164, rule), (212, rule)] {
    expect broken_rule(before, :admin, db => force_correction(edit db, rows)) == broken
  }

  var knitted_earlier = with_two_versions()
  force_step(edit knitted_earlier, :report, sample_of(1))
  correction = version_with(188, :corrected(each(1, 2)))
  expect broken_rule(knitted_earlier, :admin, db => force_version(edit db, 3, correction)) == rule
}

test "one panel's sample doesn't correct another panel" {
  var before = after_steps([:report])
  before.panels.put("large", Panel { details: sleeve("L"), current: 2 })
  expect broken_rule(before, :programmer, db => {
    force_correction(edit db, 188)
    db.panels.put("large", Panel { details: sleeve("L"), current: 3 })
    db.versions.put(("large", 3), version_with(188, :corrected(1)))
  }) == "a correction is scaled from the version that was knitted"
}

test "a request can't be answered by a revision that's passed off as its correction" {
  for (origin, broken) in [
    (Origin.corrected(1), ""),
    (Origin.revised, "a correction is scaled from the version that was knitted"),
  ] {
    expect broken_rule(after_steps([:report]), :programmer, db => {
      force_version(edit db, 3, version_with(188, origin))
      force_step(edit db, :issue)
    }) == broken
  }
}

test "a request can't be answered by the correction from an earlier round" {
  var before = after_steps([:report])
  force_correction(edit before, 188)
  force_step(edit before, :reopen)
  expect broken_rule(before, :programmer, db => force_step(edit db, :issue))
    == "a correction is scaled from the version that was knitted"
}

// ### kept_origins_true

const false_origin =
  "a version is its panel's first, a revision that says why, a request's answer, or graded"

test "a version is only a correction if its request takes the step that issues it" {
  correction = version_with(188, :corrected(1))
  for last in [Step.remeasure, :send_back, :withdraw, :issue] {
    before = after_steps([:report, last])
    expect broken_rule(before, :admin, db => force_version(edit db, 3, correction)) == false_origin
  }

  expect broken_rule(after_steps([:report]), :admin, db => {
    force_version(edit db, 3, correction)
    force_step(edit db, :send_back)
  }) == false_origin

  expect broken_rule(
    after_steps([:report, :withdraw]),
    :admin,
    db => force_correction(edit db, 188),
  ) == out_of_turn
}

test "version 1 is its panel's first, and no other is" {
  for (origin, as_first, as_third) in [
    (Origin.first, "", false_origin),
    (Origin.revised, false_origin, ""),
  ] {
    version = version_with(188, origin)
    expect broken_rule(State {}, :admin, db => force_version(edit db, 1, version)) == as_first
    expect broken_rule(with_two_versions(), :admin, db => force_version(edit db, 3, version))
      == as_third
  }
}

test "a revision says why" {
  unexplained = Version { ..version_with(188), note: each("", " \n", "\u{200e}\u{fffc}") }
  expect broken_rule(with_two_versions(), :admin, db => force_version(edit db, 3, unexplained))
    == false_origin
}

// ### kept_versions_different

test "a version differs from the one that it follows, but may go back to an earlier one" {
  for (rows, broken) in [(212, ""), (200, "a version differs from the one that it follows")] {
    expect broken_rule(
      with_two_versions(),
      :admin,
      db => force_version(edit db, 3, version_with(rows)),
    ) == broken
  }
}

// ## Grading

// ### kept_graded_from_a_pass

fn broken_by_grading(before: State) -> Text {
  broken_rule(before, :programmer, db => force_grade(edit db))
}

const unpassed = "a size is graded from a passed sample that still stands"

test "a graded version says truly what it came from" {
  (before, basis) = (with_passed_sample(), passed_basis())
  for (saved, broken) in [
    (basis, ""),
    (Basis { ..basis, request: 2 }, unpassed),
    (Basis { ..basis, revision: 2 }, unpassed),
    (Basis { ..basis, sample: sample_of(2, 50.1) }, unpassed),
    (Basis { ..basis, knitted: version_with(212).program }, unpassed),
  ] {
    expect broken_rule(before, :programmer, db => force_grade(edit db, basis: saved)) == broken
  }
}

test "a size isn't graded from a sample that no longer stands" {
  var before = with_passed_sample()
  match each(0..4) {
    0 => {
      _ = before.requests.update(1, request => { request.status = each(:to_knit, :withdrawn) })
    }
    1 => force_version(edit before, 3, version_with(188))
    2 => force_step(edit before, :report, number: 2)
    else => {
      force_details(edit before, "sleeve", Details { ..sleeve(), yarn: "Cotton" })
      force_details(edit before, "large", Details { ..sleeve("L"), yarn: "Cotton" })
    }
  }

  expect broken_by_grading(before) == unpassed
}

// ### kept_graded_counts_offered

const misgraded =
  "a graded version is one of the choices for another size in the same yarn and repeats"

test "a graded version is one of the choices, with its own panel's pattern" {
  for (rows, broken) in [(212, ""), (224, ""), (200, misgraded), (248, misgraded)] {
    expect broken_rule(with_passed_sample(), :programmer, db => force_grade(edit db, rows: rows))
      == broken
  }

  var before = with_passed_sample()
  _ = before.versions.update(("large", 1), version => {
    version.program.rows = Count { total: 240, pattern: Pattern { repeat: 12, edge: 24 } }
  })

  expect broken_by_grading(before) == misgraded
}

test "only another size in the same yarn and repeats is graded" {
  for (details, broken) in [
    (Details { ..sleeve("L"), style: "ARAN", name: "sleeve", yarn: "lambs wool" }, ""),
    (Details { ..sleeve("L"), style: "Guernsey" }, misgraded),
    (Details { ..sleeve("L"), name: "Back" }, misgraded),
    (Details { ..sleeve("L"), yarn: "Cotton" }, misgraded),
  ] {
    var before = with_passed_sample()
    force_details(edit before, "large", details)
    expect broken_by_grading(before) == broken
  }

  expect broken_rule(with_passed_sample(), :programmer, db => force_grade(edit db, id: "sleeve"))
    == misgraded

  // 100 stitches and 212 rows would still be choices with these repeats.
  var finer = with_passed_sample()
  is_stitches = each(true, false)
  _ = finer.versions.update(("large", 1), version => halve_repeat(edit version, is_stitches))
  expect broken_rule(finer, :programmer, db => {
    force_grade(edit db)
    _ = db.versions.update(("large", 2), version => halve_repeat(edit version, is_stitches))
  }) == misgraded
}

fn halve_repeat(edit version: Version, is_stitches: Bool) {
  edit count = if is_stitches { version.program.stitches } else { version.program.rows }
  count = Count { ..count, pattern: Pattern { ..count.pattern, repeat: count.pattern.repeat / 2 } }
}

// ### kept_sampled_sizes_ungraded

test "grading never replaces a version that was passed, or whose panel has an open request" {
  rule = "grading never replaces a version that was passed, or whose panel has an open request"
  for (status, version, broken) in [
    (Status.closed, 2, rule),
    (Status.to_correct, 1, rule),
    (Status.to_knit, 1, rule),
    (Status.closed, 1, ""),
    (Status.withdrawn, 2, ""),
  ] {
    var before = with_passed_sample()
    force_grade(edit before, rows: 224)
    request = before.requests.get(1) else panic("it has been passed")
    before.requests.put(2, Request {
      ..request,
      panel_id: "large",
      status,
      sample: sample_of(version),
    })

    expect broken_by_grading(before) == broken
  }
}

// ### kept_no_step_in_grading

test "grading opens no request, and isn't a step" {
  expect broken_rule(with_passed_sample(), :admin, db => {
    force_grade(edit db)
    if each(true, false) {
      force_step(edit db, :reopen)
    } else {
      force_step(edit db, :report, number: 2)
    }
  }) == "grading opens no request, and isn't a step"
}

// ## Steps and their history

// ### kept_steps_in_turn

const out_of_turn =
  "a request only changes by a recorded step, in its turn and by someone whose job it is"

test "a request only changes by a recorded step, in its turn and by someone whose job it is" {
  before = after_steps([:report])
  expect broken_rule(before, :programmer, db => force_step(edit db, :send_back)) == ""
  expect broken_rule(before, :checker, db => force_step(edit db, :send_back)) == out_of_turn
  expect broken_rule(before, :admin, db => force_step(edit db, :close)) == out_of_turn
  expect broken_rule(before, :admin, db => db.requests.remove(1)) == out_of_turn
  expect broken_rule(before, :admin, db => {
    _ = db.requests.update(1, request => { request.sample = sample_of(1) })
  }) == out_of_turn
}

test "a request and its step have to agree, and it stays with its panel" {
  var before = after_steps([:report])
  before.versions.put(("back", 2), version_with(200))
  var sent = copy before
  force_step(edit sent, :send_back)
  request = sent.requests.get(1) else panic("it has just been sent back")
  for (saved, broken) in [
    (copy request, ""),
    (Request { ..request, panel_id: "back" }, out_of_turn),
    (Request { ..request, sample: sample_of(2, 52.0) }, out_of_turn),
    (Request { ..request, status: :withdrawn }, out_of_turn),
    (Request { ..request, revision: 3 }, out_of_turn),
  ] {
    expect broken_rule(before, :admin, db => {
      force_step(edit db, :send_back)
      db.requests.put(1, saved)
    }) == broken
  }
}

test "a step that's already in the history doesn't cover another change" {
  expect broken_rule(after_steps([:report, :remeasure]), :admin, db => {
    _ = db.requests.update(1, request => { request.changed_at = Moment.epoch() + 1s })
  }) == out_of_turn
}

test "only a checker or an admin passes a sample straight away, under their own name" {
  (before, good) = (with_two_versions(), sample_of(2, 49.0))
  for (role, broken) in [(Role.checker, ""), (Role.admin, ""), (Role.programmer, out_of_turn)] {
    expect broken_rule(before, role, db => force_step(edit db, :pass, good)) == broken
  }

  expect broken_by("bo", before, :checker, db => force_step(edit db, :pass, good))
    == "the history is signed, and never rewritten"
}

// ### kept_checkers_job

test "only a checker enters a measurement or ends a request" {
  before = after_steps([:report])
  expect broken_rule(before, :programmer, db => force_step(edit db, :send_back, sample_of(2, 50.0)))
    == "only a checker enters a measurement or ends a request"
}

// The rule on turns stops these first, so they're put to the rules that stand behind it.
test "the rules on ending a request hold without the workflow's tables" {
  before = after_steps([:report])
  expect not rules.leaves_samples_alone(before, after_steps([:report, each(:close, :withdraw)]))
  expect rules.leaves_samples_alone(before, after_steps([:report, :send_back]))
  expect not rules.closes_on_current(before, after_steps([:report, :close]))
}

// ### kept_signed_in

// A visitor's change, or a job's, has no caller and the lowest rank, which is a checker's.
test "only someone who is signed in takes a step or comments" {
  rule = "only someone who is signed in takes a step or comments"
  for (before, step) in [
    (with_two_versions(), Step.report),
    (with_two_versions(), Step.pass),
    (after_steps([:report]), Step.remeasure),
    (after_steps([:report]), Step.withdraw),
    (after_steps([:report, :send_back]), Step.close),
    (after_steps([:report, :send_back]), Step.reopen),
  ] {
    expect broken_by("", before, :checker, db => {
      force_step(edit db, step)
      _ = db.history.update((1, db.history.count_under(1)), entry => { entry.author_id = "" })
    }) == rule
  }

  comment = Comment { text: "Fine by me", revision: 1, author_id: "", at: Moment.epoch() }
  expect broken_by("", after_steps([:report]), :checker, db => db.comments.put((1, "a"), comment))
    == rule
}

// ### kept_history_fixed

test "the history is signed, and never rewritten" {
  (before, rule) = (after_steps([:report]), "the history is signed, and never rewritten")
  entry = entry_for(:report, sample_of(1))
  expect broken_rule(before, :admin, db => db.history.put((1, 1), entry)) == rule
  expect broken_rule(before, :admin, db => db.history.remove((1, 1))) == rule
  forged = Comment { text: "Fine by me", revision: 1, author_id: "bo", at: Moment.epoch() }
  expect broken_rule(before, :admin, db => db.comments.put((1, "a"), forged)) == rule
  expect broken_rule(before, :admin, db => db.history.put((1, 2), Entry {
    ..entry,
    author_id: "bo",
  })) == rule
}

test "not even its author edits or removes a comment" {
  var before = after_steps([:report])
  comment = Comment { text: "Fine by me", revision: 1, author_id: "ann", at: Moment.epoch() }
  before.comments.put((1, "a"), comment)
  rule = "the history is signed, and never rewritten"
  edited = Comment { ..comment, text: "I said it was wrong" }
  expect broken_rule(before, :admin, db => db.comments.put((1, "a"), edited)) == rule
  expect broken_rule(before, :admin, db => db.comments.remove((1, "a"))) == rule
}

// ### kept_history_true

const unrecorded = "a step in the history is the next one that its request took"

test "no step is added to the history of a request that doesn't take it" {
  (before, passed) = (after_steps([:report, :send_back]), entry_for(:close, sample_of(2, 49.0)))
  for key in [(1, 3), (1, 0), (1, 9), (2, 1)] {
    expect broken_rule(before, :programmer, db => db.history.put(key, passed)) == unrecorded
  }

  // Nor can it come in beside a step that is taken.
  expect broken_rule(before, :admin, db => {
    force_step(edit db, :reopen)
    db.history.put((1, 4), passed)
  }) == unrecorded
}

test "a request's revision only goes up, and by one" {
  before = after_steps([:report, :send_back])
  for (revision, broken) in [(3, ""), (0, unrecorded), (-1, unrecorded), (4, unrecorded)] {
    expect broken_rule(before, :checker, db => {
      _ = db.requests.update(1, request => { request.revision = revision - 1 })
      force_step(edit db, :reopen)
    }) == broken
  }
}

test "a step names the panel's current version, and the time that it was taken" {
  (before, entry) = (after_steps([:report]), entry_for(:send_back, sample_of(2)))
  later = Moment.epoch() + 1s
  for (saved, changed_at, broken) in [
    (copy entry, Moment.epoch(), ""),
    (Entry { ..entry, current: 1 }, Moment.epoch(), unrecorded),
    (Entry { ..entry, current: 3 }, Moment.epoch(), unrecorded),
    (Entry { ..entry, at: later }, Moment.epoch(), unrecorded),
    (copy entry, later, unrecorded),
  ] {
    expect broken_rule(before, :programmer, db => {
      force_step(edit db, :send_back)
      db.history.put((1, 2), saved)
      _ = db.requests.update(1, request => { request.changed_at = changed_at })
    }) == broken
  }
}

// ## Opening, closing and reopening

// ### kept_one_open

test "a panel has at most one open request" {
  rule = "a panel has at most one open request"
  for (before, broken) in [
    (after_steps([:report]), rule),
    (after_steps([:report, :send_back]), rule),
    (after_steps([:report, :send_back, :close]), ""),
    (after_steps([:report, :withdraw]), ""),
  ] {
    expect broken_rule(before, :checker, db => force_step(edit db, :report, number: 2)) == broken
  }

  var replaced = after_steps([:report, :send_back, :close])
  force_step(edit replaced, :report, number: 2)
  expect broken_rule(replaced, :checker, db => force_step(edit db, :reopen)) == rule
}

// ### kept_place_among_changes

test "a request remembers which of its panel's changes came before it" {
  rule = "a request remembers which of its panel's changes came before it"
  var renamed = with_two_versions(), reported = after_steps([:report])
  force_details(edit renamed, "sleeve", sleeve("L"))
  force_details(edit reported, "sleeve", sleeve("L"))
  for (before, step, right) in [(renamed, Step.report, 1), (reported, Step.withdraw, 0)] {
    for count in [none, some(0), some(1), some(2)] {
      expect broken_rule(before, :checker, db => force_step(edit db, step, changes_before: count))
        == if count == right { "" } else { rule }
    }
  }
}

// ### kept_closed_on_current

const closed_on_old =
  "a request is only closed at once or after knitting, on a sample of the current version"

test "a request that was sent for knitting is only closed on a sample of the current version" {
  before = after_steps([:report, :send_back])
  expect broken_rule(before, :checker, db => force_step(edit db, :close, sample_of(2))) == ""
  expect broken_rule(before, :checker, db => force_step(edit db, :close, sample_of(1)))
    == closed_on_old
}

// ### kept_only_good_passes

const bad_pass =
  "a sample is only passed straight away within tolerance, while its panel has no open request"

// Each of these steps has a note.
test "only a good sample of the current version is passed straight away, whatever the reason" {
  for (sample, broken) in [
    (sample_of(2, length: 50.0, width: 39.0), ""),
    (sample_of(2, length: 48.0, width: 41.0), ""),
    (sample_of(2, length: 50.1), bad_pass),
    (sample_of(2, length: 47.9), bad_pass),
    (sample_of(2, length: 49.0, width: 41.1), bad_pass),
    (sample_of(2, length: 49.0, width: 38.9), bad_pass),
    (sample_of(1, length: 49.0), closed_on_old),
  ] {
    expect broken_rule(with_two_versions(), :admin, db => force_step(edit db, :pass, sample))
      == broken
  }
}

test "a pass is always a new request, and waits until its panel has none open" {
  good = sample_of(2, 49.0)
  for (before, broken) in [
    (after_steps([:report]), bad_pass),
    (after_steps([:report, :send_back]), bad_pass),
    (after_steps([:report, :send_back, :close]), ""),
    (after_steps([:report, :withdraw]), ""),
  ] {
    expect broken_rule(before, :admin, db => force_step(edit db, :pass, good, number: 2)) == broken
    expect broken_rule(before, :admin, db => force_step(edit db, :pass, good)) == out_of_turn
  }
}

// ### kept_no_reopening_past_request

test "a closed request isn't reopened past a later one that wasn't withdrawn" {
  rule = "a closed request isn't reopened past a later one that wasn't withdrawn"
  endings = [Step.close, each(Step.close, :withdraw), each(Step.close, :withdraw)]
  var before = with_two_versions()
  for i, ending in endings {
    for step in [Step.report, :send_back, ending] { force_step(edit before, step, number: i + 1) }
  }

  for i, ending in endings {
    if ending is :withdraw { continue }
    expect broken_rule(before, :checker, db => force_step(edit db, :reopen, number: i + 1))
      == if endings[i + 1..].has(:close) { rule } else { "" }
  }
}

test "a request that an earlier release reopened past a later one goes on as before" {
  var before = after_steps([:report, :send_back, :close])
  for step in [Step.report, :send_back, :close] { force_step(edit before, step, number: 2) }
  for step in [Step.reopen, :send_back] { force_step(edit before, step) }
  expect broken_rule(before, :checker, db => force_step(edit db, each(:reopen, :close))) == ""
}

// ### kept_no_reopening_past_grading

test "a closed request isn't reopened past a later grading of its panel" {
  rule = "a closed request isn't reopened past a later grading of its panel"
  var before = with_passed_sample()
  force_grade(edit before)  // Another panel's grading is no reason, and nor is a revision.
  force_version(edit before, 3, version_with(188))
  expect broken_rule(before, :checker, db => force_step(edit db, :reopen)) == ""

  force_own_grade(edit before)
  if each(true, false) { force_version(edit before, 5, version_with(176)) }
  expect broken_rule(before, :checker, db => force_step(edit db, :reopen, sample_of(4))) == rule
}

test "a request that an earlier release reopened past a grading goes on as before" {
  var before = with_reopening_past_grading()
  for step in [Step.send_back, :reopen, :send_back, :close, :reopen, :withdraw] {
    expect broken_rule(before, :admin, db => force_step(edit db, step, sample_of(3))) == ""
    force_step(edit before, step, sample_of(3))
  }
}

// ## Samples and reasons

// ### kept_samples_of_versions

test "a sample is of a version that its panel has" {
  before = with_two_versions()
  expect broken_rule(before, :checker, db => force_step(edit db, :report, sample_of(1))) == ""
  expect broken_rule(before, :checker, db => force_step(edit db, :report, sample_of(3)))
    == "a sample is of a version that its panel has"
}

// ### kept_other_figures

const moved_figures = "a step only changes the figures that it's there to enter"

test "a close or a reopening keeps the intended size and the tolerance" {
  (before, step) = (after_steps([:report, :send_back]), each(Step.close, Step.reopen))
  sample = sample_of(2, 52.0)
  for (entered, broken) in [
    (sample, ""),
    (Sample { ..sample, tolerance: 3.0 }, moved_figures),
    (Sample { ..sample, intended: Dimensions { width: 40.0, length: 51.5 } }, moved_figures),
    (Sample { ..sample, intended: Dimensions { width: 40.5, length: 49.0 } }, moved_figures),
  ] {
    expect broken_rule(before, :checker, db => force_step(edit db, step, entered)) == broken
  }
}

test "not even an admin changes a sample while answering or withdrawing its request" {
  (before, other) = (after_steps([:report]), sample_of(2, 52.0))
  for step in [Step.send_back, :withdraw] {
    expect broken_rule(before, :admin, db => force_step(edit db, step, other)) == moved_figures
  }

  expect broken_rule(before, :admin, db => {
    force_version(edit db, 3, version_with(188, :corrected(1)))
    force_step(edit db, :issue, other)
  }) == moved_figures

  tighter = Sample { ..other, tolerance: 0.5 }
  expect broken_rule(before, :admin, db => force_step(edit db, :remeasure, tighter)) == ""
}

// ### kept_reasons_given

const no_reason = "a step has its reason, in its sample or in its note"

fn force_blank_step(edit db: State, step: Step, sample: Sample = sample_of(2)) {
  force_step(edit db, step, sample)
  revision = db.history.count_under(1)
  _ = db.history.update((1, revision), entry => { entry.note = " \u{200e}\u{fffc}" })
}

test "a sample that's outside tolerance in either direction is only passed with a reason" {
  before = after_steps([:report, :send_back])
  for (sample, broken) in [
    (sample_of(2, length: 50.0, width: 39.0), ""),
    (sample_of(2, length: 48.0, width: 41.0), ""),
    (sample_of(2, length: 50.1), no_reason),
    (sample_of(2, length: 47.9), no_reason),
    (sample_of(2, length: 49.0, width: 41.1), no_reason),
    (sample_of(2, length: 49.0, width: 38.9), no_reason),
  ] {
    expect broken_rule(before, :checker, db => force_blank_step(edit db, :close, sample)) == broken
    expect broken_rule(before, :checker, db => force_step(edit db, :close, sample)) == ""
  }
}

test "withdrawing a request or sending it back takes a reason" {
  (before, step) = (after_steps([:report]), each(Step.withdraw, Step.send_back))
  expect broken_rule(before, :admin, db => force_step(edit db, step)) == ""
  expect broken_rule(before, :admin, db => force_blank_step(edit db, step)) == no_reason
}

test "a sample that's exactly the intended size isn't sent for correction" {
  for (before, step) in [
    (with_two_versions(), Step.report),
    (after_steps([:report]), Step.remeasure),
    (after_steps([:report, :send_back]), Step.reopen),
  ] {
    for (sample, broken) in [(sample_of(2, 49.1), ""), (sample_of(2, 49.0), no_reason)] {
      expect broken_rule(before, :checker, db => force_step(edit db, step, sample)) == broken
    }
  }
}

// ## Comments and limits

// ### kept_comments_in_place

test "a comment follows its request's latest step" {
  (before, rule) =
    (after_steps([:report, :send_back]), "a comment follows its request's latest step")
  for (number, revision, broken) in [(1, 2, ""), (1, 1, rule), (1, 3, rule), (2, 2, rule)] {
    comment = Comment { text: "Fine by me", revision, author_id: "ann", at: Moment.epoch() }
    expect broken_rule(before, :checker, db => db.comments.put((number, "a"), comment)) == broken
  }
}

// ### kept_comments_not_blank

test "a comment isn't blank" {
  text = each("", " \n", "\u{200e}\u{fffc}")
  comment = Comment { text, revision: 1, author_id: "ann", at: Moment.epoch() }
  expect broken_rule(after_steps([:report]), :checker, db => db.comments.put((1, "a"), comment))
    == "a comment isn't blank"
}

// ### kept_limits_of_200

const too_large = "a request takes at most 200 comments, and after 200 steps can only be ended"

test "a request takes at most 200 comments, which never stop a step" {
  for (comments, broken) in [(199, ""), (200, too_large), (250, too_large)] {
    before = with_long_request(2, comments: comments)
    expect broken_rule(before, :checker, db => force_comment(edit db)) == broken
    expect broken_rule(before, :programmer, db => force_correction(edit db, 188)) == ""
  }
}

test "after 200 steps a request can only be closed or withdrawn, and commented on" {
  for (steps, broken) in [(199, ""), (200, too_large), (250, too_large)] {
    (to_correct, to_knit) = (with_long_request(steps), with_long_request(steps, last: :send_back))
    expect broken_rule(to_correct, :admin, db => force_correction(edit db, 188)) == broken
    for (before, step, expected) in [
      (copy to_correct, Step.remeasure, broken),
      (copy to_correct, Step.send_back, broken),
      (copy to_knit, Step.reopen, broken),
      (copy to_correct, Step.withdraw, ""),
      (copy to_knit, Step.withdraw, ""),
      (copy to_knit, Step.close, ""),
    ] {
      expect broken_rule(before, :admin, db => force_step(edit db, step)) == expected
    }

    expect broken_rule(to_knit, :admin, db => force_comment(edit db)) == ""
  }
}
