// The tests behind `State.rules`. Each compares the State before a change with the State after it,
// and reads only the rows that changed. They're in the order that `State.rules` uses them.
import ../share/counts { Program }
import ../share/invisible
import ../share/panel_details { Details }
import ../share/scaling
import ../share/spelling
import ./roles { Role }
import ./state { Basis, Entry, State }
import ./workflow { Step }

// ## Names

pub fn only_names(before: State, after: State, user_id: Str) -> Bool {
  after.names.all_changes(before.names, (id, _, _) => id == user_id)
}

// Another spelling of the name that someone has isn't a new name.
pub fn keeps_people_apart(before: State, after: State) -> Bool {
  after.names.all_changes(before.names, (_, old_name, new_name) => {
    name = new_name else return true
    (old_name is some(previous) and spelling.key(previous) == spelling.key(name))
      or after.names.count_by(it => it.name, spelling.key(name)) == 1
  })
}

// This isn't on their types, since what an earlier release saved has to open, and may stay as it
// is.
pub fn new_names_are_legible(before: State, after: State) -> Bool {
  after.names.all_new_values(before.names, name => name, name => is_legible(name))
    and after.panels.all_changes(before.panels, (_, old_panel, new_panel) => {
      (was, some(details)) = (old_panel?.details, new_panel?.details) else return true
      (was?.style == details.style or is_legible(details.style))
        and (was?.name == details.name or is_legible(details.name))
        and (was?.size == details.size or is_legible(details.size))
        and (was?.yarn == details.yarn or not invisible.has_override(details.yarn))
    })
}

fn is_legible(name: Str) -> Bool {
  not invisible.is_blank(name) and not invisible.has_override(name)
}

// ## Panels

pub fn leaves_panels_alone(before: State, after: State) -> Bool {
  after.panels.all_changes(before.panels, (_, _, _) => false)
    and after.versions.all_changes(before.versions, (_, _, _) => false)
}

pub fn records_panel_changes(before: State, after: State) -> Bool {
  after.panels.all_changes(before.panels, (id, old_panel, new_panel) => {
    (some(was), some(became)) = (old_panel?.details, new_panel?.details) else return true
    key = (copy id, before.changes.count_under(id) + 1)
    only_outline_differs(was, became) or (after.changes.has(key) and not before.changes.has(key))
  })
}

// The other way round: a new row is its panel's next, and says just what this change did to it.
pub fn only_adds_true_changes(before: State, after: State, user_id: Str, now: Moment) -> Bool {
  after.changes.all_changes(before.changes, (key, old_change, new_change) => {
    change = new_change else return false
    (panel_id, number) = key
    old_change is none
      and number == before.changes.count_under(panel_id) + 1
      and before.panels.get(panel_id)?.details == change.was
      and after.panels.get(panel_id)?.details == change.became
      and not only_outline_differs(change.was, change.became)
      and change.author_id == user_id
      and change.at == now
  })
}

fn only_outline_differs(was: Details, became: Details) -> Bool {
  Details { ..was, outline: became.outline } == became
}

pub fn takes_free_names(before: State, after: State) -> Bool {
  after.panels.all_changes(before.panels, (_, old_panel, new_panel) => {
    details = new_panel?.details else return true
    old_panel?.details.labels() == details.labels()
      or after.panels.count_by(it => it.name, details.name_key()) == 1
  })
}

// ## Versions

pub fn only_adds_versions(before: State, after: State, user_id: Str) -> Bool {
  after.versions.all_changes(before.versions, (_, old_version, new_version) => {
    old_version is none and new_version?.author_id == user_id
  })
}

// A new version follows the one that was current and takes its place, and nothing else moves a
// panel's current version. So whoever comes second no longer has the current one to follow.
pub fn keeps_succession(before: State, after: State) -> Bool {
  follows_current = after.versions.all_changes(before.versions, (key, _, _) => {
    (panel_id, number) = key
    number == (before.panels.get(panel_id)?.current else 0) + 1
      and after.panels.get(panel_id)?.current == number
  })

  only_moves_on = after.panels.all_changes(before.panels, (id, old_panel, new_panel) => {
    current = new_panel?.current else return false
    previous = old_panel?.current else 0
    current == previous or (current == previous + 1 and after.versions.has((id, current)))
  })

  follows_current and only_moves_on
}

pub fn scales_from_knitted(before: State, after: State) -> Bool {
  after.versions.all_changes(before.versions, (key, _, new_version) => {
    version = new_version else return true
    :corrected(request_number) = version.origin else return true
    request = before.requests.get(request_number) else return false
    knitted = before.versions.get((request.panel_id, request.sample.version)) else return false
    Program { stitches, rows } = version.program
    key.0 == request.panel_id
      and key.1 == request.sample.version + 1
      and scaling.corrected(knitted.program, request.sample, stitches.total, rows.total)
        == version.program
  })
}

// Without this, a mutation could get round the test above by calling its version a revision, or by
// pointing to a correction from an earlier round.
pub fn issues_only_corrections(before: State, after: State) -> Bool {
  after.history.all_changes(before.history, (key, _, new_entry) => {
    entry = new_entry else return true
    request = after.requests.get(key.0) else return entry.step != :issue
    successor = (copy request.panel_id, entry.sample.version + 1)
    entry.step != :issue
      or (after.versions.get(successor)?.origin == :corrected(key.0)
        and not before.versions.has(successor))
  })
}

pub fn origins_are_true(before: State, after: State) -> Bool {
  after.versions.all_changes(before.versions, (key, _, new_version) => {
    version = new_version else return true
    match version.origin {
      :first => key.1 == 1
      :revised => key.1 > 1 and not invisible.is_blank(version.note)
      :corrected(number) => step_taken(before, after, number) == :issue
      :graded(_) => key.1 > 1  // The rules on grading test the rest.
    }
  })
}

// Returns the step that this change added to a request's history, if it added one.
fn step_taken(before: State, after: State, number: Int) -> Step? {
  key = (number, (try after.requests.get(number)).revision)
  if before.history.has(key) { none } else { after.history.get(key)?.step }
}

pub fn versions_differ(before: State, after: State) -> Bool {
  after.versions.all_changes(before.versions, (key, _, new_version) => {
    (panel_id, number) = key
    number <= 1 or after.versions.get((panel_id, number - 1))?.program != new_version?.program
  })
}

// ## Grading

pub fn grades_from_passed_samples(before: State, after: State) -> Bool {
  after.versions.all_changes(before.versions, (_, _, new_version) => {
    some(:graded(grade)) = new_version?.origin else return true
    Basis { request: number, revision, sample, knitted } = grade.basis
    request = before.requests.get(number) else return false
    panel = before.panels.get(request.panel_id) else return false
    next_change = before.changes.get((request.panel_id, (request.changes_before else 0) + 1))
    request.status is :closed
      and request.revision == revision
      and request.sample == sample
      and before.versions.get((request.panel_id, sample.version))?.program == knitted
      and panel.current == sample.version
      and is_latest(before, number, request.panel_id)
      and spelling.key((next_change?.was else panel.details).yarn)
        == spelling.key(panel.details.yarn)
  })
}

// This doesn't use the mutation's own tests of two panels, so it would notice a slip in them.
pub fn grades_like_sizes(before: State, after: State) -> Bool {
  after.versions.all_changes(before.versions, (key, _, new_version) => {
    version = new_version else return true
    :graded(grade) = version.origin else return true
    (panel_id, number) = key
    Basis { request, sample, knitted, .. } = grade.basis
    sampled_id = before.requests.get(request)?.panel_id else return false
    sampled = before.panels.get(sampled_id)?.details else return false
    own = before.panels.get(panel_id)?.details else return false
    replaced = before.versions.get((panel_id, number - 1))?.program else return false
    Program { stitches, rows } = version.program
    panel_id != sampled_id
      and spelling.key(own.style) == spelling.key(sampled.style)
      and spelling.key(own.name) == spelling.key(sampled.name)
      and spelling.key(own.yarn) == spelling.key(sampled.yarn)
      and stitches.pattern.repeat == knitted.stitches.pattern.repeat
      and rows.pattern.repeat == knitted.rows.pattern.repeat
      and scaling.graded(knitted, sample, replaced, grade.intended, stitches.total, rows.total)
        == version.program
  })
}

// A size's own sample says more about it than another size's can.
pub fn grading_spares_sampled_sizes(before: State, after: State) -> Bool {
  after.versions.all_changes(before.versions, (key, _, new_version) => {
    (panel_id, number) = key
    new_version?.origin is not some(:graded(_)) or may_be_graded(before, panel_id, number - 1)
  })
}

// Whether a panel has no open request, nor a closed one that passed this version.
pub spec fn is_unsampled(db: State, id: Str, version: Int) -> Bool {
  every number: Int {
    if db.requests.row(number) is some(own) and own.panel_id == id {
      own.status is :withdrawn or (own.status is :closed and own.sample.version != version)
    }
  }
}

fn may_be_graded(db: State, panel_id: Str, version: Int) -> Bool {
  claim result == is_unsampled(db, panel_id, version)

  db.requests.all_with_key(it => it.panel, panel_id).to_list().all(((_, own)) => {
    own.status is :withdrawn or (own.status is :closed and own.sample.version != version)
  })
}

pub fn grading_takes_no_step(before: State, after: State) -> Bool {
  after.versions.all_changes(before.versions, (_, _, new_version) => {
    new_version?.origin is not some(:graded(_))
  }) or after.requests.all_changes(before.requests, (_, _, _) => false)
}

// ## Steps and their history

pub fn only_takes_steps(before: State, after: State, role: Role) -> Bool {
  after.requests.all_changes(before.requests, (number, old_request, new_request) => {
    request = new_request else return false
    entry = after.history.get((number, request.revision)) else return false
    not before.history.has((number, request.revision))
      and (old_request is none or old_request?.panel_id == request.panel_id)
      and entry.sample == request.sample
      and entry.step.leads_to == request.status
      and entry.step.may_follow(old_request?.status)
      and role.does(entry.step.job)
  })
}

// This doesn't go by the tables in workflow.stet, so it would notice a slip in them.
pub fn leaves_samples_alone(before: State, after: State) -> Bool {
  after.requests.all_changes(before.requests, (_, old_request, new_request) => {
    old_request?.sample == new_request?.sample and new_request?.status == :to_knit
  })
}

pub fn leaves_requests_alone(before: State, after: State) -> Bool {
  after.requests.all_changes(before.requests, (_, _, _) => false)
    and after.comments.all_changes(before.comments, (_, _, _) => false)
}

pub fn only_adds_history(before: State, after: State, user_id: Str) -> Bool {
  only_adds_steps = after.history.all_changes(before.history, (_, old_entry, new_entry) => {
    old_entry is none and new_entry?.author_id == user_id
  })

  only_adds_comments = after.comments.all_changes(
    before.comments,
    (_, old_comment, new_comment) => { old_comment is none and new_comment?.author_id == user_id },
  )

  only_adds_steps and only_adds_comments
}

// `only_takes_steps` gives each change to a request a new step. This is the other way round: a new
// step has to raise its request's revision by one, so it's the very step that was tested there.
pub fn only_records_what_happened(before: State, after: State, now: Moment) -> Bool {
  after.history.all_changes(before.history, (key, _, new_entry) => {
    entry = new_entry else return true
    (number, revision) = key
    request = after.requests.get(number) else return false
    revision == (before.requests.get(number)?.revision else 0) + 1
      and request.revision == revision
      and after.panels.get(request.panel_id)?.current == entry.current
      and entry.at == now
      and request.changed_at == now
  })
}

// ## Opening, closing and reopening

pub fn opens_one_at_a_time(before: State, after: State) -> Bool {
  after.requests.all_changes(before.requests, (_, old_request, new_request) => {
    request = new_request else return true
    not request.status.is_open()
      or old_request?.status.is_open() == true
      or after.requests.count_by(it => it.open, request.panel_id) == 1
  })
}

// The title that a request was reported under is read from its panel's next change.
pub fn requests_keep_their_place(before: State, after: State) -> Bool {
  after.requests.all_changes(before.requests, (_, old_request, new_request) => {
    request = new_request else return true
    if old_request is some(previous) { return request.changes_before == previous.changes_before }
    request.changes_before == before.changes.count_under(request.panel_id)
  })
}

pub fn closes_on_current(before: State, after: State) -> Bool {
  after.requests.all_changes(before.requests, (_, old_request, new_request) => {
    request = new_request else return true
    request.status != :closed
      or ((old_request is none or old_request?.status == :to_knit)
        and after.panels.get(request.panel_id)?.current == request.sample.version)
  })
}

// No programmer sees a request that starts out closed, so no reason can stand in for its figures.
// This doesn't go by its step, so it would notice a slip in the tables in workflow.stet.
pub fn passes_only_good_samples(before: State, after: State) -> Bool {
  after.requests.all_changes(before.requests, (_, old_request, new_request) => {
    (none, some(request)) = (old_request, new_request) else return true
    request.status != :closed
      or (request.sample.is_within_tolerance()
        and after.requests.count_by(it => it.open, request.panel_id) == 0)
  })
}

// A request keeps its intended size, so an old one could undo a later one's correction.
pub fn reopens_only_latest(before: State, after: State) -> Bool {
  after.requests.all_changes(before.requests, (number, old_request, _) => {
    request = old_request else return true
    request.status != :closed or is_latest(before, number, request.panel_id)
  })
}

fn is_latest(db: State, number: Int, panel_id: Str) -> Bool {
  db.requests
    .all_with_key(it => it.panel, panel_id)
    .to_list()
    .all(((other, saved)) => other <= number or saved.status is :withdrawn)
}

// It could undo a later grading too. A request is closed on its panel's current version, so any
// higher one came after that.
pub fn reopens_only_ungraded(before: State, after: State) -> Bool {
  after.requests.all_changes(before.requests, (_, old_request, _) => {
    request = old_request else return true
    request.status != :closed
      or before.versions.all().under(request.panel_id).to_list().all(((key, version)) => {
        key.1 <= request.sample.version or version.origin is not :graded(_)
      })
  })
}

// ## Samples and reasons

pub fn samples_have_versions(before: State, after: State) -> Bool {
  after.requests.all_new_values(
    before.requests,
    request => (request.panel_id, Int(request.sample.version)),
    key => after.versions.has(key),
  )
}

// Otherwise a close could widen the tolerance, or move the intended size, until its sample passed.
pub fn steps_keep_figures(before: State, after: State) -> Bool {
  after.history.all_changes(before.history, (key, _, new_entry) => {
    entry = new_entry else return true
    Entry { step, sample, .. } = entry
    previous = before.requests.get(key.0)?.sample else return step is :report | :pass
    match step {
      :report | :pass | :remeasure => true
      :close | :reopen =>
        sample.intended == previous.intended and sample.tolerance == previous.tolerance
      :issue | :send_back | :withdraw => sample == previous
    }
  })
}

pub fn steps_have_reasons(before: State, after: State) -> Bool {
  after.history.all_changes(before.history, (_, _, new_entry) => {
    entry = new_entry else return true
    Entry { step, sample, note, .. } = entry
    match step {
      :report | :remeasure | :reopen => sample.measured != sample.intended
      :issue => true
      :pass => sample.is_within_tolerance()
      :close => sample.is_within_tolerance() or not invisible.is_blank(note)
      :send_back | :withdraw => not invisible.is_blank(note)
    }
  })
}

// ## Comments and limits

// A comment is shown under the step that it names, so one that named no step would never be seen.
pub fn comments_follow_steps(before: State, after: State) -> Bool {
  after.comments.all_changes(before.comments, (key, _, new_comment) => {
    comment = new_comment else return true
    after.requests.get(key.0)?.revision == comment.revision
  })
}

pub fn comments_say_something(before: State, after: State) -> Bool {
  after.comments.all_changes(before.comments, (_, _, new_comment) => {
    comment = new_comment else return true
    not invisible.is_blank(comment.text)
  })
}

// A request's screen loads all of its steps and comments. This has the limits a second time, so it
// would notice a slip in the ones that the mutations go by.
pub fn requests_stay_small(before: State, after: State) -> Bool {
  has_few_steps = after.history.all_changes(before.history, (key, _, new_entry) => {
    key.1 <= 200 or new_entry?.step is some(:close | :withdraw)
  })

  has_few_comments = after.comments.all_changes(before.comments, (key, _, _) => {
    after.comments.count_under(key.0) <= 200
  })

  has_few_steps and has_few_comments
}
