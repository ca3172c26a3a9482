// What the server saves. Rows are held in memory, and each change is synced to a log on disk before
// the reply is sent. rules.stet has what every change has to obey.
import server/members
import server/saved_state
import server/store
import ../share/counts { Program }
import ../share/notes { Note }
import ../share/panel_details { Details }
import ../share/samples { Dimensions, Sample, VersionNumber }
import ../share/spelling
import ./roles { Role }
import ./rules
import ./workflow { Status, Step }

// `account.set_name` asks more of a new one. This has to admit all that's already saved.
pub type UserName = Text
  where not it.is_blank() and it.char_count() <= 100, "Enter a name of up to 100 characters."

pub data NameIndexes { name: store.Index<Text> }

pub NameIndexes is store.Indexes<Text, UserName> {
  // With `add_unique`, the server wouldn't start on namesakes that an earlier release let in.
  fn add_keys(edit self, _id: Text, name: UserName) {
    claim @name.has(spelling.key(name))

    @name.add(spelling.key(name))
  }
}

// `current` is its newest version.
pub data Panel { details: Details, current: VersionNumber }

pub data PanelIndexes { name: store.Index<(Text, Text, Text)> }

pub PanelIndexes is store.Indexes<Text, Panel> {
  // With `add_unique`, the server wouldn't start on twins that an earlier release let in.
  fn add_keys(edit self, _id: Text, panel: Panel) { @name.add(panel.details.name_key()) }
}

// An edit of a panel's style, name, size or yarn.
pub data Change { was: Details, became: Details, author_id: Text, at: Moment }

// What other sizes are graded from: a request's sample as of one of its steps, and the counts that
// were knitted for it.
pub data Basis { request: Int, revision: Int, sample: Sample, knitted: Program }

// `intended` is the size that the graded panel is meant to be.
pub data Grade { basis: Basis, intended: Dimensions }

// Why a version was issued.
pub type Origin = first | revised | corrected(request: Int) | graded(Grade)

pub data Version {
  program: Program,
  origin: Origin,
  note: Note,
  author_id: Text,
  issued_at: Moment,
}

pub data VersionIndexes { graded_from: store.Index<Int> }

pub VersionIndexes is store.Indexes<(Text, Int), Version> {
  fn add_keys(edit self, _key: (Text, Int), version: Version) {
    if version.origin is :graded(grade) { @graded_from.add(grade.basis.request) }
  }
}

// `sample` is the latest, and `revision` counts the steps that it has been through.
pub data Request {
  panel_id: Text,
  status: Status,
  sample: Sample,
  revision: Int,
  changed_at: Moment,
  // How many changes its panel had when it was reported, or none if they weren't yet recorded.
  changes_before: Int? = none,
}

pub data RequestIndexes {
  panel: store.Index<Text>,
  open: store.Index<Text>,  // by panel too, so that it can only have one
  closed_at: store.Index<Moment>,
}

pub RequestIndexes is store.Indexes<Int, Request> {
  fn add_keys(edit self, _number: Int, request: Request) {
    // The rules on opening and reopening find a panel's other requests by these.
    claim @panel.has(request.panel_id)
    claim if request.status.is_open() { @open.has(request.panel_id) }

    @panel.add(request.panel_id)
    if request.status.is_open() { @open.add_unique(request.panel_id) }
    if request.status is :closed { @closed_at.add(request.changed_at) }
  }
}

// One step of a request, with the sample and the panel's current version as that step left them.
pub data Entry {
  step: Step,
  sample: Sample,
  current: VersionNumber,
  note: Note,
  author_id: Text,
  at: Moment,
}

// `revision` is the step of the request that it came after.
pub data Comment { text: Note, revision: Int, author_id: Text, at: Moment }

pub type State {
  // By user id. Show these to others, and not email addresses.
  pub names: store.Table<Text, UserName, store.InMemory, NameIndexes> = store.Table(),
  pub panels: store.Table<Text, Panel, store.InMemory, PanelIndexes> = store.Table(),  // by id
  // By panel and number.
  pub versions: store.Table<(Text, Int), Version, store.InMemory, VersionIndexes> = store.Table(),
  pub changes: store.Table<(Text, Int), Change> = store.Table(),  // by panel and number, from 1
  // By number, from 1. Only `save_step` writes these two, so that main.stet can limit who does.
  pub readonly requests: store.Table<Int, Request, store.InMemory, RequestIndexes> = store.Table(),
  pub readonly history: store.Table<(Int, Int), Entry> = store.Table(),  // by request and revision
  pub comments: store.Table<(Int, Text), Comment> = store.Table(),       // by request and id
}

pub State is store.Tables

pub fn State.save_step(edit self, number: Int, take request: Request, take entry: Entry) {
  @history.insert((number, request.revision), entry)
  @requests.put(number, request)
}

pub const database = saved_state.Database<State>.new()

// Users sign in with an email address that they've shown is theirs. Their session is in a cookie.
pub const store_options: saved_state.Options = saved_state.Options {
  members: members.Options {
    token_transport: :cookie,
    names: :confirmed_emails,
    top_role: Role.admin.rank(),  // so that an admin who leaves can be removed by another
  },
}

pub State is saved_state.Stored {
  keeps_members = true
  keeps_jobs = true
  staff_role = Role.admin.rank()  // Only an admin can call an export that takes `Staff`.

  // This runs after every change, and nothing is saved if a rule is broken. Each `proved require`
  // has `stet prove` show that no mutation can break that rule, including any that's added later.
  // rules.stet and state.tests have the rules under the same headings, and in the same order.
  fn rules(before: State, after: State, edit tx: saved_state.Tx) {
    // A new table won't compile until it's listed here, as a reminder to give it a rule.
    State { names: _, panels: _, versions: _, changes: _, requests: _, history: _, comments: _ } =
      after
    role = roles.with_rank(tx.role)

    // ## Names

    kept_own_names = tx.keeps_rule(
      "only an admin sets someone else's name",
      role is :admin or rules.only_names(before, after, tx.user_id),
    )
    proved require kept_own_names

    kept_names_apart = tx.keeps_rule(
      "nobody is given a name that someone else has",
      rules.keeps_people_apart(before, after),
    )
    proved require kept_names_apart

    kept_names_legible = tx.keeps_rule(
      "a new name isn't blank, and no new name or yarn has a right-to-left override",
      rules.new_names_are_legible(before, after),
    )
    proved require kept_names_legible

    // ## Panels

    kept_programmers_job = tx.keeps_rule(
      "only a programmer changes a panel or issues a version",
      role.does(:programming) or rules.leaves_panels_alone(before, after),
    )
    proved require kept_programmers_job

    kept_changes_on_record = tx.keeps_rule(
      "a change to a panel's style, name, size or yarn is on record, which is never rewritten",
      rules.records_panel_changes(before, after)
        and rules.only_adds_true_changes(before, after, tx.user_id, tx.now),
    )
    proved require kept_changes_on_record

    // This one is checked on each write, but isn't proved.
    tx.guard_rule("a panel isn't given another's name", rules.takes_free_names(before, after))

    // ## Versions

    kept_versions_fixed = tx.keeps_rule(
      "a version is signed by its author, and never changed or removed",
      rules.only_adds_versions(before, after, tx.user_id),
    )
    proved require kept_versions_fixed

    kept_one_successor =
      tx.keeps_rule("a version has only one successor", rules.keeps_succession(before, after))
    proved require kept_one_successor

    kept_scaled_from_knitted = tx.keeps_rule(
      "a correction is scaled from the version that was knitted",
      rules.scales_from_knitted(before, after) and rules.issues_only_corrections(before, after),
    )
    proved require kept_scaled_from_knitted

    kept_origins_true = tx.keeps_rule(
      "a version is its panel's first, a revision that says why, a request's answer, or graded",
      rules.origins_are_true(before, after),
    )
    proved require kept_origins_true

    kept_versions_different = tx.keeps_rule(
      "a version differs from the one that it follows",
      rules.versions_differ(before, after),
    )
    proved require kept_versions_different

    // ## Grading

    kept_graded_from_a_pass = tx.keeps_rule(
      "a size is graded from a passed sample that still stands",
      rules.grades_from_passed_samples(before, after),
    )
    proved require kept_graded_from_a_pass

    kept_graded_counts_offered = tx.keeps_rule(
      "a graded version is one of the choices for another size in the same yarn and repeats",
      rules.grades_like_sizes(before, after),
    )
    proved require kept_graded_counts_offered

    kept_sampled_sizes_ungraded = tx.keeps_rule(
      "grading never replaces a version that was passed, or whose panel has an open request",
      rules.grading_spares_sampled_sizes(before, after),
    )
    proved require kept_sampled_sizes_ungraded

    kept_no_step_in_grading = tx.keeps_rule(
      "grading opens no request, and isn't a step",
      rules.grading_takes_no_step(before, after),
    )
    proved require kept_no_step_in_grading

    // ## Steps and their history

    kept_steps_in_turn = tx.keeps_rule(
      "a request only changes by a recorded step, in its turn and by someone whose job it is",
      rules.only_takes_steps(before, after, role),
    )
    proved require kept_steps_in_turn

    kept_checkers_job = tx.keeps_rule(
      "only a checker enters a measurement or ends a request",
      role.does(:checking) or rules.leaves_samples_alone(before, after),
    )
    proved require kept_checkers_job

    // A visitor's change, or a job's, has rank 0, so the rules above take it for a checker's.
    kept_signed_in = tx.keeps_rule(
      "only someone who is signed in takes a step or comments",
      tx.caller_id != "" or rules.leaves_requests_alone(before, after),
    )
    proved require kept_signed_in

    kept_history_fixed = tx.keeps_rule(
      "the history is signed, and never rewritten",
      rules.only_adds_history(before, after, tx.user_id),
    )
    proved require kept_history_fixed

    kept_history_true = tx.keeps_rule(
      "a step in the history is the next one that its request took",
      rules.only_records_what_happened(before, after, tx.now),
    )
    proved require kept_history_true

    // ## Opening, closing and reopening

    kept_one_open = tx.keeps_rule(
      "a panel has at most one open request",
      rules.opens_one_at_a_time(before, after),
    )
    proved require kept_one_open

    kept_place_among_changes = tx.keeps_rule(
      "a request remembers which of its panel's changes came before it",
      rules.requests_keep_their_place(before, after),
    )
    proved require kept_place_among_changes

    kept_closed_on_current = tx.keeps_rule(
      "a request is only closed at once or after knitting, on a sample of the current version",
      rules.closes_on_current(before, after),
    )
    proved require kept_closed_on_current

    kept_only_good_passes = tx.keeps_rule(
      "a sample is only passed straight away within tolerance, while its panel has no open request",
      rules.passes_only_good_samples(before, after),
    )
    proved require kept_only_good_passes

    kept_no_reopening_past_request = tx.keeps_rule(
      "a closed request isn't reopened past a later one that wasn't withdrawn",
      rules.reopens_only_latest(before, after),
    )
    proved require kept_no_reopening_past_request

    kept_no_reopening_past_grading = tx.keeps_rule(
      "a closed request isn't reopened past a later grading of its panel",
      rules.reopens_only_ungraded(before, after),
    )
    proved require kept_no_reopening_past_grading

    // ## Samples and reasons

    kept_samples_of_versions = tx.keeps_rule(
      "a sample is of a version that its panel has",
      rules.samples_have_versions(before, after),
    )
    proved require kept_samples_of_versions

    kept_other_figures = tx.keeps_rule(
      "a step only changes the figures that it's there to enter",
      rules.steps_keep_figures(before, after),
    )
    proved require kept_other_figures

    kept_reasons_given = tx.keeps_rule(
      "a step has its reason, in its sample or in its note",
      rules.steps_have_reasons(before, after),
    )
    proved require kept_reasons_given

    // ## Comments and limits

    kept_comments_in_place = tx.keeps_rule(
      "a comment follows its request's latest step",
      rules.comments_follow_steps(before, after),
    )
    proved require kept_comments_in_place

    kept_comments_not_blank =
      tx.keeps_rule("a comment isn't blank", rules.comments_say_something(before, after))
    proved require kept_comments_not_blank

    kept_limits_of_200 = tx.keeps_rule(
      "a request takes at most 200 comments, and after 200 steps can only be ended",
      rules.requests_stay_small(before, after),
    )
    proved require kept_limits_of_200
  }
}
