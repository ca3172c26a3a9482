// Where a programmer grades a style's other sizes from the one whose sample passed.
import router
import widgets/toasts
import ../../share/notes { Note }
import ../../src/grading { OtherSize, SeenRequest, Sheet }
import ./grading_table { GradingTable, RowInput, SizeRow }
import ./layout { Heading, NoteField, Shell }
import ./wording

view GradingScreen(number: Int) at "/requests/{number}/grade" in Shell {
  live sheet = await Server.grading.sheet(number)

  <Heading
    title="Grade the other sizes"
    detail={@sheet.sampled.details.title()}
    back="/requests/{number}"
    back_to="Request {number}"
  />
  <Grading latest={@sheet}/>
}

// Names what a grading of the picked sizes rests on, and has changed since it was shown.
fn changes(shown: Sheet, latest: Sheet, picked: [SizeRow]) -> List<Text> {
  var changed = List<Text>()
  if picked.is_empty() { return changed }
  if latest.basis != shown.basis {
    changed.push("request {shown.basis.request}")
  } else if latest.sampled != shown.sampled {
    changed.push("size {shown.sampled.details.size}")
  }

  for row in picked {
    seen = row.size.standing
    if not latest.sizes.any(size => size.standing == seen) {
      changed.push("size {seen.details.size}")
    }
  }

  changed
}

fn listed(sheet: Sheet, id: Str) -> read OtherSize? {
  sheet.sizes.first_where(size => size.standing.id == id)
}

view Grading(latest: Sheet) {
  var shown = latest
  var inputs = Map<Text, RowInput>()  // by panel, for those that the programmer has touched

  live rows = @shown.sizes.map(size => SizeRow {
    basis: @shown.basis,
    size,
    input: @inputs.get(size.standing.id) else RowInput {},
  })

  live picked = @rows.filter(row => row.input.is_picked and row.size.refusal is none)
  live changed = changes(@shown, latest, @picked)

  // If this took in a change to what's picked, one press could issue counts that nobody had read.
  task follow {
    run while @changed.is_empty()
    restart on latest

    take_in_latest()
  }

  // Counts that were chosen for one version and intended size could undo a colleague's next.
  fn take_in_latest() {
    for id, edit input in @inputs {
      (was, now) = (listed(@shown, id), listed(latest, id))
      if was?.standing.current != now?.standing.current or was?.intended != now?.intended {
        input = RowInput { ..input, stitches: none, rows: none }
      }
    }

    @shown = latest
  }

  // A size that can no longer be graded only keeps what was typed.
  fn show_latest() {
    take_in_latest()
    for id, edit input in @inputs {
      if not (latest.refusal is none
          and listed(latest, id) is some(size)
          and size.refusal is none) {
        input = RowInput { width: input.width, length: input.length }
      }
    }
  }

  fn issue(note: Note) {
    seen = SeenRequest {
      number: @shown.basis.request,
      revision: @shown.basis.revision,
      panel: @shown.sampled,
    }

    picks = @picked.map(row => row.pick() else panic("the button waits for each intended size"))
    issued = await Server.grading.issue(seen, picks, note)
    toasts.show("{issued.with_noun("version has", "versions have")} been issued.", kind: :success)
    router.push("/requests/{seen.number}")
  }

  if @shown.refusal is some(reason) {
    <p class="alert warning">{reason}</p>
  } else {
    sample = @shown.basis.sample
    <p class="basis">
      "Version {sample.version}, with {wording.totals(@shown.basis.knitted)}, was passed at {wording.size(sample.measured)}. A tick is within ±{sample.tolerance} cm."
    </p>

    // These fields are outside the form, so that Enter in one of them doesn't issue anything.
    <GradingTable rows={@rows} on.enter={@inputs[value.0] = value.1}/>
    if not @rows.is_empty() {
      <form class="card long-form" on.submit={await issue(form)}>
        <NoteField label="Note for each new version" placeholder="Optional"/>
        <Summary picked={@picked}/>
        if not @changed.is_empty() {
          <p class="alert warning" role="alert">
            <span>
              "There's been a change to {@changed.join(" and ")}, which isn't shown yet. "
              <button type="button" class="link" on.click={show_latest()}>"Show the latest"</button>
            </span>
          </p>
        }
        <footer>
          <button
            class="primary"
            disabled={@picked.is_empty() or @picked.any(row => row.pick() is none)}
          >
            "Issue the picked sizes"
          </button>
        </footer>
      </form>
    }
  }
}

view Summary(picked: List<SizeRow>) {
  <ul class="summary">
    if picked.is_empty() { <li class="muted">"No size is picked yet."</li> }
    for row in picked key row.size.standing.id {
      <li><b>"{row.size.standing.details.size}: "</b> {outcome(row)}</li>
    }
  </ul>
}

fn outcome(row: SizeRow) -> Text {
  pick =
    row.pick() else return "needs a width and length from 0.1 to 999.9 cm, to one decimal place"
  (current, program) = (row.size.standing.current, row.size.program)
  if pick.stitches == program.stitches.total and pick.rows == program.rows.total {
    return "stays at version {current}"
  }

  "version {current + 1}, {pick.stitches} × {pick.rows}"
}
