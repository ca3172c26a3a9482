// The screens where a checker reports or passes a sample, or replaces its figures.
import calls
import editing { Draft }
import icons { Icon }
import router
import extra/data_table { Query }
import widgets/combobox
import ../../share/notes { Note }
import ../../share/panel_details { Outline }
import ../../share/samples { Sample }
import ../../src/checking
import ../../src/desk
import ../../src/panels
import ../../src/requests { ShownRequest }
import ../../src/targets { Target }
import ./layout { Heading, NoteField, Shell }
import ./sample_card { SampleCard }
import ./sample_fields { SampleFields }

const most_offered = 12

view ChoosePanel() at "/report" in Shell {
  var search = ""
  live found = Server.panels.list(Query { search: @search, page_size: most_offered })

  <Heading title="Which panel is the sample of?" back="/" back_to="Desk"/>
  <div class="card stack long-form picker">
    <combobox.Combobox
      aria-label="Find a panel"
      placeholder="Type its style, name or size"
      autofocus
      mode={:always_open}
      text={@search}
      options={@found?.rows else []}
      no_options={if @found is none { "" } else { "No panel was found. A programmer can add one." }}
      on.input={@search = value}
      on.pick={router.push("/panels/{value.id}/report")}
    >
      view row(panel) {
        <span>{panel.details.title()}</span> <small class="muted">{panel.details.yarn}</small>
      }
    </combobox.Combobox>
    if @found is some(found) and found.total > most_offered {
      <p class="muted">"Keep typing to find one of the other {found.total - most_offered}."</p>
    }
  </div>
}

// A panel's intended size seldom changes, so it comes from its last request or graded version.
fn prefill(edit draft: Draft<Sample>, current: Int, last: Target?) {
  if current == 1 { draft.version.set(1) }
  draft.tolerance.set(last?.tolerance else 1.0)
  if last is some(target) { draft.intended.set(target.intended) }
}

// This doesn't wait for the version, which makes no difference to it.
fn is_good(draft: Draft<Sample>) -> Bool {
  var figures = copy draft
  figures.version.set(1)
  figures.value()?.is_within_tolerance() else false
}

view Report(id: Text) at "/panels/{id}/report" in Shell {
  live panel = await Server.panels.one(id)
  live earlier = await Server.desk.of_panel(id)
  live target = await Server.desk.target_of(id)
  var draft =
    Draft<Sample>.blank().preset((edit new) => prefill(edit new, @panel.current.number, @target))

  // `is_right` comes from the button that was pressed.
  fn send(sample: Sample, note: Note, is_right: Bool) {
    number = if is_right {
      await Server.checking.pass(id, sample, note)
    } else {
      await Server.checking.report(id, sample, note)
    }

    router.push("/requests/{number}")
  }

  <Heading
    title="Report a sample"
    detail={@panel.details.title()}
    back="/panels/{id}"
    back_to="Panel"
  />
  if @earlier.first_where(request => request.is_open) is some(open) {
    <p class="alert warning">
      <span>
        <a href="/requests/{open.number}">"Request {open.number}"</a>
        " is already open for this panel. Add your measurement there."
      </span>
    </p>
  }
  <div class="work">
    <form class="card" edits={edit @draft} key={id} on.submit={await send(form)}>
      <SampleFields sample={edit @draft} versions={@panel.versions}/>
      <NoteField label="Note for the programmer" placeholder="Optional, such as how it was washed"/>
      // Enter presses the first of these, so it never passes a sample.
      <footer>
        <button class="primary" name="is_right" value="false">"Send to the programmers"</button>
        if is_good(@draft) {
          <button class="pass" name="is_right" value="true">"It's right"</button>
        }
      </footer>
    </form>
    <Preview sample={@draft.value()} outline={@panel.details.outline}/>
  </div>
}

view Remeasure(number: Int) at "/requests/{number}/measure" in Shell {
  live request = await Server.requests.one(number)

  <Heading
    title="Change the figures"
    detail={@request.panel.details.title()}
    back="/requests/{number}"
    back_to="Request {number}"
  />
  if @request.step_limit is some(reason) {
    <p class="alert warning">{reason}</p>
  } else {
    <FiguresForm request={@request}/>
  }
}

// The new figures may be of another sample, so its version isn't carried over if there's a choice.
fn fill_from(edit draft: Draft<Sample>, request: ShownRequest) {
  draft.set(request.sample)
  if request.panel.versions.size > 1 { draft.version = Draft.blank() }
}

// A sample's figures belong together, so the form stays with the request as it was opened. If it
// took in a colleague's, one sample's width could be saved under another's version.
view FiguresForm(request: ShownRequest) {
  var opened = request
  var draft = Draft<Sample>.blank().preset((edit new) => fill_from(edit new, @opened))
  live decision = calls.deciding_on(@opened.standing)
  live number = request.standing.number
  live is_out_of_date = request.standing != @opened.standing

  if @is_out_of_date {
    <p class="alert warning" role="alert">
      <span>
        "This request has changed since you opened the form, so these figures can't be saved. "
        <a href="/requests/{@number}">"See what's new"</a>
      </span>
    </p>
  }
  <div class="work">
    <form
      class="card"
      edits={edit @draft}
      key={@opened.standing.revision}
      on.submit={
        await Server.checking.remeasure(@decision.seen, form)
        router.push("/requests/{@number}")
      }
    >
      <SampleFields sample={edit @draft} versions={request.panel.versions}/>
      <NoteField label="Note for the programmer" placeholder="Optional"/>
      <footer>
        <button class="primary" disabled={@is_out_of_date}>"Save the new figures"</button>
      </footer>
    </form>
    <Preview sample={@draft.value()} outline={request.panel.details.outline}/>
  </div>
}

view Preview(sample: Sample?, outline: Outline) {
  if sample is some(entered) {
    <SampleCard sample={entered} outline={outline}/>
  } else {
    <aside class="empty wide-only">
      <Icon name={icons.ruler}/>
      <p>"The sample is drawn here once its figures are in."</p>
    </aside>
  }
}
