// The screens where a programmer adds a panel, renames one, or revises one by hand.
import editing { Draft }
import router
import widgets/toasts
import ../../share/typed_counts { TypedProgram }
import ../../src/panels { NewPanel, ShownPanel }
import ../../src/versions
import ./layout { Heading, NoteField, Shell }
import ./panel_fields { DetailsFields, ProgramFields }

view AddPanel() at "/panels/new" in Shell {
  <Heading title="Add a panel" back="/panels" back_to="Panels"/>
  <NewPanelForm like={none}/>
}

view AddSize(id: Text) at "/panels/{id}/copy" in Shell {
  live panel = await Server.panels.one(id)

  <Heading title="Add another size" back="/panels/{id}" back_to={@panel.details.title()}/>
  <NewPanelForm like={@panel}/>
}

// A size has the same yarn and pattern as the rest of its style, but its own totals.
fn fill_from(edit draft: Draft<NewPanel>, like: ShownPanel) {
  draft.set(NewPanel { details: like.details, program: typed_counts.of(like.current.program) })
  draft.details.size = Draft.blank()
  draft.program.stitches.total = Draft.blank()
  draft.program.rows.total = Draft.blank()
}

view NewPanelForm(like: ShownPanel?) {
  var draft = Draft<NewPanel>.blank()
    .preset((edit new) => if like is some(other) { fill_from(edit new, other) })

  <form
    class="card long-form"
    edits={edit @draft}
    key={1}
    on.submit={
      id = await Server.panels.add(form)
      router.push("/panels/{id}")
    }
  >
    <DetailsFields details={edit @draft.details}/>
    <ProgramFields program={edit @draft.program}/>
    <footer><button class="primary">"Add panel"</button></footer>
  </form>
}

view EditDetails(id: Text) at "/panels/{id}/details" in Shell {
  live panel = await Server.panels.one(id)
  var draft = Draft.of(@panel.details)

  <Heading title="Edit details" back="/panels/{id}" back_to={@panel.details.title()}/>
  <form
    class="card long-form"
    edits={edit @draft}
    key={id}
    on.submit={
      await Server.panels.update(id, form)
      router.push("/panels/{id}")
    }
  >
    <DetailsFields details={edit @draft}/>
    <footer><button class="primary">"Save"</button></footer>
  </form>
}

// The version that's being followed is in the address, so it can't change under the programmer.
view Revise(id: Text, number: Int) at "/panels/{id}/versions/{number}/revise" in Shell {
  live panel = await Server.panels.one(id)
  live followed = await Server.versions.one(id, number)
  var draft =
    Draft<TypedProgram>.blank().preset((edit new) => new.set(typed_counts.of(@followed.program)))

  <Heading title="Revise version {number}" back="/panels/{id}" back_to={@panel.details.title()}/>
  if @panel.current.number != number {
    <p class="alert warning long-form">
      <span>
        "{@panel.current.author} has issued version {@panel.current.number}. "
        <a href="/panels/{id}/versions/{@panel.current.number}/revise">"Start from that one"</a>
      </span>
    </p>
  }
  <form
    class="card long-form"
    edits={edit @draft}
    key={number}
    on.submit={
      issued = await Server.versions.revise(id, number, form)
      toasts.show("Version {issued} has been issued.", kind: :success)
      router.push("/panels/{id}")
    }
  >
    <ProgramFields program={edit @draft}/>
    <NoteField label="Why it's changing" required/>
    <footer><button class="primary">"Issue version {number + 1}"</button></footer>
  </form>
}
