import widgets/dialog
import ../../share/notes { Note }
import ./layout { NoteField }

// Asks for the reason that a step needs.
pub view ReasonDialog(title: Str, question: Str, accept: Str, on.accept: Note, on.close) {
  fn send(note: Note) {
    await on.accept(note)
    await on.close()
  }

  <dialog.Dialog aria-label={title} on.close={on.close()}>
    <form on.submit={await send(form)}>
      <h2>{title}</h2>
      <NoteField label={question} required autofocus/>
      <footer>
        <button type="button" on.click={on.close()}>"Cancel"</button>
        <button class="primary">{accept}</button>
      </footer>
    </form>
  </dialog.Dialog>
}
