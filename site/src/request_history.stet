// Everything that has happened to a request, oldest first.
import avatar { Avatar }
import widgets/relative_time { RelativeTime }
import ../../share/invisible
import ../../src/requests { ShownEntry, ShownRequest }
import ../../src/versions { ShownVersion }
import ./wording

fn deed(entry: ShownEntry) -> Text {
  knitted = entry.sample.version
  match entry.step {
    :report => "reported a sample of version {knitted}"
    :pass => "passed a sample of version {knitted} straight away"
    :remeasure => "changed the figures, for a sample of version {knitted}"
    :issue => "issued version {entry.current}"
    :send_back => "sent version {entry.current} to be knitted, with no correction"
    :close => "closed this on a sample of version {knitted}"
    :reopen => "reopened this with a sample of version {knitted}"
    :withdraw => "withdrew this"
  }
}

fn figures(entry: ShownEntry, versions: [ShownVersion]) -> Text? {
  sample = entry.sample
  match entry.step {
    :report | :pass | :remeasure | :close | :reopen => "{wording.faults(sample)}: {wording.size(sample.measured)} against {wording.size(sample.intended)}, ±{sample.tolerance} cm"
    :issue | :send_back =>
      wording.totals((try versions.first_where(version => version.number == entry.current)).program)
    :withdraw => none
  }
}

pub view History(request: ShownRequest) {
  <section class="card stack">
    <h2>"History"</h2>
    <ol>
      for i, entry in request.history key i {
        <Item
          author={entry.author}
          deed={deed(entry)}
          figures={figures(entry, request.panel.versions)}
          note={entry.note}
          at={entry.at}
        />
        for j, comment in entry.comments key j {
          <Item author={comment.author} deed="wrote" note={comment.text} at={comment.at}/>
        }
      }
    </ol>
    if request.comment_limit is some(reason) {
      <p class="muted">{reason}</p>
    } else {
      <CommentForm number={request.standing.number}/>
    }
  </section>
}

view Item(author: Str, deed: Str, figures: Text? = none, note: Str, at: Moment) {
  <li>
    <Avatar name={author}/>
    <div>
      <p class="deed"><b>{author}</b> " {deed}"</p>
      if figures is some(line) { <p class="figures muted">{line}</p> }
      if not invisible.is_blank(note) { <p class="note">{note}</p> }
    </div>
    <small class="muted"><RelativeTime at={at} is_past={true}/></small>
  </li>
}

view CommentForm(number: Int) {
  <form
    class="row"
    on.submit={
      await Server.requests.comment(number, form)
      form.reset()
    }
  >
    <div>
      <input
        name="note"
        aria-label="Comment"
        placeholder="Ask or answer a question"
        autocomplete="off"
        required
      />
    </div>
    <button>"Post"</button>
  </form>
}

// What was said in handing the request over, for whoever has it now.
pub view LastNote(request: ShownRequest) {
  if request.history.last() is some(last) and not invisible.is_blank(last.note) {
    <p class="note"><b>"{last.author}: "</b> {last.note}</p>
  }
}
