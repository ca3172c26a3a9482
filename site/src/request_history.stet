// Everything that has happened to a request, oldest first.
import avatar { Avatar }
import widgets/relative_time { RelativeTime }
import ../../src/requests { ShownEntry, ShownRequest }
import ../../src/versions { ShownVersion }
import ./wording

fn deed(entry: ShownEntry) -> Text {
  knitted = entry.sample.version
  match entry.step {
    :report => "reported a sample of version {knitted}"
    :remeasure => "changed the figures, for a sample of version {knitted}"
    :issue => "issued version {entry.current}"
    :send_back => "sent version {entry.current} to be knitted, with no correction"
    :close => "closed this on a sample of version {knitted}"
    :reopen => "reopened this with a sample of version {knitted}"
    :withdraw => "withdrew this"
  }
}

fn figures(entry: ShownEntry, versions: [ShownVersion]) -> Text? {
  sample = entry.sample
  match entry.step {
    :report | :remeasure | :close | :reopen => "{wording.faults(sample)}: {wording.size(sample.measured)} against {wording.size(sample.intended)}"
    :issue | :send_back =>
      wording.totals((try versions.first_where(version => version.number == entry.current)).program)
    :withdraw => none
  }
}

pub view History(request: ShownRequest) {
  <section class="card stack">
    <h2>"History"</h2>
    <ol>
      for i, entry in request.history key i {
        <li>
          <Avatar name={entry.author}/>
          <div>
            <p class="deed"><b>{entry.author}</b> " {deed(entry)}"</p>
            if figures(entry, request.panel.versions) is some(line) {
              <p class="figures muted">{line}</p>
            }
            if not entry.note.is_blank() { <p class="note">{entry.note}</p> }
          </div>
          <small class="muted"><RelativeTime at={entry.at} is_past={true}/></small>
        </li>
      }
    </ol>
  </section>
}

// What was said in handing the request over, for whoever has it now.
pub view LastNote(request: ShownRequest) {
  if request.history.last() is some(last) and not last.note.is_blank() {
    <p class="note"><b>"{last.author}: "</b> {last.note}</p>
  }
}
