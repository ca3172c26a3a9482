// Where a checker enters a new sample, and either passes it or sends it back.
import calls
import editing { Draft }
import widgets/toasts
import ../../share/notes { Note }
import ../../share/samples { Measurement }
import ../../src/checking
import ../../src/requests { ShownRequest }
import ./layout { NoteField }
import ./sample_card { Readings }
import ./sample_fields { SizeFields, VersionField }
import ./wording

pub view ResultForm(request: ShownRequest) {
  live decision = calls.deciding_on(request.standing)
  var draft = Draft<Measurement>.blank()
  var wants_to_close: Bool? = none  // until they overrule the tolerance

  live sample = @draft.value().map(knitted => request.sample.followed_by(knitted))
  live is_good = @sample?.is_within_tolerance() else true
  live may_close = request.allowed.has(:close)
  live may_reopen = request.allowed.has(:reopen)
  live is_closing = @may_close and (@wants_to_close else @is_good)

  fn send(knitted: Measurement, note: Note) {
    if @is_closing {
      await Server.checking.close(@decision.seen, knitted, note)
      toasts.show("The request has been closed.", kind: :success)
    } else {
      await Server.checking.reopen(@decision.seen, knitted, note)
      toasts.show("The request has gone back to the programmers.")
    }
  }

  <form
    class="result"
    edits={edit @draft}
    key={request.standing.number}
    on.submit={await send(form)}
  >
    <p class="muted">
      "It should be {wording.size(request.sample.intended)}, to within {request.sample.tolerance} cm."
    </p>
    <VersionField version={edit @draft.version} versions={request.panel.versions}/>
    <SizeFields kind="Measured" size={edit @draft.measured}/>
    if @sample is some(entered) {
      <Readings sample={entered}/>
      if not @may_reopen and not @is_closing {
        <p>
          "To pass it anyway, press “It's right”. Otherwise withdraw this request, and report it afresh."
        </p>
      }
      if @may_close {
        <Verdict
          is_closing={@is_closing}
          may_reopen={@may_reopen}
          on.choose={@wants_to_close = if value == @is_good { none } else { value }}
        />
      }
    }
    <NoteField
      label="Note"
      placeholder={
        if @is_closing and not @is_good { "Say why it's acceptable" } else { "Optional" }
      }
    />
    <footer>
      // Even if it can't be reopened, a bad sample is only passed once the checker has said so.
      <button class="primary" disabled={not @is_closing and not @may_reopen}>
        if @is_closing or not @may_reopen { "Close the request" } else { "Reopen the request" }
      </button>
    </footer>
  </form>
}

view Verdict(is_closing: Bool, may_reopen: Bool, on.choose: Bool) {
  <div class="segmented" role="group" aria-label="Your verdict">
    <button type="button" aria-pressed={is_closing} on.click={on.choose(true)}>"It's right"</button>
    if may_reopen {
      <button type="button" aria-pressed={not is_closing} on.click={on.choose(false)}>
        "It needs correcting"
      </button>
    }
  </div>
}
