// What a programmer sees while a request is theirs to answer.
import calls
import widgets/toasts
import ../../share/counts { Direction, Total }
import ../../share/scaling { Scaling }
import ../../src/correcting
import ../../src/requests { ShownRequest }
import ./choices { Choices }
import ./count_choice { chosen_of }
import ./layout { NoteField }
import ./reason_dialog { ReasonDialog }
import ./request_history { LastNote }
import ./wording

fn scaling_of(request: ShownRequest, direction: Direction) -> Scaling {
  scaling.of(request.knitted.program, request.sample, direction)
}

pub view CorrectionCard(request: ShownRequest) {
  live decision = calls.deciding_on(request.standing)
  var picked_stitches: Total? = none
  var picked_rows: Total? = none
  var is_sending_back = false

  live width = scaling_of(request, :width)
  live length = scaling_of(request, :length)
  live stitches = chosen_of(@width, @picked_stitches)
  live rows = chosen_of(@length, @picked_rows)
  live current = request.panel.current.number
  live is_outdated = request.sample.version != @current
  live is_unchanged = @stitches == @width.current.total and @rows == @length.current.total

  <form
    class="card"
    on.submit={
      issued = await Server.correcting.issue(@decision.seen, @stitches, @rows, form)
      toasts.show("Version {issued} has gone to the checkers.", kind: :success)
    }
  >
    <h2>"New counts, scaled from version {request.sample.version}"</h2>
    <LastNote request={request}/>
    if @is_outdated { <Outdated request={request}/> }
    <Choices
      scaling={@width}
      direction={:width}
      chosen={if @is_outdated { none } else { @stitches }}
      on.choose={@picked_stitches = value}
    />
    <Choices
      scaling={@length}
      direction={:length}
      chosen={if @is_outdated { none } else { @rows }}
      on.choose={@picked_rows = value}
    />
    if not @is_outdated {
      <NoteField label="Note for the checker" placeholder="Optional"/>
    }
    <footer>
      <button type="button" class.primary={@is_outdated} on.click={@is_sending_back = true}>
        "Send version {@current} to be knitted"
      </button>
      if not @is_outdated {
        <button class="primary" disabled={@is_unchanged}>
          if @is_unchanged {
            "Choose a new count to issue"
          } else {
            "Issue version {@current + 1}: {@stitches} × {@rows}"
          }
        </button>
      }
    </footer>
  </form>
  if @is_sending_back {
    <ReasonDialog
      title="Send version {@current} to be knitted"
      question="Why is there no correction?"
      accept="Send to the checkers"
      on.accept={await Server.correcting.send_back(@decision.seen, value)}
      on.close={@is_sending_back = false}
    />
  }
}

view Outdated(request: ShownRequest) {
  current = request.panel.current

  <p class="alert warning">
    "This sample is of version {request.sample.version}, but {current.author} has since issued version {current.number}, with {wording.totals(current.program)}. That has to be knitted before it can be corrected."
  </p>
}
