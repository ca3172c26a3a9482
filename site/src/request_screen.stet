// One request: its latest sample, what can be done about it now, and how it got here.
import ../../src/requests
import ./correction_card { CorrectionCard }
import ./layout { Heading, Shell }
import ./request_history { History }
import ./sample_card { SampleCard }
import ./status_badge { StatusBadge }

view RequestScreen(number: Int) at "/requests/{number}" in Shell {
  live request = await Server.requests.one(number)
  live panel = @request.panel

  <Heading
    title="Request {number}: {@panel.details.title()}"
    detail={@panel.details.yarn}
    back="/"
    back_to="Desk"
  >
    <StatusBadge status={@request.status}/>
    <a class="button ghost" href="/panels/{@panel.id}">"All versions"</a>
    if @request.allowed.has(:remeasure) {
      <a class="button" href="/requests/{number}/measure">"Change the figures"</a>
    }
  </Heading>
  <div class="work">
    <div class="stack">
      if @request.allowed.has(:issue) { <CorrectionCard request={@request}/> }
      <History request={@request}/>
    </div>
    <SampleCard sample={@request.sample} outline={@panel.details.outline}/>
  </div>
}
