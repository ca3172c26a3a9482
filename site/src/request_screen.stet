// One request: its latest sample, what can be done about it now, and how it got here.
import calls
import icons { Icon }
import ../../share/obstacles { Obstacle, Wording }
import ../../share/scaling
import ../../src/checking
import ../../src/requests { FormerTitle, ShownRequest }
import ./correction_card { CorrectionCard }
import ./graded_versions { GradedSizes }
import ./layout { Heading, Shell }
import ./program_cards { ProgramCards, TicketLink }
import ./reason_dialog { ReasonDialog }
import ./request_history { History, LastNote }
import ./result_form { ResultForm }
import ./sample_card { SampleCard }
import ./status_badge { StatusBadge }

view RequestScreen(number: Int) at "/requests/{number}" in Shell {
  live request = await Server.requests.one(number)
  live panel = @request.panel

  <Heading
    title="Request {number}: {@panel.details.title()}"
    detail={@panel.details.yarn}
    back="/"
    back_to="Desk"
  >
    <StatusBadge status={@request.status}/>
    <a class="button ghost" href="/panels/{@panel.id}">"All versions"</a>
    if @request.allowed.has(:withdraw) { <WithdrawButton request={@request}/> }
    if @request.allowed.has(:remeasure) {
      <a class="button" href="/requests/{number}/measure">"Change the figures"</a>
    }
    if @request.offers_grading {
      <a class="button primary" href="/requests/{number}/grade">"Grade the other sizes"</a>
    }
  </Heading>
  <div class="work">
    <div class="stack">
      if @request.former_title is some(former) { <FormerTitleNotice former={former}/> }
      if @request.step_limit is some(reason) { <p class="alert warning">{reason}</p> }
      match @request.status {
        :to_correct => <ToCorrect request={@request}/>
        :to_knit => <ToKnit request={@request}/>
        :closed => <Closed request={@request}/>
        :withdrawn => <p class="alert">"This request was withdrawn."</p>
      }
      if not @request.graded.is_empty() { <GradedSizes given={@request.graded}/> }
    </div>
    <SampleCard sample={@request.sample} outline={@panel.details.outline}/>
    <History request={@request}/>
  </div>
}

view FormerTitleNotice(former: FormerTitle) {
  <p class="alert warning former-title">
    match former {
      :reported_as(title) => "This was reported as “{title}”."
      :earliest_known(title) => {
        "This was reported before changes were recorded. "
        "The panel's earliest known title is “{title}”."
      }
    }
  </p>
}

view ToCorrect(request: ShownRequest) {
  if request.allowed.has(:issue) {
    <CorrectionCard request={request}/>
  } else if request.step_limit is none {
    <p class="alert">
      <Icon name={icons.hourglass}/>
      <span>"This is with the programmers. It will move to “To knit” when they've answered."</span>
    </p>
  }
}

view ToKnit(request: ShownRequest) {
  live current = request.panel.current

  <section class="card stack">
    <div class="row">
      <h2>"Knit version {@current.number}"</h2>
      <TicketLink panel_id={request.panel.id} number={@current.number}/>
    </div>
    if request.history.last() is some(sent) and sent.current != @current.number {
      <p class="alert warning">
        "Version {sent.current} was sent to be knitted, but {@current.author} has replaced it: {@current.note}"
      </p>
    } else {
      <LastNote request={request}/>
    }
    <ProgramCards program={@current.program}/>
    if scaling.forecast(request.knitted.program, request.sample, @current.program)
        is some((width, length)) {
      <p class="forecast muted">
        "Going by the last sample, it should come out at {width} × {length} cm."
      </p>
    }
  </section>
  if request.allowed.has(:close) {
    <section class="card stack">
      <h2>"How did it come out?"</h2>
      <ResultForm request={request}/>
    </section>
  }
}

view Closed(request: ShownRequest) {
  <p class="alert success">
    <Icon name={icons.circle_check}/>
    <span>"Version {request.sample.version} was knitted and passed."</span>
  </p>
  for i, obstacle in request.obstacles key i {
    <ObstacleNotice obstacle={obstacle} panel_id={request.panel.id}/>
  }
  if request.allowed.has(:reopen) {
    <details class="card">
      <summary>"Reopen it with a later sample"</summary>
      <ResultForm request={request}/>
    </details>
  }
}

view ObstacleNotice(obstacle: Obstacle, panel_id: Str) {
  Wording { before, link, after } = obstacle.wording()
  address: Href = match obstacle {
    :later_request(number) => "/requests/{number}"
    :later_grading => "/panels/{panel_id}/report"
  }

  <p class="alert"><span>{before} <a href={address}>{link}</a> {after}</span></p>
}

view WithdrawButton(request: ShownRequest) {
  live decision = calls.deciding_on(request.standing)
  var is_asking = false

  <button class="ghost" on.click={@is_asking = true}>"Withdraw"</button>
  if @is_asking {
    <ReasonDialog
      title="Withdraw request {request.standing.number}"
      question="Why isn't it needed?"
      accept="Withdraw it for good"
      on.accept={await Server.checking.withdraw(@decision.seen, value)}
      on.close={@is_asking = false}
    />
  }
}
