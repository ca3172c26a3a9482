// The first screen: what's waiting for the programmers, and what's waiting to be knitted.
import icons { Icon }
import widgets/relative_time { RelativeTime }
import ../../src/account
import ../../src/desk { RequestRow }
import ./layout { Shell }
import ./sample_drawing { Thumbnail }
import ./wording

view DeskScreen() at "/" in Shell {
  live me = await Server.account.me()
  live trays = await Server.desk.trays()

  <title>"Desk"</title>
  <header>
    <hgroup>
      <h1>"On the desk"</h1>
      <p>"Whatever has waited longest is at the top."</p>
    </hgroup>
    <div class="row">
      if @me.may_program {
        <a class="button" href="/panels/new"><Icon name={icons.plus}/>"Add a panel"</a>
      }
      if @me.may_check {
        <a class="button primary" href="/report"><Icon name={icons.ruler}/>"Report a sample"</a>
      }
    </div>
  </header>
  <div class="trays">
    <Tray
      title="To correct"
      owner="Programmers"
      is_mine={@me.may_program}
      rows={@trays.to_correct}
      empty="No sample is waiting for new counts."
    />
    <Tray
      title="To knit"
      owner="Checkers"
      is_mine={@me.may_check}
      rows={@trays.to_knit}
      empty="No version is waiting to be knitted."
    />
    <Tray title="Lately closed" rows={@trays.closed} empty="Nothing has been closed yet."/>
  </div>
}

// A tray with no `owner` is waiting for nobody.
view Tray(
  title: Str,
  owner: Str? = none,
  is_mine: Bool = false,
  rows: List<RequestRow>,
  empty: Str,
) {
  <div class="tray" class.mine={is_mine} role="group" aria-label={title}>
    <div class="row">
      <h2>{title}</h2>
      if owner is some(people) {
        <span class="badge" class.primary={is_mine}>{rows.size}</span>
        <small class="muted end">
          if is_mine { "Yours" } else { "{people}" }
        </small>
      }
    </div>
    if rows.is_empty() { <p class="empty">{empty}</p> }
    for row in rows { <RequestCard row={row}/> }
  </div>
}

fn summary(row: RequestRow) -> Text {
  match row.status {
    :to_correct if row.sample.version != row.current => "A sample of an old version"
    :to_correct => wording.faults(row.sample)
    :to_knit => "Knit version {row.current}"
    :closed => "Version {row.sample.version} passed"
    :withdrawn => "Withdrawn"
  }
}

view RequestCard(row: RequestRow) {
  <a
    class="card request {row.status.name}"
    href="/requests/{row.number}"
    aria-label="Request {row.number}: {row.panel.title()}"
  >
    <Thumbnail
      outline={row.panel.outline}
      measured={row.sample.measured}
      intended={row.sample.intended}
    />
    <div>
      <b>{row.panel.title()}</b>
      <p class="summary">{summary(row)}</p>
      <small class="muted">
        "#{row.number} · {row.changed_by} · "
        <RelativeTime at={row.changed_at} is_past={true}/>
      </small>
    </div>
  </a>
}
