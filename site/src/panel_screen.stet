// One panel, with its current counts and every version that it has had.
import fields
import icons { Icon }
import locale
import extra/data_table
import ../../share/counts { Count, Direction }
import ../../share/invisible
import ../../src/account
import ../../src/desk { RequestRow }
import ../../src/panels { ShownChange }
import ../../src/versions { ShownVersion }
import ./graded_versions { GradedFrom }
import ./layout { Heading, Shell }
import ./program_cards { ProgramCards, TicketLink }
import ./status_badge { StatusBadge }
import ./version_warning { VersionWarning }
import ./wording

view PanelScreen(id: Text) at "/panels/{id}" in Shell {
  live me = await Server.account.me()
  live panel = await Server.panels.one(id)
  live panel_requests = await Server.desk.of_panel(id)
  live changes = await Server.panels.changes(id)

  <Heading
    title={@panel.details.title()}
    detail={@panel.details.yarn}
    back="/panels"
    back_to="Panels"
  >
    if @me.may_program {
      <a class="button ghost" href="/panels/{id}/details">"Edit details"</a>
      <a class="button ghost" href="/panels/{id}/copy">"Add another size"</a>
      <a class="button" href="/panels/{id}/versions/{@panel.current.number}/revise">
        <Icon name={icons.pencil}/>
        "Revise by hand"
      </a>
    }
    if @me.may_check and not @panel_requests.any(request => request.is_open) {
      <a class="button primary" href="/panels/{id}/report">
        <Icon name={icons.ruler}/>"Report a sample"
      </a>
    }
  </Heading>
  <section>
    <div class="row">
      <h2>"Version {@panel.current.number} is current"</h2>
      <TicketLink panel_id={id} number={@panel.current.number}/>
    </div>
    <VersionWarning warning={@panel.warning}/>
    <ProgramCards program={@panel.current.program}/>
    <GradedFrom version={@panel.current}/>
  </section>
  <section>
    <h2>"Versions"</h2>
    <VersionTable panel_id={id} newest_first={@panel.versions}/>
  </section>
  <section>
    <h2>"Requests"</h2>
    if @panel_requests.is_empty() {
      <p class="muted">"No sample of this panel has been reported."</p>
    }
    <ul class="list">
      for request in @panel_requests { <RequestItem request={request}/> }
    </ul>
  </section>
  <section>
    <h2>"Changes"</h2>
    if @changes.is_empty() {
      <p class="muted">"No change to its style, name, size or yarn has been recorded."</p>
    }
    <ul class="list changes">
      for i, change in @changes key i { <ChangeItem change={change}/> }
    </ul>
  </section>
}

view ChangeItem(change: ShownChange) {
  <li>
    <div>
      <span class="change note">
        "{change.author} changed {wording.differences(change.was, change.became)}"
      </span>
      <small>{locale.date_time(change.at)}</small>
    </div>
  </li>
}

view RequestItem(request: RequestRow) {
  <li>
    <div>
      <a href="/requests/{request.number}">"Request {request.number}"</a>
      <small>"{wording.faults(request.sample)}, from version {request.sample.version}"</small>
    </div>
    <StatusBadge status={request.status}/>
  </li>
}

// Each change is from the version before.
data VersionRow { version: ShownVersion, stitch_change: Int, row_change: Int }

VersionRow is fields.Fields

fn version_rows(newest_first: [ShownVersion]) -> List<VersionRow> {
  var rows = List<VersionRow>()
  for i, version in newest_first {
    previous = (newest_first.get(i + 1) else version).program
    rows.push(VersionRow {
      version,
      stitch_change: version.program.stitches.total - previous.stitches.total,
      row_change: version.program.rows.total - previous.rows.total,
    })
  }

  rows
}

const columns = [
  data_table.column("number", "Version", has_data: false),
  data_table.column("stitches", "Stitches", has_data: false),
  data_table.column("rows", "Rows", has_data: false),
  data_table.column("why", "Why", cell_class: "wrap", has_data: false),
  data_table.column("issued", "Issued", has_data: false),
]

view VersionTable(panel_id: Str, newest_first: List<ShownVersion>) {
  live rows = version_rows(newest_first)
  live table = data_table.table(@rows, row => "{row.version.number}", columns)

  <data_table.Table table={@table} label="Versions">
    view cell(row, field) {
      version = row.version
      match field {
        "stitches" => <CountCell
          count={version.program.stitches}
          change={row.stitch_change}
          direction={:width}
        />
        "rows" => <CountCell
          count={version.program.rows}
          change={row.row_change}
          direction={:length}
        />
        "why" => <Reason version={version}/>
        "issued" => <div>
          {version.author} <small>{locale.moment_date(version.issued_at)}</small>
        </div>
        else => <a href="/panels/{panel_id}/versions/{version.number}">
          <b>"v{version.number}"</b>
        </a>
      }
    }
  </data_table.Table>
  if @table.page_count > 1 { <data_table.Footer table={@table}/> }
}

view CountCell(count: Count, change: Int, direction: Direction) {
  <div>
    <b>{count.total.with_commas()}</b>
    if change != 0 {
      " " <span class="badge primary">{wording.signed(change)}</span>
    }
    <small>{wording.make_up(count, direction)}</small>
  </div>
}

view Reason(version: ShownVersion) {
  <div>
    match version.origin {
      :first => "First version"
      :revised => "Revised by hand"
      :corrected(request) => <a href="/requests/{request}">"Corrected for request {request}"</a>
      :graded(_) => <GradedFrom version={version}/>
    }
    if not invisible.is_blank(version.note) { <small class="note">{version.note}</small> }
  </div>
}
