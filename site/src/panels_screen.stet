// The list of every panel.
import icons { Icon }
import extra/data_table { Query }
import ../../src/account
import ../../src/panels
import ./layout { Shell }
import ./wording

const columns = [
  data_table.column("panel", "Panel"),
  data_table.column("counts", "Current version", sortable: false),
  data_table.column("yarn", "Yarn and machine", sortable: false, cell_class: "wrap"),
]

view PanelsScreen(
  edit search: Text = "",
  edit sort: Text = "",
  edit page: Int = 1,
  edit page_size: Int = 25,
) at "/panels" in Shell {
  live me = await Server.account.me()
  live found = await Server.panels.list(Query {
    search: @search,
    sort: @sort,
    page: @page,
    page_size: @page_size,
  })

  live query = Query { search: @search, sort: @sort, page: @page, page_size: @page_size }
  live table = data_table.table(
    @found.rows,
    row => row.id,
    columns,
    @query,
    default_sort: "panel",
    server_total: @found.total,
    is_loading: @found.query != @query,
    on.query: (@search, _, @sort, @page, @page_size) = value.parts(),
  )

  <title>"Panels"</title>
  <header>
    <h1>"Panels"</h1>
    if @me.may_program {
      <a class="button primary" href="/panels/new"><Icon name={icons.plus}/>"Add a panel"</a>
    }
  </header>
  <data_table.Search table={@table} label="Search panels"/>
  <data_table.Table table={@table} label="Panels" empty="No panels have been added yet.">
    view cell(row, field) {
      match field {
        "panel" => <a class="row-link" href="/panels/{row.id}">{row.details.title()}</a>
        "counts" => <span>
          <span class="badge">"v{row.current}"</span> " {wording.totals(row.program)}"
        </span>
        else => "{row.details.yarn}"
      }
    }
  </data_table.Table>
  <data_table.Footer table={@table}/>
}
