// The list of every request, open or not.
import locale
import extra/data_table { FilterOption, Query }
import ../../src/desk
import ../../src/workflow { Status }
import ./layout { Shell }
import ./status_badge { StatusBadge }
import ./wording

const statuses =
  Status.all.map(status => FilterOption { value: status.name, label: status_badge.label(status) })

const columns = [
  data_table.column("panel", "Panel", sortable: false, cell_class: "wrap"),
  data_table.column("number", "Request"),
  data_table.column("status", "Status", sortable: false, options: statuses),
  data_table.column("sample", "Latest sample", sortable: false, cell_class: "wrap"),
  data_table.column("changed_at", "Last step"),
]

view RequestsScreen(
  edit search: Text = "",
  edit filter: Text = "",
  edit sort: Text = "",
  edit page: Int = 1,
  edit page_size: Int = 25,
) at "/requests" in Shell {
  live found = await Server.desk.list(Query {
    search: @search,
    filter: @filter,
    sort: @sort,
    page: @page,
    page_size: @page_size,
  })

  live query = Query {
    search: @search,
    filter: @filter,
    sort: @sort,
    page: @page,
    page_size: @page_size,
  }

  live table = data_table.table(
    @found.rows,
    row => "{row.number}",
    columns,
    @query,
    default_sort: "-number",
    server_total: @found.total,
    is_loading: @found.query != @query,
    on.query: (@search, @filter, @sort, @page, @page_size) = value.parts(),
  )

  <title>"Requests"</title>
  <header><h1>"Requests"</h1></header>
  <div class="row">
    <data_table.Search table={@table} label="Search requests"/>
    <data_table.Filter table={@table} field="status"/>
  </div>
  <data_table.Table table={@table} label="Requests" empty="No sample has been reported yet.">
    view cell(row, field) {
      match field {
        "panel" => <a class="row-link" href="/requests/{row.number}">{row.panel.title()}</a>
        "number" => "#{row.number}"
        "status" => <StatusBadge status={row.status}/>
        "sample" => "v{row.sample.version}: {wording.faults(row.sample)}"
        else => "{locale.moment_date(row.changed_at)}, by {row.changed_by}"
      }
    }
  </data_table.Table>
  <data_table.Footer table={@table}/>
}
