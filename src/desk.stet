// The lists of requests: those on the desk now, and all that there have been.
import fields
import extra/data_table { Query, ServerPage }
import server/backend { User }
import ../share/panel_details { Details }
import ../share/samples { Sample }
import ./account
import ./lookup
import ./search { Search }
import ./state { Request, State }
import ./targets { Target }
import ./workflow { Status }

// `changed_by` took its last step, and `current` is its panel's version.
pub data RequestRow {
  key number: Int,
  panel: Details,
  status: Status,
  is_open: Bool,
  sample: Sample,
  current: Int,
  changed_by: Text,
  changed_at: Moment,
}

pub RequestRow is fields.Fields

fn listed(db: State, user: User, number: Int, request: Request) -> RequestRow {
  panel = lookup.panel(db, user, request.panel_id)
  RequestRow {
    number,
    panel: panel.details,
    status: request.status,
    is_open: request.status.is_open(),
    sample: request.sample,
    current: panel.current,
    changed_by: account.name_of(db, lookup.last_entry(db, user, number).author_id),
    changed_at: request.changed_at,
  }
}

// The open ones start with the one that has waited longest, and `closed` with the latest.
pub data Trays { to_correct: List<RequestRow>, to_knit: List<RequestRow>, closed: List<RequestRow> }

const closed_shown = 5

export query trays(user: User, db: State) -> Trays {
  var open =
    lookup.open_requests(db, user).map(((number, saved)) => listed(db, user, number, saved))
  open.sort_by(row => (row.changed_at, row.number))
  closed = lookup.latest_closed(db, user, closed_shown)
  Trays {
    to_correct: open.filter(row => row.status is :to_correct),
    to_knit: open.filter(row => row.status is :to_knit),
    closed: closed.map(((number, saved)) => listed(db, user, number, saved)),
  }
}

export query list(user: User, db: State, query: Query) -> ServerPage<RequestRow> {
  ticked = query.filter_values("status")
  statuses = Status.all.filter(status => ticked.is_empty() or ticked.has(status.name))
  wanted =
    Search(query.search_words(), lookup.all_panels(db, user).map(((_, panel)) => panel.details))
  var found = lookup.all_requests(db, user)
  found.retain(((number, request)) => {
    title = lookup.panel(db, user, request.panel_id).details.title()
    statuses.has(request.status) and wanted.matches("#{number} {number} {title}")
  })

  order = query.order("-number")
  if order.field == "changed_at" { found.sort_by(((_, request)) => request.changed_at) }
  if order.is_descending { found.reverse() }
  page = query.page_of(found)
  rows = page.rows.map(((number, request)) => listed(db, user, number, request))
  ServerPage { rows, total: page.total, query: page.query }
}

// Gives the newest first.
export query of_panel(user: User, db: State, panel_id: Text) -> List<RequestRow> {
  lookup.requests_of(db, user, panel_id).map(((number, saved)) => listed(db, user, number, saved))
}

// Gives what a new report of this panel starts with.
export query target_of(user: User, db: State, panel_id: Text) -> Target? {
  targets.latest(db, user, panel_id)
}
