// The factory's panels, which programmers add.
import calls
import fields
import text_search
import extra/data_table { Query, ServerPage }
import extra/text_order
import server/backend { Tx, User }
import ../share/panel_details { Details }
import ./access
import ./state { Panel, State }

pub data PanelRow { key id: Text, details: Details }

pub PanelRow is fields.Fields

export query list(user: User, db: State, query: Query) -> ServerPage<PanelRow> {
  var rows =
    access.all_panels(db, user).map(((id, panel)) => PanelRow { id, details: panel.details })
  words = query.search_words()
  rows.retain(row => {
    words.all(word => text_search.contains("{row.details.title()} {row.details.yarn}", word))
  })

  text_order.sort_by(edit rows, row => row.details.title())
  if query.order("panel").is_descending { rows.reverse() }
  query.page_of(rows)
}

// Returns the new panel's id.
export mutation add(_user: User, edit db: State, edit tx: Tx, details: Details) -> Text {
  access.permit(tx, :programming)
  id = tx.new_id()
  check_name_is_free(db, id, details)
  db.panels.insert(id, Panel { details })
  id
}

fn check_name_is_free(db: State, id: Str, details: Details) {
  (other_id, other) = db.panels.find(it => it.name, details.name_key()) else return
  if other_id != id {
    fail calls.invalid("There's already a panel called {other.details.title()}.")
  }
}
