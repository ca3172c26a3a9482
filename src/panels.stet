// The factory's panels, which programmers add and rename.
import calls { Edit }
import fields
import extra/data_table { Query, ServerPage }
import extra/text_order
import server/backend { Tx, User }
import ../share/counts { Program }
import ../share/invisible
import ../share/panel_details { Details }
import ../share/typed_counts { TypedProgram }
import ./access
import ./account
import ./lookup
import ./search { Search }
import ./state { Change, Panel, State, Version }
import ./versions { ShownVersion }
import ./warnings { Warning }

pub data PanelRow { key id: Text, details: Details, current: Int, program: Program }

pub PanelRow is fields.Fields

export query list(user: User, db: State, query: Query) -> ServerPage<PanelRow> {
  var found = lookup.all_panels(db, user)
  wanted = Search(query.search_words(), found.map(((_, panel)) => panel.details))
  found.retain(((_, panel)) => wanted.matches("{panel.details.title()} {panel.details.yarn}"))
  text_order.sort_by(edit found, ((_, panel)) => panel.details.title())
  if query.order("panel").is_descending { found.reverse() }
  page = query.page_of(found)
  rows = page.rows.map(((id, panel)) => listed(db, user, id, panel))
  ServerPage { rows, total: page.total, query: page.query }
}

fn listed(db: State, user: User, id: Str, panel: Panel) -> PanelRow {
  program = lookup.current_program(db, user, id)
  PanelRow { id, details: panel.details, current: panel.current, program }
}

// `versions` has them all, newest first. `warning` is about the current one.
pub data ShownPanel {
  id: Text,
  details: Details,
  current: ShownVersion,
  warning: Warning?,
  versions: List<ShownVersion>,
}

export query one(user: User, db: State, id: Text) -> ShownPanel { shown(db, user, id) }

pub fn shown(db: State, user: User, id: Str) -> ShownPanel {
  panel = lookup.panel(db, user, id)
  ShownPanel {
    id,
    details: panel.details,
    current: versions.shown(db, panel.current, lookup.current_version(db, user, id)),
    warning: warnings.of_panel(db, user, id),
    versions: lookup.versions(db, user, id)
      .map(((number, saved)) => versions.shown(db, number, saved)),
  }
}

pub data ShownChange { was: Details, became: Details, author: Text, at: Moment }

// Gives the newest first. They aren't in `ShownPanel`, since a request's screen loads that too.
export query changes(user: User, db: State, id: Text) -> List<ShownChange> {
  lookup.changes(db, user, id).map(change => {
    Change { was, became, author_id, at } = change
    ShownChange { was, became, author: account.name_of(db, author_id), at }
  })
}

pub data NewPanel { details: Details, program: TypedProgram }

// Adds a panel with its first version, and returns its id.
export mutation add(_user: User, edit db: State, edit tx: Tx, panel: NewPanel) -> Text {
  claim if succeeds {
    db.panels.row(result)?.details == panel.details
      and versions.has_counts(db, result, 1, panel.program)
  }

  access.permit(tx, :programming)
  id = tx.new_id()
  check_legible(panel.details, none)
  check_name_is_free(db, id, panel.details)
  program = versions.checked(panel.program)
  db.panels.insert(id, Panel { details: panel.details, current: 1 })
  db.versions.insert((id, 1), Version {
    program,
    origin: :first,
    note: "",
    author_id: tx.user_id,
    issued_at: tx.now,
  })

  id
}

export mutation update(
  user: User,
  edit db: State,
  edit tx: Tx,
  id: Text,
  change: Edit<Details>,
) -> Details {
  access.permit(tx, :programming)
  panel = lookup.panel(db, user, id)
  details = change.over(panel.details)
  check_legible(details, panel.details)
  is_renamed = details.labels() != panel.details.labels()
  if is_renamed { check_name_is_free(db, id, details) }
  if is_renamed or details.yarn != panel.details.yarn {
    db.changes.insert((id, db.changes.count_under(id) + 1), Change {
      was: panel.details,
      became: details,
      author_id: tx.user_id,
      at: tx.now,
    })
  }

  db.panels.put(id, Panel { ..panel, details })
  details
}

// A detail that stays as it `was` isn't checked, since an earlier release may have let it in.
fn check_legible(details: Details, was: Details?) {
  if was?.style != details.style { refuse(invisible.refusal("style", details.style)) }
  if was?.name != details.name { refuse(invisible.refusal("name", details.name)) }
  if was?.size != details.size { refuse(invisible.refusal("size", details.size)) }
  if was?.yarn != details.yarn { refuse(invisible.refusal_if_optional("yarn", details.yarn)) }
}

fn refuse(refusal: Text?) {
  if refusal is some(reason) { fail calls.invalid(reason) }
}

fn check_name_is_free(db: State, id: Str, details: Details) {
  for row in db.panels.all_with_key(it => it.name, details.name_key()) {
    if row.key() != id {
      fail calls.invalid("There's already a panel called {row.value().details.title()}.")
    }
  }
}
