// What the server saves. Rows are held in memory, and each change is synced to a log on disk before
// the reply is sent. rules.stet has what every change has to obey.
import server/members
import server/saved_state
import server/store
import ../share/panel_details { Details }
import ./roles { Role }
import ./rules

pub type UserName = Text
  where not it.is_blank() and it.char_count() <= 100, "Enter a name of up to 100 characters."

pub data Panel { details: Details }

pub data PanelIndexes { name: store.Index<(Text, Text, Text)> }

pub PanelIndexes is store.Indexes<Text, Panel> {
  fn add_keys(edit self, _id: Text, panel: Panel) { @name.add_unique(panel.details.name_key()) }
}

pub type State {
  // By user id. Show these to others, and not email addresses.
  pub names: store.Table<Text, UserName> = store.Table(),
  pub panels: store.Table<Text, Panel, store.InMemory, PanelIndexes> = store.Table(),  // by id
}

pub State is store.Tables

pub const database = saved_state.Database<State>.new()

// Users sign in with an email address that they've shown is theirs. Their session is in a cookie.
pub const store_options: saved_state.Options = saved_state.Options {
  members: members.Options {
    token_transport: :cookie,
    names: :confirmed_emails,
    top_role: Role.admin.rank(),  // so that an admin who leaves can be removed by another
  },
}

pub State is saved_state.Stored {
  keeps_members = true
  keeps_jobs = true
  staff_role = Role.admin.rank()  // Only an admin can call an export that takes `Staff`.

  // This runs after every change, and nothing is saved if a rule is broken. Each `proved require`
  // has `stet prove` show that no mutation can break that rule, including any that's added later.
  fn rules(before: State, after: State, edit tx: saved_state.Tx) {
    // A new table won't compile until it's listed here, as a reminder to give it a rule.
    State { names: _, panels: _ } = after
    role = roles.with_rank(tx.role)

    tx.guard_rule(
      "only an admin sets someone else's name",
      role is :admin or rules.only_names(before, after, tx.user_id),
    )

    kept_programming = tx.keeps_rule(
      "only a programmer changes a panel",
      role.does(:programming) or rules.leaves_panels_alone(before, after),
    )
    proved require kept_programming
  }
}
