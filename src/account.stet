// Signing in, and a user's own account.
import calls { Edit }
import server/backend { Password, Session, User }
import ../share/invisible
import ../share/spelling
import ./access
import ./roles { Role }
import ./state { database, State }

pub type UserName = state.UserName

pub fn name_of(db: State, user_id: Str) -> Text { db.names.get(user_id) else "" }

// Someone who is only invited, or has been disabled, still has their name.
pub fn is_name_taken(db: State, name: Str) -> Bool {
  db.names.count_by(it => it.name, spelling.key(name)) > 0
}

pub fn set_name(edit db: State, user_id: Str, name: UserName) {
  if db.names.get(user_id) != name and invisible.refusal("name", name) is some(reason) {
    fail calls.invalid(reason, field: "name")
  }

  is_their_own = db.names.get(user_id) is some(own) and spelling.key(own) == spelling.key(name)
  if not is_their_own and is_name_taken(db, name) {
    fail calls.invalid("Someone else already has that name.", field: "name")
  }

  db.names.put(user_id, name)
}

// The page goes by `may_check` and `may_program` to offer only what the server would allow.
pub data Me { name: Text, role: Role, may_check: Bool, may_program: Bool }

export query me(user: User, db: State) -> Me {
  Me {
    name: name_of(db, user.id),
    role: roles.with_rank(user.role),
    may_check: access.does(user, :checking),
    may_program: access.does(user, :programming),
  }
}

export mutation rename(user: User, edit db: State, name: Edit<UserName>) -> UserName {
  new_name = name.over(db.names.get(user.id) else fail calls.not_found())
  set_name(edit db, user.id, new_name)
  new_name
}

// People only join by invitation. The page never calls this, but a stranger who does is told why.
export mutation join(
  edit _session: Session,
  name: UserName,
  email: Text,
  password: Password,
  code: Text?,
) by anyone {
  safe to repeat

  _ = (name, email, password, code)
  fail calls.forbidden("You need an invitation to join.")
}

export mutation sign_in(edit session: Session, email: Text, password: Password) by anyone {
  safe to repeat

  backend.sign_in(edit session, email, password, database)
}

export mutation change_password(
  edit session: Session,
  user: User,
  old_password: Password,
  new_password: Password,
) {
  backend.change_password(edit session, user, old_password, new_password, database, (_, _) => {})
}
