// Who may do what. Changing a panel or a request takes the right job. Reading one only takes being
// signed in, so lookup.stet has that.
import calls
import server/backend { Tx, User }
import ./roles { Job }

pub fn does(user: User, job: Job) -> Bool { roles.with_rank(user.role).does(job) }

// This is for a query, which has no Tx to give to `permit`.
pub fn check_does(user: User, job: Job) {
  if not does(user, job) { fail calls.forbidden(refusal(job)) }
}

// A visitor has the same rank as a checker, so a role alone doesn't show that there's a caller.
pub fn check_signed_in(tx: Tx) {
  claim succeeds == (tx.caller_id != "")

  if tx.caller_id == "" { fail calls.forbidden("Sign in first.") }
}

// This takes the role from the change itself, which is where `State.rules` looks for it.
pub fn permit(tx: Tx, job: Job) {
  claim succeeds == (tx.caller_id != "" and roles.with_rank(tx.role).does(job))

  check_signed_in(tx)
  if not roles.with_rank(tx.role).does(job) { fail calls.forbidden(refusal(job)) }
}

table refusal(job: Job) -> Str {
  :checking    => "Only a sample checker can do that."
  :programming => "Only a programmer can do that."
}
