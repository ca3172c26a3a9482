#!/bin/sh
# Nobody decides on a request that has changed since they saw it. In a copy of the project, this adds
# a mutation that skips that check, in each of several ways, and fails unless stet refuses them all.
project=$(cd "$(dirname "$0")/.." && pwd) || exit
copy=$(mktemp -d) || exit
trap 'rm -rf "$copy"' EXIT
cd "$project" && cp -R package.stet proofs saved share site src "$copy" && cd "$copy" || exit

# $1 is how the mutation saves the request and its step, and $2 is part of what stet has to say.
expect_refused() {
  cat "$project/src/checking.stet" - >src/checking.stet <<END

export mutation drop(user: User, edit db: State, edit tx: Tx, number: Int, note: Note) {
  access.permit(tx, :checking)
  request = lookup.request(db, user, number)
  if not request.status.is_open() { fail calls.invalid("It has ended.") }
  steps.check_has_reason(note, "Say why.")
  (revision, sample) = (request.revision + 1, request.sample)
  current = lookup.panel(db, user, request.panel_id).current
  withdrawn = Request { ..request, status: :withdrawn, revision, changed_at: tx.now }
  entry = state.Entry { step: :withdraw, sample, current, note, author_id: tx.user_id, at: tx.now }
  $1
}
END
  if said=$(stet prove src/main.stet 2>&1) || ! echo "$said" | grep -qF "$2"; then
    printf '%s\n' "$said" "stet should have refused this, saying $2:" "$1"
    exit 1
  fi
}

expect_refused 'db.requests.put(number, withdrawn)
  db.history.insert((number, revision), entry)' private-field
expect_refused 'var requests = copy db.requests, history = copy db.history
  requests.put(number, withdrawn)
  history.insert((number, revision), entry)
  db = State { ..db, requests, history }' private-field
expect_refused 'db.save_step(number, withdrawn, entry)' other-route
expect_refused '_ = (withdrawn, entry)
  withdraw(user, edit db, edit tx, Seen.of(steps.standing(db, user, number)), note)' other-route
