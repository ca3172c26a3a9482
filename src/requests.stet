// A request as the page shows it.
import server/backend { User }
import ../share/samples { Sample }
import ./access
import ./account
import ./panels { ShownPanel }
import ./state { Entry, State }
import ./steps { Standing }
import ./versions { ShownVersion }
import ./workflow { Status, Step }

// `current` is the version that the panel had once the step had been taken.
pub data ShownEntry {
  step: Step,
  sample: Sample,
  current: Int,
  note: Text,
  author: Text,
  at: Moment,
}

// `knitted` is the version that the sample is of, `allowed` has the steps that this user can take
// now, and `history` starts with the report.
pub data ShownRequest {
  standing: Standing,
  status: Status,
  panel: ShownPanel,
  sample: Sample,
  knitted: ShownVersion,
  allowed: List<Step>,
  history: List<ShownEntry>,
}

export query one(user: User, db: State, number: Int) -> ShownRequest {
  request = access.request(db, user, number)
  knitted = access.version(db, user, request.panel_id, request.sample.version)
  ShownRequest {
    standing: steps.standing(db, user, number),
    status: request.status,
    panel: panels.shown(db, user, request.panel_id),
    sample: request.sample,
    knitted: versions.shown(db, request.sample.version, knitted),
    allowed: Step.all.filter(
      step => access.does(user, step.job) and step.may_follow(request.status)
    ),
    history: access.history(db, user, number).map(entry => shown_entry(db, entry)),
  }
}

fn shown_entry(db: State, entry: Entry) -> ShownEntry {
  Entry { step, sample, current, note, author_id, at } = entry
  ShownEntry { step, sample, current, note, author: account.name_of(db, author_id), at }
}
