// The steps that a request goes through, and whose job each one is.
import ./roles { Job }

pub type Status = to_correct | to_knit | closed | withdrawn

pub fn Status.is_open(self) -> Bool { self is :to_correct | :to_knit }

// `send_back` asks for the current version to be knitted, with no correction. `pass` takes the
// place of a report, for a sample that's right first time.
pub table Step | job: Job     | leads_to: Status {
  report       | :checking    | :to_correct
  remeasure    | :checking    | :to_correct
  issue        | :programming | :to_knit
  send_back    | :programming | :to_knit
  close        | :checking    | :closed
  reopen       | :checking    | :to_correct
  withdraw     | :checking    | :withdrawn
  pass         | :checking    | :closed
}

// `status` is none for a request that doesn't exist yet.
pub table Step.may_follow(self, status: Status?) -> Bool {
  :report or :pass                   | none                                => true
  :remeasure or :issue or :send_back | some(:to_correct)                   => true
  :close                             | some(:to_knit)                      => true
  :reopen                            | some(:to_knit) or some(:closed)     => true
  :withdraw                          | some(:to_correct) or some(:to_knit) => true
  _                                  | _                                   => false
}

// The rules and the mutations both go by the tables above, so only these would notice a slip in
// them.
claim every step: Step { (step.job is :programming) == (step is :issue | :send_back) }

claim every step: Step {
  (step.leads_to is :to_knit) == (step is :issue | :send_back)
    and (step.leads_to is :closed) == (step is :close | :pass)
    and (step.leads_to is :withdrawn) == (step is :withdraw)
}

// A request starts with a report or a pass, a withdrawal is final, and a closed one can only be
// reopened.
claim every step: Step {
  step.may_follow(none) == (step is :report | :pass)
    and not step.may_follow(some(:withdrawn))
    and step.may_follow(some(:closed)) == (step is :reopen)
}

// Once a programmer has answered, the figures can't be replaced, and nobody can answer again.
claim every step: Step {
  step.may_follow(some(:to_knit)) == (step is :close | :reopen | :withdraw)
}

claim every status: Status { status.is_open() == (status is not :closed | :withdrawn) }
