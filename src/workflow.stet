// The steps that a request goes through, and whose job each one is.
import ./roles { Job }

pub type Status = to_correct | to_knit | closed | withdrawn

pub fn Status.is_open(self) -> Bool { self is :to_correct | :to_knit }

// `send_back` asks for the current version to be knitted, with no correction.
pub table Step | job: Job     | leads_to: Status {
  report       | :checking    | :to_correct
  remeasure    | :checking    | :to_correct
  issue        | :programming | :to_knit
  send_back    | :programming | :to_knit
  close        | :checking    | :closed
  reopen       | :checking    | :to_correct
  withdraw     | :checking    | :withdrawn
}

// `status` is none for a request that doesn't exist yet.
pub table Step.may_follow(self, status: Status?) -> Bool {
  :report                            | none                                => true
  :remeasure or :issue or :send_back | some(:to_correct)                   => true
  :close                             | some(:to_knit)                      => true
  :reopen                            | some(:to_knit) or some(:closed)     => true
  :withdraw                          | some(:to_correct) or some(:to_knit) => true
  _                                  | _                                   => false
}
