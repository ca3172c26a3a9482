// What can keep a closed request from being reopened. A refusal and the request's screen both say
// it in these words.

pub type Obstacle = later_request(number: Int) | later_grading

// A screen draws the middle part as a link.
pub data Wording { before: Text = "", link: Text, after: Text = "" }

pub fn Obstacle.wording(self) -> Wording {
  match self {
    :later_request(number) => Wording {
      link: "Request {number}",
      after: " came later for this panel, so this one can't be reopened.",
    }
    :later_grading => Wording {
      before: "This panel has been graded since this request was closed, so it can't be reopened. ",
      link: "Report the sample afresh.",
    }
  }
}

pub fn Obstacle.refusal(self) -> Text {
  Wording { before, link, after } = @wording()
  "{before}{link}{after}"
}
