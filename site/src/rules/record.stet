// What the service knows about one interview.

pub table Part  | label: Str {
  coding        | "Coding"
  debugging     | "Debugging"
  design        | "Design"
  communication | "Communication"
}

pub table QuestionSet | label: Str {
  chat_server         | "Chat server"
  log_parser          | "Log parser"
  rate_limiter        | "Rate limiter"
  ride_matcher        | "Ride matcher"
  seat_booking        | "Seat booking"
}

// How the candidate did in a client's final round, if the service ever heard.
pub type Outcome = good | weak | unknown

pub type Score = Int where 0 <= it <= 100

pub data Scores { coding: Score, debugging: Score, design: Score, communication: Score }

pub fn Scores.of(self, part: Part) -> Score {
  match part {
    :coding => @coding
    :debugging => @debugging
    :design => @design
    :communication => @communication
  }
}

pub proof fn each_part_has_its_own_score(scores: Scores) {
  claim scores.of(:coding) == scores.coding and scores.of(:debugging) == scores.debugging
  claim scores.of(:design) == scores.design and scores.of(:communication) == scores.communication
}

pub data Record {
  key id: Int,
  name: Text,
  question_set: QuestionSet,
  scores: Scores,
  outcome: Outcome,
}
