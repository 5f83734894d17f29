// The points that a scheme adds to each part's mark, to allow for a hard or an easy question set.
import json { Json }
import ./record { Part, QuestionSet, Record, Score, Scores }
import ./typed { Refused }

pub const max_allowance = 20

pub type Allowance = Int where -max_allowance <= it <= max_allowance

pub data ForSet {
  coding: Allowance = 0,
  debugging: Allowance = 0,
  design: Allowance = 0,
  communication: Allowance = 0,
}

pub data Allowances {
  chat_server: ForSet = ForSet {},
  log_parser: ForSet = ForSet {},
  rate_limiter: ForSet = ForSet {},
  ride_matcher: ForSet = ForSet {},
  seat_booking: ForSet = ForSet {},
}

pub Allowances is Json

pub const no_allowances = Allowances {}

claim every set: QuestionSet, part: Part { no_allowances.of(set, part) == 0 }

pub fn Allowances.filled_by(points: pure fn(QuestionSet, Part) -> Allowance) -> Allowances {
  claim every set: QuestionSet, part: Part { result.of(set, part) == points(set, part) }

  Allowances {
    chat_server: ForSet.filled_by(part => points(:chat_server, part)),
    log_parser: ForSet.filled_by(part => points(:log_parser, part)),
    rate_limiter: ForSet.filled_by(part => points(:rate_limiter, part)),
    ride_matcher: ForSet.filled_by(part => points(:ride_matcher, part)),
    seat_booking: ForSet.filled_by(part => points(:seat_booking, part)),
  }
}

fn ForSet.filled_by(points: pure fn(Part) -> Allowance) -> ForSet {
  ForSet {
    coding: points(:coding),
    debugging: points(:debugging),
    design: points(:design),
    communication: points(:communication),
  }
}

pub fn Allowances.of(self, set: QuestionSet, part: Part) -> Allowance {
  row = @for_set(set)
  match part {
    :coding => row.coding
    :debugging => row.debugging
    :design => row.design
    :communication => row.communication
  }
}

fn Allowances.for_set(self, set: QuestionSet) -> read ForSet {
  match set {
    :chat_server => @chat_server
    :log_parser => @log_parser
    :rate_limiter => @rate_limiter
    :ride_matcher => @ride_matcher
    :seat_booking => @seat_booking
  }
}

pub fn Allowances.replacing(self, set: QuestionSet, part: Part, points: Allowance) -> Allowances {
  claim result.of(set, part) == points
  claim every other_set: QuestionSet, other_part: Part {
    (other_set, other_part) == (set, part)
      or result.of(other_set, other_part) == @of(other_set, other_part)
  }

  Allowances.filled_by((s, p) => if s == set and p == part { points } else { @of(s, p) })
}

// A candidate's marks as they're weighted.
pub fn Allowances.added_to(self, record: Record) -> Scores {
  claim every part: Part {
    sum = record.scores.of(part) + @of(record.question_set, part)
    result.of(part) == if sum < 0 { 0 } else if sum > 100 { 100 } else { sum }
  }

  row = @for_set(record.question_set)
  Scores {
    coding: add(record.scores.coding, row.coding),
    debugging: add(record.scores.debugging, row.debugging),
    design: add(record.scores.design, row.design),
    communication: add(record.scores.communication, row.communication),
  }
}

fn add(mark: Score, points: Allowance) -> Score { (Int(mark) + points).clamp(0, 100) }

pub data InUse { set: QuestionSet, part: Part, points: Allowance }

// Those that aren't 0, set by set.
pub fn Allowances.in_use(self) -> List<InUse> {
  QuestionSet.all
    .flat_map(set => Part.all.map(part => InUse { set, part, points: @of(set, part) }))
    .filter(one => one.points != 0)
}

// Reads what she typed, where a blank means 0.
pub fn read(entry: Str) -> Allowance {
  number = typed.whole_number(entry) else return 0
  Allowance.of(number) else fail Refused {}
}
