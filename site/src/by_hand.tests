// The page tests' own arithmetic on the records. It shares no code with the rules that it checks.
import ./rules/allowances { Allowances, ForSet }
import ./rules/record { Outcome, Record, Scores }

pub const todays_weights = [50, 10, 15, 25]

// What history 1 suggests, at bar 55, with no allowances and no limit on places.
pub const suggested_weights = [15, 40, 35, 10]

// What evening out gives in history 1.
pub const evened = Allowances {
  chat_server: ForSet { design: -8 },
  log_parser: ForSet { debugging: 11 },
  rate_limiter: ForSet { coding: -9 },
  ride_matcher: ForSet { coding: 9 },
}

// A row for each set and a column for each part, in the page's order.
pub fn grid(given: Allowances) -> List<List<Int>> {
  [
    given.chat_server,
    given.log_parser,
    given.rate_limiter,
    given.ride_matcher,
    given.seat_booking,
  ].map(row => [Int(row.coding), row.debugging, row.design, row.communication].list())
}

// Copies of the records, with the marks that are weighted under these allowances.
pub fn allowed(records: [Record], given: Allowances) -> List<Record> {
  rows = grid(given)
  records.map(record => {
    (marks, row) = (record.scores, rows[Int(record.question_set)])
    scores = Scores {
      coding: max(0, min(100, marks.coding + row[0])),
      debugging: max(0, min(100, marks.debugging + row[1])),
      design: max(0, min(100, marks.design + row[2])),
      communication: max(0, min(100, marks.communication + row[3])),
    }

    Record { ..record, scores }
  })
}

pub fn hundredths(record: Record, weights: [Int]) -> Int {
  marks = [
    record.scores.coding,
    record.scores.debugging,
    record.scores.design,
    record.scores.communication,
  ]
  var sum = 0
  for index, mark in marks { sum += mark * weights[index] }
  sum
}

fn passed(records: [Record], outcome: Outcome, weights: [Int], bar: Int) -> Int {
  records.count(record => record.outcome == outcome and hundredths(record, weights) >= bar * 100)
}

fn turned_away(records: [Record], outcome: Outcome, weights: [Int], bar: Int) -> Int {
  records.count(record => record.outcome == outcome and hundredths(record, weights) < bar * 100)
}

pub data Counts {
  good_turned_away: Int,
  good_passed: Int,
  weak_turned_away: Int,
  weak_passed: Int,
  unknown_turned_away: Int,
  unknown_passed: Int,
}

pub fn six_counts(records: [Record], weights: [Int], bar: Int) -> Counts {
  Counts {
    good_turned_away: turned_away(records, :good, weights, bar),
    good_passed: passed(records, :good, weights, bar),
    weak_turned_away: turned_away(records, :weak, weights, bar),
    weak_passed: passed(records, :weak, weights, bar),
    unknown_turned_away: turned_away(records, :unknown, weights, bar),
    unknown_passed: passed(records, :unknown, weights, bar),
  }
}

// In the order that the lanes show them.
pub fn Counts.in_order(self) -> List<Int> {
  [
    @good_turned_away, @good_passed,
    @weak_turned_away, @weak_passed,
    @unknown_turned_away, @unknown_passed,
  ]
}

pub fn Counts.right(self) -> Int { @good_passed + @weak_turned_away }
pub fn Counts.wrong(self) -> Int { @good_turned_away + @weak_passed }
pub fn Counts.known(self) -> Int { @right() + @wrong() }
pub fn Counts.unknown(self) -> Int { @unknown_turned_away + @unknown_passed }
pub fn Counts.passed(self) -> Int { @good_passed + @weak_passed + @unknown_passed }
pub fn Counts.percent_wrong(self) -> Text { percent(@wrong(), @known()) }

pub fn Counts.cost(self, per_good: Int, per_weak: Int) -> Int {
  per_good * @good_turned_away + per_weak * @weak_passed
}

pub fn percent(part: Int, whole: Int) -> Text {
  "{(100.0 * F64(part) / F64(whole)).round().to_fixed(0)}%"
}
