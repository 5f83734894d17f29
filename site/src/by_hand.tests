// The page tests' own arithmetic on the records. It shares no code with the rules that it checks.
import ./rules/record { Outcome, Record }

pub const todays_weights = [50, 10, 15, 25]

pub fn hundredths(record: Record, weights: [Int]) -> Int {
  marks = [
    record.scores.coding,
    record.scores.debugging,
    record.scores.design,
    record.scores.communication,
  ]
  var sum = 0
  for index, mark in marks { sum += mark * weights[index] }
  sum
}

pub fn passed(records: [Record], outcome: Outcome, weights: [Int], bar: Int) -> Int {
  records.count(record => record.outcome == outcome and hundredths(record, weights) >= bar * 100)
}

pub fn turned_away(records: [Record], outcome: Outcome, weights: [Int], bar: Int) -> Int {
  records.count(record => record.outcome == outcome and hundredths(record, weights) < bar * 100)
}

// In the order that the lanes show them.
pub fn six_counts(records: [Record], weights: [Int], bar: Int) -> List<Int> {
  Outcome.all.flat_map(outcome => [
    turned_away(records, outcome, weights, bar),
    passed(records, outcome, weights, bar),
  ])
}

pub fn percent(part: Int, whole: Int) -> Text {
  "{(100.0 * F64(part) / F64(whole)).round().to_fixed(0)}%"
}
