import ./allowances { no_allowances }
import ./record { Outcome, Scores }
import ./samples { even, flat }

// Everything but the design score points the wrong way.
fn told_by_design(design: Score, outcome: Outcome) -> Record {
  rest = if outcome == :good { 0 } else { 100 }
  Record {
    ..flat(0, outcome),
    scores: Scores { coding: rest, debugging: rest, design, communication: rest },
  }
}

test "all the weight goes to the only part that tells good from weak" {
  records = [told_by_design(71, :good), told_by_design(70, :weak)]
  only_design = Weights { coding: 0, debugging: 0, design: 100, communication: 0 }
  expect best_scheme(records, no_allowances, :balanced) == Scheme { weights: only_design, bar: 71 }
}

test "with nothing known, the suggestion is to change nothing" {
  expect best_scheme([], no_allowances, :balanced) == today
  expect best_scheme([flat(10, :unknown), flat(90, :unknown)], no_allowances, :stop_weak) == today
}

test "the bar moves away from the worse mistake" {
  records = [flat(40, :good), flat(70, :weak), flat(80, :good)]
  expect best_bar(records, even, no_allowances, :keep_good)
    == Option { scheme: Scheme { weights: even, bar: 40 }, cost: 1 }
  expect best_bar(records, even, no_allowances, :stop_weak)
    == Option { scheme: Scheme { weights: even, bar: 71 }, cost: 1 }
}

test "candidates with no known outcome don't move the suggestion" (records: List<Record>) {
  known = records.filter(record => record.outcome != :unknown)
  expect best_bar(records, even, no_allowances, :balanced)
    == best_bar(known, even, no_allowances, :balanced)
}

test "of the schemes that make no mistake, the suggestion is the nearest to today's" {
  // Any weights will do here, with a bar from 31 to 40.
  expect best_scheme([flat(40, :good), flat(30, :weak)], no_allowances, :balanced)
    == Scheme { ..today, bar: 40 }
  expect best_scheme([flat(80, :good), flat(70, :weak)], no_allowances, :balanced)
    == Scheme { ..today, bar: 71 }
}

test "the suggestion and the best bar go by the allowances, and keep them" {
  // By the marks alone, no bar passes the good one and stops the weak one.
  records = [flat(40, :good, question_set: :log_parser), flat(45, :weak)]
  allowances = Allowances.filled_by((set, _) => if set == :log_parser { 10 } else { 0 })
  expect best_scheme(records, allowances, :balanced) == Scheme { ..today, bar: 50, allowances }
  expect best_bar(records, even, allowances, :balanced)
    == Option { scheme: Scheme { weights: even, bar: 50, allowances }, cost: 0 }
}

// There are 23 choose 3 ways to share 20 steps among four parts.
expect weights_in_steps().size == 1771
