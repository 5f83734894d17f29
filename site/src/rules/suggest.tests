import ./allowances { no_allowances }
import ./record { Outcome, Scores }
import ./samples { even, flat, weights_cut_at }
import ./scheme { Percent }

// Everything but the design score points the wrong way.
fn told_by_design(design: Score, outcome: Outcome) -> Record {
  rest = if outcome == :good { 0 } else { 100 }
  Record {
    ..flat(0, outcome),
    scores: Scores { coding: rest, debugging: rest, design, communication: rest },
  }
}

test "all the weight goes to the only part that tells good from weak" {
  records = [told_by_design(71, :good), told_by_design(70, :weak)]
  only_design = Weights { coding: 0, debugging: 0, design: 100, communication: 0 }
  expect best_scheme(records, no_allowances, :balanced, none)
    == Scheme { weights: only_design, bar: 71 }
}

test "with nothing known, the suggestion is to change nothing" {
  expect best_scheme([], no_allowances, :balanced, none) == today
  expect best_scheme([flat(10, :unknown), flat(90, :unknown)], no_allowances, :stop_weak, none)
    == today
}

test "the bar moves away from the worse mistake" {
  records = [flat(40, :good), flat(70, :weak), flat(80, :good)]
  expect best_bar(records, even, no_allowances, :keep_good, none)
    == Rated { scheme: Scheme { weights: even, bar: 40 }, cost: 1, fits: true }
  expect best_bar(records, even, no_allowances, :stop_weak, none)
    == Rated { scheme: Scheme { weights: even, bar: 71 }, cost: 1, fits: true }
}

test "candidates with no known outcome don't move the suggestion" (records: List<Record>) {
  known = records.filter(record => record.outcome != :unknown)
  expect best_bar(records, even, no_allowances, :balanced, none)
    == best_bar(known, even, no_allowances, :balanced, none)
}

test "of the schemes that make no mistake, the suggestion is the nearest to today's" {
  // Any weights will do here, with a bar from 31 to 40.
  expect best_scheme([flat(40, :good), flat(30, :weak)], no_allowances, :balanced, none)
    == Scheme { ..today, bar: 40 }
  expect best_scheme([flat(80, :good), flat(70, :weak)], no_allowances, :balanced, none)
    == Scheme { ..today, bar: 71 }
}

test "the suggestion and the best bar go by the allowances, and keep them" {
  // By the marks alone, no bar passes the good one and stops the weak one.
  records = [flat(40, :good, question_set: :log_parser), flat(45, :weak)]
  allowances = Allowances.filled_by((set, _) => if set == :log_parser { 10 } else { 0 })
  expect best_scheme(records, allowances, :balanced, none)
    == Scheme { ..today, bar: 50, allowances }
  expect best_bar(records, even, allowances, :balanced, none)
    == Rated { scheme: Scheme { weights: even, bar: 50, allowances }, cost: 0, fits: true }
}

test "the best bar leaves room for those with no known outcome, and is 100 if no bar fits" {
  records = [flat(40, :good), flat(50, :unknown), flat(60, :good), flat(100, :unknown)]
  for (limit, bar, cost, fits) in [
    (1000, 40, 0, true),
    (999, 58, 1, true),
    (499, 61, 2, true),
    (250, 61, 2, true),
    (249, 100, 2, false),
  ] {
    expect best_bar(records, even, no_allowances, :balanced, limit)
      == Rated { scheme: Scheme { weights: even, bar }, cost, fits }
  }
}

// The rule for suggestions in README.md, by trying every scheme on offer. Of those that are level
// in every way, the first wins.
fn slowly_choose(
  offered: [Scheme],
  records: [Record],
  priority: Priority,
  limit: Places?,
) -> Scheme {
  fitting = offered.filter(scheme => {
    share = F64(1000 * records.count(r => scheme.passes(r))) / F64(max(records.size, 1))
    share.round() <= F64(limit else 1000)
  })

  allowed = if fitting.is_empty() { offered.filter(scheme => scheme.bar == 100) } else { fitting }
  allowed.min_by(scheme => {
    lost = records.count(r => r.outcome == :good and not scheme.passes(r))
    let_in = records.count(r => r.outcome == :weak and scheme.passes(r))
    w = scheme.weights
    moves = [w.coding - 50, w.debugging - 10, w.design - 15, w.communication - 25, scheme.bar - 58]
    (lost * priority.good_turned_away + let_in * priority.weak_passed, moves.sum(it => it.abs()))
  }) else panic("bar 100 is always on offer")
}

test "the best bar is the one that trying them all finds" (
  records: List<Record>,
  cuts: (Percent, Percent, Percent),
  allowances: Allowances,
  priority: Priority,
  limit: Places?,
) {
  weights = weights_cut_at(cuts)
  offered = List.filled_by(101, bar => Scheme { weights, bar, allowances })
  expect best_bar(records, weights, allowances, priority, limit).scheme
    == slowly_choose(offered, records, priority, limit)
}

fn strong_in(part: Part, outcome: Outcome) -> Record {
  marks = Part.all.map(other => if other == part { 100 } else { 80 })
  scores = Scores {
    coding: marks[0],
    debugging: marks[1],
    design: marks[2],
    communication: marks[3],
  }

  Record { ..flat(0, outcome), scores }
}

test "a scheme that fits beats a cheaper one that doesn't, and if none fits, cost decides" {
  // Anyone with full marks passes at every bar. At 100, the other passes only on design alone.
  records = [flat(100, :unknown), strong_in(:design, :good)]
  only_design = Weights { coding: 0, debugging: 0, design: 100, communication: 0 }
  expect best_scheme(records, no_allowances, :balanced, 500) == Scheme { ..today, bar: 84 }
  expect best_scheme(records, no_allowances, :balanced, 499)
    == Scheme { weights: only_design, bar: 100 }
}

test "the suggestion is the one that trying them all finds" {
  set_time_limit(120s)
  limit: Places? =
    each(none, some(Places(667)), some(Places(666)), some(Places(167)), some(Places(166)))
  records = [
    strong_in(:coding, :weak), strong_in(:design, :good), strong_in(:debugging, :unknown),
    told_by_design(90, :good), flat(100, :weak), flat(70, :good),
  ]
  offered =
    weights_in_steps().flat_map(weights => List.filled_by(101, bar => Scheme { weights, bar }))
  expect best_scheme(records, no_allowances, :keep_good, limit)
    == slowly_choose(offered, records, :keep_good, limit)
}

// There are 23 choose 3 ways to share 20 steps among four parts.
expect weights_in_steps().size == 1771
