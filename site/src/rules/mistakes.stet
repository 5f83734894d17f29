// The two kinds of mistake at every bar, worked out without going through the records for each one.
// The search for a suggestion does this for well over a thousand sets of weights.
import ./allowances { Allowances }
import ./record { Outcome, Record, Score }
import ./scheme { Scheme, Weights }

pub data Mistakes { good_turned_away: Size, weak_passed: Size }

// This is what the counts mean.
pub spec fn made_by(scheme: Scheme, records: [Record]) -> Mistakes {
  Mistakes {
    good_turned_away: records.count(r => r.outcome == :good and not scheme.passes(r)),
    weak_passed: records.count(r => r.outcome == :weak and scheme.passes(r)),
  }
}

// The result has an item for each bar from 0 to 100.
pub fn at_each_bar(records: [Record], weights: Weights, allowances: Allowances) -> List<Mistakes> {
  claim result.size == 101
  claim every bar: Score {
    result[bar] == made_by(Scheme { weights, bar, allowances }, records)
  }

  good_at = count_at_each_score(records, weights, allowances, :good)
  weak_at = count_at_each_score(records, weights, allowances, :weak)
  var curve =
    [Mistakes { good_turned_away: 0, weak_passed: records.count(r => r.outcome == :weak) }].list()
  for bar in 0..100 {
    invariant curve.size == bar + 1
    invariant every lower in 0..=bar {
      curve[lower] == made_by(Scheme { weights, bar: lower, allowances }, records)
    }

    // One more point on the bar turns away just those who were on it.
    curve.push(Mistakes {
      good_turned_away: curve[bar].good_turned_away + good_at[bar],
      weak_passed: curve[bar].weak_passed - weak_at[bar],
    })
  }

  curve
}

spec fn count_at(
  records: [Record],
  weights: Weights,
  allowances: Allowances,
  outcome: Outcome,
  score: Int,
) -> Int {
  records.count(r => r.outcome == outcome and weights.highest_bar_passed(r, allowances) == score)
}

fn count_at_each_score(
  records: [Record],
  weights: Weights,
  allowances: Allowances,
  outcome: Outcome,
) -> List<Int> {
  claim result.size == 101
  claim every score: Score {
    result[score] == count_at(records, weights, allowances, outcome, score)
  }

  var counts = List.filled(101, 0)
  for record in records {
    if record.outcome == outcome { counts[weights.highest_bar_passed(record, allowances)] += 1 }
  }

  counts
}
