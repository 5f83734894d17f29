// Stacks the records into columns, one for each whole point of weighted score.
import ./allowances { Allowances }
import ./record { Outcome, Record, Score }
import ./scheme { Weights }

// `level` is how many dots of the same outcome are under this one.
pub data Dot { key id: Int, outcome: Outcome, column: Score, level: Int }

// Each record has a dot, which is on the passing side of a bar exactly when the record passes.
pub spec fn are_for(
  dots: [Dot],
  records: [Record],
  weights: Weights,
  allowances: Allowances,
) -> Bool {
  dots.size == records.size and every index, record in records {
    dots[index].id == record.id
      and dots[index].outcome == record.outcome
      and dots[index].column == weights.highest_bar_passed(record, allowances)
  }
}

pub fn stack(records: [Record], weights: Weights, allowances: Allowances) -> List<Dot> {
  claim are_for(result, records, weights, allowances)

  var heights = Map<(Outcome, Int), Int>(), dots = List<Dot>()
  for record in records {
    column = weights.highest_bar_passed(record, allowances)
    edit height = heights.get_or_insert((record.outcome, column), 0)
    dots.push(Dot { id: record.id, outcome: record.outcome, column, level: height })
    height += 1
  }

  dots
}
