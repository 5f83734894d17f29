// Stacks the records into columns, one for each whole point of weighted score.
import ./record { Outcome, Record, Score }
import ./scheme { Weights }

// `level` is how many dots of the same outcome are under this one.
pub data Dot { key id: Int, outcome: Outcome, column: Score, level: Int }

pub fn stack(records: [Record], weights: Weights) -> List<Dot> {
  // Each record has a dot, which is on the passing side of a bar exactly when the record passes.
  claim result.size == records.size
  claim every index, record in records {
    result[index].id == record.id
      and result[index].outcome == record.outcome
      and result[index].column == weights.highest_bar_passed(record.scores)
  }

  var heights = Map<(Outcome, Int), Int>(), dots = List<Dot>()
  for record in records {
    column = weights.highest_bar_passed(record.scores)
    edit height = heights.get_or_insert((record.outcome, column), 0)
    dots.push(Dot { id: record.id, outcome: record.outcome, column, level: height })
    height += 1
  }

  dots
}
