// How well one part of the interview tells good candidates from weak ones by itself.
import ./record { Part, Record }

// The good candidates' mean score in this part less the weak ones', to the nearest point. It's none
// unless there are some of each.
pub fn lead_of_good(records: [Record], part: Part) -> Int? {
  good = try mean(records.filter(record => record.outcome == :good), part)
  weak = try mean(records.filter(record => record.outcome == :weak), part)
  (good - weak).round().to_int()
}

fn mean(records: [Record], part: Part) -> F64? {
  if records.is_empty() { return none }
  F64(records.sum(record => record.scores.of(part))) / F64(records.size)
}
