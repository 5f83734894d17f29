// Finds the parts that a question set makes hard or easy, and the allowances that even them out.
import ./allowances { Allowances, max_allowance }
import ./record { Part, QuestionSet, Record, Score }

// A smaller gap may be luck.
pub const min_gap = 6

// The set's mean mark in this part, to the nearest point, with halves rounded up.
pub fn mean(records: [Record], set: QuestionSet, part: Part) -> Score? {
  spec count = count_in(records, set)
  spec total = total_in(records, set, part)
  claim (result is none) == (count == 0)
  claim if result is some(mark) { (2 * mark - 1) * count <= 2 * total < (2 * mark + 1) * count }

  var taken = 0, sum = 0
  for record in records {
    if record.question_set == set { (taken, sum) = (taken + 1, sum + record.scores.of(part)) }
  }

  if taken == 0 { none } else { (2 * sum + taken) / (2 * taken) }
}

spec fn count_in(records: [Record], set: QuestionSet) -> Int {
  records.count(r => r.question_set == set)
}

spec fn total_in(records: [Record], set: QuestionSet, part: Part) -> Int {
  records.sum(r => if r.question_set == set { r.scores.of(part) } else { 0 })
}

// The middle one of the five sets' means, if they all have one.
fn middle(records: [Record], part: Part) -> Score? {
  claim (result is none) == any set: QuestionSet { count_in(records, set) == 0 }
  claim if result is some(found) {
    QuestionSet.all.count(set => mean(records, set, part) is some(own) and own <= found) >= 3
      and QuestionSet.all.count(set => mean(records, set, part) is some(own) and own >= found) >= 3
  }

  means = [
    try mean(records, :chat_server, part),
    try mean(records, :log_parser, part),
    try mean(records, :rate_limiter, part),
    try mean(records, :ride_matcher, part),
    try mean(records, :seat_booking, part),
  ]
  middle_of(means)
}

fn middle_of(marks: [Score; 5]) -> Score {
  claim marks.count(mark => mark <= result) >= 3 and marks.count(mark => mark >= result) >= 3

  sorted = marks.sorted()
  found = sorted[2]
  prove sorted.count(mark => mark <= found) >= 3 and sorted.count(mark => mark >= found) >= 3
  found
}

// By how many points the set makes this part hard, or if it's negative, easy. It's 0 where that may
// be luck, or can't be told.
fn hardness(records: [Record], set: QuestionSet, part: Part) -> Int {
  own = mean(records, set, part) else return 0
  gap = (middle(records, part) else return 0) - own
  if gap.abs() >= min_gap { gap } else { 0 }
}

pub data Gap { set: QuestionSet, part: Part, hardness: Int }

// All that evening out would allow for, with the widest first. Of two as wide, the hard one leads.
pub fn gaps(records: [Record]) -> List<Gap> {
  QuestionSet.all
    .flat_map(set => Part.all.map(part => Gap {
      set,
      part,
      hardness: hardness(records, set, part),
    }))
    .filter(gap => gap.hardness != 0)
    .sorted_by(gap => (-gap.hardness.abs(), -gap.hardness))
}

pub fn even_out(records: [Record]) -> Allowances {
  // These have their own 6 and 20, so that a slip in the constants fails them.
  claim every set: QuestionSet, part: Part {
    result.of(set, part) == match (middle(records, part), mean(records, set, part)) {
      (some(mark), some(own)) if mark - own >= 6 => min(mark - own, 20)
      (some(mark), some(own)) if own - mark >= 6 => max(mark - own, -20)
      else => 0
    }
  }

  // No set's lead over another grows, and none is overtaken by more than luck.
  claim every a: QuestionSet, b: QuestionSet, part: Part {
    if mean(records, a, part) is some(low)
        and mean(records, b, part) is some(high)
        and low <= high {
      gap = high + result.of(b, part) - low - result.of(a, part)
      -6 < gap <= high - low
    }
  }

  Allowances.filled_by((set, part) => {
    hardness(records, set, part).clamp(-max_allowance, max_allowance)
  })
}

// Change every outcome and name, and evening out comes to the same.
pub proof fn only_sets_and_marks_count(a: [Record], b: [Record]) {
  require have_the_same_sets_and_marks(a, b)
  claim even_out(a) == even_out(b)

  prove every set: QuestionSet, part: Part { mean(a, set, part) == mean(b, set, part) } by {
    sums_agree(a, b, set, part)
  }

  prove every part: Part { middle(a, part) == middle(b, part) }
}

proof fn sums_agree(a: [Record], b: [Record], set: QuestionSet, part: Part) {
  require have_the_same_sets_and_marks(a, b)
  claim count_in(a, set) == count_in(b, set) and total_in(a, set, part) == total_in(b, set, part)

  if not a.is_empty() { sums_agree(a[..a.size - 1], b[..b.size - 1], set, part) }
}

spec fn have_the_same_sets_and_marks(a: [Record], b: [Record]) -> Bool {
  a.size == b.size and every index in 0..a.size {
    a[index].question_set == b[index].question_set and a[index].scores == b[index].scores
  }
}
