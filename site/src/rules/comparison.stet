// Sets a scheme beside today's on the same records, and judges whether the difference is real.
import ./mistakes
import ./priority { Priority }
import ./record { Outcome, Record }
import ./scheme { Scheme, today }
import ./tally { Tally }

pub type Verdict = better | worse | too_close | no_change

// Only the known candidates whom the two schemes treat differently can tell them apart.
pub data Changes { good_won: Size, good_lost: Size, weak_stopped: Size, weak_let_in: Size }

pub data Comparison {
  tally: Tally,
  today: Tally,
  cost: Int,
  cost_today: Int,
  changes: Changes,
  verdict: Verdict,
}

pub fn Changes.mended(self) -> Int { @good_won + @weak_stopped }
pub fn Changes.broken(self) -> Int { @good_lost + @weak_let_in }

pub fn compare(records: [Record], scheme: Scheme, priority: Priority) -> Comparison {
  claim result.tally == tally.count(records, scheme) and result.today == tally.count(records, today)

  // The page shows these two costs, and they're the ones that the verdict goes by.
  claim result.cost == cost(result.tally, priority)
    and result.cost_today == cost(result.today, priority)

  // A scheme is never called better unless its mistakes really cost less, nor the reverse.
  claim if result.verdict == :better { cost(result.tally, priority) < cost(result.today, priority) }
  claim if result.verdict == :worse { cost(result.tally, priority) > cost(result.today, priority) }

  // The verdict is too close to call until the gain reaches two standard deviations.
  spec gain = records.sum(r => saving(r, scheme, priority))
  spec variance = records.sum(r => saving(r, scheme, priority) * saving(r, scheme, priority))
  spec is_clear = gain * gain >= 2 * 2 * variance
  claim (result.verdict == :better) == (gain > 0 and is_clear)
  claim (result.verdict == :worse) == (gain < 0 and is_clear)

  // What's mended and what's broken are just the known candidates whose decision has changed.
  claim result.changes.mended()
    == records.count(r => is_wrong(today, r) and not is_wrong(scheme, r))
  claim result.changes.broken()
    == records.count(r => is_wrong(scheme, r) and not is_wrong(today, r))
  spec changed = result.changes.mended() + result.changes.broken()
  claim (result.verdict == :no_change) == (changed == 0)

  // Nobody is told to adopt a scheme, or to drop one, on the strength of three candidates.
  claim if changed <= 3 { result.verdict is :too_close | :no_change }

  changes = changes_from_today(records, scheme)
  proof savings_add_up(records, scheme, priority)
  (counts, counts_today) = (tally.count(records, scheme), tally.count(records, today))
  Comparison {
    tally: counts,
    today: counts_today,
    cost: priority.cost(counts.good_turned_away, counts.weak_passed),
    cost_today: priority.cost(counts_today.good_turned_away, counts_today.weak_passed),
    changes,
    verdict: judge(changes, priority),
  }
}

spec fn cost(counted: Tally, priority: Priority) -> Int {
  counted.good_turned_away * priority.good_turned_away + counted.weak_passed * priority.weak_passed
}

spec fn is_wrong(scheme: Scheme, record: Record) -> Bool {
  record.outcome == if scheme.passes(record) { Outcome.weak } else { Outcome.good }
}

// How much less one candidate's decision costs than it does today.
spec fn saving(record: Record, scheme: Scheme, priority: Priority) -> Int {
  price = if record.outcome == :good { priority.good_turned_away } else { priority.weak_passed }
  (if is_wrong(today, record) { price } else { 0 })
    - (if is_wrong(scheme, record) { price } else { 0 })
}

// How many with this outcome `from` gets wrong and `to` gets right.
spec fn mended(records: [Record], outcome: Outcome, from: Scheme, to: Scheme) -> Int {
  records.count(r => r.outcome == outcome and is_wrong(from, r) and not is_wrong(to, r))
}

// Adding up the savings one candidate at a time comes to the same as weighing the four counts.
proof fn savings_add_up(records: [Record], scheme: Scheme, priority: Priority) {
  spec (good, weak) = (priority.good_turned_away, priority.weak_passed)
  spec (won, lost) = (mended(records, :good, today, scheme), mended(records, :good, scheme, today))
  spec stopped = mended(records, :weak, today, scheme)
  spec let_in = mended(records, :weak, scheme, today)
  claim records.sum(r => saving(r, scheme, priority))
    == good * (won - lost) + weak * (stopped - let_in)
  claim records.sum(r => saving(r, scheme, priority) * saving(r, scheme, priority))
    == good * good * (won + lost) + weak * weak * (stopped + let_in)

  if not records.is_empty() {
    savings_add_up(records[..records.size - 1], scheme, priority)
  }
}

fn changes_from_today(records: [Record], scheme: Scheme) -> Changes {
  claim result.good_won == mended(records, :good, today, scheme)
  claim result.good_lost == mended(records, :good, scheme, today)
  claim result.weak_stopped == mended(records, :weak, today, scheme)
  claim result.weak_let_in == mended(records, :weak, scheme, today)

  spec before = mistakes.made_by(today, records)
  spec after = mistakes.made_by(scheme, records)
  claim after.good_turned_away == before.good_turned_away - result.good_won + result.good_lost
  claim after.weak_passed == before.weak_passed - result.weak_stopped + result.weak_let_in

  var changes = Changes { good_won: 0, good_lost: 0, weak_stopped: 0, weak_let_in: 0 }
  for record in records {
    match (tally.decide(today, record), tally.decide(scheme, record)) {
      (:good_turned_away, :good_passed) => changes.good_won += 1
      (:good_passed, :good_turned_away) => changes.good_lost += 1
      (:weak_passed, :weak_turned_away) => changes.weak_stopped += 1
      (:weak_turned_away, :weak_passed) => changes.weak_let_in += 1
      else => {}
    }
  }

  changes
}

// This is McNemar's test, with each change weighed by what its mistake costs. If the schemes were
// equally good, a gain of two standard deviations either way would come about one time in twenty.
fn judge(changes: Changes, priority: Priority) -> Verdict {
  claim if result == :better { changes.gain(priority) > 0 }
  claim if result == :worse { changes.gain(priority) < 0 }
  claim if changes.mended() + changes.broken() <= 3 { result is :too_close | :no_change }

  gain = changes.gain(priority)
  variance = priority.good_turned_away.pow(2) * (changes.good_won + changes.good_lost)
    + priority.weak_passed.pow(2) * (changes.weak_stopped + changes.weak_let_in)

  if variance == 0 { return :no_change }
  if gain == 0 or gain * gain < 4 * variance { return :too_close }
  if gain > 0 { :better } else { :worse }
}

// How much less the mistakes cost after these changes.
fn Changes.gain(self, priority: Priority) -> Int {
  priority.good_turned_away * (@good_won - @good_lost)
    + priority.weak_passed * (@weak_stopped - @weak_let_in)
}

// However a candidate with no known outcome scored, adding them doesn't move a verdict.
pub proof fn an_unknown_outcome_never_moves_a_verdict(
  records: [Record],
  extra: Record,
  scheme: Scheme,
  priority: Priority,
) {
  require extra.outcome == :unknown and records.size < Size.max_items()
  claim compare(records + [extra], scheme, priority).verdict
    == compare(records, scheme, priority).verdict
}
