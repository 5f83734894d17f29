// Sets a scheme beside today's on the same records, and judges whether the difference is real.
import ./mistakes
import ./priority { Priority }
import ./record { Record }
import ./scheme { Scheme, today }
import ./tally { Tally }

pub type Verdict = better | worse | too_close | no_change

// Only the known candidates whom the two schemes treat differently can tell them apart.
pub data Changes { good_won: Size, good_lost: Size, weak_stopped: Size, weak_let_in: Size }

pub data Comparison { tally: Tally, today: Tally, changes: Changes, verdict: Verdict }

pub fn Changes.mended(self) -> Int { @good_won + @weak_stopped }
pub fn Changes.broken(self) -> Int { @good_lost + @weak_let_in }

pub fn compare(records: [Record], scheme: Scheme, priority: Priority) -> Comparison {
  claim result.tally == tally.count(records, scheme) and result.today == tally.count(records, today)

  // A scheme is never called better unless its mistakes really cost less, nor the reverse.
  claim if result.verdict == :better { cost(result.tally, priority) < cost(result.today, priority) }
  claim if result.verdict == :worse { cost(result.tally, priority) > cost(result.today, priority) }

  changes = changes_from_today(records, scheme)
  Comparison {
    tally: tally.count(records, scheme),
    today: tally.count(records, today),
    changes,
    verdict: judge(changes, priority),
  }
}

spec fn cost(counted: Tally, priority: Priority) -> Int {
  counted.good_turned_away * priority.good_turned_away + counted.weak_passed * priority.weak_passed
}

fn changes_from_today(records: [Record], scheme: Scheme) -> Changes {
  spec before = mistakes.made_by(today, records)
  spec after = mistakes.made_by(scheme, records)
  claim after.good_turned_away == before.good_turned_away - result.good_won + result.good_lost
  claim after.weak_passed == before.weak_passed - result.weak_stopped + result.weak_let_in

  var changes = Changes { good_won: 0, good_lost: 0, weak_stopped: 0, weak_let_in: 0 }
  for record in records {
    match (tally.decide(today, record), tally.decide(scheme, record)) {
      (:good_turned_away, :good_passed) => changes.good_won += 1
      (:good_passed, :good_turned_away) => changes.good_lost += 1
      (:weak_passed, :weak_turned_away) => changes.weak_stopped += 1
      (:weak_turned_away, :weak_passed) => changes.weak_let_in += 1
      else => {}
    }
  }

  changes
}

// This is McNemar's test, with each change weighed by what its mistake costs. If the schemes were
// equally good, a gain of two standard deviations either way would come about one time in twenty.
fn judge(changes: Changes, priority: Priority) -> Verdict {
  claim if result == :better { changes.gain(priority) > 0 }
  claim if result == :worse { changes.gain(priority) < 0 }

  gain = changes.gain(priority)
  variance = priority.good_turned_away.pow(2) * (changes.good_won + changes.good_lost)
    + priority.weak_passed.pow(2) * (changes.weak_stopped + changes.weak_let_in)

  if variance == 0 { return :no_change }
  if gain == 0 or gain * gain < 4 * variance { return :too_close }
  if gain > 0 { :better } else { :worse }
}

// How much less the mistakes cost after these changes.
fn Changes.gain(self, priority: Priority) -> Int {
  priority.good_turned_away * (@good_won - @good_lost)
    + priority.weak_passed * (@weak_stopped - @weak_let_in)
}
