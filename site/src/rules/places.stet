// Clients have only so many final-round places, and everyone who passes takes one. A limit on them
// is a `Places?`, which is none when there's no limit.
import ./allowances { Allowances }
import ./record { Record, Score }
import ./scheme { Scheme, Weights }
import ./typed { Refused }

// The places are for a whole history. This isn't counted from one, since that would let the number
// of sealed records influence a suggestion.
pub const candidates = 1000

pub type Places = Int where 1 <= it <= candidates

// About how many places all the candidates would fill, if they passed at the rate that these do.
pub fn filled(scheme: Scheme, records: [Record]) -> Int {
  // It's the nearest whole number, with halves up.
  spec passed = records.count(r => scheme.passes(r))
  claim if records.is_empty() {
    result == 0
  } else {
    (2 * result - 1) * records.size <= 2 * 1000 * passed < (2 * result + 1) * records.size
  }

  scale_up(records.count(r => scheme.passes(r)), records.size)
}

fn scale_up(passed: Int, total: Size) -> Int {
  if total == 0 { 0 } else { (2 * candidates * passed + total) / (2 * total) }
}

pub fn fits(scheme: Scheme, records: [Record], limit: Places?) -> Bool {
  // A scheme that fits never passes so many, of any outcome, that their share of 1,000 is half a
  // place too much. And no other is ruled out.
  spec passed = records.count(r => scheme.passes(r))
  claim result
    == (limit is none
      or records.is_empty()
      or 2 * 1000 * passed < (2 * (limit else 0) + 1) * records.size)

  most = limit else return true
  filled(scheme, records) <= most
}

pub proof fn a_place_for_everyone_is_no_limit(scheme: Scheme, records: [Record]) {
  claim fits(scheme, records, 1000)
}

pub proof fn raising_the_bar_fills_no_more(scheme: Scheme, higher: Score, records: [Record]) {
  require scheme.bar <= higher
  claim filled(Scheme { ..scheme, bar: higher }, records) <= filled(scheme, records)
}

// Every higher bar fits too. It's none if even 100 doesn't. The search for a suggestion asks this
// of every set of weights, so it goes through the records once, and not for each bar.
pub fn lowest_bar_that_fits(
  records: [Record],
  weights: Weights,
  allowances: Allowances,
  limit: Places?,
) -> Score? {
  claim every bar: Score {
    fits(Scheme { weights, bar, allowances }, records, limit) == (bar >= (result else 101))
  }

  most = limit else return 0
  var at_score = List.filled(101, 0)
  for record in records {
    at_score[weights.highest_bar_passed(record, allowances)] += 1
  }

  prove every score: Score {
    at_score[score] == records.count(r => weights.highest_bar_passed(r, allowances) == score)
  }

  var passed: Int = records.size
  for bar in 0..=100 {
    invariant passed == records.count(r => weights.highest_bar_passed(r, allowances) >= bar)
    invariant every lower in 0..bar {
      not fits(Scheme { weights, bar: lower, allowances }, records, limit)
    }

    if scale_up(passed, records.size) <= most {
      // Raising the bar fills no more places, so the search can stop here.
      prove every higher in bar..=100 {
        fits(Scheme { weights, bar: higher, allowances }, records, limit)
      }

      return bar
    }

    passed -= at_score[bar]
  }

  none
}

// Reads what she typed, where a blank means no limit.
pub fn read(entry: Str) -> Places? {
  number = typed.whole_number(entry) else return none
  some(Places.of(number) else fail Refused {})
}
