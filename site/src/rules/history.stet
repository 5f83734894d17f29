// The service's records, in an open part and a sealed one. `sealed` is private, so this file has
// all the code that can read it.
import ./allowances { Allowances }
import ./comparison { Comparison }
import ./dots { Dot }
import ./logbook { Entry, Logbook }
import ./places { Places }
import ./priority { Priority }
import ./question_sets { Figures }
import ./record { Record }
import ./scheme { Scheme, Weights, today }
import ./suggest

pub type History { pub readonly open: List<Record>, sealed: List<Record> }

pub fn History.new(take open: List<Record>, take sealed: List<Record>) -> History {
  claim result.open == open and result.sealed == sealed

  History { open, sealed }
}

// Any view may call this, so it must tell them nothing else.
pub fn History.sealed_count(self) -> Size {
  claim result == @sealed.size

  @sealed.size
}

pub fn History.suggestion(
  self,
  allowances: Allowances,
  priority: Priority,
  limit: Places?,
) -> Scheme {
  spec cost = suggest.cost_of(result, @open, priority)
  spec fits = places.fits(result, @open, limit)
  claim result.allowances == allowances and suggest.is_in_steps(result.weights)

  // If any scheme with these allowances, whose weights are in steps, fits the places, then this one
  // does, and that one does no better on the open records.
  claim every other: Scheme {
    if other.allowances == allowances
        and suggest.is_in_steps(other.weights)
        and places.fits(other, @open, limit) {
      fits and cost <= suggest.cost_of(other, @open, priority)
    }
  }

  // If none fits, it's the best of those with bar 100.
  claim fits or result.bar == 100
  claim fits or every weights: Weights {
    if suggest.is_in_steps(weights) {
      cost <= suggest.cost_of(Scheme { weights, bar: 100, allowances }, @open, priority)
    }
  }

  // So she's never told to take a scheme that does worse there than today's would with them, unless
  // today's would be over the places.
  claim if places.fits(Scheme { ..today, allowances }, @open, limit) {
    cost <= suggest.cost_of(Scheme { ..today, allowances }, @open, priority)
  }

  suggest.best_scheme(@open, allowances, priority, limit)
}

// Swap the sealed records for any others at all, and the suggestion is the same.
pub proof fn sealed_records_never_influence_a_suggestion(
  a: History,
  b: History,
  allowances: Allowances,
  priority: Priority,
  limit: Places?,
) {
  require identical(a.open, b.open)
  claim a.suggestion(allowances, priority, limit) == b.suggestion(allowances, priority, limit)
}

// How a saved scheme did on the records that it was tuned to, and on those that it wasn't.
pub data Trial {
  entry: Entry,
  open: Comparison,
  sealed: Comparison,
  sealed_dots: List<Dot>,
  sealed_sets: List<Figures>,
}

// This is the only way to learn what's in the sealed records, and it answers only for the schemes
// in a logbook. package.stet lets only results.stet ask, which passes the stored one.
pub fn History.trials(self, logbook: Logbook) -> List<Trial> {
  // There's a trial for each saved scheme, and for no other.
  claim result.size == logbook.entries.size
  claim every index, entry in logbook.entries { result[index].entry == entry }

  // Both comparisons, with their counts and verdicts, weigh the mistakes as the entry does.
  claim every index, entry in logbook.entries {
    result[index].open == comparison.compare(@open, entry.scheme, entry.priority)
      and result[index].sealed == comparison.compare(@sealed, entry.scheme, entry.priority)
  }

  // The dots and the sets' figures are the sealed records' own.
  claim every index, entry in logbook.entries {
    scheme = entry.scheme
    dots.are_for(result[index].sealed_dots, @sealed, scheme.weights, scheme.allowances)
      and result[index].sealed_sets == question_sets.figures(@sealed, scheme)
  }

  logbook.entries.map(entry => Trial {
    entry,
    open: comparison.compare(@open, entry.scheme, entry.priority),
    sealed: comparison.compare(@sealed, entry.scheme, entry.priority),
    sealed_dots: dots.stack(@sealed, entry.scheme.weights, entry.scheme.allowances),
    sealed_sets: question_sets.figures(@sealed, entry.scheme),
  })
}

// Tuning can't flatter a sealed result: swap the open records for any others, and it's the same.
pub proof fn open_records_never_influence_a_sealed_result(
  a: History,
  b: History,
  logbook: Logbook,
) {
  require identical(a.sealed, b.sealed)
  claim every index in 0..logbook.entries.size {
    a.trials(logbook)[index].sealed == b.trials(logbook)[index].sealed
  }
}
