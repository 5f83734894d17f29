// Finds the scheme whose mistakes cost least on the records that it's given, by trying them all.
// The allowances are given, and only the weights and the bar are chosen. The choice is among the
// schemes that fit the places, or if none does, among those with bar 100.
import ./allowances { Allowances }
import ./mistakes { Mistakes }
import ./places { Places }
import ./priority { Priority }
import ./record { Part, Record, Score }
import ./scheme { Scheme, Weights, today }

// Finer steps would mostly fit the luck of a few hundred records.
pub const step = 5

// A scheme, with what its mistakes cost and whether it fits the places.
pub data Rated { scheme: Scheme, cost: Int, fits: Bool }

pub spec fn cost_of(scheme: Scheme, records: [Record], priority: Priority) -> Int {
  made = mistakes.made_by(scheme, records)
  made.good_turned_away * priority.good_turned_away + made.weak_passed * priority.weak_passed
}

// This has its own 5, so that a coarser `step` fails the claims and doesn't narrow them.
pub spec fn is_in_steps(weights: Weights) -> Bool {
  weights.coding % 5 == 0 and weights.debugging % 5 == 0 and weights.design % 5 == 0
}

pub fn best_scheme(
  records: [Record],
  allowances: Allowances,
  priority: Priority,
  limit: Places?,
) -> Scheme {
  claim result.allowances == allowances and is_in_steps(result.weights)
  claim places.fits(result, records, limit) or result.bar == 100
  claim every weights: Weights, bar: Score {
    if is_in_steps(weights) {
      is_as_good(result, Scheme { weights, bar, allowances }, records, priority, limit)
    }
  }

  var best = best_bar(records, today.weights, allowances, priority, limit)
  choices = weights_in_steps()
  for index, weights in choices {
    invariant best.cost == cost_of(best.scheme, records, priority)
    invariant best.fits == places.fits(best.scheme, records, limit)
    invariant every tried in choices[..index], bar: Score {
      is_as_good(best.scheme, Scheme { weights: tried, bar, allowances }, records, priority, limit)
    }

    rated = best_bar(records, weights, allowances, priority, limit)
    if rated.beats(best) { best = rated }
  }

  best.scheme
}

// Fitting comes before cost, and a scheme that doesn't fit is in the running only with bar 100.
spec fn is_as_good(
  chosen: Scheme,
  other: Scheme,
  records: [Record],
  priority: Priority,
  limit: Places?,
) -> Bool {
  costs_no_more = cost_of(chosen, records, priority) <= cost_of(other, records, priority)
  if places.fits(other, records, limit) {
    places.fits(chosen, records, limit) and costs_no_more
  } else {
    places.fits(chosen, records, limit) or other.bar < 100 or costs_no_more
  }
}

pub fn best_bar(
  records: [Record],
  weights: Weights,
  allowances: Allowances,
  priority: Priority,
  limit: Places?,
) -> Rated {
  claim result.scheme.weights == weights
    and result.scheme.allowances == allowances
    and result.cost == cost_of(result.scheme, records, priority)
  claim result.fits == places.fits(result.scheme, records, limit)
  claim result.fits or result.scheme.bar == 100
  claim every bar: Score {
    other = Scheme { weights, bar, allowances }
    if places.fits(other, records, limit) {
      result.fits and result.cost <= cost_of(other, records, priority)
    }
  }

  curve = mistakes.at_each_bar(records, weights, allowances)
  lowest = places.lowest_bar_that_fits(records, weights, allowances, limit)
  first = lowest else 100
  var best = Rated {
    scheme: Scheme { weights, bar: first, allowances },
    cost: cost(curve[first], priority),
    fits: lowest is not none,
  }

  for bar in first + 1..=100 {
    invariant best.scheme.weights == weights and best.cost == cost(curve[best.scheme.bar], priority)
    invariant every lower in first..bar { best.cost <= cost(curve[lower], priority) }

    rated = Rated {
      scheme: Scheme { weights, bar, allowances },
      cost: cost(curve[bar], priority),
      fits: true,
    }

    if rated.beats(best) { best = rated }
  }

  best
}

fn cost(made: Mistakes, priority: Priority) -> Int {
  priority.cost(made.good_turned_away, made.weak_passed)
}

// A tie goes to the scheme that asks the service to change less.
fn Rated.beats(self, other: Rated) -> Bool {
  if @fits != other.fits { return @fits }
  if @cost != other.cost { return @cost < other.cost }
  distance_from_today(@scheme) < distance_from_today(other.scheme)
}

fn distance_from_today(scheme: Scheme) -> Int {
  moved = Part.all.sum(part => (scheme.weights.of(part) - today.weights.of(part)).abs())
  moved + (scheme.bar - today.bar).abs()
}

fn weights_in_steps() -> List<Weights> {
  claim every weights: Weights {
    if is_in_steps(weights) { result.has(weights) }
  }

  claim every weights in result { is_in_steps(weights) }

  steps = 100 / step
  var all = List<Weights>()
  for coding in 0..=steps {
    for debugging in 0..=steps - coding {
      for design in 0..=steps - coding - debugging {
        invariant has_those_before(all, coding, debugging, design)

        all.push(Weights {
          coding: coding * step,
          debugging: debugging * step,
          design: design * step,
          communication: (steps - coding - debugging - design) * step,
        })
      }
    }
  }

  all
}

spec fn has_those_before(all: [Weights], coding: Int, debugging: Int, design: Int) -> Bool {
  every w: Weights {
    is_before = (w.coding, w.debugging, w.design) < (coding * step, debugging * step, design * step)
    if is_in_steps(w) and is_before { all.has(w) }
  }
}
