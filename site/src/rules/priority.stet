// How much each kind of mistake costs. That's a judgment for the assessment lead, and not a fact
// that the records could settle.
import json { Json }

pub table Priority | label: Str                           | good_turned_away: Int | weak_passed: Int {
  balanced         | "Both are as bad"                    | 1                     | 1
  keep_good        | "Losing a good one is twice as bad"  | 2                     | 1
  stop_weak        | "Passing a weak one is twice as bad" | 1                     | 2
}

pub Priority is Json

pub fn Priority.cost(self, good_turned_away: Int, weak_passed: Int) -> Int {
  good_turned_away * @good_turned_away + weak_passed * @weak_passed
}

// The costs are what the labels say. The claims about suggestions and verdicts all rest on them.
claim every priority: Priority {
  (good, weak) = (priority.good_turned_away, priority.weak_passed)
  good > 0 and weak > 0 and match priority {
    :balanced => good == weak
    :keep_good => good == 2 * weak
    :stop_weak => weak == 2 * good
  }
}
