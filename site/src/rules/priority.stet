// How much each kind of mistake costs. That's a judgment for the assessment lead, and not a fact
// that the records could settle.
import json { Json }

pub table Priority | label: Str                           | good_turned_away: Int | weak_passed: Int {
  balanced         | "Both are as bad"                    | 1                     | 1
  keep_good        | "Losing a good one is twice as bad"  | 2                     | 1
  stop_weak        | "Passing a weak one is twice as bad" | 1                     | 2
}

pub Priority is Json
