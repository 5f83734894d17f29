import ./samples { even, flat }

// Today's bar is 58, so these change the decision for a flat 55 and a flat 60.
const lower = Scheme { weights: even, bar: 50 }
const higher = Scheme { weights: even, bar: 65 }

fn crowd(score: Int, good: Int, weak: Int) -> List<Record> {
  List.filled(good, flat(score, :good))
    + List.filled(weak, flat(score, :weak))
    + List.filled(9, flat(score, :unknown))
}

test "each kind of change is counted, and no unknown candidate is" {
  records = crowd(55, 1, 2) + crowd(60, 3, 4)
  expect compare(records, lower, :balanced).changes
    == Changes { good_won: 1, good_lost: 0, weak_stopped: 0, weak_let_in: 2 }
  expect compare(records, higher, :balanced).changes
    == Changes { good_won: 0, good_lost: 3, weak_stopped: 4, weak_let_in: 0 }
}

test "a difference has to be two standard deviations to count" {
  expect compare(crowd(55, 12, 4), lower, :balanced).verdict == :better
  expect compare(crowd(55, 11, 4), lower, :balanced).verdict == :too_close
  expect compare(crowd(55, 4, 11), lower, :balanced).verdict == :too_close
  expect compare(crowd(55, 4, 12), lower, :balanced).verdict == :worse
}

test "the verdict follows which mistake is worse" {
  records = crowd(60, 20, 20)
  expect compare(records, higher, :balanced).verdict == :too_close
  expect compare(records, higher, :stop_weak).verdict == :better
  expect compare(records, higher, :keep_good).verdict == :worse

  // The gain is 16 and the variance 80, so this falls short only if the costs are squared.
  expect compare(crowd(60, 16, 16), higher, :stop_weak).verdict == :too_close
}

test "changing only the decisions that nobody can check is no change" {
  expect compare(crowd(55, 0, 0), lower, :balanced).verdict == :no_change
}
