import ./allowances { no_allowances }
import ./record { Score }
import ./samples { even, flat, weights_cut_at }
import ./scheme { Percent }
import ./tally

test "the lowest bar passes everyone, and the highest passes only a perfect score" {
  curve = at_each_bar(
    [flat(0, :weak), flat(100, :weak), flat(99, :good), flat(100, :good), flat(50, :unknown)],
    even,
    no_allowances,
  )
  expect curve[0] == Mistakes { good_turned_away: 0, weak_passed: 2 }
  expect curve[99] == Mistakes { good_turned_away: 0, weak_passed: 1 }
  expect curve[100] == Mistakes { good_turned_away: 1, weak_passed: 1 }
}

test "the curve agrees with the tally" (
  records: List<Record>,
  cuts: (Percent, Percent, Percent),
  bar: Score,
  allowances: Allowances,
) {
  weights = weights_cut_at(cuts)
  counted = tally.count(records, Scheme { weights, bar, allowances })
  expect at_each_bar(records, weights, allowances)[bar]
    == Mistakes { good_turned_away: counted.good_turned_away, weak_passed: counted.weak_passed }
}
