import ./samples { even, flat }

test "each kind of record has its own count" {
  kinds: List<(Int, Outcome)> = [
    (60, :good), (59, :good), (90, :weak), (0, :weak), (100, :unknown), (10, :unknown),
  ]
  var records = List<Record>()
  for index, (score, outcome) in kinds { records.grow_by(index + 1, flat(score, outcome)) }

  tally = count(records, Scheme { weights: even, bar: 60 })
  expect Decision.all.map(decision => tally.of(decision)) == [1, 2, 3, 4, 5, 6]
  expect (tally.right(), tally.wrong(), tally.unknown()) == (5, 5, 11)
  expect (tally.good(), tally.weak(), tally.passed(), tally.total()) == (3, 7, 9, 21)
}

expect count([], Scheme { weights: even, bar: 0 }) == Tally {}
