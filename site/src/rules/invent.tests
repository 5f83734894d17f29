import ./allowances { no_allowances }
import ./history { peek_at_sealed }
import ./tally

test "a number always gives the same history, and the next gives another" {
  expect history(7) == history(7)
  expect history(7).open != history(8).open
}

test "a history has plenty of every kind of record" (number: Int) {
  made = history(number)
  expect (made.open.size, made.sealed_count()) == (600, 400)
  expect Set.of(made.open.map(record => record.name)).size == 600
  counted = tally.count(made.open, today)
  expect tally.Decision.all.all(decision => counted.of(decision) > 0)
}

test "the suggestion comes close to what clients really reward" {
  number = each(1..=5)
  suggested = history(number).suggestion(no_allowances, :balanced, none).weights
  rewarded = rewarded_in(number)
  expect Part.all.all(part => (suggested.of(part) - rewarded.of(part)).abs() <= 20)
}

// The number comes from storage, where it could have been changed to anything.
expect history(Int.min_value()).open.size == 600

test "no sealed candidate is also among the open ones" (number: Int) {
  made = history(number)
  all = made.open + peek_at_sealed(made)
  expect Set.of(all.map(record => record.id)).size == 1000
  expect Set.of(all.map(record => record.name)).size == 1000
}
