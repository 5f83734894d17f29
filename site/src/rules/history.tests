import ./allowances { no_allowances }
import ./samples { even, flat }
import ./tally

const at_fifty = Entry {
  name: "Fifty",
  scheme: Scheme { weights: even, bar: 50 },
  priority: :balanced,
}

test "the sealed records show nothing until a scheme is saved, and then show that scheme" {
  history = History([flat(55, :good)], [flat(55, :weak), flat(45, :good), flat(40, :good)])
  var logbook = Logbook(1)
  expect history.trials(logbook).is_empty()

  expect logbook.save(at_fifty) == 0
  [trial] = history.trials(logbook) else panic("one scheme was saved")
  expect trial.open.tally == tally.Tally { good_passed: 1 }
  expect trial.sealed.tally == tally.Tally { weak_passed: 1, good_turned_away: 2 }
}

test "a trial weighs the sealed mistakes as its entry does, and draws the sealed records" {
  // Today's bar turns all of these away, and a bar of 50 passes them.
  history = History(
    [flat(90, :unknown)],
    List.filled(20, flat(55, :good)) + List.filled(20, flat(52, :weak)),
  )
  (priority, verdict) = each(
    (Priority.balanced, comparison.Verdict.too_close),
    (Priority.keep_good, comparison.Verdict.better),
    (Priority.stop_weak, comparison.Verdict.worse),
  )

  var logbook = Logbook(1)
  _ = logbook.save(Entry { ..at_fifty, priority })
  [trial] = history.trials(logbook) else panic("one scheme was saved")
  expect (trial.open.verdict, trial.sealed.verdict) == (:no_change, verdict)
  expect trial.sealed_dots.map(dot => dot.column) == List.filled(20, 55) + List.filled(20, 52)
}

test "saving a scheme again, under any name, isn't another look" {
  var logbook = Logbook(1)
  expect logbook.save(at_fifty) == 0
  expect logbook.save(Entry { ..at_fifty, scheme: Scheme { weights: even, bar: 51 } }) == 1
  expect logbook.save(Entry { ..at_fifty, name: "Again" }) == 0
  expect logbook.entries.map(entry => entry.name) == ["Fifty", "Fifty"]
}

test "a crowd of sealed records that disagree doesn't move the suggestion" {
  history = History([flat(30, :good), flat(29, :weak)], List.filled(50, flat(70, :weak)))
  expect history.suggestion(no_allowances, :balanced, none).bar == 30
}

test "nor do sealed records take up any of its places" {
  history = History([flat(30, :good), flat(29, :weak)], List.filled(50, flat(70, :weak)))
  expect history.suggestion(no_allowances, :balanced, 500).bar == 30
}

// The page tests work out the sealed figures for themselves. The page can't call this.
pub fn peek_at_sealed(history: History) -> List<Record> { history.sealed }
