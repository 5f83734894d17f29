import test_tabs { BrowserTab, css, open_tab }
import ./by_hand { todays_weights }
import ./rules/invent

with test_tabs

fn expect_plot(tab: BrowserTab, weights: [Int], bar: Int) {
  expected = by_hand.six_counts(invent.history(1).open, weights, bar)
  expect tab.texts(css("#plot .count b")) == expected.map(count => "{count}")
  expect [
    tab.count(css("#plot .lane-good .dot.good_turned_away")),
    tab.count(css("#plot .lane-good .dot.good_passed")),
    tab.count(css("#plot .lane-weak .dot.weak_turned_away")),
    tab.count(css("#plot .lane-weak .dot.weak_passed")),
    tab.count(css("#plot .lane-unknown .dot.unknown_turned_away")),
    tab.count(css("#plot .lane-unknown .dot.unknown_passed")),
  ].list() == expected
  expect tab.texts(css("#plot .bar-line")) == ["Bar {bar}"]
}

test "the counts and the dots follow the bar, out to both ends" {
  tab = open_tab("/")
  expect_plot(tab, todays_weights, 58)
  for bar in [0, 47, 100] {
    tab.type("Passing bar", "{bar}")
    expect_plot(tab, todays_weights, bar)
  }
}

test "the headline gives both mistakes, and leaves the unknown out of right and wrong" {
  tab = open_tab("/")
  tab.type("Passing bar", "70")
  now = by_hand.six_counts(invent.history(1).open, todays_weights, 70)
  before = by_hand.six_counts(invent.history(1).open, todays_weights, 58)
  (right, wrong) = (now[1] + now[2], now[0] + now[3])

  expect tab.texts(css(".headline h2"))
    == ["Turns away {now[0]} good candidates and passes {now[3]} weak ones"]
  expect tab.texts(css(".headline p")) == [
    "That's {right} right and {wrong} wrong, {wrong - before[0] - before[3]} more than today. "
      + "The {now[4] + now[5]} with no known outcome count as neither.",
  ]
  expect tab.texts(css("#pass-rate")) == [
    "Passes {by_hand.percent(now[1] + now[3] + now[5], 600)} of candidates. "
      + "Today passes {by_hand.percent(before[1] + before[3] + before[5], 600)}.",
  ]
}
