import test_tabs { BrowserTab, css, open_tab }
import ./by_hand { todays_weights }
import ./rules/invent

with test_tabs

fn expect_plot(tab: BrowserTab, weights: [Int], bar: Int) {
  expected = by_hand.six_counts(invent.history(1).open, weights, bar)
  expect tab.texts(css("#plot .count b")) == expected.map(count => "{count}")
  expect [
    tab.count(css("#plot .lane-good .dot.good_turned_away")),
    tab.count(css("#plot .lane-good .dot.good_passed")),
    tab.count(css("#plot .lane-weak .dot.weak_turned_away")),
    tab.count(css("#plot .lane-weak .dot.weak_passed")),
    tab.count(css("#plot .lane-unknown .dot.unknown_turned_away")),
    tab.count(css("#plot .lane-unknown .dot.unknown_passed")),
  ].list() == expected
  expect tab.texts(css("#plot .bar-line")) == ["Bar {bar}"]
}

test "the counts and the dots follow the bar, out to both ends" {
  tab = open_tab("/")
  expect_plot(tab, todays_weights, 58)
  for bar in [0, 47, 100] {
    tab.type("Passing bar", "{bar}")
    expect_plot(tab, todays_weights, bar)
  }
}

test "the headline gives both mistakes, and leaves the unknown out of right and wrong" {
  tab = open_tab("/")
  tab.type("Passing bar", "70")
  now = by_hand.six_counts(invent.history(1).open, todays_weights, 70)
  before = by_hand.six_counts(invent.history(1).open, todays_weights, 58)
  (right, wrong) = (now[1] + now[2], now[0] + now[3])

  expect tab.texts(css(".headline h2"))
    == ["Turns away {now[0]} good candidates and passes {now[3]} weak ones"]
  expect tab.texts(css(".headline p")) == [
    "That's {right} right and {wrong} wrong, {wrong - before[0] - before[3]} more than today. "
      + "The {now[4] + now[5]} with no known outcome count as neither.",
  ]
  expect tab.texts(css("#pass-rate")) == [
    "Passes {by_hand.percent(now[1] + now[3] + now[5], 600)} of candidates. "
      + "Today passes {by_hand.percent(before[1] + before[3] + before[5], 600)}.",
  ]
}

fn weights_shown(tab: BrowserTab) -> List<Int> {
  sliders = ["Coding", "Debugging", "Design", "Communication"].map(label => tab.value(label))
  expect tab.texts(css(".weight .value")) == sliders.map(value => "{value}%")
  sliders.filter_map(value => value.to_int())
}

test "moving a weight moves the others, and the plot follows" {
  tab = open_tab("/")
  tab.type("Coding", "10")
  expect weights_shown(tab) == [10, 18, 27, 45]
  expect_plot(tab, [10, 18, 27, 45], 58)

  tab.click("Back to today's")
  expect weights_shown(tab) == [50, 10, 15, 25]
  expect tab.is_disabled("Back to today's")
}

test "sliding a weight to the top and back loses nothing" {
  tab = open_tab("/")
  for value in ["99", "100", "3", "15"] { tab.type("Design", value) }
  expect weights_shown(tab) == [50, 10, 15, 25]
}

test "a held weight stays, and a slider that's pushed past the rest comes back" {
  tab = open_tab("/")
  tab.type("Coding", "10")
  tab.click("Hold Design")
  expect tab.is_disabled("Design")
  for value in ["90", "95"] {
    tab.type("Coding", value)
    expect weights_shown(tab) == [73, 0, 27, 0]
  }

  tab.click("Hold Coding")
  expect tab.is_disabled("Hold Debugging")
  tab.click("Hold Design")
  tab.type("Debugging", "7")
  expect weights_shown(tab) == [73, 7, 20, 0]
}

test "going back to today's scheme lets go of the holds and of the last slide" {
  tab = open_tab("/")
  tab.type("Design", "60")
  tab.click("Hold Design")
  tab.type("Coding", "0")
  tab.click("Back to today's")
  tab.type("Coding", "10")
  expect weights_shown(tab) == [10, 18, 27, 45]
}

test "each slider says how far ahead the good candidates are in its part" {
  open = invent.history(1).open
  var expected = List<Text>()
  for only in [[1, 0, 0, 0], [0, 1, 0, 0], [0, 0, 1, 0], [0, 0, 0, 1]] {
    good =
      open.filter(record => record.outcome == :good).map(record => by_hand.hundredths(record, only))
    weak =
      open.filter(record => record.outcome == :weak).map(record => by_hand.hundredths(record, only))
    lead = F64(good.sum()) / F64(good.size) - F64(weak.sum()) / F64(weak.size)
    expected.push("Good candidates average {lead.to_fixed(0)} points more.")
  }

  expect open_tab("/").texts(css(".weight small")) == expected
}
