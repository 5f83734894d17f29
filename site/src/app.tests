import test_tabs { BrowserTab, css, open_blank_tab, open_tab }
import ./by_hand { todays_weights }
import ./rules/invent

with test_tabs

fn expect_plot(tab: BrowserTab, weights: [Int], bar: Int) {
  expected = by_hand.six_counts(invent.history(1).open, weights, bar)
  expect tab.texts(css("#plot .count b")) == expected.map(count => "{count}")
  expect [
    tab.count(css("#plot .lane-good .dot.good_turned_away")),
    tab.count(css("#plot .lane-good .dot.good_passed")),
    tab.count(css("#plot .lane-weak .dot.weak_turned_away")),
    tab.count(css("#plot .lane-weak .dot.weak_passed")),
    tab.count(css("#plot .lane-unknown .dot.unknown_turned_away")),
    tab.count(css("#plot .lane-unknown .dot.unknown_passed")),
  ].list() == expected
  expect tab.texts(css("#plot .bar-line")) == ["Bar {bar}"]
}

test "the counts and the dots follow the bar, out to both ends" {
  tab = open_tab("/")
  expect_plot(tab, todays_weights, 58)
  for bar in [0, 47, 100] {
    tab.type("Passing bar", "{bar}")
    expect_plot(tab, todays_weights, bar)
  }
}

test "the headline gives both mistakes, and leaves the unknown out of right and wrong" {
  tab = open_tab("/")
  tab.type("Passing bar", "70")
  now = by_hand.six_counts(invent.history(1).open, todays_weights, 70)
  before = by_hand.six_counts(invent.history(1).open, todays_weights, 58)
  (right, wrong) = (now[1] + now[2], now[0] + now[3])

  expect tab.texts(css(".headline h2"))
    == ["Turns away {now[0]} good candidates and passes {now[3]} weak ones"]
  expect tab.texts(css(".headline p")) == [
    "That's {right} right and {wrong} wrong, {wrong - before[0] - before[3]} more than today. "
      + "The {now[4] + now[5]} with no known outcome count as neither.",
  ]
  expect tab.texts(css("#pass-rate")) == [
    "Passes {by_hand.percent(now[1] + now[3] + now[5], 600)} of candidates. "
      + "Today passes {by_hand.percent(before[1] + before[3] + before[5], 600)}.",
  ]
}

fn weights_shown(tab: BrowserTab) -> List<Int> {
  sliders = ["Coding", "Debugging", "Design", "Communication"].map(label => tab.value(label))
  expect tab.texts(css(".weight .value")) == sliders.map(value => "{value}%")
  sliders.filter_map(value => value.to_int())
}

test "moving a weight moves the others, and the plot follows" {
  tab = open_tab("/")
  tab.type("Coding", "10")
  expect weights_shown(tab) == [10, 18, 27, 45]
  expect_plot(tab, [10, 18, 27, 45], 58)

  tab.click("Back to today's")
  expect weights_shown(tab) == [50, 10, 15, 25]
  expect tab.is_disabled("Back to today's")
}

test "sliding a weight to the top and back loses nothing" {
  tab = open_tab("/")
  for value in ["99", "100", "3", "15"] { tab.type("Design", value) }
  expect weights_shown(tab) == [50, 10, 15, 25]
}

test "a held weight stays, and a slider that's pushed past the rest comes back" {
  tab = open_tab("/")
  tab.type("Coding", "10")
  tab.click("Hold Design")
  expect tab.is_disabled("Design")
  for value in ["90", "95"] {
    tab.type("Coding", value)
    expect weights_shown(tab) == [73, 0, 27, 0]
  }

  tab.click("Hold Coding")
  expect tab.is_disabled("Hold Debugging")
  tab.click("Hold Design")
  tab.type("Debugging", "7")
  expect weights_shown(tab) == [73, 7, 20, 0]
}

test "going back to today's scheme lets go of the holds and of the last slide" {
  tab = open_tab("/")
  tab.type("Design", "60")
  tab.click("Hold Design")
  tab.type("Coding", "0")
  tab.click("Back to today's")
  tab.type("Coding", "10")
  expect weights_shown(tab) == [10, 18, 27, 45]
}

test "each slider says how far ahead the good candidates are in its part" {
  open = invent.history(1).open
  var expected = List<Text>()
  for only in [[1, 0, 0, 0], [0, 1, 0, 0], [0, 0, 1, 0], [0, 0, 0, 1]] {
    good =
      open.filter(record => record.outcome == :good).map(record => by_hand.hundredths(record, only))
    weak =
      open.filter(record => record.outcome == :weak).map(record => by_hand.hundredths(record, only))
    lead = F64(good.sum()) / F64(good.size) - F64(weak.sum()) / F64(weak.size)
    expected.push("Good candidates average {lead.to_fixed(0)} points more.")
  }

  expect open_tab("/").texts(css(".weight small")) == expected
}

fn line(tab: BrowserTab, selector: Str) -> Text {
  tab.attribute(css(selector), "points") else panic("a line has points")
}

test "the curves give the mistakes at every bar" {
  tab = open_tab("/")
  tab.type("Coding", "10")
  open = invent.history(1).open
  var lost = List<Text>(), let_in = List<Text>(), both = List<Text>(), both_today = List<Text>()
  for bar in 0..=100 {
    now = by_hand.six_counts(open, [10, 18, 27, 45], bar)
    before = by_hand.six_counts(open, todays_weights, bar)
    lost.push("{bar * 10},{-now[0]}")
    let_in.push("{bar * 10},{-now[3]}")
    both.push("{bar * 10},{-now[0] - now[3]}")
    both_today.push("{bar * 10},{-before[0] - before[3]}")
  }

  expect line(tab, ".good_turned_away polyline") == lost.join(" ")
  expect line(tab, ".weak_passed polyline") == let_in.join(" ")
  expect line(tab, "polyline.total") == both.join(" ")
  expect line(tab, "polyline.total-today") == both_today.join(" ")
}

// Where a bar stands, in pixels from the plot's left edge.
fn x_of(tab: BrowserTab, bar: Int) -> F64 {
  tab.bounding_box(css("#plot")).width * F64(bar) / 101.0
}

test "the bar follows a drag, stops at the ends, and stays where it's dropped" {
  tab = open_tab("/")
  tab.point_at(css("#plot"), x_of(tab, 30), 100.0)
  expect tab.value("Passing bar") == "58"
  tab.pointer_down()
  expect tab.value("Passing bar") == "30"
  tab.point_at(css("#plot"), -50.0, 100.0)
  expect tab.value("Passing bar") == "0"
  tab.point_at(css("#plot"), x_of(tab, 66), 100.0)
  tab.pointer_up()
  tab.point_at(css("#plot"), x_of(tab, 20), 100.0)
  expect_plot(tab, todays_weights, 66)
}

test "a finger that scrolls over the plot leaves the bar alone, and one that slides moves it" {
  tab = open_blank_tab()
  tab.add_touch_screen()
  tab.visit("/")
  tab.finger_down(css("#plot"), x_of(tab, 30), 200.0)
  for y in [195.0, 150.0, 80.0] { tab.finger_move(css("#plot"), x_of(tab, 30), y) }
  tab.finger_up()
  expect tab.value("Passing bar") == "58"

  tab.finger_down(css("#plot"), x_of(tab, 30), 200.0)
  for bar in [35, 40] { tab.finger_move(css("#plot"), x_of(tab, bar), 200.0) }
  tab.finger_up()
  expect tab.value("Passing bar") == "40"
}

test "the dots and the markers are drawn in the right places" {
  tab = open_tab("/")
  bar = tab.bounding_box(css("#plot .bar-line"))
  curve = tab.bounding_box(css(".curve"))
  top = tab.texts(css(".rule")).last()?.to_float() else panic("the scale has a top")
  counts = by_hand.six_counts(invent.history(1).open, todays_weights, 58)
  for (kind, count) in [
    ("good_turned_away", counts[0]),
    ("weak_passed", counts[3]),
    ("total", counts[0] + counts[3]),
  ] {
    marker = tab.bounding_box(css(".marker.{kind}"))
    expect (marker.x + marker.width / 2.0 - bar.x - 1.0).abs() < 1.0
    expect (
      marker.y + marker.height / 2.0 - curve.y - curve.height * (1.0 - F64(count) / top)
    ).abs() < 1.0
  }

  for index, record in invent.history(1).open.filter(record => record.outcome == :good)[..12] {
    dot = tab.bounding_box(css(".lane-good .dot:nth-of-type({index + 1})"))
    column = by_hand.hundredths(record, todays_weights) / 100
    expect (dot.x + dot.width / 2.0 - bar.x - 1.0 - (x_of(tab, 2 * (column - 58) + 1) / 2.0)).abs()
      < 1.0
  }
}

fn cost(weights: [Int], bar: Int, per_good: Int, per_weak: Int) -> Int {
  open = invent.history(1).open
  per_good * by_hand.turned_away(open, :good, weights, bar)
    + per_weak * by_hand.passed(open, :weak, weights, bar)
}

test "the best bar is the one that costs least, by which mistake is worse" {
  tab = open_tab("/")
  tab.type("Coding", "10")
  for (choice, per_good, per_weak) in [
    ("Both are as bad", 1, 1),
    ("Losing a good one is twice as bad", 2, 1),
    ("Passing a weak one is twice as bad", 1, 2),
  ] {
    tab.type("Passing bar", "0")
    tab.type("Which mistake is worse?", choice)
    tab.click(css("#best-bar"))
    bar = tab.value("Passing bar").to_int() else panic("the bar is a number")
    costs = List.filled_by(101, other => cost([10, 18, 27, 45], other, per_good, per_weak))
    expect costs.min() == costs[bar]
    expect tab.is_disabled("Best bar for these weights: {bar}")
  }
}

test "a suggestion goes on the sliders, and one Undo takes it off though it was asked for twice" {
  tab = open_tab("/")
  tab.type("Coding", "10")
  tab.click("Suggest a scheme")
  expect weights_shown(tab) == [15, 40, 35, 10]
  expect_plot(tab, [15, 40, 35, 10], 55)

  tab.click("Suggest a scheme")
  expect tab.is_visible("That's the suggested scheme already.")
  tab.click("Undo")
  expect_plot(tab, [10, 18, 27, 45], 58)
}

test "the suggestion follows which mistake is worse" {
  tab = open_tab("/")
  tab.type("Which mistake is worse?", "Passing a weak one is twice as bad")
  tab.click("Suggest a scheme")
  bar = tab.value("Passing bar").to_int() else panic("the bar is a number")
  expect cost(weights_shown(tab), bar, 1, 2) < cost([15, 40, 35, 10], 55, 1, 2)
}
