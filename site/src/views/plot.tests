import test_tabs { BrowserTab, css, open_tab }
import ../by_hand { evened, todays_weights }
import ../devices { open_laptop }
import ../reading { expect_plot, x_of_bar }
import ../rules/allowances { no_allowances }
import ../rules/invent

with test_tabs

test "the counts and the dots follow the bar, out to both ends" {
  tab = open_tab("/")
  expect_plot(tab, todays_weights, 58)
  for bar in [0, 47, 100] {
    tab.type("Passing bar", "{bar}")
    expect_plot(tab, todays_weights, bar)
  }
}

test "the headline gives both mistakes, and leaves the unknown out of right and wrong" {
  tab = open_tab("/")
  tab.type("Passing bar", "70")
  now = by_hand.six_counts(invent.history(1).open, todays_weights, 70)
  before = by_hand.six_counts(invent.history(1).open, todays_weights, 58)
  more = now.wrong() - before.wrong()

  expect tab.texts(css(".headline h2"))
    == ["Turns away {now.good_turned_away} good candidates and passes {now.weak_passed} weak ones"]
  expect tab.texts(css(".headline p")) == [
    "That's {now.right()} right and {now.wrong()} wrong, {more} more than today. "
      + "The {now.unknown()} with no known outcome count as neither.",
  ]
  expect tab.texts(css("#pass-rate")) == [
    "Passes {by_hand.percent(now.passed(), 600)} of candidates. "
      + "Today passes {by_hand.percent(before.passed(), 600)}.",
  ]
}

fn points_of(tab: BrowserTab, selector: Str) -> Text {
  tab.attribute(css(selector), "points") else panic("a line has points")
}

test "the curves give the mistakes at every bar, and today's has no allowances" {
  given = each(no_allowances, evened)
  tab = open_tab("/")
  tab.type("Coding weight", "10")
  if given == evened { tab.click("Even out the sets") }
  expect tab.has_text(css(".legend"), "today's weights, no allowances") == (given == evened)

  open = invent.history(1).open
  allowed = by_hand.allowed(open, given)
  var lost = List<Text>(), let_in = List<Text>(), both = List<Text>(), both_today = List<Text>()
  for bar in 0..=100 {
    now = by_hand.six_counts(allowed, [10, 18, 27, 45], bar)
    before = by_hand.six_counts(open, todays_weights, bar)
    lost.push("{bar * 10},{-now.good_turned_away}")
    let_in.push("{bar * 10},{-now.weak_passed}")
    both.push("{bar * 10},{-now.wrong()}")
    both_today.push("{bar * 10},{-before.wrong()}")
  }

  expect points_of(tab, ".good_turned_away polyline") == lost.join(" ")
  expect points_of(tab, ".weak_passed polyline") == let_in.join(" ")
  expect points_of(tab, "polyline.total") == both.join(" ")
  expect points_of(tab, "polyline.total-today") == both_today.join(" ")
}

test "the dots and the markers are drawn in the right places" {
  tab = open_tab("/")
  bar = tab.bounding_box(css("#plot .bar-line"))
  curve = tab.bounding_box(css(".curve"))
  top = tab.texts(css(".rule")).last()?.to_float() else panic("the scale has a top")
  counts = by_hand.six_counts(invent.history(1).open, todays_weights, 58)
  for (kind, count) in [
    ("good_turned_away", counts.good_turned_away),
    ("weak_passed", counts.weak_passed),
    ("total", counts.wrong()),
  ] {
    marker = tab.bounding_box(css(".marker.{kind}"))
    expect (marker.x + marker.width / 2.0 - bar.x - 1.0).abs() < 1.0
    expect (
      marker.y + marker.height / 2.0 - curve.y - curve.height * (1.0 - F64(count) / top)
    ).abs() < 1.0
  }

  for index, record in invent.history(1).open.filter(record => record.outcome == :good)[..12] {
    dot = tab.bounding_box(css(".lane-good .dot:nth-of-type({index + 1})"))
    column = by_hand.hundredths(record, todays_weights) / 100
    expect (
      dot.x + dot.width / 2.0 - bar.x - 1.0 - (x_of_bar(tab, 2 * (column - 58) + 1) / 2.0)
    ).abs() < 1.0
  }
}

test "each count says what it counts" {
  counts = by_hand.six_counts(invent.history(1).open, todays_weights, 58)
  expect open_tab("/").texts(css(".count")) == [
    "{counts.good_turned_away} good, turned away",
    "{counts.good_passed} good, rightly passed",
    "{counts.weak_turned_away} weak, rightly turned away",
    "{counts.weak_passed} weak, passed",
    "{counts.unknown_turned_away} unknown, turned away",
    "{counts.unknown_passed} unknown, passed",
  ]
}

test "the headline speaks of one mistake in the singular" {
  tab = open_laptop()
  for (bar, headline) in [
    ("35", "Turns away 1 good candidate and passes 153 weak ones"),
    ("77", "Turns away 195 good candidates and passes 1 weak one"),
  ] {
    tab.type("Passing bar", bar)
    expect tab.texts(css(".headline h2")) == [headline]
  }
}
