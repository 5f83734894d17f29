import test_tabs { BrowserTab, css, open_tab, wait }
import ../by_hand { suggested_weights, todays_weights }
import ../devices { open_laptop }
import ../rules/history { peek_at_sealed }
import ../rules/invent
import ../tuning { allow }

with test_tabs

test "a candidate's row and dot give their scores, and the row gives what changed" {
  record = invent.history(1).open.first_where(one => {
    one.outcome == :weak
      and by_hand.hundredths(one, todays_weights) < 5800
      and by_hand.hundredths(one, suggested_weights) >= 5500
  }) else panic("the suggestion lets someone weak in")

  Scores { coding, debugging, design, communication } = record.scores
  total = by_hand.hundredths(record, suggested_weights)

  tab = open_tab("/")
  tab.click("Suggest a scheme")
  tab.type(css("#candidates input[type=search]"), record.name)
  wait(1s)
  expect tab.texts(css("#candidates tbody td")) == [
    record.name,
    "Weak, passed",
    "Newly passed",
    "{total / 100}.{(total % 100).zero_pad(2)}",
    "{coding}",
    "{debugging}",
    "{design}",
    "{communication}",
    record.question_set.label,
  ]
  tip = "{record.name}, {record.question_set.label}:\nCoding {coding}, Debugging {debugging}, Design {design}, Communication {communication}"
  expect tab.attribute(css(".dot.weak_passed[data-tip^='{record.name},']"), "data-tip") == tip
}

test "a filter keeps up with the bar" {
  tab = open_tab("/")
  tab.click(css("#candidates button:not(th button)", text: "Decision"))
  tab.click(css("label", showing: "Good, turned away"))
  tab.press("escape")
  for bar in [58, 50] {
    tab.type("Passing bar", "{bar}")
    lost = by_hand.six_counts(invent.history(1).open, todays_weights, bar).good_turned_away
    expect tab.has_text(css("#candidates"), "of {lost}")
    expect tab.texts(css("#candidates .decision")) == List.filled(10, "Good, turned away")
  }
}

test "a sealed candidate can't be looked up" {
  tab = open_tab("/")
  tab.type(css("#candidates input[type=search]"), peek_at_sealed(invent.history(1))[0].name)
  wait(1s)
  expect tab.count(css("#candidates .decision")) == 0
}

// From "Against today" to the last mark.
fn figures_for(tab: BrowserTab, name: Str) -> List<Text> {
  tab.type(css("#candidates input[type=search]"), name)
  wait(1s)
  tab.texts(css("#candidates tbody td"))[2..8].list()
}

test "a mark has its allowance beside it, and the weighted score stops their sum at 0 and 100" {
  tab = open_tab("/")
  expect figures_for(tab, "Zoe Berg") == ["Unchanged", "65.15", "86", "34", "70", "33"]
  allow(tab, :rate_limiter, :coding, "20")
  expect figures_for(tab, "Zoe Berg") == ["Unchanged", "72.15", "86 +20", "34", "70", "33"]
  expect figures_for(tab, "Gus Ferrari") == ["Newly passed", "63.95", "60 +20", "67", "35", "48"]
  expect figures_for(tab, "Lena Jain") == ["Unchanged", "49.90", "45", "6", "37", "85"]

  tab.click("Clear allowances")
  allow(tab, :log_parser, :debugging, "-20")
  expect figures_for(tab, "Lena Jain") == ["Unchanged", "49.30", "45", "6 -20", "37", "85"]
}

test "the filter against today keeps up with the scheme" {
  tab = open_laptop()
  tab.click("Suggest a scheme")
  tab.click(css("#candidates button:not(th button)", text: "Against today"))
  tab.click(css("label", showing: "Newly turned away"))
  tab.press("escape")
  expect tab.is_visible("1–10 of 48")
  tab.click("Back to today's")
  expect tab.count(css("#candidates .decision")) == 0
}

test "the people are sorted by the mark alone, without its allowance" {
  tab = open_laptop()
  allow(tab, :ride_matcher, :coding, "20")
  tab.click(css("#candidates th button", text: "Coding"))
  expect tab.texts(css("#candidates tbody td:is(:first-child, :nth-child(5))"))[..8]
    == ["Wen Endo", "9 +20", "Kofi Kim", "9", "Wen Rao", "12 +20", "Jun Abara", "13"]
}
