import test_tabs { css, open_tab }
import ../by_hand { suggested_weights, todays_weights }
import ../reading { expect_share }
import ../rules/invent
import ../rules/record { QuestionSet }
import ../rules/samples { flat }

with test_tabs

test "each question set shows its own pass rate and mistakes" {
  tab = open_tab("/")
  tab.click("Suggest a scheme")
  var cells = List<Text>(), rates = List<(F64, Text, Text)>()
  for set in QuestionSet.all {
    records = invent.history(1).open.filter(record => record.question_set == set)
    now = by_hand.six_counts(records, suggested_weights, 55)
    passed = now.passed()
    passed_today = records.count(record => by_hand.hundredths(record, todays_weights) >= 5800)
    percent = by_hand.percent(passed, records.size)
    cells.extend([
      set.label,
      "{percent} {passed} of {records.size}",
      by_hand.percent(passed_today, records.size),
      "{now.good_turned_away}",
      "{now.weak_passed}",
    ])
    row = "#sets tbody tr:nth-of-type({Int(set) + 1})"
    expect_share(tab, "{row} .meter i:first-child", passed, records.size)
    expect_share(tab, "{row} .notch", passed_today, records.size)
    rates.push((F64(passed) / F64(records.size), set.label, percent))
  }

  expect tab.texts(css("#sets tbody td")) == cells
  rates.sort_by(rate => rate.0)
  expect tab.has_text(
    css("#sets hgroup"),
    "{rates[4].1} passes {rates[4].2} and {rates[0].1} only {rates[0].2}.",
  )
}

test "no set is singled out when they all pass the same share" {
  tab = open_tab("/")
  tab.type("Passing bar", "0")
  expect tab.texts(css("#sets hgroup p:first-of-type")) == ["Every set passes 100%."]
}

test "the note names each hard and easy part, whatever the scheme is" {
  note = "Log parser's debugging is hard by 11 points. Ride matcher's coding is hard by 9 points. "
    + "Rate limiter's coding is easy by 9 points. Chat server's design is easy by 8 points."
  tab = open_tab("/")
  expect tab.texts(css("#sets hgroup p"))
    == ["Rate limiter passes 48% and Ride matcher only 18%.", note]
  tab.click("Even out the sets")
  expect tab.texts(css("#sets hgroup p"))
    == ["Seat booking passes 43% and Rate limiter only 34%.", note]

  tab.click("New history")
  expect tab.texts(css("#sets hgroup p:last-of-type")) == [
    "Log parser's debugging is hard by 15 points. Rate limiter's coding is easy by 13 points. "
      + "Chat server's design is easy by 7 points.",
  ]
}

test "the note says when there's nothing to allow for, and gives a gap that's past the range in full" {
  level = QuestionSet.all.map(set => flat(50 + Int(set), :good, question_set: set))
  for records in [level, level[1..].list()] {
    expect hard_and_easy(evening.gaps(records))
      == "No set has a part that's hard or easy enough to allow for."
  }

  expect hard_and_easy(evening.gaps(level + [flat(0, :weak)]))
    .starts_with("Chat server's coding is hard by 27 points.")
}

// No question set changes a communication score, so a gap there is pure luck.
test "a gap that's pure luck isn't blamed on the questions, in each kind of history" {
  for number in 1..=5 {
    note = hard_and_easy(evening.gaps(invent.history(number).open))
    expect note.contains("'s debugging") and not note.contains("'s communication")
  }
}

test "the sets can be sorted by either mistake" {
  tab = open_tab("/")
  tab.click(css("#sets th button", text: "Good turned away"))
  expect tab.texts(css("#sets td.good_turned_away")) == ["5", "16", "21", "21", "22"]
  tab.click(css("#sets th button", text: "Weak passed"))
  expect tab.texts(css("#sets td.weak_passed")) == ["5", "6", "8", "9", "16"]
}
