import test_tabs { css, open_tab, wait }
import ../by_hand { todays_weights }
import ../rules/history { peek_at_sealed }
import ../rules/invent

with test_tabs

const suggested = [15, 40, 35, 10]

test "a candidate's row and dot give their scores, and the row gives what changed" {
  record = invent.history(1).open.first_where(one => {
    one.outcome == :weak
      and by_hand.hundredths(one, todays_weights) < 5800
      and by_hand.hundredths(one, suggested) >= 5500
  }) else panic("the suggestion lets someone weak in")

  Scores { coding, debugging, design, communication } = record.scores
  total = by_hand.hundredths(record, suggested)

  tab = open_tab("/")
  tab.click("Suggest a scheme")
  tab.type(css("#candidates input[type=search]"), record.name)
  wait(1s)
  expect tab.texts(css("#candidates tbody td")) == [
    record.name,
    "Weak, passed",
    "Newly passed",
    "{total / 100}.{(total % 100).zero_pad(2)}",
    "{coding}",
    "{debugging}",
    "{design}",
    "{communication}",
    record.question_set.label,
  ]
  tip = "{record.name}, {record.question_set.label}:\nCoding {coding}, Debugging {debugging}, Design {design}, Communication {communication}"
  expect tab.attribute(css(".dot.weak_passed[data-tip^='{record.name},']"), "data-tip") == tip
}

test "a filter keeps up with the bar" {
  tab = open_tab("/")
  tab.click(css("#candidates button:not(th button)", text: "Decision"))
  tab.click(css("label", showing: "Good, turned away"))
  tab.press("escape")
  for bar in [58, 50] {
    tab.type("Passing bar", "{bar}")
    lost = by_hand.turned_away(invent.history(1).open, :good, todays_weights, bar)
    expect tab.has_text(css("#candidates"), "of {lost}")
    expect tab.texts(css("#candidates .decision")) == List.filled(10, "Good, turned away")
  }
}

test "a sealed candidate can't be looked up" {
  tab = open_tab("/")
  tab.type(css("#candidates input[type=search]"), peek_at_sealed(invent.history(1))[0].name)
  wait(1s)
  expect tab.count(css("#candidates .decision")) == 0
}
