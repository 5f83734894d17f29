import json
import test_tabs { BrowserTab, css, open_blank_tab, open_tab, wait }
import ../by_hand { evened, suggested_weights, todays_weights }
import ../reading { allowances_shown, counts_shown, expect_share, weights_shown }
import ../rules/history { peek_at_sealed }
import ../rules/invent
import ../rules/priority
import ../rules/record { QuestionSet, Record }
import ../rules/scheme
import ../tuning { save_at_bar }

with test_tabs

test "saving a scheme reveals how it did on the sealed records" {
  made = invent.history(1)
  sealed = peek_at_sealed(made)
  tab = open_tab("/")
  tab.click("Suggest a scheme")
  expect tab.is_visible("400 more records are sealed.") and tab.count(css(".dot")) == 600

  tab.type("Name for this scheme", "  Debug first ")
  tab.click("Save and reveal")
  expect tab.count(css(".reveal .dot")) == 400
  expect tab.texts(css(".which"))
    == ["Debug first · Coding 15% · Debugging 40% · Design 35% · Communication 10% · Bar 55"]
  counts = by_hand.six_counts(sealed, suggested_weights, 55)
  expect counts_shown(tab, within: ".reveal") == counts
  expect tab.count(css(".reveal .dot.good_turned_away")) == counts.good_turned_away
  expect tab.count(css(".reveal .dot.weak_passed")) == counts.weak_passed
  compared = [
    by_hand.six_counts(made.open, todays_weights, 58),
    by_hand.six_counts(made.open, suggested_weights, 55),
    by_hand.six_counts(sealed, todays_weights, 58),
    counts,
  ]
  expect tab.texts(css(".rate .figure"))
    == compared.map(one => "{one.percent_wrong()} wrong {one.wrong()} of {one.known()}")

  var mended = 0, broken = 0
  for record in sealed {
    if record.outcome == :unknown { continue }
    was_right = (by_hand.hundredths(record, todays_weights) >= 5800) == (record.outcome == :good)
    is_right = (by_hand.hundredths(record, suggested_weights) >= 5500) == (record.outcome == :good)
    if is_right and not was_right { mended += 1 }
    if was_right and not is_right { broken += 1 }
  }

  expect tab.is_visible("It holds up on cases it never saw")
  expect tab.has_text(
    css(".why"),
    "mends {mended} of today's mistakes and makes {broken} new ones.",
  )
}

test "after a look, the sliders and the suggestion still go by the open records alone" {
  tab = open_tab("/")
  save_at_bar(tab, 90)
  expect tab.is_visible("It does worse than today's scheme")
  tab.press("escape")
  tab.click("Suggest a scheme")
  expected = by_hand.six_counts(invent.history(1).open, suggested_weights, 55)
  expect counts_shown(tab, within: "body") == expected
}

test "a verdict keeps the priority that its scheme was saved with" {
  tab = open_tab("/")
  tab.type("Which mistake is worse?", "Losing a good one is twice as bad")
  save_at_bar(tab, 45)
  tab.click("Back to tuning")
  tab.type("Which mistake is worse?", "Passing a weak one is twice as bad")
  tab.click("Saved. See how it did")
  expect tab.is_visible("It holds up on cases it never saw")
  expect tab.has_text(css(".why"), "Judged as saved: Losing a good one is twice as bad.")
}

// A bar of 50 is clearly better on the open records, but on the sealed ones it mends 39 and
// breaks 33.
test "a gain that doesn't carry over to the sealed records isn't called a gain" {
  tab = open_tab("/")
  tab.type("Name for this scheme", "Lenient")
  save_at_bar(tab, 50)
  expect tab.is_visible("It's too close to call")
  counts = by_hand.six_counts(peek_at_sealed(invent.history(1)), todays_weights, 50)
  yours = ".rates > :last-child .rate:last-child"
  expect_share(tab, "{yours} .good_turned_away", counts.good_turned_away, counts.known())
  expect_share(tab, "{yours} .weak_passed", counts.weak_passed, counts.known())

  tab.click("Close")
  expect tab.texts(css("#logbook .badge")) == ["Too close"]
  tab.type("Passing bar", "51")
  expect tab.value("Name for this scheme") == ""
}

test "every verdict names the priority that it goes by, and no other, whatever is chosen now" {
  set_time_limit(120s)
  saved_with = priority.Priority.all[each(0..priority.Priority.all.size)]
  tab = open_tab("/")
  tab.type("Which mistake is worse?", saved_with.label)
  save_at_bar(tab, 45)
  for chosen in priority.Priority.all {
    tab.click("Back to tuning")
    tab.type("Which mistake is worse?", chosen.label)
    tab.click("Saved. See how it did")
    for place in [".reveal", "#logbook tbody tr"] {
      expect priority.Priority.all.filter(one => tab.has_text(css(place), one.label))
        == [saved_with]
    }
  }
}

// These weights change the decision on two sealed candidates, whose outcomes are unknown.
test "a scheme that passes other people isn't said to do just what today's does" {
  tab = open_tab("/")
  tab.click("Hold Debugging")
  tab.type("Coding weight", "51")
  tab.click("Hold Coding")
  tab.type("Design weight", "16")
  tab.click("Save and reveal")
  sealed = peek_at_sealed(invent.history(1))
  expect sealed.count(record => {
    (by_hand.hundredths(record, [51, 10, 16, 23]) >= 5800)
      != (by_hand.hundredths(record, todays_weights) >= 5800)
  }) == 2

  expect tab.has_text(css(".which"), "Coding 51% · Debugging 10% · Design 16% · Communication 23%")
  expect tab.texts(css(".reveal h2")) == ["It makes the same known mistakes as today's scheme"]
  expect tab.has_text(css(".why"), "So the sealed outcomes can't tell the two apart.")
}

test "a scheme that's better for all its extra mistakes gives the cost that makes it so" {
  tab = open_tab("/")
  tab.type("Which mistake is worse?", "Losing a good one is twice as bad")
  save_at_bar(tab, 40)
  for chosen in ["Both are as bad", "Passing a weak one is twice as bad"] {
    tab.click("Back to tuning")
    tab.type("Which mistake is worse?", chosen)
    tab.click("Saved. See how it did")
    expect tab.texts(css(".why")) == [
      "On the sealed records, it mends 57 of today's mistakes and makes 72 new ones. "
        + "Counting 2 for each good candidate turned away and 1 for each weak one passed, "
        + "its mistakes cost 113 (1 good turned away, 111 weak passed) against today's 155 (58 and 39). "
        + "That fall in cost is a gain too large to put down to luck. "
        + "Judged as saved: Losing a good one is twice as bad.",
    ]
    expect tab.texts(css("#logbook td:nth-child(5)")) == ["Better Cost 113 against today's 155"]
  }
}

test "a scheme that's worse for all its fewer mistakes gives the cost that makes it so" {
  tab = open_tab("/")
  tab.type("Which mistake is worse?", "Passing a weak one is twice as bad")
  save_at_bar(tab, 50)
  expect tab.texts(css(".rates > :last-child .figure b")) == ["38% wrong", "36% wrong"]
  expect tab.texts(css(".why")) == [
    "On the sealed records, it mends 39 of today's mistakes and makes 33 new ones. "
      + "Counting 1 for each good candidate turned away and 2 for each weak one passed, "
      + "its mistakes cost 163 (19 good turned away, 72 weak passed) against today's 136 (58 and 39). "
      + "That rise in cost is a loss too large to put down to luck. "
      + "Judged as saved: Passing a weak one is twice as bad.",
  ]
  expect tab.texts(css("#logbook td:nth-child(5)")) == ["Worse Cost 163 against today's 136"]
}

test "where both mistakes are as bad, the result just counts them" {
  tab = open_tab("/")
  save_at_bar(tab, 50)
  expect tab.texts(css(".why")) == [
    "On the sealed records, it mends 39 of today's mistakes and makes 33 new ones. "
      + "Luck alone could account for that. Judged as saved: Both are as bad.",
  ]
}

// The two costs that a place gives, yours and then today's.
fn costs_in(tab: BrowserTab, place: Str) -> List<Int> {
  text = tab.texts(css(place)).join(" ").lower_ascii()
  ["cost ", "against today's "].filter_map(lead => text.cut_text(lead).1?.cut(' ').0.to_int())
}

fn pass_rates(records: [Record], weights: [Int], bar: Int) -> Text {
  rates = QuestionSet.all.map(set => {
    took_it = records.filter(record => record.question_set == set)
    passed = took_it.count(record => by_hand.hundredths(record, weights) >= bar * 100)
    by_hand.percent(passed, took_it.size)
  })

  rates.join(" ")
}

test "whatever is saved, the figures beside its verdict bear it out" (
  draft: scheme.Scheme,
  saved_with: priority.Priority,
) {
  set_time_limit(120s)
  tab = open_blank_tab()
  tab.store(:session, "draft", json.encode(draft))
  tab.visit("/")
  tab.type("Which mistake is worse?", saved_with.label)
  tab.click("Save and reveal")

  (per_good, per_weak) = match saved_with {
    :balanced => (1, 1)
    :keep_good => (2, 1)
    :stop_weak => (1, 2)
  }

  sealed = peek_at_sealed(invent.history(1))
  yours =
    by_hand.six_counts(by_hand.allowed(sealed, draft.allowances), weights_shown(tab), draft.bar)
  todays = by_hand.six_counts(sealed, todays_weights, 58)
  (cost, cost_today) = (yours.cost(per_good, per_weak), todays.cost(per_good, per_weak))

  // Where both mistakes are as bad, the number wrong is the cost.
  expected: List<Int> = if saved_with == :balanced { [] } else { [cost, cost_today] }
  for place in [".why", "#logbook td:nth-child(5)"] { expect costs_in(tab, place) == expected }

  expect tab.texts(css(".set-rates tbody tr")) == [
    "Today {pass_rates(sealed, todays_weights, 58)}",
    "Yours {pass_rates(by_hand.allowed(sealed, draft.allowances), weights_shown(tab), draft.bar)}",
  ]

  verdict = tab.texts(css("#logbook .badge"))
  expect tab.has_text(css(".why"), " gain ") == (verdict == ["Better"])
  expect tab.has_text(css(".why"), " loss ") == (verdict == ["Worse"])
  if verdict == ["Better"] { expect cost < cost_today }
  if verdict == ["Worse"] { expect cost > cost_today }
}

test "a result stays open while another tab saves, and goes with its history" {
  (reading, other) = (open_tab("/"), open_tab("/"))
  save_at_bar(reading, 50)
  shown = reading.texts(css(".reveal"))
  save_at_bar(other, 51)
  expect reading.texts(css(".reveal")) == shown and reading.has_text(css(".which"), "Bar 50")

  for step in ["Back to tuning", "New history", "Start over"] { other.click(step) }
  save_at_bar(other, 50)
  expect not reading.is_visible(css(".reveal"))
}

test "the sealed records meet the allowances as they were saved, and don't change evening out" {
  listed = "Allowances: Chat server's design -8 · Log parser's debugging +11 · "
    + "Rate limiter's coding -9 · Ride matcher's coding +9"
  tab = open_tab("/")
  for step in ["Even out the sets", "Suggest a scheme", "Save and reveal"] { tab.click(step) }
  expect tab.texts(css(".reveal .allowed")) == [listed]
  expect tab.is_visible("It holds up on cases it never saw")
  expect tab.has_text(css(".why"), "mends 53 of today's mistakes and makes 10 new ones.")
  expect counts_shown(tab, within: ".reveal").in_order() == [25, 101, 100, 29, 85, 60]
  expect tab.count(css(".reveal .dot.good_turned_away")) == 25
  expect tab.count(css(".reveal .dot.weak_passed")) == 29
  expect tab.texts(css(".set-rates th"))[1..].list() == QuestionSet.all.map(set => "{set.label}")
  expect tab.texts(css(".set-rates tbody tr"))
    == ["Today 42% 32% 54% 20% 35%", "Yours 45% 43% 43% 54% 51%"]
  wait(11s)  // The suggestion's toast is drawn inside the dialog until it goes.
  shown = tab.texts(css(".reveal"))

  for step in ["Back to tuning", "Clear allowances"] { tab.click(step) }
  expect tab.is_visible("Save and reveal") and tab.texts(css("#logbook .allowed")) == [listed]
  tab.click("Result of look 1")
  expect tab.texts(css(".reveal")) == shown

  for step in ["Close", "Even out the sets"] { tab.click(step) }
  expect allowances_shown(tab) == evened and tab.is_visible("Saved. See how it did")
}
