import test_tabs { BrowserTab, css, open_tab, wait }
import ../by_hand { evened, suggested_weights, todays_weights }
import ../reading {
  SchemeShown, allowances_shown, bar_shown, counts_shown, expect_plot, expect_sliders, scheme_shown,
  weights_shown,
}
import ../rules/allowances { no_allowances }
import ../rules/invent
import ../tuning { Control, all_controls, allow, operate }

with test_tabs

fn cost(weights: [Int], bar: Int, per_good: Int, per_weak: Int) -> Int {
  by_hand.six_counts(invent.history(1).open, weights, bar).cost(per_good, per_weak)
}

test "the best bar is the one that costs least, by which mistake is worse" {
  tab = open_tab("/")
  tab.type("Coding weight", "10")
  for (choice, per_good, per_weak) in [
    ("Both are as bad", 1, 1),
    ("Losing a good one is twice as bad", 2, 1),
    ("Passing a weak one is twice as bad", 1, 2),
  ] {
    tab.type("Passing bar", "0")
    tab.type("Which mistake is worse?", choice)
    tab.click(css("#best-bar"))
    bar = bar_shown(tab)
    costs = List.filled_by(101, other => cost([10, 18, 27, 45], other, per_good, per_weak))
    expect costs.min() == costs[bar]
    expect tab.is_disabled("Best bar for these weights: {bar}")
  }
}

test "a suggestion goes on the sliders, and one Undo takes it off though it was asked for twice" {
  tab = open_tab("/")
  tab.type("Coding weight", "10")
  tab.click("Suggest a scheme")
  expect weights_shown(tab) == suggested_weights
  expect_plot(tab, suggested_weights, 55)

  tab.click("Suggest a scheme")
  expect tab.is_visible("That's the suggested scheme already.")
  tab.click("Undo")
  expect_plot(tab, [10, 18, 27, 45], 58)
}

test "Undo puts back the holds too" {
  tab = open_tab("/")
  tab.type("Coding weight", "10")
  tab.click("Hold Coding")
  tab.click("Suggest a scheme")
  expect_plot(tab, suggested_weights, 55)
  expect tab.count(css(".weight [aria-pressed=true]")) == 0

  tab.click("Undo")
  expect_sliders(tab, [10, 18, 27, 45], 58)
  expect tab.count(css(".weight [aria-pressed=true]")) == 1 and tab.is_disabled("Coding weight")
}

test "moving the bar withdraws Undo, and moving it back doesn't offer it again" {
  tab = open_tab("/")
  tab.click("Suggest a scheme")
  expect tab.is_visible("Undo")
  for bar in ["60", "55"] {
    tab.type("Passing bar", bar)
    expect not tab.is_visible("Undo")
  }
}

test "a new history withdraws Undo" {
  tab = open_tab("/")
  tab.click("Suggest a scheme")
  expect tab.is_visible("Undo")
  tab.click("New history")
  expect not tab.is_visible("Undo")
}

test "a second suggestion replaces the first one's Undo" {
  tab = open_tab("/")
  tab.click("Suggest a scheme")
  tab.type("Which mistake is worse?", "Passing a weak one is twice as bad")
  tab.click("Suggest a scheme")
  expect_sliders(tab, [20, 45, 25, 10], 56)
  expect tab.count("Undo") == 1

  tab.click("Undo")
  expect_sliders(tab, suggested_weights, 55)
  expect not tab.is_visible("Undo")
}

test "Undo times out ten seconds after its own suggestion" {
  tab = open_tab("/")
  for choice in ["Both are as bad", "Passing a weak one is twice as bad"] {
    tab.type("Which mistake is worse?", choice)
    tab.click("Suggest a scheme")
    wait(9s)
    expect tab.is_visible("Undo")
  }

  tab.click("Suggest a scheme")
  wait(2s)
  expect not tab.is_visible("Undo")
  tab.type("Which mistake is worse?", "Both are as bad")
  tab.click("Suggest a scheme")
  expect tab.is_visible("Undo")
}

test "advice goes by the allowances and leaves them alone, and so does Undo" {
  tab = open_tab("/")
  expect tab.is_visible("Best bar for these weights: 50")
  tab.click("Even out the sets")
  expect tab.is_visible("Best bar for these weights: 52")

  tab.click("Suggest a scheme")
  expect weights_shown(tab) == [20, 45, 20, 15] and allowances_shown(tab) == evened
  expect counts_shown(tab).in_order() == [26, 178, 144, 21, 130, 101]
  expect_plot(tab, [20, 45, 20, 15], 55, given: evened)
  expect tab.is_visible(
    "This is the best fit to the open records with your allowances, in steps of 5%."
  )

  tab.click("Undo")
  expect_sliders(tab, todays_weights, 58)
  expect allowances_shown(tab) == evened

  for step in ["Suggest a scheme", "Clear allowances"] { tab.click(step) }
  expect not tab.is_visible("Undo") and allowances_shown(tab) == no_allowances
  expect_sliders(tab, [20, 45, 20, 15], 55)
}

test "an allowance that's put back doesn't offer Undo again" {
  tab = open_tab("/")
  tab.click("Suggest a scheme")
  expect tab.is_visible("This is the best fit to the open records, in steps of 5%.")
  for typed in ["5", "0"] {
    allow(tab, :seat_booking, :design, typed)
    expect not tab.is_visible("Undo")
  }
}

type Step = tune(Control) | save | new_history

// `undoes_to` is what an Undo should put back, by the rule in README.md, if there should be one.
fn take_step(tab: BrowserTab, step: Step, edit undoes_to: SchemeShown?) {
  before = scheme_shown(tab)
  match step {
    :save => for target in [css(".save-row button"), "Close"] { tab.click(target) }
    :new_history => {
      tab.click("New history")
      if tab.is_visible("Start over") { tab.click("Start over") }
      undoes_to = none
    }
    :tune(control) => {
      if not operate(tab, control) { return }
      after = scheme_shown(tab)
      if control == :undo { expect undoes_to == after }
      if control is :suggest | :best_bar { expect after.allowances == before.allowances }
      if control is :places(_) { expect after == before }
      if after != before or control is :undo | :load | :back_to_todays {
        undoes_to = if control == :suggest { before } else { none }
      }
    }
  }

  expect tab.count(css("button", text: "Undo")) == if undoes_to is none { 0 } else { 1 }
}

test "whatever she does, Undo is offered only while it would take back nothing but its suggestion" {
  set_time_limit(120s)
  all = all_controls().map(control => Step.tune(control)) + [Step.save, Step.new_history]
  tried = all[each(0..all.size)]
  (suggest, undo) = (Step.tune(:suggest), Step.tune(:undo))
  steps: List<Step> = [
    :save, :tune(:weight(:coding, 10)), :tune(:hold(:coding)), :tune(:allowance("1")),
    suggest, tried, undo,
    suggest, tried, suggest, undo,
  ]

  tab = open_tab("/")
  var undoes_to: SchemeShown? = none
  for step in steps { take_step(tab, step, edit undoes_to) }

  last = scheme_shown(tab)
  tab.reload()
  expect scheme_shown(tab) == SchemeShown { ..last, held: [] } and not tab.is_visible("Undo")
}

test "the suggestion follows which mistake is worse" {
  tab = open_tab("/")
  tab.type("Which mistake is worse?", "Passing a weak one is twice as bad")
  tab.click("Suggest a scheme")
  expect cost(weights_shown(tab), bar_shown(tab), 1, 2) < cost(suggested_weights, 55, 1, 2)
}

// All that the page recommends, for each priority, starting from the same weights.
fn advice_given(tab: BrowserTab) -> List<Text> {
  var given = List<Text>()
  for priority in Priority.all {
    tab.click("Back to today's")
    tab.type("Which mistake is worse?", priority.label)
    tab.type("Coding weight", "10")
    given.append(tab.texts(css("#best-bar, .slider")))
    tab.click(css("#best-bar"))
    given.push(tab.value("Passing bar"))
    tab.click("Suggest a scheme")
    given.append(tab.texts(css("#best-bar, .slider")))
  }

  given
}

test "no advice changes once saved schemes have done better or worse on the sealed records" {
  set_time_limit(120s)
  (informed, blind) = (open_tab("/"), open_tab("/", browser: "another"))
  informed.type("Coding weight", "10")
  informed.type("Which mistake is worse?", "Losing a good one is twice as bad")
  for bar in [45, 48, 90] {
    informed.type("Passing bar", "{bar}")
    for step in ["Save and reveal", "Back to tuning"] { informed.click(step) }
  }

  expect informed.texts(css("#logbook .badge")) == ["Worse", "Better", "Better"]
  blind.type("Passing bar", "90")
  expect blind.is_visible("400 more records are sealed.")
  expect advice_given(informed) == advice_given(blind)
}
