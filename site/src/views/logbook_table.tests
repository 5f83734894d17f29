import test_tabs { BrowserTab, css, open_blank_tab, open_tab }
import ../by_hand { evened, suggested_weights, todays_weights }
import ../devices { open_laptop }
import ../reading { allowances_shown, bar_shown, expect_plot }
import ../rules/allowances { no_allowances }
import ../rules/history { peek_at_sealed }
import ../rules/invent
import ../tuning { save_at_bar }

with test_tabs

fn save_two(tab: BrowserTab) {
  for step in ["Suggest a scheme", "Save and reveal", "Back to tuning", "Back to today's"] {
    tab.click(step)
  }

  tab.type("Passing bar", "80")
  tab.type("Name for this scheme", "<b>Strict")
  for step in ["Save and reveal", "Back to tuning"] { tab.click(step) }
}

test "the logbook lists each look, the newest first" {
  made = invent.history(1)
  sealed = peek_at_sealed(made)
  tab = open_tab("/")
  expect tab.has_text(css("#logbook"), "the seal is unbroken")
    and not tab.has_text(css("#logbook"), "%")

  save_two(tab)
  expect tab.texts(css("#logbook tbody td:not(:last-child)")) == [
    "<b>Strict Coding 50% · Debugging 10% · Design 15% · Communication 25% · Bar 80 "
      + "Judged as saved: Both are as bad",
    "2",
    by_hand.six_counts(made.open, todays_weights, 80).percent_wrong(),
    by_hand.six_counts(sealed, todays_weights, 80).percent_wrong(),
    "Worse",
    "Scheme 1 Coding 15% · Debugging 40% · Design 35% · Communication 10% · Bar 55 "
      + "Judged as saved: Both are as bad",
    "1",
    by_hand.six_counts(made.open, suggested_weights, 55).percent_wrong(),
    by_hand.six_counts(sealed, suggested_weights, 55).percent_wrong(),
    "Better",
  ]
  today_open = by_hand.six_counts(made.open, todays_weights, 58).percent_wrong()
  today_sealed = by_hand.six_counts(sealed, todays_weights, 58).percent_wrong()
  expect tab.texts(css("#logbook hgroup p")) == [
    "Today's scheme gets {today_open} of the known outcomes wrong in the open records, "
      + "and {today_sealed} in the sealed ones.",
  ]
}

test "a saved scheme can be loaded, and its result opened again" {
  tab = open_tab("/")
  save_two(tab)
  tab.click("Load look 1")
  expect_plot(tab, suggested_weights, 55)
  tab.click("Result of look 2")
  expect tab.texts(css(".which b")) == ["<b>Strict"]
}

// A bar of 40 gets 44% wrong against today's 38%, and is better only because of its priority.
test "a verdict that the rates beside it don't explain names its priority" {
  tab = open_tab("/")
  tab.type("Which mistake is worse?", "Losing a good one is twice as bad")
  tab.type("Passing bar", "40")
  for step in ["Save and reveal", "Back to tuning"] { tab.click(step) }
  expect tab.texts(css("#logbook td:nth-child(4), #logbook .badge")) == ["44%", "Better"]
  expect tab.has_text(css("#logbook tbody tr"), "Losing a good one is twice as bad")
}

test "a scheme that differs only in its allowances is another look, and Load brings them back" {
  tab = open_tab("/")
  for step in ["Save and reveal", "Back to tuning", "Even out the sets", "Save and reveal"] {
    tab.click(step)
  }

  expect tab.has_text(css(".look"), "This was look 2.") and tab.is_visible("It's too close to call")
  expect tab.has_text(css(".why"), "mends 16 of today's mistakes and makes 7 new ones.")

  for step in ["Back to tuning", "Load look 1"] { tab.click(step) }
  expect allowances_shown(tab) == no_allowances and tab.is_disabled("Back to today's")
  tab.click("Load look 2")
  tab.reload()
  expect allowances_shown(tab) == evened
  tab.click("Back to today's")
  expect allowances_shown(tab) == no_allowances
}

// These are the texts that the page stored before it had allowances.
const old_scheme =
  `{"weights":{"coding":15,"debugging":40,"design":35,"communication":10},"bar":55}`

const old_logbook = `{"history_number":1,"entries":[{"name":"Scheme 1","scheme":`
  + old_scheme
  + `,"priority":"balanced"}]}`

test "a scheme and a draft from before allowances open with none, and the verdict stands" {
  tab = open_blank_tab()
  tab.store(:local, "logbook", old_logbook)
  tab.store(:session, "draft", old_scheme)
  tab.visit("/")
  expect_plot(tab, suggested_weights, 55)
  expect tab.texts(css("#logbook td:nth-child(2), #logbook .badge")) == ["1", "Better"]

  tab.click("Saved. See how it did")
  expect tab.has_text(css(".why"), "mends 53 of today's mistakes and makes 15 new ones.")
  expect tab.count(css(".allowed")) == 0
  expect tab.texts(css(".set-rates tbody b")) == ["56%", "32%", "51%", "48%", "48%"]

  for step in ["Close", "Even out the sets", "Save and reveal"] { tab.click(step) }
  tab.reload()
  expect tab.count(css(".saved-name")) == 2 and tab.count(css(".allowed")) == 1
}

test "Back to today's, Load and New history leave the choice of worse mistake alone" {
  tab = open_laptop()
  tab.type("Which mistake is worse?", "Losing a good one is twice as bad")
  save_at_bar(tab, 40)
  tab.click("Back to tuning")
  tab.type("Which mistake is worse?", "Passing a weak one is twice as bad")
  for step in ["Back to today's", "Load look 1"] { tab.click(step) }
  expect bar_shown(tab) == 40 and tab.value("Which mistake is worse?") == "stop_weak"
  expect tab.is_visible("Best bar for these weights: 61")

  for step in ["New history", "Start over"] { tab.click(step) }
  expect bar_shown(tab) == 58 and tab.value("Which mistake is worse?") == "stop_weak"
}
