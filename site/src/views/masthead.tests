import test_tabs { BrowserTab, css, open_tab }
import ../by_hand { suggested_weights, todays_weights }
import ../reading { counts_shown, expect_plot }
import ../rules/invent

with test_tabs

fn expect_fresh_history(tab: BrowserTab, number: Int) {
  expected = by_hand.six_counts(invent.history(number).open, todays_weights, 58)
  expect counts_shown(tab, within: "body") == expected
  expect tab.is_visible("400 more records are sealed.")
}

test "a new history asks before it erases saved schemes" {
  tab = open_tab("/")
  for step in ["Suggest a scheme", "Save and reveal", "Back to tuning", "New history", "Cancel"] {
    tab.click(step)
  }

  expect tab.is_visible("1 look at the sealed records.")
  expect_plot(tab, suggested_weights, 55)

  tab.click("New history")
  tab.click("Start over")
  expect tab.is_visible("This is history 2. Its clients reward different things.")
  expect_fresh_history(tab, 2)
  tab.reload()
  expect_fresh_history(tab, 2)

  // With nothing to lose, it doesn't ask.
  tab.click("New history")
  expect_fresh_history(tab, 3)
}

test "a new history in another tab closes a result that belonged to the old one" {
  (first, second) = (open_tab("/"), open_tab("/"))
  first.click("Save and reveal")
  expect first.is_visible(css(".reveal"))
  second.click("New history")
  second.click("Start over")
  expect_fresh_history(first, 2)
  second.click("Save and reveal")
  expect not first.is_visible(css(".reveal"))
}

test "a yes that was about one saved scheme doesn't erase another tab's later ones" {
  (first, second) = (open_tab("/"), open_tab("/"))
  for step in ["Save and reveal", "Back to tuning", "New history"] { first.click(step) }
  expect first.has_text(css("dialog"), "lose 1 saved scheme.")
  for step in ["Suggest a scheme", "Save and reveal", "Back to tuning"] { second.click(step) }

  first.click("Start over")
  expect second.texts(css(".saved-name b")) == ["Scheme 2", "Scheme 1"]
  expect first.is_visible(
    "Another tab has changed the saved schemes, so this one didn't start over."
  )
}
