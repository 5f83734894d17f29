import test_tabs { BrowserTab, css, open_tab }
import ../by_hand { suggested_weights, todays_weights }
import ../devices { open_laptop }
import ../reading { allowances_shown, counts_shown, expect_plot, expect_sliders, places_line }
import ../rules/allowances { no_allowances }
import ../rules/invent
import ../tuning { allow, limit_places }

with test_tabs

fn expect_fresh_history(tab: BrowserTab, number: Int) {
  expected = by_hand.six_counts(invent.history(number).open, todays_weights, 58)
  expect counts_shown(tab, within: "body") == expected
  expect tab.is_visible("400 more records are sealed.")
}

test "a new history asks before it erases saved schemes" {
  tab = open_tab("/")
  for step in ["Suggest a scheme", "Save and reveal", "Back to tuning", "New history", "Cancel"] {
    tab.click(step)
  }

  expect tab.is_visible("1 look at the sealed records.")
  expect_plot(tab, suggested_weights, 55)

  tab.click("New history")
  tab.click("Start over")
  expect tab.is_visible("This is history 2. Its clients reward different things.")
  expect_fresh_history(tab, 2)
  tab.reload()
  expect_fresh_history(tab, 2)

  // With nothing to lose, it doesn't ask.
  tab.click("New history")
  expect_fresh_history(tab, 3)
}

test "a new history in another tab closes a result that belonged to the old one" {
  (first, second) = (open_tab("/"), open_tab("/"))
  first.click("Save and reveal")
  expect first.is_visible(css(".reveal"))
  second.click("New history")
  second.click("Start over")
  expect_fresh_history(first, 2)
  second.click("Save and reveal")
  expect not first.is_visible(css(".reveal"))
}

test "a yes that was about one saved scheme doesn't erase another tab's later ones" {
  (first, second) = (open_tab("/"), open_tab("/"))
  for step in ["Save and reveal", "Back to tuning", "New history"] { first.click(step) }
  expect first.has_text(css("dialog"), "lose 1 saved scheme.")
  for step in ["Suggest a scheme", "Save and reveal", "Back to tuning"] { second.click(step) }

  first.click("Start over")
  expect second.texts(css(".saved-name b")) == ["Scheme 2", "Scheme 1"]
  expect first.is_visible(
    "Another tab has changed the saved schemes, so this one didn't start over."
  )
}

test "a new history in another tab changes the records, and leaves this tab's tuning" {
  (starting, tuning) = (open_laptop(), open_laptop())
  tuning.type("Passing bar", "50")
  allow(tuning, :ride_matcher, :coding, "9")
  limit_places(tuning, "400")
  starting.click("New history")
  expect_sliders(tuning, todays_weights, 50)
  expect allowances_shown(tuning) == no_allowances.replacing(:ride_matcher, :coding, 9)
  expect counts_shown(tuning).in_order() == [18, 172, 85, 87, 82, 156]
  expect places_line(tuning) == "Fills about 692 of 400 places, 292 over"
}

test "with nothing saved, a double click moves on two histories" {
  tab = open_laptop()
  tab.double_click("New history")
  expect_fresh_history(tab, 3)
}
