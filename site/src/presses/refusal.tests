// A press that finishes a refused entry gives the reason, and changes nothing.
import test_tabs { BrowserTab, css, wait }
import ../by_hand { todays_weights }
import ../devices { Way, open_laptop, open_screen, press_on }
import ../reading { expect_sliders, snapshot }
import ../tuning { all_controls, allow, field_for, limit_places, save_at_bar, slidable, target_of }

with test_tabs

test "a save that finishes a refused allowance gives the reason, and keeps the seal" {
  set_time_limit(120s)
  (tab, field) = (open_laptop(), field_for(:ride_matcher, :coding))
  tab.click("Suggest a scheme")
  tab.type(field, "25")
  tab.click("Save and reveal")
  expect tab.is_visible(
    "An allowance has to be a whole number from -20 to 20, so Ride matcher's coding is still 0."
  )
  expect tab.value(field) == "0" and not tab.is_visible(css(".reveal"))
  expect tab.stored(:local, "logbook") is none and tab.is_visible("400 more records are sealed.")

  tab.type(field, "9")
  tab.click("Save and reveal")
  expect tab.has_text(css(".look"), "This first look was blind.")
  expect tab.texts(css(".reveal .allowed")) == ["Allowances: Ride matcher's coding +9"]
}

test "refused places stop the press that finished them, and no later one" {
  set_time_limit(120s)
  tab = open_laptop()
  limit_places(tab, "450")
  tab.type("Places", "1,000")
  tab.click("Suggest a scheme")
  expect tab.is_visible(
    "Places has to be blank or a whole number from 1 to 1000, so it's still 450."
  )
  expect tab.value("Places") == "450"
  expect_sliders(tab, todays_weights, 58)
  tab.click("Suggest a scheme")
  expect_sliders(tab, [20, 45, 25, 10], 56)

  limit_places(tab, "x")
  tab.click("Save and reveal")
  expect tab.has_text(css(".look"), "This first look was blind.")
}

// Each control would now change something. The window is tall enough that no notice covers one.
fn open_with_everything_on_offer() -> BrowserTab {
  tab = open_screen(1366, 2400)
  for step in ["Save and reveal", "Back to tuning"] { tab.click(step) }
  allow(tab, :log_parser, :design, "3")
  tab.click("Suggest a scheme")
  tab.type("Which mistake is worse?", "Losing a good one is twice as bad")
  tab
}

fn dismiss_reason(tab: BrowserTab) {
  tab.press_in(css(".toast[data-kind=error] [aria-label=Dismiss]"), "enter")
}

test "no press that finishes a refused entry changes the scheme or takes a look" {
  set_time_limit(120s)
  way = Way.all[each(0..Way.all.size)]
  field = each("Places", field_for(:ride_matcher, :coding))
  tuning =
    all_controls().filter(control => control is not :priority(_) | :allowance(_) | :places(_))
  all = tuning.map(control => target_of(control).0) + ["Save and reveal", "New history"]
  tab = open_with_everything_on_offer()
  before = snapshot(tab)
  for target in if way == :drag { slidable() } else { all } {
    tab.type(field, "x")
    press_on(tab, target, way)
    expect snapshot(tab) == before and tab.value(field) != "x"
    dismiss_reason(tab)
  }
}

type Finish = press | enter | tab

test "however an entry was refused, the next press works" {
  set_time_limit(120s)
  (way, finish) = (each(Way.click, Way.tap), Finish.all[each(0..Finish.all.size)])
  tab = open_with_everything_on_offer()
  targets: List<Text> = [
    css("#best-bar"), "Suggest a scheme", "Coding weight", css("#plot"), "Save and reveal",
  ]
  for target in targets {
    before = snapshot(tab)
    tab.type("Places", "x")
    if finish == :press { press_on(tab, target, way) } else { tab.press(finish.name) }
    expect snapshot(tab) == before
    press_on(tab, target, way)
    expect snapshot(tab) != before
  }
}

test "a refusal doesn't stop the keys, nor a press that only shows something or picks a field" {
  set_time_limit(120s)
  (tab, field) = (open_with_everything_on_offer(), field_for(:chat_server, :design))
  tab.type("Places", "x")
  tab.click("Passing bar")
  tab.press_in("Back to today's", "enter")
  tab.press_in("Passing bar", "right")
  expect tab.value("Passing bar") == "59"
  tab.press("left")

  tab.type("Places", "x")
  tab.click(field)
  expect tab.is_focused(field)

  for button in ["Result of look 1", "Saved. See how it did"] {
    tab.type("Places", "x")
    tab.click(button)
    tab.press_in("Close", "enter")
  }

  first = tab.texts(css("#candidates tbody tr"))
  tab.type("Places", "x")
  tab.click(css("#candidates th button", text: "Weighted"))
  expect tab.texts(css("#candidates tbody tr")) != first
}

fn sort_with_refused_entry(tab: BrowserTab, panel: Str, heading: Str) {
  tab.type("Places", "x")
  tab.click(css("{panel} th button", text: heading))
  expect tab.has_text(css(".toast"), "Places has to be blank or a whole number")
  dismiss_reason(tab)
}

test "a press that finishes a refused entry still sorts the sets and the saved schemes" {
  set_time_limit(120s)
  tab = open_laptop()
  sort_with_refused_entry(tab, "#sets", "Pass rate")
  expect tab.texts(css("#sets tbody td:first-child"))
    == ["Ride matcher", "Log parser", "Seat booking", "Chat server", "Rate limiter"]

  for bar in [58, 60] {
    save_at_bar(tab, bar)
    tab.click("Back to tuning")
  }

  expect tab.texts(css(".saved-name b")) == ["Scheme 2", "Scheme 1"]
  sort_with_refused_entry(tab, "#logbook", "Scheme")
  expect tab.texts(css(".saved-name b")) == ["Scheme 1", "Scheme 2"]
}

// The window is narrow, so the notices are at its foot, where the reason doesn't move an older one.
test "a press that finishes a refused entry still dismisses a notice" {
  set_time_limit(120s)
  tab = open_screen(900, 800)
  tab.click("Suggest a scheme")
  wait(1s)
  tab.type("Places", "x")
  press_on(tab, css(".toast[data-kind=info] [aria-label=Dismiss]"), :click)
  expect not tab.is_visible("Undo") and tab.is_visible(css(".toast[data-kind=error]"))
}
