// A double click or tap that opens or closes a dialog does just what one does.
import test_tabs { BrowserTab, css, wait }
import ../by_hand { todays_weights }
import ../devices { Way, open_laptop, open_screen, press_at, press_on }
import ../reading { Snapshot, expect_sliders, snapshot, x_of_bar }
import ../tuning { limit_places }

with test_tabs

test "a double click saves once, and doesn't close the result that it opened" {
  tab = open_screen(1366, 800)
  tab.double_click("Save and reveal")
  expect tab.is_visible(css(".reveal")) and tab.is_visible("1 look at the sealed records.")
  tab.click("Close")
  expect not tab.is_visible(css(".reveal"))
}

test "a double click on Back to tuning leaves the bar, and a later click moves it" {
  set_time_limit(120s)
  tab = open_laptop()
  tab.type("Passing bar", "60")
  tab.click("Save and reveal")
  wait(1s)
  tab.double_click("Back to tuning")
  expect not tab.is_visible(css(".reveal")) and tab.value("Passing bar") == "60"
  expect tab.is_focused("Saved. See how it did")

  press_at(tab, css("#plot"), :click, x_of_bar(tab, 70), 500.0)
  expect tab.value("Passing bar") == "70"
}

test "a double click on either answer to New history is just that answer" {
  set_time_limit(120s)
  tab = open_laptop()
  for step in ["Save and reveal", "Back to tuning"] { tab.click(step) }
  limit_places(tab, "450")
  for step in ["Suggest a scheme", "New history"] { tab.click(step) }
  tab.double_click("Cancel")
  expect_sliders(tab, [20, 45, 25, 10], 56)
  expect tab.is_visible("Undo")

  tab.click("New history")
  tab.double_click("Start over")
  expect tab.is_visible("This is history 2. Its clients reward different things.")
  expect_sliders(tab, todays_weights, 58)
}

// The second tap lands a little off, on whatever has come to be there.
fn double_tap(tab: BrowserTab, target: Str) {
  box = tab.bounding_box(target)
  tab.tap(target)
  wait(150ms)
  page = tab.bounding_box(css("html"))
  (x, y) = (box.x + box.width / 2.0 - page.x, box.y + box.height / 2.0 - page.y)
  press_at(tab, css("html"), :tap, x + 6.0, y - 4.0)
}

// Returns what she's left with and the button that has the focus, and checks that a later press
// works.
fn after_closing(button: Str, width: Int, way: Way, is_double: Bool) -> (Snapshot, List<Text>) {
  tab = open_screen(width, 768, browser: if is_double { "double" } else { "single" })
  tab.type("Passing bar", "60")
  tab.press_in("Save and reveal", "enter")
  if button is "Cancel" | "Start over" {
    for step in ["Close", "New history"] { tab.press_in(step, "enter") }
  }

  wait(1s)
  tab.focus(button)
  if way == :click {
    if is_double { tab.double_click(button) } else { tab.click(button) }
  } else {
    if is_double { double_tap(tab, button) } else { tab.tap(button) }
  }

  expect tab.count(css("dialog")) == 0
  left = (snapshot(tab), tab.texts(css("button:focus")))

  wait(1s)
  press_on(tab, css("#plot"), way)
  expect tab.value("Passing bar") == "25"
  left
}

test "a double click or tap on any button that closes a dialog does just what one does" {
  set_time_limit(120s)
  button = each("Back to tuning", "Close", "Cancel", "Start over")
  (width, way) = (each(390, 1366), each(Way.click, Way.tap))
  expect after_closing(button, width, way, true) == after_closing(button, width, way, false)
}
