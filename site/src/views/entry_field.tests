// The browser's undo in the fields for places and allowances.
import test_tabs { css }
import ../devices { open_laptop, press_on }
import ../reading { expect_in_force, expect_sliders, places_line }
import ../tuning { field_for, limit_places }

with test_tabs

// The simulated browser ignores Ctrl+Z outside a field, and `press_on` takes a test to Chromium.
test "Ctrl+Z after a suggestion leaves the places, in the field and in force" {
  set_time_limit(120s)
  tab = open_laptop()
  limit_places(tab, "450")
  press_on(tab, "Suggest a scheme", :click)
  tab.press("ctrl+z")
  tab.click("Back to today's")
  for _ in 0..2 {
    expect tab.value("Places") == "450"
    expect places_line(tab) == "Fills about 377 of 450 places"
    tab.reload()
  }

  tab.click("Suggest a scheme")
  expect_sliders(tab, [20, 45, 25, 10], 56)
}

test "whatever Ctrl+Z and its redo have done, Enter or a press leaves the fields in force" {
  set_time_limit(120s)
  field = each("Places", field_for(:ride_matcher, :coding))
  other = field_for(:log_parser, :design)
  focus = each(field, other, "Name for this scheme", "Suggest a scheme")
  tab = open_laptop()
  for index, keys in ["z", "z z z", "z z shift+z", "shift+z z"] {
    tab.type(other, "{index + 1}")
    tab.type(field, if index == 2 { "x" } else { "1" })

    // The browser undoes a digit that's added in another way than one that replaces a selection.
    for key in ["enter", "home", "end", "{index + 5}", "enter"] { tab.press(key) }
    press_on(tab, focus, :click)
    for key in keys.words() { tab.press("ctrl+{key}") }
    if index % 2 == 0 and focus == field {
      tab.press("enter")
    } else {
      press_on(tab, css("h1"), :click)
    }

    expect_in_force(tab)
  }
}

test "Ctrl+Z still undoes typing in the field that has the focus" {
  set_time_limit(120s)
  tab = open_laptop()
  limit_places(tab, "450")
  tab.click("Places")
  for key in ["end", "7"] { tab.press(key) }
  expect tab.value("Places") == "4507"
  tab.press("ctrl+z")
  expect tab.value("Places") == "450"
}
