// A scroll or a pinch changes nothing.
import test_tabs { css }
import ../by_hand { suggested_weights, todays_weights }
import ../devices { open_phone, open_screen, scroll_to_middle, swipe }
import ../reading { expect_sliders, x_of_bar }
import ../tuning { field_for, slidable }

with test_tabs

test "a swipe up from a slider scrolls, and leaves a suggestion and its Undo" {
  set_time_limit(120s)
  tab = open_phone()
  tab.tap("Suggest a scheme")
  for (slider, slip) in [("Coding weight", 0.0), ("Passing bar", 0.0), ("Coding weight", 1.0)] {
    expect swipe(tab, slider, 0.8, [(slip, 0.0), (slip, -80.0)])
    expect_sliders(tab, suggested_weights, 55)
  }

  tab.tap("Undo")
  expect_sliders(tab, todays_weights, 58)
}

// How a finger may stray before it goes up or down.
const wobbles: List<List<(F64, F64)>> = [
  [],
  [(1.0, 0.0)],
  [(-4.0, 1.0), (5.0, -2.0)],
  [(10.0, 0.0)],
]

test "a scroll changes nothing, wherever it starts and however it wobbles" {
  set_time_limit(120s)
  wobble = wobbles[each(0..wobbles.size)]
  tab = open_phone()
  tab.tap("Suggest a scheme")

  // A scroll mustn't finish this either.
  tab.type(field_for(:ride_matcher, :coding), "9")
  buttons: List<Text> = ["Back to today's", "Hold Design", "Save and reveal", "Even out the sets"]
  for index, target in slidable() + buttons {
    (across, down) = if index % 2 == 0 { (0.8, -60.0) } else { (0.15, 60.0) }
    expect swipe(tab, target, across, wobble + [(wobble.last()?.0 else 0.0, down)])
    expect_sliders(tab, suggested_weights, 55)
    expect tab.is_visible("Undo")
    expect tab.is_visible("No allowances in use") and tab.stored(:local, "logbook") is none
  }
}

test "a pinch changes nothing" {
  set_time_limit(120s)
  tab = open_phone()
  tab.tap("Suggest a scheme")
  for target in slidable() {
    scroll_to_middle(tab, target)
    tab.finger_down(target, 140.0, 15.0)
    tab.finger_down(target, 200.0, 15.0, finger: 2)
    tab.finger_move(target, 60.0, 15.0)
    for finger in [2, 1] { tab.finger_up(finger: finger) }
    expect_sliders(tab, suggested_weights, 55)
    expect tab.is_visible("Undo")
  }
}

test "a finger that scrolls over the plot leaves the bar alone, and one that slides moves it" {
  set_time_limit(120s)
  tab = open_screen(1280, 800, is_touch: true)
  tab.finger_down(css("#plot"), x_of_bar(tab, 30), 200.0)
  for y in [195.0, 150.0, 80.0] { tab.finger_move(css("#plot"), x_of_bar(tab, 30), y) }
  tab.finger_up()
  expect tab.value("Passing bar") == "58"

  tab.finger_down(css("#plot"), x_of_bar(tab, 30), 200.0)
  for bar in [35, 40] { tab.finger_move(css("#plot"), x_of_bar(tab, bar), 200.0) }
  tab.finger_up()
  expect tab.value("Passing bar") == "40"
}

test "a scroll over the plot, or a press on the bar where it stands, doesn't withdraw Undo" {
  set_time_limit(120s)
  tab = open_screen(1280, 800, is_touch: true)
  tab.click("Suggest a scheme")
  for (bar, ys) in [(55, [200.0].list()), (30, [195.0, 150.0, 80.0].list())] {
    tab.finger_down(css("#plot"), x_of_bar(tab, bar), 200.0)
    for y in ys { tab.finger_move(css("#plot"), x_of_bar(tab, bar), y) }
    tab.finger_up()
    expect tab.value("Passing bar") == "55" and tab.is_visible("Undo")
  }

  tab.finger_down(css("#plot"), x_of_bar(tab, 55), 200.0)
  for bar in [40, 55] { tab.finger_move(css("#plot"), x_of_bar(tab, bar), 200.0) }
  tab.finger_up()
  expect tab.value("Passing bar") == "55" and not tab.is_visible("Undo")
}
