// A press that isn't a scroll moves a slider, or the bar on the plot.
import test_tabs { css, open_tab }
import ../by_hand { todays_weights }
import ../devices { open_laptop, open_phone, swipe }
import ../reading { bar_shown, counts_shown, expect_plot, expect_sliders, x_of_bar }
import ../tuning { slidable }

with test_tabs

test "a tap or a sideways drag moves a slider, even just after a scroll" {
  set_time_limit(120s)
  tab = open_phone()
  for target in slidable() {
    slider = if target == css("#plot") { "Passing bar" } else { target }
    for (across, path, value) in [
      (0.5, [(0.0, 0.0), (2.0, -3.0)], if slider == target { "50" } else { "51" }),
      (0.5, [(-40.0, 4.0), (-190.0, -30.0)], "0"),
    ] {
      expect swipe(tab, target, 0.9, [(0.0, 0.0), (0.0, -40.0)])
      expect not swipe(tab, target, across, path) and tab.value(slider) == value
    }
  }
}

test "the bar follows a drag, stops at the ends, and stays where it's dropped" {
  tab = open_tab("/")
  tab.point_at(css("#plot"), x_of_bar(tab, 30), 100.0)
  expect tab.value("Passing bar") == "58"
  tab.pointer_down()
  expect tab.value("Passing bar") == "30"
  tab.point_at(css("#plot"), -50.0, 100.0)
  expect tab.value("Passing bar") == "0"
  tab.point_at(css("#plot"), x_of_bar(tab, 66), 100.0)
  tab.pointer_up()
  tab.point_at(css("#plot"), x_of_bar(tab, 20), 100.0)
  expect_plot(tab, todays_weights, 66)
}

test "a right click on the plot leaves the bar and Undo, and an arrow key moves a weight" {
  set_time_limit(120s)
  tab = open_laptop()
  tab.click("Suggest a scheme")
  tab.right_click(css("#plot"))
  expect bar_shown(tab) == 55 and tab.is_visible("Undo")

  tab.click("Undo")
  tab.press_in("Coding weight", "right")
  expect_sliders(tab, [51, 10, 15, 24], 58)
  expect counts_shown(tab).in_order() == [86, 118, 120, 45, 169, 62]
}

test "a drag on the plot that's interrupted puts the bar back" {
  set_time_limit(120s)
  tab = open_laptop(is_touch: true)
  tab.finger_down(css("#plot"), x_of_bar(tab, 30), 200.0)
  tab.finger_move(css("#plot"), x_of_bar(tab, 40), 200.0)
  expect bar_shown(tab) == 40
  tab.cancel_touch()
  expect bar_shown(tab) == 58
}
