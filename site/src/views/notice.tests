// Where the notice of a suggestion in advice.stet lies.
import test_tabs { BrowserTab, css, wait }
import ../reading { sliders }
import ../tuning { limit_places, open_laptop }

with test_tabs

test "the notice leaves Best bar in reach, out to its right end" {
  set_time_limit(120s)
  tab = open_laptop()
  tab.click("Suggest a scheme")
  tab.type("Which mistake is worse?", "Losing a good one is twice as bad")
  button = tab.bounding_box(css("#best-bar"))
  expect not tab.bounding_box(css(".toast")).overlaps(button)
  tab.point_at(css("#best-bar"), button.width - 4.0, button.height / 2.0)
  tab.click(css("#best-bar"))
  expect sliders(tab) == "15/40/35/10 and bar 52"
}

test "the notice leaves Back to tuning in reach, and outlasts the result" {
  set_time_limit(120s)
  tab = open_laptop()
  limit_places(tab, "450")
  for step in ["Suggest a scheme", "Save and reveal"] { tab.click(step) }
  expect not tab.bounding_box(css(".toast")).overlaps(tab.bounding_box("Back to tuning"))
  tab.click("Back to tuning")
  expect not tab.is_visible(css(".reveal"))
  tab.click("Undo")
  expect sliders(tab) == "50/10/15/25 and bar 58"
}
