// Where the notice of a suggestion in advice.stet lies.
import test_tabs { BrowserTab, css, wait }
import ../by_hand { suggested_weights, todays_weights }
import ../devices { open_laptop }
import ../reading { expect_sliders }
import ../rules/record { Part, QuestionSet }
import ../tuning { allow, limit_places }

with test_tabs

test "the notice leaves Best bar in reach, out to its right end" {
  set_time_limit(120s)
  tab = open_laptop()
  tab.click("Suggest a scheme")
  tab.type("Which mistake is worse?", "Losing a good one is twice as bad")
  button = tab.bounding_box(css("#best-bar"))
  expect not tab.bounding_box(css(".toast")).overlaps(button)
  tab.point_at(css("#best-bar"), button.width - 4.0, button.height / 2.0)
  tab.click(css("#best-bar"))
  expect_sliders(tab, suggested_weights, 52)
}

test "the notice leaves Back to tuning in reach, and outlasts the result" {
  set_time_limit(120s)
  tab = open_laptop()
  limit_places(tab, "450")
  for step in ["Suggest a scheme", "Save and reveal"] { tab.click(step) }
  expect not tab.bounding_box(css(".toast")).overlaps(tab.bounding_box("Back to tuning"))
  tab.click("Back to tuning")
  expect not tab.is_visible(css(".reveal"))
  tab.click("Undo")
  expect_sliders(tab, todays_weights, 58)
}

fn expect_nothing_covered(tab: BrowserTab) {
  wait(1s)
  expect tab.is_visible("Undo") and tab.bounding_box(css("html")).y == 0.0
  controls = tab.bounding_boxes(css(":is(button, input, select, #plot):not(.toast *)"))
  for notice in tab.bounding_boxes(css(".toast")) {
    expect notice.x >= 0.0 and notice.x + notice.width <= 1366.0
    expect notice.y >= 0.0 and notice.y + notice.height <= 768.0
    expect controls.filter(control => control.overlaps(notice)) == []
  }
}

// Allowances and a worse mistake make the result taller, which moves its buttons.
test "however it's worded, the notice covers no control of the page or of a dialog" {
  set_time_limit(120s)
  (places, is_tall) = (each("", "1000", "1"), each(false, true))
  tab = open_laptop()
  if is_tall {
    // No scheme then fits one place, which has the longest notice.
    tab.click("New history")
    for set in QuestionSet.all {
      for part in Part.all { allow(tab, set, part, "20") }
    }

    tab.type("Which mistake is worse?", "Losing a good one is twice as bad")
    tab.reload()
    tab.focus("New history")
  }

  limit_places(tab, places)

  // The second press adds a notice that it's the suggested scheme already.
  for step in ["Suggest a scheme", "Suggest a scheme", "Save and reveal", "Close", "New history"] {
    tab.press_in(step, "enter")
    expect_nothing_covered(tab)
  }
}
