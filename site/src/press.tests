// What counts as a press, and so as asking for a change.
import test_tabs { BrowserTab, css, open_blank_tab }
import ./reading { sliders }

with test_tabs

const todays = "50/10/15/25 and bar 58"
const suggested = "15/40/35/10 and bar 55"

fn open_phone() -> BrowserTab {
  tab = open_blank_tab()
  tab.add_touch_screen()
  tab.resize(390, 800)
  tab.visit("/")
  tab
}

// Puts a finger a share of the way across the target, and takes it through points that are measured
// from there. Returns whether the page scrolled.
fn swipe(tab: BrowserTab, target: Str, across: F64, path: [(F64, F64)]) -> Bool {
  box = tab.bounding_box(target)
  (x, y) = (box.width * across, box.height / 2.0)
  tab.finger_down(target, x, y)
  top = tab.bounding_box(target).y
  for (right, down) in path { tab.finger_move(target, x + right, y + down) }
  tab.finger_up()
  tab.bounding_box(target).y != top
}

test "a swipe up from a slider scrolls, and leaves a suggestion and its Undo" {
  set_time_limit(120s)
  tab = open_phone()
  tab.tap("Suggest a scheme")
  for (slider, slip) in [("Coding weight", 0.0), ("Passing bar", 0.0), ("Coding weight", 1.0)] {
    expect swipe(tab, slider, 0.8, [(slip, 0.0), (slip, -80.0)])
    expect sliders(tab) == suggested
  }

  tab.tap("Undo")
  expect sliders(tab) == todays
}
