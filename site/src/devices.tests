// Opens the page on a screen of some size, and presses it with a mouse or a finger.
import test_tabs { BrowserTab, open_blank_tab, wait }

pub fn open_screen(
  width: Int,
  height: Int,
  is_touch: Bool = false,
  browser: Str = "tab",
) -> BrowserTab {
  tab = open_blank_tab(browser: browser)
  if is_touch { tab.add_touch_screen() }
  tab.resize(width, height)
  tab.visit("/")
  tab
}

pub fn open_laptop(is_touch: Bool = false) -> BrowserTab {
  open_screen(1366, 768, is_touch: is_touch)
}

pub fn open_phone() -> BrowserTab { open_screen(390, 800, is_touch: true) }

// A tap and a drag are both by a finger.
pub type Way = click | tap | drag

// `x` and `y` are pixels from the target's top left corner.
pub fn press_at(
  tab: BrowserTab,
  target: Str,
  way: Way,
  x: F64,
  y: F64,
  held_for: Duration? = none,
) {
  if way == :click {
    tab.point_at(target, x, y)
    tab.pointer_down()
  } else {
    tab.finger_down(target, x, y)
  }

  if way == :drag { tab.finger_move(target, x + 40.0, y) }
  if held_for is some(time) { wait(time) }
  if way == :click { tab.pointer_up() } else { tab.finger_up() }
}

// This presses a quarter of the way across.
pub fn press_on(tab: BrowserTab, target: Str, way: Way) {
  box = tab.bounding_box(target)
  press_at(tab, target, way, box.width / 4.0, box.height / 2.0)
}

// Puts a finger a share of the way across the target, and takes it through points that are measured
// from there. Returns whether the page scrolled.
pub fn swipe(tab: BrowserTab, target: Str, across: F64, path: [(F64, F64)]) -> Bool {
  scroll_to_middle(tab, target)
  box = tab.bounding_box(target)
  (x, y) = (box.width * across, box.height / 2.0)
  tab.finger_down(target, x, y)
  for (right, down) in path { tab.finger_move(target, x + right, y + down) }
  tab.finger_up()
  tab.bounding_box(target).y != box.y
}

// This leaves room to swipe either way, clear of any notice.
pub fn scroll_to_middle(tab: BrowserTab, target: Str) {
  tab.hover(target)
  box = tab.bounding_box(target)
  tab.scroll_by(target, 0.0, box.y + box.height / 2.0 - 350.0)
}
