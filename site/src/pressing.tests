// What press.stet counts as a press, and so as asking for a change.
import test_tabs { BrowserTab, css, wait }
import ./by_hand { suggested_weights, todays_weights }
import ./devices {
  Way, open_laptop, open_phone, open_screen, press_at, press_on, scroll_to_middle, swipe,
}
import ./reading { SchemeShown, expect_plot, expect_sliders, places_line, scheme_shown, x_of_bar }
import ./rules/record { Part }
import ./tuning { all_controls, allow, field_for, limit_places, slidable, target_of }

with test_tabs

test "a swipe up from a slider scrolls, and leaves a suggestion and its Undo" {
  set_time_limit(120s)
  tab = open_phone()
  tab.tap("Suggest a scheme")
  for (slider, slip) in [("Coding weight", 0.0), ("Passing bar", 0.0), ("Coding weight", 1.0)] {
    expect swipe(tab, slider, 0.8, [(slip, 0.0), (slip, -80.0)])
    expect_sliders(tab, suggested_weights, 55)
  }

  tab.tap("Undo")
  expect_sliders(tab, todays_weights, 58)
}

// How a finger may stray before it goes up or down.
const wobbles: List<List<(F64, F64)>> = [
  [],
  [(1.0, 0.0)],
  [(-4.0, 1.0), (5.0, -2.0)],
  [(10.0, 0.0)],
]

test "a scroll changes nothing, wherever it starts and however it wobbles" {
  set_time_limit(120s)
  wobble = wobbles[each(0..wobbles.size)]
  tab = open_phone()
  tab.tap("Suggest a scheme")

  // A scroll mustn't finish this either.
  tab.type(field_for(:ride_matcher, :coding), "9")
  buttons: List<Text> = ["Back to today's", "Hold Design", "Save and reveal", "Even out the sets"]
  for index, target in slidable() + buttons {
    (across, down) = if index % 2 == 0 { (0.8, -60.0) } else { (0.15, 60.0) }
    expect swipe(tab, target, across, wobble + [(wobble.last()?.0 else 0.0, down)])
    expect_sliders(tab, suggested_weights, 55)
    expect tab.is_visible("Undo")
    expect tab.is_visible("No allowances in use") and tab.stored(:local, "logbook") is none
  }
}

test "a pinch changes nothing" {
  set_time_limit(120s)
  tab = open_phone()
  tab.tap("Suggest a scheme")
  for target in slidable() {
    scroll_to_middle(tab, target)
    tab.finger_down(target, 140.0, 15.0)
    tab.finger_down(target, 200.0, 15.0, finger: 2)
    tab.finger_move(target, 60.0, 15.0)
    for finger in [2, 1] { tab.finger_up(finger: finger) }
    expect_sliders(tab, suggested_weights, 55)
    expect tab.is_visible("Undo")
  }
}

test "a tap or a sideways drag moves a slider, even just after a scroll" {
  set_time_limit(120s)
  tab = open_phone()
  for target in slidable() {
    slider = if target == css("#plot") { "Passing bar" } else { target }
    for (across, path, value) in [
      (0.5, [(0.0, 0.0), (2.0, -3.0)], if slider == target { "50" } else { "51" }),
      (0.5, [(-40.0, 4.0), (-190.0, -30.0)], "0"),
    ] {
      expect swipe(tab, target, 0.9, [(0.0, 0.0), (0.0, -40.0)])
      expect not swipe(tab, target, across, path) and tab.value(slider) == value
    }
  }
}

test "a tap on a slider finishes an entry, and a weight can be dragged to its end" {
  set_time_limit(120s)
  tab = open_phone()
  tab.type("Places", "500")
  expect not swipe(tab, "Passing bar", 0.557, []) and tab.value("Passing bar") == "56"
  expect places_line(tab) == "Fills about 452 of 500 places"
  expect not swipe(tab, "Coding weight", 0.5, [(170.0, 0.0)])
  expect_sliders(tab, [100, 0, 0, 0], 56)
}

// The counts and the line about places go by what the fields show.
fn expect_in_force(tab: BrowserTab) {
  scheme = scheme_shown(tab)
  expect_plot(tab, scheme.weights, scheme.bar, given: scheme.allowances)
  if tab.value("Places") == "" {
    expect tab.count(css("#places-filled")) == 0
  } else {
    expect tab.has_text(css("#places-filled"), " of {tab.value("Places")} place")
  }
}

test "a press on anything puts an unfinished entry in force" {
  set_time_limit(120s)
  way = Way.all[each(0..Way.all.size)]
  field = each("Places", field_for(:ride_matcher, :coding))
  tab = open_laptop()

  // The padlock disables the slider that follows it.
  others: List<Text> = ["Hold Design", css(".track:has(:disabled)"), css("#best-bar"), css("h1")]
  for index, target in if way == :drag { slidable() } else { slidable() + others } {
    typed = if index % 2 == 0 { "20" } else { "10" }
    tab.type(field, typed)
    press_on(tab, target, way)
    expect tab.value(field) == typed
    expect_in_force(tab)
  }
}

test "a save that finishes a refused allowance gives the reason, and keeps the seal" {
  set_time_limit(120s)
  (tab, field) = (open_laptop(), field_for(:ride_matcher, :coding))
  tab.click("Suggest a scheme")
  tab.type(field, "25")
  tab.click("Save and reveal")
  expect tab.is_visible(
    "An allowance has to be a whole number from -20 to 20, so Ride matcher's coding is still 0."
  )
  expect tab.value(field) == "0" and not tab.is_visible(css(".reveal"))
  expect tab.stored(:local, "logbook") is none and tab.is_visible("400 more records are sealed.")

  tab.type(field, "9")
  tab.click("Save and reveal")
  expect tab.has_text(css(".look"), "This first look was blind.")
  expect tab.texts(css(".reveal .allowed")) == ["Allowances: Ride matcher's coding +9"]
}

test "refused places stop the press that finished them, and no later one" {
  set_time_limit(120s)
  tab = open_laptop()
  limit_places(tab, "450")
  tab.type("Places", "1,000")
  tab.click("Suggest a scheme")
  expect tab.is_visible(
    "Places has to be blank or a whole number from 1 to 1000, so it's still 450."
  )
  expect tab.value("Places") == "450"
  expect_sliders(tab, todays_weights, 58)
  tab.click("Suggest a scheme")
  expect_sliders(tab, [20, 45, 25, 10], 56)

  limit_places(tab, "x")
  tab.click("Save and reveal")
  expect tab.has_text(css(".look"), "This first look was blind.")
}

// All that a press could change.
data Snapshot { scheme: SchemeShown, draft: Text?, logbook: Text?, dialogs: Int, undos: Int }

fn snapshot(tab: BrowserTab) -> Snapshot {
  Snapshot {
    scheme: scheme_shown(tab),
    draft: tab.stored(:session, "draft"),
    logbook: tab.stored(:local, "logbook"),
    dialogs: tab.count(css("dialog")),
    undos: tab.count(css("button", text: "Undo")),
  }
}

// Each control would now change something. The window is tall enough that no notice covers one.
fn open_with_everything_on_offer() -> BrowserTab {
  tab = open_screen(1366, 2400)
  for step in ["Save and reveal", "Back to tuning"] { tab.click(step) }
  allow(tab, :log_parser, :design, "3")
  tab.click("Suggest a scheme")
  tab.type("Which mistake is worse?", "Losing a good one is twice as bad")
  tab
}

fn dismiss_reason(tab: BrowserTab) {
  tab.press_in(css(".toast[data-kind=error] [aria-label=Dismiss]"), "enter")
}

test "no press that finishes a refused entry changes the scheme or takes a look" {
  set_time_limit(120s)
  way = Way.all[each(0..Way.all.size)]
  field = each("Places", field_for(:ride_matcher, :coding))
  tuning =
    all_controls().filter(control => control is not :priority(_) | :allowance(_) | :places(_))
  all = tuning.map(control => target_of(control).0) + ["Save and reveal", "New history"]
  tab = open_with_everything_on_offer()
  before = snapshot(tab)
  for target in if way == :drag { slidable() } else { all } {
    tab.type(field, "x")
    press_on(tab, target, way)
    expect snapshot(tab) == before and tab.value(field) != "x"
    dismiss_reason(tab)
  }
}

type Finish = press | enter | tab

test "however an entry was refused, the next press works" {
  set_time_limit(120s)
  (way, finish) = (each(Way.click, Way.tap), Finish.all[each(0..Finish.all.size)])
  tab = open_with_everything_on_offer()
  targets: List<Text> = [
    css("#best-bar"), "Suggest a scheme", "Coding weight", css("#plot"), "Save and reveal",
  ]
  for target in targets {
    before = snapshot(tab)
    tab.type("Places", "x")
    if finish == :press { press_on(tab, target, way) } else { tab.press(finish.name) }
    expect snapshot(tab) == before
    press_on(tab, target, way)
    expect snapshot(tab) != before
  }
}

test "a refusal doesn't stop the keys, nor a press that only shows something or picks a field" {
  set_time_limit(120s)
  (tab, field) = (open_with_everything_on_offer(), field_for(:chat_server, :design))
  tab.type("Places", "x")
  tab.click("Passing bar")
  tab.press_in("Back to today's", "enter")
  tab.press_in("Passing bar", "right")
  expect tab.value("Passing bar") == "59"
  tab.press("left")

  tab.type("Places", "x")
  tab.click(field)
  expect tab.is_focused(field)

  for button in ["Result of look 1", "Saved. See how it did"] {
    tab.type("Places", "x")
    tab.click(button)
    tab.press_in("Close", "enter")
  }

  first = tab.texts(css("#candidates tbody tr"))
  tab.type("Places", "x")
  tab.click(css("#candidates th button", text: "Weighted"))
  expect tab.texts(css("#candidates tbody tr")) != first
}

test "a double click on Back to tuning leaves the bar, and a later click moves it" {
  set_time_limit(120s)
  tab = open_laptop()
  tab.type("Passing bar", "60")
  tab.click("Save and reveal")
  wait(1s)
  tab.double_click("Back to tuning")
  expect not tab.is_visible(css(".reveal")) and tab.value("Passing bar") == "60"
  expect tab.is_focused("Saved. See how it did")

  press_at(tab, css("#plot"), :click, x_of_bar(tab, 70), 500.0)
  expect tab.value("Passing bar") == "70"
}

test "a double click on either answer to New history is just that answer" {
  set_time_limit(120s)
  tab = open_laptop()
  for step in ["Save and reveal", "Back to tuning"] { tab.click(step) }
  limit_places(tab, "450")
  for step in ["Suggest a scheme", "New history"] { tab.click(step) }
  tab.double_click("Cancel")
  expect_sliders(tab, [20, 45, 25, 10], 56)
  expect tab.is_visible("Undo")

  tab.click("New history")
  tab.double_click("Start over")
  expect tab.is_visible("This is history 2. Its clients reward different things.")
  expect_sliders(tab, todays_weights, 58)
}

// The second tap lands a little off, on whatever has come to be there.
fn double_tap(tab: BrowserTab, target: Str) {
  box = tab.bounding_box(target)
  tab.tap(target)
  wait(150ms)
  page = tab.bounding_box(css("html"))
  (x, y) = (box.x + box.width / 2.0 - page.x, box.y + box.height / 2.0 - page.y)
  press_at(tab, css("html"), :tap, x + 6.0, y - 4.0)
}

// Returns what she's left with and the button that has the focus, and checks that a later press
// works.
fn after_closing(button: Str, width: Int, way: Way, is_double: Bool) -> (Snapshot, List<Text>) {
  tab = open_screen(width, 768, browser: if is_double { "double" } else { "single" })
  tab.type("Passing bar", "60")
  tab.press_in("Save and reveal", "enter")
  if button is "Cancel" | "Start over" {
    for step in ["Close", "New history"] { tab.press_in(step, "enter") }
  }

  wait(1s)
  tab.focus(button)
  if way == :click {
    if is_double { tab.double_click(button) } else { tab.click(button) }
  } else {
    if is_double { double_tap(tab, button) } else { tab.tap(button) }
  }

  expect tab.count(css("dialog")) == 0
  left = (snapshot(tab), tab.texts(css("button:focus")))

  wait(1s)
  press_on(tab, css("#plot"), way)
  expect tab.value("Passing bar") == "25"
  left
}

test "a double click or tap on any button that closes a dialog does just what one does" {
  set_time_limit(120s)
  button = each("Back to tuning", "Close", "Cancel", "Start over")
  (width, way) = (each(390, 1366), each(Way.click, Way.tap))
  expect after_closing(button, width, way, true) == after_closing(button, width, way, false)
}

// The simulated browser ignores Ctrl+Z outside a field, and `press_on` takes a test to Chromium.
test "Ctrl+Z after a suggestion leaves the places, in the field and in force" {
  set_time_limit(120s)
  tab = open_laptop()
  limit_places(tab, "450")
  press_on(tab, "Suggest a scheme", :click)
  tab.press("ctrl+z")
  tab.click("Back to today's")
  for _ in 0..2 {
    expect tab.value("Places") == "450"
    expect places_line(tab) == "Fills about 377 of 450 places"
    tab.reload()
  }

  tab.click("Suggest a scheme")
  expect_sliders(tab, [20, 45, 25, 10], 56)
}

test "whatever Ctrl+Z and its redo have done, Enter or a press leaves the fields in force" {
  set_time_limit(120s)
  field = each("Places", field_for(:ride_matcher, :coding))
  other = field_for(:log_parser, :design)
  focus = each(field, other, "Name for this scheme", "Suggest a scheme")
  tab = open_laptop()
  for index, keys in ["z", "z z z", "z z shift+z", "shift+z z"] {
    tab.type(other, "{index + 1}")
    tab.type(field, if index == 2 { "x" } else { "1" })

    // The browser undoes a digit that's added in another way than one that replaces a selection.
    for key in ["enter", "home", "end", "{index + 5}", "enter"] { tab.press(key) }
    press_on(tab, focus, :click)
    for key in keys.words() { tab.press("ctrl+{key}") }
    if index % 2 == 0 and focus == field {
      tab.press("enter")
    } else {
      press_on(tab, css("h1"), :click)
    }

    expect_in_force(tab)
  }
}

test "Ctrl+Z still undoes typing in the field that has the focus" {
  set_time_limit(120s)
  tab = open_laptop()
  limit_places(tab, "450")
  tab.click("Places")
  for key in ["end", "7"] { tab.press(key) }
  expect tab.value("Places") == "4507"
  tab.press("ctrl+z")
  expect tab.value("Places") == "450"
}
