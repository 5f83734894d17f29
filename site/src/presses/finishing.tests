// A press outside a field finishes its entry first.
import test_tabs { css, wait }
import ../by_hand { todays_weights }
import ../devices { Way, open_laptop, open_phone, press_at, press_on, swipe }
import ../reading { expect_in_force, expect_sliders, places_line }
import ../tuning { field_for, slidable }

with test_tabs

test "a tap on a slider finishes an entry, and a weight can be dragged to its end" {
  set_time_limit(120s)
  tab = open_phone()
  tab.type("Places", "500")
  expect not swipe(tab, "Passing bar", 0.557, []) and tab.value("Passing bar") == "56"
  expect places_line(tab) == "Fills about 452 of 500 places"
  expect not swipe(tab, "Coding weight", 0.5, [(170.0, 0.0)])
  expect_sliders(tab, [100, 0, 0, 0], 56)
}

test "a press on anything puts an unfinished entry in force" {
  set_time_limit(120s)
  way = Way.all[each(0..Way.all.size)]
  field = each("Places", field_for(:ride_matcher, :coding))
  tab = open_laptop()

  // The padlock disables the slider that follows it.
  others: List<Text> = ["Hold Design", css(".track:has(:disabled)"), css("#best-bar"), css("h1")]
  for index, target in if way == :drag { slidable() } else { slidable() + others } {
    typed = if index % 2 == 0 { "20" } else { "10" }
    tab.type(field, typed)
    press_on(tab, target, way)
    expect tab.value(field) == typed
    expect_in_force(tab)
  }
}

test "a press that finishes an entry gets advice within the new places" {
  set_time_limit(120s)
  tab = open_laptop()
  for (typed, button, weights, bar) in [
    ("300", css("#best-bar"), todays_weights, 61),
    ("450", "Suggest a scheme", [20, 45, 25, 10], 56),
  ] {
    tab.type("Places", typed)
    press_at(tab, button, :click, 20.0, 2.0, held_for: 100ms)
    expect_sliders(tab, weights, bar)
  }
}

// A press anywhere finishes an entry, which changes the scheme before the press is over.
test "a press that finishes an entry takes a look only if its button said that it would" {
  set_time_limit(120s)
  (way, held_for) = each<(Way, Duration?)>((:click, 100ms), (:tap, none))
  tab = open_laptop(is_touch: way == :tap)
  for typed in ["3", "4"] {
    tab.type(field_for(:ride_matcher, :coding), typed)
    x = tab.bounding_box(css("#save")).width - 20.0
    press_at(tab, css("#save"), way, x, 15.0, held_for: held_for)
    wait(1s)
    if typed == "3" { tab.click("Close") }
    expect tab.texts(css("#logbook .allowed")) == ["Allowances: Ride matcher's coding +3"]
  }

  expect tab.value(field_for(:ride_matcher, :coding)) == "4" and tab.is_visible("Save and reveal")
}
