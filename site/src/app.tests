import test_tabs { css, open_tab }
import ./by_hand { evened, todays_weights }
import ./devices { open_laptop, open_screen }
import ./reading { allowances_shown, counts_shown, expect_plot, expect_sliders, places_line }
import ./rules/invent
import ./tuning { limit_places }

with test_tabs

test "the draft outlasts a reload, and each tab has its own" {
  tab = open_tab("/")
  tab.type("Coding weight", "10")
  tab.type("Passing bar", "50")
  tab.type("Which mistake is worse?", "Passing a weak one is twice as bad")
  tab.reload()
  expect_plot(tab, [10, 18, 27, 45], 50)
  expect tab.value("Which mistake is worse?") == "stop_weak"
  expect_plot(open_tab("/"), todays_weights, 58)
}

test "the sliders work in a browser that can't save" {
  tab = open_tab("/")
  tab.set_storage_full(true)
  tab.type("Coding weight", "10")
  tab.type("Passing bar", "50")
  expect_plot(tab, [10, 18, 27, 45], 50)
}

test "a damaged logbook gives way to an empty one, and the page says so" {
  tab = open_tab("/")
  tab.store(:local, "logbook", `{"history_number":2,"entries":[{"name":"No scheme"}]}`)
  tab.reload()
  expect_plot(tab, todays_weights, 58)
  expect tab.texts(css(".seal-note")) == [
    "Your saved schemes couldn't be read. This is the first history again, and you may have seen its sealed records.",
  ]
  tab.click("Save and reveal")
  expect tab.is_visible("1 look at the sealed records.")
}

test "random steps break nothing" {
  set_time_limit(120s)
  open_tab("/").run_random_steps(60)
}

test "the page and a result fit a phone, where the sliders have the mistakes beside them" {
  tab = open_screen(360, 740)
  tab.type("Passing bar", "100")
  counts = by_hand.six_counts(invent.history(1).open, todays_weights, 100)
  expect tab.texts(css(".running-count b"))
    == ["{counts.good_turned_away} good turned away", "{counts.weak_passed} weak passed"]
  tab.click("Save and reveal")
  expect not tab.overflows_horizontally(css(".reveal"))
  tab.click("Back to tuning")
  expect not tab.overflows_horizontally(css("html"))
}

test "the example in README.md" {
  tab = open_laptop()
  expect tab.texts(css(".headline h2")) == ["Turns away 85 good candidates and passes 44 weak ones"]
  tab.click("Even out the sets")
  expect allowances_shown(tab) == evened
  tab.type("Which mistake is worse?", "Passing a weak one is twice as bad")
  limit_places(tab, "400")
  tab.click("Suggest a scheme")
  expect_sliders(tab, [25, 55, 20, 0], 59)
  expect places_line(tab) == "Fills about 358 of 400 places"
  expect counts_shown(tab).in_order() == [60, 144, 157, 8, 168, 63]

  tab.type("Name for this scheme", "   ")
  tab.click("Save and reveal")
  expect tab.texts(css(".which b")) == ["Scheme 1"]
  expect tab.is_visible("It holds up on cases it never saw")
  expect tab.has_text(css(".why"), "mends 55 of today's mistakes and makes 18 new ones.")
  expect tab.texts(css(".why b")) == ["74", "136"]
  expect tab.texts(css("#logbook td:nth-child(5)")) == ["Better Cost 74 against today's 136"]
}
