import test_tabs { open_tab }
import ./by_hand { todays_weights }
import ./reading { expect_plot }

with test_tabs

test "the draft outlasts a reload, and each tab has its own" {
  tab = open_tab("/")
  tab.type("Coding weight", "10")
  tab.type("Passing bar", "50")
  tab.type("Which mistake is worse?", "Passing a weak one is twice as bad")
  tab.reload()
  expect_plot(tab, [10, 18, 27, 45], 50)
  expect tab.value("Which mistake is worse?") == "stop_weak"
  expect_plot(open_tab("/"), todays_weights, 58)
}

test "the sliders work in a browser that can't save" {
  tab = open_tab("/")
  tab.set_storage_full(true)
  tab.type("Coding weight", "10")
  tab.type("Passing bar", "50")
  expect_plot(tab, [10, 18, 27, 45], 50)
}

test "a damaged logbook gives way to an empty one" {
  tab = open_tab("/")
  tab.store(:local, "logbook", `{"history_number":2,"entries":[{"name":"No scheme"}]}`)
  tab.reload()
  expect_plot(tab, todays_weights, 58)
  tab.click("Save and reveal")
  expect tab.is_visible("1 look at the sealed records.")
}

test "random steps break nothing" {
  set_time_limit(120s)
  open_tab("/").run_random_steps(60)
}
