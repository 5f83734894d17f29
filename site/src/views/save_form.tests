import test_tabs { css, open_tab, wait }
import ../devices { press_at }
import ../tuning { save_at_bar }

with test_tabs

test "each new scheme is another look, but the same one again isn't" {
  tab = open_tab("/")
  save_at_bar(tab, 58)
  expect tab.is_visible("It makes the same known mistakes as today's scheme")
  expect tab.has_text(css(".look"), "This first look was blind.")
  tab.click("Back to tuning")
  tab.type("Passing bar", "59")
  tab.press_in("Name for this scheme", "enter")
  expect tab.is_visible("It's too close to call")
  expect tab.has_text(css(".look"), "This was look 2.")
    and tab.has_text(css(".which"), "Scheme 2 ·")

  tab.reload()
  tab.type("Passing bar", "58")
  tab.click("Saved. See how it did")
  expect tab.has_text(css(".which"), "Scheme 1 ·")
  expect tab.is_visible("2 looks at the sealed records.")
}

test "two tabs add to the same logbook" {
  (first, second) = (open_tab("/"), open_tab("/"))
  save_at_bar(first, 40)
  save_at_bar(second, 41)
  expect second.has_text(css(".which"), "Scheme 2 ·")
  expect first.is_visible("2 looks at the sealed records.")
}

test "a browser that can't save says so, and keeps the seal until it can" {
  tab = open_tab("/")
  tab.set_storage_full(true)
  tab.type("Name for this scheme", "Lenient")
  save_at_bar(tab, 40)
  expect not tab.is_visible(css(".reveal")) and tab.is_visible("400 more records are sealed.")
  expect tab.is_visible(
    "This browser couldn't save that, so nothing has changed. Give it room or permission to store data, and reload."
  )

  tab.set_storage_full(false)
  tab.click("Save and reveal")
  expect tab.texts(css(".which b")) == ["Lenient"]
  expect tab.has_text(css(".look"), "This first look was blind.")
}

test "after a save by Enter, closing the result leaves the focus on the button that reopens it" {
  tab = open_tab("/")
  tab.type("Passing bar", "50")
  tab.type("Name for this scheme", "Lower")
  tab.press("enter")
  expect tab.texts(css(".which b")) == ["Lower"]
  tab.press("escape")
  expect tab.is_focused("Saved. See how it did")
}

type Opening = enter_in_name | key_on_save | click_on_save | saved_button | table_row
type Closing = escape | back_to_tuning | close | outside

test "however a result is opened and closed, the focus goes to the button that opens it again" {
  set_time_limit(120s)
  opening = Opening.all[each(0..Opening.all.size)]
  tab = open_tab("/")
  for index, closing in Closing.all {
    tab.type("Passing bar", "{50 + index}")
    if opening is :saved_button | :table_row {
      for step in ["Save and reveal", "Close"] { tab.click(step) }
    }

    button = if opening == :table_row {
      "Result of look {index + 1}"
    } else {
      "Saved. See how it did"
    }

    match opening {
      :enter_in_name => tab.press_in("Name for this scheme", "enter")
      :key_on_save => tab.press_in("Save and reveal", "enter")
      :click_on_save => tab.click("Save and reveal")
      :saved_button | :table_row => tab.press_in(button, "enter")
    }

    expect tab.is_focused(css(".reveal hgroup"))
    wait(1s)
    match closing {
      :escape => tab.press("escape")
      :back_to_tuning => tab.click("Back to tuning")
      :close => tab.press_in("Close", "enter")
      :outside => press_at(tab, css(".reveal"), :click, -20.0, 20.0)
    }

    expect not tab.is_visible(css(".reveal")) and tab.is_focused(button)
  }
}
