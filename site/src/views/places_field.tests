// The field for places, and the advice that goes by it.
import test_tabs { css, open_tab, wait }
import ../by_hand { evened, suggested_weights, todays_weights }
import ../devices { open_laptop }
import ../reading {
  allowances_shown, bar_shown, counts_shown, expect_plot, expect_sliders, places_line,
}
import ../rules/invent
import ../rules/record { Part, QuestionSet }
import ../tuning { allow, limit_places, suggest_by_key }

with test_tabs

test "the line follows the sliders and the allowances, and is there only while there's a limit" {
  tab = open_tab("/")
  expect tab.value("Places") == "" and places_line(tab) == ""

  // Today's scheme passes 226 of the 600, and 232 once they're evened out.
  limit_places(tab, "377")
  expect places_line(tab) == "Fills about 377 of 377 places"
  expect_plot(tab, todays_weights, 58)
  tab.click("Even out the sets")
  expect places_line(tab) == "Fills about 387 of 377 places, 10 over"

  tab.click("Clear allowances")
  tab.type("Coding weight", "10")
  filled = F64(counts_shown(tab).passed()) / 0.6
  limit_places(tab, "1000")
  expect places_line(tab) == "Fills about {filled.to_fixed(0)} of 1,000 places"

  limit_places(tab, " ")
  expect tab.value("Places") == "" and places_line(tab) == ""
}

test "bar 0 fills every place and bar 100 none, and a bad entry is refused with a reason" {
  tab = open_tab("/")
  rule = "Places has to be blank or a whole number from 1 to 1000"
  limit_places(tab, "x")
  expect tab.is_visible("{rule}, so there's still no limit.") and tab.value("Places") == ""

  limit_places(tab, "400")
  tab.type("Passing bar", "0")
  expect places_line(tab) == "Fills about 1,000 of 400 places, 600 over"
  tab.type("Passing bar", "100")
  for typed in ["0", "1001", "2.5", "x"] {
    wait(11s)
    expect tab.count(css(".toast")) == 0
    limit_places(tab, typed)
    expect tab.is_visible("{rule}, so it's still 400.") and tab.is_focused("Places")
    expect tab.value("Places") == "400" and places_line(tab) == "Fills about 0 of 400 places"
  }
}

test "an entry waits until it's finished" {
  tab = open_tab("/")
  tab.type("Places", "+400")
  expect places_line(tab) == ""
  tab.press("tab")
  expect tab.value("Places") == "400" and places_line(tab) == "Fills about 377 of 400 places"
}

test "a tab keeps its own places over a reload, and a damaged number is no limit" {
  (first, second) = (open_tab("/"), open_tab("/"))
  limit_places(first, "400")
  for typed in ["300", ""] {
    limit_places(second, typed)
    for tab in [first, second] { tab.reload() }
    expect first.value("Places") == "400" and second.value("Places") == typed
  }

  first.store(:session, "places", "0")
  first.reload()
  expect first.value("Places") == "" and places_line(first) == ""
}

test "the best bar is the best of those that fit" {
  tab = open_tab("/")
  for (typed, bar) in [("300", 61), ("400", 58), ("500", 55), ("700", 50)] {
    limit_places(tab, typed)
    tab.click("Best bar for these weights: {bar}")
    expect_plot(tab, todays_weights, bar)
    expect not places_line(tab).contains("over")
  }
}

test "if no bar fits, the best is 100, where the scheme is still over" {
  tab = open_tab("/")
  tab.type("Coding weight", "100")
  for set in QuestionSet.all { allow(tab, set, :coding, "20") }
  limit_places(tab, "50")
  tab.click("Best bar for these weights: 100")
  filled = (F64(invent.history(1).open.count(r => r.scores.coding >= 80)) / 0.6).round()
  expect tab.value("Passing bar") == "100"
  expect places_line(tab)
    == "Fills about {filled.to_fixed(0)} of 50 places, {(filled - 50.0).to_fixed(0)} over"
}

const notice = "This is the best fit to the open records"

test "a suggestion keeps within the places and says so, and says nothing of them with no limit" {
  tab = open_tab("/")
  limit_places(tab, "450")
  expect_sliders(tab, todays_weights, 58)
  suggest_by_key(tab)
  expect_sliders(tab, [20, 45, 25, 10], 56)
  expect counts_shown(tab).in_order() == [41, 163, 145, 20, 149, 82]
  expect places_line(tab) == "Fills about 442 of 450 places"
  expect tab.is_visible("{notice}, in steps of 5%, among schemes that fit 450 places.")

  limit_places(tab, "")
  expect places_line(tab) == ""
  suggest_by_key(tab)
  expect_sliders(tab, suggested_weights, 55)
  expect tab.is_visible("{notice}, in steps of 5%.")

  limit_places(tab, "1000")
  suggest_by_key(tab)
  expect_sliders(tab, suggested_weights, 55)
  expect tab.is_visible("That's the suggested scheme already, among schemes that fit 1,000 places.")
}

test "a suggestion may fill every place, and its Undo and its notice outlast a change to them" {
  tab = open_tab("/")
  tab.click("Even out the sets")
  limit_places(tab, "350")
  suggest_by_key(tab)
  expect_sliders(tab, [25, 50, 25, 0], 59)
  expect allowances_shown(tab) == evened
  expect places_line(tab) == "Fills about 350 of 350 places"

  limit_places(tab, "349")
  expect places_line(tab) == "Fills about 350 of 349 places, 1 over"
  expect counts_shown(tab).in_order() == [63, 141, 157, 8, 170, 61]
  expect tab.is_visible(
    "{notice} with your allowances, in steps of 5%, among schemes that fit 350 places."
  )

  tab.click("Undo")
  expect_sliders(tab, todays_weights, 58)
  expect tab.value("Places") == "349"
}

test "a suggestion within the places follows which mistake is worse" {
  tab = open_tab("/")
  tab.click("Even out the sets")
  tab.type("Which mistake is worse?", "Losing a good one is twice as bad")
  suggest_by_key(tab)
  expect_sliders(tab, [5, 55, 30, 10], 53)
  limit_places(tab, "500")
  suggest_by_key(tab)
  expect_sliders(tab, [20, 45, 20, 15], 55)
}

test "if no scheme fits, the suggestion has bar 100, and its notice says why" {
  set_time_limit(120s)
  tab = open_tab("/")

  // History 2 has someone with 80 or more in every part, whom these allowances pass at any bar.
  tab.click("New history")
  for set in QuestionSet.all {
    for part in Part.all { allow(tab, set, part, "20") }
  }

  limit_places(tab, "1")
  suggest_by_key(tab)
  expect bar_shown(tab) == 100 and places_line(tab).ends_with(" over")
  expect tab.is_visible(
    "{notice} with your allowances, in steps of 5%, among schemes with bar 100, since none fits 1 place."
  )
}

test "a scheme that's over can be saved, and the places are no part of it" {
  tab = open_tab("/")
  limit_places(tab, "450")
  tab.click("Suggest a scheme")
  limit_places(tab, "300")
  expect places_line(tab) == "Fills about 442 of 300 places, 142 over"
  for step in ["Save and reveal", "Back to tuning"] { tab.click(step) }
  listed = tab.texts(css("#logbook"))
  expect tab.texts(css("#logbook .badge")) == ["Better"]

  limit_places(tab, "500")
  expect tab.is_visible("Saved. See how it did") and tab.is_visible("1 look at the sealed records.")
  expect tab.texts(css("#logbook")) == listed
  for step in ["Back to today's", "Load look 1"] {
    tab.press_in(step, "enter")
    expect tab.value("Places") == "500"
  }

  tab.reload()
  expect tab.value("Places") == "500" and places_line(tab) == "Fills about 442 of 500 places"
}

test "a new history leaves the places alone" {
  tab = open_tab("/")
  limit_places(tab, "400")
  tab.click("New history")
  expect tab.value("Places") == "400"
  suggest_by_key(tab)
  expect_sliders(tab, [10, 0, 50, 40], 59)
  limit_places(tab, "")
  suggest_by_key(tab)
  expect_sliders(tab, [15, 5, 40, 40], 58)
}

test "the left column fits a 1366 by 768 screen, and the line about places moves no button" {
  set_time_limit(120s)
  tab = open_laptop()
  tab.type("Passing bar", "0")
  (column, last) = (tab.bounding_box(css("aside")), tab.bounding_box(css(".envelope")))
  expect column.y > 50.0 and last.y + last.height <= 768.0
  for typed in ["1000", "888", "1"] {
    limit_places(tab, typed)
    expect places_line(tab) != "" and tab.bounding_box(css(".envelope")) == last
  }
}
