// The field for places in advice.stet, and what goes by it.
import test_tabs { BrowserTab, css, open_tab, wait }
import ../by_hand { todays_weights }
import ../reading { expect_plot }
import ../rules/invent
import ../rules/record { QuestionSet }
import ../tuning { allow, limit_places }

with test_tabs

fn line(tab: BrowserTab) -> Text { tab.texts(css("#places-filled")).join("") }

test "the line follows the sliders and the allowances, and is there only while there's a limit" {
  tab = open_tab("/")
  expect tab.value("Places") == "" and line(tab) == ""

  // Today's scheme passes 226 of the 600, and 232 once they're evened out.
  limit_places(tab, "377")
  expect line(tab) == "Fills about 377 of 377 places"
  expect_plot(tab, todays_weights, 58)
  tab.click("Even out the sets")
  expect line(tab) == "Fills about 387 of 377 places, 10 over"

  tab.click("Clear allowances")
  tab.type("Coding weight", "10")
  counts = tab.texts(css("#plot .count b")).filter_map(count => count.to_int())
  filled = F64(counts[1] + counts[3] + counts[5]) / 0.6
  limit_places(tab, "1000")
  expect line(tab) == "Fills about {filled.to_fixed(0)} of 1,000 places"

  limit_places(tab, " ")
  expect tab.value("Places") == "" and line(tab) == ""
}

test "bar 0 fills every place and bar 100 none, and a bad entry is refused with a reason" {
  tab = open_tab("/")
  rule = "Places has to be blank or a whole number from 1 to 1000"
  limit_places(tab, "x")
  expect tab.is_visible("{rule}, so there's still no limit.") and tab.value("Places") == ""

  limit_places(tab, "400")
  tab.type("Passing bar", "0")
  expect line(tab) == "Fills about 1,000 of 400 places, 600 over"
  tab.type("Passing bar", "100")
  for typed in ["0", "1001", "2.5", "x"] {
    wait(11s)
    expect tab.count(css(".toast")) == 0
    limit_places(tab, typed)
    expect tab.is_visible("{rule}, so it's still 400.") and tab.is_focused("Places")
    expect tab.value("Places") == "400" and line(tab) == "Fills about 0 of 400 places"
  }
}

test "an entry waits until it's finished" {
  tab = open_tab("/")
  tab.type("Places", "+400")
  expect line(tab) == ""
  tab.press("tab")
  expect tab.value("Places") == "400" and line(tab) == "Fills about 377 of 400 places"
}

test "a tab keeps its own places over a reload, and a damaged number is no limit" {
  (first, second) = (open_tab("/"), open_tab("/"))
  limit_places(first, "400")
  for typed in ["300", ""] {
    limit_places(second, typed)
    for tab in [first, second] { tab.reload() }
    expect first.value("Places") == "400" and second.value("Places") == typed
  }

  first.store(:session, "places", "0")
  first.reload()
  expect first.value("Places") == "" and line(first) == ""
}

test "the best bar is the best of those that fit" {
  tab = open_tab("/")
  for (typed, bar) in [("300", 61), ("400", 58), ("500", 55), ("700", 50)] {
    limit_places(tab, typed)
    tab.click("Best bar for these weights: {bar}")
    expect_plot(tab, todays_weights, bar)
    expect not line(tab).contains("over")
  }
}

test "if no bar fits, the best is 100, where the scheme is still over" {
  tab = open_tab("/")
  tab.type("Coding weight", "100")
  for set in QuestionSet.all { allow(tab, set, :coding, "20") }
  limit_places(tab, "50")
  tab.click("Best bar for these weights: 100")
  filled = (F64(invent.history(1).open.count(r => r.scores.coding >= 80)) / 0.6).round()
  expect tab.value("Passing bar") == "100"
  expect line(tab)
    == "Fills about {filled.to_fixed(0)} of 50 places, {(filled - 50.0).to_fixed(0)} over"
}

test "the left column fits a 1366 by 768 screen, and the line about places moves no button" {
  set_time_limit(120s)
  tab = open_tab("/")
  tab.resize(1366, 768)
  tab.type("Passing bar", "0")
  (column, last) = (tab.bounding_box(css("aside")), tab.bounding_box(css(".envelope")))
  expect column.y > 50.0 and last.y + last.height <= 768.0
  for typed in ["1000", "888", "1"] {
    limit_places(tab, typed)
    expect line(tab) != "" and tab.bounding_box(css(".envelope")) == last
  }
}
