import test_tabs { BrowserTab, css, open_tab, wait }
import ../by_hand { evened, todays_weights }
import ../devices { open_laptop, open_screen }
import ../reading { allowances_shown, counts_shown, expect_plot, weights_shown }
import ../rules/allowances { Allowances, ForSet, no_allowances }
import ../tuning { allow, field_for }

with test_tabs

fn passes_shown(tab: BrowserTab) -> List<Text> { tab.texts(css("#sets .gauge small")) }

test "an allowance moves its own set's row, and no other" {
  tab = open_tab("/")
  before = tab.texts(css("#sets tbody tr"))
  allow(tab, :rate_limiter, :coding, "20")
  after = tab.texts(css("#sets tbody tr"))
  expect passes_shown(tab)[2] == "86 of 105"
    and after[..2] == before[..2]
    and after[3..] == before[3..]
  expect_plot(tab, todays_weights, 58, given: no_allowances.replacing(:rate_limiter, :coding, 20))

  tab.click("Clear allowances")
  expect tab.texts(css("#sets tbody tr")) == before and allowances_shown(tab) == no_allowances
}

test "a bad entry is refused with a reason, and a blank is 0" {
  tab = open_tab("/")
  field = field_for(:ride_matcher, :coding)
  reason =
    "An allowance has to be a whole number from -20 to 20, so Ride matcher's coding is still 10."
  allow(tab, :ride_matcher, :coding, "10")
  for typed in ["21", "-21", "2.5", "x"] {
    expect not tab.is_visible(reason)
    allow(tab, :ride_matcher, :coding, typed)
    expect tab.is_visible(reason)
      and tab.value(field) == "10"
      and passes_shown(tab)[3] == "43 of 114"
    wait(11s)
  }

  // The second blank changes nothing, and still reads 0.
  for _ in 0..2 {
    allow(tab, :ride_matcher, :coding, "")
    expect tab.value(field) == "0" and passes_shown(tab)[3] == "21 of 114"
    expect tab.count(css(".toast")) == 0
  }
}

test "an entry waits until it's finished, and Tab goes through every cell in order" {
  set_time_limit(120s)
  tab = open_tab("/")
  var expected = no_allowances
  tab.focus(field_for(:chat_server, :coding))
  for set in QuestionSet.all {
    for part in Part.all {
      (points, before) = (4 * Int(set) + Int(part) - 20, passes_shown(tab))
      expect tab.is_focused(field_for(set, part))
      tab.type(field_for(set, part), "{points}")
      expect passes_shown(tab) == before
      tab.press("tab")
      expected = expected.replacing(set, part, points)
    }
  }

  expect allowances_shown(tab) == expected
  expect_plot(tab, todays_weights, 58, given: expected)
}

test "Enter keeps the focus in its cell, whether the entry is taken or refused" {
  tab = open_tab("/")
  for typed in ["4", "x"] {
    allow(tab, :log_parser, :design, typed)
    expect tab.is_focused(field_for(:log_parser, :design))
  }
}

test "Your scheme counts the allowances in use" {
  tab = open_tab("/")
  expect tab.texts(css("aside .allowance-count")) == ["No allowances in use"]
  allow(tab, :log_parser, :design, "-4")
  expect tab.texts(css("aside .allowance-count")) == ["1 allowance in use"]
  allow(tab, :log_parser, :coding, "4")
  expect tab.texts(css("aside .allowance-count")) == ["2 allowances in use"]
}

test "the sliders leave the allowances alone, and clearing those leaves the sliders and the holds" {
  tab = open_tab("/")
  allow(tab, :log_parser, :debugging, "14")
  tab.type("Coding weight", "10")
  tab.click("Hold Coding")
  tab.type("Passing bar", "50")
  given = no_allowances.replacing(:log_parser, :debugging, 14)
  expect_plot(tab, [10, 18, 27, 45], 50, given: given)

  tab.click("Clear allowances")
  expect_plot(tab, [10, 18, 27, 45], 50)
  expect weights_shown(tab) == [10, 18, 27, 45] and tab.is_disabled("Coding weight")
}

test "a tab keeps its own allowances over a reload" {
  (first, second) = (open_tab("/"), open_tab("/"))
  allow(first, :log_parser, :debugging, "14")
  allow(second, :chat_server, :design, "-9")
  for tab in [first, second] { tab.reload() }
  expect allowances_shown(first) == no_allowances.replacing(:log_parser, :debugging, 14)
  expect allowances_shown(second) == no_allowances.replacing(:chat_server, :design, -9)
}

fn means_shown(tab: BrowserTab) -> List<Text> {
  tab.texts(css(".allowance small")).chunks(4).map(row => row.join("/").replace("mean ", ""))
}

test "evening out replaces all twenty, and leaves today's rates, the means and the hints" {
  tab = open_tab("/")
  (before, hints) = (means_shown(tab), tab.texts(css(".weight small")))
  expect before == ["55/55/64/56", "55/42/56/55", "64/53/53/52", "46/53/53/52", "54/56/57/56"]

  allow(tab, :seat_booking, :design, "5")
  for _ in 0..2 {
    tab.click("Even out the sets")
    expect allowances_shown(tab) == evened and tab.is_visible("4 allowances in use")
    expect counts_shown(tab).in_order() == [79, 125, 126, 39, 163, 68]
    expect_plot(tab, todays_weights, 58, given: evened)
    expect tab.texts(css("#sets .gauge b")) == ["40%", "38%", "34%", "38%", "43%"]
    expect tab.texts(css("#sets td:nth-child(3)")) == ["45%", "35%", "48%", "18%", "43%"]
    expect means_shown(tab) == before and tab.texts(css(".weight small")) == hints
    expect not tab.is_visible("Undo")
  }
}

test "evening out neither goes by the sliders nor moves them" {
  tab = open_tab("/")
  tab.type("Coding weight", "10")
  tab.click("Hold Coding")
  tab.type("Passing bar", "70")
  allow(tab, :log_parser, :debugging, "-20")
  tab.click("Even out the sets")
  expect allowances_shown(tab) == evened and tab.value("Passing bar") == "70"
  expect weights_shown(tab) == [10, 18, 27, 45] and tab.is_disabled("Coding weight")
}

test "a new history clears the allowances, and is evened out by its own records" {
  tab = open_tab("/")
  for step in ["Even out the sets", "New history"] { tab.click(step) }
  expect allowances_shown(tab) == no_allowances

  tab.click("Even out the sets")
  expect means_shown(tab)[3].starts_with("48/")
  expect allowances_shown(tab) == Allowances {
    chat_server: ForSet { design: -7 },
    log_parser: ForSet { debugging: 15 },
    rate_limiter: ForSet { coding: -13 },
  }

  for step in ["New history", "Even out the sets"] { tab.click(step) }
  expect means_shown(tab)[3].starts_with("48/")
    and tab.value(field_for(:ride_matcher, :coding)) == "6"
}

test "all twenty fields are in sight on a phone, and one can be tapped and typed in" {
  set_time_limit(120s)
  tab = open_screen(360, 740, is_touch: true)
  field = field_for(:seat_booking, :communication)
  tab.tap(field)
  expect tab.is_focused(field)
  allow(tab, :seat_booking, :communication, "-20")
  expect allowances_shown(tab) == no_allowances.replacing(:seat_booking, :communication, -20)

  (first, last) = (tab.bounding_box(field_for(:chat_server, :coding)), tab.bounding_box(field))
  expect tab.bounding_box(css("#allowances table")).width
    <= tab.bounding_box(css("#allowances hgroup")).width
  expect last.y + last.height - first.y < 400.0 and not tab.overflows_horizontally(css("html"))
}

test "the left column fits a 1366 by 768 screen, and an allowance doesn't make the plot taller" {
  tab = open_laptop()
  top = tab.bounding_box(css("aside")).y
  height = tab.bounding_box(css("main > section")).height
  allow(tab, :log_parser, :design, "-4")
  (column, last) = (tab.bounding_box(css("aside")), tab.bounding_box(css(".envelope")))
  expect top + last.y + last.height - column.y <= 768.0
  expect tab.bounding_box(css("main > section")).height == height
}
