import test_tabs { css, open_tab }
import ../by_hand
import ../reading { expect_plot, styled, weights_shown }
import ../rules/invent

with test_tabs

test "moving a weight moves the others, and the plot follows" {
  tab = open_tab("/")
  tab.type("Coding weight", "10")
  expect weights_shown(tab) == [10, 18, 27, 45]
  expect_plot(tab, [10, 18, 27, 45], 58)

  tab.click("Back to today's")
  expect weights_shown(tab) == [50, 10, 15, 25]
  expect tab.is_disabled("Back to today's")
}

test "sliding a weight to the top and back loses nothing" {
  tab = open_tab("/")
  for value in ["99", "100", "3", "15"] { tab.type("Design weight", value) }
  expect weights_shown(tab) == [50, 10, 15, 25]
}

test "a held weight stays, and a slider that's pushed past the rest comes back" {
  tab = open_tab("/")
  tab.type("Coding weight", "10")
  tab.click("Hold Design")
  expect tab.is_disabled("Design weight")
  for value in ["90", "95"] {
    tab.type("Coding weight", value)
    expect weights_shown(tab) == [73, 0, 27, 0]
  }

  tab.click("Hold Coding")
  expect tab.is_disabled("Hold Debugging")
  tab.click("Hold Design")
  tab.type("Debugging weight", "7")
  expect weights_shown(tab) == [73, 7, 20, 0]
}

test "going back to today's scheme lets go of the holds and of the last slide" {
  tab = open_tab("/")
  tab.type("Design weight", "60")
  tab.click("Hold Design")
  tab.type("Coding weight", "0")
  tab.click("Back to today's")
  tab.type("Coding weight", "10")
  expect weights_shown(tab) == [10, 18, 27, 45]
}

test "each slider says how far ahead the good candidates are in its part" {
  open = invent.history(1).open
  var expected = List<Text>()
  for only in [[1, 0, 0, 0], [0, 1, 0, 0], [0, 0, 1, 0], [0, 0, 0, 1]] {
    good =
      open.filter(record => record.outcome == :good).map(record => by_hand.hundredths(record, only))
    weak =
      open.filter(record => record.outcome == :weak).map(record => by_hand.hundredths(record, only))
    lead = F64(good.sum()) / F64(good.size) - F64(weak.sum()) / F64(weak.size)
    expected.push("Good candidates lead weak ones by {lead.to_fixed(0)} points.")
  }

  expect open_tab("/").texts(css(".weight small")) == expected
}

test "the notches stay at today's scheme" {
  tab = open_tab("/")
  tab.click("Suggest a scheme")
  sliders = ["weight-coding", "weight-debugging", "weight-design", "weight-communication", "bar"]
  expect sliders.map(id => styled(tab, ".track:has(#{id})")) == [50.0, 10.0, 15.0, 25.0, 58.0]
}
