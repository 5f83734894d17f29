// Reads the page back, for the tests of several views.
import test_tabs { BrowserTab, css }
import ./by_hand { Counts }
import ./rules/allowances { Allowance, Allowances, no_allowances }
import ./rules/invent
import ./rules/record { Part, QuestionSet }
import ./tuning { field_for }

fn whole_number(text: Str) -> Int {
  number = text.to_int() else panic("it's a whole number")
  expect text == "{number}"
  number
}

// The counts beside the lanes of dots, which are the open records' unless `within` says otherwise.
pub fn counts_shown(tab: BrowserTab, within: Str = "#plot") -> Counts {
  [
    good_turned_away, good_passed,
    weak_turned_away, weak_passed,
    unknown_turned_away, unknown_passed,
  ] = tab.texts(css("{within} .count b")).map(whole_number) else panic("there are six counts")

  Counts {
    good_turned_away,
    good_passed,
    weak_turned_away,
    weak_passed,
    unknown_turned_away,
    unknown_passed,
  }
}

pub fn expect_plot(tab: BrowserTab, weights: [Int], bar: Int, given: Allowances = no_allowances) {
  expected = by_hand.six_counts(by_hand.allowed(invent.history(1).open, given), weights, bar)
  expect counts_shown(tab) == expected
  expect expected == Counts {
    good_turned_away: tab.count(css("#plot .lane-good .dot.good_turned_away")),
    good_passed: tab.count(css("#plot .lane-good .dot.good_passed")),
    weak_turned_away: tab.count(css("#plot .lane-weak .dot.weak_turned_away")),
    weak_passed: tab.count(css("#plot .lane-weak .dot.weak_passed")),
    unknown_turned_away: tab.count(css("#plot .lane-unknown .dot.unknown_turned_away")),
    unknown_passed: tab.count(css("#plot .lane-unknown .dot.unknown_passed")),
  }

  expect tab.texts(css("#plot .bar-line")) == ["Bar {bar}"]
}

pub fn weights_shown(tab: BrowserTab) -> List<Int> {
  weights = Part.all.map(part => whole_number(tab.value("{part.label} weight")))
  expect tab.texts(css(".weight .value")) == weights.map(weight => "{weight}%")
  weights
}

pub fn bar_shown(tab: BrowserTab) -> Int {
  bar = whole_number(tab.value("Passing bar"))
  expect tab.texts(css(".bar .value")) == ["{bar}"]
  bar
}

pub fn expect_sliders(tab: BrowserTab, weights: [Int], bar: Int) {
  expect weights_shown(tab) == weights and bar_shown(tab) == bar
}

pub fn allowances_shown(tab: BrowserTab) -> Allowances {
  var shown = no_allowances
  for set in QuestionSet.all {
    for part in Part.all {
      points = tab.value(field_for(set, part)).to_int() else panic("an allowance is a number")
      shown = shown.replacing(set, part, points)
    }
  }

  shown
}

pub data SchemeShown { weights: List<Int>, bar: Int, held: List<Text>, allowances: Allowances }

// The whole scheme and its holds, to compare before and after a step.
pub fn scheme_shown(tab: BrowserTab) -> SchemeShown {
  SchemeShown {
    weights: weights_shown(tab),
    bar: bar_shown(tab),
    held: tab.texts(css(".weight:has([aria-pressed=true]) label")),
    allowances: allowances_shown(tab),
  }
}

// The line beside the Places field, which is empty while there's no limit.
pub fn places_line(tab: BrowserTab) -> Text { tab.texts(css("#places-filled")).join("") }

// All that a press could change.
pub data Snapshot { scheme: SchemeShown, draft: Text?, logbook: Text?, dialogs: Int, undos: Int }

pub fn snapshot(tab: BrowserTab) -> Snapshot {
  Snapshot {
    scheme: scheme_shown(tab),
    draft: tab.stored(:session, "draft"),
    logbook: tab.stored(:local, "logbook"),
    dialogs: tab.count(css("dialog")),
    undos: tab.count(css("button", text: "Undo")),
  }
}

// The counts and the line about places go by what the fields show.
pub fn expect_in_force(tab: BrowserTab) {
  scheme = scheme_shown(tab)
  expect_plot(tab, scheme.weights, scheme.bar, given: scheme.allowances)
  if tab.value("Places") == "" {
    expect tab.count(css("#places-filled")) == 0
  } else {
    expect tab.has_text(css("#places-filled"), " of {tab.value("Places")} place")
  }
}

// Where a bar stands, in pixels from the plot's left edge.
pub fn x_of_bar(tab: BrowserTab, bar: Int) -> F64 {
  tab.bounding_box(css("#plot")).width * F64(bar) / 101.0
}

// The number in an element's only style, such as the width of a bar.
pub fn styled(tab: BrowserTab, selector: Str) -> F64 {
  style = tab.attribute(css(selector), "style") else panic("it has a style")
  value = style.cut(':').1 else panic("a style has a value")
  value.replace("%", "").replace(";", "").trim().to_float() else panic("the value is a number")
}

pub fn expect_share(tab: BrowserTab, selector: Str, part: Int, whole: Int) {
  expect (styled(tab, selector) - 100.0 * F64(part) / F64(whole)).abs() < 0.01
}
