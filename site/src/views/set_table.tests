import test_tabs { css, open_tab }
import ../by_hand { todays_weights }
import ../reading { expect_share }
import ../rules/invent

with test_tabs

test "each question set shows its own pass rate and mistakes" {
  tab = open_tab("/")
  tab.click("Suggest a scheme")
  var cells = List<Text>(), rates = List<(F64, Text, Text)>()
  for set in QuestionSet.all {
    records = invent.history(1).open.filter(record => record.question_set == set)
    now = by_hand.six_counts(records, [15, 40, 35, 10], 55)
    passed = now[1] + now[3] + now[5]
    passed_today = records.count(record => by_hand.hundredths(record, todays_weights) >= 5800)
    percent = by_hand.percent(passed, records.size)
    cells.extend([
      set.label,
      "{percent} {passed} of {records.size}",
      by_hand.percent(passed_today, records.size),
      "{now[0]}",
      "{now[3]}",
    ])
    row = "#sets tbody tr:nth-of-type({Int(set) + 1})"
    expect_share(tab, "{row} .meter i:first-child", passed, records.size)
    expect_share(tab, "{row} .notch", passed_today, records.size)
    rates.push((F64(passed) / F64(records.size), set.label, percent))
  }

  expect tab.texts(css("#sets tbody td")) == cells
  rates.sort_by(rate => rate.0)
  expect tab.has_text(
    css("#sets hgroup"),
    "{rates[4].1} passes {rates[4].2} and {rates[0].1} only {rates[0].2}.",
  )
}

test "no set is singled out when they all pass the same share" {
  tab = open_tab("/")
  tab.type("Passing bar", "0")
  expect tab.texts(css("#sets hgroup p")) == ["Every set passes 100%."]
}

// No question set changes a communication score, so with all the weight there, a gap is pure luck.
test "a gap that's pure luck isn't blamed on the questions" {
  tab = open_tab("/")
  tab.type("Communication weight", "100")
  tab.type("Passing bar", "64")
  expect tab.has_text(
    css("#sets hgroup"),
    "Sets are dealt at random, so a gap comes from the questions or from luck, which alone can open one of 20 points.",
  )
}

// In points, when the scheme goes by communication alone.
fn gap_by_luck(records: [Record], bar: Int) -> F64 {
  rates = QuestionSet.all
    .map(set => {
      took_it = records.filter(record => record.question_set == set)
      100.0 * F64(took_it.count(record => record.scores.communication >= bar)) / F64(took_it.size)
    })
    .sorted()
  rates[rates.size - 1] - rates[0]
}

test "the page allows luck as wide a gap as it opens at any bar, in each kind of history" {
  note = open_tab("/").texts(css("#sets hgroup p")).join("")
  allowed = note.cut_text("can open one of ").1?.cut(' ').0.to_float() else 0.0
  for number in 1..=5 {
    open = invent.history(number).open
    for bar in 0..=100 { expect gap_by_luck(open, bar) <= allowed }
  }
}
