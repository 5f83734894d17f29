import ./samples { flat }

const uneven = Weights { coding: 40, debugging: 30, design: 20, communication: 10 }

test "each score is multiplied by its own weight" {
  scores = Scores { coding: 81, debugging: 62, design: 43, communication: 24 }
  expect uneven.hundredths(scores) == 3240 + 1860 + 860 + 240
  expect Part.all.map(part => uneven.of(part)) == [40, 30, 20, 10]
  expect Part.all.map(part => scores.of(part)) == [81, 62, 43, 24]
}

test "a score on the bar passes, and one a tenth of a point under it doesn't" {
  scheme = Scheme { weights: uneven, bar: 60 }
  on_it = flat(60, :good)
  expect scheme.passes(on_it)
  expect not scheme.passes(Record { ..on_it, scores: Scores { ..on_it.scores, communication: 59 } })
}

test "saved weights that don't add up to 100 aren't read" {
  text = json.encode(uneven)
  expect json.try_decode<Weights>(text) == uneven
  expect json.try_decode<Weights>(text.replace("40", "41")) is none
}

test "an allowance counts by its part's weight, for its own set, and stops at 0 and 100" {
  allowances =
    no_allowances.replacing(:log_parser, :coding, 20).replacing(:log_parser, :design, -20)
  totals = [50, 90, 10].map(mark => {
    uneven.hundredths(allowances.added_to(flat(mark, :good, question_set: :log_parser)))
  })

  expect totals == [5000 + 800 - 400, 9000 + 400 - 400, 1000 + 800 - 200]

  scheme = Scheme { weights: uneven, bar: 54, allowances }
  expect QuestionSet.all.filter(set => scheme.passes(flat(50, :good, question_set: set)))
    == [:log_parser]
}

test "a scheme that was saved with no allowances has none, and one out of range isn't read" {
  before = `{"weights":{"coding":40,"debugging":30,"design":20,"communication":10},"bar":55}`
  expect json.try_decode<Scheme>(before)
    == Scheme { weights: uneven, bar: 55, allowances: no_allowances }

  scheme = Scheme { ..today, allowances: no_allowances.replacing(:ride_matcher, :design, -20) }
  expect json.try_decode<Scheme>(json.encode(scheme)) == scheme
  expect json.try_decode<Scheme>(json.encode(scheme).replace("-20", "-21")) is none
}
