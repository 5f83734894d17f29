const uneven = Weights { coding: 40, debugging: 30, design: 20, communication: 10 }

test "each score is multiplied by its own weight" {
  scores = Scores { coding: 81, debugging: 62, design: 43, communication: 24 }
  expect uneven.hundredths(scores) == 3240 + 1860 + 860 + 240
  expect Part.all.map(part => uneven.of(part)) == [40, 30, 20, 10]
  expect Part.all.map(part => scores.of(part)) == [81, 62, 43, 24]
}

test "a score on the bar passes, and one a tenth of a point under it doesn't" {
  scheme = Scheme { weights: uneven, bar: 60 }
  expect scheme.passes(Scores { coding: 60, debugging: 60, design: 60, communication: 60 })
  expect not scheme.passes(Scores { coding: 60, debugging: 60, design: 60, communication: 59 })
}

test "saved weights that don't add up to 100 aren't read" {
  text = json.encode(uneven)
  expect json.try_decode<Weights>(text) == uneven
  expect json.try_decode<Weights>(text.replace("40", "41")) is none
}
