test "an entry is a whole number in range, or a blank" {
  for (entry, points) in [("7", 7), ("+20", 20), ("-20", -20), ("−9", -9), (" 05 ", 5), ("-0", 0)] {
    expect read(entry) == points
  }

  for entry in ["", "  ", "\u{a0}"] { expect read(entry) == 0 }
  for entry in ["21", "-21", "2.5", "2,5", "x", "5x", "1e1", "1 0", "-", "--5", "9".repeat(30)] {
    expect read(entry) fails Refused {}
  }
}

test "each cell has an allowance of its own, and only those that aren't 0 are in use" {
  set = QuestionSet.all[each(0..QuestionSet.all.size)]
  part = Part.all[each(0..Part.all.size)]
  one = no_allowances.replacing(set, part, -3)
  expect one.in_use() == [InUse { set, part, points: -3 }]
  expect one.replacing(set, part, 0) == no_allowances
}
