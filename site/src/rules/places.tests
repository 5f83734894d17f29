import ./samples { even, flat }

const at_fifty = Scheme { weights: even, bar: 50 }

test "everyone who passes takes a place, whatever their outcome" {
  records = [flat(50, :good), flat(60, :weak), flat(70, :unknown), flat(49, :good)]
  expect filled(at_fifty, records) == 750
}

test "the places filled are rounded to the nearest, with halves up" {
  for (passed, total, expected) in [
    (1, 600, 2), (2, 600, 3), (1, 16, 63), (7, 7, 1000), (0, 0, 0),
  ] {
    records = List.filled_by(total, index => flat(if index < passed { 50 } else { 49 }, :good))
    expect filled(at_fifty, records) == expected
  }
}

test "an entry is a whole number in range, or a blank" {
  for (entry, limit) in [("1", 1), ("1000", 1000), ("+400", 400), (" 050 ", 50)] {
    expect read(entry) == limit
  }

  for entry in ["", "  ", "\u{a0}"] { expect read(entry) is none }
  for entry in ["0", "1001", "-5", "−5", "2.5", "5.0", "1,000", "x", "1e2", "+", "9".repeat(30)] {
    expect read(entry) fails Refused {}
  }
}
