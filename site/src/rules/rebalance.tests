import ./samples { weights_cut_at }

const start = Weights { coding: 40, debugging: 30, design: 20, communication: 10 }

fn listed(weights: Weights) -> List<Int> { Part.all.map(part => weights.of(part)) }

test "the other weights keep their proportions" {
  expect listed(move(start, :coding, 70, [])) == [70, 15, 10, 5]
  expect listed(move(start, :coding, 10, [])) == [10, 45, 30, 15]
}

test "a held weight stays, and limits how far another can go" {
  expect listed(move(start, :coding, 10, [:debugging])) == [10, 30, 40, 20]
  expect listed(move(start, :coding, 100, [:debugging])) == [70, 30, 0, 0]
  expect move(start, :coding, 10, [:debugging, :design, :communication]) == start
}

test "weights that are all zero share evenly" {
  expect listed(move(move(start, :design, 100, []), :design, 69, [])) == [10, 10, 69, 11]
}

test "no other weight moves the same way as the one that's moved" (
  cuts: (Percent, Percent, Percent),
  part: Part,
  wanted: Percent,
  held: List<Part>,
) {
  before = weights_cut_at(cuts)
  after = move(before, part, wanted, held)
  for other in Part.all {
    if other == part { continue }
    if wanted >= before.of(part) { expect after.of(other) <= before.of(other) }
    if wanted <= before.of(part) { expect after.of(other) >= before.of(other) }
  }
}
