import ./samples { even, flat }

test "dots pile up only on others with the same score and outcome" {
  dots = stack([flat(50, :good), flat(50, :weak), flat(51, :good), flat(50, :good)], even)
  expect dots.map(dot => (dot.column, dot.level)) == [(50, 0), (50, 0), (51, 0), (50, 1)]
}
