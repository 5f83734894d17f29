import ./allowances { no_allowances }
import ./samples { even, flat }

test "dots pile up only on others with the same score and outcome" {
  dots =
    stack([flat(50, :good), flat(50, :weak), flat(51, :good), flat(50, :good)], even, no_allowances)
  expect dots.map(dot => (dot.column, dot.level)) == [(50, 0), (50, 0), (51, 0), (50, 1)]
}

test "an allowance moves the dots of its own set" {
  allowances = no_allowances.replacing(:log_parser, :design, 8)
  records = [flat(52, :good), flat(50, :good, question_set: :log_parser), flat(50, :good)]
  dots = stack(records, even, allowances)
  expect dots.map(dot => (dot.column, dot.level)) == [(52, 0), (52, 1), (50, 0)]
}
