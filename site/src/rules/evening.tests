import ./allowances { no_allowances }
import ./samples { flat }

// One candidate for each set, in order, with that mark in every part.
fn one_each(marks: [Int]) -> List<Record> {
  List.filled_by(marks.size, at => flat(marks[at], :unknown, question_set: QuestionSet.all[at]))
}

fn for_design(records: [Record]) -> List<Int> {
  QuestionSet.all.map(set => even_out(records).of(set, :design))
}

test "a mean is over every outcome of its own set, and a half goes up" {
  other = flat(0, :good, question_set: :log_parser)
  expect mean([flat(50, :good), other, flat(55, :unknown)], :chat_server, :design) == 53
  expect mean([flat(50, :good), flat(50, :weak), flat(51, :unknown)], :chat_server, :design) == 50
  expect mean([other], :chat_server, :design) is none
}

test "a gap of 6 from the middle is allowed for, one of 5 isn't, and none by more than 20" {
  expect for_design(one_each([56, 45, 50, 44, 55])) == [-6, 0, 0, 6, 0]
  expect for_design(one_each([0, 100, 50, 30, 71])) == [20, -20, 0, 20, -20]
  expect for_design(one_each([40, 60, 40, 60, 60])) == [20, 0, 20, 0, 0]
}

test "the gap is between the means as they're shown" {
  // The first set's 55.5 shows as 56.
  expect for_design(one_each([55, 50, 50, 50, 50]) + [flat(56, :good)]) == [-6, 0, 0, 0, 0]
}

test "if a set has no records, nobody gets an allowance" {
  expect even_out(one_each([10, 50, 90, 50])) == no_allowances
  expect even_out([]) == no_allowances
}

test "the gaps go from the widest, and of two as wide the hard one is first" {
  for_coding = gaps(one_each([58, 42, 50, 55, 20])).filter(gap => gap.part == :coding)
  expect for_coding.map(gap => (gap.set, gap.hardness))
    == [(QuestionSet.seat_booking, 30), (QuestionSet.log_parser, 8), (QuestionSet.chat_server, -8)]
}
