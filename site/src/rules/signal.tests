import ./samples { flat }

test "the lead compares the means of the known outcomes alone" {
  records = [flat(70, :good), flat(61, :good), flat(61, :good), flat(50, :weak), flat(0, :unknown)]
  expect lead_of_good(records, :design) == 14
  expect lead_of_good([flat(70, :good), flat(0, :unknown)], :design) is none
}

test "candidates with no known outcome don't move a hint" (records: List<Record>, part: Part) {
  known = records.filter(record => record.outcome != :unknown)
  expect lead_of_good(records, part) == lead_of_good(known, part)
}
