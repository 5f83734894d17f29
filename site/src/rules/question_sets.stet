// Splits a tally by the question set that each candidate was given.
import ./record { QuestionSet, Record }
import ./scheme { Scheme }
import ./tally { Tally }

pub fn count(records: [Record], scheme: Scheme, set: QuestionSet) -> Tally {
  claim result.total() == records.count(r => r.question_set == set)
  claim result.passed() == records.count(r => r.question_set == set and scheme.passes(r.scores))

  tally.count(records.filter(record => record.question_set == set), scheme)
}
