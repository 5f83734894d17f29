// Splits a tally by the question set that each candidate was given.
import ./record { QuestionSet, Record }
import ./scheme { Scheme }
import ./tally { Tally }

pub fn count(records: [Record], scheme: Scheme, set: QuestionSet) -> Tally {
  claim result.total() == records.count(r => r.question_set == set)
  claim result.passed() == records.count(r => r.question_set == set and scheme.passes(r))
  claim result.good_turned_away
    == records.count(r => r.question_set == set and r.outcome == :good and not scheme.passes(r))
  claim result.weak_passed
    == records.count(r => r.question_set == set and r.outcome == :weak and scheme.passes(r))

  tally.count(records.filter(record => record.question_set == set), scheme)
}

// No mistake is left out of the table of sets, or blamed on two of them.
pub proof fn the_sets_share_out_the_mistakes(records: [Record], scheme: Scheme) {
  claim QuestionSet.all.sum(set => count(records, scheme, set).good_turned_away)
    == tally.count(records, scheme).good_turned_away
  claim QuestionSet.all.sum(set => count(records, scheme, set).weak_passed)
    == tally.count(records, scheme).weak_passed

  if not records.is_empty() {
    the_sets_share_out_the_mistakes(records[..records.size - 1], scheme)
  }
}
