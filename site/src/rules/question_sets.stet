// Splits a tally by the question set that each candidate was given.
import ./mistakes
import ./record { QuestionSet, Record }
import ./scheme { Scheme, today }
import ./tally { Tally }

pub fn count(records: [Record], scheme: Scheme, set: QuestionSet) -> Tally {
  claim result.total() == records.count(r => r.question_set == set)
  claim result.passed() == records.count(r => r.question_set == set and scheme.passes(r))
  claim result.good_turned_away
    == records.count(r => r.question_set == set and r.outcome == :good and not scheme.passes(r))
  claim result.weak_passed
    == records.count(r => r.question_set == set and r.outcome == :weak and scheme.passes(r))

  tally.count(records.filter(record => record.question_set == set), scheme)
}

// How those who took one set fare under a scheme, and how many of them pass today.
pub data Figures {
  set: QuestionSet,
  taken: Size,
  passed: Size,
  passed_today: Size,
  good_turned_away: Size,
  weak_passed: Size,
}

// The result has an item for each set, in order.
pub fn figures(records: [Record], scheme: Scheme) -> List<Figures> {
  claim result.size == QuestionSet.all.size
  claim every index, set in QuestionSet.all {
    result[index].set == set
      and result[index].taken == records.count(r => r.question_set == set)
      and result[index].passed == records.count(r => r.question_set == set and scheme.passes(r))
      and result[index].passed_today
        == records.count(r => r.question_set == set and today.passes(r))
  }

  claim every index, set in QuestionSet.all {
    made = mistakes.made_by(scheme, records.filter(r => r.question_set == set))
    result[index].good_turned_away == made.good_turned_away
      and result[index].weak_passed == made.weak_passed
  }

  QuestionSet.all.map(set => {
    counts = count(records, scheme, set)
    Figures {
      set,
      taken: counts.total(),
      passed: counts.passed(),
      passed_today: count(records, today, set).passed(),
      good_turned_away: counts.good_turned_away,
      weak_passed: counts.weak_passed,
    }
  })
}

// No mistake is left out of the table of sets, or blamed on two of them.
pub proof fn the_sets_share_out_the_mistakes(records: [Record], scheme: Scheme) {
  claim QuestionSet.all.sum(set => count(records, scheme, set).good_turned_away)
    == tally.count(records, scheme).good_turned_away
  claim QuestionSet.all.sum(set => count(records, scheme, set).weak_passed)
    == tally.count(records, scheme).weak_passed

  if not records.is_empty() {
    the_sets_share_out_the_mistakes(records[..records.size - 1], scheme)
  }
}
