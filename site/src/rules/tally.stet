// Sorts a scheme's decisions into six counts: passed or turned away, for each kind of outcome.
import ./record { Outcome, Record }
import ./scheme { Scheme }

pub table Decision    | label: Str {
  good_passed         | "Good, passed"
  good_turned_away    | "Good, turned away"
  weak_passed         | "Weak, passed"
  weak_turned_away    | "Weak, turned away"
  unknown_passed      | "Unknown, passed"
  unknown_turned_away | "Unknown, turned away"
}

pub table decision_for(outcome: Outcome, is_passed: Bool) -> Decision {
  :good    | true  => :good_passed
  :good    | false => :good_turned_away
  :weak    | true  => :weak_passed
  :weak    | false => :weak_turned_away
  :unknown | true  => :unknown_passed
  :unknown | false => :unknown_turned_away
}

pub fn decide(scheme: Scheme, record: Record) -> Decision {
  decision_for(record.outcome, scheme.passes(record))
}

pub data Tally {
  good_passed: Int = 0,
  good_turned_away: Int = 0,
  weak_passed: Int = 0,
  weak_turned_away: Int = 0,
  unknown_passed: Int = 0,
  unknown_turned_away: Int = 0,
}

pub fn Tally.of(self, decision: Decision) -> Int {
  match decision {
    :good_passed => @good_passed
    :good_turned_away => @good_turned_away
    :weak_passed => @weak_passed
    :weak_turned_away => @weak_turned_away
    :unknown_passed => @unknown_passed
    :unknown_turned_away => @unknown_turned_away
  }
}

pub fn Tally.right(self) -> Int { @good_passed + @weak_turned_away }
pub fn Tally.wrong(self) -> Int { @good_turned_away + @weak_passed }
pub fn Tally.good(self) -> Int { @good_passed + @good_turned_away }
pub fn Tally.weak(self) -> Int { @weak_passed + @weak_turned_away }
pub fn Tally.known(self) -> Int { @good() + @weak() }
pub fn Tally.unknown(self) -> Int { @unknown_passed + @unknown_turned_away }
pub fn Tally.passed(self) -> Int { @good_passed + @weak_passed + @unknown_passed }
pub fn Tally.total(self) -> Int { @known() + @unknown() }

pub fn count(records: [Record], scheme: Scheme) -> Tally {
  // Every record is in exactly one count.
  claim every decision: Decision {
    result.of(decision) == records.count(r => decide(scheme, r) == decision)
  }

  claim result.total() == records.size

  // Each count is what its name says.
  claim result.good_passed == records.count(r => r.outcome == :good and scheme.passes(r))
  claim result.good_turned_away == records.count(r => r.outcome == :good and not scheme.passes(r))
  claim result.weak_passed == records.count(r => r.outcome == :weak and scheme.passes(r))
  claim result.weak_turned_away == records.count(r => r.outcome == :weak and not scheme.passes(r))
  claim result.unknown_passed == records.count(r => r.outcome == :unknown and scheme.passes(r))
  claim result.unknown_turned_away
    == records.count(r => r.outcome == :unknown and not scheme.passes(r))
  claim result.passed() == records.count(r => scheme.passes(r))

  // Only a record with a known outcome is right or wrong.
  spec known = records.count(r => r.outcome != :unknown)
  claim result.known() == known and result.right() + result.wrong() == known
  claim result.right()
    == records.count(r => r.outcome == if scheme.passes(r) { Outcome.good } else { Outcome.weak })

  var tally = Tally {}
  for record in records {
    match decide(scheme, record) {
      :good_passed => tally.good_passed += 1
      :good_turned_away => tally.good_turned_away += 1
      :weak_passed => tally.weak_passed += 1
      :weak_turned_away => tally.weak_turned_away += 1
      :unknown_passed => tally.unknown_passed += 1
      :unknown_turned_away => tally.unknown_turned_away += 1
    }
  }

  tally
}

// However a candidate with no known outcome scored, adding them makes no decision right or wrong.
pub proof fn an_unknown_outcome_is_neither_right_nor_wrong(
  records: [Record],
  extra: Record,
  scheme: Scheme,
) {
  require extra.outcome == :unknown and records.size < Size.max_items()
  claim count(records + [extra], scheme).right() == count(records, scheme).right()
  claim count(records + [extra], scheme).wrong() == count(records, scheme).wrong()
}
