// A scheme is four weights, a passing bar and its allowances. All of its arithmetic is in whole
// numbers, so no rounding ever decides who passes.
import json { Json }
import ./allowances { Allowance, Allowances, no_allowances }
import ./record { Part, QuestionSet, Record, Score, Scores }

pub type Percent = Int where 0 <= it <= 100

pub data Weights { coding: Percent, debugging: Percent, design: Percent, communication: Percent }
  where coding + debugging + design + communication == 100

pub Weights is Json

// The default is for schemes that were saved before there were allowances.
pub data Scheme { weights: Weights, bar: Score, allowances: Allowances = no_allowances }
pub Scheme is Json

// The scheme that the service uses today, which every other is compared with.
pub const today = Scheme {
  weights: Weights { coding: 50, debugging: 10, design: 15, communication: 25 },
  bar: 58,
  allowances: no_allowances,
}

claim today.allowances == no_allowances

pub fn Weights.of(self, part: Part) -> Percent {
  match part {
    :coding => @coding
    :debugging => @debugging
    :design => @design
    :communication => @communication
  }
}

pub proof fn each_part_has_its_own_weight(weights: Weights) {
  claim weights.of(:coding) == weights.coding and weights.of(:debugging) == weights.debugging
  claim weights.of(:design) == weights.design
  claim weights.of(:communication) == weights.communication
}

// The weighted score, in hundredths of a point.
pub fn Weights.hundredths(self, scores: Scores) -> Int {
  claim result == Part.all.sum(part => @of(part) * scores.of(part))
  claim 0 <= result <= 10_000

  @coding * scores.coding
    + @debugging * scores.debugging
    + @design * scores.design
    + @communication * scores.communication
}

// A score that's exactly on the bar passes.
pub fn Scheme.passes(self, record: Record) -> Bool {
  // The points above the bar make up for those below it, when each counts by its part's weight.
  spec scores = @allowances.added_to(record)
  claim result == (Part.all.sum(part => @weights.of(part) * (scores.of(part) - @bar)) >= 0)

  @weights.hundredths(@allowances.added_to(record)) >= @bar * 100
}

// The weighted score, rounded down to a whole point.
pub fn Weights.highest_bar_passed(self, record: Record, allowances: Allowances) -> Score {
  claim every bar: Score {
    Scheme { weights: self, bar, allowances }.passes(record) == (bar <= result)
  }

  @hundredths(allowances.added_to(record)) / 100
}

pub proof fn raising_the_bar_passes_nobody_new(scheme: Scheme, higher: Score, record: Record) {
  require scheme.bar <= higher
  claim if Scheme { ..scheme, bar: higher }.passes(record) { scheme.passes(record) }
}

// Nobody is turned away while someone who took the same set, and did no better in any part, is
// passed. With no allowances, that goes for any two sets.
pub proof fn doing_better_never_hurts(scheme: Scheme, worse: Record, better: Record) {
  require are_treated_alike(scheme, worse, better)
  require every part: Part { worse.scores.of(part) <= better.scores.of(part) }
  claim if scheme.passes(worse) { scheme.passes(better) }
}

spec fn are_treated_alike(scheme: Scheme, a: Record, b: Record) -> Bool {
  a.question_set == b.question_set or scheme.allowances == no_allowances
}

// Nobody passes or fails because of a part that the scheme gives no weight, or its allowances.
pub proof fn a_part_with_no_weight_decides_nothing(scheme: Scheme, a: Record, b: Record) {
  require every part: Part {
    scheme.weights.of(part) == 0
      or (a.scores.of(part) == b.scores.of(part)
        and scheme.allowances.of(a.question_set, part)
          == scheme.allowances.of(b.question_set, part))
  }

  claim scheme.passes(a) == scheme.passes(b)
}

// Whatever the weights, reaching the bar in every part passes, and missing it in every part
// doesn't.
pub proof fn the_bar_is_on_the_scale_of_the_scores(scheme: Scheme, record: Record) {
  spec scores = scheme.allowances.added_to(record)
  claim if (every part: Part { scores.of(part) >= scheme.bar }) { scheme.passes(record) }
  claim if (every part: Part { scores.of(part) < scheme.bar }) { not scheme.passes(record) }
}

pub proof fn an_allowance_changes_nothing_for_another_set(
  scheme: Scheme,
  set: QuestionSet,
  part: Part,
  points: Allowance,
  record: Record,
) {
  require record.question_set != set

  spec allowances = scheme.allowances.replacing(set, part, points)
  claim allowances.added_to(record) == scheme.allowances.added_to(record)
  claim Scheme { ..scheme, allowances }.passes(record) == scheme.passes(record)
}

pub proof fn raising_allowances_fails_nobody(scheme: Scheme, raised: Allowances, record: Record) {
  require every set: QuestionSet, part: Part {
    scheme.allowances.of(set, part) <= raised.of(set, part)
  }

  claim if scheme.passes(record) { Scheme { ..scheme, allowances: raised }.passes(record) }
}

pub proof fn with_no_allowances_the_marks_alone_decide(scheme: Scheme, record: Record) {
  require every set: QuestionSet, part: Part { scheme.allowances.of(set, part) == 0 }
  claim scheme.allowances.added_to(record) == record.scores
  claim scheme.passes(record) == (scheme.weights.hundredths(record.scores) >= scheme.bar * 100)
}
