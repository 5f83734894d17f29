// A scheme is four weights and a passing bar. All of its arithmetic is in whole numbers, so no
// rounding ever decides who passes.
import json { Json }
import ./record { Part, Score, Scores }

pub type Percent = Int where 0 <= it <= 100

pub data Weights { coding: Percent, debugging: Percent, design: Percent, communication: Percent }
  where coding + debugging + design + communication == 100

pub Weights is Json

pub data Scheme { weights: Weights, bar: Score }
pub Scheme is Json

// The scheme that the service uses today, which every other is compared with.
pub const today = Scheme {
  weights: Weights { coding: 50, debugging: 10, design: 15, communication: 25 },
  bar: 58,
}

pub fn Weights.of(self, part: Part) -> Percent {
  match part {
    :coding => @coding
    :debugging => @debugging
    :design => @design
    :communication => @communication
  }
}

pub proof fn each_part_has_its_own_weight(weights: Weights) {
  claim weights.of(:coding) == weights.coding and weights.of(:debugging) == weights.debugging
  claim weights.of(:design) == weights.design
  claim weights.of(:communication) == weights.communication
}

// The weighted score, in hundredths of a point.
pub fn Weights.hundredths(self, scores: Scores) -> Int {
  claim result == Part.all.sum(part => @of(part) * scores.of(part))
  claim 0 <= result <= 10_000

  @coding * scores.coding
    + @debugging * scores.debugging
    + @design * scores.design
    + @communication * scores.communication
}

// A score that's exactly on the bar passes.
pub fn Scheme.passes(self, scores: Scores) -> Bool {
  // The points above the bar make up for those below it, when each counts by its part's weight.
  claim result == (Part.all.sum(part => @weights.of(part) * (scores.of(part) - @bar)) >= 0)

  @weights.hundredths(scores) >= @bar * 100
}

// The weighted score, rounded down to a whole point.
pub fn Weights.highest_bar_passed(self, scores: Scores) -> Score {
  claim every bar: Score {
    Scheme { weights: self, bar }.passes(scores) == (bar <= result)
  }

  @hundredths(scores) / 100
}

pub proof fn raising_the_bar_passes_nobody_new(
  weights: Weights,
  low: Score,
  high: Score,
  scores: Scores,
) {
  require low <= high
  claim if Scheme { weights, bar: high }.passes(scores) {
    Scheme { weights, bar: low }.passes(scores)
  }
}

// Nobody is turned away while someone who did no better in any part is passed.
pub proof fn doing_better_never_hurts(scheme: Scheme, worse: Scores, better: Scores) {
  require every part: Part { worse.of(part) <= better.of(part) }
  claim if scheme.passes(worse) { scheme.passes(better) }
}

// Nobody passes or fails because of a part that the scheme gives no weight.
pub proof fn a_part_with_no_weight_decides_nothing(scheme: Scheme, a: Scores, b: Scores) {
  require every part: Part { scheme.weights.of(part) == 0 or a.of(part) == b.of(part) }
  claim scheme.passes(a) == scheme.passes(b)
}

// Whatever the weights, reaching the bar in every part passes, and missing it in every part
// doesn't.
pub proof fn the_bar_is_on_the_scale_of_the_scores(scheme: Scheme, scores: Scores) {
  claim if (every part: Part { scores.of(part) >= scheme.bar }) { scheme.passes(scores) }
  claim if (every part: Part { scores.of(part) < scheme.bar }) { not scheme.passes(scores) }
}
