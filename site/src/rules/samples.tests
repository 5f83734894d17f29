// Small records for the tests of the rules, with answers that can be worked out by hand.
import ./record { Outcome, QuestionSet, Record, Score, Scores }
import ./scheme { Percent, Weights }

pub const even = Weights { coding: 25, debugging: 25, design: 25, communication: 25 }

// A candidate with the same score in every part, whose weighted score is that under any weights.
pub fn flat(score: Score, outcome: Outcome, question_set: QuestionSet = :chat_server) -> Record {
  scores = Scores { coding: score, debugging: score, design: score, communication: score }
  Record { id: 0, name: "Sam", question_set, scores, outcome }
}

// Makes weights out of any three generated numbers, by cutting 100 at those places.
pub fn weights_cut_at(cuts: (Percent, Percent, Percent)) -> Weights {
  at = [cuts.0, cuts.1, cuts.2].sorted()
  Weights {
    coding: at[0],
    debugging: at[1] - at[0],
    design: at[2] - at[1],
    communication: 100 - at[2],
  }
}
