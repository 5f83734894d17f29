// Makes up a history. The same number always gives the same one, so only the number is saved.
import random { Rng }
import ./history { History }
import ./record { Outcome, Part, QuestionSet, Record, Score, Scores }
import ./scheme { Weights, today }

const open_count = 600
const sealed_count = 400

// What clients' final rounds really reward, which is what the weights are trying to find. Histories
// take these in turn. In history 3, today's scheme is already about right.
const what_clients_reward: List<Weights> = [
  Weights { coding: 30, debugging: 10, design: 60, communication: 0 },
  Weights { coding: 10, debugging: 50, design: 35, communication: 5 },
  Weights { coding: 5, debugging: 10, design: 45, communication: 40 },
  Weights { coding: 50, debugging: 10, design: 15, communication: 25 },
  Weights { coding: 15, debugging: 45, design: 0, communication: 40 },
]

// How many points a question set adds to a part, whoever takes it.
table ease(question_set: QuestionSet, part: Part) -> F64 {
  :log_parser   | :debugging => -14.0
  :chat_server  | :design    => 9.0
  :rate_limiter | :coding    => 10.0
  :ride_matcher | :coding    => -8.0
  _             | _          => 0.0
}

const first_names: List<Text> = [
  "Ada", "Amir", "Bea", "Chen", "Dara", "Eli", "Farah", "Gus", "Hana", "Ines", "Jun", "Kofi",
  "Lena", "Mateo", "Nia", "Omar", "Priya", "Quinn", "Rosa", "Sami", "Tomas", "Uma", "Vik", "Wen",
  "Ximena", "Yusuf", "Zoe", "Anders", "Bilal", "Carmen", "Dmitri", "Esi",
]

const last_names: List<Text> = [
  "Abara", "Berg", "Costa", "Diaz", "Endo", "Fofana", "Gill", "Haddad", "Ito", "Jain", "Kim",
  "Lund", "Mensah", "Novak", "Okafor", "Park", "Rao", "Silva", "Tran", "Ueda", "Vega", "Weiss",
  "Xu", "Yilmaz", "Zhou", "Adler", "Bose", "Cruz", "Duval", "Eze", "Ferrari", "Gomez",
]

pub fn history(number: Int) -> History {
  var rng = random.new(number)
  var names = first_names.flat_map(first => last_names.map(last => "{first} {last}"))
  rng.shuffle(edit names)
  rewarded = rewarded_in(number)

  var open = List<Record>(), sealed = List<Record>()
  for index in 0..open_count + sealed_count {
    record = interview(edit rng, index + 1, names[index], rewarded)
    if index < open_count { open.push(record) } else { sealed.push(record) }
  }

  History(open, sealed)
}

fn rewarded_in(number: Int) -> Weights {
  what_clients_reward[number.floor_mod(what_clients_reward.size)]
}

fn interview(edit rng: Rng, id: Int, name: Str, rewarded: Weights) -> Record {
  question_set = QuestionSet.all[rng.below(QuestionSet.all.size)]

  // Skills are in standard deviations, and someone who's strong in one tends to be in the others.
  talent = rng.normal()
  skills = Part.all.map(_ => 0.45 * talent + 0.89 * rng.normal())
  marks = Part.all.map(part => mark(edit rng, skills[Int(part)], ease(question_set, part)))
  scores = Scores {
    coding: marks[0],
    debugging: marks[1],
    design: marks[2],
    communication: marks[3],
  }

  var strength = 0.3 * rng.normal()
  for part in Part.all {
    strength += skills[Int(part)] * F64(rewarded.of(part)) / 100.0
  }

  // The service mostly hears about those it passed. The rest reach a client some other way.
  record = Record { id, name, question_set, scores, outcome: :unknown }
  is_heard_of = rng.chance(if today.passes(record) { 0.75 } else { 0.55 })
  outcome: Outcome = if not is_heard_of { :unknown } else if strength > 0.0 { :good } else { :weak }
  Record { ..record, outcome }
}

// An interviewer sees a skill only roughly.
fn mark(edit rng: Rng, skill: F64, ease: F64) -> Score {
  (55.0 + 16.0 * skill + 5.0 * rng.normal() + ease).round().to_int_clamped(0, 100)
}
