// Puts numbers into words in the same way all over the page.
import ../rules/allowances { Allowances, no_allowances }
import ../rules/priority { Priority }
import ../rules/record { Part, QuestionSet, Record }
import ../rules/scheme { Scheme }

// Rounds to the nearest whole percent. There's no rate for a group with nobody in it.
pub fn percent(part: Int, whole: Int) -> Text {
  if whole == 0 { "–" } else { "{(200 * part + whole) / (2 * whole)}%" }
}

// The same rate, unrounded, for the length of a bar.
pub fn share(part: Int, whole: Int) -> F64 {
  if whole == 0 { 0.0 } else { 100.0 * F64(part) / F64(whole) }
}

pub fn compared_with_today(count: Int, count_today: Int) -> Text {
  if count == count_today { return "the same as today" }
  "{(count - count_today).abs()} {if count < count_today { "fewer" } else { "more" }} than today"
}

pub fn describe(scheme: Scheme) -> Text {
  weights = Part.all.map(part => "{part.label} {scheme.weights.of(part)}%")
  "{weights.join(" · ")} · Bar {scheme.bar}"
}

pub fn cell(set: QuestionSet, part: Part) -> Text { "{set.label}'s {part.name}" }

pub fn signed(points: Int) -> Text {
  if points > 0 { "+{points}" } else { "{points}" }
}

// It's none if they're all 0.
pub fn list_allowances(given: Allowances) -> Text? {
  if given == no_allowances { return none }
  listed = given.in_use().map(one => "{cell(one.set, one.part)} {signed(one.points)}")
  "Allowances: {listed.join(" · ")}"
}

pub fn allowances_in_use(count: Int) -> Text {
  "{if count == 0 { "No allowances" } else { count.with_noun("allowance", "allowances") }} in use"
}

pub fn places(count: Int) -> Text { count.with_noun("place", "places") }

// A verdict goes by the priority that its scheme was saved with, which may not be the one chosen
// now.
pub fn judged_by(priority: Priority) -> Text { "Judged as saved: {priority.label}" }

pub fn introduce(record: Record) -> Text {
  scores = Part.all.map(part => "{part.label} {record.scores.of(part)}")
  "{record.name}, {record.question_set.label}:\n{scores.join(", ")}"
}

pub fn lead(points: Int) -> Text {
  if points == 0 { return "Good and weak candidates are level." }
  verb = if points > 0 { "lead" } else { "trail" }
  "Good candidates {verb} weak ones by {points.abs().with_noun("point", "points")}."
}

expect [percent(1, 3), percent(2, 3), percent(1, 8), percent(0, 0)] == ["33%", "67%", "13%", "–"]
expect compared_with_today(5, 8) == "3 fewer than today"
expect compared_with_today(9, 8) == "1 more than today"
expect [places(1), places(1000)] == ["1 place", "1,000 places"]
expect lead(-1) == "Good candidates trail weak ones by 1 point."
