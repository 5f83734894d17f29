// The pass rate of each question set.
import fields
import extra/data_table
import ../archive
import ../desk
import ../presses/press
import ../rules/evening
import ../rules/mistakes
import ../rules/question_sets
import ../rules/record { Part, QuestionSet, Record }
import ../rules/scheme { Scheme, today }
import ./words

data Row {
  name: Text,
  taken: Int,
  passed: Int,
  passed_today: Int,
  rate: F64,
  rate_today: F64,
  good_turned_away: Int,
  weak_passed: Int,
}

Row is fields.Fields

fn row_for(set: QuestionSet, records: [Record], draft: Scheme) -> Row {
  spec took_it = records.filter(record => record.question_set == set)
  claim result.name == set.label and result.taken == took_it.size
  claim result.passed == took_it.count(r => draft.passes(r))
  claim result.passed_today == took_it.count(r => today.passes(r))
  claim result.good_turned_away == mistakes.made_by(draft, took_it).good_turned_away
  claim result.weak_passed == mistakes.made_by(draft, took_it).weak_passed

  counts = question_sets.count(records, draft, set)
  passed_today = question_sets.count(records, today, set).passed()
  Row {
    name: set.label,
    taken: counts.total(),
    passed: counts.passed(),
    passed_today,
    rate: words.share(counts.passed(), counts.total()),
    rate_today: words.share(passed_today, counts.total()),
    good_turned_away: counts.good_turned_away,
    weak_passed: counts.weak_passed,
  }
}

fn Row.percent(self) -> Text { words.percent(@passed, @taken) }

pub view SetTable() {
  live rows = QuestionSet.all.map(set => row_for(set, archive.history.open, desk.draft))
  live columns = [
    data_table.column("name", "Question set"),
    data_table.column("rate", "Pass rate", cell_class: "pass-rate"),
    data_table.column("rate_today", "Today"),
    data_table.column("good_turned_away", "Good turned away", cell_class: "good_turned_away"),
    data_table.column("weak_passed", "Weak passed", cell_class: "weak_passed"),
  ]
  live table = data_table.table(@rows, row => row.name, @columns)
  live note = hard_and_easy(archive.history.open)

  <section id="sets" class="panel" data-press={press.Effect.only_shows}>
    <hgroup>
      <h2>"Pass rates by question set"</h2>
      <p>{widest_gap(@rows)}</p>
      <p>{@note}</p>
    </hgroup>
    <data_table.Table table={@table} label="Question sets">
      view cell(row, field) {
        match field {
          "rate" => <PassRate row={row}/>
          "rate_today" => "{words.percent(row.passed_today, row.taken)}"
          else => "{@table.cell_text(row, field)}"
        }
      }
    </data_table.Table>
  </section>
}

view PassRate(row: Row) {
  <span class="gauge">
    <span class="meter" aria-hidden="true">
      <i style.width="{row.rate}%"/>
      <i class="notch" style.left="{row.rate_today}%"/>
    </span>
    <b>{row.percent()}</b>
    " "
    <small>"{row.passed} of {row.taken}"</small>
  </span>
}

fn widest_gap(rows: [Row]) -> Text {
  easiest = rows.max_by(row => row.rate) else return ""
  hardest = rows.min_by(row => row.rate) else return ""
  if easiest.percent() == hardest.percent() { return "Every set passes {easiest.percent()}." }
  "{easiest.name} passes {easiest.percent()} and {hardest.name} only {hardest.percent()}."
}

// All that evening out would allow for, with the widest gap first.
fn hard_and_easy(records: [Record]) -> Text {
  named = QuestionSet.all
    .flat_map(
      set => Part.all.map(part => (evening.hardness(records, set, part), words.cell(set, part)))
    )
    .filter(((points, _)) => points != 0)
    .sorted_by(((points, _)) => (-points.abs(), -points))
    .map(
      ((
        points,
        cell,
      )) => "{cell} is {if points > 0 { "hard" } else { "easy" }} by {points.abs()} points"
    )

  if named.is_empty() {
    return "No set has a part that's hard or easy enough to allow for."
  }

  "{named.join(". ")}."
}
