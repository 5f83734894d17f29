// The pass rate of each question set.
import fields
import extra/data_table
import ../archive
import ../desk
import ../presses/press
import ../rules/evening { Gap }
import ../rules/question_sets { Figures }
import ./words

// The rates are unrounded, for sorting and for the length of a bar.
data Row { name: Text, figures: Figures, rate: F64, rate_today: F64 }
Row is fields.Fields

fn row_for(figures: Figures) -> Row {
  claim result.figures == figures and result.name == figures.set.label

  Row {
    name: figures.set.label,
    figures,
    rate: words.share(figures.passed, figures.taken),
    rate_today: words.share(figures.passed_today, figures.taken),
  }
}

fn Row.percent(self) -> Text { words.percent(@figures.passed, @figures.taken) }

pub view SetTable() {
  live rows = question_sets.figures(archive.history.open, desk.draft).map(row_for)
  live columns = [
    data_table.column("name", "Question set"),
    data_table.column("rate", "Pass rate", cell_class: "pass-rate"),
    data_table.column("rate_today", "Today"),
    data_table.column(
      "figures.good_turned_away",
      "Good turned away",
      cell_class: "good_turned_away",
    ),
    data_table.column("figures.weak_passed", "Weak passed", cell_class: "weak_passed"),
  ]
  live table = data_table.table(@rows, row => row.name, @columns)
  live note = hard_and_easy(evening.gaps(archive.history.open))

  <section id="sets" class="panel" data-press={press.Effect.only_shows}>
    <hgroup>
      <h2>"Pass rates by question set"</h2>
      <p>{highest_and_lowest(@rows)}</p>
      <p>{@note}</p>
    </hgroup>
    <data_table.Table table={@table} label="Question sets">
      view cell(row, field) {
        match field {
          "rate" => <PassRate row={row}/>
          "rate_today" => "{words.percent(row.figures.passed_today, row.figures.taken)}"
          else => "{@table.cell_text(row, field)}"
        }
      }
    </data_table.Table>
  </section>
}

view PassRate(row: Row) {
  <span class="gauge">
    <span class="meter" aria-hidden="true">
      <i style.width="{row.rate}%"/>
      <i class="notch" style.left="{row.rate_today}%"/>
    </span>
    <b>{row.percent()}</b>
    " "
    <small>"{row.figures.passed} of {row.figures.taken}"</small>
  </span>
}

fn highest_and_lowest(rows: [Row]) -> Text {
  easiest = rows.max_by(row => row.rate) else return ""
  hardest = rows.min_by(row => row.rate) else return ""
  if easiest.percent() == hardest.percent() { return "Every set passes {easiest.percent()}." }
  "{easiest.name} passes {easiest.percent()} and {hardest.name} only {hardest.percent()}."
}

fn hard_and_easy(gaps: [Gap]) -> Text {
  if gaps.is_empty() {
    return "No set has a part that's hard or easy enough to allow for."
  }

  gaps.map(describe).join(" ")
}

fn describe(gap: Gap) -> Text {
  kind = if gap.hardness > 0 { "hard" } else { "easy" }
  "{words.cell(gap.set, gap.part)} is {kind} by {gap.hardness.abs()} points."
}
