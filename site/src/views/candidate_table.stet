// The open records one by one, with what the draft scheme decides for each.
import fields
import extra/data_table { DataTable, FilterOption, Query }
import ../archive
import ../desk
import ../presses/press
import ../rules/record { Part, QuestionSet, Record, Scores }
import ../rules/scheme { Scheme, today }
import ../rules/tally { Decision }
import ./words

type Points = Decimal(2)

table Change        | label: Str {
  newly_passed      | "Newly passed"
  newly_turned_away | "Newly turned away"
  unchanged         | "Unchanged"
}

table change_for(passed_today: Bool, passes_now: Bool) -> Change {
  false | true  => :newly_passed
  true  | false => :newly_turned_away
  _     | _     => :unchanged
}

data Row {
  id: Int,
  name: Text,
  question_set: QuestionSet,
  scores: Scores,
  weighted: Points,
  decision: Decision,
  change: Change,
}

Row is fields.Fields

fn row_for(record: Record, draft: Scheme) -> Row {
  Row {
    id: record.id,
    name: record.name,
    question_set: record.question_set,
    scores: record.scores,
    weighted: Points.units(draft.weights.hundredths(draft.allowances.added_to(record))),
    decision: tally.decide(draft, record),
    change: change_for(today.passes(record), draft.passes(record)),
  }
}

fn columns() -> List<data_table.Column> {
  sets = QuestionSet.all.map(set => FilterOption { value: set.name, label: set.label })
  decisions = Decision.all.map(one => FilterOption { value: one.name, label: one.label })
  changes = Change.all.map(change => FilterOption { value: change.name, label: change.label })

  var all: List<data_table.Column> = [
    data_table.column("name", "Candidate"),
    data_table.column("decision", "Decision", options: decisions),
    data_table.column("change", "Against today", options: changes),
    data_table.column("weighted", "Weighted", searchable: false),
  ]
  for part in Part.all {
    all.push(data_table.column("scores.{part.name}", part.label, searchable: false))
  }

  all.push(data_table.column("question_set", "Question set", options: sets))
  all
}

pub view CandidateTable() {
  var query = Query { page_size: 10 }
  live rows = archive.history.open.map(record => row_for(record, desk.draft))
  live table =
    data_table.table(@rows, row => "{row.id}", columns(), @query, on.query: @query = value)

  <section id="candidates" class="panel" data-press={press.Effect.only_shows}>
    <hgroup>
      <h2>"The people behind the dots"</h2>
      <p>
        "These are the open records. Filter them to see whom your scheme gets wrong, or treats differently."
      </p>
    </hgroup>
    <DataTable table={@table} label="Candidates" cards={false} class="pin-first">
      view cell(row, field) {
        match field {
          "decision" => <span class="decision {row.decision.name}">{row.decision.label}</span>
          "change" => <span class.muted={row.change == :unchanged}>{row.change.label}</span>
          "weighted" => <b>"{row.weighted}"</b>
          else => if Part.all.first_where(one => field == "scores.{one.name}") is some(part) {
            <Mark row={row} part={part}/>
          } else {
            "{@table.cell_text(row, field)}"
          }
        }
      }
    </DataTable>
  </section>
}

view Mark(row: Row, part: Part) {
  points = desk.allowances.of(row.question_set, part)

  "{row.scores.of(part)}"
  if points != 0 { " " <small class="added">{words.signed(points)}</small> }
}
