// The draft's allowances, with a row for each question set and a column for each part.
import fields
import extra/data_table
import ../archive
import ../desk
import ../rules/allowances { max_allowance }
import ../rules/evening
import ../rules/record { Part, QuestionSet }
import ./entry_field { EntryField }
import ./words

data Row { set: QuestionSet }
Row is fields.Fields

fn columns() -> List<data_table.Column> {
  [data_table.column("set", "Question set", sortable: false, cell_class: "wrap")]
    + Part.all.map(part => data_table.column(part.name, part.label, has_data: false))
}

pub view AllowanceGrid() {
  live rows = QuestionSet.all.map(set => Row { set })
  live table = data_table.table(@rows, row => row.set.name, columns())

  <section id="allowances" class="panel">
    <hgroup>
      <h2>"Allowances by question set"</h2>
      <p>
        "An allowance is whole points, from {-max_allowance} to {max_allowance}. It's added to that "
        "part's mark for everyone who took the set, and the sum is kept within 0 to 100. The means "
        "are of the open records, before allowances."
      </p>
    </hgroup>
    <data_table.Table table={@table} label="Allowances" cards={false}>
      view cell(row, field) {
        match Part.from_name(field) {
          some(part) => <Cell set={row.set} part={part}/>
          none => "{row.set.label}"
        }
      }
    </data_table.Table>
    <div class="row">
      <button on.click={desk.even_out()}>"Even out the sets"</button>
      <button class="ghost" on.click={desk.clear_allowances()}>"Clear allowances"</button>
      <small class="muted">
        "Evening out replaces all twenty, and allows for a mean that's {evening.min_gap} or more from its part's middle one."
      </small>
    </div>
  </section>
}

view Cell(set: QuestionSet, part: Part) {
  live points = desk.allowances.of(set, part)
  live mean = evening.mean(archive.history.open, set, part)

  // The field doesn't ask for a phone's keypad for numbers, which may have no minus.
  <span class="allowance" class.in-use={@points != 0}>
    <EntryField
      aria-label="Allowance for {words.cell(set, part)}"
      aria-describedby="mean-{set.name}-{part.name}"
      value={"{@points}"}
      on.change={entry_field.finish(
        why_refused(set, part),
        () => desk.set_allowance(set, part, allowances.read(value)),
      )}
    />
    <small id="mean-{set.name}-{part.name}">
      if @mean is some(mark) { "mean {mark}" } else { "no mean" }
    </small>
  </span>
}

fn why_refused(set: QuestionSet, part: Part) -> Text {
  rule = "An allowance has to be a whole number from {-max_allowance} to {max_allowance}"
  "{rule}, so {words.cell(set, part)} is still {desk.allowances.of(set, part)}."
}
