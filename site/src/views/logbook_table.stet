// Every saved scheme, with how it did on the open records and the sealed ones.
import fields
import extra/data_table
import ../archive
import ../presses/press
import ../results
import ../rules/comparison { Verdict }
import ../rules/history { Trial }
import ../rules/tally { Tally }
import ./controls { LoadButton }
import ./words

// The table sorts by these, and its cells draw the trial itself.
data Row { look: Int, name: Text, wrong_open: Int, wrong_sealed: Int, verdict: Verdict }
Row is fields.Fields

fn row_for(position: Size, trial: Trial) -> Row {
  Row {
    look: position + 1,
    name: trial.entry.name,
    wrong_open: trial.open.tally.wrong(),
    wrong_sealed: trial.sealed.tally.wrong(),
    verdict: trial.sealed.verdict,
  }
}

pub view LogbookTable() {
  live rows = List.filled_by(results.trials.size, at => row_for(at, results.trials[at]))
  live columns = [
    data_table.column("name", "Scheme", cell_class: "wrap"),
    data_table.column("look", "Look"),
    data_table.column("wrong_open", "Wrong, open"),
    data_table.column("wrong_sealed", "Wrong, sealed"),
    data_table.column("verdict", "Against today"),
    data_table.actions_column("Actions", width: 130),
  ]
  live table = data_table.table(@rows, row => "{row.look}", @columns, default_sort: "-look")

  <section id="logbook" class="panel" data-press={press.Effect.only_shows}>
    <hgroup>
      <h2>"Saved schemes"</h2>
      <p>
        if results.trials.first() is some(trial) {
          "Today's scheme gets {wrong(trial.open.today)} of the known outcomes wrong in the open records, "
          "and {wrong(trial.sealed.today)} in the sealed ones."
        } else if archive.is_unreadable {
          "They couldn't be read. The next one that you save starts a new list."
        } else {
          "None yet, so the seal is unbroken. Make the first one count: it's the only blind test."
        }
      </p>
    </hgroup>
    if not @rows.is_empty() {
      <data_table.Table table={@table} label="Saved schemes">
        view cell(row, field) {
          if results.trials.get(row.look - 1) is some(trial) {
            <Cell position={row.look - 1} trial={trial} field={field}/>
          }
        }
      </data_table.Table>
      if @table.page_count > 1 {
        <data_table.Footer table={@table} label="Pages of saved schemes"/>
      }
    }
  </section>
}

view Cell(position: Size, trial: Trial, field: Str) {
  look = position + 1

  match field {
    "name" => <span class="saved-name">
      <b>{trial.entry.name}</b> " " <small>{words.describe(trial.entry.scheme)}</small> " "
      if words.list_allowances(trial.entry.scheme.allowances) is some(listed) {
        <small class="allowed">{listed}</small> " "
      }
      <small>{words.judged_by(trial.entry.priority)}</small>
    </span>
    "look" => "{look}"
    "wrong_open" => "{wrong(trial.open.tally)}"
    "wrong_sealed" => <b>{wrong(trial.sealed.tally)}</b>
    "verdict" => <span class="saved-verdict">
      <VerdictBadge verdict={trial.sealed.verdict}/>
      if trial.entry.priority != :balanced {
        " " <small>"Cost {trial.sealed.cost} against today's {trial.sealed.cost_today}"</small>
      }
    </span>
    else => {
      <button
        class="ghost small"
        aria-label="Result of look {look}"
        on.click={archive.show(position)}
      >
        "Result"
      </button>
      <LoadButton look={look} entry={trial.entry}/>
    }
  }
}

view VerdictBadge(verdict: Verdict) {
  match verdict {
    :better => <span class="badge success">"Better"</span>
    :worse => <span class="badge danger">"Worse"</span>
    :too_close => <span class="badge">"Too close"</span>
    :no_change => <span class="badge">"The same"</span>
  }
}

fn wrong(counts: Tally) -> Text { words.percent(counts.wrong(), counts.known()) }
