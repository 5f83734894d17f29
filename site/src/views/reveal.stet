// How a saved scheme did on the sealed records.
import fields
import icons { Icon }
import extra/data_table
import widgets/dialog
import ../archive
import ../results
import ../rules/comparison { Comparison, Verdict }
import ../rules/history { Trial }
import ../rules/priority { Priority }
import ../rules/question_sets { Figures }
import ../rules/record { QuestionSet }
import ../rules/tally { Tally }
import ./axis { Axis, BarLine }
import ./lanes { Lanes }
import ./words

table title(verdict: Verdict) -> Str {
  :better    => "It holds up on cases it never saw"
  :worse     => "It does worse than today's scheme"
  :too_close => "It's too close to call"
  :no_change => "It makes the same known mistakes as today's scheme"
}

table reason(verdict: Verdict, priority: Priority) -> Str {
  :better    | :balanced => "That gain is too large to put down to luck."
  :better    | _         => "That fall in cost is a gain too large to put down to luck."
  :worse     | :balanced => "That loss is too large to put down to luck."
  :worse     | _         => "That rise in cost is a loss too large to put down to luck."
  :too_close | :balanced => "Luck alone could account for that."
  :too_close | _         => "Luck alone could account for any difference in cost."
  :no_change | _         => "So the sealed outcomes can't tell the two apart."
}

pub view Reveal() {
  if archive.shown is some(look) and results.trials.get(look.position) is some(trial) {
    <dialog.Dialog
      class="reveal"
      aria-label="Result on the sealed records"
      on.close={archive.close()}
    >
      <Summary trial={trial}/>
      <button class="ghost icon close" aria-label="Close" on.click={archive.close()}>
        <Icon name={icons.x}/>
      </button>
      <div class="rates">
        <Rates title="Open records, which it was tuned to" comparison={trial.open}/>
        <Rates title="Sealed records" comparison={trial.sealed}/>
      </div>
      <SetRates sets={trial.sealed_sets}/>
      <div class="plot">
        <Lanes dots={trial.sealed_dots} bar={trial.entry.scheme.bar} counts={trial.sealed.tally}/>
        <Axis/>
        <BarLine bar={trial.entry.scheme.bar}/>
      </div>
      <footer>
        <p class="look">{caution(look.position)}</p>
        <button class="primary" on.click={archive.close()}>"Back to tuning"</button>
      </footer>
    </dialog.Dialog>
  }
}

fn caution(position: Size) -> Text {
  if position == 0 {
    return "This first look was blind. Tuning flatters a scheme, so quote its sealed figure and not its open one."
  }

  "This was look {position + 1}. Earlier results may have steered it, so trust it less than the first."
}

view Summary(trial: Trial) {
  (entry, verdict, changes) = (trial.entry, trial.sealed.verdict, trial.sealed.changes)

  <hgroup tabindex="-1" autofocus>
    <p class="which"><b>{entry.name}</b> " · {words.describe(entry.scheme)}"</p>
    if words.list_allowances(entry.scheme.allowances) is some(listed) {
      <p class="allowed">{listed}</p>
    }
    <h2 class="verdict-{verdict.name}">{title(verdict)}</h2>
    <p class="why">
      "On the sealed records, it mends {changes.mended()} of today's mistakes and makes "
      "{changes.broken().with_noun("new one", "new ones")}. "
      if entry.priority != :balanced {
        <Cost comparison={trial.sealed} priority={entry.priority}/>
      }
      "{reason(verdict, entry.priority)} {words.judged_by(entry.priority)}."
    </p>
  </hgroup>
}

// Where one mistake is worse, the number wrong doesn't explain a verdict.
view Cost(comparison: Comparison, priority: Priority) {
  (yours, today) = (comparison.tally, comparison.today)

  "Counting {priority.good_turned_away} for each good candidate turned away and "
  "{priority.weak_passed} for each weak one passed, its mistakes cost "
  <b>"{comparison.cost}"</b>
  " ({yours.good_turned_away} good turned away, {yours.weak_passed} weak passed) against today's "
  <b>"{comparison.cost_today}"</b>
  " ({today.good_turned_away} and {today.weak_passed}). "
}

view Rates(title: Str, comparison: Comparison) {
  <div>
    <h3>{title}</h3>
    <Rate label="Today" counts={comparison.today}/>
    <Rate label="Yours" counts={comparison.tally}/>
  </div>
}

// The whole track stands for all the known outcomes.
view Rate(label: Str, counts: Tally) {
  <div class="rate">
    <span>{label}</span>
    <span class="meter" aria-hidden="true">
      <i
        class="good_turned_away"
        style.width="{words.share(counts.good_turned_away, counts.known())}%"
      />
      <i class="weak_passed" style.width="{words.share(counts.weak_passed, counts.known())}%"/>
    </span>
    <span class="figure">
      <b>"{words.percent(counts.wrong(), counts.known())} wrong"</b>
      " {counts.wrong()} of {counts.known()}"
    </span>
  </div>
}

// The sets go across, so that a gap shows along a row.
data SetsRow { label: Text, is_today: Bool }
SetsRow is fields.Fields

const sets_rows: List<SetsRow> = [
  SetsRow { label: "Today", is_today: true },
  SetsRow { label: "Yours", is_today: false },
]

view SetRates(sets: List<Figures>) {
  live columns = [data_table.column("label", "Sealed pass rates", sortable: false)]
    + QuestionSet.all.map(
      set => data_table.column(set.name, set.label, numeric: true, has_data: false)
    )
  live table = data_table.table(sets_rows, row => row.label, @columns)

  <data_table.Table
    table={@table}
    label="Pass rates on the sealed records"
    cards={false}
    class="set-rates"
  >
    view cell(row, field) {
      match sets.first_where(one => one.set.name == field) {
        some(one) if row.is_today => "{words.percent(one.passed_today, one.taken)}"
        some(one) => <b>{words.percent(one.passed, one.taken)}</b>
        none => "{row.label}"
      }
    }
  </data_table.Table>
}
