// Suggestions, all of which are worked out from the open records.
import icons { Icon }
import widgets/toasts
import ../archive
import ../desk
import ../rules/allowances { no_allowances }
import ../rules/priority { Priority }
import ../rules/sliders { Sliders }
import ../rules/suggest

pub view Advice() {
  // So the claims in app.stet cover all that the button puts on the sliders.
  claim never uses Sliders.adjust
  claim never uses Sliders.load

  <section class="panel" aria-label="Suggestion">
    <label>
      "Which mistake is worse?"
      <select value={desk.priority} on.change={desk.set_priority(value)}>
        for choice in Priority.all { <option value={choice.name}>{choice.label}</option> }
      </select>
    </label>
    <button on.click={apply_suggestion()}><Icon name={icons.sparkles}/>"Suggest a scheme"</button>
  </section>
}

fn apply_suggestion() {
  suggested = archive.history.suggestion(desk.allowances, desk.priority)
  if suggested == desk.draft { return toasts.show("That's the suggested scheme already.") }
  desk.take_suggestion(suggested)
}

// Stopping this takes its toast away.
task offer_undo {
  run while desk.undoes_to is not none
  restart on desk.undoes_to

  claim never uses Sliders.adjust
  claim never uses Sliders.load

  proviso = if desk.allowances == no_allowances { "" } else { " with your allowances" }
  notice = "This is the best fit to the open records{proviso}, in steps of {suggest.step}%."
  if await toasts.show_with_button(notice, "Undo") { desk.undo() }
}

pub view BestBar() {
  live weights = desk.draft.weights
  live best =
    suggest.best_bar(archive.history.open, @weights, desk.allowances, desk.priority).scheme.bar

  <button
    id="best-bar"
    class="small"
    disabled={@best == desk.draft.bar}
    on.click={desk.set_bar(@best)}
  >
    "Best bar for these weights: {@best}"
  </button>
}
