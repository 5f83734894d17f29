// Suggestions, all of which are worked out from the open records.
import icons { Icon }
import widgets/toasts
import ../archive
import ../desk
import ../rules/priority { Priority }
import ../rules/suggest

pub view Advice() {
  // So the claim on desk.load, in app.stet, covers all that the button puts on the sliders.
  claim never uses desk.load_saved
  claim never uses desk.set_weight
  claim never uses desk.set_bar

  <section class="panel" aria-label="Suggestion">
    <label>
      "Which mistake is worse?"
      <select value={desk.priority} on.change={desk.set_priority(value)}>
        for choice in Priority.all { <option value={choice.name}>{choice.label}</option> }
      </select>
    </label>
    <button on.click={apply_suggestion()}><Icon name={icons.sparkles}/>"Suggest a scheme"</button>
  </section>
}

action apply_suggestion() {
  overlap if running

  before = desk.draft
  suggested = archive.history.suggestion(desk.priority)
  if suggested == before {
    toasts.show("That's the suggested scheme already.")
    return
  }

  desk.load(suggested)
  notice = "This is the best fit to the open records, in steps of {suggest.step}%."
  if await toasts.show_with_button(notice, "Undo") { desk.load(before) }
}

pub view BestBar() {
  live weights = desk.draft.weights
  live best = suggest.best_bar(archive.history.open, @weights, desk.priority).scheme.bar

  <button
    id="best-bar"
    class="small"
    disabled={@best == desk.draft.bar}
    on.click={desk.set_bar(@best)}
  >
    "Best bar for these weights: {@best}"
  </button>
}
