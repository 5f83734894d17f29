// The suggested scheme and the best bar, which are both worked out from the open records.
import icons { Icon }
import widgets/toasts
import ../archive
import ../desk
import ../rules/allowances { no_allowances }
import ../rules/places
import ../rules/priority { Priority }
import ../rules/sliders { Sliders }
import ../rules/suggest
import ./places_field { PlacesField }
import ./words

pub view Advice() {
  // The claims in app.stet say what a suggestion and its Undo may put on the sliders. These rule
  // out the other two ways to move them, for all of this panel, including the Places field.
  claim never uses Sliders.adjust
  claim never uses Sliders.load

  <section class="panel" aria-label="Suggestion">
    <label>
      "Which mistake is worse?"
      <select value={desk.priority} on.change={desk.set_priority(value)}>
        for choice in Priority.all { <option value={choice.name}>{choice.label}</option> }
      </select>
    </label>
    <PlacesField/>
    <button on.click={apply_suggestion()}><Icon name={icons.sparkles}/>"Suggest a scheme"</button>
  </section>
}

// Stopping this takes its toast away.
task offer_undo {
  run while desk.undoes_to is not none
  restart on desk.undoes_to

  // Advice's claims don't reach this task, so Undo needs the same two. As a member of Advice, it
  // would have the checker count every other view's handlers against them.
  claim never uses Sliders.adjust
  claim never uses Sliders.load

  proviso = if desk.allowances == no_allowances { "" } else { " with your allowances" }
  notice = "This is the best fit to the open records{proviso}, in steps of {suggest.step}%{chosen_among()}."
  if await toasts.show_with_button(notice, "Undo") { desk.undo() }
}

fn apply_suggestion() {
  suggested = archive.history.suggestion(desk.allowances, desk.priority, desk.limit)
  if suggested == desk.draft {
    return toasts.show("That's the suggested scheme already{chosen_among()}.")
  }

  desk.take_suggestion(suggested)
}

// How a notice about the suggestion that's on the sliders ends.
fn chosen_among() -> Text {
  limit = desk.limit else return ""
  if places.fits(desk.draft, archive.history.open, limit) {
    ", among schemes that fit {words.places(limit)}"
  } else {
    ", among schemes with bar 100, since none fits {words.places(limit)}"
  }
}

pub view BestBar() {
  live weights = desk.draft.weights
  live best = suggest.best_bar(
    archive.history.open, @weights, desk.allowances, desk.priority, desk.limit,
  ).scheme.bar

  <button
    id="best-bar"
    class="small"
    disabled={@best == desk.draft.bar}
    on.click={desk.set_bar(@best)}
  >
    "Best bar for these weights: {@best}"
  </button>
}
