// What the draft scheme does to the open records.
import ../desk
import ../rules/dots
import ./axis { Axis, BarLine }
import ./lanes { Lanes }
import ./words

pub view Plot() {
  live weights = desk.draft.weights
  live stacked = dots.stack(desk.history.open, @weights)

  <section class="panel" aria-label="Decisions on the open records">
    <Headline/>
    <div class="plot" id="plot">
      <Lanes dots={@stacked} bar={desk.draft.bar} counts={desk.counts}/>
      <Axis/>
      <BarLine bar={desk.draft.bar}/>
    </div>
  </section>
}

view Headline() {
  counts = desk.counts

  <hgroup class="headline">
    <h2>
      "Turns away "
      <b class="good_turned_away">
        {counts.good_turned_away.with_noun("good candidate", "good candidates")}
      </b>
      " and passes "
      <b class="weak_passed">{counts.weak_passed.with_noun("weak one", "weak ones")}</b>
    </h2>
    <p>
      "That's {counts.right()} right and {counts.wrong()} wrong, "
      "{words.compared_with_today(counts.wrong(), desk.counts_today.wrong())}. "
      "The {counts.unknown()} with no known outcome count as neither."
    </p>
  </hgroup>
}
