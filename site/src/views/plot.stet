// What the draft scheme does to the open records.
import browser
import ../archive
import ../desk
import ../presses/press
import ../presses/slide { Slide }
import ../rules/dots
import ../rules/record { Score }
import ./advice { BestBar }
import ./axis { Axis, BarLine }
import ./curve { Curve, Legend }
import ./lanes { Lanes }
import ./words

pub view Plot() {
  live weights = desk.draft.weights
  live stacked = dots.stack(archive.history.open, @weights, desk.allowances)
  live tips = Map.of(archive.history.open, record => (record.id, words.introduce(record)))

  <section class="panel" aria-label="Decisions on the open records">
    <Headline/>
    <BarDragArea>
      <Lanes dots={@stacked} bar={desk.draft.bar} counts={desk.counts} tips={@tips}/>
      <Axis/>
      <Curve/>
      <BarLine bar={desk.draft.bar}/>
    </BarDragArea>
    <footer><Legend/><BestBar/></footer>
  </section>
}

data Drag { pointer: Int, bar_before: Score }

// Pressing or dragging anywhere on the charts moves the bar.
view BarDragArea(children: view()) {
  var drag: Drag? = none
  var slide = Slide()

  // This isn't an `on.pointerdown`, for which Stet would finish an entry before press.stet had
  // heard of the press, so that a refusal couldn't stop it.
  fn start(plot: Element, event: browser.PointerEvent) {
    if event.button != 0 or @drag is not none { return }
    plot.set_pointer_capture(event.pointer_id)
    @drag = Drag { pointer: event.pointer_id, bar_before: desk.draft.bar }
    @slide.begin()
  }

  fn follow(event: PointerEvent) {
    if @drag is none { return }
    @slide.propose(axis.bar_at(event.x / event.width))
    if @slide.take_move() is some(bar) { desk.set_bar(bar) }
  }

  fn move(event: PointerEvent) {
    if @drag?.pointer == event.id { follow(event) }
  }

  fn finish(event: PointerEvent) {
    if @drag?.pointer != event.id { return }
    follow(event)
    let_go()
  }

  // The browser has taken the gesture over, so it wasn't meant for the bar.
  fn cancel() {
    if @drag is some(drag) { desk.set_bar(drag.bar_before) }
    let_go()
  }

  fn let_go() {
    @drag = none
    @slide.end()
  }

  <div
    id="plot"
    class="plot draggable"
    class.gliding={not desk.has_slid_a_weight}
    data-press={press.Effect.slides}
    on.mount={element.on_pointerdown(down => start(element, down))}
    on.mousedown={follow(event)}
    on.pointermove={move(event)}
    on.pointerup={finish(event)}
    on.pointercancel={cancel()}
  >
    children()
  </div>
}

view Headline() {
  counts = desk.counts

  <hgroup class="headline">
    <h2>
      "Turns away "
      <b class="good_turned_away">
        {counts.good_turned_away.with_noun("good candidate", "good candidates")}
      </b>
      " and passes "
      <b class="weak_passed">{counts.weak_passed.with_noun("weak one", "weak ones")}</b>
    </h2>
    <p>
      "That's {counts.right()} right and {counts.wrong()} wrong, "
      "{words.compared_with_today(counts.wrong(), desk.counts_today.wrong())}. "
      "The {counts.unknown()} with no known outcome count as neither."
    </p>
  </hgroup>
}
