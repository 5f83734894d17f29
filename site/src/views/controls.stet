// The sliders that make up the draft scheme.
import icons { Icon }
import ../archive
import ../desk
import ../presses/press
import ../presses/slide { Slide }
import ../rules/logbook { Entry }
import ../rules/record { Part }
import ../rules/scheme { Percent, today }
import ../rules/signal
import ./words

pub view Controls() {
  <section class="panel">
    <header>
      <h2>"Your scheme"</h2>
      <button class="ghost small" disabled={desk.draft == today} on.click={desk.load_today()}>
        <Icon name={icons.rotate_ccw}/>"Back to today's"
      </button>
    </header>
    // On a phone, the plot may have scrolled out of sight.
    <p class="running-count" aria-hidden="true">
      <b class="good_turned_away">"{desk.counts.good_turned_away} good turned away"</b>
      <b class="weak_passed">"{desk.counts.weak_passed} weak passed"</b>
    </p>
    for part in Part.all { <WeightSlider part={part}/> }
    <BarSlider/>
    <p class="allowance-count">{words.allowances_in_use(desk.allowances.in_use().size)}</p>
  </section>
}

view WeightSlider(part: Part) {
  live weight = desk.draft.weights.of(part)
  live is_held = desk.held.has(part)
  live lead = signal.lead_of_good(archive.history.open, part)

  <div class="slider weight">
    <label for="weight-{part.name}">{part.label}</label>
    <span class="value">"{@weight}%"</span>
    <button
      class="ghost icon small"
      aria-label="Hold {part.label}"
      aria-pressed={@is_held}
      data-tip="Keep this weight while the others move. You can hold two."
      disabled={not @is_held and not desk.can_hold_more}
      on.click={desk.toggle_hold(part)}
    >
      <Icon name={if @is_held { icons.lock } else { icons.lock_open }}/>
    </button>
    <Track
      id="weight-{part.name}"
      aria-label="{part.label} weight"
      disabled={@is_held}
      notch={today.weights.of(part)}
      setting={@weight}
      on.slide={desk.set_weight(part, value)}
    />
    if @lead is some(points) { <small>{words.lead(points)}</small> }
  </div>
}

view BarSlider() {
  <div class="slider bar">
    <label for="bar">"Passing bar"</label>
    <span class="value">"{desk.draft.bar}"</span>
    <Track id="bar" notch={today.bar} setting={desk.draft.bar} on.slide={desk.set_bar(value)}/>
    <small id="pass-rate">
      "Passes {words.percent(desk.counts.passed(), desk.counts.total())} of candidates. "
      "Today passes {words.percent(desk.counts_today.passed(), desk.counts_today.total())}."
    </small>
  </div>
}

// The browser moves a slider as soon as it's pressed. A mouse can be stopped from doing that, but a
// finger can't, so only a finger begins a Slide.
view Track(notch: Percent, setting: Percent, on.slide: Percent, ...input) {
  var slide = Slide()

  fn follow() {
    if @slide.take_move() is some(wanted) { on.slide(wanted) }
  }

  <div class="track" data-press={press.Effect.slides} style.--today="{notch}">
    <input
      type="range"
      min="0"
      max="100"
      value={setting}
      on.input={
        @slide.propose(value)
        follow()
      }
      on.mousedown={if not press.is_meant { event.prevent_default() }}
      on.pointermove={follow()}
      on.pointerup={follow()}
      on.touchstart={@slide.begin()}
      on.touchend={@slide.end()}
      on.touchcancel={@slide.end()}
      ...
    />
  </div>
}

// The table of saved schemes draws this. It sees the sealed results, so it can't touch the sliders
// itself.
pub view LoadButton(look: Int, entry: Entry) {
  <button
    class="ghost small"
    data-press={press.Effect.changes}
    aria-label="Load look {look}"
    disabled={desk.draft == entry.scheme}
    on.click={desk.load_saved(entry)}
  >
    "Load"
  </button>
}
