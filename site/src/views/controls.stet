// The sliders that make up the draft scheme.
import ../desk
import ../rules/scheme { today }
import ./words

pub view BarSlider() {
  <div class="slider">
    <label for="bar">"Passing bar"</label>
    <output for="bar">"{desk.draft.bar}"</output>
    <div class="track" style.--today="{today.bar}">
      <input
        id="bar"
        type="range"
        min="0"
        max="100"
        value={desk.draft.bar}
        on.input={desk.set_bar(value)}
      />
    </div>
    <small id="pass-rate">
      "Passes {words.percent(desk.counts.passed(), desk.counts.total())} of candidates. "
      "Today passes {words.percent(desk.counts_today.passed(), desk.counts_today.total())}."
    </small>
  </div>
}
