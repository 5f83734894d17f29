// Draws each candidate as a dot, in a lane for their outcome. The bar cuts the three lanes into the
// six counts of a tally.
import ../rules/dots { Dot }
import ../rules/record { Outcome, Score }
import ../rules/tally { Decision, Tally, decision_for }
import ./axis

const lane_height = 120
const dot_radius = 4.1

table caption(decision: Decision) -> Str {
  :good_passed         => "good, rightly passed"
  :good_turned_away    => "good, turned away"
  :weak_passed         => "weak, passed"
  :weak_turned_away    => "weak, rightly turned away"
  :unknown_passed      => "unknown, passed"
  :unknown_turned_away => "unknown, turned away"
}

// `tips` has what a dot says when it's pointed at, by its record's id.
pub view Lanes(dots: List<Dot>, bar: Score, counts: Tally, tips: Map<Int, Text> = Map()) {
  for outcome in Outcome.all {
    <div class="lane lane-{outcome.name}" style.--bar="{axis.percent_across(bar)}%">
      <div class="counts">
        <Count decision={decision_for(outcome, false)} counts={counts}/>
        <Count decision={decision_for(outcome, true)} counts={counts}/>
      </div>
      <Dots dots={dots.filter(dot => dot.outcome == outcome)} bar={bar} tips={tips}/>
    </div>
  }
}

view Count(decision: Decision, counts: Tally) {
  <p class="count {decision.name}"><b>"{counts.of(decision)}"</b> " " {caption(decision)}</p>
}

view Dots(dots: List<Dot>, bar: Score, tips: Map<Int, Text>) {
  // The dots overlap where that's the only way for the tallest column to fit.
  live top_level = dots.map(dot => dot.level).max() else 0
  live spacing = min(9.0, F64(lane_height - 14) / F64(max(@top_level, 1)))

  <svg viewBox="0 0 {axis.width} {lane_height}" preserveAspectRatio="none" aria-hidden="true">
    for dot in dots {
      x = dot.column * axis.column_width + axis.column_width / 2
      y = F64(lane_height - 6) - F64(dot.level) * @spacing
      <circle
        class="dot {decision_for(dot.outcome, dot.column >= bar).name}"
        r={dot_radius}
        data-tip={tips.get(dot.id)}
        style.translate="{x}px {y}px"
      />
    }
  </svg>
}
