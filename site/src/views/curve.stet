// A chart of both kinds of mistake at every bar, on the same scale of scores as the dots above it.
import ../archive
import ../desk
import ../rules/allowances { no_allowances }
import ../rules/mistakes { Mistakes }
import ../rules/record { Score }
import ../rules/scheme { today }
import ./axis

const count_between_rules = 50

pub view Curve() {
  live weights = desk.draft.weights
  live curve = mistakes.at_each_bar(archive.history.open, @weights, desk.allowances)
  live totals = @curve.map(both)
  live totals_today =
    mistakes.at_each_bar(archive.history.open, today.weights, today.allowances).map(both)
  live top = top_rule(@totals + @totals_today)

  bar = desk.draft.bar
  here = @curve[bar]

  <div class="curve">
    for count in 0..=@top by count_between_rules {
      <div class="rule" style.bottom="{percent_up(count, @top)}%" aria-hidden="true">
        <span>"{count}"</span>
      </div>
    }
    <svg
      viewBox="0 {-@top} {axis.width} {@top}"
      preserveAspectRatio="none"
      role="img"
      aria-label="Mistakes at each bar. At {bar}, {here.good_turned_away} good are turned away and {here.weak_passed} weak are passed."
    >
      <Area class="good_turned_away" counts={@curve.map(made => made.good_turned_away)}/>
      <Area class="weak_passed" counts={@curve.map(made => made.weak_passed)}/>
      <polyline class="total-today" points={points(@totals_today)}/>
      <polyline class="total" points={points(@totals)}/>
    </svg>
    <Marker class="total" bar={bar} height={percent_up(both(here), @top)}/>
    <Marker class="good_turned_away" bar={bar} height={percent_up(here.good_turned_away, @top)}/>
    <Marker class="weak_passed" bar={bar} height={percent_up(here.weak_passed, @top)}/>
  </div>
}

pub view Legend() {
  <ul class="legend">
    <li><b>"Mistakes at each bar"</b></li>
    <li><i class="good_turned_away"></i>"Good turned away"</li>
    <li><i class="weak_passed"></i>"Weak passed"</li>
    <li><i class="total"></i>"Both"</li>
    <li>
      <i class="total-today"></i>
      if desk.allowances == no_allowances {
        "Both, with today's weights"
      } else {
        "Both, today's weights, no allowances"
      }
    </li>
  </ul>
}

view Area(counts: List<Size>, ...g) {
  <g ...>
    <polygon points="0,0 {points(counts)} {100 * axis.column_width},0"/>
    <polyline points={points(counts)}/>
  </g>
}

view Marker(bar: Score, height: F64, ...i) {
  <i class="marker" style.left="{axis.percent_across(bar)}%" style.bottom="{height}%" .../>
}

fn both(made: Mistakes) -> Size { made.good_turned_away + made.weak_passed }

fn top_rule(counts: [Size]) -> Int {
  max(counts.max() else 0, 1).ceil_div(count_between_rules) * count_between_rules
}

fn percent_up(count: Int, top: Int) -> F64 { F64(count) * 100.0 / F64(top) }

// An SVG's y runs downward, so the counts are negated.
fn points(counts: [Size]) -> Text {
  List.filled_by(counts.size, bar => "{bar * axis.column_width},{-counts[bar]}").join(" ")
}
