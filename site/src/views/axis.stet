// The scale of scores that the charts share. Each whole point has a column, and a bar stands at the
// left edge of the lowest column that it passes.
import ../rules/record { Score }

pub const column_width = 10
pub const width = 101 * column_width

pub fn percent_across(bar: Score) -> F64 { F64(bar) * 100.0 / 101.0 }

// The bar that's nearest to a point, which is given as a fraction of the way across.
pub fn bar_at(fraction: F64) -> Score { (fraction * 101.0).round().to_int_clamped(0, 100) }

pub view Axis() {
  <p class="axis-title wide-only">"Weighted score →"</p>
  <div class="axis" aria-hidden="true">
    for score in 0..=100 by 10 { <span style.left="{percent_across(score)}%">"{score}"</span> }
  </div>
}

pub view BarLine(bar: Score) {
  <div class="bar-line" style.left="{percent_across(bar)}%" aria-hidden="true">
    // The label leans inward near either end, so that it stays over the chart.
    <span style.translate="{-bar.clamp(15, 85)}%">"Bar {bar}"</span>
  </div>
}
