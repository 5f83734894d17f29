// The scheme that's being tuned. It only ever meets the open records.
import ./archive
import ./rules/priority { Priority }
import ./rules/rebalance
import ./rules/record { Part, Score }
import ./rules/scheme { Percent, Scheme, Weights, today }
import ./rules/tally

// Two weights have to stay free, since neither could move without the other.
const max_held = 2

pub var draft = today
pub var priority = Priority.balanced
pub var held: List<Part> = []

// The slider that moved last, and the weights from before it did. Each move starts from those, so
// sliding to 100 and back doesn't wipe out the proportions of the others.
var grip: (Part, Weights)? = none

pub live counts = tally.count(archive.history.open, @draft)
pub live counts_today = tally.count(archive.history.open, today)
pub live can_hold_more = @held.size < max_held

pub fn set_bar(bar: Score) { @draft = Scheme { ..@draft, bar } }

pub fn set_priority(chosen: Priority) { @priority = chosen }

pub fn set_weight(part: Part, wanted: Percent) {
  start = if @grip is some((gripped, weights)) and gripped == part {
    weights
  } else {
    @draft.weights
  }

  @grip = (part, start)
  @draft = Scheme { ..@draft, weights: rebalance.move(start, part, wanted, @held) }
}

pub fn toggle_hold(part: Part) {
  @grip = none
  if @held.has(part) {
    @held.retain(other => other != part)
  } else if @can_hold_more {
    @held.push(part)
  }
}

// Puts a whole scheme on the sliders.
pub fn load(scheme: Scheme) { (@draft, @held, @grip) = (scheme, [], none) }
