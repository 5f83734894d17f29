// The scheme that's being tuned. It only ever meets the open records.
import storage
import ./archive
import ./rules/logbook { Entry }
import ./rules/priority { Priority }
import ./rules/rebalance
import ./rules/record { Part, Score }
import ./rules/scheme { Percent, Scheme, Weights, today }
import ./rules/tally

// Two weights have to stay free, since neither could move without the other.
const max_held = 2

// Each tab has its own, so two schemes can be tuned side by side.
live stored_draft = storage.slot("draft", today, area: :session, shows_notice: false)

live stored_priority =
  storage.slot("priority", Priority.balanced, area: :session, shows_notice: false)

pub live draft = @stored_draft.value
pub live priority = @stored_priority.value
pub var held: List<Part> = []

// The slider that moved last, and the weights from before it did. Each move starts from those, so
// sliding to 100 and back doesn't wipe out the proportions of the others.
var grip: (Part, Weights)? = none

pub live counts = tally.count(archive.history.open, @draft)
pub live counts_today = tally.count(archive.history.open, today)
pub live is_sliding = @grip is not none
pub live can_hold_more = @held.size < max_held

pub fn set_bar(bar: Score) { @stored_draft.set(Scheme { ..@draft, bar }) }

pub fn set_priority(chosen: Priority) { @stored_priority.set(chosen) }

pub fn set_weight(part: Part, wanted: Percent) {
  start = if @grip is some((gripped, weights)) and gripped == part {
    weights
  } else {
    @draft.weights
  }

  @grip = (part, start)
  @stored_draft.set(Scheme { ..@draft, weights: rebalance.move(start, part, wanted, @held) })
}

pub fn toggle_hold(part: Part) {
  @grip = none
  if @held.has(part) {
    @held.retain(other => other != part)
  } else if @can_hold_more {
    @held.push(part)
  }
}

// A claim in app.stet says which schemes may come this way.
pub fn load(scheme: Scheme) {
  claim before put_on_sliders(put) { put == scheme }

  put_on_sliders(scheme)
}

pub fn load_saved(entry: Entry) { put_on_sliders(entry.scheme) }

fn put_on_sliders(scheme: Scheme) {
  @stored_draft.set(scheme)
  (@held, @grip) = ([], none)
}
