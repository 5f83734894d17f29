// The scheme that's being tuned. It only ever meets the open records.
import ./archive
import ./rules/allowances { Allowance, no_allowances }
import ./rules/evening
import ./rules/logbook { Entry }
import ./rules/places { Places }
import ./rules/priority { Priority }
import ./rules/rebalance
import ./rules/record { Part, QuestionSet, Score }
import ./rules/scheme { Percent, Scheme, Weights, today }
import ./rules/sliders { Setting, Sliders }
import ./rules/tally
import ./session

// Two weights have to stay free, since neither could move without the other.
const max_held = 2

var sliders = Sliders(session.draft)

pub live draft = @sliders.now.scheme
pub live allowances = @draft.allowances
pub live held = @sliders.now.held
pub live undoes_to = @sliders.undoes_to
pub live priority = session.priority
pub live limit = session.limit

// The slider that moved last, and the weights from before it did. Each move starts from those, so
// sliding to 100 and back doesn't wipe out the proportions of the others.
var grip: (Part, Weights)? = none

pub live counts = tally.count(archive.history.open, @draft)
pub live counts_today = tally.count(archive.history.open, today)
pub live can_hold_more = @held.size < max_held

// It stays true after the slide ends, until a hold changes or the whole scheme is replaced.
pub live has_slid_a_weight = @grip is not none

pub fn set_bar(bar: Score) { adjust_to(Scheme { ..@draft, bar }) }

pub fn set_priority(chosen: Priority) { session.set_priority(chosen) }

pub fn set_limit(wanted: Places?) { session.set_limit(wanted) }

pub fn set_weight(part: Part, wanted: Percent) {
  start = if @grip is some((gripped, weights)) and gripped == part {
    weights
  } else {
    @draft.weights
  }

  @grip = (part, start)
  adjust_to(Scheme { ..@draft, weights: rebalance.move(start, part, wanted, @held) })
}

pub fn set_allowance(set: QuestionSet, part: Part, points: Allowance) {
  adjust_to(Scheme { ..@draft, allowances: @allowances.replacing(set, part, points) })
}

pub fn even_out() {
  adjust_to(Scheme { ..@draft, allowances: evening.even_out(archive.history.open) })
}

pub fn clear_allowances() { adjust_to(Scheme { ..@draft, allowances: no_allowances }) }

// Changes some part of the scheme, and keeps the holds.
fn adjust_to(scheme: Scheme) {
  @sliders.adjust(Setting { scheme, held: @held })
  session.set_draft(@draft)
}

pub fn toggle_hold(part: Part) {
  @grip = none
  if @held.has(part) {
    @sliders.adjust(Setting { scheme: @draft, held: @held.filter(other => other != part) })
  } else if @can_hold_more {
    @sliders.adjust(Setting { scheme: @draft, held: @held + [part] })
  }
}

pub fn load_today() {
  @sliders.load(today)
  settle()
}

pub fn load_saved(entry: Entry) {
  @sliders.load(entry.scheme)
  settle()
}

// Claims in app.stet say which schemes may come this way, and when one may be undone.
pub fn take_suggestion(scheme: Scheme) {
  @sliders.take_suggestion(scheme)
  settle()
}

pub fn undo() {
  @sliders.undo()
  settle()
}

// The whole scheme has been replaced, so the next slide starts from it, and so does a reload.
fn settle() {
  @grip = none
  session.set_draft(@draft)
}
