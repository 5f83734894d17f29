// The page's state: the history, and the scheme that's being tuned to it.
import ./rules/invent
import ./rules/record { Score }
import ./rules/scheme { Scheme, today }
import ./rules/tally

pub var draft = today

pub live history = invent.history(1)
pub live counts = tally.count(@history.open, @draft)
pub live counts_today = tally.count(@history.open, today)

pub fn set_bar(bar: Score) { @draft = Scheme { ..@draft, bar } }
