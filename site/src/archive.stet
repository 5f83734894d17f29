// The history, and the logbook of saved schemes that this browser keeps for it.
import storage
import unicode
import ./rules/invent
import ./rules/logbook { Entry, Logbook }
import ./rules/priority { Priority }
import ./rules/scheme { Scheme }

// The position of the trial that's on show. Another tab may empty the logbook, so that closes it.
pub var shown: Size? = none

live stored = storage.slot("logbook", Logbook(1), on.outside_change: @shown = none)

pub live logbook = @stored.value
pub live history_number = @logbook.history_number
pub live history = invent.history(@history_number)
pub live default_name = "Scheme {@logbook.entries.size + 1}"

pub fn save(typed_name: Str, scheme: Scheme, priority: Priority) {
  name = unicode.trim(typed_name)
  entry = Entry { name: if name.is_empty() { @default_name } else { name }, scheme, priority }
  @shown = @stored.change(it => it.save(entry))
}

// The logbook goes with its history, so the new one starts with its seal unbroken. `given_up` is
// the logbook that she agreed to lose. If another tab has changed it since, this returns false.
pub fn start_next_history(given_up: Logbook) -> Bool {
  @shown = none
  @stored.change(it => {
    if it != given_up { return false }
    it = Logbook(it.history_number +% 1)
    true
  })
}

pub fn show(position: Size?) { @shown = position }
