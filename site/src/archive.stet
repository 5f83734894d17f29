// The history, and the logbook of saved schemes that this browser keeps for it.
import storage
import unicode
import ./rules/invent
import ./rules/logbook { Entry, Logbook, Look }
import ./rules/priority { Priority }
import ./rules/scheme { Scheme }

// Why the logbook was left as it was.
pub table Refusal   | message: Str {
  changed_elsewhere | "Another tab has changed the saved schemes, so this one didn't start over."
  not_stored        | "This browser couldn't save that, so nothing has changed. Give it room or permission to store data, and reload."
}

// The look whose result is on show.
pub var shown: Look? = none

live stored =
  storage.slot("logbook", Logbook(1), shows_notice: false, on.outside_change: close_if_gone())

pub live is_showing = @shown is not none
pub live logbook = @stored.value
pub live is_unreadable = @stored.is_unreadable
pub live history_number = @logbook.history_number
pub live history = invent.history(@history_number)
pub live default_name = "Scheme {@logbook.entries.size + 1}"

pub fn save(typed_name: Str, scheme: Scheme, priority: Priority) {
  name = unicode.trim(typed_name)
  entry = Entry { name: if name.is_empty() { @default_name } else { name }, scheme, priority }
  show(change_stored(it => it.save(entry)))
}

// The logbook goes with its history, so the new one starts with its seal unbroken. `given_up` is
// the logbook that she agreed to lose.
pub fn start_next_history(given_up: Logbook) {
  change_stored(it => {
    if it != given_up { fail Refusal.changed_elsewhere }
    it = Logbook(it.history_number +% 1)
  })

  close()
}

// A slot keeps a change that the browser refused, which would show a look that a reload forgets.
// So such a change is taken back.
fn change_stored<R: Owned>(make_change: pure fn(edit Logbook) -> R fails Refusal) -> R {
  (before, answer) = @stored.change(it => (copy it, make_change(edit it)))
  if @stored.has_failed {
    @stored.change(it => it = before)
    fail Refusal.not_stored
  }

  answer
}

pub fn show(position: Size) { @shown = @logbook.look_at(position) }

pub fn close() { @shown = none }

fn close_if_gone() {
  if @shown is some(look) and not @logbook.has(look) { close() }
}
