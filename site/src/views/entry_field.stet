// A field whose entry takes effect once it's finished, or else is refused with a reason.
import ../focus
import ../presses/refusal
import ../rules/typed { Refused }

// Give this the `value` that's in force, and an `on.change` that calls `finish`. The field goes
// back to showing that value once the handler has run.
pub view EntryField(...input) {
  // It's a text field, since a number field reports "x" as a blank.
  <input autocomplete="off" enterkeyhint="done" on.beforeinput={stop_undo_if_left(event)} .../>
}

// This isn't an event of the view's, since a claim about one field would then have to hold for the
// handlers of them all.
pub fn finish(reason: Str, put_in_force: fn() fails Refused) {
  put_in_force() catch _ { refusal.refuse_entry(reason) }
}

// The browser's undo can reach into a field that she has left, where no press would finish the
// entry.
fn stop_undo_if_left(event: TextEvent) {
  if event.input_type.starts_with("history") and not focus.is_on_target(event.handle) {
    event.prevent_default()
  }
}
