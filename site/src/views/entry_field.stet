// A field whose entry takes effect once it's finished, or else is refused with a reason.
import ../press
import ../rules/typed { Refused }

// Give this the `value` that's in force, and an `on.change` that calls `finish`. The field goes
// back to showing that value once the handler has run.
pub view EntryField(...input) {
  // It's a text field, since a number field reports "x" as a blank.
  <input autocomplete="off" enterkeyhint="done" .../>
}

// This isn't an event of the view's, since a claim about one field would then have to hold for the
// handlers of them all.
pub fn finish(reason: Str, put_in_force: fn() fails Refused) {
  put_in_force() catch _ { press.refuse_entry(reason) }
}
