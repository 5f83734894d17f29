// A press that finishes a refused entry gives the reason, and changes nothing.
import widgets/toasts

data Press { is_refused: Bool = false }

var latest: Press? = none

pub live stops_press = @latest?.is_refused == true

pub fn begin() { @latest = Press {} }

// If it was a key that finished the entry, the latest press is over already, so nothing is stopped.
pub fn refuse_entry(reason: Str) {
  toasts.show(reason, kind: :error)
  if edit @latest is some(press) { press.is_refused = true }
}
