// Follows each press on the page, to tell whether she's asking for anything by it.
import browser
import widgets/toasts

// How far a finger may stray and still be tapping. It's more than Chromium allows before it starts
// to scroll, so that a scroll isn't taken for a drag in the meantime.
const wobble = 16.0

// These buttons can't change the scheme or take a look, so a refused entry needn't stop them.
const only_shows = "#sets *, #candidates *, #logbook :not(.load), #save.saved, [aria-label=Dismiss]"

// A finger is undecided until it lifts, or goes one way or the other.
type Intent = undecided | meant | scroll | refused

// `landed` is where a finger or a pen came down. A mouse can't scroll, so it has none.
data Press { pointer: Int, landed: (F64, F64)?, slides: Bool, intent: Intent = :undecided }

var latest: Press? = none

pub live is_meant = @latest?.intent == :meant

// These capture their events, so that they hear each one before any control does.
pub fn listen() {
  window.on_pointerdown(event => begin(event), capture: true)
  window.on_pointermove(event => move(event), capture: true)
  window.on_pointerup(_ => decide(:meant), capture: true)
  window.on_pointercancel(_ => decide(:scroll), capture: true)
  window.on_mousedown(_ => decide(:meant), capture: true)
  window.on_click(event => hear_click(event), capture: true)
}

// Gives the reason, and stops the press that finished the entry. If it was a key that did, the
// latest press is over already.
pub fn refuse_entry(reason: Str) {
  toasts.show(reason, kind: :error)
  if edit @latest is some(press) { press.intent = :refused }
}

fn begin(event: browser.PointerEvent) {
  // A second finger makes it a pinch.
  if not event.is_primary { return decide(:scroll) }
  landed = if event.pointer_type == "mouse" { none } else { (event.client_x, event.client_y) }
  @latest = Press { pointer: event.pointer_id, landed, slides: is_in(event, ".track, .draggable") }
}

fn move(event: browser.PointerEvent) {
  if @latest?.pointer != event.pointer_id { return }
  (x, y) = @latest?.landed else return
  (across, along) = ((event.client_x - x).abs(), (event.client_y - y).abs())
  if max(across, along) > wobble { decide(if across > along { :meant } else { :scroll }) }
}

// `detail` counts the presses, and is 0 for a click that comes from a key.
fn hear_click(event: MouseEvent) {
  if event.detail == 0 or @latest?.intent != :refused { return }
  if is_in(event, "button:not({only_shows})") { stop(event) }
}

fn stop(event: Event) {
  event.prevent_default()
  event.stop_immediate_propagation()
}

fn decide(intent: Intent) {
  press = @latest else return
  if press.intent != :undecided { return }
  @latest = Press { ..press, intent }
  if intent == :meant and press.slides { finish_entry() }
}

// Other presses do this by taking the focus. A slider takes it too late, and from a finger not at all.
fn finish_entry() {
  field = document.active_element else return
  if field.matches("input:not([type=range])") { field.blur() }
}

fn is_in(event: Event, selector: Str) -> Bool { event.target_element?.closest(selector) is not none }
