// Follows each press on the page, to tell whether she's asking for anything by it.
import browser
import widgets/toasts

// How far a finger may stray and still be tapping. It's more than Chromium allows before it starts
// to scroll, so that a scroll isn't taken for a drag in the meantime.
const wobble = 16.0

// The browser counts a mouse's clicks in time for us, but not a finger's taps.
const double_tap_time = 500ms
const double_tap_reach = 30.0

// What a press on an element does. A view says so in its markup, as in
// `data-press={press.Effect.slides}`, which holds for all inside it that has no mark of its own.
pub type Effect =
  // It may change the scheme, take a look or start a new history. This is assumed without a mark.
  | changes
  // It can do none of those, so a refused entry needn't stop it.
  | only_shows
  // It moves a slider or the bar, and has to finish an entry first.
  | slides

// Stet's toasts draw this button, which only shows something too, but can't be given a mark.
const dismiss_notice = "[aria-label=Dismiss]"

// A finger is undecided until it lifts, or goes one way or the other. An echo is the rest of a
// double press whose first half closed a dialog.
type Intent = undecided | meant | scroll | refused | echo

data Press {
  pointer: Int,
  slides: Bool,
  is_in_dialog: Bool,
  follows_dialog: Bool,
  // Where a finger or a pen came down. A mouse can't scroll or tap, so it has none.
  landed: (F64, F64)?,
  intent: Intent = :undecided,
}

var latest: Press? = none

pub live is_meant = @latest?.intent == :meant

// These capture their events, so that they hear each one before any control does.
pub fn listen() {
  window.on_pointerdown(event => begin(event), capture: true)
  window.on_pointermove(event => move(event), capture: true)
  window.on_pointerup(_ => lift(), capture: true)
  window.on_pointercancel(_ => decide(:scroll), capture: true)
  window.on_mousedown(event => hear_mousedown(event), capture: true)
  window.on_click(event => hear_click(event), capture: true)
}

// Gives the reason, and stops the press that finished the entry. If it was a key that did, the
// latest press is over already.
pub fn refuse_entry(reason: Str) {
  toasts.show(reason, kind: :error)
  if edit @latest is some(press) { press.intent = :refused }
}

fn begin(event: browser.PointerEvent) {
  // A second finger makes it a pinch.
  if not event.is_primary { return decide(:scroll) }

  is_in_dialog = is_in(event, "dialog")
  follows_dialog =
    not is_in_dialog and @latest is some(last) and (last.is_in_dialog or last.intent == :echo)
  is_echo = follows_dialog and is_second_tap(event)
  @latest = Press {
    pointer: event.pointer_id,
    slides: effect_of(event) == :slides,
    is_in_dialog,
    follows_dialog,
    landed: if event.pointer_type == "mouse" { none } else { (event.client_x, event.client_y) },
  }

  if is_echo { decide(:echo) }
}

fn is_second_tap(event: MouseEvent) -> Bool {
  (across, along) = distance_to(event) else return false
  wait_for_second_tap.running and max(across, along) <= double_tap_reach
}

// How far the event is from where the latest finger landed, sideways and then up or down.
fn distance_to(event: MouseEvent) -> (F64, F64)? {
  (x, y) = try @latest?.landed
  ((event.client_x - x).abs(), (event.client_y - y).abs())
}

fn move(event: browser.PointerEvent) {
  if @latest?.pointer != event.pointer_id { return }
  (across, along) = distance_to(event) else return
  if max(across, along) > wobble {
    decide(if across > along { :meant } else { :scroll })
  }
}

fn lift() {
  decide(:meant)
  if @latest?.landed is not none { wait_for_second_tap() }
}

action wait_for_second_tap() {
  restart if running

  await sleep(double_tap_time)
}

// `detail` counts the clicks in a row, and is 0 for one that comes from a key.
fn hear_mousedown(event: MouseEvent) {
  decide(if @latest?.follows_dialog == true and event.detail > 1 { :echo } else { :meant })
  if @latest?.intent == :echo { stop(event) }
}

fn hear_click(event: MouseEvent) {
  intent = @latest?.intent
  is_void = intent == :echo or (intent == :refused and is_on_button_that_changes(event))
  if is_void and event.detail > 0 { stop(event) }
}

fn decide(intent: Intent) {
  press = @latest else return
  if press.intent != :undecided { return }
  @latest = Press { ..press, intent }
  if intent == :meant and press.slides { finish_entry() }
}

// Other presses do this by taking the focus. A slider takes it too late, and from a finger not at
// all.
fn finish_entry() {
  field = document.active_element else return
  if field.matches("input:not([type=range])") { field.blur() }
}

fn stop(event: Event) {
  event.prevent_default()
  event.stop_immediate_propagation()
}

fn is_on_button_that_changes(event: Event) -> Bool {
  is_in(event, "button:not({dismiss_notice})") and effect_of(event) != :only_shows
}

fn effect_of(event: Event) -> Effect {
  mark =
    event.target_element?.closest("[data-press]")?.get_attribute("data-press") else return :changes
  Effect.from_name(mark) else panic("a mark is the name of an Effect")
}

fn is_in(event: Event, selector: Str) -> Bool {
  event.target_element?.closest(selector) is not none
}
