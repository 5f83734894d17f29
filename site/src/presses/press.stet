// Hears each press before any control does, and stops one that she doesn't mean. The three files
// that it asks each find one such kind: a scroll, an echo, or a press whose entry was refused.
import browser
import ./double_press
import ./gesture { Point }
import ./refusal

// What a press on an element does. A view says so in its markup, as in
// `data-press={press.Effect.slides}`, which holds for all inside it that has no mark of its own.
pub type Effect =
  // It may change the scheme, take a look or start a new history. This is assumed without a mark.
  | changes
  // It can do none of those, so a refused entry needn't stop it.
  | only_shows
  // It moves a slider or the bar, and has to finish an entry first.
  | slides

// Stet's toasts draw this button, which only shows something too, but can't be given a mark.
const dismiss_notice = "[aria-label=Dismiss]"

var latest_effect = Effect.changes

pub live is_meant =
  gesture.kind == :deliberate and not double_press.is_echo and not refusal.stops_press

pub fn listen() {
  window.on_pointerdown(event => hear_down(event), capture: true)
  window.on_pointermove(event => hear_move(event), capture: true)
  window.on_pointerup(_ => hear_up(), capture: true)
  window.on_pointercancel(_ => gesture.decide(:scroll), capture: true)
  window.on_mousedown(event => hear_mousedown(event), capture: true)
  window.on_click(event => hear_click(event), capture: true)
}

fn hear_down(event: browser.PointerEvent) {
  // A second finger makes it a pinch.
  if not event.is_primary { return gesture.decide(:scroll) }

  point = point_of(event)
  double_press.begin(point, is_in(event, "dialog"))
  gesture.begin(event.pointer_id, if event.pointer_type == "mouse" { none } else { point })
  refusal.begin()
  @latest_effect = effect_of(event)
}

fn hear_move(event: browser.PointerEvent) {
  advance(() => gesture.move(event.pointer_id, point_of(event)))
}

fn hear_up() {
  advance(() => gesture.decide(:deliberate))
  double_press.lift()
}

// `detail` counts the clicks in a row.
fn hear_mousedown(event: MouseEvent) {
  double_press.hear_count(event.detail)
  advance(() => gesture.decide(:deliberate))
  if double_press.is_echo { stop(event) }
}

// A click that comes from a key has a `detail` of 0, and is no part of the latest press.
fn hear_click(event: MouseEvent) {
  is_void = double_press.is_echo or (refusal.stops_press and is_on_button_that_changes(event))
  if is_void and event.detail > 0 { stop(event) }
}

// Takes a step that may show that the press is meant, which is when a slide finishes an entry.
fn advance(step: fn()) {
  was_meant = @is_meant
  step()
  if @is_meant and not was_meant and @latest_effect == :slides { finish_entry() }
}

// Other presses do this by taking the focus. A slider takes it too late, and from a finger not at
// all.
fn finish_entry() {
  field = document.active_element else return
  if field.matches("input:not([type=range])") { field.blur() }
}

fn stop(event: Event) {
  event.prevent_default()
  event.stop_immediate_propagation()
}

fn is_on_button_that_changes(event: Event) -> Bool {
  is_in(event, "button:not({dismiss_notice})") and effect_of(event) != :only_shows
}

fn effect_of(event: Event) -> Effect {
  mark =
    event.target_element?.closest("[data-press]")?.get_attribute("data-press") else return :changes
  Effect.from_name(mark) else panic("a mark is the name of an Effect")
}

fn is_in(event: Event, selector: Str) -> Bool {
  event.target_element?.closest(selector) is not none
}

fn point_of(event: MouseEvent) -> Point { Point { x: event.client_x, y: event.client_y } }
