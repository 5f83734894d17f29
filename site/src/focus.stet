// Asks the browser about the focus. This is a file of its own because `stet test` takes a file that
// imports browser for a whole page, and fails its tests over the limits in package.stet.
import browser

pub fn is_on_target(event: EventHandle) -> Bool {
  browser.event_of(event)?.target_element?.matches(":focus") == true
}
