// Finds an echo, which is the rest of a double click or tap whose first half closed a dialog. It
// would otherwise land on whatever the dialog had covered.
import ./gesture { Point }

// The browser counts a mouse's clicks in time for us, but not a finger's taps.
const double_tap_time = 500ms
const double_tap_reach = 30.0

data Press { is_in_dialog: Bool, follows_dialog: Bool, is_echo: Bool }

var latest: Press? = none

pub live is_echo = @latest?.is_echo == true

// This measures from where the last press landed, so call it before `gesture.begin`.
pub fn begin(point: Point, is_in_dialog: Bool) {
  follows_dialog = not is_in_dialog and (@latest?.is_in_dialog == true or @is_echo)
  @latest = Press { is_in_dialog, follows_dialog, is_echo: follows_dialog and is_second_tap(point) }
}

// A finger's count is passed over, since it comes only once its gesture has been decided.
pub fn hear_count(clicks_in_a_row: Int) {
  if clicks_in_a_row <= 1 or gesture.kind != :undecided { return }
  if edit @latest is some(press) and press.follows_dialog { press.is_echo = true }
}

pub fn lift() {
  if gesture.is_by_finger { wait_for_second_tap() }
}

action wait_for_second_tap() {
  restart if running

  await sleep(double_tap_time)
}

fn is_second_tap(point: Point) -> Bool {
  (across, along) = gesture.distance_to(point) else return false
  wait_for_second_tap.running and max(across, along) <= double_tap_reach
}
