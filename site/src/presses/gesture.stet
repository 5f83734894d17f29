// Tells a click, a tap or a sideways drag, which are deliberate, from a scroll or a pinch.

// How far a finger may stray and still be tapping. It's more than Chromium allows before it starts
// to scroll, so that a scroll isn't taken for a drag in the meantime.
const wobble = 16.0

pub data Point { x: F64, y: F64 }

// A finger is undecided until it lifts, or goes one way or the other.
pub type Kind = undecided | deliberate | scroll

// `landed` is where a finger or a pen came down. A mouse can't scroll or tap, so it has none.
data Gesture { pointer: Int, landed: Point?, kind: Kind = :undecided }

var latest: Gesture? = none

pub live kind = @latest?.kind
pub live is_by_finger = @latest?.landed is not none

pub fn begin(pointer: Int, landed: Point?) { @latest = Gesture { pointer, landed } }

pub fn move(pointer: Int, to: Point) {
  if @latest?.pointer != pointer { return }
  (across, along) = distance_to(to) else return
  if max(across, along) > wobble {
    decide(if across > along { :deliberate } else { :scroll })
  }
}

// Only the first decision about a gesture counts.
pub fn decide(found: Kind) {
  if @kind != :undecided { return }
  if edit @latest is some(gesture) { gesture.kind = found }
}

// How far a point is from where the latest finger landed, sideways and then up or down.
pub fn distance_to(point: Point) -> (F64, F64)? {
  landed = try @latest?.landed
  ((point.x - landed.x).abs(), (point.y - landed.y).abs())
}
