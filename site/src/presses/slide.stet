// A finger that lands on a slider or the plot may be starting to scroll. So the setting that a
// press proposes is kept back until the press turns out to be meant.
import ../rules/scheme { Percent }
import ./press

pub type Slide { is_pressed: Bool, proposed: Percent? }

pub fn Slide.new() -> Slide { Slide { is_pressed: false, proposed: none } }

pub fn Slide.begin(edit self) { @is_pressed = true }

pub fn Slide.propose(edit self, setting: Percent) { @proposed = setting }

// The setting to move to now, if there is one. What's proposed outside a press, as by a key,
// needn't wait.
pub fn Slide.take_move(edit self) -> Percent? {
  if @is_pressed and not press.is_meant { return none }
  @proposed.take()
}

// Whatever is still kept back wasn't meant.
pub fn Slide.end(edit self) { self = Slide() }
