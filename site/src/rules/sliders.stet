// What's on the sliders, and what Undo would put back there.
import ./record { Part }
import ./scheme { Scheme }

pub data Setting { scheme: Scheme, held: List<Part> = [] }

pub type Sliders { pub readonly now: Setting, pub readonly undoes_to: Setting? }
  // Undo never discards her work. It lasts only while the sliders are as a suggestion left them,
  // and nothing but another suggestion brings it back.
  claim every method except [take_suggestion] { @undoes_to is none or identical(self, old self) }

pub fn Sliders.new(scheme: Scheme) -> Sliders {
  claim result.now == Setting { scheme } and result.undoes_to is none

  Sliders { now: Setting { scheme }, undoes_to: none }
}

// A press that leaves everything where it was isn't a change, so Undo outlasts it.
pub fn Sliders.adjust(edit self, wanted: Setting) {
  claim @now == wanted
  claim if wanted == old @now { @undoes_to == old @undoes_to }

  if wanted != @now { (@now, @undoes_to) = (wanted, none) }
}

pub fn Sliders.load(edit self, scheme: Scheme) {
  claim @now == Setting { scheme } and @undoes_to is none

  (@now, @undoes_to) = (Setting { scheme }, none)
}

pub fn Sliders.take_suggestion(edit self, scheme: Scheme) {
  claim @now == Setting { scheme } and @undoes_to == old @now

  @undoes_to = replace(edit @now, Setting { scheme })
}

pub fn Sliders.undo(edit self) {
  claim @now == (old @undoes_to else old @now) and @undoes_to is none

  if @undoes_to.take() is some(before) { @now = before }
}
