// What the control is doing, and what it has yet to write.

import ./hold { Glide, Hold }
import ./points { Time }

// A stroke goes through these in order, though it may skip some or be cut short.
pub type Control = reading | held(Hold) | latched(Hold) | released(Glide, Phase)

pub type Phase =
  | gliding

  // The playhead is on the landing, so the glide no longer overrides. Its stroke isn't written
  // until that tick has been played, since a touch or a jump there would end it a tick sooner. With
  // nothing to write, the control skips this and goes back to reading.
  | landed

// Where the stroke that's still to be written comes from.
pub type Unwritten = nothing | hold(read Hold) | glide(read Glide)

// This alone decides whether there is a stroke. A resting trim overrides, but writes nothing.
pub fn Control.unwritten(self) -> Unwritten {
  match self {
    :held(hold) | :latched(hold) if not hold.is_resting() => :hold(hold)
    :released(glide, _) if not glide.hold.is_resting() => :glide(glide)
    _ => :nothing
  }
}

// Whether it has been let go, and its glide lands no later than a time.
pub fn Control.lands_by(self, time: Time) -> Bool {
  self is :released(glide, _) and glide.landing() <= time
}

pub fn Control.land(edit self) {
  if edit self is :released(_, phase) { phase = :landed }
}

pub fn Control.is_overriding(self) -> Bool {
  match self {
    :reading | :released(_, :landed) => false
    :held(_) | :latched(_) | :released(_, :gliding) => true
  }
}

// Returns the hold of the unfinished stroke, whether or not it has been let go.
pub fn Control.hold(self) -> read Hold? {
  match self {
    :reading => none
    :held(hold) | :latched(hold) => hold
    :released(glide, _) => glide.hold
  }
}

// Returns where the slope up to the unfinished stroke begins, if it has one.
pub fn Control.slope_start(self) -> Time? { (try @hold()).slope_start }
