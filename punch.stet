// The part of the timeline that recording may change.

import ./points { Ticks, Time }

// The end is the first tick outside the range.
pub data Punch { start: Time, end: Time }

// Whether the range is longer than a glide, which leaves at least a tick for the control.
pub fn Punch.outlasts(self, glide: Ticks) -> Bool { @end - @start > glide }

// Returns the punch-out: the tick where a glide has to begin to land on the end.
pub fn Punch.out(self, glide: Ticks) -> Time {
  proved require @outlasts(glide)

  @end - glide
}
