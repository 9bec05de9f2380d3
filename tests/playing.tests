// Shorthand for the tests that play a session by hand.

import automation { Curve, Edit, Punch, Recorder, Settings }
import ../helpers { curve_of }

pub fn level(value: F64 = 0.2) -> Curve { curve_of([(0, value)]) }

// Returns a recorder that's playing from 0.
pub fn playing(settings: Settings, curve: Curve = level(), punch: Punch? = none) -> Recorder {
  var recorder = Recorder.new(curve, settings)
  recorder.set_punch(punch)
  recorder.play()
  recorder
}

pub fn touch_at(edit recorder: Recorder, time: Int, value: F64) {
  recorder.advance(time)
  recorder.touch(value)
}

pub fn move_at(edit recorder: Recorder, time: Int, value: F64) {
  recorder.advance(time)
  recorder.move(value)
}

pub fn release_at(edit recorder: Recorder, time: Int) {
  recorder.advance(time)
  recorder.release()
}

// Plays on to the end of a loop, and goes back to its start.
pub fn loop_at(edit recorder: Recorder, end: Int, start: Int = 0) -> Edit? {
  recorder.advance(end)
  recorder.loop_to(start)
}

// Returns the curve that a stop at a time leaves, which has to match the preview.
pub fn stop_at(edit recorder: Recorder, time: Int) -> Curve {
  recorder.advance(time)
  preview = recorder.preview()
  _ = recorder.stop()
  expect recorder.curve() == preview
  preview
}

// Plays on a tick at a time, and expects to hear a curve with these points.
pub fn expect_heard(edit recorder: Recorder, to: Int, pairs: [(Int, F64)]) {
  expected = curve_of(pairs)
  for time in recorder.playhead..=to {
    recorder.advance(time)
    expect recorder.value().is_near(expected.value_at(time), 1e-12)
  }
}

// Expects the same value as a curve with these points, at every tick of the song.
pub fn expect_shape(curve: Curve, pairs: [(Int, F64)]) {
  expected = curve_of(pairs)
  for time in -10..=5000 {
    expect curve.value_at(time).is_near(expected.value_at(time), 1e-12)
  }
}
