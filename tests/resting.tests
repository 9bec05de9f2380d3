// A finger that rests on the control in trim mode, without moving it.

import automation { Curve, Recorder, Settings }
import ../helpers { curve_of }
import ./playing { touch_at }

const settings = Settings { mode: :trim, glide: 500, smoothing: 0, tolerance: 0.0 }

fn level() -> Curve { curve_of([(0, 0.2)]) }

fn playing(chosen: Settings = settings) -> Recorder {
  var recorder = Recorder.new(level(), chosen)
  recorder.play()
  recorder
}

test "a trim that rests overrides until its glide lands, but makes no edit" {
  var recorder = playing()
  for time in 0..3000 {
    if time == 1000 { recorder.touch(0.5) }
    if time == 1500 { recorder.move(0.5) }
    if time == 2000 { recorder.release() }
    expect recorder.is_overriding() == (1000 <= time < 2500)
    expect recorder.preview() == level()
    recorder.advance(time + 1)
  }

  expect recorder.stop() is none
}

test "a trim that rests through a loop makes no edit on either lap" {
  var recorder = playing()
  touch_at(edit recorder, 1000, 0.5)
  recorder.advance(4000)
  expect recorder.loop_to(0) is none
  recorder.advance(3000)
  expect recorder.stop() is none
}
