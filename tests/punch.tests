import automation { Curve, Mode, Punch, Recorder, Settings }
import ../helpers { curve_of }

const settings = Settings { mode: :touch, glide: 100, smoothing: 0, tolerance: 0.0 }
const chorus = Punch { start: 1000, end: 2000 }

fn level() -> Curve { curve_of([(0, 0.5)]) }

// Returns a recorder with a range, that's playing from 0.
fn punched(chosen: Settings = settings, punch: Punch = chorus, curve: Curve = level()) -> Recorder {
  var recorder = Recorder.new(curve, chosen)
  recorder.set_punch(punch)
  recorder.play()
  recorder
}

test "a range can be set, read and cleared" {
  expect Recorder.new(level(), settings).punch is none
  var recorder = punched()
  expect recorder.punch == chorus
  recorder.set_punch(none)
  expect recorder.punch is none
  recorder.configure(Settings { ..settings, glide: 1000 })
}

test "a range has to be longer than the glide" {
  var recorder = punched()
  expect recorder.set_punch(Punch { start: 1000, end: each(1100, 1000, 0) }) fails :bad_value
  expect recorder.configure(Settings { ..settings, glide: 1000 }) fails :bad_value
  expect recorder.punch == chorus and recorder.settings == settings

  recorder.set_punch(Punch { start: 1000, end: 1101 })
  recorder.set_punch(chorus)
  recorder.configure(Settings { ..settings, glide: 999 })
}

test "the range can't change while the control or its glide overrides the curve" {
  var recorder = punched()
  recorder.advance(1200)
  recorder.touch(0.9)
  if each(true, false) { recorder.release() }
  recorder.advance(1299)
  expect recorder.set_punch(none) fails :recording
  expect recorder.set_punch(Punch { start: 0, end: 3000 }) fails :recording
}

test "a new range has to take in all that the pass has written" {
  var recorder = Recorder.new(level(), settings)
  recorder.play()
  for start in [1000, 1700] {
    recorder.advance(start)
    recorder.touch(0.9)
    recorder.advance(start + 200)
    recorder.release()
  }

  recorder.advance(each(2000, 2500))
  expect recorder.set_punch(Punch { start: 1001, end: 2000 }) fails :recording
  expect recorder.set_punch(Punch { start: 1000, end: 1999 }) fails :recording
  recorder.set_punch(chorus)
  recorder.set_punch(none)

  expect recorder.loop_to(0) is not none
  recorder.set_punch(Punch { start: 3000, end: 4000 })
}
