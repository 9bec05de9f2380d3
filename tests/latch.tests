import automation { Recorder, Settings }
import ../helpers { curve_of, diagonal }
import ./playing { loop_at }

const settings = Settings { mode: :latch, glide: 8, smoothing: 0, tolerance: 0.0 }

// Returns a recorder that was latched at 100 on tick 16, and has played on to 32.
fn latched() -> Recorder {
  var recorder = Recorder.new(diagonal(), settings, playhead: 16)
  recorder.play()
  recorder.touch(100.0)
  recorder.release()
  recorder.advance(32)
  recorder
}

test "a latch writes until it's stopped or unlatched, and then glides back" {
  var recorder = latched()
  expect recorder.value() == 100.0
  if each(true, false) {
    recorder.unlatch()
    recorder.advance(36)
    expect recorder.value() == 70.0
    recorder.advance(100)
  }

  _ = recorder.stop()
  expect recorder.curve()
    == curve_of([(0, 0.0), (15, 15.0), (16, 100.0), (32, 100.0), (40, 40.0), (128, 128.0)])

  recorder.play()
  recorder.advance(120)
  expect recorder.stop() is none
}

test "a latched control can be touched again, but not moved without a touch" {
  var recorder = latched()
  expect recorder.move(5.0) fails :not_held
  recorder.touch(7.0)
  recorder.release()
  recorder.advance(50)
  _ = recorder.stop()
  expect [31, 32, 50].map(time => recorder.curve().value_at(time)) == [100.0, 7.0, 7.0]
}

test "a latch carries around a loop, and writes nothing outside it" {
  var recorder = latched()
  expect recorder.loop_to(1) is not none
  expect recorder.value() == 100.0
  expect loop_at(edit recorder, 32, start: 1) is not none
  expect recorder.curve() == curve_of([(0, 0.0), (1, 100.0), (31, 100.0), (32, 32.0), (128, 128.0)])

  // Another lap at the same value changes nothing, and nor does a stop right at the loop's start.
  expect loop_at(edit recorder, 32, start: 1) is none
  expect recorder.stop() is none
}

test "a seek ends a latch" {
  var recorder = latched()
  _ = recorder.seek(80)
  recorder.advance(90)
  expect recorder.value() == 90.0 and recorder.stop() is none
}

test "a nudge while stopped doesn't latch" {
  var recorder = Recorder.new(diagonal(), settings)
  recorder.touch(100.0)
  recorder.release()
  recorder.play()
  recorder.advance(64)
  expect recorder.value() == 64.0 and recorder.stop() is none
}
