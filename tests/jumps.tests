import automation { Recorder, Settings }
import ../helpers { curve_of, diagonal }
import ./playing { playing, release_at, touch_at }

fn touched_at(time: Int) -> Recorder {
  var recorder = Recorder.new(
    diagonal(),
    Settings { mode: :touch, glide: 8, smoothing: 4, tolerance: 0.0 },
    time,
  )
  recorder.play()
  recorder.touch(100.0)
  recorder
}

test "a seek forward leaves the skipped time alone" {
  var recorder = touched_at(16)
  recorder.advance(32)
  expect recorder.seek(65) is not none
  expect recorder.value() == 100.0
  recorder.advance(70)
  expect recorder.stop() is not none
  expect recorder.curve() == curve_of([
    (0, 0.0),
    (15, 15.0),
    (16, 100.0),
    (31, 100.0),
    (32, 32.0),
    (64, 64.0),
    (65, 100.0),
    (70, 100.0),
    (78, 78.0),
    (128, 128.0),
  ])
}

test "a seek back records over the last pass, and glides to what that one wrote" {
  var recorder = touched_at(16)
  recorder.advance(32)
  _ = recorder.seek(16)
  recorder.move(50.0)
  recorder.advance(20)
  _ = recorder.stop()
  expect [16, 20, 24, 28, 31, 32].map(time => recorder.curve().value_at(time))
    == [50.0, 50.0, 75.0, 100.0, 100.0, 32.0]
}

test "a seek cuts a glide off, and doesn't carry it along" {
  var recorder = touched_at(16)
  release_at(edit recorder, 32)
  recorder.advance(37)
  _ = recorder.seek(0)
  expect recorder.value() == 0.0
  expect recorder.curve().value_at(36) == 70.0 and recorder.curve().value_at(37) == 37.0
  recorder.advance(10)
  expect recorder.stop() is none
}

test "scrubbing with the control held writes nothing" {
  var recorder = touched_at(16)
  if each(true, false) { _ = recorder.stop() }
  for time in [90, 3, 50] {
    recorder.move(F64(time))
    expect recorder.seek(time) is none
  }

  expect recorder.stop() is none and recorder.curve() == diagonal()
}

test "letting go just before a jump or a touch keeps even a tolerance of 0" {
  settings = Settings { mode: :touch, glide: 8, smoothing: 1, tolerance: 0.0 }
  var recorder = playing(settings, diagonal())

  // These are on one line to the last bit, so thinning can drop all but its ends.
  ramp = curve_of([(0, 0.0), (10, 1.0)])
  for time in 0..=10 { touch_at(edit recorder, time, ramp.value_at(time)) }

  recorder.release()
  if each(true, false) { recorder.touch(5.0) }
  _ = recorder.seek(0)
  for time in 0..10 {
    expect recorder.curve().value_at(time) == ramp.value_at(time)
  }
}
