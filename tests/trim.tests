import automation { Curve, Recorder, Settings }
import ../helpers { curve_of, diagonal }
import ./playing { loop_at, playing, release_at, touch_at }

const settings = Settings { mode: :trim, glide: 8, smoothing: 0, tolerance: 0.0 }

// Returns a recorder whose control was touched at tick 16 and raised by 10.
fn raised(curve: Curve, chosen: Settings = settings) -> Recorder {
  var recorder = Recorder.new(curve, chosen, playhead: 16)
  recorder.play()
  recorder.touch(500.0)
  expect recorder.value() == curve.value_at(16)
  recorder.move(510.0)
  recorder
}

test "a trim adds the control's movement to the curve, and fades out along its shape" {
  var recorder = raised(curve_of([(0, 0.0), (16, 0.0), (24, 8.0), (32, 0.0), (36, 4.0), (40, 0.0)]))
  recorder.advance(20)
  expect recorder.value() == 14.0
  release_at(edit recorder, 32)
  recorder.advance(36)
  expect recorder.value() == 9.0
  _ = recorder.stop()
  expect recorder.curve()
    == curve_of([(0, 0.0), (15, 0.0), (16, 10.0), (24, 18.0), (32, 10.0), (36, 9.0), (40, 0.0)])
}

test "a trim keeps details of the curve that are smaller than the tolerance" {
  curve = curve_of([(20, 0.0), (21, 0.25), (22, 0.0)])
  var recorder = raised(curve, Settings { ..settings, tolerance: 1.0 })
  recorder.advance(32)
  _ = recorder.stop()
  expect [20, 21, 22].map(time => recorder.curve().value_at(time)) == [10.0, 10.25, 10.0]
}

test "a trim that's held through a loop doesn't add up" {
  var recorder = raised(diagonal())
  for _ in 0..5 {
    expect recorder.value() == 26.0
    _ = loop_at(edit recorder, 32, start: 16)
  }

  expect recorder.curve().value_at(16) == 26.0
}

test "a new touch trims what the last pass wrote" {
  var recorder = raised(diagonal())
  release_at(edit recorder, 32)
  _ = recorder.loop_to(16)
  recorder.touch(0.0)
  recorder.move(10.0)
  expect recorder.value() == 36.0
}

test "a touch during a glide takes over the offset that's left" {
  var recorder = raised(diagonal())
  release_at(edit recorder, 32)
  touch_at(edit recorder, 36, -3.0)
  expect recorder.value() == 41.0
  recorder.advance(64)
  expect recorder.value() == 69.0
}

test "a trim follows a move of any size up to its limit" {
  distance = each(1.0, -1.0) * 10.0.powi(each(-300..290))
  var recorder = playing(settings, Curve.new([]))
  recorder.touch(-distance)
  recorder.move(distance)
  expect recorder.value() == 2.0 * distance
  recorder.advance(2)
  _ = recorder.stop()
  expect recorder.curve().value_at(1) == 2.0 * distance
}

test "a trim can't make a value infinite" {
  var recorder = raised(curve_of([(0, F64.max_value())]))
  expect recorder.move(F64.max_value()) fails :bad_value
  recorder.move(1e290)
  recorder.advance(32)
  _ = recorder.stop()
  expect recorder.curve().points.all(point => point.value.is_finite())
}

test "a trim that's let go on a later lap closes its gap to what the last lap wrote" {
  var recorder = raised(curve_of([(16, 0.0), (20, 8.0), (24, 0.0)]))
  _ = loop_at(edit recorder, 32, start: 16)
  recorder.move(514.0)
  recorder.release()
  for (time, value) in [(16, 14.0), (18, 17.0), (20, 20.0), (24, 10.0)] {
    recorder.advance(time)
    expect recorder.value() == value
  }
}

test "a trim that interrupts its glide replaces the stroke before it on the next lap" {
  var recorder = raised(diagonal())
  release_at(edit recorder, 32)
  touch_at(edit recorder, 36, 0.0)
  _ = recorder.loop_to(16)
  expect recorder.value() == 16.0 + 5.0
}
