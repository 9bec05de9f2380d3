import automation { Curve, Punch, Recorder, Refusal, Settings }
import ../helpers { curve_of, diagonal }
import ./playing {
  expect_heard, expect_shape, level, loop_at, move_at, playing, release_at, stop_at, touch_at,
}

const settings = Settings { mode: :trim, glide: 500, smoothing: 0, tolerance: 0.0 }

// With a glide this short and whole values, a test can expect exact answers.
const quick = Settings { ..settings, glide: 8 }

// One lap of 4000 ticks, trimmed by 0.3.
const raised_lap = [(-1, 0.2), (0, 0.5), (3999, 0.5), (4000, 0.2)]

// Returns a recorder whose control was touched at tick 16 and raised by 10.
fn raised(curve: Curve, chosen: Settings = quick) -> Recorder {
  var recorder = Recorder.new(curve, chosen, playhead: 16)
  recorder.play()
  recorder.touch(500.0)
  expect recorder.value() == curve.value_at(16)
  recorder.move(510.0)
  recorder
}

// Trims by 0.3.
fn raise_at(edit recorder: Recorder, time: Int) {
  touch_at(edit recorder, time, 0.5)
  recorder.move(0.8)
}

// ## Adding an offset

test "a trim adds the control's movement to the curve, and fades out along its shape" {
  var recorder = raised(curve_of([(0, 0.0), (16, 0.0), (24, 8.0), (32, 0.0), (36, 4.0), (40, 0.0)]))
  recorder.advance(20)
  expect recorder.value() == 14.0
  release_at(edit recorder, 32)
  recorder.advance(36)
  expect recorder.value() == 9.0
  _ = recorder.stop()
  expect recorder.curve()
    == curve_of([(0, 0.0), (15, 0.0), (16, 10.0), (24, 18.0), (32, 10.0), (36, 9.0), (40, 0.0)])
}

test "a trim keeps details of the curve that are smaller than the tolerance" {
  curve = curve_of([(20, 0.0), (21, 0.25), (22, 0.0)])
  var recorder = raised(curve, Settings { ..quick, tolerance: 1.0 })
  recorder.advance(32)
  _ = recorder.stop()
  expect [20, 21, 22].map(time => recorder.curve().value_at(time)) == [10.0, 10.25, 10.0]
}

test "a trim follows a move of any size up to its limit" {
  distance = each(1.0, -1.0) * 10.0.powi(each(-300..290))
  var recorder = playing(quick, Curve.new([]))
  recorder.touch(-distance)
  recorder.move(distance)
  expect recorder.value() == 2.0 * distance
  recorder.advance(2)
  _ = recorder.stop()
  expect recorder.curve().value_at(1) == 2.0 * distance
}

test "a trim can't make a value infinite" {
  var recorder = raised(curve_of([(0, F64.max_value())]))
  expect recorder.move(F64.max_value()) fails :bad_value
  recorder.move(1e290)
  recorder.advance(32)
  _ = recorder.stop()
  expect recorder.curve().points.all(point => point.value.is_finite())
}

// ## Holding through a loop or a pause

test "a trim that's held through a loop doesn't add up" {
  var recorder = raised(diagonal())
  for _ in 0..5 {
    expect recorder.value() == 26.0
    _ = loop_at(edit recorder, 32, start: 16)
  }

  expect recorder.curve().value_at(16) == 26.0
}

test "a trim that's let go on a later lap closes its gap to what the last lap wrote" {
  var recorder = raised(curve_of([(16, 0.0), (20, 8.0), (24, 0.0)]))
  _ = loop_at(edit recorder, 32, start: 16)
  recorder.move(514.0)
  recorder.release()
  for (time, value) in [(16, 14.0), (18, 17.0), (20, 20.0), (24, 10.0)] {
    recorder.advance(time)
    expect recorder.value() == value
  }
}

test "a trim that glides back over the step from its first lap stays level" {
  var recorder = playing(settings)
  raise_at(edit recorder, 2000)
  _ = loop_at(edit recorder, 4000)
  if each(true, false) {
    expect_heard(edit recorder, 1900, [(0, 0.5)])
    recorder.release()
    expect_heard(edit recorder, 3000, [(0, 0.5)])
  } else {
    recorder.advance(1990)
  }

  expect_shape(stop_at(edit recorder, recorder.playhead), raised_lap)
}

test "a trim's glide follows the shape that the curve had at the touch" {
  var recorder = playing(settings, curve_of([(1900, 0.2), (2000, 0.4), (2100, 0.2)]))
  raise_at(edit recorder, 2000)
  _ = loop_at(edit recorder, 4000)
  move_at(edit recorder, 1600, 0.6)
  release_at(edit recorder, 1800)
  shape = [
    (-1, 0.2),
    (0, 0.5),
    (1599, 0.5),
    (1600, 0.3),
    (1800, 0.3),
    (1900, 0.34),
    (2000, 0.58),
    (2100, 0.42),
    (2300, 0.5),
    (3999, 0.5),
    (4000, 0.2),
  ]

  expect_heard(edit recorder, 3000, shape)
  expect_shape(stop_at(edit recorder, 3000), shape)
}

test "a punch-out doesn't play the step that a loop left in the last one" {
  var recorder = playing(settings, punch: Punch { start: 1000, end: 3000 })
  raise_at(edit recorder, 0)
  _ = loop_at(edit recorder, 2600)
  recorder.move(0.5)
  expect_heard(edit recorder, 3500, [(0, 0.2)])
  expect_shape(stop_at(edit recorder, 3500), [(0, 0.2)])
}

test "a trim's glide doesn't follow the one that a pause wrote" {
  var recorder = playing(settings)
  raise_at(edit recorder, 1000)
  _ = stop_at(edit recorder, 2000)
  recorder.play()
  move_at(edit recorder, 2100, 0.5)
  release_at(edit recorder, 2250)
  expect_heard(edit recorder, 3000, [(0, 0.2)])
  expect_shape(stop_at(edit recorder, 3000), [(999, 0.2), (1000, 0.5), (2099, 0.5), (2100, 0.2)])
}

// ## Touching during the glide

test "a touch during a glide takes over the offset that's left" {
  var recorder = raised(diagonal())
  release_at(edit recorder, 32)
  touch_at(edit recorder, 36, -3.0)
  expect recorder.value() == 41.0
  recorder.advance(64)
  expect recorder.value() == 69.0
}

test "a trim that interrupts its glide replaces the stroke before it on the next lap" {
  var recorder = raised(diagonal())
  release_at(edit recorder, 32)
  touch_at(edit recorder, 36, 0.0)
  _ = recorder.loop_to(16)
  expect recorder.value() == 16.0 + 5.0
}

test "a trim that's touched again as it glides back is the same trim on the next lap" {
  var recorder = playing(settings)
  raise_at(edit recorder, 1000)
  release_at(edit recorder, 2000)
  touch_at(edit recorder, 2010, 0.8)
  _ = loop_at(edit recorder, 4000)
  expect_heard(edit recorder, 4000, [(0, 0.494)])
  expect_shape(stop_at(edit recorder, 4000), [(-1, 0.2), (0, 0.494), (4000, 0.494), (4500, 0.2)])
}

test "a trim that's touched again on its second lap doesn't trim its first" {
  var recorder = playing(settings)
  raise_at(edit recorder, 2000)
  _ = loop_at(edit recorder, 4000)
  release_at(edit recorder, 1990)
  touch_at(edit recorder, 1995, 0.8)
  expect_heard(edit recorder, 3000, [(0, 0.5)])
  recorder.release()
  expect_shape(stop_at(edit recorder, 4500), raised_lap)
}

test "a trim that's carried on keeps an earlier one of its pass under it" {
  var recorder = playing(settings)
  raise_at(edit recorder, 500)
  release_at(edit recorder, 1000)
  raise_at(edit recorder, each(1500, 1501, 1800))
  release_at(edit recorder, 2000)
  touch_at(edit recorder, 2250, 0.8)
  for _ in 0..2 {
    _ = loop_at(edit recorder, 4000)
    expect_heard(edit recorder, 4000, [(499, 0.35), (500, 0.65), (1000, 0.65), (1500, 0.35)])
  }
}

// ## Beginning a new trim

test "a new touch trims what the last pass wrote" {
  var recorder = raised(diagonal())
  release_at(edit recorder, 32)
  _ = recorder.loop_to(16)
  recorder.touch(0.0)
  recorder.move(10.0)
  expect recorder.value() == 36.0
}

test "a touch on the landing is a new trim of all that was written" {
  var recorder = playing(settings)
  raise_at(edit recorder, 1000)
  release_at(edit recorder, 2000)
  touch_at(edit recorder, 2500, 0.8)
  recorder.move(0.9)
  _ = loop_at(edit recorder, 4000)
  expect_shape(stop_at(edit recorder, 4000), [
    (-1, 0.2),
    (0, 0.3),
    (999, 0.3),
    (1000, 0.6),
    (2000, 0.6),
    (2500, 0.3),
    (4000, 0.3),
    (4500, 0.2),
  ])
}

test "a touch on the landing ends the stroke before it with one more point" {
  (time, times) =
    each((2500, [0, 999, 1000, 2000, 2499, 2500].list()), (2501, [0, 999, 1000, 2000, 2500].list()))

  var recorder = playing(settings)
  raise_at(edit recorder, 1000)
  release_at(edit recorder, 2000)
  touch_at(edit recorder, time, 0.8)
  release_at(edit recorder, 2600)
  after = stop_at(edit recorder, 3500)
  expect after.points.map(point => point.time) == times
  expect_shape(after, [(999, 0.2), (1000, 0.5), (2000, 0.5), (2500, 0.2)])
}

test "a trim has an earlier touch of its pass under it on the next lap, with its slope" {
  var recorder = playing(settings)
  recorder.configure(Settings { ..settings, mode: :touch, lead: 100 })
  touch_at(edit recorder, 500, 0.7)
  release_at(edit recorder, 1000)
  recorder.advance(1600)
  recorder.configure(Settings { ..settings, lead: 100 })
  touch_at(edit recorder, 2000, 0.5)
  recorder.move(0.6)
  _ = loop_at(edit recorder, 4000)
  expect_shape(stop_at(edit recorder, 4000), [
    (-1, 0.2),
    (0, 0.3),
    (400, 0.3),
    (500, 0.8),
    (1000, 0.8),
    (1500, 0.3),
    (4000, 0.3),
    (4500, 0.2),
  ])
}

// ## Resting

test "a trim that rests overrides until its glide lands, but makes no edit" {
  var recorder = playing(settings)
  for time in 0..3000 {
    if time == 1000 { recorder.touch(0.5) }
    if time == 1500 { recorder.move(0.5) }
    if time == 2000 { recorder.release() }
    expect recorder.is_overriding() == (1000 <= time < 2500)
    expect recorder.preview() == level()
    recorder.advance(time + 1)
  }

  expect recorder.stop() is none
}

test "a trim that rests through a loop makes no edit on either lap" {
  var recorder = playing(settings)
  touch_at(edit recorder, 1000, 0.5)
  expect loop_at(edit recorder, 4000) is none
  recorder.advance(3000)
  expect recorder.stop() is none
}

test "a trim that rests through its glide and a new touch still makes no edit" {
  curve = curve_of([(0, 0.1), (2300, 0.7), (7000, 0.3)])
  var recorder = playing(settings, curve)
  for time in 1000..3000 by 7 {
    touch_at(edit recorder, time, F64(time))
    release_at(edit recorder, time + 3)
  }

  expect stop_at(edit recorder, 3000) == curve
}

test "a trim that rested doesn't hold up an undo, from its landing on" {
  glide = each(0, 500)
  var recorder = playing(Settings { ..settings, glide })
  recorder.touch(0.5)
  recorder.move(0.8)
  release_at(edit recorder, 100)
  change = recorder.loop_to(0) else panic("no edit")
  touch_at(edit recorder, 1000, 0.5)
  recorder.advance(2000)
  expect recorder.undo(change) fails Refusal.recording
  recorder.release()
  recorder.advance(2000 + glide)
  recorder.undo(change)
  expect recorder.curve() == level()
}

test "a trim that moves after a rest is written from its touch" {
  var recorder = playing(settings)
  touch_at(edit recorder, 1000, 0.5)
  move_at(edit recorder, 1500, 0.8)
  release_at(edit recorder, 2000)
  recorder.advance(2600)
  expect recorder.set_punch(Punch { start: 1001, end: 3000 }) fails :recording
  recorder.set_punch(Punch { start: 1000, end: 3000 })
}

test "a trim that moves and comes straight back has moved" {
  var recorder = playing(settings)
  touch_at(edit recorder, 1000, 0.5)
  move_at(edit recorder, 1500, 0.8)
  recorder.move(0.5)
  release_at(edit recorder, 2000)
  recorder.advance(3000)
  expect recorder.stop() is not none
  expect recorder.curve() == curve_of([(0, 0.2), (1000, 0.2), (2000, 0.2), (2500, 0.2)])
}

test "a trim that has moved goes on writing at an offset of 0" {
  var recorder = playing(settings)
  touch_at(edit recorder, 1000, 0.5)
  expect loop_at(edit recorder, 4000) is none
  recorder.move(0.8)
  _ = loop_at(edit recorder, 4000)
  expect recorder.curve().value_at(500).is_near(0.5, 1e-12)
  recorder.move(0.5)
  _ = loop_at(edit recorder, 4000)
  expect_shape(recorder.curve(), [(0, 0.2)])
}
