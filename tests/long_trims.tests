// Trims that outlast a loop, a pause or a glide.

import automation { Punch, Recorder, Settings }
import ../helpers { curve_of }
import ./playing {
  expect_heard, expect_shape, loop_at, move_at, playing, release_at, stop_at, touch_at,
}

const settings = Settings { mode: :trim, glide: 500, smoothing: 0, tolerance: 0.0 }

// One lap of 4000 ticks, trimmed by 0.3.
const raised_lap = [(-1, 0.2), (0, 0.5), (3999, 0.5), (4000, 0.2)]

// Trims by 0.3.
fn raise_at(edit recorder: Recorder, time: Int) {
  touch_at(edit recorder, time, 0.5)
  recorder.move(0.8)
}

test "a trim that glides back over the step from its first lap stays level" {
  var recorder = playing(settings)
  raise_at(edit recorder, 2000)
  _ = loop_at(edit recorder, 4000)
  if each(true, false) {
    expect_heard(edit recorder, 1900, [(0, 0.5)])
    recorder.release()
    expect_heard(edit recorder, 3000, [(0, 0.5)])
  } else {
    recorder.advance(1990)
  }

  expect_shape(stop_at(edit recorder, recorder.playhead), raised_lap)
}

test "a trim's glide follows the shape that the curve had at the touch" {
  var recorder = playing(settings, curve_of([(1900, 0.2), (2000, 0.4), (2100, 0.2)]))
  raise_at(edit recorder, 2000)
  _ = loop_at(edit recorder, 4000)
  move_at(edit recorder, 1600, 0.6)
  release_at(edit recorder, 1800)
  shape = [
    (-1, 0.2),
    (0, 0.5),
    (1599, 0.5),
    (1600, 0.3),
    (1800, 0.3),
    (1900, 0.34),
    (2000, 0.58),
    (2100, 0.42),
    (2300, 0.5),
    (3999, 0.5),
    (4000, 0.2),
  ]

  expect_heard(edit recorder, 3000, shape)
  expect_shape(stop_at(edit recorder, 3000), shape)
}

test "a punch-out doesn't play the step that a loop left in the last one" {
  var recorder = playing(settings, punch: Punch { start: 1000, end: 3000 })
  raise_at(edit recorder, 0)
  _ = loop_at(edit recorder, 2600)
  recorder.move(0.5)
  expect_heard(edit recorder, 3500, [(0, 0.2)])
  expect_shape(stop_at(edit recorder, 3500), [(0, 0.2)])
}

test "a trim's glide doesn't follow the one that a pause wrote" {
  var recorder = playing(settings)
  raise_at(edit recorder, 1000)
  _ = stop_at(edit recorder, 2000)
  recorder.play()
  move_at(edit recorder, 2100, 0.5)
  release_at(edit recorder, 2250)
  expect_heard(edit recorder, 3000, [(0, 0.2)])
  expect_shape(stop_at(edit recorder, 3000), [(999, 0.2), (1000, 0.5), (2099, 0.5), (2100, 0.2)])
}

test "a trim that's touched again as it glides back is the same trim on the next lap" {
  var recorder = playing(settings)
  raise_at(edit recorder, 1000)
  release_at(edit recorder, 2000)
  touch_at(edit recorder, 2010, 0.8)
  _ = loop_at(edit recorder, 4000)
  expect_heard(edit recorder, 4000, [(0, 0.494)])
  expect_shape(stop_at(edit recorder, 4000), [(-1, 0.2), (0, 0.494), (4000, 0.494), (4500, 0.2)])
}

test "a trim that's touched again on its second lap doesn't trim its first" {
  var recorder = playing(settings)
  raise_at(edit recorder, 2000)
  _ = loop_at(edit recorder, 4000)
  release_at(edit recorder, 1990)
  touch_at(edit recorder, 1995, 0.8)
  expect_heard(edit recorder, 3000, [(0, 0.5)])
  recorder.release()
  expect_shape(stop_at(edit recorder, 4500), raised_lap)
}

test "a touch on the landing is a new trim of all that was written" {
  var recorder = playing(settings)
  raise_at(edit recorder, 1000)
  release_at(edit recorder, 2000)
  touch_at(edit recorder, 2500, 0.8)
  recorder.move(0.9)
  _ = loop_at(edit recorder, 4000)
  expect_shape(stop_at(edit recorder, 4000), [
    (-1, 0.2),
    (0, 0.3),
    (999, 0.3),
    (1000, 0.6),
    (2000, 0.6),
    (2500, 0.3),
    (4000, 0.3),
    (4500, 0.2),
  ])
}

test "a trim that's carried on keeps an earlier one of its pass under it" {
  var recorder = playing(settings)
  raise_at(edit recorder, 500)
  release_at(edit recorder, 1000)
  raise_at(edit recorder, each(1500, 1501, 1800))
  release_at(edit recorder, 2000)
  touch_at(edit recorder, 2250, 0.8)
  for _ in 0..2 {
    _ = loop_at(edit recorder, 4000)
    expect_heard(edit recorder, 4000, [(499, 0.35), (500, 0.65), (1000, 0.65), (1500, 0.35)])
  }
}

test "a trim has an earlier touch of its pass under it on the next lap, with its slope" {
  var recorder = playing(settings)
  recorder.configure(Settings { ..settings, mode: :touch, lead: 100 })
  touch_at(edit recorder, 500, 0.7)
  release_at(edit recorder, 1000)
  recorder.advance(1600)
  recorder.configure(Settings { ..settings, lead: 100 })
  touch_at(edit recorder, 2000, 0.5)
  recorder.move(0.6)
  _ = loop_at(edit recorder, 4000)
  expect_shape(stop_at(edit recorder, 4000), [
    (-1, 0.2),
    (0, 0.3),
    (400, 0.3),
    (500, 0.8),
    (1000, 0.8),
    (1500, 0.3),
    (4000, 0.3),
    (4500, 0.2),
  ])
}

test "a touch on the landing ends the stroke before it with one more point" {
  (time, times) =
    each((2500, [0, 999, 1000, 2000, 2499, 2500].list()), (2501, [0, 999, 1000, 2000, 2500].list()))

  var recorder = playing(settings)
  raise_at(edit recorder, 1000)
  release_at(edit recorder, 2000)
  touch_at(edit recorder, time, 0.8)
  release_at(edit recorder, 2600)
  after = stop_at(edit recorder, 3500)
  expect after.points.map(point => point.time) == times
  expect_shape(after, [(999, 0.2), (1000, 0.5), (2000, 0.5), (2500, 0.2)])
}
