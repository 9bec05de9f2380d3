import automation { Mode, Punch, Recorder, Settings }
import ../helpers { curve_of }
import ./playing {
  expect_heard, expect_shape, level, loop_at, move_at, playing, release_at, stop_at, touch_at,
}

const settings = Settings { mode: :touch, glide: 100, smoothing: 0, tolerance: 0.0 }
const chorus = Punch { start: 1000, end: 2000 }
const halfway = level(0.5)

test "a range can be set, read and cleared" {
  expect Recorder.new(halfway, settings).punch is none
  var recorder = playing(settings, halfway, chorus)
  expect recorder.punch == chorus
  recorder.set_punch(none)
  expect recorder.punch is none
  recorder.configure(Settings { ..settings, glide: 1000 })
}

test "a range has to be longer than the glide" {
  var recorder = playing(settings, halfway, chorus)
  expect recorder.set_punch(Punch { start: 1000, end: each(1100, 1000, 0) }) fails :bad_value
  expect recorder.configure(Settings { ..settings, glide: 1000 }) fails :bad_value
  expect recorder.punch == chorus and recorder.settings == settings

  recorder.set_punch(Punch { start: 1000, end: 1101 })
  recorder.set_punch(chorus)
  recorder.configure(Settings { ..settings, glide: 999 })
}

test "the range can't change while the control or its glide overrides the curve" {
  var recorder = playing(settings, halfway, chorus)
  touch_at(edit recorder, 1200, 0.9)
  if each(true, false) { recorder.release() }
  recorder.advance(1299)
  expect recorder.set_punch(none) fails :recording
  expect recorder.set_punch(Punch { start: 0, end: 3000 }) fails :recording
}

test "a new range has to take in all that the pass has written" {
  var recorder = playing(settings, halfway)
  for start in [1000, 1700] {
    touch_at(edit recorder, start, 0.9)
    release_at(edit recorder, start + 200)
  }

  recorder.advance(each(2000, 2500))
  expect recorder.set_punch(Punch { start: 1001, end: 2000 }) fails :recording
  expect recorder.set_punch(Punch { start: 1000, end: 1999 }) fails :recording
  recorder.set_punch(chorus)
  recorder.set_punch(none)

  expect recorder.loop_to(0) is not none
  recorder.set_punch(Punch { start: 3000, end: 4000 })
}

test "a tick that was overridden counts as written, even if it kept its value" {
  var recorder = playing(Settings { ..settings, glide: 0 }, halfway)
  touch_at(edit recorder, 1500, 0.5)
  release_at(edit recorder, 2001)
  if each(true, false) {
    recorder.touch(0.5)
    recorder.release()
  }

  expect recorder.set_punch(chorus) fails :recording
}

test "a latch ends at the punch-out, so the next lap plays the ride back" {
  var recorder = playing(Settings { ..settings, mode: :latch }, halfway, chorus)
  _ = recorder.seek(1000)
  touch_at(edit recorder, 1200, 0.8)
  move_at(edit recorder, 1500, 0.6)
  release_at(edit recorder, each(1600, 1950))
  expect loop_at(edit recorder, 2000, start: 1000) is not none
  expect_shape(recorder.curve(), [
    (1199, 0.5),
    (1200, 0.8),
    (1499, 0.8),
    (1500, 0.6),
    (1900, 0.6),
    (2000, 0.5),
  ])

  for time in 1000..=2000 {
    recorder.advance(time)
    expect recorder.value() == recorder.curve().value_at(time)
  }

  expect recorder.loop_to(1000) is none
}

test "a latch only survives a loop from and to ticks where it takes effect" {
  (from, to, survives) = each(
    (1899, 1000, true),
    (1899, 1899, true),
    (1899, 999, false),
    (1899, 1900, false),
    (1900, 1000, false),
  )

  var recorder = playing(Settings { ..settings, mode: :latch }, halfway, chorus)
  touch_at(edit recorder, 1200, 0.8)
  recorder.release()
  _ = loop_at(edit recorder, from, start: to)
  expect recorder.is_overriding() == survives and not recorder.is_waiting()
}

test "a touch that waits doesn't cut a glide short" {
  var recorder = playing(settings, halfway, chorus)
  touch_at(edit recorder, 1500, 0.9)
  release_at(edit recorder, 1880)
  touch_at(edit recorder, 1930, 0.1)
  expect recorder.is_waiting() and recorder.value().is_near(0.7, 1e-12)
  recorder.advance(1950)
  preview = recorder.preview()
  _ = recorder.stop()
  expect recorder.curve() == preview
  expect_shape(preview, [(1499, 0.5), (1500, 0.9), (1880, 0.9), (1980, 0.5)])

  // While stopped, it's heard anywhere.
  expect recorder.value() == 0.1 and not recorder.is_waiting()
  recorder.play()
  expect recorder.is_waiting() and not recorder.is_overriding()
}

test "a waiting control blocks changes, and doesn't latch" {
  var recorder = playing(Settings { ..settings, mode: :latch }, halfway, chorus)
  touch_at(edit recorder, 200, 0.9)
  recorder.advance(500)
  expect recorder.is_waiting() and not recorder.is_overriding()
  expect recorder.set_punch(none) fails :recording
  expect recorder.configure(settings) fails :recording
  release_at(edit recorder, 800)
  recorder.advance(900)

  var other = copy recorder
  other.set_punch(none)
  other.configure(settings)

  recorder.advance(3000)
  expect recorder.stop() is none
}

test "a waiting control blocks undo and redo" {
  var recorder = playing(settings, halfway, chorus)
  touch_at(edit recorder, 1500, 0.9)
  recorder.advance(1600)
  change = recorder.seek(0) else panic("no edit")
  expect recorder.undo(change) fails :recording
  recorder.release()
  recorder.undo(change)
  recorder.touch(0.9)
  expect recorder.redo(change) fails :recording
}

test "a seek into the range writes at once, and a seek past the punch-out waits" {
  var recorder = playing(settings, halfway, chorus)
  recorder.touch(0.9)
  recorder.advance(500)
  expect recorder.seek(1500) is none
  recorder.advance(1600)
  expect recorder.seek(1950) is not none
  recorder.advance(2500)
  expect recorder.stop() is none
  expect_shape(recorder.curve(), [(1499, 0.5), (1500, 0.9), (1599, 0.9), (1600, 0.5)])
}

test "with no glide, both edges are steps" {
  var recorder = playing(Settings { ..settings, glide: 0 }, halfway, chorus)
  touch_at(edit recorder, 500, 0.9)
  release_at(edit recorder, 3000)
  _ = recorder.stop()
  expect_shape(recorder.curve(), [(999, 0.5), (1000, 0.9), (1999, 0.9), (2000, 0.5)])
}

test "a trim that's touched while waiting trims the glide before it, as far as that was written" {
  (loop_end, under) = each((1900, 0.5), (1930, 0.6), (3000, 0.6))
  var recorder = playing(Settings { ..settings, mode: :trim }, halfway, chorus)
  touch_at(edit recorder, 1500, 0.0)
  recorder.move(0.2)
  release_at(edit recorder, 1850)
  touch_at(edit recorder, 1900, 3.0)
  recorder.move(4.0)
  expect recorder.move(1e300) fails :bad_value
  _ = loop_at(edit recorder, loop_end)
  for (time, value) in [(1400, 1.5), (1600, 1.7), (1875, 1.65), (1900, under + 1.0)] {
    recorder.advance(time)
    expect recorder.value().is_near(value, 1e-12)
  }
}

test "a control that's held across the range glides in and out" {
  (end, shape) = each(
    (2000, [(1000, 0.5), (1100, 0.9), (1900, 0.9), (2000, 0.5)].list()),
    (1150, [(1000, 0.5), (1050, 0.7), (1150, 0.5)].list()),
  )

  var recorder = playing(settings, halfway, Punch { start: 1000, end })
  touch_at(edit recorder, 500, 0.9)
  expect recorder.is_waiting() and recorder.value() == 0.5
  if each(true, false) { expect_heard(edit recorder, 3000, shape) }
  release_at(edit recorder, 3000)
  expect recorder.stop() is not none
  expect_shape(recorder.curve(), shape)
}

test "a move aims the glide in afresh, and a move at the punch-out waits" {
  var recorder = playing(Settings { ..settings, smoothing: each(0, 20) }, halfway, chorus)
  shape = [(1000, 0.5), (1050, 0.7), (1100, 0.3), (1900, 0.3), (2000, 0.5)]
  touch_at(edit recorder, 500, 0.9)
  for (time, value) in [(1050, 0.3), (1900, 1.0)] {
    expect_heard(edit recorder, time, shape)
    recorder.move(value)
  }

  expect_heard(edit recorder, 3000, shape)
  recorder.release()
  _ = recorder.stop()
  expect_shape(recorder.curve(), shape)
}

test "a move as the glide in arrives, or just after, doesn't bend it" {
  (time, corner) = each((1100, (1099, 0.896)), (1105, (1100, 0.9)))
  var recorder = playing(Settings { ..settings, smoothing: 20 }, halfway, chorus)
  recorder.touch(0.9)
  touch_at(edit recorder, time, 0.1)
  expect recorder.value() == 0.1
  recorder.advance(3000)
  _ = recorder.stop()
  expect_shape(recorder.curve(), [(1000, 0.5), corner, (time, 0.1), (1900, 0.1), (2000, 0.5)])
}

type Beginning = playback | loop_to | seek | play | touch

test "writing glides in however it begins on the start" {
  mode = each(Mode.all)
  var recorder = playing(Settings { ..settings, mode }, halfway, chorus)
  beginning = each(Beginning.all)
  if beginning is :play { _ = recorder.stop() }
  if beginning is :touch { recorder.advance(1000) }
  recorder.touch(0.5)
  recorder.move(0.9)
  match beginning {
    :playback | :touch => recorder.advance(1000)
    :loop_to => _ = recorder.loop_to(1000)
    :seek | :play => _ = recorder.seek(1000)
  }

  recorder.play()
  shape = [(1000, 0.5), (1100, 0.9), (1900, 0.9), (2000, 0.5)]
  expect_heard(edit recorder, 3000, shape)
  _ = recorder.stop()
  expect_shape(recorder.curve(), shape)
}

test "a latch lets the glide in finish, and glides in again after a loop to the start" {
  var recorder = playing(Settings { ..settings, mode: :latch }, halfway, chorus)
  recorder.touch(0.9)
  release_at(edit recorder, 1050)
  if each(true, false) { _ = recorder.loop_to(1000) }
  expect_heard(edit recorder, 3000, [(1000, 0.5), (1100, 0.9), (1900, 0.9), (2000, 0.5)])
}

test "a release, an unlatch or a stop during the glide in glides back from the live value" {
  var recorder = playing(Settings { ..settings, mode: each(Mode.all) }, halfway, chorus)
  recorder.touch(0.5)
  recorder.move(0.9)
  recorder.advance(1050)
  if each(true, false) {
    recorder.release()
    recorder.unlatch()
    recorder.advance(3000)
  }

  _ = recorder.stop()
  expect_shape(recorder.curve(), [(1000, 0.5), (1050, 0.7), (1150, 0.5)])
}

test "a release on the start itself still writes its glide back" {
  var recorder = playing(settings, curve_of([(1000, 0.5), (1050, 0.0), (1100, 0.5)]), chorus)
  touch_at(edit recorder, 500, 0.9)
  release_at(edit recorder, 1000)
  expect_shape(stop_at(edit recorder, 3000), [(0, 0.5)])
}

test "a trim's offset glides in from zero, and doesn't add up over laps" {
  curve = curve_of([(1000, 0.2), (1500, 0.7), (2000, 0.2)])
  var recorder = playing(Settings { ..settings, mode: :trim }, curve, chorus)
  recorder.touch(0.5)
  move_at(edit recorder, 500, 0.6)
  shape = [(1000, 0.2), (1100, 0.4), (1500, 0.8), (1900, 0.4), (2000, 0.2)]
  for _ in 0..3 {
    expect_heard(edit recorder, 3000, shape)
    _ = recorder.loop_to(0)
    expect_shape(recorder.curve(), shape)
  }
}

test "a range can be all of time" {
  last = (1 << 62) - 1
  var recorder = Recorder.new(halfway, Settings { ..settings, glide: last }, playhead: -last)
  recorder.set_punch(Punch { start: -last, end: last })
  recorder.play()
  recorder.touch(0.9)
  recorder.advance(last)
  _ = recorder.stop()
  expect recorder.curve() == curve_of([(-last, 0.5), (0, 0.9), (last, 0.5)])
}
