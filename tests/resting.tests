// A finger that rests on the control in trim mode, without moving it.

import automation { Punch, Refusal, Settings }
import ../helpers { Notch, Tick, curve_of }
import ./playing { expect_shape, level, loop_at, move_at, playing, release_at, stop_at, touch_at }
import ./sessions { Length, Session, Short, Step, centered_curve }

const settings = Settings { mode: :trim, glide: 500, smoothing: 0, tolerance: 0.0 }

test "a trim that rests overrides until its glide lands, but makes no edit" {
  var recorder = playing(settings)
  for time in 0..3000 {
    if time == 1000 { recorder.touch(0.5) }
    if time == 1500 { recorder.move(0.5) }
    if time == 2000 { recorder.release() }
    expect recorder.is_overriding() == (1000 <= time < 2500)
    expect recorder.preview() == level()
    recorder.advance(time + 1)
  }

  expect recorder.stop() is none
}

test "a trim that rests through a loop makes no edit on either lap" {
  var recorder = playing(settings)
  touch_at(edit recorder, 1000, 0.5)
  expect loop_at(edit recorder, 4000) is none
  recorder.advance(3000)
  expect recorder.stop() is none
}

test "a trim that rests through its glide and a new touch still makes no edit" {
  curve = curve_of([(0, 0.1), (2300, 0.7), (7000, 0.3)])
  var recorder = playing(settings, curve)
  for time in 1000..3000 by 7 {
    touch_at(edit recorder, time, F64(time))
    release_at(edit recorder, time + 3)
  }

  expect stop_at(edit recorder, 3000) == curve
}

test "a trim that has moved goes on writing at an offset of 0" {
  var recorder = playing(settings)
  touch_at(edit recorder, 1000, 0.5)
  expect loop_at(edit recorder, 4000) is none
  recorder.move(0.8)
  _ = loop_at(edit recorder, 4000)
  expect recorder.curve().value_at(500).is_near(0.5, 1e-12)
  recorder.move(0.5)
  _ = loop_at(edit recorder, 4000)
  expect_shape(recorder.curve(), [(0, 0.2)])
}

test "a trim that moves after a rest is written from its touch" {
  var recorder = playing(settings)
  touch_at(edit recorder, 1000, 0.5)
  move_at(edit recorder, 1500, 0.8)
  release_at(edit recorder, 2000)
  recorder.advance(2600)
  expect recorder.set_punch(Punch { start: 1001, end: 3000 }) fails :recording
  recorder.set_punch(Punch { start: 1000, end: 3000 })
}

test "a trim that moves and comes straight back has moved" {
  var recorder = playing(settings)
  touch_at(edit recorder, 1000, 0.5)
  move_at(edit recorder, 1500, 0.8)
  recorder.move(0.5)
  release_at(edit recorder, 2000)
  recorder.advance(3000)
  expect recorder.stop() is not none
  expect recorder.curve() == curve_of([(0, 0.2), (1000, 0.2), (2000, 0.2), (2500, 0.2)])
}

test "a trim that rested doesn't hold up an undo, from its landing on" {
  glide = each(0, 500)
  var recorder = playing(Settings { ..settings, glide })
  recorder.touch(0.5)
  recorder.move(0.8)
  release_at(edit recorder, 100)
  change = recorder.loop_to(0) else panic("no edit")
  touch_at(edit recorder, 1000, 0.5)
  recorder.advance(2000)
  expect recorder.undo(change) fails Refusal.recording
  recorder.release()
  recorder.advance(2000 + glide)
  recorder.undo(change)
  expect recorder.curve() == level()
}

test "a slope reaches back no further than the glide of a trim that rested" {
  var recorder = playing(settings)
  touch_at(edit recorder, 1000, 0.5)
  release_at(edit recorder, 2000)
  recorder.advance(2600)
  recorder.configure(Settings { ..settings, mode: :touch, lead: 1000 })
  recorder.touch(0.9)
  expect_shape(stop_at(edit recorder, 3000), [(2000, 0.2), (2600, 0.9), (3000, 0.9), (3500, 0.2)])
}

test "no session of resting trims writes anything" (
  pairs: List<(Tick, Notch)>,
  glide: Short,
  smoothing: Short,
  lead: Short,
  seed: Int,
) {
  curve = centered_curve(pairs)
  chosen = Settings { ..settings, glide, smoothing, lead }
  var session = Session.new(curve, chosen, seed, uses_punch: each(false, true))

  // Each touch may find the control somewhere else, but it stays there until it's let go.
  var resting_at: F64? = none
  for _ in 0..Length.brief.steps {
    step = match session.next_step() {
      :touch(value) => Step.touch(resting_at else value)
      :move(value) => Step.move(resting_at else value)
      :configure(next) => Step.configure(Settings { ..next, mode: :trim })
      other => other
    }

    if step is :touch(value) { resting_at = value }
    if step is :release { resting_at = none }

    // With nothing written, only a control that's in use is a reason to refuse a range.
    is_in_use = session.recorder.is_overriding() or session.recorder.is_waiting()
    if step is :set_punch(_) and is_in_use { continue }

    expect session.perform(step) is none
    expect session.recorder.preview() == curve
    expect session.recorder.value().is_near(curve.value_at(session.recorder.playhead), 1e-12)
  }
}
