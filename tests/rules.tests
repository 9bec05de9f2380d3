// Checks the rules in NOTES.md on generated sessions, with thinning and smoothing turned on.

import automation { Curve, Edit, Mode, Punch, Recorder, Settings }
import random
import ../helpers { Notch, Tick, curve_of }
import ./passes { Pass, rounding }
import ./sessions { Length, Session, Short, Step, centered_curve }

// ## Every session

test "every session keeps the rules" (
  pairs: List<(Tick, Notch)>,
  mode: Mode,
  glide: Short,
  smoothing: Short,
  tenths: Short,
  lead: Short,
  seed: Int,
) {
  length = each(Length.all)
  settings = Settings {
    mode,
    glide,
    smoothing,
    tolerance: F64(tenths) / 10.0,
    lead: each(0, lead + 1),
  }

  var session =
    Session.new(centered_curve(pairs, length), settings, seed, length, each(false, true))
  var pass = Pass.new(session.recorder)

  // The curve after each edit that can be undone or redone.
  var versions: List<Curve> = [session.recorder.curve()]
  for _ in 0..length.steps {
    earlier = session.recorder
    (step, change) = session.take_step()
    recorder = session.recorder
    pass.note(step, earlier, recorder, change)

    check_curve_is_heard(recorder)
    check_glide_in_starts_on_curve(recorder)
    check_letting_go_does_not_jump(step, earlier, recorder)
    check_waiting_changes_nothing(step, earlier, recorder)
    check_stop_leaves_preview(step, earlier, recorder)
    check_choice_is_kept(step, recorder)

    if step.ends_pass() {
      check_only_span_changed(pass, recorder.curve(), length)
      check_performance_plays_back(pass, recorder.curve())
      check_range_protects_rest(pass, recorder, length)
      check_edit_means_change(pass, recorder.curve(), change)
      if change is not none {
        versions.truncate(session.done.size)
        versions.push(recorder.curve())
      }

      pass = Pass.new(recorder)
    } else if step is :undo | :redo {
      check_undo_is_exact(session, versions)
      check_nothing_was_written(pass, earlier)
      pass = Pass { ..Pass.new(recorder), free_from: pass.free_from }
    }
  }

  check_every_edit_reverses(session, versions)
}

// Unless it's overridden, the live value is the curve's.
fn check_curve_is_heard(recorder: Recorder) {
  if not recorder.is_overriding() {
    expect recorder.value() == recorder.curve().value_at(recorder.playhead)
  }
}

// Rule 5, at the start of a range. Even a trim from an earlier lap starts from the curve as it is
// now.
fn check_glide_in_starts_on_curve(recorder: Recorder) {
  if recorder.punch?.start == recorder.playhead
      and recorder.is_playing()
      and recorder.settings.glide > 0 {
    expect recorder.value().is_near(recorder.curve().value_at(recorder.playhead), rounding)
  }
}

// Rule 5, at a release or an unlatch.
fn check_letting_go_does_not_jump(step: Step, earlier: Recorder, recorder: Recorder) {
  if step is :release | :unlatch and recorder.is_playing() and recorder.settings.glide > 0 {
    expect recorder.value() == earlier.value()
  }
}

// A control that waits is neither heard nor written.
fn check_waiting_changes_nothing(step: Step, earlier: Recorder, recorder: Recorder) {
  if step is :touch(_) | :move(_) and recorder.is_waiting() {
    expect recorder.value() == earlier.value() and recorder.preview() == earlier.preview()
  }
}

// Rule 6.
fn check_stop_leaves_preview(step: Step, earlier: Recorder, recorder: Recorder) {
  if step is :stop { expect recorder.curve() == earlier.preview() }
}

// Settings or a range that were accepted are the ones in use.
fn check_choice_is_kept(step: Step, recorder: Recorder) {
  if step is :configure(chosen) { expect recorder.settings == chosen }
  if step is :set_punch(chosen) { expect recorder.punch == chosen }
}

// Rules 1 and 3, and the length of a slope in rule 8.
fn check_only_span_changed(pass: Pass, after: Curve, length: Length) {
  span = pass.span()
  before = pass.before
  for time in -length.reach - 3..length.reach + 12 {
    if not span.has(time) {
      expect after.value_at(time).is_near(before.value_at(time), rounding)
    }
  }

  expect before.points.all(point => span.has(point.time) or after.points.has(point))
  expect after.points.all(
    point => span.has(point.time) or point.value == before.value_at(point.time)
  )

  // A new point is part of a stroke or its slope, or pins the old curve on the tick beside one.
  expect after.points.all(
    point => [-1, 0, 1].any(step => span.has(point.time + step)) or before.points.has(point)
  )
}

// Rule 2, at each touch or move, and at any other tick that no ramp or slope has replaced.
fn check_performance_plays_back(pass: Pass, after: Curve) {
  sloped = pass.sloped()
  for time in pass.written {
    if pass.samples.get(time) is some((value, allowed)) {
      expect after.value_at(time).is_near(value, allowed)
    } else if not sloped.has(time) and pass.heard.get(time) is some((value, allowed)) {
      expect after.value_at(time).is_near(value, allowed)
    }
  }
}

// Rule 7.
fn check_range_protects_rest(pass: Pass, recorder: Recorder, length: Length) {
  punch = recorder.punch else return
  after = recorder.curve()
  for time in -length.reach - 3..length.reach + 12 {
    if time < punch.start or time >= punch.end {
      expect after.value_at(time).is_near(pass.before.value_at(time), rounding)
    }
  }

  expect pass.before.points.all(
    point => punch.start <= point.time < punch.end or after.points.has(point)
  )
}

// A pass makes an edit just if it changed the curve.
fn check_edit_means_change(pass: Pass, after: Curve, change: Edit?) {
  expect (change is none) == (after == pass.before)
}

// Rule 4, after an undo or a redo.
fn check_undo_is_exact(session: Session, versions: [Curve]) {
  expect session.recorder.curve() == versions[session.done.size]
}

// An undo or a redo is only accepted in a pass that has nothing to write.
fn check_nothing_was_written(pass: Pass, earlier: Recorder) {
  expect pass.written == pass.rested and earlier.preview() == earlier.curve()
}

// Rule 4, on a host's own copy of the curve, all the way back to the first.
fn check_every_edit_reverses(session: Session, versions: [Curve]) {
  var curve = copy session.recorder.curve()
  for index, change in reverse session.done {
    curve.apply(change.reversed())
    expect curve == versions[index]
  }
}

// ## Trims

// What a hand has asked of a trim, from its first touch to its landing.
type Ride {
  // The curve as it was at that touch, and the control's value for an offset of 0.
  under: Curve,
  zero: F64,
  least: F64 = 0.0,
  greatest: F64 = 0.0,
}

fn Ride.give(edit self, control: F64) {
  @least = min(@least, control - @zero)
  @greatest = max(@greatest, control - @zero)
}

fn Ride.allows(self, time: Int, value: F64) -> Bool {
  @least - rounding <= value - @under.value_at(time) <= @greatest + rounding
}

test "a trim never adds to itself" (
  pairs: List<(Tick, Notch)>,
  glide: Short,
  smoothing: Short,
  tenths: Short,
  seed: Int,
) {
  reach = Length.brief.reach
  settings = Settings { mode: :trim, glide, smoothing, tolerance: F64(tenths) / 10.0 }
  var session = Session.new(centered_curve(pairs), settings, seed, uses_punch: each(false, true))

  // The trim that's in use, and a new one that was touched while waiting for that one's glide.
  var current: Ride? = none, next: Ride? = none
  var is_held = false
  for _ in 0..Length.brief.steps {
    earlier = session.recorder
    (step, _) = session.take_step()
    recorder = session.recorder
    if recorder.settings.mode is not :trim { continue }

    if step is :touch(value) and not is_held {
      if not earlier.is_overriding() {
        current = Ride { under: earlier.preview(), zero: value }
      } else if recorder.is_waiting() {
        next = Ride { under: earlier.preview(), zero: value }
      } else if edit current is some(ride) {
        ride.zero = value - (earlier.value() - ride.under.value_at(earlier.playhead))
      }
    }

    if step is :touch(value) | :move(value) {
      is_held = true
      if edit next is some(ride) {
        ride.give(value)
      } else if edit current is some(ride) {
        ride.give(value)
      }
    }

    if step is :release {
      is_held = false
      next = none
    }

    if current is some(ride) {
      preview = recorder.preview()
      for time in -reach - 3..reach + 12 { expect ride.allows(time, preview.value_at(time)) }
    }

    if step.ends_pass() and next.take() is some(ride) {
      current = Ride { ..ride, under: recorder.curve() }
    }

    if current is some(ride) { expect ride.allows(recorder.playhead, recorder.value()) }
    if not recorder.is_overriding() and not recorder.is_waiting() { current = none }
  }
}

test "no session of resting trims writes anything" (
  pairs: List<(Tick, Notch)>,
  glide: Short,
  smoothing: Short,
  lead: Short,
  seed: Int,
) {
  curve = centered_curve(pairs)
  settings = Settings { mode: :trim, glide, smoothing, tolerance: 0.0, lead }
  var session = Session.new(curve, settings, seed, uses_punch: each(false, true))

  // Each touch may find the control somewhere else, but it stays there until it's let go.
  var resting_at: F64? = none
  for _ in 0..Length.brief.steps {
    step = match session.next_step() {
      :touch(value) => Step.touch(resting_at else value)
      :move(value) => Step.move(resting_at else value)
      :configure(next) => Step.configure(Settings { ..next, mode: :trim })
      other => other
    }

    if step is :touch(value) { resting_at = value }
    if step is :release { resting_at = none }

    // With nothing written, only a control that's in use is a reason to refuse a range.
    is_in_use = session.recorder.is_overriding() or session.recorder.is_waiting()
    if step is :set_punch(_) and is_in_use { continue }

    expect session.perform(step) is none
    expect session.recorder.preview() == curve
    expect session.recorder.value().is_near(curve.value_at(session.recorder.playhead), 1e-12)
  }
}

// ## Slopes and the punch range

test "a slope changes nothing that's heard during its pass" (
  pairs: List<(Tick, Notch)>,
  mode: Mode,
  glide: Short,
  lead: Short,
  seed: Int,
) {
  settings = Settings { mode, glide, smoothing: 2, tolerance: 0.3, lead: lead + 1 }
  var session = Session.new(centered_curve(pairs), settings, seed, uses_punch: each(false, true))
  var plain = without_lead(session)
  for _ in 0..Length.brief.steps {
    (step, _) = session.take_step()

    // The next pass does hear the slopes, so the two start afresh from the same curve.
    if step.ends_pass() {
      for next in [Step.release, Step.stop] { _ = session.perform(next) }
      plain = without_lead(session)
      continue
    }

    _ = plain.perform(
      if step is :configure(chosen) { :configure(Settings { ..chosen, lead: 0 }) } else { step }
    )

    expect session.recorder.value() == plain.recorder.value()
    expect session.recorder.is_overriding() == plain.recorder.is_overriding()
  }
}

fn without_lead(take session: Session) -> Session {
  session.recorder.configure(Settings { ..session.recorder.settings, lead: 0 })
  session
}

test "nothing jumps at the range's edges, on any lap" (
  mode: Mode,
  spare: Tick,
  smoothing: Short,
  tenths: Short,
  laps: List<(Notch, Tick, Notch)>,
) {
  settings = Settings { mode, glide: 40, smoothing, tolerance: F64(tenths) / 100.0 }
  punch = Punch { start: 10, end: 51 + 2 * spare }
  var recorder = Recorder.new(curve_of([(0, -1.0), (70, 1.0), (140, 0.0)]), settings)
  recorder.set_punch(punch)
  recorder.play()
  recorder.touch(0.0)

  // No value is further than 4 from another, and each glide takes 40 ticks. A move on the way in is
  // made in its first half, so no tick needs to step by more than this.
  largest_step = 0.25
  for (first, moved_at, second) in laps.first_items(4) {
    recorder.move(F64(first) / 8.0)
    var heard = List<F64>()
    for time in 0..140 {
      recorder.advance(time)
      if time == punch.start + moved_at / 2 { recorder.move(F64(second) / 8.0) }
      heard.push(recorder.value())
    }

    _ = recorder.loop_to(0)
    after = recorder.curve()
    for time in 1..140 {
      expect heard[time].is_near(heard[time - 1], largest_step)
      expect after.value_at(time).is_near(after.value_at(time - 1), largest_step)
    }
  }
}

// ## Whatever the host does

test "how often the playhead is reported makes no difference" (mode: Mode, seed: Int) {
  settings = Settings { mode, glide: 3, smoothing: 2, tolerance: 0.3, lead: each(0, 5) }
  curve = curve_of([(-20, 0.0), (-7, 1.0), (10, 0.1)])
  var coarse = Session.new(curve, settings, seed, uses_punch: each(false, true))
  var fine = copy coarse
  for _ in 0..Length.brief.steps {
    (step, _) = coarse.take_step()
    if step is :advance(to) {
      for time in fine.recorder.playhead..to { fine.recorder.advance(time) }
    }

    _ = fine.perform(step)
    expect coarse.recorder.value() == fine.recorder.value()
    expect coarse.recorder.is_waiting() == fine.recorder.is_waiting()
    expect coarse.recorder.preview() == fine.recorder.preview()
  }
}

test "the largest values never make a curve infinite" (mode: Mode, seed: Int) {
  huge = F64.max_value()
  curve = curve_of([(-20, huge), (-13, -huge), (0, huge), (10, huge)])
  settings = Settings { mode, glide: 5, smoothing: 2, tolerance: 0.1, lead: each(0, 5) }
  var session = Session.new(curve, settings, seed, uses_punch: each(false, true))
  var rng = random.new(seed)
  for _ in 0..Length.brief.steps {
    scale = if rng.below(2) == 0 { huge / 2.0 } else { 1e289 }
    step = match session.next_step() {
      :touch(value) => Step.touch(value * scale)
      :move(value) => Step.move(value * scale)
      other => other
    }

    _ = session.perform(step) catch e {
      expect e is :bad_value or (e is :recording and step.may_be_refused())
      continue
    }

    expect session.recorder.value().is_finite()
    expect session.recorder.preview().points.all(point => point.value.is_finite())
  }
}
