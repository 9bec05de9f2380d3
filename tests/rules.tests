// Checks the rules in NOTES.md on generated sessions, with thinning and smoothing turned on.

import automation { Curve, Mode, Punch, Recorder, Settings }
import random
import ../helpers { Notch, Tick, curve_of }
import ./sessions { Length, Session, Short, Step, centered_curve }

const rounding = 1e-9

// What the listener got during one pass.
type Pass {
  before: Curve,

  // The ticks that the control or a glide decided.
  written: Set<Int> = Set(),

  // Those of them where a trim left the value as it was.
  rested: Set<Int> = Set(),

  // The live value at each tick where the control was touched or moved, and how far off it may be.
  samples: Map<Int, (F64, F64)> = Map(),

  // The same for every tick that was overridden as it played, unless smoothing may have changed it.
  heard: Map<Int, (F64, F64)> = Map(),

  // Where the pass began, or the end of the last run of ticks that the control itself decided.
  free_from: Int,

  // The tick of each touch that may have a slope, and the earliest tick where that may begin.
  slopes: Map<Int, Int> = Map(),
}

fn Pass.new(recorder: Recorder) -> Pass {
  Pass { before: recorder.curve(), free_from: recorder.playhead }
}

// Returns the ticks that a slope may have changed. A touch that wrote nothing has none.
fn Pass.sloped(self) -> Set<Int> {
  var ticks = Set<Int>()
  for touched_at, start in @slopes {
    if not @written.has(touched_at) { continue }
    for time in start + 1..touched_at { ticks.add(time) }
  }

  ticks
}

fn Pass.check(self, after: Curve, reach: Int) {
  sloped = @sloped()
  span = @written.union(sloped)
  for time in -reach - 3..reach + 12 {
    if not span.has(time) {
      expect after.value_at(time).is_near(@before.value_at(time), rounding)
    } else if @written.has(time) and @samples.get(time) is some((value, allowed)) {
      expect after.value_at(time).is_near(value, allowed)
    } else if not sloped.has(time) and @heard.get(time) is some((value, allowed)) {
      expect after.value_at(time).is_near(value, allowed)
    }
  }

  expect @before.points.all(point => span.has(point.time) or after.points.has(point))
  expect after.points.all(
    point => span.has(point.time) or point.value == @before.value_at(point.time)
  )

  // A new point is part of a stroke or its slope, or pins the old curve on the tick beside one.
  expect after.points.all(
    point => [-1, 0, 1].any(step => span.has(point.time + step)) or @before.points.has(point)
  )
}

// Whatever happened during the pass, it has left the curve alone outside the range.
fn Pass.check_outside(self, after: Curve, punch: Punch, reach: Int) {
  for time in -reach - 3..reach + 12 {
    if time < punch.start or time >= punch.end {
      expect after.value_at(time).is_near(@before.value_at(time), rounding)
    }
  }

  expect @before.points.all(
    point => punch.start <= point.time < punch.end or after.points.has(point)
  )
}

test "every session keeps the rules" (
  pairs: List<(Tick, Notch)>,
  mode: Mode,
  glide: Short,
  smoothing: Short,
  tenths: Short,
  lead: Short,
  seed: Int,
) {
  length = each(Length.all)
  settings = Settings {
    mode,
    glide,
    smoothing,
    tolerance: F64(tenths) / 10.0,
    lead: each(0, lead + 1),
  }

  var session =
    Session.new(centered_curve(pairs, length), settings, seed, length, each(false, true))
  var pass = Pass.new(session.recorder)

  // The curve after each edit that can be undone or redone.
  var versions: List<Curve> = [session.recorder.curve()]
  for _ in 0..length.steps {
    earlier = session.recorder
    (step, change) = session.take_step()
    recorder = session.recorder
    if not recorder.is_overriding() {
      expect recorder.value() == recorder.curve().value_at(recorder.playhead)
    }

    // Even a trim from an earlier lap starts from the curve as it is now.
    if recorder.punch?.start == recorder.playhead
        and recorder.is_playing()
        and recorder.settings.glide > 0 {
      expect recorder.value().is_near(recorder.curve().value_at(recorder.playhead), rounding)
    }

    match step {
      :touch(_) | :move(_) if recorder.is_waiting() => {
        expect recorder.value() == earlier.value() and recorder.preview() == earlier.preview()
      }
      :touch(_) | :move(_) => {
        // Only adding a trim's offset may round a value out of the tolerance.
        extra = if recorder.settings.mode is :trim { rounding } else { 0.0 }
        pass.samples[recorder.playhead] = (recorder.value(), recorder.settings.tolerance + extra)
        for time in recorder.playhead - recorder.settings.smoothing + 1..recorder.playhead {
          _ = pass.heard.swap_remove(time)
        }

        if recorder.settings.mode is not :trim {
          pass.slopes[recorder.playhead] =
            max(recorder.playhead - recorder.settings.lead, pass.free_from)
        }
      }
      :release | :unlatch => {
        if recorder.is_playing() and recorder.settings.glide > 0 {
          expect recorder.value() == earlier.value()
        }
      }
      :advance(to) => {
        for (time, value) in overridden_ticks(earlier, to) {
          pass.written.add(time)
          if recorder.settings.mode is :trim
              and value.is_near(pass.before.value_at(time), rounding) {
            pass.rested.add(time)
          }

          pass.heard[time] = (value, recorder.settings.tolerance + rounding)
        }

        if earlier.playhead < to and is_performing(recorder) { pass.free_from = to }
      }
      :stop | :seek(_) | :loop_to(_) => {
        if step is :stop {
          expect recorder.curve() == earlier.preview()
          if earlier.is_overriding() and change is not none {
            for time in earlier.playhead..earlier.playhead + earlier.settings.glide {
              pass.written.add(time)
            }
          }
        }

        pass.check(recorder.curve(), length.reach)
        if recorder.punch is some(punch) {
          pass.check_outside(recorder.curve(), punch, length.reach)
        }

        expect (change is none) == (recorder.curve() == pass.before)
        if change is not none {
          versions.truncate(session.done.size)
          versions.push(recorder.curve())
        }

        pass = Pass.new(recorder)
      }
      :undo | :redo => {
        expect recorder.curve() == versions[session.done.size]
        expect pass.written == pass.rested and earlier.preview() == earlier.curve()
        pass = Pass { ..Pass.new(recorder), free_from: pass.free_from }
      }
      :configure(chosen) => expect recorder.settings == chosen
      :set_punch(chosen) => expect recorder.punch == chosen

      // A value from before the pass isn't heard in it if the control then waits or glides in.
      :play => if not earlier.is_playing() and recorder.punch is some(punch) {
        if recorder.is_waiting() or recorder.playhead == punch.start { pass.samples.clear() }
      }
    }
  }

  var curve = copy session.recorder.curve()
  for index, change in reverse session.done {
    curve.apply(change.reversed())
    expect curve == versions[index]
  }
}

// Plays a copy of the recorder a tick at a time, and lists each tick that it overrides, with the
// live value there.
fn overridden_ticks(take recorder: Recorder, to: Int) -> List<(Int, F64)> {
  var ticks = List<(Int, F64)>()
  for time in recorder.playhead..to {
    recorder.advance(time)
    if recorder.is_overriding() { ticks.push((time, recorder.value())) }
  }

  ticks
}

// Whether the control itself decides the live value, in which case that outlasts a glide.
fn is_performing(take recorder: Recorder) -> Bool {
  if not recorder.is_overriding() { return false }
  recorder.advance(recorder.playhead + recorder.settings.glide)
  recorder.is_overriding()
}

// What a hand has asked of a trim, from its first touch to its landing.
type Ride {
  // The curve as it was at that touch, and the control's value for an offset of 0.
  under: Curve,
  zero: F64,
  least: F64 = 0.0,
  greatest: F64 = 0.0,
}

fn Ride.give(edit self, control: F64) {
  @least = min(@least, control - @zero)
  @greatest = max(@greatest, control - @zero)
}

fn Ride.allows(self, time: Int, value: F64) -> Bool {
  @least - rounding <= value - @under.value_at(time) <= @greatest + rounding
}

test "a trim never adds to itself" (
  pairs: List<(Tick, Notch)>,
  glide: Short,
  smoothing: Short,
  tenths: Short,
  seed: Int,
) {
  reach = Length.brief.reach
  settings = Settings { mode: :trim, glide, smoothing, tolerance: F64(tenths) / 10.0 }
  var session = Session.new(centered_curve(pairs), settings, seed, uses_punch: each(false, true))

  // The trim that's in use, and a new one that was touched while waiting for that one's glide.
  var current: Ride? = none, next: Ride? = none
  var is_held = false
  for _ in 0..Length.brief.steps {
    earlier = session.recorder
    (step, _) = session.take_step()
    recorder = session.recorder
    if recorder.settings.mode is not :trim { continue }

    if step is :touch(value) and not is_held {
      if not earlier.is_overriding() {
        current = Ride { under: earlier.preview(), zero: value }
      } else if recorder.is_waiting() {
        next = Ride { under: earlier.preview(), zero: value }
      } else if edit current is some(ride) {
        ride.zero = value - (earlier.value() - ride.under.value_at(earlier.playhead))
      }
    }

    if step is :touch(value) | :move(value) {
      is_held = true
      if edit next is some(ride) {
        ride.give(value)
      } else if edit current is some(ride) {
        ride.give(value)
      }
    }

    if step is :release {
      is_held = false
      next = none
    }

    if current is some(ride) {
      preview = recorder.preview()
      for time in -reach - 3..reach + 12 { expect ride.allows(time, preview.value_at(time)) }
    }

    if step is :stop | :seek(_) | :loop_to(_) and next.take() is some(ride) {
      current = Ride { ..ride, under: recorder.curve() }
    }

    if current is some(ride) { expect ride.allows(recorder.playhead, recorder.value()) }
    if not recorder.is_overriding() and not recorder.is_waiting() { current = none }
  }
}

test "no session of resting trims writes anything" (
  pairs: List<(Tick, Notch)>,
  glide: Short,
  smoothing: Short,
  lead: Short,
  seed: Int,
) {
  curve = centered_curve(pairs)
  settings = Settings { mode: :trim, glide, smoothing, tolerance: 0.0, lead }
  var session = Session.new(curve, settings, seed, uses_punch: each(false, true))

  // Each touch may find the control somewhere else, but it stays there until it's let go.
  var resting_at: F64? = none
  for _ in 0..Length.brief.steps {
    step = match session.next_step() {
      :touch(value) => Step.touch(resting_at else value)
      :move(value) => Step.move(resting_at else value)
      :configure(next) => Step.configure(Settings { ..next, mode: :trim })
      other => other
    }

    if step is :touch(value) { resting_at = value }
    if step is :release { resting_at = none }

    // With nothing written, only a control that's in use is a reason to refuse a range.
    is_in_use = session.recorder.is_overriding() or session.recorder.is_waiting()
    if step is :set_punch(_) and is_in_use { continue }

    expect session.perform(step) is none
    expect session.recorder.preview() == curve
    expect session.recorder.value().is_near(curve.value_at(session.recorder.playhead), 1e-12)
  }
}

test "a slope changes nothing that's heard during its pass" (
  pairs: List<(Tick, Notch)>,
  mode: Mode,
  glide: Short,
  lead: Short,
  seed: Int,
) {
  settings = Settings { mode, glide, smoothing: 2, tolerance: 0.3, lead: lead + 1 }
  var session = Session.new(centered_curve(pairs), settings, seed, uses_punch: each(false, true))
  var plain = without_lead(session)
  for _ in 0..Length.brief.steps {
    (step, _) = session.take_step()

    // The next pass does hear the slopes, so the two start afresh from the same curve.
    if step is :stop | :seek(_) | :loop_to(_) {
      for next in [Step.release, Step.stop] { _ = session.perform(next) }
      plain = without_lead(session)
      continue
    }

    _ = plain.perform(
      if step is :configure(chosen) { :configure(Settings { ..chosen, lead: 0 }) } else { step }
    )

    expect session.recorder.value() == plain.recorder.value()
    expect session.recorder.is_overriding() == plain.recorder.is_overriding()
  }
}

fn without_lead(take session: Session) -> Session {
  session.recorder.configure(Settings { ..session.recorder.settings, lead: 0 })
  session
}

test "nothing jumps at the range's edges, on any lap" (
  mode: Mode,
  spare: Tick,
  smoothing: Short,
  tenths: Short,
  laps: List<(Notch, Tick, Notch)>,
) {
  settings = Settings { mode, glide: 40, smoothing, tolerance: F64(tenths) / 100.0 }
  punch = Punch { start: 10, end: 51 + 2 * spare }
  var recorder = Recorder.new(curve_of([(0, -1.0), (70, 1.0), (140, 0.0)]), settings)
  recorder.set_punch(punch)
  recorder.play()
  recorder.touch(0.0)

  // No value is further than 4 from another, and each glide takes 40 ticks. A move on the way in is
  // made in its first half, so no tick needs to step by more than this.
  largest_step = 0.25
  for (first, moved_at, second) in laps.first_items(4) {
    recorder.move(F64(first) / 8.0)
    var heard = List<F64>()
    for time in 0..140 {
      recorder.advance(time)
      if time == punch.start + moved_at / 2 { recorder.move(F64(second) / 8.0) }
      heard.push(recorder.value())
    }

    _ = recorder.loop_to(0)
    after = recorder.curve()
    for time in 1..140 {
      expect heard[time].is_near(heard[time - 1], largest_step)
      expect after.value_at(time).is_near(after.value_at(time - 1), largest_step)
    }
  }
}

test "how often the playhead is reported makes no difference" (mode: Mode, seed: Int) {
  settings = Settings { mode, glide: 3, smoothing: 2, tolerance: 0.3, lead: each(0, 5) }
  curve = curve_of([(-20, 0.0), (-7, 1.0), (10, 0.1)])
  var coarse = Session.new(curve, settings, seed, uses_punch: each(false, true))
  var fine = copy coarse
  for _ in 0..Length.brief.steps {
    (step, _) = coarse.take_step()
    if step is :advance(to) {
      for time in fine.recorder.playhead..to { fine.recorder.advance(time) }
    }

    _ = fine.perform(step)
    expect coarse.recorder.value() == fine.recorder.value()
    expect coarse.recorder.is_waiting() == fine.recorder.is_waiting()
    expect coarse.recorder.preview() == fine.recorder.preview()
  }
}

test "the largest values never make a curve infinite" (mode: Mode, seed: Int) {
  huge = F64.max_value()
  curve = curve_of([(-20, huge), (-13, -huge), (0, huge), (10, huge)])
  settings = Settings { mode, glide: 5, smoothing: 2, tolerance: 0.1, lead: each(0, 5) }
  var session = Session.new(curve, settings, seed, uses_punch: each(false, true))
  var rng = random.new(seed)
  for _ in 0..Length.brief.steps {
    scale = if rng.below(2) == 0 { huge / 2.0 } else { 1e289 }
    step = match session.next_step() {
      :touch(value) => Step.touch(value * scale)
      :move(value) => Step.move(value * scale)
      other => other
    }

    _ = session.perform(step) catch e {
      expect e is :bad_value or (e is :recording and step.may_be_refused())
      continue
    }

    expect session.recorder.value().is_finite()
    expect session.recorder.preview().points.all(point => point.value.is_finite())
  }
}
