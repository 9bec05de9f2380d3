// Laws about several calls. This file is only here for its proofs, and users can't import it.

import ./automation { Punch, Recorder, Settings }
import ./curve { Curve, Edit }
import ./points { Point, Time, runs_straight }
import ./thinning { Sample, is_close }

// Everything that a host can do during a pass, and each way that it can end one.
pub type Call =
  | play
  | advance(Time)
  | touch(F64)
  | move(F64)
  | release
  | unlatch
  | configure(Settings)
  | set_punch(Punch?)
  | undo(Edit)
  | redo(Edit)

pub type Ending = stop | seek(Time) | loop_to(Time)

fn make(edit recorder: Recorder, call: Call) {
  claim recorder.start() == (old recorder).start() and recorder.playhead >= old recorder.playhead

  match call {
    :play => recorder.play()
    :advance(to) => recorder.advance(to)
    :touch(value) => recorder.touch(value)
    :move(value) => recorder.move(value)
    :release => recorder.release()
    :unlatch => recorder.unlatch()
    :configure(settings) => recorder.configure(settings)
    :set_punch(punch) => recorder.set_punch(punch)
    :undo(change) => recorder.undo(change)
    :redo(change) => recorder.redo(change)
  }
}

fn end_pass(edit recorder: Recorder, ending: Ending) -> Edit? {
  match ending {
    :stop => recorder.stop()
    :seek(to) => recorder.seek(to)
    :loop_to(start) => recorder.loop_to(start)
  }
}

// The reverse of an edit always fits the curve that the edit made, and restores its points exactly.
pub fn undo(edit curve: Curve, change: Edit, before: Curve) {
  proved require change.turns(before.points, curve.points)
  claim succeeds and identical(curve.points, before.points)

  curve.apply(change.reversed())
}

// However a pass ends, undoing it gives back the points from before it. That's never refused once
// the control has been let go and the recorder is stopped.
pub fn end_and_undo(edit recorder: Recorder, ending: Ending) {
  claim succeeds and identical(recorder.curve().points, (old recorder).curve().points)

  change = end_pass(edit recorder, ending) else return
  spec after = recorder.curve().points
  prove change.turns((old recorder).curve().points, after)
  recorder.release()
  if ending is not :stop { _ = recorder.stop() }
  prove recorder.is_idle() and identical(recorder.curve().points, after)
  prove change.reversed().turns(after, (old recorder).curve().points)
  recorder.undo(change)
}

// In touch or latch mode, a value that's played for at least a tick is on the curve that the pass
// leaves, within the tolerance, whatever the host does next and however the pass ends. That's the
// value that was heard, which this returns. Only a glide in makes it differ from the control's.
pub fn perform_and_play_back(
  edit recorder: Recorder,
  value: F64,
  is_touch: Bool,
  to: Time,
  calls: [Call],
  ending: Ending,
) -> F64 {
  proved require recorder.settings.mode is not :trim and value.is_finite()
  proved require recorder.is_playing()
    and not recorder.must_wait()
    and recorder.playhead < to
    and (is_touch or recorder.is_held())
  spec time = old recorder.playhead
  spec tolerance = old recorder.settings.tolerance
  claim succeeds
    and is_close(recorder.curve().value_at(time), Point { time, value: result }, tolerance)
  claim if succeeds { (old recorder).is_on_way_in() or identical(result, value) }

  if is_touch { recorder.touch(value) } else { recorder.move(value) }
  heard = recorder.value()
  recorder.advance(to)
  for call in calls {
    invariant recorder.start() <= time < recorder.playhead
    invariant recorder.has_sample(Sample { point: Point { time, value: heard }, tolerance })

    make(edit recorder, call) catch _ {}  // A refused call changes nothing.
  }

  _ = end_pass(edit recorder, ending)
  heard
}

// A value that's touched before the range, and held until its glide in has arrived, is on the curve
// there, within the tolerance.
pub fn hold_into_range(
  edit recorder: Recorder,
  punch: Punch,
  value: F64,
  to: Time,
  calls: [Call],
  ending: Ending,
) {
  proved require recorder.settings.mode is not :trim and value.is_finite()
  proved require recorder.is_playing()
    and recorder.punch == punch
    and recorder.playhead < punch.start
  proved require punch.start + recorder.settings.glide < to
    and punch.start + recorder.settings.glide <= punch.end - recorder.settings.glide
  spec point = Point { time: punch.start + old recorder.settings.glide, value }
  spec tolerance = old recorder.settings.tolerance
  claim succeeds and is_close(recorder.curve().value_at(point.time), point, tolerance)

  recorder.touch(value)
  recorder.advance(to)
  for call in calls {
    invariant recorder.start() <= point.time < recorder.playhead
    invariant recorder.has_sample(Sample { point, tolerance })

    make(edit recorder, call) catch _ {}
  }

  _ = end_pass(edit recorder, ending)
}

// The first touch that a pass writes, if it's played for at least a tick, has a straight slope on
// the curve that the pass leaves. That begins on the old curve one lead earlier, or else where the
// pass, the punch range or a resting trim's glide does.
pub fn lead_up(
  edit recorder: Recorder,
  foot_time: Time,
  value: F64,
  to: Time,
  calls: [Call],
  ending: Ending,
) {
  proved require recorder.may_slope() and recorder.is_idle() and value.is_finite()
  proved require foot_time == recorder.slope_limit() and foot_time < recorder.playhead < to
  spec time = old recorder.playhead
  spec foot = Point { time: foot_time, value: (old recorder).curve().value_at(foot_time) }
  claim succeeds and runs_straight(recorder.curve().points, foot, time)

  recorder.touch(value)
  recorder.advance(to)
  for call in calls {
    invariant time < recorder.playhead and recorder.has_slope(foot, time)

    make(edit recorder, call) catch _ {}
  }

  _ = end_pass(edit recorder, ending)
}

// A pass leaves a tick on the old curve, unless it played that tick while the control was
// overriding it, a touch began writing less than a lead after it, or the pass stopped with the
// control in use, less than a glide before.
pub fn pass_spares(
  edit recorder: Recorder,
  time: Time,
  calls: [Call],
  ending: Ending,
) -> ProofOnly<Bool> {
  proved require recorder.start() == recorder.playhead
  claim result

  var is_written = false
  spec var is_sloped = false
  for call in calls {
    invariant is_written or is_sloped or recorder.has_spared(time)

    if call is :advance(to) and time < to and is_overriding_at(copy recorder, time) {
      is_written = true
    }

    spec is_sloped = is_sloped or (call is :touch(_) and recorder.may_slope_over(time))

    make(edit recorder, call) catch _ {}
  }

  is_in_glide = recorder.playhead <= time < recorder.playhead + recorder.settings.glide
  if ending is :stop and recorder.is_overriding() and is_in_glide { is_written = true }

  before = copy recorder.curve()
  _ = end_pass(edit recorder, ending)
  proof_only(is_written or is_sloped or recorder.curve().follows(before, time))
}

// A pass that overrides no tick, either as it plays or with a stop's glide, makes no edit. Nor does
// it stand in the way of an undo, while the control is out of use.
pub fn silent_pass(edit recorder: Recorder, calls: [Call], ending: Ending) -> ProofOnly<Bool> {
  proved require recorder.start() == recorder.playhead
  claim result

  var is_written = false
  for call in calls {
    invariant is_written or recorder.is_unwritten()

    if call is :advance(to) and overrides_before(recorder, to) { is_written = true }

    make(edit recorder, call) catch _ {}
  }

  spec allows_undo =
    is_written or recorder.is_overriding() or recorder.is_waiting() or recorder.is_idle()
  if ending is :stop and recorder.is_overriding() and recorder.settings.glide > 0 {
    is_written = true
  }

  change = end_pass(edit recorder, ending)
  proof_only(allows_undo and (is_written or change is none))
}

// In trim mode, a pass makes no edit if the control is only ever touched at one value, and never
// moved from it. The next pass begins in the same state, so that goes for any number of laps.
pub fn resting_pass(edit recorder: Recorder, value: F64, calls: [Call], ending: Ending) -> Edit? {
  proved require value.is_finite()
  proved require recorder.settings.mode is :trim
    and (recorder.is_idle() or recorder.rests_at(value))
  proved require every call in calls {
    match call {
      :touch(given) | :move(given) => given == value
      :configure(settings) => settings.mode is :trim
      _ => true
    }
  }

  claim result is none and recorder.rests_at(value)

  for call in calls {
    invariant recorder.rests_at(value)

    make(edit recorder, call) catch _ {}
  }

  end_pass(edit recorder, ending)
}

// Whether playing on to a time would override a tick, either at once or at the start of the range.
fn overrides_before(recorder: Recorder, to: Time) -> Bool {
  if recorder.playhead < to and recorder.is_overriding() { return true }
  recorder.is_waiting() and recorder.punch is some(punch) and recorder.playhead < punch.start < to
}

// Plays a copy of the recorder on to a time, if it can, and asks it there.
fn is_overriding_at(take recorder: Recorder, time: Time) -> Bool {
  recorder.advance(time) catch _ { return false }
  recorder.is_overriding()
}
