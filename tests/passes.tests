// Keeps a record of what a listener got from a generated session, for rules.tests to check.

import automation { Curve, Edit, Recorder }
import ./sessions { Step }

pub const rounding = 1e-9

// What the listener got during one pass.
pub data Pass {
  before: Curve,

  // The ticks that the control or a glide decided.
  written: Set<Int> = Set(),

  // Those of them where a trim left the value as it was.
  rested: Set<Int> = Set(),

  // The live value at each tick where the control was touched or moved, and how far off it may be.
  samples: Map<Int, (F64, F64)> = Map(),

  // The same for every tick that was overridden as it played, unless smoothing may have changed it.
  heard: Map<Int, (F64, F64)> = Map(),

  // Where the pass began, or the end of the last run of ticks that the control itself decided.
  free_from: Int,

  // The tick of each touch that may have a slope, and the earliest tick where that may begin.
  slopes: Map<Int, Int> = Map(),
}

pub fn Pass.new(recorder: Recorder) -> Pass {
  Pass { before: recorder.curve(), free_from: recorder.playhead }
}

// Returns the ticks that a slope may have changed. A touch that wrote nothing has none.
pub fn Pass.sloped(self) -> Set<Int> {
  var ticks = Set<Int>()
  for touched_at, start in @slopes {
    if not @written.has(touched_at) { continue }
    for time in start + 1..touched_at { ticks.add(time) }
  }

  ticks
}

// Returns the ticks that the pass may have changed.
pub fn Pass.span(self) -> Set<Int> { @written.union(@sloped()) }

// Notes a step, given the recorder before and after it, and any edit that it made.
pub fn Pass.note(edit self, step: Step, earlier: Recorder, recorder: Recorder, change: Edit?) {
  match step {
    :play if not earlier.is_playing() => @note_start(recorder)
    :touch(_) | :move(_) if not recorder.is_waiting() => @note_value(recorder)
    :advance(to) => @note_playback(earlier, recorder, to)
    :stop if earlier.is_overriding() and change is not none => @note_closing_glide(earlier)
    _ => {}
  }
}

// A value from before the pass isn't heard in it if the control then waits or glides in.
fn Pass.note_start(edit self, recorder: Recorder) {
  if recorder.is_waiting() or recorder.playhead == recorder.punch?.start { @samples.clear() }
}

fn Pass.note_value(edit self, recorder: Recorder) {
  now = recorder.playhead
  settings = recorder.settings

  // Only adding a trim's offset may round a value out of the tolerance.
  extra = if settings.mode is :trim { rounding } else { 0.0 }
  @samples[now] = (recorder.value(), settings.tolerance + extra)
  for time in now - settings.smoothing + 1..now { _ = @heard.swap_remove(time) }

  if settings.mode is not :trim { @slopes[now] = max(now - settings.lead, @free_from) }
}

fn Pass.note_playback(edit self, earlier: Recorder, recorder: Recorder, to: Int) {
  for (time, value) in overridden_ticks(earlier, to) {
    @written.add(time)
    @heard[time] = (value, recorder.settings.tolerance + rounding)
    if recorder.settings.mode is :trim and value.is_near(@before.value_at(time), rounding) {
      @rested.add(time)
    }
  }

  if earlier.playhead < to and is_performing(recorder) { @free_from = to }
}

fn Pass.note_closing_glide(edit self, recorder: Recorder) {
  for time in recorder.playhead..recorder.playhead + recorder.settings.glide { @written.add(time) }
}

// Plays a copy of the recorder a tick at a time, and lists each tick that it overrides, with the
// live value there.
fn overridden_ticks(take recorder: Recorder, to: Int) -> List<(Int, F64)> {
  var ticks = List<(Int, F64)>()
  for time in recorder.playhead..to {
    recorder.advance(time)
    if recorder.is_overriding() { ticks.push((time, recorder.value())) }
  }

  ticks
}

// Whether the control itself decides the live value, in which case that outlasts a glide.
fn is_performing(take recorder: Recorder) -> Bool {
  if not recorder.is_overriding() { return false }
  recorder.advance(recorder.playhead + recorder.settings.glide)
  recorder.is_overriding()
}
