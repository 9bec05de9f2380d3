// Checks the rules in NOTES.md on generated sessions, with thinning and smoothing turned on.

import automation { Curve, Edit, Mode, Recorder, Settings }
import random
import ../helpers { Notch, Tick, any_curve, curve_of }
import ./sessions { next_step, perform, session_end }

type Short = Int where 0 <= it <= 9

const rounding = 1e-9

// What the listener got during one pass.
type Pass {
  before: Curve,

  // The ticks that the control or a glide decided.
  written: Set<Int> = Set(),

  // The live value at each tick where the control was touched or moved.
  samples: Map<Int, F64> = Map(),
}

fn Pass.check(self, after: Curve, tolerance: F64) {
  for time in -3..session_end + 12 {
    if not @written.has(time) {
      expect after.value_at(time).is_near(@before.value_at(time), rounding)
    } else if @samples.get(time) is some(value) {
      expect after.value_at(time).is_near(value, tolerance + rounding)
    }
  }

  expect @before.points.all(point => @written.has(point.time) or after.points.has(point))
}

test "every session keeps the rules" (
  pairs: List<(Tick, Notch)>,
  mode: Mode,
  glide: Short,
  smoothing: Short,
  tenths: Short,
  seed: Int,
) {
  tolerance = F64(tenths) / 10.0
  var recorder = Recorder.new(any_curve(pairs), Settings { mode, glide, smoothing, tolerance })
  var pass = Pass { before: recorder.curve() }, history = List<(Curve, Edit)>()
  var rng = random.new(seed), is_held = false
  for _ in 0..200 {
    step = next_step(edit rng, recorder, is_held)
    earlier = recorder
    change = perform(edit recorder, step)
    match step {
      :touch(_) | :move(_) => {
        is_held = true
        pass.samples[recorder.playhead] = recorder.value()
      }
      :release | :unlatch => {
        if step is :release { is_held = false }
        if recorder.is_playing() and glide > 0 { expect recorder.value() == earlier.value() }
      }
      :advance(to) => pass.written.extend(overridden_ticks(earlier, to))
      :stop | :seek(_) | :loop_to(_) => {
        if step is :stop {
          expect recorder.curve() == earlier.preview()
          if earlier.is_overriding() and change is not none {
            for time in earlier.playhead..earlier.playhead + glide { pass.written.add(time) }
          }
        }

        pass.check(recorder.curve(), tolerance)
        expect (change is none) == (recorder.curve() == pass.before)
        if change is some(made) { history.push((pass.before, made)) }
        pass = Pass { before: recorder.curve() }
      }
      :play | :switch_to(_) => {}
    }
  }

  var curve = copy recorder.curve()
  for (before, change) in reverse history {
    curve.apply(change.reversed())
    expect curve == before
  }
}

// Plays a copy of the recorder a tick at a time, and lists the ticks that it overrides.
fn overridden_ticks(take recorder: Recorder, to: Int) -> List<Int> {
  var ticks = List<Int>()
  for time in recorder.playhead..to {
    recorder.advance(time)
    if recorder.is_overriding() { ticks.push(time) }
  }

  ticks
}

test "how often the playhead is reported makes no difference" (mode: Mode, seed: Int) {
  settings = Settings { mode, glide: 3, smoothing: 2, tolerance: 0.3 }
  var coarse = Recorder.new(curve_of([(0, 0.0), (13, 1.0), (30, 0.1)]), settings)
  var fine = copy coarse, rng = random.new(seed), is_held = false
  for _ in 0..200 {
    step = next_step(edit rng, coarse, is_held)
    if step is :touch(_) | :release { is_held = step is :touch(_) }
    if step is :advance(to) {
      for time in coarse.playhead..to { fine.advance(time) }
    }

    _ = perform(edit coarse, step)
    _ = perform(edit fine, step)
    expect coarse.value() == fine.value() and coarse.preview() == fine.preview()
  }
}

test "the largest values never make a curve infinite" (mode: Mode, seed: Int) {
  huge = F64.max_value()
  curve = curve_of([(0, huge), (7, -huge), (20, huge), (30, huge)])
  var recorder = Recorder.new(curve, Settings { mode, glide: 5, smoothing: 2, tolerance: 0.1 })
  var rng = random.new(seed)
  for _ in 0..200 {
    scale = if rng.below(2) == 0 { huge / 2.0 } else { 1e289 }
    step = match next_step(edit rng, recorder, is_held: false) {
      :touch(value) => sessions.Step.touch(value * scale)
      other => other
    }

    _ = perform(edit recorder, step) catch :bad_value { continue }
    expect recorder.value().is_finite()
    expect recorder.preview().points.all(point => point.value.is_finite())
  }
}
