// Checks that no call during a pass takes longer when there's a large curve behind the playhead. If
// one did, a pass of many strokes would get slower and slower.

import automation { Curve, Mode, Point, Punch, Recorder, Settings }
import random

// Copying the large curve takes hundreds of times as long as a stroke, so this leaves plenty of
// room for a busy machine.
const allowed_ratio = 30

// Makes any call that doesn't end the pass.
fn make_call(edit recorder: Recorder, edit rng: random.Rng) {
  match rng.below(8) {
    0 | 1 => recorder.touch(rng.float())
    2 => recorder.move(rng.float()) catch :not_held {}
    3 | 4 => recorder.release()
    5 => recorder.unlatch()
    _ => recorder.advance(recorder.playhead + rng.below(4))
  }

  if not recorder.value().is_finite() { panic("the live value isn't finite") }
}

// Returns the time for the quickest of several rounds. That leaves out the first, in which the pass
// copies the curve once.
fn time_calls(curve: Curve, settings: Settings, punch: Punch?) -> Duration {
  var recorder = Recorder.new(curve, settings), rng = random.new(1)
  recorder.set_punch(punch)
  recorder.play()

  var quickest = 1h
  for _ in 0..8 {
    began = Clock.monotonic()
    for _ in 0..2000 { make_call(edit recorder, edit rng) }
    quickest = min(quickest, Clock.monotonic() - began)
  }

  quickest
}

fn curve_behind(size: Size) -> Curve {
  Curve.new(List.filled_by(size, i => Point { time: i - size, value: F64(i % 2) }))
}

// With these glides, a touch comes after one, just as it lands, or while it's under way. In the
// last range, nearly every touch waits during the glide out.
fn setups() -> List<(Int, Punch?)> {
  [
    (0, none),
    (2, none),
    (500, none),
    (500, Punch { start: 0, end: 100_000 }),
    (100_000, Punch { start: 0, end: 100_200 }),
  ]
}

fn main() -> u8 {
  small_curve = curve_behind(2)
  large_curve = curve_behind(1_000_000)
  var is_slow = false
  for mode in Mode.all {
    for (glide, punch) in setups() {
      for lead in [0, 1_000_000] {
        settings = Settings { mode, glide, smoothing: 2, tolerance: 0.01, lead }
        small = time_calls(small_curve, settings, punch)
        large = time_calls(large_curve, settings, punch)
        if large > small * allowed_ratio {
          Log.line("{settings}: {large} after a large curve, {small} after a small one")
          is_slow = true
        }
      }
    }
  }

  if is_slow { 1 } else { 0 }
}
