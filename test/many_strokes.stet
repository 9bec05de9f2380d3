// Checks that a stroke takes no longer when there's a large curve behind the playhead. If it did,
// a pass of many strokes would get slower and slower.

import automation { Curve, Point, Recorder, Settings }

// Copying the large curve takes hundreds of times as long as a stroke, so this leaves plenty of
// room for a busy machine.
const allowed_ratio = 30

// Returns the time for the quickest of several rounds. That leaves out the first, in which the pass
// copies the curve once.
fn time_strokes(curve: Curve) -> Duration {
  var recorder =
    Recorder.new(curve, Settings { mode: :trim, glide: 500, smoothing: 2, tolerance: 0.01 })
  recorder.play()

  var quickest = 1h
  for _ in 0..8 {
    began = Clock.monotonic()
    for _ in 0..200 {
      recorder.touch(0.0)
      recorder.advance(recorder.playhead + 2)
      recorder.move(1.0)
      recorder.release()
      recorder.advance(recorder.playhead + 8)
    }

    quickest = min(quickest, Clock.monotonic() - began)
  }

  quickest
}

fn curve_behind(size: Size) -> Curve {
  Curve.new(List.filled_by(size, i => Point { time: i - size, value: F64(i % 2) }))
}

fn main() {
  small = time_strokes(curve_behind(2))
  large = time_strokes(curve_behind(1_000_000))
  if large > small * allowed_ratio {
    panic("{large} after a large curve, but {small} after a small one")
  }
}
