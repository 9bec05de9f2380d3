// Records an hour of moves, one each millisecond, over a curve of a million points, in each mode.
// The hand zigzags, which is the slowest case for thinning, and lets go once a minute.

import automation { Curve, Mode, Point, Recorder, Settings }

const hour = 3_600_000

fn record_and_undo(curve: Curve, mode: Mode) {
  var recorder = Recorder.new(curve, Settings { mode, glide: 500, smoothing: 2, tolerance: 0.01 })
  began = Clock.monotonic()
  recorder.play()
  for time in 0..hour {
    recorder.advance(time)
    if time % 60_000 < 59_000 { recorder.touch(F64(time % 2)) } else { recorder.release() }
    if not recorder.value().is_finite() { panic("the live value isn't finite") }
  }

  recorded = Clock.monotonic()
  preview = recorder.preview()
  previewed = Clock.monotonic()
  change = recorder.stop() else panic("the pass made no edit")
  stopped = Clock.monotonic()
  if recorder.curve() != preview { panic("the preview was wrong") }

  recorder.undo(change)
  if recorder.curve() != curve { panic("undo didn't restore the curve") }
  Console.print(
    "{mode}: recording {recorded - began}, preview {previewed - recorded}, stop {stopped - previewed}"
  )
}

fn main() {
  curve = Curve.new(List.filled_by(1_000_000, i => Point { time: i * 4, value: F64(i).sin() }))
  for mode in Mode.all { record_and_undo(curve, mode) }
}
