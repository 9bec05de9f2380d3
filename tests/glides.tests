// The generated sessions only have glides of a few ticks. These have any length, anywhere in time.

import automation { Curve, Mode, Point, Recorder, Settings, Time }
import ../helpers { Notch, Tick, any_curve }

// How many ticks lie between the places where the curve may have a point.
type Spacing = Int where 1 <= it <= 1 << 55

test "a glide of any length has its shape, both live and on the curve" (
  pairs: List<(Tick, Notch)>,
  mode: Mode,
  spacing: Spacing,
  held_for: Tick,
  glides_for: Tick,
) {
  length = (glides_for + 1) * spacing
  start: Time = each(1 - (1 << 62), 0, (1 << 62) - 1 - 80 * spacing)
  points =
    any_curve(pairs).points.map(point => Point { ..point, time: start + point.time * spacing })
  before = Curve.new(points)
  var recorder =
    Recorder.new(before, Settings { mode, glide: length, smoothing: 0, tolerance: 0.5 }, start)
  recorder.play()
  recorder.touch(0.0)
  recorder.move(1.0)
  let_go = start + held_for * spacing
  recorder.advance(let_go)
  recorder.move(3.0)
  recorder.release()
  recorder.unlatch()

  var expected = List<Point>()
  for time in let_go..=let_go + length by max(spacing / 2, 1) {
    left = 1.0 - F64(time - let_go) / F64(length)
    value = if mode is :trim {
      before.value_at(time) + 3.0 * left
    } else {
      3.0 * left + before.value_at(let_go + length) * (1.0 - left)
    }

    recorder.advance(time)
    expect recorder.value().is_near(value, 1e-9)
    expected.push(Point { time, value })
  }

  _ = recorder.stop()
  expect expected.all(point => recorder.curve().value_at(point.time).is_near(point.value, 1e-9))
}
