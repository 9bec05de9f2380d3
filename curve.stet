// A value's timeline.

part edits

import ./points as lines { Point, Time, count_before, first_time, in_order, last_time, rank }

// Points joined by straight lines, with at most one point at each tick. A jump is two points that
// are one tick apart.
pub type Curve { pub readonly points: List<Point>, pub readonly fallback: F64 }
  claim in_order(@points)

Curve is Equal

// Why a curve was refused. The numbers are positions in the list of points.
pub type BadCurve = out_of_order(Int) | not_finite(Int) | fallback_not_finite

pub BadCurve is Shown {
  fn text(self) -> Text {
    match self {
      :out_of_order(index) => "point {index} isn't later than the one before it"
      :not_finite(index) => "the value of point {index} isn't finite"
      :fallback_not_finite => "the fallback value isn't finite"
    }
  }
}

// The fallback is the curve's value for as long as it has no points.
pub fn Curve.new(take points: List<Point>, fallback: F64 = 0.0) -> Curve fails BadCurve {
  if not fallback.is_finite() { fail :fallback_not_finite }
  for index, point in points {
    invariant in_order(points[..index])

    if not point.value.is_finite() { fail :not_finite(index) }
    if index > 0 and point.time <= points[index - 1].time { fail :out_of_order(index) }
  }

  Curve { points, fallback }
}

// The curve is level before its first point and after its last.
pub fn Curve.value_at(self, time: Time) -> F64 {
  if @points.is_empty() { @fallback } else { lines.value_at(@points, time) }
}
