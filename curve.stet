// A value's timeline.

part edits

import ./points as lines {
  Point, Time, count_before, first_time, in_order, last_time, rank, has_point, runs_straight, spans,
  same_outside,
}
import ./thinning { Sample, plays_back }

// Points joined by straight lines, with at most one point at each tick. A jump is two points that
// are one tick apart.
pub type Curve { pub readonly points: List<Point>, pub readonly fallback: F64 }
  claim in_order(@points)

Curve is Equal

// Why a curve was refused. The numbers are positions in the list of points.
pub type BadCurve = out_of_order(Int) | not_finite(Int) | fallback_not_finite

pub BadCurve is Shown {
  fn text(self) -> Text {
    match self {
      :out_of_order(index) => "point {index} isn't later than the one before it"
      :not_finite(index) => "the value of point {index} isn't finite"
      :fallback_not_finite => "the fallback value isn't finite"
    }
  }
}

// The fallback is the curve's value for as long as it has no points.
pub fn Curve.new(take points: List<Point>, fallback: F64 = 0.0) -> Curve fails BadCurve {
  claim succeeds
    == (fallback.is_finite()
      and in_order(old points)
      and (old points).all(point => point.value.is_finite()))
  claim if succeeds {
    identical(result.points, old points) and identical(result.fallback, fallback)
  }

  if not fallback.is_finite() { fail :fallback_not_finite }
  for index, point in points {
    if not point.value.is_finite() { fail :not_finite(index) }
    if index > 0 and point.time <= points[index - 1].time { fail :out_of_order(index) }
  }

  Curve { points, fallback }
}

// The curve is level before its first point and after its last.
pub fn Curve.value_at(self, time: Time) -> F64 {
  if @points.is_empty() { @fallback } else { lines.value_at(@points, time) }
}

// Whether this curve is unchanged from a base at a tick. Either it has a point there with exactly
// the base's value, or it runs along one of the base's lines: the point on each side is on the
// base, and the base has no corner between them. So only the rounding of `on_line` can tell them
// apart.
pub spec fn Curve.follows(self, base: Curve, time: Time) -> Bool {
  index = rank(@points, time)
  has_earlier = index > 0
  has_later = index < @points.size
  if has_later and @points[index].time == time {
    return identical(@points[index].value, base.value_at(time))
  }

  identical(@fallback, base.fallback)
    and (not has_earlier or base.passes_through(@points[index - 1]))
    and (not has_later or base.passes_through(@points[index]))
    and every corner in base.points {
      (has_earlier and corner.time <= @points[index - 1].time)
        or (has_later and corner.time >= @points[index].time)
    }
}

pub proof fn follows_itself(curve: Curve) {
  claim every time: Time { curve.follows(curve, time) }
}

// This takes 0.0 and -0.0 to be the same.
spec fn Curve.passes_through(self, point: Point) -> Bool {
  identical(point.value, @value_at(point.time)) or point.value == @value_at(point.time)
}

// Replaces the curve with a stroke, from the stroke's first point to its last. At every other tick
// the curve keeps its value, apart from rounding on a line that the stroke cuts. The base is
// the curve before this pass. Pins take their values from it, so that rounding can't add up over a
// pass's strokes.
//
// Given a foot, which is an earlier point on the curve, a straight slope from there to the stroke
// replaces the curve too. An empty stroke has no slope.
internal fn Curve.overwrite(edit self, stroke: [Point], base: Curve, foot: Point? = none) {
  proved require in_order(stroke)
  proved require if foot is some(low) and stroke.size > 0 { low.time < stroke[0].time }

  // No point outside the span is lost, and any that's added there has the base's value.
  claim every point in old @points {
    covers(stroke, foot, point.time) or has_point(@points, point)
  }

  claim every point in @points {
    covers(stroke, foot, point.time)
      or has_point(old @points, point)
      or identical(point.value, base.value_at(point.time))
  }

  claim if stroke.size > 0 {
    same_outside(old @points, @points, (foot else stroke[0]).time, stroke[stroke.size - 1].time + 1)
  }

  claim every time: Time {
    is_clear = if foot is some(low) and stroke.size > 0 and time < stroke[0].time {
      time <= low.time
        and (identical(low.value, base.value_at(low.time))
          or ((old self).has_corner(time, low.time)
            and identical(low.value, (old self).value_at(low.time))))
    } else {
      not spans(stroke, time)
    }

    if (old self).follows(base, time) and is_clear { @follows(base, time) }
  }

  // A stroke that ends on the base is back on it at that tick.
  claim if stroke.last() is some(end) and identical(end.value, base.value_at(end.time)) {
    @follows(base, end.time)
  }

  // The span has the foot, the stroke's points and no others.
  claim every point in stroke { has_point(@points, point) }
  claim if foot is some(low) and stroke.size > 0 { has_point(@points, low) }
  claim every point in @points {
    if covers(stroke, foot, point.time) { has_point(stroke, point) or identical(foot, point) }
  }

  // The slope is straight, and so is still any line that ended before the span.
  claim if foot is some(low) and stroke.size > 0 { runs_straight(@points, low, stroke[0].time) }
  claim every from: Point {
    every to: Time {
      if stroke.size > 0
          and (old self).keeps_behind(foot)
          and runs_straight(old @points, from, to)
          and to < first_replaced(stroke[0].time, foot?.time) {
        runs_straight(@points, from, to)
      }
    }
  }

  // The curve plays back the stroke's samples, and still those that came before its span.
  claim every sample: Sample {
    every until: Int {
      if plays_back(stroke, sample, until) { plays_back(@points, sample, until) }
    }
  }

  claim every sample: Sample {
    if stroke.size > 0
        and (old self).keeps_behind(foot)
        and plays_back(old @points, sample, first_replaced(stroke[0].time, foot?.time)) {
      plays_back(@points, sample, first_replaced(stroke[0].time, foot?.time))
    }
  }

  first = stroke.first() else return
  last = stroke[stroke.size - 1]
  opening: List<Point> = if foot is some(low) {
    [low]
  } else {
    @anchor(first, first.time - 1, base)
  }

  patch = opening + stroke + @anchor(last, last.time + 1, base)
  from = count_before(@points, patch[0].time)
  to = count_before(@points, patch[patch.size - 1].time + 1)
  @points.replace_range(from, to, patch)
}

// Whether a time is in a stroke, or in the slope from its foot.
spec fn covers(stroke: [Point], foot: Point?, time: Int) -> Bool {
  stroke.size > 0 and (foot else stroke[0]).time <= time <= stroke[stroke.size - 1].time
}

// The first tick whose point a stroke may replace with another. A slope's foot is on the curve.
pub spec fn first_replaced(start: Int, slope_start: Time?) -> Int {
  if slope_start is some(time) { time + 1 } else { start }
}

// Whether the curve has a point from one time to another, both included.
pub spec fn Curve.has_corner(self, from: Int, to: Int) -> Bool {
  any point in @points { from <= point.time <= to }
}

// Whether a foot is the same as any point that the curve has at its tick.
spec fn Curve.keeps_behind(self, foot: Point?) -> Bool {
  low = foot else return true
  every point in @points { point.time != low.time or identical(point, low) }
}

// Returns a point that pins the curve at the tick beside a stroke's end, since the line from the
// neighboring point would otherwise swing to meet the stroke. An end that's on the base needs
// none, and nor does a tick that has a point, which may be the end of an earlier stroke.
fn Curve.anchor(self, end: Point, beside: Int, base: Curve) -> List<Point> {
  time = Time.of(beside) else return []
  if end.value == base.value_at(end.time) { return [] }
  if @points.get(count_before(@points, time)) is some(point) and point.time == time { return [] }
  [Point { time, value: base.value_at(time) }]
}
