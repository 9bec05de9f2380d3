// Points, and the straight lines that join them. The functions here expect points in order of time.

// The limit keeps the distance between two times, or a time plus a length, inside an Int.
pub const last_time = (1 << 62) - 1
pub const first_time = -last_time

// A position on the timeline, in whole ticks. The caller chooses what a tick is, such as an audio
// sample or a millisecond.
pub type Time = Int where first_time <= it <= last_time

// A length of time.
pub type Ticks = Int where 0 <= it <= last_time

pub data Point { time: Time, value: F64 }

// Unlike ==, this tells 0.0 from -0.0.
pub fn is_same(a: Point, b: Point) -> Bool {
  claim result == identical(a, b)

  a.time == b.time and a.value.bits() == b.value.bits()
}

// Each point is later than all of those before it.
pub spec fn in_order(points: [Point]) -> Bool {
  every j in 0..points.size {
    every i in 0..j { points[i].time < points[j].time }
  }
}

pub spec fn has_point(points: [Point], point: Point) -> Bool {
  any each in points { identical(each, point) }
}

// Whether a time is between the first point and the last, both included.
pub spec fn spans(points: [Point], time: Int) -> Bool {
  points.size > 0 and points[0].time <= time <= points[points.size - 1].time
}

// Whether the points are in order, and all from one time up to but not including another.
pub spec fn lies_in(points: [Point], from: Int, to: Int) -> Bool {
  in_order(points) and every point in points { from <= point.time < to }
}

// Whether the lines run straight from one of the points to the next, which is at a time.
pub spec fn runs_straight(points: [Point], from: Point, to: Int) -> Bool {
  from.time < to
    and has_point(points, from)
    and (any point in points { point.time == to })
    and every point in points { point.time <= from.time or point.time >= to }
}

// Whether the points outside a range of time are untouched. The tick on each side of the range may
// have gained a point, to pin the curve there.
pub spec fn same_outside(before: [Point], after: [Point], from: Int, to: Int) -> Bool {
  (every point in before { from <= point.time < to or has_point(after, point) })
    and every point in after { from - 1 <= point.time <= to or has_point(before, point) }
}

// How many of the points come before the first one that's at a time or later.
pub spec fn rank(points: [Point], time: Int) -> Int {
  claim 0 <= result <= points.size
  claim every i in 0..result { points[i].time < time }
  claim result == points.size or points[result].time >= time

  points.find_where(point => point.time >= time) else points.size
}

// Returns how many of the points are earlier than a time.
pub fn count_before(points: [Point], time: Int) -> Size {
  claim result <= points.size
  claim if in_order(points) { result == rank(points, time) }

  points.partition_point(point => point.time < time)
}

// Returns the value on the lines that join the points. It's level before the first and after the
// last.
pub fn value_at(points: [Point], time: Time) -> F64 {
  require not points.is_empty()
  claim if in_order(points) { identical(result, height(points, time)) }

  index = count_before(points, time)
  next = points.get(index) else return points[index - 1].value
  if index == 0 or next.time == time { next.value } else { on_line(points[index - 1], next, time) }
}

// Returns the part of the lines up to a time, ending with a point at that time. It's empty if they
// start later.
pub fn through(points: [Point], time: Int) -> List<Point> {
  proved require in_order(points) and time <= last_time
  claim in_order(result) and (result.size == 0) == (points.size == 0 or time < points[0].time)
  claim if result.size > 0 {
    result[0].time == points[0].time and result[result.size - 1].time == time
  }

  if points.is_empty() or time < points[0].time { return [] }
  points[..count_before(points, time)] + [Point { time, value: value_at(points, time) }]
}

// Returns the value on the line from one point to another, at a time between them.
pub fn on_line(from: Point, to: Point, time: Time) -> F64 {
  // The other claims read curves through this function, so these say that it draws a straight line.
  spec along = F64(time - from.time) / F64(to.time - from.time)
  claim if from.value.abs() <= 1e6 and to.value.abs() <= 1e6 and from.time < time < to.time {
    (result - (from.value + (to.value - from.value) * along)).abs() <= 1e-8
  }

  fraction = F64(time - from.time) / F64(to.time - from.time)

  // Weighing the two ends can't overflow, as subtracting them could. The clamp only takes off
  // rounding, so that a level line is exactly level and no line overshoots its ends.
  weighed = from.value * (1.0 - fraction) + to.value * fraction
  prove if from.time < time < to.time { 0.0 <= fraction <= 1.001 }
  prove if from.value.abs() <= 1e6 and to.value.abs() <= 1e6 and from.time < time < to.time {
    (weighed - (from.value + (to.value - from.value) * fraction)).abs() <= 4e-9
  }

  prove if from.time < time < to.time { fraction <= 1.0 }
  prove if from.value.abs() <= 1e6
      and from.value <= to.value
      and to.value.abs() <= 1e6
      and from.time < time < to.time {
    from.value - 4e-9 <= weighed <= to.value + 4e-9
  }

  prove if from.value.abs() <= 1e6
      and from.value >= to.value
      and to.value.abs() <= 1e6
      and from.time < time < to.time {
    to.value - 4e-9 <= weighed <= from.value + 4e-9
  }

  weighed.clamp(min(from.value, to.value), max(from.value, to.value))
}

// What value_at returns, for the lists that only proofs build.
pub spec fn height(points: [Point], time: Time) -> F64 {
  index = rank(points, time)
  if points.size == 0 { return 0.0 }
  if index == points.size { return points[index - 1].value }
  if index == 0 or points[index].time == time { return points[index].value }
  on_line(points[index - 1], points[index], time)
}
