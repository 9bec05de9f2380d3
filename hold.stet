// Turns a gesture into strokes for the curve, either as it is or as a trim.

import ./curve { Curve }
import ./gesture { Gesture }
import ./points {
  Point, Time, count_before, has_point, height, spans, in_order, last_time, lies_in, on_line,
  through, value_at,
}
import ./reference { Reference }
import ./thinning { Sample, plays_back }

// Adding no more than this to a finite number can't make it infinite.
fn is_safe_offset(offset: F64) -> Bool { offset.abs() <= 1e290 }

// The record of one use of the control, from which its stroke is made. Whether it's heard is up to
// the Control, Glide or Hand that has it. In a trim, the gesture's values are offsets.
pub type Hold {
  pub readonly gesture: Gesture,
  pub readonly trim: Trim?,

  // Where the slope up to the touch begins, if it has one. It's kept out of the gesture, so that
  // it's neither heard nor thinned, and is only written along with a stroke.
  pub readonly slope_start: Time? = none,
}
  claim if @slope_start is some(time) { time < @stroke_start() and not @is_trim() }

// What turns the control's values into offsets, and those into values of the curve.
pub type Trim {
  reference: Reference,

  // The control's value and the offset at the latest touch.
  touched_value: F64,
  pub readonly first_offset: F64 = 0.0,

  // Whether the offset has ever been anything but 0. This goes by the control, since an offset
  // that's taken over from a glide may be off by rounding.
  has_moved: Bool = false,
}

pub fn Trim.new(take reference: Reference, touched_value: F64) -> Trim {
  Trim { reference, touched_value }
}

// Returns the same trim, touched again where its glide is heard. It takes over the offset that's
// left, so that the value doesn't jump, or is none if that's too large.
pub fn Trim.carried_on(self, heard: Point, touched_value: F64) -> Trim? {
  first_offset = heard.value - @reference.value_at(heard.time)
  if is_safe_offset(first_offset) { Trim { ..self, touched_value, first_offset } } else { none }
}

// Whether it was all recorded from one time to another, both included.
pub spec fn Hold.is_within(self, from: Int, to: Int) -> Bool {
  from <= @stroke_start() and @gesture.latest().time <= to
}

pub fn Hold.stroke_start(self) -> Time { @gesture.start() }

// Returns the first tick of the span that it writes, which takes in its slope.
pub fn Hold.span_start(self) -> Time { @slope_start else @stroke_start() }

pub spec fn Hold.is_trim(self) -> Bool { @trim is not none }

// Whether it's a trim that has never moved. That overrides the curve, but writes nothing.
pub fn Hold.is_resting(self) -> Bool { @trim is some(trim) and not trim.has_moved }

pub spec fn Hold.rests_at(self, value: F64) -> Bool {
  @is_resting() and @trim is some(trim) and trim.touched_value == value
}

// A trim's samples are offsets, and not values of the curve, so they don't count here.
pub spec fn Hold.has_sample(self, sample: Sample) -> Bool {
  not @is_trim() and @gesture.has_sample(sample)
}

pub fn Hold.absolute(take gesture: Gesture, slope_start: Time?) -> Hold {
  proved require if slope_start is some(time) { time < gesture.start() }

  Hold { gesture, trim: none, slope_start }
}

// Starts a trim whose gesture has just its first offset.
pub fn Hold.trimming(take gesture: Gesture, take trim: Trim) -> Hold { Hold { gesture, trim } }

// Records the control's new value. Returns false, and changes nothing, if the offset is too large.
pub fn Hold.move(edit self, time: Time, value: F64) -> Bool {
  proved require @is_within(@stroke_start(), time)
  claim @stroke_start() == (old self).stroke_start()
  claim if result { @is_within(@stroke_start(), time) } else { identical(self, old self) }

  // A trim follows the control by any amount up to its limit.
  claim if @trim is some(trim) {
    offset = trim.first_offset + (value - trim.touched_value)
    result == (offset.abs() <= 1e290)
      and (not result or (@gesture.latest().time == time and identical(@gesture.level(), offset)))
  }

  var level = value
  if edit @trim is some(trim) {
    level = trim.first_offset + (value - trim.touched_value)
    if not is_safe_offset(level) { return false }
    if value != trim.touched_value { trim.has_moved = true }
  }

  @gesture.add(Point { time, value: level })
  true
}

// Returns the same hold, with nothing recorded yet, at another place on the timeline.
pub fn Hold.restarted_at(self, time: Time) -> Hold {
  Hold { gesture: @gesture.restarted_at(time), trim: @trim }
}

// Returns the same hold, but gliding in from the curve at its start. A trim's offset starts from 0.
pub fn Hold.gliding_in(self, curve: Curve, arrival: Time) -> Hold {
  proved require @stroke_start() < arrival

  value = if @trim is none { curve.value_at(@stroke_start()) } else { 0.0 }
  Hold {
    gesture: @gesture.gliding_in(Point { time: @stroke_start(), value }, arrival),
    trim: @trim,
  }
}

// Returns the value at a time after the last move.
pub fn Hold.value_at(self, time: Time) -> F64 {
  level = @gesture.value_at(time)
  if @trim is some(trim) { trim.reference.value_at(time) + level } else { level }
}

// Returns the stroke up to and including a time. Only a trim's offsets are thinned, so the curve
// under it keeps every point, however often it's trimmed.
pub fn Hold.through(self, time: Int) -> List<Point> {
  proved require @is_within(@stroke_start(), time + 1) and time <= last_time
  claim lies_in(result, @stroke_start(), time + 1)
  claim if time >= @stroke_start() { result.first()?.time == @stroke_start() }
  claim every sample: Sample {
    if @has_sample(sample) and sample.point.time <= time { plays_back(result, sample, time + 1) }
  }

  claim if time >= @gesture.latest().time {
    identical(result.last(), Point { time, value: @value_at(time) })
  }

  // A trim's stroke has a point at each corner of its offsets and of the curve under it, and each
  // of its points is the sum of the two.
  claim if @trim is some(trim) {
    is_sum(result, trim.reference.curve.value, @gesture.through(time))
  }

  levels = @gesture.through(time)
  trim = @trim else return levels
  first = levels.first() else return []
  times = merged(
    levels.map(point => point.time),
    times_between(trim.reference.curve.value, first.time, time),
  )
  times.map(at => Point { time: at, value: trim.reference.value_at(at) + value_at(levels, at) })
}

// Returns the stroke, followed by a glide from one time that lands on the curve at another. A trim
// follows the shape of its reference, and any other glide is straight.
pub fn Hold.with_glide(self, curve: Curve, from: Time, to: Time) -> List<Point> {
  proved require @is_within(@stroke_start(), from) and from <= to

  // With no tick before the landing, the stroke would be a stray point on the old curve.
  proved require @stroke_start() < to
  claim result.size > 0
    and lies_in(result, @stroke_start(), to + 1)
    and result[0].time == @stroke_start()
  claim identical(result[result.size - 1], Point { time: to, value: curve.value_at(to) })
  claim every sample: Sample {
    if @has_sample(sample) and sample.point.time < min(from + 1, to) {
      plays_back(result, sample, from + 1)
    }
  }

  claim if from < to {
    has_point(result, Point { time: from, value: @value_at(from) })
  }

  var stroke = @through(min(from, to - 1))

  // The last offset isn't always 0, since this trim may have written there on an earlier lap. One
  // that's too large to add safely gets a straight glide.
  if @trim is some(trim) {
    first = Point { time: from, value: @gesture.value_at(from) }
    last = Point { time: to, value: curve.value_at(to) - trim.reference.value_at(to) }
    if is_safe_offset(last.value) {
      for time in times_between(trim.reference.curve.value, from, to) {
        offset = on_line(first, last, time)
        stroke.push(Point { time, value: trim.reference.value_at(time) + offset })
      }
    }
  }

  stroke.push(Point { time: to, value: curve.value_at(to) })
  stroke
}

// A control that's held between one stroke and the next. Its hold has only the last move.
pub type Hand { pub readonly hold: Hold }
  claim @hold.is_within(@hold.stroke_start(), @hold.stroke_start())

pub fn Hand.new(hold: Hold) -> Hand { Hand { hold: hold.restarted_at(hold.stroke_start()) } }

// Remembers the control's new value, unless `Hold.move` would refuse it.
pub fn Hand.move(edit self, value: F64) -> Bool { @hold.move(@hold.stroke_start(), value) }

// Returns the hold for a stroke that begins at a time, given the curve with all that's written.
// This is where a trim gets the rest of its reference.
pub fn Hand.hold_at(self, time: Time, curve: Frozen<Curve>) -> Hold {
  var hold = @hold.restarted_at(time)
  if edit hold.trim is some(trim) { trim.reference.complete(curve) }
  hold
}

// A hold that has been let go, and its stroke with the glide back. The stroke isn't written until
// the glide is over, since a touch or a jump may cut it short.
pub type Glide {
  pub readonly hold: Hold,
  pub readonly from: Time,
  pub readonly stroke: List<Point>,
}
  claim @hold.is_within(@hold.stroke_start(), @from)
  claim @stroke.size > 0
    and lies_in(@stroke, @hold.stroke_start(), @stroke[@stroke.size - 1].time + 1)
  claim @stroke[0].time == @hold.stroke_start()
  claim @from <= @stroke[@stroke.size - 1].time
    and @hold.stroke_start() < @stroke[@stroke.size - 1].time
  claim every sample: Sample {
    if @hold.has_sample(sample)
        and sample.point.time < min(@from + 1, @stroke[@stroke.size - 1].time) {
      plays_back(@stroke, sample, @from + 1)
    }
  }

pub fn Glide.new(take hold: Hold, curve: Curve, from: Time, to: Time) -> Glide {
  proved require hold.is_within(hold.stroke_start(), from)
    and from <= to
    and hold.stroke_start() < to

  stroke = hold.with_glide(curve, from, to)
  Glide { hold, from, stroke }
}

// Returns the tick where the value is back on the curve.
pub fn Glide.landing(self) -> Time { @stroke[@stroke.size - 1].time }

// With no glide, a move at the release is never heard. Nor is the end of a glide in that it cut
// off.
pub spec fn Glide.has_sample(self, sample: Sample) -> Bool {
  @hold.has_sample(sample) and sample.point.time <= @from and sample.point.time < @landing()
}

pub spec fn Glide.lands_on(self, curve: Curve) -> Bool {
  identical(@stroke[@stroke.size - 1].value, curve.value_at(@landing()))
}

// Whether it was recorded and let go from one time to another, both included.
pub spec fn Glide.is_within(self, from: Int, to: Int) -> Bool {
  from <= @hold.stroke_start() and @from <= to
}

// Returns the stroke up to and including a time. One that ends before the glide is thinned afresh,
// since cutting a line that has been thinned could round a sample out of the tolerance.
pub fn Glide.through(self, time: Int) -> List<Point> {
  proved require @from <= time + 1 and time <= last_time
  claim lies_in(result, @hold.stroke_start(), time + 1)
  claim if time >= @hold.stroke_start() { result.first()?.time == @hold.stroke_start() }
  claim every sample: Sample {
    if @has_sample(sample) and sample.point.time <= time {
      plays_back(result, sample, min(time, @from) + 1)
    }
  }

  if time < @from { @hold.through(time) } else { through(@stroke, time) }
}

// Returns the times of a curve's points that are strictly between two others.
fn times_between(curve: Curve, from: Time, to: Int) -> List<Time> {
  claim is_rising(result) and every time in result { from < time < to }
  claim every point in curve.points {
    if from < point.time < to { result.has(point.time) }
  }

  start = count_before(curve.points, from + 1)
  end = max(start, count_before(curve.points, to))
  curve.points[start..end].map(point => point.time)
}

// Returns the times that are in either list, in order and once each.
fn merged(a: [Time], b: [Time]) -> List<Time> {
  claim is_rising(result) and every time in result { a.has(time) or b.has(time) }
  claim (every time in a { result.has(time) }) and every time in b { result.has(time) }

  var times = a + b
  times.sort()
  times.dedup()
  times
}

// Whether a stroke is a curve with offsets added, for as long as the offsets last.
spec fn is_sum(stroke: [Point], curve: Curve, offsets: [Point]) -> Bool {
  (every point in stroke {
    spans(offsets, point.time)
      and identical(point.value, curve.value_at(point.time) + height(offsets, point.time))
  })
    and (every corner in offsets {
      any point in stroke { point.time == corner.time }
    })
    and every corner in curve.points {
      if spans(offsets, corner.time) {
        any point in stroke { point.time == corner.time }
      }
    }
}

spec fn is_rising(times: [Time]) -> Bool {
  every j in 0..times.size {
    every i in 0..j { times[i] < times[j] }
  }
}
