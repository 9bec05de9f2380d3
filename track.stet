// A curve that collects a pass's strokes, and turns them into one edit.

import ./curve { Curve, Edit, StaleEdit, follows_itself, first_replaced }
import ./points { Point, Time, in_order, lies_in, runs_straight, same_outside, spans }
import ./thinning { Sample, plays_back }

// A run of ticks. The end is the first tick outside it.
pub data Span { start: Int, end: Int }

fn Span.has(self, time: Int) -> Bool { @start <= time < @end }

// The curves are Frozen so that a trim can keep the committed one without copying it.
pub type Track {
  // The curve as the last pass left it.
  pub readonly committed: Frozen<Curve>,

  // The same with this pass's finished strokes, if it has any.
  pub readonly draft: Frozen<Curve>?,

  // The ticks that those strokes cover, along with any gaps between them.
  pub readonly written: Span? = none,
}
  claim if @draft is some(draft) { identical(draft.fallback, @committed.fallback) }
  claim (@draft is none) == (@written is none)
  claim if @draft is some(draft) and @written is some(span) {
    every time: Time {
      span.has(time) or draft.value.follows(@committed.value, time)
    }
  }
  claim if @draft is some(draft) and @written is some(span) {
    draft.value.has_corner(span.start, span.start)
  }

pub fn Track.new(take curve: Curve) -> Track { Track { committed: Frozen.of(curve), draft: none } }

pub fn Track.current(self) -> read Frozen<Curve> {
  if @draft is some(draft) { draft } else { @committed }
}

// Whether this pass has written a sample, in a stroke that ended before a time.
pub spec fn Track.has_sample(self, sample: Sample, until: Int) -> Bool {
  @draft is some(draft)
    and @written is some(span)
    and plays_back(draft.points, sample, min(until, span.end + 1))
}

// Whether this pass has written a slope from a point, up to a tick that's before a time.
pub spec fn Track.has_slope(self, foot: Point, top: Time, until: Int) -> Bool {
  @draft is some(draft)
    and @written is some(span)
    and top < min(until, span.end + 1)
    and runs_straight(draft.points, foot, top)
}

// Whether a slope from one time would leave an earlier tick's line alone. It does if it begins on
// the old curve, or if there's a point between them.
pub spec fn Track.shields(self, time: Int, slope_start: Int) -> Bool {
  time <= slope_start
    and (not (@written is some(span) and span.start <= slope_start < span.end)
      or @current().value.has_corner(time, slope_start))
}

// Whether that's so for every slope that begins after the tick, and no earlier than a time.
pub spec fn Track.shields_from(self, time: Int, earliest: Int) -> Bool {
  not (@written is some(span) and time < span.end and earliest < span.end)
    or @current().value.has_corner(time, earliest)
}

// Whether this pass's finished strokes have left a tick as it was.
pub spec fn Track.is_unchanged_at(self, time: Time) -> Bool {
  @current().value.follows(@committed.value, time)
}

// Whether this pass's finished strokes are all from one time up to but not including another.
pub fn Track.is_within(self, from: Int, to: Int) -> Bool {
  span = @written else return true
  from <= span.start and span.end <= to
}

// Returns the point on the curve where a slope begins. Outside this pass's strokes, that takes its
// value from the old curve, as a pin does.
pub fn Track.foot_at(self, time: Time) -> Point {
  is_written = @written is some(span) and span.has(time)
  Point {
    time,
    value: if is_written { @current().value_at(time) } else { @committed.value_at(time) },
  }
}

// Writes a stroke, and any slope that leads up to it. A stroke that has landed ends with a point on
// the old curve, and so doesn't cover that tick.
pub fn Track.write(edit self, stroke: [Point], slope_start: Time?, has_landed: Bool = false) {
  proved require in_order(stroke)
  proved require if slope_start is some(start) and stroke.size > 0 { start < stroke[0].time }
  proved require if has_landed and stroke.last() is some(end) {
    identical(end.value, @committed.value_at(end.time))
  }

  claim identical(@committed, old @committed)
  claim if stroke.size == 0 {
    identical(self, old self)
  } else {
    same_outside(
      (old self).current().points,
      @current().points,
      slope_start else stroke[0].time,
      stroke[stroke.size - 1].time + 1,
    )
  }

  claim every sample: Sample {
    if stroke.size > 0
        and (old self).has_sample(sample, first_replaced(stroke[0].time, slope_start)) {
      @has_sample(sample, stroke[0].time)
    }
  }

  claim every sample: Sample {
    every until: Int {
      if plays_back(stroke, sample, until) { @has_sample(sample, until) }
    }
  }

  claim if slope_start is some(start) and stroke.size > 0 {
    @has_slope((old self).foot_at(start), stroke[0].time, stroke[0].time + 1)
  }

  claim every from: Point {
    every to: Time {
      if stroke.size > 0
          and (old self).has_slope(from, to, first_replaced(stroke[0].time, slope_start)) {
        @has_slope(from, to, stroke[0].time)
      }
    }
  }

  claim if stroke.size > 0 {
    start = slope_start else stroke[0].time
    @current().value.has_corner(start, start)
  }

  claim every time: Time {
    is_clear = if slope_start is some(start) and stroke.size > 0 and time < stroke[0].time {
      (old self).shields(time, start)
    } else {
      not spans(stroke, time)
    }

    if (old self).is_unchanged_at(time) and is_clear { @is_unchanged_at(time) }
  }

  claim if stroke.last() is some(end) and identical(end.value, @committed.value_at(end.time)) {
    @is_unchanged_at(end.time)
  }

  if stroke.is_empty() { return }
  proof follows_itself(@committed.value)
  foot = slope_start.map(time => @foot_at(time))
  var draft = @draft.take() else @committed
  draft.edit_value(curve => curve.overwrite(stroke, @committed.value, foot))
  @draft = draft

  last = stroke[stroke.size - 1]
  end = if has_landed { last.time } else { last.time + 1 }
  start = slope_start else stroke[0].time
  earlier = @written else Span { start, end }
  @written = Span { start: min(earlier.start, start), end: max(earlier.end, end) }
}

// Ends the pass, and returns its edit if it changed the curve.
pub fn Track.commit(edit self) -> Edit? {
  claim @draft is none and identical(@committed.points, (old self).current().points)
  claim is_edit_between(result, old @committed.points, @committed.points)

  @written = none
  draft = try @draft.take()
  before = replace(edit @committed, draft)
  Edit.between(before.value, @committed.value)
}

pub fn Track.apply(edit self, change: Edit) fails StaleEdit {
  require @draft is none

  @committed.edit_value(curve => curve.apply(change))
}

// Whether this is the edit from one list of points to another, or is none and they're the same.
pub spec fn is_edit_between(change: Edit?, before: [Point], after: [Point]) -> Bool {
  if change is some(made) { made.turns(before, after) } else { identical(before, after) }
}
