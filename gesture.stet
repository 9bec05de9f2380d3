// The record of a control's moves, from a touch onward.

import ./points { Point, Ticks, Time, has_point, in_order, last_time, lies_in, on_line, through }
import ./thinning { Sample, Tolerance, plays_back, thin }

// Samples are thinned this many at a time, so that a long gesture needs little memory and no long
// pause at its end. That costs at most one spare point for each batch.
const batch_size = 256

// The points before `fresh` have been thinned. The rest are samples as they came, and are thinned
// only once, since errors would add up.
pub type Gesture {
  points: List<Point>,
  fresh: Size,
  smoothing: Ticks,
  tolerance: Tolerance,

  // While gliding in, the control's value and the tick where the line from the last sample gets
  // there.
  pub readonly aim: Point? = none,
} where fresh < points.size
  claim in_order(@points) and (@fresh == 0 or @fresh < @points.size - 1)
  claim if @aim is some(aim) { @latest().time < aim.time }

pub fn Gesture.new(first: Point, smoothing: Ticks, tolerance: Tolerance) -> Gesture {
  Gesture { points: [first], fresh: 0, smoothing, tolerance }
}

// Returns a new gesture that starts at a time, with the control's last value.
pub fn Gesture.restarted_at(self, time: Time) -> Gesture {
  Gesture.new(Point { time, value: @level() }, @smoothing, @tolerance)
}

// Returns a new gesture that glides from a point to the control's last value.
pub fn Gesture.gliding_in(self, first: Point, arrival: Time) -> Gesture {
  proved require first.time < arrival

  aim = Point { time: arrival, value: @level() }
  Gesture { ..Gesture.new(first, @smoothing, @tolerance), aim }
}

pub fn Gesture.start(self) -> Time { @points[0].time }

pub spec fn Gesture.is_shaped_by(self, smoothing: Int, tolerance: F64) -> Bool {
  @smoothing == smoothing and identical(@tolerance, tolerance)
}

// Whether a sample is waiting to be thinned, or has been thinned to within the tolerance. The end
// of a glide in counts as one, though it may still be ahead of the playhead.
pub spec fn Gesture.has_sample(self, sample: Sample) -> Bool {
  identical(sample.tolerance, @tolerance)
    and (has_point(@points[@fresh..], sample.point)
      or identical(@aim, sample.point)
      or plays_back(@points[..@fresh + 1], sample, last_time + 1))
}

// Returns the last sample.
pub fn Gesture.latest(self) -> Point { @points[@points.size - 1] }

// Returns the control's last value.
pub fn Gesture.level(self) -> F64 { (@aim else @latest()).value }

// Returns the value at the last sample or after it.
pub fn Gesture.value_at(self, time: Time) -> F64 {
  if @aim is some(aim) and time < aim.time {
    return if time == @latest().time { @latest().value } else { on_line(@latest(), aim, time) }
  }

  @level()
}

// Records a move. Of several at one tick, the last counts.
pub fn Gesture.add(edit self, move: Point) {
  require move.time >= @latest().time
  claim @start() == (old self).start() and @latest().time == move.time
  claim @is_shaped_by(old @smoothing, old @tolerance) and identical(@level(), move.value)

  // A move on the way in changes where the line is heading, but not where it is or when it arrives.
  claim if old @aim is some(aim) and move.time < aim.time {
    @aim?.time == aim.time and identical(@latest().value, (old self).value_at(move.time))
  } else {
    @aim is none and identical(@latest(), move)
  }

  // No sample is lost, however many batches it takes.
  claim @has_sample(Sample { point: @latest(), tolerance: @tolerance })
  claim every earlier: Sample {
    if (old self).has_sample(earlier) and earlier.point.time < move.time { @has_sample(earlier) }
  }

  // The value before the move is held until its ramp begins.
  spec ramp_start = move.time - max(old @smoothing, 1)
  claim if ramp_start > (old @aim else (old self).latest()).time {
    @has_sample(Sample {
      point: Point { time: ramp_start, value: (old self).level() },
      tolerance: @tolerance,
    })
  }

  if @aim is some(aim) {
    // The glide so far is recorded as it was heard, so that neither a move on the tick of its
    // arrival nor the smoothing of a later one can bend it.
    is_on_the_way = move.time < aim.time
    time = if is_on_the_way { move.time } else { min(aim.time, move.time - 1) }
    reached = Point { time, value: @value_at(time) }
    @aim = none
    @record(reached, ramp_start: @latest().time)
    if is_on_the_way {
      @aim = Point { ..aim, value: move.value }
      return
    }
  }

  @record(move, ramp_start: move.time - max(@smoothing, 1))
}

// Adds a sample, with a ramp that leads up to it from no earlier than a time.
fn Gesture.record(edit self, sample: Point, ramp_start: Int) {
  proved require @aim is none and @latest().time <= sample.time
  proved require ramp_start < sample.time or ramp_start <= @latest().time
  claim @start() == (old self).start() and identical(@latest(), sample)
  claim @is_shaped_by(old @smoothing, old @tolerance) and @aim is none
  claim @has_sample(Sample { point: sample, tolerance: @tolerance })
  claim every earlier: Sample {
    if (old self).has_sample(earlier) and earlier.point.time < sample.time { @has_sample(earlier) }
  }

  claim if ramp_start > (old self).latest().time {
    @has_sample(Sample {
      point: Point { ..(old self).latest(), time: ramp_start },
      tolerance: @tolerance,
    })
  }

  previous = @latest()
  if sample.time == previous.time {
    @points[@points.size - 1] = sample
    return
  }

  if @points.size - @fresh >= batch_size {
    @points.replace_range(@fresh, @points.size, thin(@points[@fresh..], @tolerance))
    @fresh = @points.size - 1
  }

  // A control that's at rest sends nothing, so a pause has to be drawn as level, and not as a slow
  // ramp toward the next move.
  if ramp_start > previous.time {
    @points.push(Point { time: ramp_start, value: previous.value })
  }

  @points.push(sample)
}

// Returns the thinned gesture, from its start up to and including a time. That may be the tick
// before the last sample, for a move that came just as the playhead left.
pub fn Gesture.through(self, time: Int) -> List<Point> {
  require time >= @latest().time - 1
  proved require time <= last_time
  claim lies_in(result, @start(), time + 1)
  claim every sample: Sample {
    if @has_sample(sample) and sample.point.time <= time { plays_back(result, sample, time + 1) }
  }

  // It ends on the live value.
  claim if time >= @latest().time {
    identical(result.last(), Point { time, value: @value_at(time) })
  }

  samples = if @aim is some(aim) {
    through(@points[@fresh..] + [aim], time)
  } else {
    through(@points[@fresh..], time)
  }

  @points[..@fresh] + thin(samples, @tolerance)
}
