// The terms that the recorder's claims use. None of this is built.

part of automation

// Whether a hold records as these settings say.
spec fn Settings.shapes(self, hold: Hold) -> Bool {
  hold.is_trim() == (@mode is :trim) and hold.gesture.is_shaped_by(@smoothing, @tolerance)
}

// Whether the control or its glide would decide the value at a tick, if playback just went on to
// it.
pub spec fn Recorder.will_override(self, time: Int) -> Bool {
  is_ahead = @is_waiting() and @punch is some(punch) and @playhead < punch.start <= time < punch.end
  is_ahead
    or @playhead <= time and match @control {
      :reading | :released(_, :landed) => false
      :held(_) | :latched(_) =>
        not @is_playing() or not (@punch is some(punch) and time >= punch.end)
      :released(glide, :gliding) => time < glide.landing()
    }
}

// Whether that's so of any tick before a time.
pub spec fn Recorder.will_override_before(self, time: Int) -> Bool {
  first = if @punch is some(punch) { max(@playhead, punch.start) } else { @playhead }
  first < time and @will_override(first)
}

// Whether a control that's held at the playhead has to wait.
pub spec fn Recorder.must_wait(self) -> Bool {
  @is_playing()
    and @punch is some(punch)
    and (@playhead < punch.start or @playhead >= punch.end - @settings.glide)
}

// Whether the playhead is in the first glide's length of the range, where a stroke may glide in.
pub spec fn Recorder.is_on_way_in(self) -> Bool {
  @is_playing()
    and @punch is some(punch)
    and punch.start <= @playhead < punch.start + @settings.glide
}

// Whether the stroke began on the start of the range, and hasn't yet reached the control's value.
pub spec fn Recorder.is_gliding_in(self) -> Bool {
  @is_on_way_in() and @stroke_start() == @punch?.start
}

// The value that a held or latched control was last given. In a trim, that's its offset.
pub spec fn Recorder.level(self) -> F64? {
  if @waiting is some(hand) { return hand.hold.gesture.level() }
  if @control is :held(hold) | :latched(hold) { hold.gesture.level() } else { none }
}

// Whether a stroke glides in just if it began on the start of the range, and arrives a glide later.
spec fn Recorder.aims(self, hold: Hold) -> Bool {
  if hold.gesture.aim is some(aim) {
    @is_playing()
      and hold.stroke_start() == @punch?.start
      and aim.time == hold.stroke_start() + @settings.glide
  } else {
    not @is_gliding_in()
  }
}

// Whether a curve is as this recorder's is, at every tick outside the punch range.
pub spec fn Recorder.is_protected_in(self, after: Curve) -> Bool {
  punch = @punch else return true
  every time: Time {
    if time < punch.start or time >= punch.end { after.follows(@curve(), time) }
  }
}

// Whether the value is on its way back to the curve, and gets there after the chosen glide. If that
// takes no time, it may be there already.
pub spec fn Recorder.has_begun_glide(self) -> Bool {
  landing = min(@playhead + @settings.glide, last_time)
  match @control {
    :reading | :released(_, :landed) => landing == @playhead
    :held(_) | :latched(_) => false
    :released(glide, :gliding) => glide.landing() == landing
  }
}

// Whether the control is out of use, and this pass hasn't started to write.
pub spec fn Recorder.is_idle(self) -> Bool {
  @control is :reading and not @is_waiting() and @track.draft is none
}

pub spec fn Recorder.is_held(self) -> Bool { @control is :held(_) or @is_waiting() }

pub spec fn Recorder.is_latched(self) -> Bool { @control is :latched(_) }

// Whether a touch now would begin writing in touch or latch mode, less than a lead after a tick.
pub spec fn Recorder.may_slope_over(self, time: Int) -> Bool {
  @may_slope() and @playhead - @settings.lead < time < @playhead
}

pub spec fn Recorder.may_slope(self) -> Bool {
  @is_playing()
    and @settings.mode is not :trim
    and not @is_held()
    and not @is_latched()
    and not @must_wait()
}

// Whether this pass has left a tick as it was, in its finished strokes, in the part of an
// unfinished one that has been played, and in the slope up to that. A later slope has to be able to
// leave it so too.
pub spec fn Recorder.has_spared(self, time: Time) -> Bool {
  if @control.slope_start() is some(start)
      and time < @stroke_start()
      and not @track.shields(time, start) {
    return false
  }

  if @last_glide_start is some(start) and not @track.shields_from(time, start) { return false }
  @track.is_unchanged_at(time) and not (@stroke_start() <= time < @playhead)
}

// Whether this pass has no finished stroke, and has played none of an unfinished one.
pub spec fn Recorder.is_unwritten(self) -> Bool {
  @track.draft is none and @stroke_start() == @playhead
}

// The first tick of this pass's finished strokes whose point may yet be replaced, by the unfinished
// stroke or by a slope.
spec fn Recorder.settled_until(self) -> Int {
  min(
    first_replaced(@stroke_start(), @control.slope_start()),
    first_replaced(@playhead, @last_glide_start),
  )
}

// Whether this pass has nothing to write, and the control is out of use, or is a trim that has only
// ever been at one value.
pub spec fn Recorder.rests_at(self, value: F64) -> Bool {
  @settings.mode is :trim
    and @track.draft is none
    and not (@control.hold() is some(hold) and not hold.is_resting())
    and not (@control is :held(hold) | :latched(hold) and not hold.rests_at(value))
    and not (@waiting is some(hand) and not hand.hold.rests_at(value))
}

// Whether this pass has recorded a sample in touch or latch mode.
pub spec fn Recorder.has_sample(self, sample: Sample) -> Bool {
  @track.has_sample(sample, @settled_until()) or match @control {
    :reading => false
    :held(hold) | :latched(hold) => hold.has_sample(sample) and sample.point.time <= @playhead
    :released(glide, _) => glide.has_sample(sample)
  }
}

// Whether this pass has a slope from a point up to a touch at a later tick, even an unplayed one.
pub spec fn Recorder.has_slope(self, foot: Point, top: Time) -> Bool {
  @track.has_slope(foot, top, @settled_until())
    or (@control.slope_start() == foot.time
      and @stroke_start() == top
      and identical(@track.foot_at(foot.time), foot))
}

// Whether a curve runs straight along each slope whose touch was played in this pass.
pub spec fn Recorder.has_slopes_in(self, after: Curve) -> Bool {
  every foot: Point {
    every top: Time {
      if @has_slope(foot, top) and top < @playhead { runs_straight(after.points, foot, top) }
    }
  }
}

// The earliest tick where the slope up to a new touch could begin.
pub spec fn Recorder.slope_limit(self) -> Int {
  limit = max(@playhead - @settings.lead, max(@start(), @last_glide_start else @start()))
  if @punch is some(punch) { max(limit, punch.start) } else { limit }
}

// Whether the control has this value. Unless it's waiting, the live value is recorded as a sample
// with the chosen tolerance, and unless it's gliding in too, the two values are the same.
pub spec fn Recorder.has_sampled(self, value: F64?) -> Bool {
  if not identical(@level(), value) { return false }
  if @is_waiting() { return true }
  (@is_gliding_in() or identical(@value(), value)) and @has_sample(Sample {
    point: Point { time: @playhead, value: @value() },
    tolerance: @settings.tolerance,
  })
}

// Whether a curve is within the tolerance of each sample that this pass recorded before a time.
pub spec fn Recorder.is_played_back_by(self, after: Curve, until: Int) -> Bool {
  every sample: Sample {
    if @has_sample(sample) and sample.point.time < until {
      is_close(after.value_at(sample.point.time), sample.point, sample.tolerance)
    }
  }
}

// Where the unfinished stroke began, or the playhead if there's none.
spec fn Recorder.stroke_start(self) -> Int {
  if @control.hold() is some(hold) { hold.stroke_start() } else { @playhead }
}

// Where the pass began, or the playhead while stopped.
pub spec fn Recorder.start(self) -> Int { @pass_start else @playhead }

// Whether a jump from this recorder's playhead could leave a curve with these points.
pub spec fn Recorder.wrote_only_played(self, after: [Point]) -> Bool {
  same_outside(@curve().points, after, @start(), @playhead)
}
