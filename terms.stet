// The terms that the recorder's claims use. None of this is built.

part of automation

// Whether a hold records as these settings say.
spec fn Settings.shapes(self, hold: Hold) -> Bool {
  hold.is_trim() == (@mode is :trim) and hold.gesture.is_shaped_by(@smoothing, @tolerance)
}

// Whether the control or its glide would decide the value at a tick, if playback just went on to
// it.
pub spec fn Recorder.will_override(self, time: Int) -> Bool {
  @playhead <= time and match @control {
    :reading => false
    :held(_) | :latched(_) => true
    :gliding(glide) => time < glide.landing()
  }
}

// Whether the value is on its way back to the curve, and gets there after the chosen glide. If that
// takes no time, it may be there already.
pub spec fn Recorder.has_begun_glide(self) -> Bool {
  landing = min(@playhead + @settings.glide, last_time)
  match @control {
    :reading => landing == @playhead
    :held(_) | :latched(_) => false
    :gliding(glide) => glide.landing() == landing
  }
}

// Whether the control is out of use, and this pass hasn't started to write.
pub spec fn Recorder.is_idle(self) -> Bool { @control is :reading and @track.draft is none }

pub spec fn Recorder.is_held(self) -> Bool { @control is :held(_) }

pub spec fn Recorder.is_latched(self) -> Bool { @control is :latched(_) }

// Whether this pass has left a tick as it was, both in its finished strokes and in the part of an
// unfinished one that has been played.
pub spec fn Recorder.has_spared(self, time: Time) -> Bool {
  @track.is_unchanged_at(time) and not (@stroke_start() <= time < @playhead)
}

// Whether this pass has no finished stroke, and has played none of an unfinished one.
pub spec fn Recorder.is_unwritten(self) -> Bool {
  @track.draft is none and @stroke_start() == @playhead
}

// Whether this pass has recorded a sample in touch or latch mode.
pub spec fn Recorder.has_sample(self, sample: Sample) -> Bool {
  @track.has_sample(sample, @stroke_start()) or match @control {
    :reading => false
    :held(hold) | :latched(hold) => hold.has_sample(sample)
    :gliding(glide) => glide.has_sample(sample)
  }
}

// Whether this is the live value, and is recorded as a sample with the chosen tolerance.
pub spec fn Recorder.has_sampled(self, value: F64) -> Bool {
  identical(@value(), value) and @has_sample(Sample {
    point: Point { time: @playhead, value },
    tolerance: @settings.tolerance,
  })
}

// Whether a curve is within the tolerance of each sample that this pass recorded before a time.
pub spec fn Recorder.is_played_back_by(self, after: Curve, until: Int) -> Bool {
  every sample: Sample {
    if @has_sample(sample) and sample.point.time < until {
      is_close(after.value_at(sample.point.time), sample.point, sample.tolerance)
    }
  }
}

// Where the unfinished stroke began, or the playhead if there's none.
spec fn Recorder.stroke_start(self) -> Int {
  match @control {
    :reading => @playhead
    :held(hold) | :latched(hold) => hold.start()
    :gliding(glide) => glide.hold.start()
  }
}

// Where the pass began, or the playhead while stopped.
pub spec fn Recorder.start(self) -> Int { @pass_start else @playhead }

// Whether a jump from this recorder's playhead could leave a curve with these points.
pub spec fn Recorder.wrote_only_played(self, after: [Point]) -> Bool {
  same_outside(@curve().points, after, @start(), @playhead)
}
