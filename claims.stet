// What the recorder's claims say, in the order that it makes them. None of this is built.

part of automation

// ## What the control does

// The unfinished stroke is in this pass, and only a held control outlasts playback.
spec fn Recorder.control_is_in_pass(self) -> Bool {
  match @control {
    :reading => true
    :held(hold) => hold.is_within(@start(), @playhead)
    :latched(hold) => @is_playing() and hold.is_within(@start(), @playhead)
    :released(glide, _) => @is_playing() and glide.is_within(@start(), @playhead)
  }
}

// A glide lands on the curve within the chosen time, and its phase says whether it has.
spec fn Recorder.glide_lands(self) -> Bool {
  :released(glide, phase) = @control else return true
  glide.lands_on(@curve()) and match phase {
    :gliding => @playhead < glide.landing() <= @playhead + @settings.glide
    :landed => @playhead == glide.landing() and not glide.hold.is_resting()
  }
}

// A held control waits just where it can't take effect, and a latch is never there.
spec fn Recorder.waits_where_it_must(self) -> Bool {
  if @control is :held(_) | :latched(_) { return not @is_waiting() and not @must_wait() }
  not @is_waiting() or @must_wait()
}

// Writing glides in from the curve, and then follows the control.
spec fn Recorder.glides_in_from_curve(self) -> Bool {
  if @control is :held(hold) | :latched(hold) and not @aims(hold) { return false }
  is_on_start = @is_on_way_in() and @playhead == @punch?.start
  if is_on_start and @settings.mode is not :trim and @control is not :released(_, _) {
    identical(@value(), @curve().value_at(@playhead))
  }
}

// Every stroke, on every lap, is made with the settings.
spec fn Recorder.strokes_use_settings(self) -> Bool {
  (if @control is :held(hold) | :latched(hold) { @settings.shapes(hold) })
    and (if @control is :released(glide, :gliding) { @settings.shapes(glide.hold) })
    and if @waiting is some(hand) { @settings.shapes(hand.hold) }
}

// A control that's still held or latched has the value that it had before a call.
spec fn Recorder.keeps_level(self, before: Recorder) -> Bool {
  if @is_held() or @is_latched() { identical(@level(), before.level()) }
}

// ## Where a pass writes

// A pass only goes forward, and its finished strokes are all in the time that it has played.
spec fn Recorder.stays_in_played_time(self) -> Bool {
  @start() <= @playhead
    and @track.is_within(@start(), @playhead)
    and (if @track.draft is some(draft) {
      @start() < @playhead
        and same_outside(@track.committed.points, draft.points, @start(), @playhead)
    })
    and every time: Time {
      if time < @start() or time >= @playhead { @track.is_unchanged_at(time) }
    }
}

// The punch range is longer than the glide, and takes in all that a pass has written or has yet to.
spec fn Recorder.stays_in_range(self) -> Bool {
  punch = @punch else return true
  punch.end - punch.start > @settings.glide
    and if @is_playing() {
      @wrote_within(punch) and (@control is :reading or punch.start <= @stroke_start())
    }
}

// Each tick that the pass had spared before a call is still spared.
spec fn Recorder.still_spares(self, before: Recorder) -> Bool {
  every time: Time {
    if before.has_spared(time) { @has_spared(time) }
  }
}

// A trim that was resting before a call still is.
spec fn Recorder.still_rests(self, before: Recorder) -> Bool {
  every value: F64 {
    if before.rests_at(value) { @rests_at(value) }
  }
}

// ## Where a slope begins

// A slope is in the time that the pass played, and in the punch range. It's no longer than the
// lead, and a trim has none.
spec fn Recorder.slope_keeps_limits(self) -> Bool {
  start = @control.slope_start() else return true
  @start() <= start
    and not (@punch is some(punch) and start < punch.start)
    and if @is_overriding() {
      @stroke_start() - start <= @settings.lead and @settings.mode is not :trim
    }
}

// A pass notes each glide as it begins, since that limits the next slope.
spec fn Recorder.notes_each_glide(self) -> Bool {
  (if @last_glide_start is some(time) { time <= @playhead } else { @track.draft is none })
    and if @control is :released(glide, _) { @last_glide_start == glide.from }
}

// A call only notes a glide that could have begun during it.
spec fn Recorder.notes_only_glides(self, before: Recorder) -> Bool {
  if @last_glide_start is some(time) and @last_glide_start != before.last_glide_start {
    before.is_in_use() and before.playhead <= time
  }
}

// ## What a pass keeps

// It still has each sample and each slope that it had before a call, if their ticks were played.
spec fn Recorder.keeps_played(self, before: Recorder) -> Bool {
  (every sample: Sample {
    if before.has_sample(sample) and sample.point.time < @playhead { @has_sample(sample) }
  })
    and every foot: Point {
      every top: Time {
        if before.has_slope(foot, top) and top < @playhead { @has_slope(foot, top) }
      }
    }
}

// It still has each sample that it had before a call, even one at the playhead.
spec fn Recorder.keeps_samples(self, before: Recorder) -> Bool {
  every sample: Sample {
    if before.has_sample(sample) { @has_sample(sample) }
  }
}

// ## How a pass ends

// However a pass ends, its edit leads to the new curve. That has the pass's slopes, and is as it
// was outside the punch range. A control that's still in use begins a new stroke with the same
// value.
spec fn Recorder.has_ended_pass(self, before: Recorder, change: Edit?) -> Bool {
  is_edit_between(change, before.curve().points, @curve().points)
    and before.has_slopes_in(@curve())
    and before.is_protected_in(@curve())
    and if @is_in_use() and @settings.mode is not :trim { @has_sampled(before.level()) }
}

// A seek or a loop writes what the pass played and no more, and leaves a held control held.
spec fn Recorder.has_cut_pass(self, before: Recorder, change: Edit?) -> Bool {
  @is_held() == before.is_held()
    and before.is_played_back_by(@curve(), before.playhead)
    and before.wrote_only_played(@curve().points)
    and (if before.is_unwritten() { change is none })
    and every time: Time {
      if before.has_spared(time) { @curve().follows(before.curve(), time) }
    }
}
