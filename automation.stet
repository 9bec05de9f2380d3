// Records a live control over a value's timeline.
//
// Tell a Recorder where the playhead goes and what the control does, in the order that they happen.
// It gives back the value to use now, and an edit at the end of each pass.

pub module

part claims, terms

// A panic in the middle of a pass would cost someone their performance.
must only panic explicitly

import ./control { Control }
import ./curve as curves { first_replaced }
import ./gesture { Gesture }
import ./hold { Glide, Hand, Hold, Trim }
import ./points { in_order, last_time, runs_straight, same_outside, value_at }
import ./punch as punches
import ./reference { Reference }
import ./thinning { is_close }
import ./track { Track, is_edit_between }

pub type Time = points.Time
pub type Ticks = points.Ticks
pub type Point = points.Point
pub type Curve = curves.Curve
pub type BadCurve = curves.BadCurve
pub type Edit = curves.Edit
pub type StaleEdit = curves.StaleEdit
pub type Punch = punches.Punch
pub type Tolerance = thinning.Tolerance
pub type Sample = thinning.Sample

// - Touch writes the control's value while it's held.
// - Latch goes on writing its last value after it's released, until a stop, a seek or an unlatch.
// - Trim adds how far the control has moved since it was touched to the curve, while it's held. It
//   writes nothing unless it has moved.
pub type Mode = touch | latch | trim

pub data Settings {
  mode: Mode,

  // How long the value takes to return to the old curve. With 0, it jumps back.
  glide: Ticks,

  // The longest that a move is spread over, as a ramp that leads up to it. A little more than the
  // time between a control's events joins them smoothly. With 0, each move is a step.
  smoothing: Ticks,

  // How far thinning may take the curve from a recorded sample.
  tolerance: Tolerance,

  // The longest slope that may lead up to a touch, in touch or latch mode. It's recorded, but not
  // heard until the next pass. With 0, the recording jumps to the touched value.
  lead: Ticks = 0,
}

// Why a call was refused. A refused call changes nothing. A host may match on every case, so a new
// one would stop it from building.
pub type Refusal = not_playing | backward | not_held | bad_value | recording

pub Refusal is Shown {
  fn text(self) -> Text {
    match self {
      :not_playing => "the playhead can't advance while it's stopped"
      :backward => "the playhead can't advance to an earlier time"
      :not_held => "the control has to be touched before it's moved"
      :bad_value =>
        "a value isn't finite, a trim is over 1e290, or the punch range isn't longer than the glide"
      :recording =>
        "that can't be done while the control is in use or a pass has unfinished changes"
    }
  }
}

// Its claims are listed by subject below it, and claims.stet spells out the ones that have names.
pub type Recorder {
  pub readonly settings: Settings,

  // The only part of the timeline that recording may change, or none if it may change any.
  pub readonly punch: Punch? = none,

  // The next tick to be played. Control events take effect at it.
  pub readonly playhead: Time,

  // Where the current pass began, or none while stopped.
  pass_start: Time? = none,
  track: Track,
  control: Control = :reading,

  // A control that's held where it can't take effect. The last stroke may still be gliding back.
  waiting: Hand? = none,

  // Where this pass's last glide began, at a release, an unlatch or the punch-out.
  last_glide_start: Time? = none,
}
  // What a call may change.
  claim every pub method {
    if fails { identical(self, old self) }
  }
  claim every pub method except [configure] { identical(@settings, old @settings) }
  claim every pub method except [set_punch] { @punch == old @punch }
  claim every pub method except [seek, loop_to, stop] { @start() == (old self).start() }
  claim every pub method except [seek, loop_to, stop, undo, redo] {
    identical(@curve().points, (old self).curve().points)
  }
  claim every pub method { identical(@curve().fallback, (old self).curve().fallback) }

  // What the control does. Only a touch starts it overriding or waiting.
  claim @control_is_in_pass()
  claim @glide_lands()
  claim @waits_where_it_must()
  claim @glides_in_from_curve()
  claim @strokes_use_settings()
  claim every pub method except [touch, move] { @keeps_level(old self) }
  claim every pub method except [touch] {
    if @is_in_use() { (old self).is_in_use() }
  }

  // Where a pass writes: on ticks that it overrides, in a stop's glide, and on the slope up to a
  // touch. One that has overridden no tick has nothing to write, and doesn't hold up an undo.
  claim @stays_in_played_time()
  claim @stays_in_range()
  claim every pub method except [advance, touch] { @still_spares(old self) }
  claim every pub method except [touch, move, configure] { @still_rests(old self) }
  claim every pub method except [advance] {
    if (old self).is_unwritten() { @is_unwritten() }
  }
  claim if @is_unwritten() and not @is_in_use() { @is_idle() }

  // Where a slope begins.
  claim @slope_keeps_limits()
  claim @notes_each_glide()
  claim every pub method { @notes_only_glides(old self) }

  // What a pass keeps until it ends. Only a sample at the playhead can still be lost, to a later
  // move there, to a release with no glide, or to a play that has the control wait or glide in.
  claim every pub method except [seek, loop_to, stop] { @keeps_played(old self) }
  claim every pub method except [seek, loop_to, stop, touch, move, play] {
    if @is_overriding() { @keeps_samples(old self) }
  }

// A new recorder is stopped.
pub fn Recorder.new(take curve: Curve, settings: Settings, playhead: Time = 0) -> Recorder {
  claim identical(result.settings, settings) and identical(result.curve(), old curve)
  claim result.punch is none
  claim result.playhead == playhead and not result.is_playing() and not result.is_in_use()

  Recorder { settings, playhead, track: Track.new(curve) }
}

// Returns the live value: what the listener should hear, or the viewer see, at the playhead.
pub fn Recorder.value(self) -> F64 {
  claim if not @is_overriding() { identical(result, @curve().value_at(@playhead)) }

  match @control {
    :reading => @curve().value_at(@playhead)
    :held(hold) | :latched(hold) => hold.value_at(@playhead)
    :released(glide, _) => value_at(glide.stroke, @playhead)
  }
}

// Returns the curve with every finished pass, and nothing of the current one.
pub fn Recorder.curve(self) -> read Curve { @track.committed.value }

// Returns the curve as it would be after a stop right now, for drawing. This copies the curve.
pub fn Recorder.preview(self) -> Curve {
  var curve = copy @track.current().value
  curve.overwrite(
    @closing_stroke(),
    @curve(),
    @control.slope_start().map(time => @track.foot_at(time)),
  )
  curve
}

// Whether the live value comes from the control or its glide, and not from the curve.
pub fn Recorder.is_overriding(self) -> Bool { @control.is_overriding() }

// Whether the control is held where the punch range keeps it from taking effect.
pub fn Recorder.is_waiting(self) -> Bool { @waiting is not none }

pub fn Recorder.is_playing(self) -> Bool { @pass_start is not none }

// Starts a pass at the playhead, unless one is under way.
pub fn Recorder.play(edit self) {
  claim @is_playing() and @is_held() == (old self).is_held()
  claim if (old self).is_playing() { identical(self, old self) }
  claim if @is_overriding() and not @is_gliding_in() { @keeps_samples(old self) }

  if @is_playing() { return }
  hand = @hand()
  @control = :reading
  @pass_start = @playhead
  @resume(hand)
}

// Plays the ticks from the playhead up to, but not including, a time. How playback is divided into
// calls makes no difference to what's recorded.
pub fn Recorder.advance(edit self, to: Time) fails Refusal {
  claim succeeds == ((old self).is_playing() and to >= old @playhead)
  claim if succeeds {
    @playhead == to and @is_overriding() == (old self).will_override(to)
  }

  claim @is_held() == (old self).is_held()
  claim @is_latched() == ((old self).is_latched() and not @must_wait())
  claim if @control is :held(_) | :latched(_)
      and not @is_gliding_in()
      and @settings.mode is not :trim {
    identical(@value(), (old self).level())
  }

  // A glide in that arrives by the punch-out records the control's value there.
  claim if succeeds
      and @settings.mode is not :trim
      and @punch is some(punch)
      and (old self).level() is some(value) {
    arrival = punch.start + @settings.glide
    is_coming_in = (old self).is_gliding_in() or (@is_held() and old @playhead < punch.start)
    if is_coming_in and arrival <= min(to, punch.end - @settings.glide) {
      @has_sample(Sample { point: Point { time: arrival, value }, tolerance: @settings.tolerance })
    }
  }

  // At the punch-out, the value glides back from where the control would have had it.
  claim if succeeds
      and old @control is :held(hold) | :latched(hold)
      and @punch is some(punch)
      and to == punch.end - @settings.glide {
    @has_begun_glide() and (@settings.glide == 0 or identical(@value(), hold.value_at(to)))
  }

  claim every time: Time {
    if time >= @playhead { @will_override(time) == (old self).will_override(time) }
  }

  claim every time: Time {
    if (old self).has_spared(time) and not (time < to and (old self).will_override(time)) {
      @has_spared(time)
    }
  }

  claim if (old self).is_unwritten() and not (old self).will_override_before(to) { @is_unwritten() }

  // By itself, the prover doesn't look inside the last call below.
  proof unfold Recorder.play_to

  if not @is_playing() { fail :not_playing }
  if to < @playhead { fail :backward }

  if @punch is some(punch) {
    if @playhead < punch.start <= to { @punch_in(punch) }
    if punch.out(@settings.glide) <= to { @punch_out(punch) }
  }

  @play_to(to)
}

// Jumps to a time. If playing, that ends the pass and starts another, and returns the edit if the
// pass changed the curve. Nothing is written past the last tick that was played, so a glide is cut
// off. A held control goes on writing from the new time, or waits there.
pub fn Recorder.seek(edit self, to: Time) -> Edit? {
  claim @has_ended_pass(old self, result) and @has_cut_pass(old self, result)
  claim @start() == to and @playhead == to
  claim @is_in_use() == @is_held()

  @end_pass(@played_stroke(), to, is_playing: @is_playing())
}

// Jumps like a seek, but a latch carries on if it can take effect there. Call it after advancing to
// the loop's end, which is the first tick outside the loop.
pub fn Recorder.loop_to(edit self, start: Time) -> Edit? {
  claim @has_ended_pass(old self, result) and @has_cut_pass(old self, result)
  claim @start() == start and @playhead == start
  claim @is_in_use() == (@is_held() or @is_latched())
  claim @is_latched() == ((old self).is_latched() and not @must_wait())

  :latched(hold) = @control else return @seek(start)
  carried = hold.restarted_at(start)
  change = @seek(start)
  if @can_take_effect() { @control = :latched(@begun(carried)) }
  change
}

// Ends the pass, and returns its edit if it changed the curve. Whatever was being written glides
// back to the old curve, past the playhead.
pub fn Recorder.stop(edit self) -> Edit? {
  claim @has_ended_pass(old self, result)
  claim not @is_playing() and @playhead == old @playhead
  claim @is_overriding() == (old self).is_held()
  claim identical(@curve().points, (old self).preview().points)

  // When it writes nothing.
  claim if (old self).start() == @playhead { result is none }
  claim if (old self).is_unwritten() and @settings.glide == 0 { result is none }
  claim if (old self).is_idle() { result is none and @is_idle() }

  // Unlike a jump, it writes as far as the landing of its glide.
  claim if (old self).start() < @playhead { (old self).is_played_back_by(@curve(), @landing()) }
  claim same_outside(
    (old self).curve().points,
    @curve().points,
    (old self).start(),
    @playhead + @settings.glide + 1,
  )
  claim every time: Time {
    is_in_glide =
      (old self).is_overriding() and time < @landing() and (old self).will_override(time)
    if (old self).has_spared(time) and not is_in_glide {
      @curve().follows((old self).curve(), time)
    }
  }

  @end_pass(@closing_stroke(), @playhead, is_playing: false)
}

// Takes hold of the control, which is at this value. If it's held or latched, this is a move. If it
// cuts a trim's glide short, it carries that trim on.
pub fn Recorder.touch(edit self, value: F64) fails Refusal {
  claim if succeeds { @is_held() }

  // A slope is as long as the lead, the pass, the punch range and the last glide allow.
  spec limit = (old self).slope_limit()
  claim if succeeds and (old self).may_slope() and limit < @playhead {
    @control.slope_start() == limit
  }

  claim if succeeds and (old self).may_slope() and (old self).is_idle() and limit < @playhead {
    @has_slope(Point { time: limit, value: @curve().value_at(limit) }, @playhead)
  }

  claim every time: Time {
    if (old self).has_spared(time) and not (old self).may_slope_over(time) { @has_spared(time) }
  }

  claim if @is_waiting() {
    identical(@control, old @control) and identical(@track, old @track)
  }

  claim if @settings.mode is not :trim {
    succeeds == value.is_finite() and (fails or @has_sampled(value))
  }

  if not value.is_finite() { fail :bad_value }
  if @is_waiting() { return @move(value) }

  :held(hold) | :latched(hold) = edit @control else return @start_hold(value)
  if not hold.move(@playhead, value) { fail :bad_value }
  if @control is :latched(moved) { @control = :held(moved) }
}

// Moves the held control. Without a touch this is refused, since no release would end the writing.
pub fn Recorder.move(edit self, value: F64) fails Refusal {
  claim if @is_waiting() {
    identical(@control, old @control) and identical(@track, old @track)
  }

  claim if @is_gliding_in() and @settings.mode is not :trim {
    identical(@value(), (old self).value())
  }

  claim if @settings.mode is not :trim {
    succeeds == (@is_held() and value.is_finite()) and (fails or @has_sampled(value))
  }

  if not value.is_finite() { fail :bad_value }
  if edit @waiting is some(hand) {
    if not hand.move(value) { fail :bad_value }
    return
  }

  :held(hold) = edit @control else fail :not_held
  if not hold.move(@playhead, value) { fail :bad_value }
}

// Lets go of the control, if it's held.
pub fn Recorder.release(edit self) {
  claim if not (old self).is_held() {
    identical(self, old self)
  } else if (old self).is_waiting() {
    identical(self, Recorder { ..old self, waiting: none })
  } else if not @is_playing() {
    not @is_overriding()
  } else if @settings.mode is :latch {
    @is_latched()
  } else {
    @has_begun_glide()
  }

  claim if @is_overriding() { identical(@value(), (old self).value()) }

  if @is_waiting() { @waiting = none }
  if @control is not :held(_) { return }

  // A nudge while stopped mustn't latch, and overwrite all that's played next.
  if not @is_playing() {
    @control = :reading
  } else if @settings.mode is not :latch {
    @let_go(@playhead)
  } else if replace(edit @control, :reading) is :held(hold) {
    @control = :latched(hold)
  }
}

// Ends a latch, if there is one, and glides back while playback goes on.
pub fn Recorder.unlatch(edit self) {
  claim if (old self).is_latched() { @has_begun_glide() } else { identical(self, old self) }
  claim if @is_overriding() { identical(@value(), (old self).value()) }

  if @control is :latched(_) { @let_go(@playhead) }
}

// Takes back a pass. This works during playback too, until the current pass starts to write.
pub fn Recorder.undo(edit self, change: Edit) fails Refusal | StaleEdit {
  claim succeeds == ((old self).is_idle() and change.reversed().fits((old self).curve().points))
  claim if succeeds {
    change.reversed().turns((old self).curve().points, @curve().points)
  }

  @redo(change.reversed())
}

// Makes a pass's edit again.
pub fn Recorder.redo(edit self, change: Edit) fails Refusal | StaleEdit {
  claim succeeds == ((old self).is_idle() and change.fits((old self).curve().points))
  claim if succeeds { change.turns((old self).curve().points, @curve().points) }

  // The pass's own edit would put back the points that this one replaces.
  has_written = @track.draft is not none or @control is :released(_, :landed)
  if @is_in_use() or has_written { fail Refusal.recording }

  @track.apply(change)
}

// Changes the settings, between one use of the control and the next.
pub fn Recorder.configure(edit self, settings: Settings) fails Refusal {
  claim fails
    == ((old self).is_overriding()
      or (old self).is_waiting()
      or (@punch is some(punch) and punch.end - punch.start <= settings.glide))
  claim if succeeds { identical(@settings, settings) }

  if @is_in_use() { fail :recording }
  if @punch is some(punch) and not punch.outlasts(settings.glide) { fail :bad_value }
  @settings = settings
}

// Sets the punch range, or clears it if given none, between one use of the control and the next. A
// range has to take in all that the current pass has written, or its edit would reach outside.
pub fn Recorder.set_punch(edit self, punch: Punch?) fails Refusal {
  claim fails
    == ((old self).is_overriding()
      or (old self).is_waiting()
      or (punch is some(range)
        and (range.end - range.start <= @settings.glide or not (old self).wrote_within(range))))
  claim if succeeds { @punch == punch }
  claim if (old self).is_idle() and punch is some(range) {
    succeeds == (range.end - range.start > @settings.glide)
  }

  if @is_in_use() { fail :recording }
  if punch is some(range) {
    if not range.outlasts(@settings.glide) { fail :bad_value }
    if not @wrote_within(range) { fail :recording }
  }

  @punch = punch
}

fn Recorder.is_in_use(self) -> Bool { @is_overriding() or @is_waiting() }

// Whether a control that's held at the playhead is heard. While stopped, it's heard anywhere.
fn Recorder.can_take_effect(self) -> Bool {
  punch = @punch else return true
  not @is_playing() or punch.start <= @playhead < punch.out(@settings.glide)
}

// Returns the control if it's held, whether or not it's waiting.
fn Recorder.hand(self) -> Hand? {
  if @control is :held(hold) { Hand.new(hold) } else { @waiting }
}

// Has a control that's still held begin a stroke at the playhead, or wait there.
fn Recorder.resume(edit self, take held: Hand?) {
  proved require if held is some(hand) {
    @control is :reading and not @is_waiting() and @settings.shapes(hand.hold)
  }

  hand = held else return
  if @can_take_effect() {
    @control = :held(@begun(hand.hold_at(@playhead, @track.current())))
  } else {
    @waiting = hand
  }
}

// Every stroke begins here. One that begins on the start of the range glides in.
fn Recorder.begun(self, take hold: Hold) -> Hold {
  proved require hold.stroke_start() == @playhead

  if @would_glide_in() { hold.gliding_in(@curve(), @landing()) } else { hold }
}

fn Recorder.would_glide_in(self) -> Bool {
  @punch is some(punch) and @playhead == punch.start and @is_playing() and @settings.glide > 0
}

// Plays on to the start of the range, where a waiting control takes effect.
fn Recorder.punch_in(edit self, punch: Punch) {
  proved require @is_playing() and @punch == punch and @playhead < punch.start

  hand = @waiting.take()
  @playhead = punch.start
  @resume(hand)
}

// Plays a held or latched control on to the punch-out, and starts its glide to the end.
fn Recorder.punch_out(edit self, punch: Punch) {
  proved require @is_playing() and @punch == punch

  hand = @hand()
  if @control is :held(_) | :latched(_) { @let_go(punch.out(@settings.glide)) }
  @waiting = hand
}

// Plays a held or latched control on to a time, and starts its glide there. A hold that would land
// where it began has overridden no tick, so it's dropped.
fn Recorder.let_go(edit self, time: Time) {
  proved require @is_playing() and @control is :held(_) | :latched(_) and @playhead <= time
  proved require if @punch is some(punch) { time <= punch.end - @settings.glide }

  has_stroke = @control.unwritten() is not :nothing
  :held(hold) | :latched(hold) = replace(edit @control, :reading) else return
  @playhead = time
  landing = @landing()
  if hold.stroke_start() == landing { return }
  @last_glide_start = time
  if time < landing {
    @control = :released(Glide.new(hold, @curve(), time, landing), :gliding)
  } else if has_stroke {
    @control = :released(Glide.new(hold, @curve(), time, landing), :landed)
  }
}

// Plays on to a time, with no edge of the range on the way. A glide lands as the playhead reaches
// its landing, and is written once that tick has been played.
fn Recorder.play_to(edit self, time: Time) {
  proved require @is_playing() and @playhead <= time
  proved require if @punch is some(punch) {
    not (@playhead < punch.start <= time and @is_waiting())
      and (time < punch.end - @settings.glide or @control is not :held(_) | :latched(_))
  }

  @playhead = time
  if not @control.lands_by(time) { return }
  match @control.unwritten() {
    :glide(glide) if glide.landing() == time => @control.land()
    :glide(glide) => {
      @track.write(glide.stroke, glide.hold.slope_start, has_landed: true)
      @control = :reading
    }
    _ => @control = :reading
  }
}

// Writes the pass's last stroke, puts the playhead at a time, and returns the pass's edit.
fn Recorder.end_pass(edit self, stroke: [Point], to: Time, is_playing: Bool) -> Edit? {
  proved require in_order(stroke)
  proved require if stroke.first() is some(first) { first.time == @stroke_start() }

  hand = @hand()
  slope_start = @control.slope_start()
  @control = :reading
  @waiting = none
  @last_glide_start = none
  @pass_start = if is_playing { to } else { none }
  @playhead = to
  @track.write(stroke, slope_start)
  change = @track.commit()
  @resume(hand)
  change
}

// Whether a range takes in this pass's finished strokes, and any that has been let go.
fn Recorder.wrote_within(self, punch: Punch) -> Bool {
  if not @track.is_within(punch.start, punch.end) { return false }
  :released(glide, _) = @control else return true
  punch.start <= glide.hold.span_start() and glide.landing() <= punch.end
}

// A touch that cuts a trim's glide short carries that trim on. Any other starts afresh.
fn Recorder.start_hold(edit self, value: F64) fails Refusal {
  proved require @control is :reading | :released(_, _) and not @is_waiting()

  if not @can_take_effect() {
    @waiting = Hand.new(@new_hold(value, none, none))
    return
  }

  var carried: Trim? = none
  if @control is :released(glide, :gliding) and glide.hold.trim is some(trim) {
    heard = Point { time: @playhead, value: @value() }
    carried = trim.carried_on(heard, value) else fail :bad_value
  }

  slope_start = @next_slope_start()

  // The last stroke ends on the tick before this one, even if it has just landed. It's written
  // first, so that a new trim has it under it on the next lap.
  stroke = @played_stroke()
  last_slope_start = @control.slope_start()
  @control = :reading
  @track.write(stroke, last_slope_start)
  @control = :held(@begun(@new_hold(value, carried, slope_start)))
}

// Returns where the slope up to a new touch would begin, or none if there's no room for one. It
// stays in this pass and in the punch range, and clear of what was performed before it.
fn Recorder.next_slope_start(self) -> Time? {
  if @settings.lead == 0 { return none }
  var start: Int = max(@playhead - @settings.lead, try @pass_start)
  if @punch is some(punch) { start = max(start, punch.start) }
  if @last_glide_start is some(time) { start = max(start, time) }

  // A stroke that began on this tick has written nothing, so the new one takes over its slope.
  if @control is :released(glide, :gliding) and glide.hold.stroke_start() == @playhead {
    return glide.hold.slope_start
  }

  if start < @playhead { start } else { none }
}

// A trim is a new one unless it's carried on, and it has no slope.
fn Recorder.new_hold(self, value: F64, take carried: Trim?, slope_start: Time?) -> Hold {
  proved require if slope_start is some(time) { time < @playhead }

  match @settings.mode {
    :touch | :latch => Hold.absolute(@gesture_from(value), slope_start)
    :trim => {
      is_waiting = not @can_take_effect()
      trim = carried else Trim.new(Reference.new(@track, @playhead, is_waiting), value)
      Hold.trimming(@gesture_from(trim.first_offset), trim)
    }
  }
}

fn Recorder.gesture_from(self, value: F64) -> Gesture {
  Gesture.new(Point { time: @playhead, value }, @settings.smoothing, @settings.tolerance)
}

// Returns where a glide that started now would land.
fn Recorder.landing(self) -> Time { min(@playhead + @settings.glide, last_time) }

// Returns the part of the unfinished stroke that has been played.
fn Recorder.played_stroke(self) -> List<Point> {
  match @control.unwritten() {
    :nothing => []
    :hold(hold) => hold.through(@playhead - 1)
    :glide(glide) => glide.through(@playhead - 1)
  }
}

// Returns the unfinished stroke with all of its glide. A pass that played nothing writes nothing.
fn Recorder.closing_stroke(self) -> List<Point> {
  if (@pass_start else @playhead) == @playhead { return [] }
  match @control.unwritten() {
    :nothing => []
    :hold(hold) if hold.stroke_start() == @landing() => []
    :hold(hold) => hold.with_glide(@curve(), @playhead, @landing())
    :glide(glide) => glide.stroke
  }
}
