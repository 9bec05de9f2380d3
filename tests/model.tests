// Compares the recorder with a tape: one value for each tick, written as the playhead passes it.

import automation { Mode, Punch, Settings }
import ../helpers { Notch, Tick }
import ./sessions { Length, Session, Short, Step, centered_curve }

const reach = Length.brief.reach

// The tape runs some ticks beyond the playhead's reach on each side.
const tape_start = -reach - 3
const tape_size = 2 * reach + 15

// Every tick here is an index into the values, apart from the punch range's.
type Tape {
  settings: Settings,
  punch: Punch?,
  values: List<F64>,

  // The values after each edit, and which of those the last pass, undo or redo left.
  versions: List<List<F64>>,
  version: Int = 0,
  now: Int = index_of(-reach),
  is_playing: Bool = false,
  hand: Hand = :off,
  control: F64 = 0.0,

  // The latest of each. Each is made afresh as it begins, so nothing in one needs to be reset.
  pass: Pass = Pass.new(index_of(-reach)),
  stroke: Stroke = Stroke.new(index_of(-reach)),
  trim: Trim? = none,
  glide: Glide = Glide {},
}

type Hand = off | held | latched

type Pass {
  start: Int,

  // The first tick where a slope may begin.
  free_from: Int,
  written: List<Int> = [],
}

type Stroke {
  start: Int,

  // The tick where the control got its value, and the tick and value before that.
  moved_at: Int,
  earlier: (Int, F64)? = none,

  // While gliding in, where the line is aimed from, and the tick where it arrives.
  rising: (Int, F64, Int)? = none,
}

type Trim {
  // The control's value for an offset of 0.
  zero: F64,

  // The tape as it was when the trim first took effect.
  under: List<F64>? = none,
  has_moved: Bool = false,
}

// A glide back, with its values from the playhead on.
type Glide { values: List<F64> = [], is_resting: Bool = false }

fn index_of(time: Int) -> Int { time - tape_start }

fn Pass.new(start: Int) -> Pass { Pass { start, free_from: start } }

fn Stroke.new(start: Int) -> Stroke { Stroke { start, moved_at: start } }

// ## What's heard

fn Tape.live(self) -> F64 {
  if @is_performing() { return @with_control(@now, @reached()) }
  @glide.values.first() else @values[@now]
}

// The control's value, or as much of it as has glided in.
fn Tape.reached(self) -> F64 {
  (from_at, from, arrival) = @stroke.rising else return @control
  from + (@control - from) * F64(@now - from_at) / F64(arrival - from_at)
}

fn Tape.with_control(self, index: Int, control: F64) -> F64 {
  if @trim is some(trim) { @under_trim(index) + control - trim.zero } else { control }
}

fn Tape.under_trim(self, index: Int) -> F64 {
  if @trim is some(trim) and trim.under is some(under) { return under[index] }
  panic("no trim has taken effect")
}

fn Tape.takes_effect(self) -> Bool {
  punch = @punch else return true
  not @is_playing or index_of(punch.start) <= @now < index_of(punch.end) - @settings.glide
}

fn Tape.is_on_start(self) -> Bool { @punch is some(punch) and index_of(punch.start) == @now }

fn Tape.is_performing(self) -> Bool { @hand is not :off and @takes_effect() }

fn Tape.is_waiting(self) -> Bool { @hand is :held and not @takes_effect() }

fn Tape.is_gliding(self) -> Bool { not @glide.values.is_empty() }

fn Tape.is_overriding(self) -> Bool { @is_performing() or @is_gliding() }

fn Tape.is_resting(self) -> Bool { @trim is some(trim) and not trim.has_moved }

// ## The host's calls

fn Tape.refuses(self, step: Step) -> Bool {
  is_in_use = @is_overriding() or @is_waiting()
  match step {
    :undo | :redo => is_in_use or not @pass.written.is_empty()
    :set_punch(range) => is_in_use or (range is some(punch) and @has_written_outside(punch))
    _ => false
  }
}

fn Tape.has_written_outside(self, punch: Punch) -> Bool {
  @pass.written.any(index => index < index_of(punch.start) or index >= index_of(punch.end))
}

fn Tape.perform(edit self, step: Step) {
  match step {
    :play => @play()
    :advance(time) => while @now < index_of(time) { @play_tick() }
    :seek(time) => @seek(index_of(time))
    :loop_to(time) => @begin_pass(index_of(time))
    :stop => @stop()
    :touch(value) => if @hand is :off { @touch(value) } else { @move(value) }
    :move(value) => @move(value)
    :release => @release()
    :unlatch => @unlatch()
    :configure(settings) => @settings = settings
    :set_punch(punch) => @punch = punch
    :undo => @go_to_version(@version - 1)
    :redo => @go_to_version(@version + 1)
  }
}

fn Tape.play(edit self) {
  if @is_playing { return }
  @is_playing = true
  @begin_pass(@now)
}

// A seek ends a latch, which a loop doesn't.
fn Tape.seek(edit self, to: Int) {
  @end_latch()
  @begin_pass(to)
}

// A stop writes the whole glide, unless the pass has played nothing.
fn Tape.stop(edit self) {
  if @is_performing() { @begin_glide() }
  if @is_gliding() and @pass.start < @now {
    for ahead, value in copy @glide.values { @values[@now + ahead] = value }
    @lead_up()
  }

  @is_playing = false
  @end_latch()
  @begin_pass(@now)
}

// A touch cuts a glide short, unless it has to wait.
fn Tape.touch(edit self, value: F64) {
  @trim = if @settings.mode is :trim { @trim_touched_at(value) } else { none }
  @control = value
  @hand = :held
  if @takes_effect() { @begin_stroke() }
}

// A touch that cuts a trim's glide short carries it on, from the offset that's left.
fn Tape.trim_touched_at(self, value: F64) -> Trim {
  if @is_gliding() and @takes_effect() and @trim is some(trim) {
    return Trim { ..trim, zero: value - (@live() - @under_trim(@now)) }
  }

  Trim { zero: value }
}

fn Tape.move(edit self, value: F64) {
  if value != @control { @end_rest() }
  if @is_performing() { @record_move(value) }
  @control = value
  @hand = :held
}

// Only a control that's being recorded latches or glides back.
fn Tape.release(edit self) {
  if @hand is not :held { return }
  if not @is_playing or @is_waiting() {
    @hand = :off
  } else if @settings.mode is :latch {
    @hand = :latched
  } else {
    @begin_glide()
    @hand = :off
  }
}

fn Tape.unlatch(edit self) {
  if @hand is :latched { @begin_glide() }
  @end_latch()
}

fn Tape.go_to_version(edit self, version: Int) {
  @version = version
  @values = @versions[version]
}

fn Tape.keep_version(edit self) {
  @version += 1
  @versions.truncate(@version)
  @versions.push(@values)
}

// ## Playing and writing

fn Tape.play_tick(edit self) {
  was_performing = @is_performing()
  @write_tick()
  if @is_gliding() { @glide.values.remove(0) }
  @now += 1

  if @stroke.rising is some((_, _, arrival)) and @now == arrival {
    @stroke.rising = none
    @stroke.moved_at = @now
  }

  // These are the start of the range and the punch-out.
  if @is_on_start() and @is_performing() { @begin_stroke() }
  if was_performing and not @takes_effect() {
    @begin_glide()
    @end_latch()
  }
}

// The tape takes what's heard. A resting trim doesn't count as writing.
fn Tape.write_tick(edit self) {
  if not @is_overriding() { return }
  @values[@now] = @live()
  @lead_up()

  is_resting = if @is_performing() { @is_resting() } else { @glide.is_resting }
  if not is_resting { @pass.written.push(@now) }

  // A later slope leaves what was performed alone, even a touch that was let go at once.
  if @is_performing() {
    @pass.free_from = @now + 1
  } else if @stroke.start == @now {
    @pass.free_from = @now
  }
}

// Once a stroke's first tick has been written, a slope leads up to it. A trim has none.
fn Tape.lead_up(edit self) {
  if @stroke.start != @now or @settings.mode is :trim { return }
  var start = max(@now - @settings.lead, @pass.free_from)
  if @punch is some(punch) { start = max(start, index_of(punch.start)) }
  for index in start..@now {
    done = F64(index - start) / F64(@now - start)
    @values[index] = @values[start] + (@values[@now] - @values[start]) * done
    @pass.written.push(index)
  }
}

// A move aims a glide in afresh. Otherwise, the ticks just before it become a ramp.
fn Tape.record_move(edit self, value: F64) {
  if @stroke.rising is some((_, _, arrival)) {
    @stroke.rising = (@now, @reached(), arrival)
  } else if @stroke.moved_at < @now {
    @stroke.earlier = (@stroke.moved_at, @control)
  }

  @stroke.moved_at = @now
  (earlier_at, from) = @stroke.earlier else return
  start = max(earlier_at, @now - @settings.smoothing)
  for index in start + 1..@now {
    done = F64(index - start) / F64(@now - start)
    @values[index] = @with_control(index, from + (value - from) * done)
  }
}

// Once a trim moves, the stroke that it's in counts as written from its beginning.
fn Tape.end_rest(edit self) {
  if @is_resting() and @is_performing() {
    for index in @stroke.start..@now { @pass.written.push(index) }
  }

  if edit @trim is some(trim) { trim.has_moved = true }
}

// A new pass cuts off any glide. The control goes on writing where it can, and elsewhere a latch
// is over.
fn Tape.begin_pass(edit self, start: Int) {
  @now = start
  @pass = Pass.new(start)
  @glide = Glide {}
  if not @takes_effect() { @end_latch() }
  if @is_performing() { @begin_stroke() }
}

// A stroke that begins on the start of the range glides in.
fn Tape.begin_stroke(edit self) {
  @stroke = Stroke.new(@now)
  @glide = Glide {}
  if edit @trim is some(trim) and trim.under is none { trim.under = @values }
  if @is_on_start() and @is_playing and @settings.glide > 0 {
    @stroke.rising = (@now, @trim?.zero else @values[@now], @now + @settings.glide)
  }
}

// The value runs straight back to the tape. In a trim, it's the offset that runs straight.
fn Tape.begin_glide(edit self) {
  live = @with_control(@now, @reached())
  landing = @now + @settings.glide
  values = List.filled_by(@settings.glide, step => {
    left = 1.0 - F64(step) / F64(@settings.glide)
    if @settings.mode is :trim {
      first_offset = live - @under_trim(@now)
      last_offset = @values[landing] - @under_trim(landing)
      @under_trim(@now + step) + first_offset * left + last_offset * (1.0 - left)
    } else {
      live * left + @values[landing] * (1.0 - left)
    }
  })

  @glide = Glide { values, is_resting: @is_resting() }
}

fn Tape.end_latch(edit self) {
  if @hand is :latched { @hand = :off }
}

test "the recorder agrees with a tape" (
  pairs: List<(Tick, Notch)>,
  mode: Mode,
  glide: Short,
  smoothing: Short,
  lead: Short,
  seed: Int,
) {
  curve = centered_curve(pairs)
  settings = Settings { mode, glide, smoothing, tolerance: 0.0, lead: each(0, lead + 1) }
  var session = Session.new(curve, settings, seed, uses_punch: each(false, true))
  values = List.filled_by(tape_size, index => curve.value_at(tape_start + index))
  var tape = Tape { settings, punch: session.recorder.punch, values, versions: [values] }
  for _ in 0..Length.brief.steps {
    step = session.next_step()
    if tape.refuses(step) {
      expect session.perform(step) fails :recording
      continue
    }

    change = session.perform(step)
    tape.perform(step)
    if change is not none { tape.keep_version() }

    expect session.recorder.is_overriding() == tape.is_overriding()
    expect session.recorder.is_waiting() == tape.is_waiting()
    expect session.recorder.value().is_near(tape.live(), 1e-9)
    if step.ends_pass() or step is :undo | :redo {
      for index, value in tape.values {
        expect session.recorder.curve().value_at(tape_start + index).is_near(value, 1e-9)
      }
    }
  }
}
