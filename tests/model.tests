// Compares the recorder with a tape: one value for each tick, written as the playhead passes it.

import automation { Mode, Punch, Settings }
import ../helpers { Notch, Tick }
import ./sessions { Length, Session, Short, Step, centered_curve }

const reach = Length.brief.reach

// The tape runs some ticks beyond the playhead's reach on each side.
const tape_start = -reach - 3
const tape_size = 2 * reach + 15

type Tape {
  settings: Settings,
  punch: Punch?,
  values: List<F64>,

  // The values after each edit, and which of those the last pass, undo or redo left.
  versions: List<List<F64>>,
  version: Int = 0,

  // The playhead, as an index.
  now: Int = -reach - tape_start,
  is_playing: Bool = false,
  has_played: Bool = false,

  // The times that this pass has overridden. Those of a trim's stroke only count once it has moved.
  written: List<Int> = [],
  rested: List<Int> = [],
  is_held: Bool = false,
  is_latched: Bool = false,
  control: F64 = 0.0,

  // The tick where the control got its value, and the tick and value before that in this stroke.
  moved_at: Int = 0,
  earlier: (Int, F64)? = none,

  // In a trim, the curve that the offset is added to, and the control's value for an offset of 0.
  under: List<F64> = [],
  zero: F64 = 0.0,

  // Whether the trim's offset has only ever been 0, and whether that was so as its glide began.
  is_resting: Bool = false,
  returns_resting: Bool = false,

  // Whether the control has waited ever since its touch, in this pass.
  was_touched_waiting: Bool = false,

  // While gliding in, where the line is aimed from, and the tick where it arrives.
  rising: (Int, F64, Int)? = none,

  // The glide's values, from the playhead on.
  returning: List<F64> = [],

  // The first tick where a slope may begin, and where one does if there was a touch on this tick.
  free_from: Int = -reach - tape_start,
  slope_start: Int? = none,
}

fn Tape.live(self) -> F64 {
  if not @is_writing() { return @returning.first() else @values[@now] }
  @with_control(@now, @reached())
}

// The control's value, or as much of it as has glided in.
fn Tape.reached(self) -> F64 {
  (from_at, from, arrival) = @rising else return @control
  from + (@control - from) * F64(@now - from_at) / F64(arrival - from_at)
}

fn Tape.takes_effect(self) -> Bool {
  punch = @punch else return true
  not @is_playing or punch.start <= tape_start + @now < punch.end - @settings.glide
}

fn Tape.is_writing(self) -> Bool { (@is_held or @is_latched) and @takes_effect() }

fn Tape.is_waiting(self) -> Bool { @is_held and not @takes_effect() }

fn Tape.is_on_start(self) -> Bool { @punch?.start == tape_start + @now }

fn Tape.begin_stroke(edit self) {
  @moved_at = @now
  @earlier = none
  @rising = none
  @rested = []
  if @is_on_start() and @is_playing and @settings.glide > 0 {
    from = if @settings.mode is :trim { @zero } else { @values[@now] }
    @rising = (@now, from, @now + @settings.glide)
  }
}

// Goes back over the ticks before a touch, once its own tick has been written.
fn Tape.lead_up(edit self) {
  start = @slope_start else return
  for index in start..@now {
    done = F64(index - start) / F64(@now - start)
    @values[index] = @values[start] + (@values[@now] - @values[start]) * done
    @written.push(tape_start + index)
  }

  // The touch was performed, even if it's let go at once.
  @free_from = @now
}

fn Tape.play_tick(edit self) {
  was_writing = @is_writing()
  @values[@now] = @live()
  if @is_overriding() { @lead_up() }
  if was_writing and @is_resting {
    @rested.push(tape_start + @now)
  } else if was_writing or (not @returning.is_empty() and not @returns_resting) {
    @written.push(tape_start + @now)
  }

  // A slope leaves what was performed alone.
  if was_writing { @free_from = @now + 1 }
  @slope_start = none
  if not @returning.is_empty() { @returning.remove(0) }
  @now += 1
  @has_played = true

  if @rising is some((_, _, arrival)) and @now == arrival {
    @rising = none
    @moved_at = @now
  }

  if @is_on_start() {
    @begin_stroke()
    @was_touched_waiting = false
  }

  if was_writing and not @takes_effect() {
    @let_go()
    @is_latched = false
  }
}

fn Tape.refuses(self, step: Step) -> Bool {
  is_in_use = @is_overriding() or @is_waiting()
  match step {
    :undo | :redo => is_in_use or not @written.is_empty()
    :set_punch(range) => is_in_use
      or (range is some(punch) and @written.any(time => time < punch.start or time >= punch.end))
    _ => false
  }
}

fn Tape.with_control(self, index: Int, control: F64) -> F64 {
  if @settings.mode is :trim { @under[index] + control - @zero } else { control }
}

// Goes back over the ticks just before a move, and makes them a ramp that leads up to it.
fn Tape.smooth(edit self) {
  (earlier_at, from) = @earlier else return
  start = max(earlier_at, @now - @settings.smoothing)
  for index in start + 1..@now {
    done = F64(index - start) / F64(@now - start)
    @values[index] = @with_control(index, from + (@control - from) * done)
  }
}

fn Tape.is_overriding(self) -> Bool { @is_writing() or not @returning.is_empty() }

fn Tape.keep_version(edit self) {
  @version += 1
  @versions.truncate(@version)
  @versions.push(@values)
}

fn Tape.let_go(edit self) {
  @returns_resting = @is_resting
  live = @with_control(@now, @reached())
  landing = @now + @settings.glide
  @returning = List.filled_by(@settings.glide, step => {
    left = 1.0 - F64(step) / F64(@settings.glide)
    if @settings.mode is :trim {
      first_offset = live - @under[@now]
      last_offset = @values[landing] - @under[landing]
      @under[@now + step] + first_offset * left + last_offset * (1.0 - left)
    } else {
      live * left + @values[landing] * (1.0 - left)
    }
  })
}

fn Tape.perform(edit self, step: Step) {
  match step {
    :play => if not @is_playing {
      @is_playing = true
      @begin_stroke()
    }
    :advance(time) => while @now < time - tape_start { @play_tick() }
    :seek(time) | :loop_to(time) => {
      @now = time - tape_start
      @begin_stroke()
      @has_played = false
      @written = []
      @returning = []
      @free_from = @now
      @slope_start = none
      if step is :seek(_) or not @takes_effect() { @is_latched = false }
      if @was_touched_waiting { @under = @values }
      @was_touched_waiting = false
    }
    :stop => {
      if @is_writing() { @let_go() }
      if @has_played {
        for ahead, value in copy @returning { @values[@now + ahead] = value }
        if not @returning.is_empty() { @lead_up() }
      }

      @is_playing = false
      @perform(:seek(tape_start + @now))
    }
    :touch(value) | :move(value) if not @takes_effect() => {
      if not @is_held {
        @zero = value
        @under = @values
        @was_touched_waiting = true
        @is_resting = @settings.mode is :trim
      } else if value != @control {
        @is_resting = false
      }

      @control = value
      @is_held = true
    }
    :touch(value) | :move(value) => {
      if @is_held and @is_resting and value != @control {
        @is_resting = false
        @written.extend(@rested)
      }

      if not @is_held and not @is_latched {
        if @returning.is_empty() {
          @under = @values
          @is_resting = @settings.mode is :trim
        }

        @zero = value - (@live() - @under[@now])
        @begin_stroke()
        range_start = if @punch is some(punch) { punch.start - tape_start } else { 0 }
        start = max(@now - @settings.lead, max(@free_from, range_start))
        @slope_start = if @settings.mode is :trim { @now } else { start }
      } else if @rising is some((_, _, arrival)) {
        @rising = (@now, @reached(), arrival)
      } else if @moved_at < @now {
        @earlier = (@moved_at, @control)
      }

      @control = value
      @moved_at = @now
      @smooth()
      @is_held = true
      @is_latched = false
      @returning = []
    }
    :release => if @is_held {
      if @is_playing and not @is_waiting() {
        @is_latched = @settings.mode is :latch
        if not @is_latched { @let_go() }
      }

      @is_held = false
      @was_touched_waiting = false
    }
    :unlatch => if @is_latched {
      @let_go()
      @is_latched = false
    }
    :configure(settings) => @settings = settings
    :set_punch(punch) => @punch = punch
    :undo | :redo => {
      @version += if step is :undo { -1 } else { 1 }
      @values = @versions[@version]
    }
  }
}

test "the recorder agrees with a tape" (
  pairs: List<(Tick, Notch)>,
  mode: Mode,
  glide: Short,
  smoothing: Short,
  lead: Short,
  seed: Int,
) {
  curve = centered_curve(pairs)
  settings = Settings { mode, glide, smoothing, tolerance: 0.0, lead: each(0, lead + 1) }
  var session = Session.new(curve, settings, seed, uses_punch: each(false, true))
  values = List.filled_by(tape_size, index => curve.value_at(tape_start + index))
  var tape = Tape { settings, punch: session.recorder.punch, values, versions: [values] }
  for _ in 0..Length.brief.steps {
    step = session.next_step()
    if tape.refuses(step) {
      expect session.perform(step) fails :recording
      continue
    }

    change = session.perform(step)
    tape.perform(step)
    if change is not none { tape.keep_version() }

    expect session.recorder.is_overriding() == tape.is_overriding()
    expect session.recorder.is_waiting() == tape.is_waiting()
    expect session.recorder.value().is_near(tape.live(), 1e-9)
    if step is :seek(_) | :loop_to(_) | :stop | :undo | :redo {
      for index, value in tape.values {
        expect session.recorder.curve().value_at(tape_start + index).is_near(value, 1e-9)
      }
    }
  }
}
