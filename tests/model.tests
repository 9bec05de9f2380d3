// Compares the recorder with a tape: one value for each tick, written as the playhead passes it.

import automation { Mode, Settings }
import ../helpers { Notch, Tick }
import ./sessions { Length, Session, Short, Step, centered_curve }

const reach = Length.brief.reach

// The tape runs some ticks beyond the playhead's reach on each side.
const tape_start = -reach - 3
const tape_size = 2 * reach + 15

type Tape {
  settings: Settings,
  values: List<F64>,

  // The values after each edit, and which of those the last pass, undo or redo left.
  versions: List<List<F64>>,
  version: Int = 0,

  // The playhead, as an index.
  now: Int = -reach - tape_start,
  is_playing: Bool = false,
  has_played: Bool = false,
  has_written: Bool = false,
  is_held: Bool = false,
  is_latched: Bool = false,
  control: F64 = 0.0,

  // The tick where the control got its value, and the tick and value before that in this stroke.
  moved_at: Int = 0,
  earlier: (Int, F64)? = none,

  // In a trim, what the control's value is added to at each tick.
  under: List<F64> = [],

  // The glide's values, from the playhead on.
  returning: List<F64> = [],
}

fn Tape.live(self) -> F64 {
  if not @is_held and not @is_latched { return @returning.first() else @values[@now] }
  @with_control(@now, @control)
}

fn Tape.with_control(self, index: Int, control: F64) -> F64 {
  if @settings.mode is :trim { @under[index] + control } else { control }
}

// Goes back over the ticks just before a move, and makes them a slope that leads up to it.
fn Tape.smooth(edit self) {
  (earlier_at, from) = @earlier else return
  start = max(earlier_at, @now - @settings.smoothing)
  for index in start + 1..@now {
    done = F64(index - start) / F64(@now - start)
    @values[index] = @with_control(index, from + (@control - from) * done)
  }
}

fn Tape.is_overriding(self) -> Bool { @is_held or @is_latched or not @returning.is_empty() }

fn Tape.keep_version(edit self) {
  @version += 1
  @versions.truncate(@version)
  @versions.push(@values)
}

fn Tape.glide_from_here(self) -> List<F64> {
  List.filled_by(@settings.glide, step => {
    left = 1.0 - F64(step) / F64(@settings.glide)
    if @settings.mode is :trim {
      @values[@now + step] + (@live() - @values[@now]) * left
    } else {
      @live() * left + @values[@now + @settings.glide] * (1.0 - left)
    }
  })
}

fn Tape.perform(edit self, step: Step) {
  match step {
    :play => @is_playing = true
    :advance(time) => while @now < time - tape_start {
      @values[@now] = @live()
      if @is_overriding() { @has_written = true }
      if not @returning.is_empty() { @returning.remove(0) }
      @now += 1
      @has_played = true
    }
    :seek(time) | :loop_to(time) => {
      @now = time - tape_start
      @moved_at = @now
      @earlier = none
      @has_played = false
      @has_written = false
      @returning = []
      if step is :seek(_) { @is_latched = false }
    }
    :stop => {
      if @is_held or @is_latched { @returning = @glide_from_here() }
      if @has_played {
        for ahead, value in copy @returning { @values[@now + ahead] = value }
      }

      @is_playing = false
      @perform(:seek(tape_start + @now))
    }
    :touch(value) | :move(value) => {
      if not @is_held {
        shift = @live() - @values[@now] - value
        @under = @values.map(old_value => old_value + shift)
      }

      if not @is_held and not @is_latched {
        @earlier = none
      } else if @moved_at < @now {
        @earlier = (@moved_at, @control)
      }

      @control = value
      @moved_at = @now
      @smooth()
      @is_held = true
      @is_latched = false
      @returning = []
    }
    :release => if @is_held {
      @is_latched = @is_playing and @settings.mode is :latch
      if @is_playing and not @is_latched { @returning = @glide_from_here() }
      @is_held = false
    }
    :unlatch => if @is_latched {
      @returning = @glide_from_here()
      @is_latched = false
    }
    :configure(settings) => @settings = settings
    :undo | :redo => {
      @version += if step is :undo { -1 } else { 1 }
      @values = @versions[@version]
    }
  }
}

test "the recorder agrees with a tape" (
  pairs: List<(Tick, Notch)>,
  mode: Mode,
  glide: Short,
  smoothing: Short,
  seed: Int,
) {
  curve = centered_curve(pairs)
  settings = Settings { mode, glide, smoothing, tolerance: 0.0 }
  var session = Session.new(curve, settings, seed)
  values = List.filled_by(tape_size, index => curve.value_at(tape_start + index))
  var tape = Tape { settings, values, versions: [values] }
  for _ in 0..Length.brief.steps {
    step = session.next_step()
    if step is :undo | :redo and (tape.is_overriding() or tape.has_written) {
      expect session.perform(step) fails :recording
      continue
    }

    change = session.perform(step)
    tape.perform(step)
    if change is not none { tape.keep_version() }

    expect session.recorder.is_overriding() == tape.is_overriding()
    expect session.recorder.value().is_near(tape.live(), 1e-9)
    if step is :seek(_) | :loop_to(_) | :stop | :undo | :redo {
      for index, value in tape.values {
        expect session.recorder.curve().value_at(tape_start + index).is_near(value, 1e-9)
      }
    }
  }
}
