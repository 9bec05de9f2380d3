// Compares the recorder with a tape: one value for each tick, written as the playhead passes it.

import automation { Mode, Recorder, Settings }
import random
import ../helpers { Notch, Tick, any_curve }
import ./sessions { Step, next_step, perform, session_end }

type Glide = Int where 0 <= it <= 9

const tape_size = session_end + 12

type Tape {
  mode: Mode,
  glide: Glide,
  values: List<F64>,
  now: Int = 0,
  is_playing: Bool = false,
  has_played: Bool = false,
  is_held: Bool = false,
  is_latched: Bool = false,
  control: F64 = 0.0,

  // In a trim, what the control's value is added to at each tick.
  under: List<F64> = [],

  // The glide's values, from the playhead on.
  returning: List<F64> = [],
}

fn Tape.live(self) -> F64 {
  if not @is_held and not @is_latched { return @returning.first() else @values[@now] }
  if @mode is :trim { @under[@now] + @control } else { @control }
}

fn Tape.glide_from_here(self) -> List<F64> {
  List.filled_by(@glide, step => {
    left = 1.0 - F64(step) / F64(@glide)
    if @mode is :trim {
      @values[@now + step] + (@live() - @values[@now]) * left
    } else {
      @live() * left + @values[@now + @glide] * (1.0 - left)
    }
  })
}

fn Tape.perform(edit self, step: Step) {
  match step {
    :play => @is_playing = true
    :advance(time) => while @now < time {
      @values[@now] = @live()
      if not @returning.is_empty() { @returning.remove(0) }
      @now += 1
      @has_played = true
    }
    :seek(time) | :loop_to(time) => {
      @now = time
      @has_played = false
      @returning = []
      if step is :seek(_) { @is_latched = false }
    }
    :stop => {
      if @is_held or @is_latched { @returning = @glide_from_here() }
      if @has_played {
        for ahead, value in copy @returning { @values[@now + ahead] = value }
      }

      @is_playing = false
      @perform(:seek(@now))
    }
    :touch(value) | :move(value) => {
      if not @is_held {
        shift = @live() - @values[@now] - value
        @under = @values.map(old_value => old_value + shift)
      }

      @control = value
      @is_held = true
      @is_latched = false
      @returning = []
    }
    :release => if @is_held {
      @is_latched = @is_playing and @mode is :latch
      if @is_playing and not @is_latched { @returning = @glide_from_here() }
      @is_held = false
    }
    :unlatch => if @is_latched {
      @returning = @glide_from_here()
      @is_latched = false
    }
    :switch_to(mode) => @mode = mode
  }
}

test "the recorder agrees with a tape" (
  pairs: List<(Tick, Notch)>,
  mode: Mode,
  glide: Glide,
  seed: Int,
) {
  curve = any_curve(pairs)
  var recorder = Recorder.new(curve, Settings { mode, glide, smoothing: 0, tolerance: 0.0 })
  var tape = Tape { mode, glide, values: List.filled_by(tape_size, time => curve.value_at(time)) }
  var rng = random.new(seed)
  for _ in 0..200 {
    step = next_step(edit rng, recorder, tape.is_held)
    _ = perform(edit recorder, step)
    tape.perform(step)

    expect recorder.value().is_near(tape.live(), 1e-9)
    if step is :seek(_) | :loop_to(_) | :stop {
      for time, value in tape.values { expect recorder.curve().value_at(time).is_near(value, 1e-9) }
    }
  }
}
