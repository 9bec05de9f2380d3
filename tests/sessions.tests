// Generated sessions, for the tests that play them.

import automation { Curve, Edit, Mode, Point, Punch, Recorder, Settings, Tolerance }
import random
import ../helpers { Notch, Tick, any_curve }

pub type Step =
  | play
  | advance(Int)
  | seek(Int)
  | loop_to(Int)
  | stop
  | touch(F64)
  | move(F64)
  | release
  | unlatch
  | configure(Settings)
  | set_punch(Punch?)
  | undo
  | redo

// The playhead stays within the reach of tick 0, on either side. A brief session's strokes often
// meet, and a long one has flurries of moves that fill several of thinning's batches.
pub table Length | reach: Int | steps: Int {
  brief          | 20         | 230
  long           | 1000       | 3000
}

pub type Short = Int where 0 <= it <= 9

// A recorder, and what its host would remember.
pub type Session {
  pub recorder: Recorder,
  pub readonly done: List<Edit> = [],
  undone: List<Edit> = [],
  length: Length,
  uses_punch: Bool,
  is_held: Bool = false,
  control: F64 = 0.0,

  // How many steps of a flurry are left.
  flurry: Int = 0,
  largest_tolerance: Tolerance,
  uses_lead: Bool,
  rng: random.Rng,
}

// Later settings are generated too, with no larger tolerance than the first, and with no lead if it
// had none. A session that uses a punch range starts with one, and may change or clear it.
pub fn Session.new(
  take curve: Curve,
  settings: Settings,
  seed: Int,
  length: Length = :brief,
  uses_punch: Bool = false,
) -> Session {
  var session = Session {
    recorder: Recorder.new(curve, settings, playhead: -length.reach),
    length,
    uses_punch,
    largest_tolerance: settings.tolerance,
    uses_lead: settings.lead > 0,
    rng: random.new(seed),
  }

  if uses_punch { session.recorder.set_punch(session.next_punch()) }
  session
}

// Makes a curve whose points are where a session plays.
pub fn centered_curve(pairs: [(Tick, Notch)], length: Length = :brief) -> Curve {
  curve = any_curve(pairs)
  points = curve.points.map(point => Point { ..point, time: (point.time - 20) * length.reach / 20 })
  Curve.new(points, curve.fallback)
}

// Whether the recorder may refuse a generated step, because of what the pass is doing.
pub fn Step.may_be_refused(self) -> Bool { self is :undo | :redo | :set_punch(_) }

pub fn Step.ends_pass(self) -> Bool { self is :stop | :seek(_) | :loop_to(_) }

// Picks a step that makes sense just now. Most sessions spend most of their time recording.
pub fn Session.next_step(edit self) -> Step {
  reach = @length.reach
  if @length is :long
      and @flurry == 0
      and @is_held
      and @recorder.is_playing()
      and @rng.below(4) == 0 {
    @flurry = 400 + @rng.below(1000)
  }

  if @flurry > 0 and @recorder.playhead < reach - 2 { return @next_in_flurry() }
  @flurry = 0

  value = F64(@rng.below(17) - 8) / 4.0
  match @rng.below(if @uses_punch { 26 } else { 23 }) {
    0 => :stop
    1 => :seek(@rng.below(2 * reach) - reach)
    2 | 3 => :loop_to(@rng.below(2 * reach) - reach)
    4..=6 => :release
    7 => :unlatch
    8 if not @recorder.is_overriding() and not @recorder.is_waiting() =>
      :configure(@next_settings())
    8 => :touch(value)
    9..=12 => if @is_held { :move(value) } else { :touch(value) }
    13 | 14 if not @done.is_empty() => :undo
    15 if not @undone.is_empty() => :redo
    23 => :set_punch(if @rng.below(6) == 0 { none } else { @next_punch() })
    24 if @recorder.punch is some(punch) => {
      time = min(punch.start + @rng.below(4) - 2, reach)
      if @rng.below(2) == 0 { :seek(max(time, -reach)) } else { :loop_to(max(time, -reach)) }
    }
    _ if @recorder.is_playing() => :advance(min(@recorder.playhead + @rng.below(6), reach))
    _ => :play
  }
}

// The hand wanders by less than most tolerances, so thinning has plenty to drop.
fn Session.next_in_flurry(edit self) -> Step {
  @flurry -= 1
  if @flurry % 2 == 0 { return :advance(@recorder.playhead + 1 + @rng.below(2)) }
  :move(@control + (@rng.float() - 0.5) / 4.0)
}

fn Session.next_punch(edit self) -> Punch {
  reach = @length.reach
  start = @rng.below(reach) - reach
  Punch { start, end: start + @recorder.settings.glide + 1 + @rng.below(reach) }
}

fn Session.next_settings(edit self) -> Settings {
  glide_limit = if @recorder.punch is some(punch) { min(punch.end - punch.start, 10) } else { 10 }
  Settings {
    mode: Mode.all[@rng.below(Mode.all.size)],
    glide: @rng.below(glide_limit),
    smoothing: @rng.below(10),
    tolerance: @largest_tolerance * F64(@rng.below(5)) / 4.0,
    lead: if @uses_lead { @rng.below(16) } else { 0 },
  }
}

// Returns the edit of the pass that the step ended, if it made one.
pub fn Session.perform(edit self, step: Step) -> Edit? {
  match step {
    :seek(time) => return @remember(@recorder.seek(time))
    :loop_to(time) => return @remember(@recorder.loop_to(time))
    :stop => return @remember(@recorder.stop())
    :play => @recorder.play()
    :advance(time) => @recorder.advance(time)
    :touch(value) => @recorder.touch(value)
    :move(value) => @recorder.move(value)
    :release => @recorder.release()
    :unlatch => @recorder.unlatch()
    :configure(settings) => @recorder.configure(settings)
    :set_punch(punch) => @recorder.set_punch(punch)
    :undo => {
      @recorder.undo(@done[@done.size - 1])
      @undone.push(@done.remove(@done.size - 1))
    }
    :redo => {
      @recorder.redo(@undone[@undone.size - 1])
      @done.push(@undone.remove(@undone.size - 1))
    }
  }

  if step is :touch(_) | :release { @is_held = step is :touch(_) }
  if step is :touch(value) | :move(value) { @control = value }
  none
}

// Picks a step and takes it, until the recorder accepts one.
pub fn Session.take_step(edit self) -> (Step, Edit?) {
  loop {
    step = @next_step()
    change = @perform(step) catch :recording {
      expect step.may_be_refused()
      continue
    }

    return (step, change)
  }
}

fn Session.remember(edit self, take change: Edit?) -> Edit? {
  if change is some(made) {
    @done.push(made)
    @undone.clear()
  }

  change
}
