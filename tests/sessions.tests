// Generated sessions, for the tests that play them.

import automation { Edit, Mode, Recorder }
import random

pub type Step =
  | play
  | advance(Int)
  | seek(Int)
  | loop_to(Int)
  | stop
  | touch(F64)
  | move(F64)
  | release
  | unlatch
  | switch_to(Mode)

// The playhead stays from 0 to this, and the tests look at some ticks beyond it on each side.
pub const session_end = 40

// Picks a step that the recorder should accept. Most sessions spend most of their time recording.
pub fn next_step(edit rng: random.Rng, recorder: Recorder, is_held: Bool) -> Step {
  value = F64(rng.below(17) - 8) / 4.0
  match rng.below(20) {
    0 => :stop
    1 => :seek(rng.below(session_end))
    2 | 3 => :loop_to(rng.below(session_end))
    4..=6 => :release
    7 => :unlatch
    8 if not recorder.is_overriding() => :switch_to(Mode.all[rng.below(Mode.all.size)])
    8 => :touch(value)
    9..=12 => if is_held { :move(value) } else { :touch(value) }
    _ if recorder.is_playing() => :advance(min(recorder.playhead + rng.below(6), session_end))
    _ => :play
  }
}

pub fn perform(edit recorder: Recorder, step: Step) -> Edit? {
  match step {
    :seek(time) => return recorder.seek(time)
    :loop_to(time) => return recorder.loop_to(time)
    :stop => return recorder.stop()
    :play => recorder.play()
    :advance(time) => recorder.advance(time)
    :touch(value) => recorder.touch(value)
    :move(value) => recorder.move(value)
    :release => recorder.release()
    :unlatch => recorder.unlatch()
    :switch_to(mode) => recorder.configure(automation.Settings { ..recorder.settings, mode })
  }

  none
}
