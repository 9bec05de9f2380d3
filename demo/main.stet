// Plays the same fader move over the same curve in each mode, and draws what was recorded.

import automation { Curve, Mode, Point, Recorder, Settings }

// A tick is a millisecond here, and the host runs once for each frame.
const frame = 10
const song_end = 7000

// The fader's position, or none while the hand is off it. It's eased up from 1 s to 2 s, and let go
// at 3 s.
fn fader_at(time: Int) -> F64? {
  if not (1000 <= time < 3000) { return none }
  progress = min(F64(time - 1000) / 1000.0, 1.0)
  0.3 + 0.4 * progress * progress * (3.0 - 2.0 * progress)
}

fn perform(curve: Curve, mode: Mode) -> Curve {
  settings = Settings { mode, glide: 1000, smoothing: 2 * frame, tolerance: 0.005 }
  var recorder = Recorder.new(curve, settings)
  recorder.play()
  for time in 0..=5000 by frame {
    recorder.advance(time)

    // A touch of a control that's already held is a move. A real host would then apply
    // recorder.value() to its gain.
    if fader_at(time) is some(position) { recorder.touch(position) } else { recorder.release() }
  }

  // The edit is what a host keeps in its undo history.
  if recorder.stop() is some(change) {
    Console.print("{mode}: the edit replaces {change.before.size} points with {change.after.size}")
  }

  recorder.curve()
}

// Draws the new curve with stars, and the old one with dots where it differs.
fn draw(before: Curve, after: Curve) {
  for row in reverse 1..=9 {
    var line = "  |"
    for time in 0..=song_end by 100 {
      is_new = (after.value_at(time) * 10.0).round() == F64(row)
      is_old = (before.value_at(time) * 10.0).round() == F64(row)
      line.add(if is_new { "*" } else if is_old { "." } else { " " })
    }

    Console.print(line.trim_end())
  }
}

fn main() {
  levels = [0.1, 0.3, 0.1, 0.5, 0.1, 0.3, 0.1, 0.3]
  curve = Curve.new(List.filled_by(levels.size, i => Point { time: i * 1000, value: levels[i] }))
  for mode in Mode.all { draw(curve, perform(curve, mode)) }
}
