// Records an hour of moves, one each millisecond, over a curve of a million points, in each mode.
// The hand lets go once a minute, with and without a lead. Then it's held for the whole hour,
// across a punch range.

import automation { Curve, Mode, Point, Punch, Recorder, Settings }

const hour = 3_600_000
const minute = 60_000
const held_for = 59_000
const settings = Settings { mode: :touch, glide: 500, smoothing: 2, tolerance: 0.01 }

// A zigzag is the slowest case for thinning, which drops none of it. It drops most of a sweep.
type Hand = zigzag | sweep

fn Hand.value_at(self, time: Int) -> F64 {
  match self {
    :zigzag => F64(time % 2)
    :sweep => (F64(time) / 100.0).sin() + F64(time % 2) / 200.0
  }
}

// Each tick has to play back as it was heard, and one that was only read has to be as it was.
// In touch mode, the ticks just before each later touch are on its slope instead.
fn check_playback(before: Curve, after: Curve, heard: [F64], mode: Mode, hand: Hand, lead: Int) {
  for time, value in heard {
    next_touch = (time / minute + 1) * minute
    if mode is :touch and next_touch < hour and next_touch - time < lead {
      left = F64(next_touch - time) / F64(lead)
      sloped = heard[next_touch - lead] * left + heard[next_touch] * (1.0 - left)
      if not after.value_at(time).is_near(sloped, 1e-12) { panic("tick {time} is off its slope") }
      if value != before.value_at(time) { panic("the slope was heard at tick {time}") }
      continue
    }

    is_written = mode is :latch or time % minute < held_for + settings.glide
    allowed = if is_written { settings.tolerance } else { 0.0 }

    // Touching a latched control is a move, so smoothing leads up to it.
    is_smoothed = mode is :latch and (time + 1) % minute == 0 and time + 1 < hour
    expected = if is_smoothed { (value + heard[time + 1]) / 2.0 } else { value }
    if not after.value_at(time).is_near(expected, allowed + 1e-12) {
      panic("tick {time} doesn't play back as it was heard")
    }

    if not is_written and value != before.value_at(time) { panic("tick {time} was overridden") }
    if mode is not :trim and time % minute < held_for and value != hand.value_at(time) {
      panic("tick {time} didn't follow the hand")
    }
  }
}

fn record_and_undo(curve: Curve, mode: Mode, hand: Hand, lead: Int) {
  var recorder = Recorder.new(curve, Settings { ..settings, mode, lead })
  var heard = List<F64>()
  began = Clock.monotonic()
  recorder.play()
  for time in 0..hour {
    recorder.advance(time)
    if time % minute < held_for { recorder.touch(hand.value_at(time)) } else { recorder.release() }
    if not recorder.value().is_finite() { panic("the live value isn't finite") }
    heard.push(recorder.value())
  }

  recorded = Clock.monotonic()
  preview = recorder.preview()
  previewed = Clock.monotonic()
  change = recorder.stop() else panic("the pass made no edit")
  stopped = Clock.monotonic()
  if recorder.curve() != preview { panic("the preview was wrong") }
  check_playback(curve, recorder.curve(), heard, mode, hand, lead)

  recorder.undo(change)
  if recorder.curve() != curve { panic("undo didn't restore the curve") }
  Console.print(
    "{mode}, {hand}, lead {lead}: recording {recorded - began}, preview {previewed - recorded}, stop {stopped - previewed}"
  )
}

// The glides are ten minutes long, so the one going in is aimed afresh 600,000 times.
fn ride_a_range(curve: Curve, mode: Mode, hand: Hand) {
  punch = Punch { start: 5 * minute, end: 55 * minute }
  var recorder = Recorder.new(curve, Settings { ..settings, mode, glide: 10 * minute })
  var heard = List<F64>()
  began = Clock.monotonic()
  recorder.set_punch(punch)
  recorder.play()
  for time in 0..hour {
    recorder.advance(time)
    recorder.touch(hand.value_at(time))
    heard.push(recorder.value())
  }

  if recorder.stop() is none { panic("the pass made no edit") }
  Console.print("{mode}, {hand}: recording across a range {Clock.monotonic() - began}")
  for time, value in heard {
    is_inside = punch.start <= time < punch.end
    allowed = if is_inside { settings.tolerance } else { 0.0 }
    if not recorder.curve().value_at(time).is_near(value, allowed + 1e-12) {
      panic("tick {time} doesn't play back as it was heard")
    }

    if not is_inside and value != curve.value_at(time) { panic("tick {time} was overridden") }
  }
}

fn main() {
  curve = Curve.new(List.filled_by(1_000_000, i => Point { time: i * 4, value: F64(i).sin() }))
  for mode in Mode.all {
    for hand in Hand.all {
      record_and_undo(curve, mode, hand, lead: 0)
      ride_a_range(curve, mode, hand)
    }

    record_and_undo(curve, mode, :sweep, lead: 400)
  }
}
