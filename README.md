# automation

A Stet package for recording a live control, such as a fader, over a value's timeline. You give it a curve, the playhead's movement and the control's events. It gives you the live value, a preview, and one reversible edit for each pass. It does no input or output, and reads no clock.

Add it to your project with `stet add DIR scope/automation`, where DIR is this folder.

```stet
import scope/automation { Curve, Point, Recorder, Settings }

fn main() {
  // A tick is whatever you choose. Here it's a millisecond.
  curve = Curve.new([Point { time: 0, value: 0.0 }, Point { time: 4000, value: 1.0 }])
  settings = Settings { mode: :touch, glide: 1000, smoothing: 20, tolerance: 0.001 }
  var recorder = Recorder.new(curve, settings)

  recorder.play()
  recorder.advance(1000)
  recorder.touch(0.9)
  recorder.advance(1500)
  recorder.move(1.0)
  recorder.advance(2000)
  recorder.release()
  recorder.advance(2500)
  Console.print("{recorder.value()}")  // 0.875, halfway back to the old curve

  change = recorder.stop() else return
  Console.print("{recorder.curve().value_at(1750)}")  // 1
  recorder.undo(change)
  Console.print("{recorder.curve() == curve}")  // true
}
```

demo/main.stet is a host that runs frame by frame, and draws the same move in each mode.

## Modes
| Mode | While the control is held | After it's released |
|-|-|-|
| `:touch` | Writes its value | Glides straight back to the old curve |
| `:latch` | Writes its value | Goes on writing it, through loops, until `stop`, `seek` or `unlatch` |
| `:trim` | Adds how far it has moved since the touch to the old curve | Glides back along the curve's shape |

`glide` is how many ticks the return takes. `smoothing` is the longest slope that may lead up to a move: set it a little above the time between your control's events, or to 0 to record each move as a step. `tolerance` is how far thinning may take the curve from a recorded value.

Thinning works within one stroke. So if you send a touch and a release for each of a knob's values, a touch-mode recording is left unthinned. Send one touch, then moves, and a release when the knob comes to rest, or use latch mode.

## Trims
A trim lasts from its first touch until its glide lands, through any loops, seeks and pauses while it's held. All that time it's an offset from the curve as it was at that touch, so it never adds to itself.

- **Gliding back.** The offset runs straight to the one that lands on the latest curve. That's 0, unless the trim has written there before.
- **Touching again.** A touch that cuts the glide short carries the same trim on, from the offset that's left. A touch that waits, or comes on or after the landing, is a new trim of all that was written before it.
- **Resting.** A trim whose offset has never been anything but 0 writes nothing. It still overrides until its glide lands.

## Lead
A fader with no motor rests wherever it was left, so touching it records a jump. With `Settings { ..settings, lead: 100 }`, the recorded curve instead runs straight to the touched value, from up to 100 ticks earlier. The lead is 0 unless you give it. The live value still follows the touch at once.

The slope begins at the value that was heard there, whether that was the curve's or a glide's. It replaces the points under it, and is in the preview and the pass's edit. It's as long as the lead, but begins no earlier than any of these, so a touch right on one of them is still a jump:

- The start of the pass, or of the punch range.
- The tick where the pass's last glide began, whether or not that has landed.

There's no slope for a trim, a touch that waits or glides in, a touch of a control that's held or latched, or a touch that writes nothing.

## Punch range
`recorder.set_punch(Punch { start: 1000, end: 3000 })` keeps recording from changing anything outside that range. `end` is the first tick outside it, and the range has to be longer than the glide.

- **Waiting.** During playback, the control takes effect from the start up to the *punch-out*, which is one glide before the end. Elsewhere a held control waits: its moves are remembered, but not heard or written, and letting it go doesn't latch. While stopped, it's heard anywhere.
- **Going in.** Writing that begins on the start glides from the curve to the control's value, and arrives one glide later. In trim mode the offset glides in from zero. Writing that begins later takes the value at once.
- **Going out.** At the punch-out the value glides back, and lands on the end. A held control then waits for the next lap. A latch is over, so the next lap plays the ride back. A loop to a tick where the control would wait also ends a latch.

A range or a glide that would leave the range too short is refused with `:bad_value`. A change of range is refused with `:recording` while the control overrides or waits, or if the new range leaves out something that the current pass has written, such as a slope.

## Calls
A *pass* is one unbroken run of playback. The playhead is the next tick to be played, and the control's events take effect there, so advance to an event's time before you report it.

| Call | What it does |
|-|-|
| `play()`, `advance(to)` | Start a pass, and play up to but not including a tick. |
| `stop()` | Ends the pass, and writes its glide past the playhead. |
| `seek(to)`, `loop_to(start)` | End the pass with no glide, and start another. For a loop, first advance to the first tick outside it. |
| `touch(value)`, `move(value)`, `release()` | Report the control. |
| `unlatch()` | Ends a latch with a glide, while playback goes on. |
| `value()`, `is_overriding()` | The live value, and whether it comes from the control or its glide. |
| `is_waiting()` | Whether the control is held where the punch range keeps it from taking effect. A glide may still be overriding. |
| `preview()` | The curve that a stop would leave right now. |
| `curve()` | The curve with every finished pass. |
| `undo(change)`, `redo(change)` | Take a pass back, or make it again. |
| `configure(settings)` | Changes the settings while the control isn't overriding or waiting. |
| `set_punch(range)`, `set_punch(none)`, `punch` | Set, clear and read the punch range. |

A *stroke* is what a pass writes for one use of the control. The three calls that end a pass return its `Edit`, or none if the curve didn't change. Keep those as your undo history. To keep a curve of your own in step, call `curve.apply(change)` or `curve.apply(change.reversed())`. In other storage, replace the points from `change.start` to `change.end`, both included, with `change.after`.

A curve is points joined by straight lines, level beyond its ends, with at most one point at a tick. A jump is two points one tick apart, so choose ticks as fine as you'll ever read the curve. Times are within ±(2^62 − 1), and values are finite. Check a time from outside with `Time.of`.

A move takes well under a microsecond on average. Letting go takes time in proportion to the stroke. Writing a finished stroke, which `advance` does when a glide ends and `touch` does when it cuts one short, shifts the points that come after it, and the first in a pass copies the curve. So may a held trim, once, as it takes effect on its second lap. Such a copy, ending a pass and `preview` take time in proportion to the curve: about 50 ms with three million points. They allocate, so keep the recorder off a hard real-time audio thread.

## What's proved
proved.stet states the first three for a whole pass, whatever calls the host makes during it.

- **What you perform is written.** In touch and latch mode, a value that you touch or move to is on the finished curve at that tick, within the tolerance that was set at the time. That's so for each value that's heard when its tick is played, however the pass ends. During a glide in, it's the value that you heard, and not the control's.
- **The rest is left alone.** A pass changes only the ticks that it played while `is_overriding()` was true, those in a stop's glide, and those less than a lead before a new touch in touch or latch mode. Everywhere else, old points are kept bit for bit, and the curve stays on its old lines. A pass that overrides no tick makes no edit.
- **Undo is exact.** A pass's edit leads from the points before it to those after it, and undoing it restores them bit for bit. An undo or a redo is accepted just when the edit fits, the control isn't overriding or waiting, and the current pass hasn't started to write.
- **The preview is what a stop leaves,** point for point.
- **A loop or a seek writes only to time that was played.** It may also add a point on the tick at each side, to hold the old curve in place. A stop may write one glide further.
- **A punch range protects the rest.** While one is set, no pass changes a tick outside it, in any mode. A range is always longer than the glide.
- **The control waits just where it should:** before the range, and from the punch-out on. Touching, moving or releasing it there writes nothing, and doesn't disturb a glide. A latch never outlasts the punch-out.
- **Writing glides into the range.** In touch and latch mode, given a glide, writing that begins on the start has the curve's value there, and the control's value one glide later, unless it's cut short. A move on the way doesn't make the live value jump. A value that's touched before the range, and held still until it arrives, is on the finished curve there, within the tolerance.
- **Letting go starts a glide.** During playback, a release latches in latch mode, unless the control is waiting. In the other modes it starts a glide of the chosen length, as `unlatch` and the punch-out do. Given a glide, the live value doesn't jump on that tick.
- **Only a touch starts an override.** Whenever nothing overrides it, the live value is exactly that of `curve()`.
- **A slope keeps to its limits.** It's no longer than the lead, it stays in the pass and the punch range, and a trim has none. Once its touch has been played, it's one straight line on the finished curve. The rules above hold with any lead.
- **A touch is given its full slope:** as long as the lead, the pass, the range and the start of the last glide allow. For the first touch that a pass writes, that slope is on the finished curve and begins at the old curve's value, if the host's next call plays on past the touch.
- **A resting trim makes no edit,** on any lap. That's proved for passes in trim mode where the control is only ever reported at one value.
- **Every stroke uses the current settings,** on every lap. `configure` is only refused while the control overrides or waits, or if the punch range wouldn't be longer than the glide.
- **A refused call changes nothing.** `Curve.new` accepts just the points that are finite and in order, and they stay in order. No index or integer arithmetic in the package can panic.

### Where the proofs stop
- **What's written is proved at single ticks,** such as that of a touch or a move. The ticks in between are only tested, whether the control is still, latched or gliding.
- **That a trim follows your hand, and never adds to itself, is only tested,** both live and on the finished curve. Only its arithmetic is proved: an offset is the first one plus the distance from the touch, thinning keeps it within the tolerance, and adding it keeps every corner of the curve.
- **That other touches keep their slopes is only tested,** and so is the value where one begins. That covers a later touch in the pass, one with another event or a stop on its own tick, and one that writes nothing.
- **A piece of a line can round differently from the whole line.** So where a stroke has cut a sloping line, values between its points may differ from the old ones in their last bits. That a line is straight is proved to within 1e-8, for values up to a million.
- **A time or a setting that's out of range panics in your own code,** before the package sees it. Check one from outside with `Time.of`, `Ticks.of` or `Tolerance.of`.

## What's only tested
- The value at every tick, in each mode: between moves, on a smoothed slope, on the slope up to a touch and during a glide. Generated sessions, with no thinning, are compared with a plain tape that has one value for each tick. They change the settings and the punch range, undo, redo and play negative times. They also check just which new ranges a pass that has written refuses. Another test has glides of any length, out to both ends of time.
- That a trim, and a tick between moves, play back within the tolerance of what was heard, unless smoothing or a slope over a glide has changed them, and that values on a cut slope stay the same, all up to rounding. Generated sessions check this with thinning on, some of them over thousands of moves, and test/long_session.stet checks every tick of an hour.
- That a trim's offset stays between the least and the greatest that it was given, counting 0. Generated sessions check the live value and every tick of the preview after each call. Others check that resting trims write nothing when each touch finds the control somewhere new.
- That a slope isn't heard during its own pass: generated sessions are played with and without a lead, and give the same live values. That it leaves every tick of an earlier hold alone is checked by the tape.
- That the ticks after the start of a punch range, and after its punch-out, move in small steps, both live and on the curve.
- That thinning drops the points that it can. Keeping them all would satisfy the proofs.
- That no call in a pass, apart from the copies above, slows down with the size of the curve behind the playhead. test/many_strokes.stet times this.
- That values stay finite, and that how often you call `advance` makes no difference.

At run time, the package checks only what it's given: a curve's points, the control's values, whether an edit fits and whether a call makes sense just then. It never relies on checking its own results.

NOTES.md has the decisions that SPEC.md left open.
