# automation

This Stet package records a live control, such as a fader, over a value's timeline. It's for mixing and animation programs, where someone performs a change by moving a control during playback.

Your program gives it a curve of values over time, and tells it how playback moves and what the control does. The package gives back the value to use right now, a preview of the new curve, and edits that you can undo. It does no input or output, and reads no clock.

Add it to your project with `stet add DIR scope/automation`, where DIR is this folder.

## A few words
- A *tick* is the unit of time. You choose what it stands for, such as a millisecond or an audio sample.
- The *playhead* is the next tick to be played. Whatever the control does takes effect there.
- A *pass* is one unbroken run of playback. A stop, a seek or a loop ends it, and all that it recorded becomes one *edit*. Each pass around a loop is a *lap*.
- A *stroke* is what a pass writes for one use of the control.
- The *live value* is what should be heard or seen at the playhead. The control *overrides* the curve while it decides that value.
- A *glide* takes the value smoothly back to the curve once the control is let go. It overrides too, until it *lands* there.

## Recording and undoing a pass
Make a `Recorder` from your curve, and call `play`. Advance the playhead to the time of each event, and then report the event with `touch`, `move` or `release`. When you call `stop`, the recorder puts the pass on its curve and returns the edit. Hand that edit to `undo` to get the old curve back.

```stet
import scope/automation { Curve, Point, Recorder, Settings }

fn main() {
  // A tick is whatever you choose. Here it's a millisecond.
  curve = Curve.new([Point { time: 0, value: 0.0 }, Point { time: 4000, value: 1.0 }])
  settings = Settings { mode: :touch, glide: 1000, smoothing: 20, tolerance: 0.001 }
  var recorder = Recorder.new(copy curve, settings)

  recorder.play()
  recorder.advance(1000)
  recorder.touch(0.9)
  recorder.advance(1500)
  recorder.move(1.0)
  recorder.advance(2000)
  recorder.release()
  recorder.advance(2500)
  Console.print("{recorder.value()}")  // 0.875, halfway back to the old curve

  change = recorder.stop() else return
  Console.print("{recorder.curve().value_at(1750)}")  // 1
  recorder.undo(change)
  Console.print("{recorder.curve() == curve}")  // true
}
```

demo/main.stet is a longer example, which runs frame by frame and draws the same move in each mode.

## Calls
| Call | What it does |
|-|-|
| `play()` | Starts a pass at the playhead. |
| `advance(to)` | Plays up to, but not including, a tick. |
| `stop()` | Ends the pass, and writes its glide past the playhead. |
| `seek(to)`, `loop_to(start)` | End the pass, cutting off any glide, and start another. For a loop, first advance to the first tick outside it. |
| `touch(value)`, `move(value)`, `release()` | Report what the control does. |
| `unlatch()` | Ends a latch with a glide, while playback goes on. |
| `value()` | Returns the live value. |
| `is_overriding()` | Says whether the live value comes from the control or its glide. |
| `is_waiting()` | Says whether the control is held where a punch range keeps it from taking effect. A glide may still be overriding. |
| `preview()` | Returns the curve that a stop would leave right now. |
| `curve()` | Returns the curve with every finished pass. |
| `undo(change)`, `redo(change)` | Take a pass back, or make it again. |
| `configure(settings)` | Changes the settings. |
| `set_punch(range)`, `set_punch(none)`, `punch` | Set, clear and read the punch range, which limits where a pass may write. |

The three calls that end a pass return its `Edit`, or none if the curve didn't change. Keep those as your undo history. To keep a curve of your own in step, call `curve.apply(change)` or `curve.apply(change.reversed())`. In other storage, replace the points from `change.start` to `change.end`, both included, with `change.after`.

`undo`, `redo`, `configure` and `set_punch` are refused while the control overrides or waits. The first two are also refused once the current pass has started to write.

A curve is points joined by straight lines. It's level beyond its ends, and has at most one point at a tick. A jump is two points one tick apart, so choose ticks as fine as you'll ever read the curve. Times are within ±(2^62 − 1), and values are finite. A time or a setting that's out of range panics in your own code, before the package sees it, so check one from outside with `Time.of`, `Ticks.of` or `Tolerance.of`.

## Modes and settings
| `mode` | While the control is held | After it's released |
|-|-|-|
| `:touch` | Writes its value | Glides straight back to the old curve |
| `:latch` | Writes its value | Goes on writing it, through loops, until `stop`, `seek` or `unlatch` |
| `:trim` | Adds how far it has moved since the touch to the old curve | Glides back along the curve's shape |

- `glide` is how many ticks a glide takes.
- `smoothing` is the longest ramp that may lead up to a move. Set it a little above the time between your control's events, or to 0 to record each move as a step.
- `tolerance` is how far *thinning*, which drops the points that aren't needed, may take the curve from a recorded value.

Thinning works within one stroke. So if you send a touch and a release for each of a knob's values, a touch-mode recording is left unthinned. Send one touch, then moves, and a release when the knob comes to rest, or use latch mode.

## Trims
A trim lasts from its first touch until its glide lands, through any loops, seeks and pauses while it's held. All that time it's an offset from the curve as it was at that touch, so it never adds to itself.

- **Gliding back.** The glide follows that curve's shape, and the offset runs straight to the one that lands on the latest curve. That last offset is 0, unless the trim has written there before.
- **Touching again.** A touch that cuts the glide short carries the same trim on, from the offset that's left. A touch that waits for a punch range, or comes on or after the landing, is a new trim of all that was written before it.
- **Resting.** A trim whose offset has never been anything but 0 writes nothing. It still overrides until its glide lands.

## The lead
A fader with no motor rests wherever it was left, so touching it records a jump. With `Settings { ..settings, lead: 100 }`, the recorded curve instead runs straight to the touched value, from up to 100 ticks earlier. That line is the touch's *slope*. The lead is 0 unless you give it. The live value still follows the touch at once.

The slope begins at the value that was heard there, whether that was the curve's or a glide's. It replaces the points under it, and is in the preview and the pass's edit. It's as long as the lead, but begins no earlier than the start of the pass, the start of the punch range, or the tick where the pass's last glide began, whether or not that has landed. So a touch right on one of those is still a jump.

There's no slope for a trim, a touch that waits or glides in, a touch of a control that's held or latched, or a touch that writes nothing.

## The punch range
`recorder.set_punch(Punch { start: 1000, end: 3000 })` keeps recording from changing anything outside that range. `end` is the first tick outside it, and the range has to be longer than the glide.

- **Waiting.** During playback, the control takes effect from the start up to the *punch-out*, which is one glide before the end. Elsewhere a held control waits: its moves are remembered, but not heard or written, and letting it go doesn't latch. While stopped, it's heard anywhere.
- **Going in.** Writing that begins on the start glides from the curve to the control's value, and arrives one glide later. In trim mode the offset glides in from zero. Writing that begins later takes the value at once.
- **Going out.** At the punch-out the value glides back, and lands on the end. A held control then waits for the next lap. A latch is over, so the next lap plays the ride back. A loop to a tick where the control would wait also ends a latch.

A range or a glide that would leave the range too short is refused with `:bad_value`. A change of range is refused with `:recording` while the control overrides or waits, or if the new range leaves out something that the current pass has written, such as a slope.

## Speed
A move takes well under a microsecond on average, and letting go takes time in proportion to the stroke. Writing a finished stroke shifts the points that come after it. `advance` does that when a glide ends, and `touch` does when it cuts one short.

Ending a pass, `preview` and copying the curve take time in proportion to the curve, which is about 50 ms with three million points. A pass copies the curve as it writes its first stroke, and a held trim may copy it once as it takes effect on its second lap. These calls allocate, so keep the recorder off a hard real-time audio thread.

## What's proved, and what's only tested
In short, it's proved that a pass leaves the rest of the curve alone, that undo is exact, and that a value that's heard as you touch or move in touch or latch mode is written on that tick. The values between your moves, and those of a trim, are only tested.

The claims about one call are on the code, and those about several calls, such as a whole pass, are in proved.stet. The package never relies on checking its own results as it runs. It checks only what it's given, and whether a call makes sense just then.

### The rest of the curve is left alone
**Proved.** A pass changes only the ticks that it played while overriding, those in a stop's glide, and those less than a lead before a new touch in touch or latch mode. Everywhere else, old points are kept bit for bit, and the curve stays on its old lines. A pass that overrides no tick makes no edit.

A loop or a seek writes only to time that was played, though it may add a point on the tick at each side to hold the old curve in place. While a punch range is set, no pass changes a tick outside it.

**Only tested.** Where a stroke has cut a sloping line, the values on the piece that's left are the same up to rounding. They may differ in their last bits, since a line is only proved straight to within 1e-8, for values up to a million.

### Undo and the preview are exact
**Proved.** A pass's edit leads from the points before it to those after it, and undoing it restores them bit for bit. An undo or a redo is accepted just when the edit fits, the control isn't overriding or waiting, and the current pass hasn't started to write. The preview is what a stop leaves, point for point.

### What you perform is written
**Proved.** In touch and latch mode, a value that you touch or move to is on the finished curve at that tick, within the tolerance that was set at the time. That's so for each value that's heard when its tick is played, however the pass ends. During a glide in, it's the value that you heard, and not the control's.

**Only tested.** The ticks in between have the right values, whether the control is still, latched, on a ramp or gliding. They play back within the tolerance of what was heard, unless a ramp or a slope has replaced them. Thinning drops the points that it can, though keeping them all would satisfy the proofs.

### Letting go starts a glide
**Proved.** During playback, a release latches in latch mode, and in the other modes starts a glide of the chosen length, unless the control is waiting. `unlatch` and the punch-out start one too. Given a glide, the live value doesn't jump on that tick. Only a touch starts an override, and with none, the live value is exactly that of `curve()`.

**Only tested.** A glide has the right shape, whatever its length.

### Trims
**Proved.** An offset is the first one plus the distance from the touch, thinning keeps it within the tolerance, and adding it keeps every corner of the curve. In trim mode, a pass makes no edit on any lap if the control is only ever reported at one value.

**Only tested.** A trim follows your hand and never adds to itself, both live and on the finished curve, and it plays back within the tolerance. Resting trims write nothing when each touch finds the control somewhere new.

### Slopes
**Proved.** A slope is never longer than the lead, it stays in the pass and the punch range, and a trim has none. A touch that begins to override during playback is given as long a slope as those limits and the start of the last glide allow. Once its touch has been played, a slope is one straight line on the finished curve. The first touch that a pass writes keeps its slope, which begins at the old curve's value, if your next call plays on past the touch.

**Only tested.** Other touches keep their slopes, and those begin at the right value. That covers a later touch, and one with another event or a stop on its own tick. A touch that writes nothing has no slope, and a slope isn't heard during its own pass.

### The edges of a punch range
**Proved.** A range is always longer than the glide. During playback, a held control waits before the range and from the punch-out on, and nowhere else. Touching, moving or releasing it there writes nothing, and doesn't disturb a glide. A latch never outlasts the punch-out.

In touch and latch mode, given a glide, writing that begins on the start has the curve's value there, and the control's value one glide later, unless it's cut short. A move on the way doesn't make the live value jump. A value that's touched before the range, and held still until it arrives, is on the finished curve there, within the tolerance.

**Only tested.** The ticks after the start and the punch-out move in small steps. A pass that has written refuses just the ranges that leave some of that out.

### Calls and settings
**Proved.** A refused call changes nothing. Every stroke uses the current settings, and `configure` is only refused while the control overrides or waits, or if the range wouldn't be longer than the glide. `Curve.new` accepts just the points that are finite and in order, and they stay in order. No index or integer arithmetic in the package can panic.

**Only tested.** Values stay finite, and how often you call `advance` makes no difference. Apart from the copies above, no call in a pass slows down with the size of the curve behind the playhead.

### How it's tested
tests/model.tests compares generated sessions with a plain tape that has one value for each tick, and tests/rules.tests checks the rules on sessions that are thinned. Most other files in tests/ play cases by hand. In test/, one script checks every tick of an hour's recording, and the other times calls on a large curve. `stet prove` and `stet test --scripts` run it all.

NOTES.md has the rules that must always hold, and the finer ones that this page leaves out.
