# Reviews

## 2027-01-09, at b04f443
One bug found. Unless an example says otherwise, the curve is level at 0.2, the glide is 500, smoothing and tolerance are 0, and play begins at 0.

### Bug: a trim that's held through a loop adds to itself as it glides back
**Input.** In trim mode, `touch(0.5)` and `move(0.8)` at 2000, which is a trim of +0.3. Advance to 4000 and `loop_to(0)`, still holding. Release at 1900, just short of one full lap, and stop at 3000.

**Right answer.** Nothing above 0.5. The value is 0.5 at the release and 0.5 at the landing, and no trim of more than +0.3 was ever performed. NOTES.md has the owner's rule that a trim held through a loop doesn't add up, and README.md says that a release fades the offset out.

**What it did.** The value leaps to **0.74** at 2000, both live and on the curve, with no warning. The points are 0.5 at 1900, 0.441 at 1999, 0.74 at 2000 and 0.5 at 2400. NOTES.md says that a step from an earlier lap is still heard in a fade, but not that the trim is then applied nearly twice.

The same happens in these variations:
- Release at 1999: the value goes from 0.5 to 0.799 on the next tick, which is a click on letting go (rule 5).
- Never release, and stop at 1990 on the second lap: the curve has 0.794 at 2000.
- With no step to blame: set a smoothing of 20, raise the control by 0.03 every 10 ticks from 2000 to 2100, and release at 2000 on the second lap. The value swells from 0.5 to 0.74 at 2100. A punch range of 0 to 4000 makes no difference.
- Downward: hold on through the second lap, `move(0.5)` at 3000, which is a trim of 0, and stop at 3990. The curve dips to **−0.094** at 4000, though no trim was ever negative and the curve was never below 0.2.

### For the owner to decide
These do what README.md or NOTES.md says, but could hurt a user.

- **A second touch can still click, whatever the lead.** With a lead of 100, touch 0.7 at 1000, release at 2000, and touch 0.9 again. At 2499 that gets a full slope. At 2500 or 2501 it jumps from 0.2 to 0.9 in one tick, which is the open question in NOTES.md. At 2000 or 2001 it jumps from 0.7.
- **A stop on the tick of a loop writes no glide.** Touch 0.9 at 1000, `loop_to(0)` at 2000, and stop at once. The curve drops from 0.9 to 0.2 in one tick at 2000. A stop just before the loop would have glided.
- **A brief slip of the finger nearly doubles a looped trim.** Trim by +0.3 at 1000, release at 2000, touch again at 2010, and hold through two laps of 0 to 4000 without moving. The second lap leaves 0.794 from 1000 to 2000, and about 0.5 on both sides. The owner has settled this rule, and this is how large it gets.
- **A trim that's touched but never moved makes an edit.** It adds three points on the old line, so the host's history gets an undo step that changes no value.
- **A setting out of range panics in the host.** A lead of −1 stops the program where it builds `Settings`, and isn't a refusal. `Ticks.of` and `Tolerance.of` check first, which README.md didn't say.

### What else was tried, and held
- README.md's example, from a separate project that added the package.
- 30,000 random sessions, in all modes, with many ties, events on one tick, NaN moves, thinning, leads and punch ranges. Each gave the same values at tick 0 and at both ends of time. No value changed outside a range, or outside the played time after a jump, and each preview matched its stop.
- In those sessions, keeping a separate list of points in step as README.md describes, undoing out of order, and undoing everything.
- A knob that sends a touch and a release for each of 80,000 values. Time grew in proportion, to under 40 ms in each mode.
- 2,900 strokes over three million points. The slowest mode, touch, took 2.6 s in all.

### What's called proved
Each of these slips, made in a scratch copy, left all 244 claims proved. The committed code has none of them.

- `Recorder.move` ignores every move in trim mode.
- Only a pass's first touch gets a slope.
- A move on the tick of the touch drops the slope, as in the ticket's case 3.

## 2027-01-09, second review, at a0925b8
No new bug found. The trim bug above is still there, and reaches further than its heading says. The examples have the same defaults as above.

### More inputs for the trim bug
All are in trim mode. No trim is below 0 or above +0.3, so **the right answer stays from 0.2 to 0.5.** Each wrong value is both heard and written.

- **A touch during the overshoot makes it last.** Take the first review's input, but release at 1990 on the second lap. Touch again at 2010, hold still, and release at 3500. The value is **0.788** all the way from 2010 to 3500.
- **The punch-out does it, with no release.** Set a range of 1000 to 3000, `touch(0.5)` and `move(0.8)` at 0, advance to 2600 and `loop_to(0)`. Then `move(0.5)`, which is a trim of 0, and hold on to 3500. The value drops from 0.2 to **−0.04** at 2600. NOTES.md says that the earlier lap's step is still heard there, but this goes below any value that the curve ever had.
- **A pause does it, with no loop or seek.** `touch(0.5)` and `move(0.8)` at 1000. At 2000, `stop()` and `play()`, still holding. `move(0.5)` at 2100, and release at 2250. The value is 0.2 at the release and at the landing, but sinks to **0.125** at 2500.

### For the owner to decide
Nothing in README.md or NOTES.md rules these out, but they could hurt a user.

- **A pause during a glide in records a click.** With a range of 1000 to 3000 and a lead of 100, touch 0.9 at 0. At 1050, stop and play again, still holding. The curve jumps from 0.269 to 0.9 in one tick.
- **Holding the fader before pressing play still clicks, whatever the lead.** With a lead of 100, touch 0.9 while stopped, and play from 1000. The curve jumps from 0.2 to 0.9 at 1000, since a slope stays in its pass.
- **A knob that sends a touch and a release for each value isn't thinned in touch mode,** since each value is its own stroke. With a smoothing of 20 and a tolerance of 0.01, a slow sine of 80,000 values, 10 ticks apart, leaves 160,001 points. Latch mode leaves 455.

### What else was tried, and held
- **Old hosts get the old results.** 20,000 random sessions with a lead of 0 were run here and at 7705668, before the lead. Another 20,000 with no range were run here and at 5660bcb, before the punch range. Live values, previews, points and refusals were all the same.
- **Changing one argument.** In 10,000 sessions, negating every value, or scaling values and tolerance by 2^40 or 2^−40, changed the results in just that way. In 6,000 passes with smoothing and leads, adding a tolerance changed no live value, and moved the curve by no more than the tolerance.
- **Clicks.** 6,000 four-lap sessions of a slow hand, with a range and a lead, and a loop around the whole range. The only steep steps were at a touch or on the slope up to one.
- **A host in another project** can't build or change a `Curve`, an `Edit` or a `Recorder` behind the package's back. Nine ways were tried, and none compiles.
- **Time and memory.** Gestures of 800,000 moves took under 0.4 s, even as a square wave, and 5,000 laps with a held control took under 0.1 s. 1,000 passes over a million points were all undone and redone exactly, in 3 s and 94 MB. Many short strokes that each add points still cost the shift that README.md describes: a second lap of 320,000 trim taps took 18 s, against 1.1 s for 80,000.
