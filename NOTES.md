# Notes

## Open questions
There are none.

## Rules that must always hold
1. Recording changes nothing outside the span that I wrote and its glide. The slope up to a touch is part of that span.
2. Every value that I performed plays back within the tolerance that I chose. With a punch range, those are the values that were heard.
3. A loop or a seek never writes to time that I didn't play.
4. Undoing a pass gives me back exactly the points that I had.
5. Given a glide, the value doesn't jump when I let go, or where writing glides in at the start of a punch range or out at its punch-out. It's back on the old curve when the glide back ends. That holds for what I hear, and for the recording wherever no slope replaces it.
6. The preview is what I get if I stop now.
7. While a punch range is set, no pass changes the curve outside it, whatever I do.
8. The slope up to a touch is never longer than the lead, and doesn't change what I hear during the pass that records it.
9. A trim never adds to itself. From its first touch to its landing, its offset stays between the least and the greatest that I've given it, counting 0, up to rounding.

## Other rules
These are the ones that neither SPEC.md nor README.md gives.

### The control
- A touch of a control that's held or latched is a move. A move with no touch is refused, and a release with no touch does nothing.
- Of several values at one tick, the last is the one that's recorded.
- The live value follows each move at once, unless the control is waiting or gliding in. Smoothing shapes only what's recorded.
- A smoothed move's ramp is written even if a seek, a loop or a release with no glide comes on the move's own tick.
- While stopped, a held control isn't written, and letting it go doesn't latch. If it's still held at the next play, writing starts there, unless it has to wait.

### Passes and glides
- Each pass records over what the last one wrote, and glides back to that.
- A pass that played no ticks writes nothing, not even a glide. So a stop on the tick of a loop writes none.
- A stop's glide may run past the end of a loop. One that would run past the last possible tick lands on that tick, as any glide does.
- With no glide, a touch that ends on the tick where it began writes nothing.
- A touch cuts a glide short, unless it waits. Any touch on the very tick of a landing, even a resting trim's, ends the glide before it with one more point, which changes no value.

### Trims
- A trim doesn't stop at the ends of the control's range, so the caller limits the value where it uses it. Only an offset beyond 1e290 is refused, since it could make a value infinite.
- Whether a release, a stop or a punch-out begins it, a trim's glide plays a step that was there before the touch, but none that the trim left on an earlier lap.
- Any move away from the touched value ends a trim's rest, even if the control comes back before that's played, on one tick or while it waits. The stroke that it's in is then written from its beginning, and may make an edit that changes no value.
- A resting trim doesn't count as writing, so from its landing on it holds up no undo, redo or change of range.
- A trim that's touched while waiting measures its offset from that touch. It takes over no offset from a glide, and trims as much of that glide as gets written.

### The lead
- A slope runs to the last value on the tick of its touch, even if the control is let go and touched again there. It isn't thinned.
- A touch with a seek or a loop on its own tick writes nothing, and so has no slope.
- The last glide limits a slope even if it took no time, or was a resting trim's. The slope then reaches back no further than that release. A touch that overrode no tick sets no such limit.
- Whatever the lead, a jump is recorded for a touch on the tick of a release or the next, for a control that's held before play begins, and for a pause during a glide in, which resumes at the control's value.

### The punch range
- There's one range at most, and it doesn't limit undo or redo. With a glide of 0, both of its edges are steps.
- A pass that has written still accepts a range that takes in all of that, counting a slope from its first tick, and lets the range be cleared. Any other range has to wait for the pass to end.
- Writing that begins on the start glides in, however it begins there. A move on the way aims the line afresh from the value that it has reached, to arrive on the same tick. A move on that very tick is heard at once. Smoothing doesn't reach back into this glide.
- A release, an unlatch or a stop during the glide in glides back from the live value, even on the start itself. But a release in latch mode latches, and lets it finish.
- The punch-out comes before any event on its tick, and applies even to a control that's still gliding in.

### The curve and its edits
- A curve with no points has its fallback value, which is 0 unless the caller gives another.
- Thinning works on 256 samples at a time, and may keep one spare point for each batch. A trim thins only its own offsets, so the old curve keeps every corner.
- "Unchanged" and "within the tolerance" allow for rounding, by about 1e-15 of the nearby points' size, in two places. Values can move by that much between the points of a line that has been cut, which includes a glide in that's aimed afresh or cut short. A trim can also miss the tolerance, or step at the touch, by that much.
- An edit only fits a curve that still has the points that it replaces, and their nearest neighbors.
