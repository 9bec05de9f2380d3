# Notes

## Open questions
Each has the answer that the package gives today.

- **Has a trim's offset been anything but 0 if the control moved and came back before that was played,** on one tick or while it waited? Yes. Any move away from the touched value counts, so such a trim writes, and can still make an edit that changes no value.
- **Does a resting trim's glide count as the pass's last glide, though it writes nothing?** Yes. If the host then changes to touch or latch mode, a slope reaches back only as far as that trim's release, so that what was heard under the finger plays back (rule 2).

## Rules that must always hold
1. Recording changes nothing outside the span that I wrote and its glide. The slope up to a touch is part of that span.
2. Every value that I performed plays back within the tolerance that I chose. With a punch range, those are the values that were heard.
3. A loop or a seek never writes to time that I didn't play.
4. Undoing a pass gives me back exactly the points that I had.
5. Given a glide, the value doesn't jump when I let go, and it's back on the old curve when the glide ends. That holds for what I hear, and for the recording wherever no slope replaces it.
6. The preview is what I get if I stop now.
7. While a punch range is set, no pass changes the curve outside it, whatever I do.
8. Given a glide, the value doesn't jump where writing glides in at the start, or out at the punch-out.
9. With a lead of 0, every result is as it was before there was a lead, apart from a trim that glides over its own writing, is carried on, or rests.
10. The slope up to a touch is never longer than the lead, and doesn't change what I hear during the pass that records it.
11. A trim never adds to itself. From its first touch to its landing, its offset stays between the least and the greatest that I've given it, counting 0, up to rounding.

## Other rules
### Settled by the owner
- A stop may glide over time that wasn't played, even past the end of a loop. A loop or a seek cuts the glide off instead.
- A latch survives a loop, but not a seek. A punch range can end it sooner, as below.
- A trim that's held through a loop doesn't add up. It stays an offset from the curve as it was at the touch.
- A touch that cuts a trim's glide short carries that same trim on. It takes over the offset that's left, and stays an offset from the curve as it was at the first touch, on every lap. A touch that waits, or comes on or after the landing, is a new trim of all that was written before it.
- A trim's glide follows the shape of the curve as it was at the touch. Its offset from that curve runs straight, from the one that's heard when the glide begins to the one that lands on the curve as it is now. That goes for a release, a stop and a punch-out, so none of them plays a step that the trim left on an earlier lap.
- A trim whose offset has never been anything but 0 is *resting*. It writes nothing, however many laps it lasts, but still overrides until its glide lands.
- A trim doesn't stop at the ends of the control's range. The caller limits the value where it uses it.
- "Unchanged" and "within the tolerance" allow for rounding, by about 1e-15 of the nearby points' size, in two places. Values between the points of a slope that a stroke has cut can move by that much. A trim can also miss the tolerance, or step at the touch, by that much.
- The slope up to a touch may reach back over this pass's last glide, landed or not, as far as the tick where that glide began.
- The slope up to a move is written even if a seek, a loop or a release with no glide comes on the move's own tick.
- A new punch range that leaves out what the pass has written is refused until the pass ends. Clearing the range, or setting one that takes in all that the pass wrote, is accepted.
- Whatever the lead, a jump is recorded for a touch on the tick of a release or the next, for a control that's held before play begins, and for a pause during a glide in, which resumes at the control's value.
- A stop on the tick of a loop writes no glide, since its pass has played nothing.
- A touch and a release for each of a knob's values leaves a touch-mode recording unthinned.
- A setting that's out of range panics in the host, and isn't a refusal.

### The punch range
- There's one range at most, from its start up to but not including its end. It must be longer than the glide, and a range or a change of glide that would break that is refused.
- The punch-out is one glide before the end. During playback, the control takes effect from the start up to but not including the punch-out. At any other tick a held control waits: its touches and moves are remembered, but aren't heard or written, and don't cut a glide short. Letting it go never latches.
- Waiting isn't overriding, though a glide may still override while the control waits. Either one blocks undo, redo, and changes of the settings or the range.
- Writing that begins on the start glides in, however it begins there. The value runs straight from the curve's to the control's, and arrives one glide later. A move on the way aims the line afresh from the value that it has reached, to arrive on the same tick. A move on that very tick is heard at once. Smoothing doesn't reach back into this glide.
- A release, an unlatch or a stop during the glide in glides back from the live value, even on the start itself. But a release in latch mode latches, and lets it finish.
- In trim mode the offset glides in, from zero. It's measured from where the control was touched, even while waiting. A touch that waits takes over no offset from a glide, and trims as much of that glide as gets written.
- At the punch-out, before any event on that tick, a held or latched control glides back and lands on the end, even if it's still gliding in. A held control then waits, and a latch is over. A loop to a tick where the control can't take effect also ends a latch.
- A trim's glide out follows the curve's shape too, so a step that was there before the touch is still heard.
- A glide in that's aimed afresh or cut short is a cut slope, so its values between points can round as above.
- With a glide of 0, both edges are steps.
- The range doesn't limit undo or redo.

### The lead
- The lead is the longest slope that may lead up to a touch. It's 0 unless the host gives it, and is changed like any other setting.
- When a touch begins writing during playback, in touch or latch mode, the recorded curve runs straight to the last value on that tick. The slope begins at the value that was heard there, whether that was the curve's or a glide's. It replaces the points under it, and isn't thinned.
- The slope is as long as the lead, except that it begins no earlier than the start of the pass (rule 3), the start of the punch range (rule 7), or the tick where the pass's last glide began (rule 2). With a glide of 0, that's still the tick of the release.
- There's no slope for a trim, a touch that waits or glides in, a touch of a control that's held or latched, or a touch that writes nothing. That includes one with a seek or a loop on its own tick.
- If the control is touched, let go and touched again on one tick, the slope runs to the last value.
- A new punch range has to take in a slope from its first tick.

### The rest
- While stopped, a held control is heard anywhere but not written, and letting it go doesn't latch. If it's still held at the next play, writing starts there, unless it has to wait.
- A pass that played no ticks writes nothing, not even a glide.
- With no glide, a touch that ends on the tick where it began writes nothing.
- Each pass records over what the last one wrote, and glides back to that.
- A glide that would run past the last possible tick lands on that tick.
- A touch that doesn't wait cuts a glide short.
- A touch of a control that's held or latched is a move. A move with no touch is refused, and a release with no touch does nothing.
- Of several values at one tick, the last is the recorded sample.
- The live value follows each move at once, unless the control is waiting or gliding in. Smoothing shapes only what's recorded.
- A resting trim doesn't count as writing, so from its landing on it holds up no undo, redo or change of range. If it moves, the stroke that it's in is written from its beginning. Like any touch on the very tick of a landing, it ends the glide before it with one more point, which changes no value.
- A trim thins only its own offsets, so the old curve keeps every corner. An offset beyond 1e290 is refused, since it could make a value infinite.
- Thinning works on 256 samples at a time, and may keep one spare point for each batch.
- Undo and redo are refused while the control is overriding or waiting, or once the current pass has started to write. An edit is also refused if the points that it replaces, or their nearest neighbors, have changed.
- A curve with no points has its fallback value, which is 0 unless the caller gives another.
