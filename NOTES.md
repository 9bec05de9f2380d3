# Notes

## Open questions
SPEC.md doesn't settle these. Each has the answer that the package gives today.

- **May a stop glide over time that wasn't played?** Yes. That's how a latched pass gets back to the old curve, and SPEC.md forbids such a line only for a loop or a seek. Those two cut the glide off instead. So a stop near the end of a loop glides on past that end, which the recorder doesn't know in advance.
- **Does a latch survive a jump?** It survives a loop, but not a seek, which would overwrite some other part of the timeline with no hand on the control.
- **Does a trim that's held through a loop add up on each lap?** No. It stays an offset from the curve as it was when the control was touched, so holding it still doesn't raise the value on every lap. But a new touch trims all that was written before it. If it also takes over an offset from a glide, the next lap adds that offset to the earlier stroke, once.
- **Should a trim stop at the ends of the control's range?** It doesn't, since SPEC.md gives values no range. The caller limits the value where it uses it.
- **Do "unchanged" and "within the tolerance" allow for rounding?** Yes, by about 1e-15 of the nearby points' size, in two places. Values between the points of a slope that a stroke has cut can move by that much, which no list of points can avoid. A trim can also miss the tolerance, or step at the touch, by that much. Making its samples exact would mean keeping nearly all of them when the tolerance is 0.

## Rules that must always hold
1. Recording changes nothing outside the span that I wrote and its glide.
2. Every value that I performed plays back within the tolerance that I chose.
3. A loop or a seek never writes to time that I didn't play.
4. Undoing a pass gives me back exactly the points that I had.
5. Given a glide, the value doesn't jump when I let go, and it's back on the old curve when the glide ends.
6. The preview is what I get if I stop now.

## Other rules
- While stopped, a held control is heard but not written, and letting it go doesn't latch. If it's still held at the next play, writing starts there.
- A pass that played no ticks writes nothing, not even a glide.
- With no glide, a touch that ends on the tick where it began writes nothing.
- Each pass records over what the last one wrote, and glides back to that.
- A glide that would run past the last possible tick lands on that tick.
- A touch cuts a glide short. In trim mode it takes over the offset that's left, so the value doesn't jump.
- A touch of a control that's held or latched is a move. A move with no touch is refused, and a release with no touch does nothing.
- Of several values at one tick, the last is the recorded sample.
- The live value follows each move at once. Smoothing shapes only what's recorded. The slope up to a move is written even if a seek, a loop or a release with no glide comes on the move's own tick.
- A trim thins only its own offsets, so the old curve keeps every corner. An offset beyond 1e290 is refused, since it could make a value infinite.
- Thinning works on 256 samples at a time, and may keep one spare point for each batch.
- Undo and redo are refused while the control is overriding, or once the current pass has started to write. An edit is also refused if the points that it replaces, or their nearest neighbors, have changed.
- A curve with no points has its fallback value, which is 0 unless the caller gives another.
