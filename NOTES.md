# Notes

## Open questions
SPEC.md doesn't settle these. Each has the answer that the package gives today.

- **May a stop glide over time that wasn't played?** Yes. That's how a latched pass gets back to the old curve, and SPEC.md forbids such a line only for a loop or a seek. Those two cut the glide off instead.
- **Does a latch survive a jump?** It survives a loop, but not a seek, which would overwrite some other part of the timeline with no hand on the control.
- **Does a trim that's held through a loop add up on each lap?** No. It stays an offset from the curve as it was when the control was touched, so a hand that isn't moving never makes the value climb.
- **Should a trim stop at the ends of the control's range?** It doesn't, since SPEC.md gives values no range. The caller limits the value where it uses it.

## Rules that must always hold
1. Recording changes nothing outside the span that I wrote and its glide.
2. Every value that I performed plays back within the tolerance that I chose.
3. A loop or a seek never writes to time that I didn't play.
4. Undoing a pass gives me back exactly the points that I had.
5. The value doesn't jump when I let go, and it's back on the old curve when the glide ends.
6. The preview is what I get if I stop now.
