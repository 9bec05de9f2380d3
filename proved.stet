// Laws about several calls. This file is only here for its proofs, and users can't import it.

import ./curve { Curve, Edit }

// The reverse of an edit always fits the curve that the edit made, and restores its points exactly.
pub fn undo(edit curve: Curve, change: Edit, before: Curve) {
  proved require change.turns(before.points, curve.points)
  claim succeeds and identical(curve.points, before.points)

  curve.apply(change.reversed())
}
