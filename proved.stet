// Laws about several calls. This file is only here for its proofs, and users can't import it.

import ./automation { Recorder }
import ./curve { Curve, Edit }

// The reverse of an edit always fits the curve that the edit made, and restores its points exactly.
pub fn undo(edit curve: Curve, change: Edit, before: Curve) {
  proved require change.turns(before.points, curve.points)
  claim succeeds and identical(curve.points, before.points)

  curve.apply(change.reversed())
}

// A recorder that undoes the pass it has just ended has the points that it had before. Only a
// control that's still held can make it refuse.
pub fn stop_and_undo(edit recorder: Recorder) {
  claim succeeds and identical(recorder.curve().points, (old recorder).curve().points)

  change = recorder.stop() else return
  recorder.release()
  recorder.undo(change)
}
