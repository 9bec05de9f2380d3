// A curve that collects a pass's strokes, and turns them into one edit.

import ./curve { Curve, Edit, StaleEdit }
import ./points { Point, in_order }

// The curves are Frozen so that a trim can keep one without copying it.
pub type Track {
  // The curve as the last pass left it.
  pub readonly committed: Frozen<Curve>,

  // The same with this pass's finished strokes, if it has any.
  pub readonly draft: Frozen<Curve>?,
}

pub fn Track.new(take curve: Curve) -> Track { Track { committed: Frozen.of(curve), draft: none } }

pub fn Track.current(self) -> read Frozen<Curve> {
  if @draft is some(draft) { draft } else { @committed }
}

pub fn Track.write(edit self, stroke: [Point]) {
  proved require in_order(stroke)

  if stroke.is_empty() { return }
  var draft = @draft.take() else @committed
  draft.edit_value(curve => curve.overwrite(stroke))
  @draft = draft
}

// Ends the pass, and returns its edit if it changed the curve.
pub fn Track.commit(edit self) -> Edit? {
  draft = try @draft.take()
  before = replace(edit @committed, draft)
  Edit.between(before.value, @committed.value)
}

pub fn Track.apply(edit self, change: Edit) fails StaleEdit {
  require @draft is none

  @committed.edit_value(curve => curve.apply(change))
}
