// Which curve a trim adds its offset to.

import ./curve { Curve }
import ./points { Time, count_before }
import ./track { Span, Track }

// The curve as it was at a trim's first touch. If the offset were added to what the last lap wrote,
// a hand that's held still through a loop would raise the value again on every lap.
//
// It begins as the curve that the last pass left, and the rest is filled in when the trim takes
// effect after a jump or a wait. If it shared the curve that this pass is writing to, a touch that
// carries the trim on would copy all of that.
pub type Reference { pub readonly curve: Frozen<Curve>, missing: Missing }

type Missing =
  | nothing

  // The strokes that the pass wrote before the touch. They're behind the playhead, so the trim
  // doesn't need them until its next lap.
  | strokes(Span)

  // The trim was touched while waiting, so its curve isn't known yet. The glide before it may still
  // be under way, and a jump may cut that off.
  | everything

// Returns the reference for a new trim that's touched at a time.
pub fn Reference.new(track: Track, touched_at: Time, is_waiting: Bool) -> Reference {
  missing: Missing = if is_waiting {
    :everything
  } else if track.written is some(written) {
    :strokes(with_landing(written, touched_at))
  } else {
    :nothing
  }

  Reference { curve: track.committed, missing }
}

// Fills in what's missing, from the curve with all that has been written.
pub fn Reference.complete(edit self, latest: Frozen<Curve>) {
  match @missing {
    :nothing => {}
    :strokes(span) => @curve = Frozen.of(with_strokes(@curve.value, latest.value, span))
    :everything => @curve = latest
  }

  @missing = :nothing
}

pub fn Reference.value_at(self, time: Time) -> F64 { @curve.value_at(time) }

// A glide's last point is on its landing, which is the first tick after the written span. A copy
// needs that point, or the glide would become a step. But if the trim is touched on that very tick,
// the point there will be the trim's own.
fn with_landing(written: Span, touched_at: Time) -> Span {
  if written.end < touched_at { Span { ..written, end: written.end + 1 } } else { written }
}

// Returns a curve with the strokes that a later version of it has in a span.
fn with_strokes(earlier: Curve, later: Curve, span: Span) -> Curve {
  start = count_before(later.points, span.start)
  end = max(start, count_before(later.points, span.end))
  var curve = copy earlier
  curve.overwrite(later.points[start..end], earlier)
  curve
}
