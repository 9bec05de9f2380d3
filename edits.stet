// Reversible changes to a curve.

part of curve

// Replaces the points from start to end, both included. Before and after each list all of a curve's
// points in that range.
//
// The range takes in the nearest unchanged point on each side, or runs to the end of time if there
// is none. New points only fit the lines that they were cut into, so an edit is refused if those
// neighbors have moved.
pub type Edit {
  pub readonly start: Time,
  pub readonly end: Time,
  pub readonly before: List<Point>,
  pub readonly after: List<Point>,
}
  claim @start <= @end and in_order(@before) and in_order(@after)
  claim every point in @before { @start <= point.time <= @end }
  claim every point in @after { @start <= point.time <= @end }

// The curve doesn't have the points that the edit replaces.
pub data StaleEdit {}

pub StaleEdit is Shown {
  fn text(self) -> Text { "the curve has changed where the edit applies" }
}

// Returns the edit that turns one curve's points into another's, or none if they're the same.
internal fn Edit.between(before: Curve, after: Curve) -> Edit? {
  claim (result is none) == identical(before.points, after.points)
  claim if result is some(change) { change.turns(before.points, after.points) }

  head = matching_head(before.points, after.points)
  if head == before.points.size and head == after.points.size { return none }
  tail = matching_tail(before.points[head..], after.points[head..])

  from = max(head - 1, 0)
  left_out = max(tail - 1, 0)
  Edit {
    start: if head == 0 { first_time } else { before.points[head - 1].time },
    end: if tail == 0 { last_time } else { before.points[before.points.size - tail].time },
    before: before.points[from..before.points.size - left_out],
    after: after.points[from..after.points.size - left_out],
  }
}

// Returns the edit that undoes this one.
pub fn Edit.reversed(self) -> Edit { Edit { ..self, before: @after, after: @before } }

// Makes an edit, or changes nothing if it doesn't fit. To undo a pass, apply its edit reversed.
pub fn Curve.apply(edit self, change: Edit) fails StaleEdit {
  claim succeeds == change.fits(old @points)
  claim if succeeds { change.turns(old @points, @points) } else { identical(self, old self) }

  from = count_before(@points, change.start)
  to = count_before(@points, change.end + 1)
  size = change.before.size
  if to - from != size or matching_head(@points[from..to], change.before) != size {
    fail StaleEdit {}
  }

  @points.replace_range(from, to, change.after)
}

// Returns how many points the two lists share at their starts.
fn matching_head(a: [Point], b: [Point]) -> Size {
  claim result <= min(a.size, b.size) and identical(a[..result], b[..result])
  claim result == min(a.size, b.size) or not identical(a[result], b[result])

  var count = 0
  while count < min(a.size, b.size) and lines.is_same(a[count], b[count]) { count += 1 }

  count
}

// Returns how many points the two lists share at their ends.
fn matching_tail(a: [Point], b: [Point]) -> Size {
  claim result <= min(a.size, b.size) and identical(a[a.size - result..], b[b.size - result..])

  var count = 0
  while count < min(a.size, b.size)
      and lines.is_same(a[a.size - 1 - count], b[b.size - 1 - count]) {
    count += 1
  }

  count
}

// Whether the points in the edit's range are the ones that it replaces.
pub spec fn Edit.fits(self, points: [Point]) -> Bool {
  identical(
    points[rank(points, @start)..max(rank(points, @start), rank(points, @end + 1))],
    @before,
  )
}

// Whether the edit fits one list of points and makes the other, with all the rest left alone.
pub spec fn Edit.turns(self, from: [Point], to: [Point]) -> Bool {
  @fits(from) and identical(to, from[..rank(from, @start)] + @after + from[rank(from, @end + 1)..])
}
