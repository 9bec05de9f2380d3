import ./helpers { Notch, Tick, any_curve, curve_of, points_of }

fn edit_between(before: Curve, after: Curve) -> Edit {
  Edit.between(before, after) else panic("the curves should differ")
}

test "an edit holds what changed, and one neighbor on each side" {
  change = edit_between(
    curve_of([(0, 0.0), (10, 1.0), (20, 2.0), (30, 3.0), (40, 4.0)]),
    curve_of([(0, 0.0), (10, 1.0), (25, 9.0), (30, 3.0), (40, 4.0)]),
  )

  expect change.start == 10 and change.end == 30
  expect change.before == points_of([(10, 1.0), (20, 2.0), (30, 3.0)])
  expect change.after == points_of([(10, 1.0), (25, 9.0), (30, 3.0)])
}

test "an edit goes there and back" (a: List<(Tick, Notch)>, b: List<(Tick, Notch)>) {
  before = any_curve(a)
  after = any_curve(b)
  expect (Edit.between(before, after) is none) == (before == after)
  change = Edit.between(before, after) else return

  var curve = copy before
  curve.apply(change)
  expect curve == after
  expect curve.apply(change) fails StaleEdit {}
  curve.apply(change.reversed())
  expect curve == before
}

test "undoing restores even the sign of a zero" {
  var curve = curve_of([(0, 0.0)])
  curve.apply(edit_between(curve_of([(0, -0.0)]), curve).reversed())
  expect curve.points[0].value.bits() == (-0.0).bits()
}

test "an edit is refused where the line that it was cut into has moved" {
  change = edit_between(curve_of([(0, 0.0), (9, 0.0)]), curve_of([(0, 0.0), (5, 1.0), (9, 0.0)]))
  var moved = curve_of([(0, 0.0), (9, 7.0)])
  expect moved.apply(change) fails StaleEdit {}
  expect moved == curve_of([(0, 0.0), (9, 7.0)])
}

test "an edit still fits after a change somewhere else" {
  change = edit_between(curve_of([(0, 0.0), (9, 0.0)]), curve_of([(0, 0.0), (5, 1.0), (9, 0.0)]))
  var curve = curve_of([(-5, 3.0), (0, 0.0), (9, 0.0), (20, 4.0)])
  curve.apply(change)
  expect curve == curve_of([(-5, 3.0), (0, 0.0), (5, 1.0), (9, 0.0), (20, 4.0)])
}
