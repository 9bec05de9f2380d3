import ./helpers { Notch, Tick, any_curve, curve_of, points_of }

test "a curve runs straight between its points, and is level beyond them" {
  curve = curve_of([(10, 1.0), (14, 3.0), (15, -2.0)])
  expect [0, 10, 11, 13, 14, 15, 99].map(time => curve.value_at(time))
    == [1.0, 1.0, 1.5, 2.5, 3.0, -2.0, -2.0]
}

test "a curve with no points has its fallback value" {
  expect Curve.new([], fallback: 0.7).value_at(5) == 0.7
}

test "a level line is exactly level" (time: Time) {
  expect curve_of([(-1000, 0.1), (last_time, 0.1)]).value_at(time) == 0.1
}

test "the widest and steepest line doesn't overflow" {
  curve = curve_of([(first_time, -F64.max_value()), (last_time, F64.max_value())])
  expect curve.value_at(0) == 0.0
  expect curve.value_at(last_time - 1).is_finite()
}

test "points must be in order, with finite values" {
  expect Curve.new(points_of([(2, 0.0), (1, 0.0)])) fails :out_of_order(1)
  expect Curve.new(points_of([(1, 0.0), (2, 0.0), (2, 1.0)])) fails :out_of_order(2)
  expect Curve.new(points_of([(1, each(F64.nan(), F64.infinity()))])) fails :not_finite(0)
  expect Curve.new([], F64.nan()) fails :fallback_not_finite
}

test "a stroke is pinned to the old curve one tick away on each side" {
  var curve = curve_of([(0, 0.0), (5, 5.0), (16, 16.0), (32, 0.0)])
  curve.overwrite(points_of([(6, 1.0), (19, 2.0)]), base: curve)
  expect curve == curve_of([(0, 0.0), (5, 5.0), (6, 1.0), (19, 2.0), (20, 12.0), (32, 0.0)])
}

test "a stroke that starts and ends on the curve needs no other points" {
  var curve = curve_of([(0, 0.0), (16, 16.0)])
  curve.overwrite(points_of([(4, 4.0), (6, 0.0), (8, 8.0)]), base: curve)
  expect curve == curve_of([(0, 0.0), (4, 4.0), (6, 0.0), (8, 8.0), (16, 16.0)])
}

test "a slope replaces the points between its foot and the stroke, and needs no pin" {
  base = curve_of([(0, 0.0), (32, 0.0)])
  var curve = curve_of([(0, 0.0), (4, 4.0), (5, 9.0), (7, 9.0), (8, 0.0), (32, 0.0)])
  foot = Point { time: 2, value: 2.0 }
  curve.overwrite(points_of([(8, 1.0), (16, 0.0)]), base, foot)
  expect curve == curve_of([(0, 0.0), (2, 2.0), (8, 1.0), (16, 0.0), (32, 0.0)])
}

test "an empty stroke has no slope" {
  base = curve_of([(0, 0.0), (4, 4.0), (32, 0.0)])
  var curve = copy base
  curve.overwrite([], base, foot: Point { time: 2, value: 2.0 })
  expect curve == base
}

test "a stroke can reach both ends of time" {
  var curve = curve_of([(0, 0.0)])
  curve.overwrite(points_of([(first_time, 1.0), (last_time, 2.0)]), base: curve)
  expect curve == curve_of([(first_time, 1.0), (last_time, 2.0)])
}

test "a stroke changes only its own ticks" (a: List<(Tick, Notch)>, b: List<(Tick, Notch)>) {
  before = any_curve(a)
  stroke = any_curve(b)
  var after = copy before
  after.overwrite(stroke.points, base: before)

  for time in -3..43 {
    is_inside = stroke.points.any(point => point.time <= time)
      and stroke.points.any(point => point.time >= time)

    if is_inside {
      expect after.value_at(time) == stroke.value_at(time)
    } else {
      expect after.value_at(time).is_near(before.value_at(time), 1e-14)
    }
  }
}
