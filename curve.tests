import ./helpers { curve_of, points_of }

test "a curve runs straight between its points, and is level beyond them" {
  curve = curve_of([(10, 1.0), (14, 3.0), (15, -2.0)])
  expect [0, 10, 11, 13, 14, 15, 99].map(time => curve.value_at(time))
    == [1.0, 1.0, 1.5, 2.5, 3.0, -2.0, -2.0]
}

test "a curve with no points has its fallback value" {
  expect Curve.new([], fallback: 0.7).value_at(5) == 0.7
}

test "a level line is exactly level" (time: Time) {
  expect curve_of([(-1000, 0.1), (last_time, 0.1)]).value_at(time) == 0.1
}

test "the widest and steepest line doesn't overflow" {
  curve = curve_of([(first_time, -F64.max_value()), (last_time, F64.max_value())])
  expect curve.value_at(0) == 0.0
  expect curve.value_at(last_time - 1).is_finite()
}

test "points must be in order, with finite values" {
  expect Curve.new(points_of([(2, 0.0), (1, 0.0)])) fails :out_of_order(1)
  expect Curve.new(points_of([(1, 0.0), (2, 0.0), (2, 1.0)])) fails :out_of_order(2)
  expect Curve.new(points_of([(1, each(F64.nan(), F64.infinity()))])) fails :not_finite(0)
  expect Curve.new([], F64.nan()) fails :fallback_not_finite
}
