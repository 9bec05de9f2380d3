import ./helpers { Notch, Tick, any_curve, points_of }

test "a triangle thins to its corners" {
  samples = List.filled_by(101, time => Point { time, value: F64(min(time * 9, 100 - time)) })
  expect thin(samples, 0.5) == points_of([(0, 0.0), (10, 90.0), (100, 0.0)])
}

test "a sample is dropped at the tolerance, and kept beyond it" {
  samples = points_of([(0, 0.0), (1, 0.25), (2, 0.0)])
  expect thin(samples, 0.25).size == 2
  expect thin(samples, 0.2499) == samples
}

test "the error is measured in value, so a steep line hides nothing" {
  samples = points_of([(0, 0.0), (1, 990.0), (2, 1000.0)])
  expect thin(samples, 2.0) == samples
}

test "a smooth wave loses most of its samples" {
  samples = List.filled_by(250, time => Point { time, value: (F64(time) / 40.0).sin() })

  // The best choice of points takes about 17 lines, and splitting in two can double that.
  expect thin(samples, 0.01).size <= 35
}

test "every sample stays within the tolerance" (pairs: List<(Tick, Notch)>, tolerance: Tolerance) {
  samples = any_curve(pairs).points
  kept = thin(samples, tolerance)
  expect kept.first() == samples.first() and kept.last() == samples.last()
  expect samples.all(sample => (value_at(kept, sample.time) - sample.value).abs() <= tolerance)
}
