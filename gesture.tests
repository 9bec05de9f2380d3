import random
import ./helpers { points_of }
import ./points { value_at }

fn gesture_of(pairs: [(Int, F64)], smoothing: Ticks, tolerance: Tolerance = 0.0) -> Gesture {
  samples = points_of(pairs)
  var gesture = Gesture.new(samples[0], smoothing, tolerance)
  for sample in samples[1..] { gesture.add(sample) }
  gesture
}

test "without smoothing, each move is a step" {
  expect gesture_of([(0, 1.0), (10, 2.0)], smoothing: each(0, 1)).through(20)
    == points_of([(0, 1.0), (9, 1.0), (10, 2.0), (20, 2.0)])
}

test "quick moves are joined, and a pause stays level" {
  expect gesture_of([(0, 1.0), (4, 2.0), (8, 3.0), (100, 0.0)], smoothing: 5).through(100)
    == points_of([(0, 1.0), (8, 3.0), (95, 3.0), (100, 0.0)])
}

test "the last move at a tick counts" {
  expect gesture_of([(0, 9.0), (0, 1.0), (4, 9.0), (4, 2.0)], smoothing: 5).through(4)
    == points_of([(0, 1.0), (4, 2.0)])
}

test "a gesture can be cut just before its last move, or before it starts" {
  expect gesture_of([(0, 0.0), (4, 4.0)], smoothing: 5).through(3)
    == points_of([(0, 0.0), (3, 3.0)])
  expect gesture_of([(0, 0.0)], smoothing: 5).through(-1).is_empty()
}

test "samples stay within the tolerance across batches" (seed: u8) {
  var rng = random.new(Int(seed)), samples = [(0, 0.0)].list()
  for _ in 0..3 * batch_size + Int(seed) {
    (time, value) = samples[samples.size - 1]
    samples.push((time + 1 + rng.below(5), value + (rng.float() - 0.5) / 10.0))
  }

  kept = gesture_of(samples, smoothing: 3, tolerance: 0.1).through(samples[samples.size - 1].0)
  expect kept.size < samples.size / 4
  expect samples.all(((time, value)) => value_at(kept, time).is_near(value, 0.1))
}

test "a long, steady gesture keeps few points in memory" {
  gesture = gesture_of(List.filled_by(10_000, time => (time, 0.5)), smoothing: 1)
  expect gesture.points.size < 2 * batch_size
}
