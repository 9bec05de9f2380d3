import system

test "each mode leaves its own mark on a level curve" {
  level = Curve.new([], fallback: 0.1)
  for (mode, held, later) in [(Mode.touch, 0.7, 0.1), (:latch, 0.7, 0.7), (:trim, 0.5, 0.1)] {
    recorded = with Console = system.FakeStdout.new() { perform(level, mode) }
    expect recorded.value_at(2500).is_near(held, 0.005)
    expect recorded.value_at(4500).is_near(later, 0.005)
    expect recorded.value_at(500) == 0.1 and recorded.value_at(6000) == 0.1
  }
}
