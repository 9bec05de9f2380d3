// What the tests share.

import ./curve { Curve }
import ./points { Point }

pub fn points_of(pairs: [(Int, F64)]) -> List<Point> {
  pairs.map(((time, value)) => Point { time, value })
}

pub fn curve_of(pairs: [(Int, F64)]) -> Curve { Curve.new(points_of(pairs)) }

// Small times and values, so that generated points often meet.
pub type Tick = Int where 0 <= it < 40
pub type Notch = Int where -8 <= it <= 8

// Makes a curve from points in any order. Of those with the same time, the first is kept.
pub fn any_curve(pairs: [(Tick, Notch)]) -> Curve {
  var points = pairs.map(((time, notch)) => Point { time, value: F64(notch) / 4.0 })
  points.sort_by(point => point.time)
  points.dedup_by(point => point.time)
  Curve.new(points, fallback: 0.5)
}

// A line that climbs by 1 each tick, from 0 to 128.
pub fn diagonal() -> Curve { curve_of([(0, 0.0), (128, 128.0)]) }
