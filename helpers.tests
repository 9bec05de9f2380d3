// What the tests share.

import ./curve { Curve }
import ./points { Point }

pub fn points_of(pairs: [(Int, F64)]) -> List<Point> {
  pairs.map(((time, value)) => Point { time, value })
}

pub fn curve_of(pairs: [(Int, F64)]) -> Curve { Curve.new(points_of(pairs)) }
