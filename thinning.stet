// Drops the samples that a curve can do without.

import ./points { Point, has_point, height, in_order, on_line, rank, value_at }

// How far the curve may be from a recorded sample, in the value's own units.
pub type Tolerance = F64 where it >= 0.0

// Returns some of the samples, whose lines pass within the tolerance of all the others.
//
// This is Douglas and Peucker's method, which splits a line at its worst sample, and so keeps peaks
// and corners where they were. It can take time quadratic in the number of samples.
pub fn thin(samples: [Point], tolerance: Tolerance) -> List<Point> {
  proved require in_order(samples)
  claim terminates
  claim in_order(result) and every point in result { has_point(samples, point) }
  claim identical(result.first(), samples.first()) and identical(result.last(), samples.last())
  claim every sample in samples { is_close(value_at(result, sample.time), sample, tolerance) }

  if samples.is_empty() { return [] }
  var kept: List<Point> = [samples[0]], start = 0

  // The samples that are still to be reached, with the nearest last.
  var ends: List<Int> = [samples.size - 1]
  while start < samples.size - 1 {
    invariant if start < samples.size - 1 { ends.size > 0 and ends[0] == samples.size - 1 }

    invariant every j in 0..ends.size {
      every i in 0..j { ends[i] > ends[j] }
    }

    invariant kept.size > 0
      and identical(kept[0], samples[0])
      and identical(kept[kept.size - 1], samples[start])
    invariant in_order(kept) and every point in kept { has_point(samples, point) }
    invariant every i in 0..start + 1 {
      is_close(height(kept, samples[i].time), samples[i], tolerance)
    }

    decreases (samples.size - start, if ends.size > 0 { ends[ends.size - 1] } else { 0 })

    end = ends[ends.size - 1]
    if worst_misfit(samples, start, end, tolerance) is some(index) {
      ends.push(index)
    } else {
      kept.push(samples[end])
      start = end
      ends.pop()
    }
  }

  kept
}

// Finds the sample between two others that's furthest from their line, unless all are close enough.
fn worst_misfit(samples: [Point], start: Int, end: Int, tolerance: Tolerance) -> Int? {
  proved require 0 <= start < end < samples.size
  claim if result is some(index) { start < index < end }
  claim if result is none {
    every i in start + 1..end {
      is_close(on_line(samples[start], samples[end], samples[i].time), samples[i], tolerance)
    }
  }

  var worst: Int? = none, worst_error: F64 = tolerance
  for index in start + 1..end {
    invariant if worst is none {
      identical(worst_error, tolerance) and every i in start + 1..index {
        is_close(on_line(samples[start], samples[end], samples[i].time), samples[i], tolerance)
      }
    }

    sample = samples[index]
    error = (on_line(samples[start], samples[end], sample.time) - sample.value).abs()
    if not (error <= worst_error) {  // Written this way, a NaN can't pass as close enough.
      worst = index
      worst_error = error
    }
  }

  worst
}

pub spec fn is_close(value: F64, sample: Point, tolerance: F64) -> Bool {
  identical(value, sample.value) or (value - sample.value).abs() <= tolerance
}

// A point that was performed, and how close to it the curve has to stay. Only claims use this.
pub data Sample { point: Point, tolerance: F64 }

// Whether the lines pass within the tolerance of a sample, between points that are earlier than a
// time. Whatever is written from that time on can't change this.
pub spec fn plays_back(points: [Point], sample: Sample, until: Int) -> Bool {
  index = rank(points, sample.point.time)
  index < points.size
    and points[0].time <= sample.point.time
    and points[index].time < until
    and is_close(height(points, sample.point.time), sample.point, sample.tolerance)
}
