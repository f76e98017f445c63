// Estimates the noise level at which half of the key words are heard.
part threshold_spec

import json { Json }
import ./design { Decibels, NoiseLevel }

// The key words of one setting's answers at one noise level.
pub data Point { noise: NoiseLevel, heard: u32, total: u32 }

pub Point is Json {
  noise as "noise_db"
  heard as "key_words_heard"
  total as "key_words"
}

// A level with no answers is neither above half nor below it.
fn Point.is_above_half(self) -> Bool { 2 * Int(@heard) > @total }

fn Point.is_below_half(self) -> Bool { 2 * Int(@heard) < @total }

pub type OutOfRange = no_answers | never_below_half | never_above_half | rises_with_noise
pub type Threshold = estimated(Decibels) | out_of_range(OutOfRange)

// Returns where the results first fall through half.
pub fn estimate(points: [Point]) -> Threshold {
  proved require get_louder(points)
  claim (result is :estimated(_)) == cross_half(points)
  claim if result is :estimated(level) { is_threshold_of(points, level) }
  claim if result is :out_of_range(reason) { is_reason_for(points, reason) }

  (above, below) = first_fall(points) else return :out_of_range(why_out_of_range(points))

  // Any level between those two that has answers is at exactly half.
  at_half = points[above + 1..below].filter(point => point.total > 0)
  if at_half.first() is some(first) and at_half.last() is some(last) {
    return :estimated(part_way(first.noise, last.noise, 1, 1))
  }

  :estimated(interpolate(points[above], points[below]))
}

// Whether the results are on the wrong side of half somewhere: below it at one level, and above it
// at a louder one.
pub fn is_irregular(points: [Point]) -> Bool {
  proved require get_louder(points)
  claim result == rise_through_half(points)

  below = points.find_where(point => point.is_below_half()) else return false
  points[below..].any(point => point.is_above_half())
}

// Returns the positions of the last point above half and the first below it, in the quietest fall.
fn first_fall(points: [Point]) -> (Size, Size)? {
  proved require get_louder(points)
  claim (result is none) == not cross_half(points)
  claim if result is some((quiet, loud)) {
    quiet < loud < points.size and is_quietest_fall(points, points[quiet], points[loud])
  }

  var above: Size? = none
  for at, point in points {
    invariant if above is none {
      every i in 0..at { not points[i].is_above_half() }
    }

    invariant if above is some(last) {
      last < at
        and points[last].is_above_half()
        and every i in last + 1..at { lead_over_half(points[i]) == 0 }
    }

    if point.is_above_half() { above = at }
    if point.is_below_half() and above is some(last) { return (last, at) }
  }

  none
}

fn why_out_of_range(points: [Point]) -> OutOfRange {
  if points.all(point => point.total == 0) { return :no_answers }
  if not points.any(point => point.is_below_half()) { return :never_below_half }
  if not points.any(point => point.is_above_half()) { return :never_above_half }
  :rises_with_noise
}

// Returns where a straight line between the two points' shares of key words passes a half.
fn interpolate(above: Point, below: Point) -> Decibels {
  require above.is_above_half() and below.is_below_half()
  proved require above.noise < below.noise
  claim above.noise <= result <= below.noise
  claim is_where_line_crosses(above, below, result)

  // These are each share's distance from a half, over a common denominator.
  surplus = (2 * i128(above.heard) - above.total) * below.total
  deficit = (below.total - 2 * i128(below.heard)) * above.total
  part_way(above.noise, below.noise, surplus, deficit)
}

// Divides the way from `start` to `end` in the ratio `before` to `after`. It rounds to the nearest
// tenth of a decibel, and a tie goes to the louder.
fn part_way(start: NoiseLevel, end: NoiseLevel, before: i128, after: i128) -> Decibels {
  require before > 0 and after > 0
  claim start <= result <= end or end <= result <= start
  claim -(before + after)
    < 2 * (result.units * (before + after) - (start.units * after + end.units * before))
    <= before + after

  weighted = start.units * after + end.units * before
  Decibels.units(Int((2 * weighted + before + after).floor_div(2 * (before + after))))
}
