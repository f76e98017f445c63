// What a setting's verdict has to be. This goes by noise levels, and not by places in a list, and
// it shares no helper with the code that it judges.
part of threshold

pub spec fn get_louder(points: [Point]) -> Bool {
  every later in 0..points.size {
    every earlier in 0..later { points[earlier].noise < points[later].noise }
  }
}

spec fn lead_over_half(point: Point) -> Int { 2 * point.heard - point.total }

spec fn is_fall(quiet: Point, loud: Point) -> Bool {
  quiet.noise < loud.noise and lead_over_half(quiet) > 0 and lead_over_half(loud) < 0
}

// Whether more than half was heard at one level, and less at a louder one.
pub spec fn cross_half(points: [Point]) -> Bool {
  any quiet in points {
    any loud in points { is_fall(quiet, loud) }
  }
}

// The threshold is between the two levels of the quietest fall, and at the right place between
// them.
pub spec fn is_threshold_of(points: [Point], level: Decibels) -> Bool {
  any quiet in points {
    any loud in points {
      is_quietest_fall(points, quiet, loud)
        and quiet.noise <= level <= loud.noise
        and if any point in points { is_answered_between(point, quiet, loud) } {
          is_midway_along_half(points, quiet, loud, level)
        } else {
          is_where_line_crosses(quiet, loud, level)
        }
    }
  }
}

// No fall ends at a quieter level, and any level between these two is at exactly half or
// unanswered.
spec fn is_quietest_fall(points: [Point], quiet: Point, loud: Point) -> Bool {
  is_fall(quiet, loud)
    and (every point in points {
      if quiet.noise < point.noise < loud.noise { lead_over_half(point) == 0 }
    })
    and every start in points {
      every end in points {
        if is_fall(start, end) { end.noise >= loud.noise }
      }
    }
}

spec fn is_answered_between(point: Point, quiet: Point, loud: Point) -> Bool {
  point.total > 0 and quiet.noise < point.noise < loud.noise
}

spec fn is_midway_along_half(points: [Point], quiet: Point, loud: Point, level: Decibels) -> Bool {
  any first in points {
    any last in points {
      is_answered_between(first, quiet, loud)
        and is_answered_between(last, quiet, loud)
        and 0 <= 2 * level.units - (first.noise.units + last.noise.units) <= 1
        and every point in points {
          if is_answered_between(point, quiet, loud) { first.noise <= point.noise <= last.noise }
        }
    }
  }
}

// The line is still at or above half 0.05 dB before this level, and is below it 0.05 dB after.
spec fn is_where_line_crosses(quiet: Point, loud: Point, level: Decibels) -> Bool {
  line_over_half(quiet, loud, 2 * level.units - 1) >= 0
    and line_over_half(quiet, loud, 2 * level.units + 1) < 0
}

// A positive multiple of how far the straight line between the two shares is above half, at a level
// that's given in twentieths of a decibel.
spec fn line_over_half(quiet: Point, loud: Point, twentieths: Int) -> Int {
  (2 * loud.noise.units - twentieths) * (lead_over_half(quiet) * loud.total)
    + (twentieths - 2 * quiet.noise.units) * (lead_over_half(loud) * quiet.total)
}

pub spec fn is_reason_for(points: [Point], reason: OutOfRange) -> Bool {
  is_answered = any point in points { point.total > 0 }
  is_ever_above = any point in points { lead_over_half(point) > 0 }
  is_ever_below = any point in points { lead_over_half(point) < 0 }
  match reason {
    :no_answers => not is_answered
    :never_below_half => is_answered and not is_ever_below
    :never_above_half => is_ever_below and not is_ever_above
    :rises_with_noise => is_ever_below and is_ever_above
  }
}

// Whether less than half was heard at one level, and more at a louder one.
pub spec fn rise_through_half(points: [Point]) -> Bool {
  any quiet in points {
    any loud in points {
      quiet.noise < loud.noise and lead_over_half(quiet) < 0 and lead_over_half(loud) > 0
    }
  }
}
