// The mean of some listeners' gains, and its 95% interval. Only the interval's width is worked out
// in floats, so a tie in the mean is exact.
import ./design { Decibels }
import ./student

// How many gains there are, and the sums of them and of their squares, in tenths of a decibel.
pub data Gains { count: Int = 0, total: Int = 0, squares: Int = 0 }

pub fn Gains.add(edit self, gain: Decibels) {
  @count += 1
  @total += gain.units
  @squares += gain.units * gain.units
}

pub data Benefit { mean: Decibels, low: Decibels, high: Decibels }

const million = 1_000_000

pub fn estimate(gains: Gains) -> Benefit {
  require gains.count >= 2
  claim is_nearest_tenth(result.mean, gains.total, gains.count)
  claim result.low <= result.mean <= result.high

  margin = margin_of_total(gains.count, gains.count * gains.squares - gains.total * gains.total)
  Benefit {
    mean: nearest_tenth(gains.total, gains.count),
    low: nearest_tenth(gains.total * million - margin, gains.count * million),
    high: nearest_tenth(gains.total * million + margin, gains.count * million),
  }
}

// Returns `count` times t × s / √count, in millionths of a tenth of a decibel. `spread` is `count`
// times the sum of the gains' squared distances from their mean.
fn margin_of_total(count: Int, spread: Int) -> Int {
  claim result >= 0

  margin = student.two_sided_95(count - 1) * (F64(spread) / F64(count - 1)).sqrt()
  (margin * F64(million)).round().to_int(0, Int.max_value())
    else panic("a sum of squares isn't negative")
}

fn nearest_tenth(tenths: Int, divisor: Int) -> Decibels {
  require divisor >= 1
  claim is_nearest_tenth(result, tenths, divisor)

  Decibels.units(tenths).div(divisor, :half_up)
}

// It's within half a tenth of `tenths / divisor`, and a tie goes away from zero.
pub spec fn is_nearest_tenth(level: Decibels, tenths: Int, divisor: Int) -> Bool {
  twice_error = 2 * (level.units * divisor - tenths)
  if tenths >= 0 { -divisor < twice_error <= divisor } else { -divisor <= twice_error < divisor }
}

pub proof fn losses_mirror_gains(gains: Gains, losses: Gains) {
  require gains.count >= 2 and losses.count == gains.count
  require losses.total == -gains.total and losses.squares == gains.squares
  claim if estimate(gains) returns gained and estimate(losses) returns lost {
    lost.mean.units == -gained.mean.units
      and lost.low.units == -gained.high.units
      and lost.high.units == -gained.low.units
  }

  if estimate(gains) returns gained and estimate(losses) returns lost {
    margin = margin_of_total(gains.count, gains.count * gains.squares - gains.total * gains.total)
    rounding_is_symmetric(
      gained.high,
      lost.low,
      gains.total * million + margin,
      gains.count * million,
    )
    rounding_is_symmetric(
      gained.low,
      lost.high,
      gains.total * million - margin,
      gains.count * million,
    )
  }
}

proof fn rounding_is_symmetric(level: Decibels, opposite: Decibels, tenths: Int, divisor: Int) {
  require is_nearest_tenth(level, tenths, divisor) and is_nearest_tenth(opposite, -tenths, divisor)
  claim opposite.units == -level.units
}
