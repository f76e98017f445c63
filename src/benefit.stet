// The mean of some listeners' gains, and its 95% interval. Only the interval's width is worked out
// in floats, so a tie in the mean is exact.
import ./design { Decibels }
import ./student

// How many gains there are, and the sums of them and of their squares, in tenths of a decibel.
pub data Gains { count: Int = 0, total: Int = 0, squares: Int = 0 }

pub fn Gains.add(edit self, gain: Decibels) {
  @count += 1
  @total += gain.units
  @squares += gain.units * gain.units
}

pub data Benefit { mean: Decibels, low: Decibels, high: Decibels }

const million = 1_000_000

pub fn estimate(gains: Gains) -> Benefit {
  require gains.count >= 2

  margin = margin_of_total(gains.count, gains.count * gains.squares - gains.total * gains.total)
  Benefit {
    mean: nearest_tenth(gains.total, gains.count),
    low: nearest_tenth(gains.total * million - margin, gains.count * million),
    high: nearest_tenth(gains.total * million + margin, gains.count * million),
  }
}

// Returns `count` times t × s / √count, in millionths of a tenth of a decibel. `spread` is `count`
// times the sum of the gains' squared distances from their mean.
fn margin_of_total(count: Int, spread: Int) -> Int {
  margin = student.two_sided_95(count - 1) * (F64(spread) / F64(count - 1)).sqrt()
  (margin * F64(million)).round().to_int() else panic("a sum of squares isn't negative")
}

// A tie goes away from zero.
fn nearest_tenth(tenths: Int, divisor: Int) -> Decibels {
  Decibels.units(tenths).div(divisor, :half_up)
}
