// Student's t distribution.
import math { pi }

// Returns the t that 95% of the distribution is within, on either side of 0.
pub fn two_sided_95(degrees_of_freedom: Int) -> F64 {
  require degrees_of_freedom >= 1

  // It falls from 12.71 toward 1.96. Forty halvings narrow that to about eleven decimals.
  var low = 1.9, high = 13.0
  for _ in 0..40 {
    middle = (low + high) / 2.0
    if share_within(middle, degrees_of_freedom) < 0.95 { low = middle } else { high = middle }
  }

  (low + high) / 2.0
}

// The share of the distribution that's between -t and t, by the exact series in Abramowitz and
// Stegun, 26.7.3 and 26.7.4. It has a term for every two degrees of freedom.
fn share_within(t: F64, degrees_of_freedom: Int) -> F64 {
  angle = (t / F64(degrees_of_freedom).sqrt()).atan()
  (cosine, is_odd) = (angle.cos(), degrees_of_freedom % 2 == 1)
  var series = 0.0, term = if is_odd { cosine } else { 1.0 }
  for power in degrees_of_freedom % 2..degrees_of_freedom by 2 {
    series += term
    term *= cosine * cosine * F64(power + 1) / F64(power + 2)
  }

  if is_odd { (angle + angle.sin() * series) * 2.0 / pi } else { angle.sin() * series }
}
