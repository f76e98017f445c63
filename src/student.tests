// These were worked out another way, from the incomplete beta function. The largest study that has
// two settings has 25,000 listeners.
const known: List<(Int, F64)> = [
  (1, 12.70620474),
  (2, 4.30265273),
  (3, 3.18244631),
  (4, 2.77644511),
  (5, 2.57058184),
  (14, 2.14478669),
  (29, 2.04522964),
  (30, 2.04227246),
  (31, 2.03951345),
  (120, 1.97993041),
  (121, 1.97976376),
  (1_000, 1.96233908),
  (24_998, 1.96005889),
  (24_999, 1.96005888),
]

test "t has its known values" {
  for (degrees_of_freedom, t) in known {
    expect (two_sided_95(degrees_of_freedom) - t).abs() < 1e-8
  }
}

// Abramowitz and Stegun, 26.7.5, which corrects the normal distribution's value.
fn by_expansion(degrees_of_freedom: Int) -> F64 {
  (z, n) = (1.959963984540054, F64(degrees_of_freedom))
  first = (z.powi(3) + z) / 4.0
  second = (5.0 * z.powi(5) + 16.0 * z.powi(3) + 3.0 * z) / 96.0
  third = (3.0 * z.powi(7) + 19.0 * z.powi(5) + 17.0 * z.powi(3) - 15.0 * z) / 384.0
  z + first / n + second / n.powi(2) + third / n.powi(3)
}

type Many = Int where 40 <= it < 25_000

test "with many degrees of freedom, t agrees with its expansion" (degrees_of_freedom: Many) {
  expect (two_sided_95(degrees_of_freedom) - by_expansion(degrees_of_freedom)).abs() < 1e-6
}
