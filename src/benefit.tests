fn of_tenths(tenths: [Int]) -> Benefit {
  var gains = Gains {}
  for gain in tenths { gains.add(Decibels.units(gain)) }
  estimate(gains)
}

fn shown(tenths: [Int]) -> Text {
  Benefit { mean, low, high } = of_tenths(tenths)
  "{mean} from {low} to {high}"
}

test "the interval is around the unrounded mean" {
  expect shown([34, 17, 17, 17]) == "2.1 from 0.8 to 3.5"
  expect shown([34, 17, 17]) == "2.3 from -0.2 to 4.7"
  expect shown([17, 17, 17]) == "1.7 from 1.7 to 1.7"
}

test "a tie goes away from zero, and nothing is shown as -0.0" {
  expect shown([17, 17, 0, 0]) == "0.9 from -0.7 to 2.4"
  expect shown([-17, -17, 0, 0]) == "-0.9 from -2.4 to 0.7"
  expect shown([-1, 0, 0, 0, 0, 0, 0, 0]) == "0.0 from 0.0 to 0.0"
}

test "the most listeners may have the largest gains" {
  expect shown(List.filled(25_000, 3_000)) == "300.0 from 300.0 to 300.0"
  expect shown(List.filled_by(25_000, at => if at % 2 == 0 { 3_000 } else { -3_000 }))
    == "0.0 from -3.7 to 3.7"
}

// Noise levels are up to 300 dB apart.
type Gain = Int where -3_000 <= it <= 3_000

test "it agrees with the textbook's formula in floats" (a: Gain, b: Gain, rest: List<Gain>) {
  tenths = [a, b].map(gain => Int(gain)) + rest.map(gain => Int(gain))
  count = F64(tenths.size)
  mean = F64(tenths.sum()) / count
  deviation = (tenths.sum(gain => (F64(gain) - mean).powi(2)) / (count - 1.0)).sqrt()
  margin = student.two_sided_95(tenths.size - 1) * deviation / count.sqrt()
  found = of_tenths(tenths)
  for (level, exact) in [
    (found.mean, mean),
    (found.low, mean - margin),
    (found.high, mean + margin),
  ] {
    expect (F64(level.units) - exact).abs() <= 0.500001
  }
}
