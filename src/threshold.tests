// The levels are 50 dB, 60 dB and so on. Each score is the key words heard, and their total.
fn curve(scores: [(u32, u32)]) -> List<Point> {
  List.filled_by(scores.size, at => {
    Point { noise: Decibels.units(500 + 100 * at), heard: scores[at].0, total: scores[at].1 }
  })
}

fn of_percentages(heard: [u32]) -> Threshold { estimate(curve(heard.map(it => (it, u32(100))))) }

test "the threshold is on the line between the levels on either side of half" {
  expect of_percentages([100, 0]) == :estimated(55)
  expect of_percentages([95, 80, 40, 5]) == :estimated(67.5)
  expect of_percentages([60, 30]) == :estimated(53.3)
  expect of_percentages([70, 40]) == :estimated(56.7)
  expect estimate(curve([(3, 4), (0, 1_000)])) == :estimated(53.3)
}

test "a level without answers is passed over, and not taken for silence" {
  expect estimate(curve([(9, 10), (0, 0), (1, 10)])) == :estimated(60)
  expect estimate(curve([(9, 10), (0, 0)])) == :out_of_range(:never_below_half)
  expect estimate(curve([(0, 0), (0, 0)])) == :out_of_range(:no_answers)
}

test "exactly half is the threshold only on the way through" {
  expect of_percentages([99, 50, 45]) == :estimated(60)
  expect of_percentages([99, 50, 50, 45]) == :estimated(65)
  expect of_percentages([80, 50, 80, 20]) == :estimated(75)
  expect of_percentages([80, 50]) == :out_of_range(:never_below_half)
  expect of_percentages([50, 20]) == :out_of_range(:never_above_half)
}

test "results that never fall through half get no threshold" {
  expect of_percentages([90, 70, 51]) == :out_of_range(:never_below_half)
  expect of_percentages([49, 20, 0]) == :out_of_range(:never_above_half)
  expect of_percentages([20, 80]) == :out_of_range(:rises_with_noise)
}

test "with several falls, the quietest counts and the curve is irregular" {
  expect of_percentages([60, 40, 90, 10]) == :estimated(55)
  expect is_irregular(curve([(6, 10), (4, 10), (9, 10), (1, 10)]))
  expect not is_irregular(curve([(6, 10), (9, 10), (5, 10), (0, 0), (1, 10), (4, 10)]))
}

test "it agrees with the same line in floats, below 0 dB too" (
  start: NoiseLevel,
  end: NoiseLevel,
  a: u32,
  b: u32,
) {
  (above, below) = (51 + a % 50, b % 50)
  points = [
    Point { noise: start, heard: above, total: 100 },
    Point { noise: end, heard: below, total: 100 },
  ]
  :estimated(level) = estimate(points) else panic("these cross half")
  exact = F64(start.units) + F64(end.units - start.units) * F64(above - 50) / F64(above - below)
  expect (F64(level.units) - exact).abs() <= 0.500001
}
