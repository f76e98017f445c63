import ./design { Design }
import ./scoring { Mark }
import ./tally { Tally }

// The key words heard, out of four, at 60, 70, 80 and 90 dB. None is no answer.
type Curve = [Int?; 4]

fn listener(off: Curve, on: Curve, is_excluded: Bool = false) -> Listener {
  var counts = Tally(Design(["off", "on"], [60, 70, 80, 90], 1))
  for setting, curve in [off, on] {
    for level, answer in curve {
      heard = answer else continue
      marks = List.filled_by(4, at => Mark { key_word: "cat", is_heard: at < heard, typed: none })
      counts.add("a", counts.design.condition_of(setting, level), marks)
    }
  }

  Listener { is_excluded, settings: counts.settings() }
}

const at_65: Curve = [4, 0, 0, 0]
const at_75: Curve = [4, 4, 0, 0]
const irregular_at_65: Curve = [4, 0, 4, 0]
const unfinished_at_65: Curve = [4, 0, 0, none]
const always_heard: Curve = [4, 4, 4, 4]

fn counts_for(one: Listener) -> List<Int> {
  entry = compare([one], 0, 1, "on")
  [entry.excluded, entry.incomplete, entry.out_of_range, entry.pairs]
}

test "a listener is counted under the first heading that fits" {
  expect counts_for(listener(unfinished_at_65, always_heard, is_excluded: true)) == [1, 0, 0, 0]
  expect counts_for(listener(unfinished_at_65, always_heard)) == [0, 1, 0, 0]
  expect counts_for(listener(at_75, unfinished_at_65)) == [0, 1, 0, 0]
  expect counts_for(listener(always_heard, at_75)) == [0, 0, 1, 0]
  expect counts_for(listener(irregular_at_65, at_75)) == [0, 0, 0, 1]
}

test "being mostly out of range comes before having too few pairs" {
  (paired, lost) = (listener(at_65, at_75), listener(at_65, always_heard))
  expect compare([paired, lost, lost], 0, 1, "on").verdict == :mostly_out_of_range
  expect compare([paired, lost], 0, 1, "on").verdict == :too_few_pairs
}

test "the verdict goes by the interval as it's shown" {
  // The interval is from 0.01 to 0.99 dB.
  listeners = List.filled(4, listener(at_65, at_75)) + List.filled(76, listener(at_65, at_65))
  (forward, back) = (compare(listeners, 0, 1, "on"), compare(listeners, 1, 0, "off"))
  expect (forward.low_db, forward.high_db, forward.verdict) == (0, 1, :unclear)
  expect (back.low_db, back.high_db, back.verdict) == (-1, 0, :unclear)
}
