// Compares a setting with a baseline, by each listener's own thresholds under the two.
part comparison_spec

import json { Json }
import ./benefit { Benefit, Gains }
import ./design { Decibels }
import ./tally { SettingResult }

const min_pairs = 3

// `settings` is from their answers alone, in the study's order.
pub data Listener { is_excluded: Bool, settings: List<SettingResult> }

pub type Verdict = mostly_out_of_range | too_few_pairs | better | worse | unclear

pub data Entry {
  setting: Text,
  excluded: Int,
  incomplete: Int,
  out_of_range: Int,
  pairs: Int,
  benefit_db: Decibels? = none,
  low_db: Decibels? = none,
  high_db: Decibels? = none,
  verdict: Verdict,
}

pub Entry is Json { writes_null = true }

// `baseline` and `setting` are places in the study's list of settings, and `name` is the latter's.
pub fn compare(listeners: [Listener], baseline: Size, setting: Size, name: Str) -> Entry {
  claim result.setting == name and is_entry_for(listeners, baseline, setting, result)
  claim result.excluded + result.incomplete + result.out_of_range + result.pairs == listeners.size

  Counts { excluded, incomplete, out_of_range, gains } = count(listeners, baseline, setting)
  counted = Entry {
    setting: name,
    excluded,
    incomplete,
    out_of_range,
    pairs: gains.count,
    verdict: :too_few_pairs,
  }

  if out_of_range > gains.count { return Entry { ..counted, verdict: :mostly_out_of_range } }
  if gains.count < min_pairs { return counted }
  Benefit { mean, low, high } = benefit.estimate(gains)
  verdict: Verdict = if low > 0 { :better } else if high < 0 { :worse } else { :unclear }
  Entry { ..counted, benefit_db: mean, low_db: low, high_db: high, verdict }
}

data Counts {
  excluded: Int = 0,
  incomplete: Int = 0,
  out_of_range: Int = 0,
  gains: Gains = Gains {},
}

fn count(listeners: [Listener], baseline: Size, setting: Size) -> Counts {
  claim are_counts_of(listeners, baseline, setting, result)

  var counts = Counts {}
  for done, listener in listeners {
    invariant are_counts_of(listeners[..done], baseline, setting, counts)

    match standing(listener, baseline, setting) {
      :excluded => counts.excluded += 1
      :incomplete => counts.incomplete += 1
      :out_of_range => counts.out_of_range += 1
      :pair(gain) => counts.gains.add(gain)
    }
  }

  counts
}

type Standing = excluded | incomplete | out_of_range | pair(gain: Decibels)

fn standing(listener: Listener, baseline: Size, setting: Size) -> Standing {
  if listener.is_excluded { return :excluded }
  (before, after) = (listener.settings[baseline], listener.settings[setting])
  if misses_a_level(before) or misses_a_level(after) { return :incomplete }
  match (before.threshold_db, after.threshold_db) {
    (some(from), some(to)) => :pair(to - from)
    else => :out_of_range
  }
}

// Every sentence has a key word, so even an empty answer adds to its level's total.
fn misses_a_level(own: SettingResult) -> Bool { own.levels.any(point => point.total == 0) }
