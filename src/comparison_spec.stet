// What an entry has to be. The definitions share no helper with the code that they judge.
part of comparison

// A level has no answer when no key words were counted at it.
spec fn is_complete(listener: Listener, setting: Size) -> Bool {
  listener.settings.get(setting) is some(own) and every point in own.levels { point.total > 0 }
}

spec fn threshold_of(listener: Listener, setting: Size) -> Decibels? {
  listener.settings.get(setting)?.threshold_db
}

spec fn is_incomplete(listener: Listener, a: Size, b: Size) -> Bool {
  not listener.is_excluded and not (is_complete(listener, a) and is_complete(listener, b))
}

spec fn is_out_of_range(listener: Listener, a: Size, b: Size) -> Bool {
  not listener.is_excluded
    and not is_incomplete(listener, a, b)
    and (threshold_of(listener, a) is none or threshold_of(listener, b) is none)
}

spec fn is_pair(listener: Listener, a: Size, b: Size) -> Bool {
  not (listener.is_excluded or is_incomplete(listener, a, b) or is_out_of_range(listener, a, b))
}

// It's in tenths. Anyone who isn't a pair adds nothing.
spec fn gain_of(listener: Listener, baseline: Size, setting: Size) -> Int {
  before = threshold_of(listener, baseline) else return 0
  after = threshold_of(listener, setting) else return 0
  if is_pair(listener, baseline, setting) { after.units - before.units } else { 0 }
}

spec fn squared_gain_of(listener: Listener, baseline: Size, setting: Size) -> Int {
  gain_of(listener, baseline, setting) * gain_of(listener, baseline, setting)
}

spec fn are_counts_of(
  listeners: [Listener],
  baseline: Size,
  setting: Size,
  counts: Counts,
) -> Bool {
  counts.excluded == listeners.count(each => each.is_excluded)
    and counts.incomplete == listeners.count(each => is_incomplete(each, baseline, setting))
    and counts.out_of_range == listeners.count(each => is_out_of_range(each, baseline, setting))
    and counts.gains.count == listeners.count(each => is_pair(each, baseline, setting))
    and counts.gains.total == listeners.sum(each => gain_of(each, baseline, setting))
    and counts.gains.squares == listeners.sum(each => squared_gain_of(each, baseline, setting))
    and counts.excluded + counts.incomplete + counts.out_of_range + counts.gains.count
      == listeners.size
}

pub spec fn is_entry_for(
  listeners: [Listener],
  baseline: Size,
  setting: Size,
  entry: Entry,
) -> Bool {
  entry.excluded == listeners.count(each => each.is_excluded)
    and entry.incomplete == listeners.count(each => is_incomplete(each, baseline, setting))
    and entry.out_of_range == listeners.count(each => is_out_of_range(each, baseline, setting))
    and entry.pairs == listeners.count(each => is_pair(each, baseline, setting))
    and has_right_verdict(entry)
    and if entry.benefit_db is some(mean) {
      benefit.is_nearest_tenth(
        mean,
        listeners.sum(each => gain_of(each, baseline, setting)),
        entry.pairs,
      )
    }
}

spec fn has_right_verdict(entry: Entry) -> Bool {
  is_mostly_lost = entry.out_of_range > entry.pairs
  match (entry.benefit_db, entry.low_db, entry.high_db) {
    (none, none, none) if is_mostly_lost => entry.verdict is :mostly_out_of_range
    (none, none, none) => entry.pairs < 3 and entry.verdict is :too_few_pairs
    (some(mean), some(low), some(high)) => {
      not is_mostly_lost
        and entry.pairs >= 3
        and low <= mean <= high
        and (entry.verdict is :better) == (low > 0)
        and (entry.verdict is :worse) == (high < 0)
        and (entry.verdict is :unclear) == (low <= 0 <= high)
    }
    else => false
  }
}

spec fn are_opposite(one: Decibels?, other: Decibels?) -> Bool {
  match (one, other) {
    (some(a), some(b)) => a.units == -b.units
    (none, none) => true
    else => false
  }
}

spec fn are_mirror_images(one: Entry, other: Entry) -> Bool {
  (one.excluded, one.incomplete, one.out_of_range, one.pairs)
      == (other.excluded, other.incomplete, other.out_of_range, other.pairs)
    and are_opposite(one.benefit_db, other.benefit_db)
    and are_opposite(one.low_db, other.high_db)
    and are_opposite(one.high_db, other.low_db)
    and match one.verdict {
      :better => other.verdict is :worse
      :worse => other.verdict is :better
      else => other.verdict == one.verdict
    }
}

pub proof fn swapping_gives_mirror_image(
  listeners: [Listener],
  a: Size,
  b: Size,
  a_name: Str,
  b_name: Str,
) {
  claim if compare(listeners, a, b, b_name) returns one
      and compare(listeners, b, a, a_name) returns other {
    are_mirror_images(one, other)
  }

  swapping_keeps_counts(listeners, a, b)
  if count(listeners, a, b) returns forward
      and count(listeners, b, a) returns back
      and forward.gains.count >= 2 {
    benefit.losses_mirror_gains(forward.gains, back.gains)
  }
}

proof fn swapping_keeps_counts(listeners: [Listener], a: Size, b: Size) {
  claim listeners.count(each => is_incomplete(each, a, b))
    == listeners.count(each => is_incomplete(each, b, a))
  claim listeners.count(each => is_out_of_range(each, a, b))
    == listeners.count(each => is_out_of_range(each, b, a))
  claim listeners.count(each => is_pair(each, a, b)) == listeners.count(each => is_pair(each, b, a))
  claim listeners.sum(each => gain_of(each, a, b)) == -listeners.sum(each => gain_of(each, b, a))
  claim listeners.sum(each => squared_gain_of(each, a, b))
    == listeners.sum(each => squared_gain_of(each, b, a))
}

spec fn have_same_figures(one: Entry, other: Entry) -> Bool {
  (one.benefit_db, one.low_db, one.high_db) == (other.benefit_db, other.low_db, other.high_db)
}

// Anyone else can only keep the figures from being shown.
pub proof fn only_pairs_affect_benefit(
  listeners: [Listener],
  pairs: [Listener],
  a: Size,
  b: Size,
  name: Str,
) {
  require pairs == listeners.filter(each => is_pair(each, a, b))
  claim if compare(listeners, a, b, name) returns of_all
      and compare(pairs, a, b, name) returns of_pairs {
    of_all.verdict is :mostly_out_of_range or have_same_figures(of_all, of_pairs)
  }

  others_add_nothing(listeners, a, b)
}

proof fn others_add_nothing(listeners: [Listener], a: Size, b: Size) {
  spec pairs = listeners.filter(each => is_pair(each, a, b))
  claim pairs.count(each => is_out_of_range(each, a, b)) == 0
  claim pairs.count(each => is_pair(each, a, b)) == listeners.count(each => is_pair(each, a, b))
  claim pairs.sum(each => gain_of(each, a, b)) == listeners.sum(each => gain_of(each, a, b))
  claim pairs.sum(each => squared_gain_of(each, a, b))
    == listeners.sum(each => squared_gain_of(each, a, b))
}
