// What the table of totals holds, and which alignment is read from it.
part of alignment

// The highest total for the spoken words from i and the typed ones from j.
spec fn total_from(spoken: [Word], typed: [Text], edition: Edition, i: Int, j: Int) -> Int {
  decreases spoken.size - i + typed.size - j

  // The smaller scores never add up to a key word's, so a total shows how many key words it
  // credits.
  claim (if edition.forgives_spaces() { -slip_cost * max(spoken.size - i, 0) } else { 0 })
    <= result - most_from(spoken, typed, edition, i, j) * key_word_score
    <= other_word_score * max(spoken.size - i, 0)

  if not (0 <= i < spoken.size and 0 <= j < typed.size) { return 0 }
  by_one = score_for(spoken[i], typed[j], earns_by_run(spoken, typed, edition, i, j))
    + total_from(spoken, typed, edition, i + 1, j + 1)
  paired = if earns_by_split(spoken, typed, edition, i, j) {
    max(by_one, key_word_score - slip_cost + total_from(spoken, typed, edition, i + 1, j + 2))
  } else {
    by_one
  }

  max(
    paired,
    max(total_from(spoken, typed, edition, i + 1, j), total_from(spoken, typed, edition, i, j + 1)),
  )
}

spec fn score_for(word: Word, guess: Str, earns_with_slip: Bool) -> Int {
  if earns_credit(word, guess) { return key_word_score }
  if guess == word.spelling or word.variants.has(guess) { return other_word_score }
  if earns_with_slip { key_word_score - slip_cost } else { likeness_of(word, guess) }
}

spec fn likeness_of(word: Word, guess: Str) -> Int {
  opaque

  claim 0 <= result < other_word_score

  if likeness(word, guess) returns score { return score }
  0
}

spec fn is_row(row: [Int], spoken: [Word], typed: [Text], edition: Edition, i: Int) -> Bool {
  row.size == typed.size + 1
    and every j, total in row { total == total_from(spoken, typed, edition, i, j) }
}

// The outcomes of the spoken words from i, given the typed ones from j.
pub spec fn outcomes_from(
  spoken: [Word],
  typed: [Text],
  edition: Edition,
  i: Int,
  j: Int,
) -> [Outcome] {
  decreases spoken.size - i + typed.size - j

  if not (0 <= i < spoken.size and 0 <= j <= typed.size) { return [] }
  used = Size.of(j) else return []
  total = total_from(spoken, typed, edition, i, j)
  if j < typed.size and total == total_from(spoken, typed, edition, i, j + 1) {
    return outcomes_from(spoken, typed, edition, i, j + 1)
  }

  if j == typed.size or total == total_from(spoken, typed, edition, i + 1, j) {
    return [Outcome.missed] + outcomes_from(spoken, typed, edition, i + 1, j)
  }

  outcome = paired_outcome(spoken, typed, edition, i, used)
  after = if outcome is :split(_) { j + 2 } else { j + 1 }
  [outcome] + outcomes_from(spoken, typed, edition, i + 1, after)
}

// The outcome of the spoken word at i, if the highest total pairs it with the typed word at j.
spec fn paired_outcome(
  spoken: [Word],
  typed: [Text],
  edition: Edition,
  i: Int,
  j: Size,
) -> Outcome {
  require 0 <= i < spoken.size and j < typed.size

  is_run_together = earns_by_run(spoken, typed, edition, i, j)
  by_one = score_for(spoken[i], typed[j], is_run_together)
    + total_from(spoken, typed, edition, i + 1, j + 1)
  if total_from(spoken, typed, edition, i, j) != by_one { return :split(j) }
  if typed[j] == spoken[i].spelling or spoken[i].variants.has(typed[j]) { return :heard(j) }
  if is_run_together { :run_together(j) } else { :mistaken_for(j) }
}

// If a total beats leaving out either word, then pairing them is deserved, and loses no key word.
proof fn pairing_comes_first(spoken: [Word], typed: [Text], edition: Edition, i: Int, j: Size) {
  require 0 <= i < spoken.size <= max_words and j < typed.size
  require total_from(spoken, typed, edition, i, j) != total_from(spoken, typed, edition, i, j + 1)
  require total_from(spoken, typed, edition, i, j) != total_from(spoken, typed, edition, i + 1, j)

  spec outcome = paired_outcome(spoken, typed, edition, i, j)
  spec after = if outcome is :split(_) { j + 2 } else { j + 1 }
  claim after <= typed.size and is_deserved(spoken, typed, edition, i, outcome)
  claim most_from(spoken, typed, edition, i, j)
    == Int(outcome.first_used() is not none and spoken[i].is_key)
      + most_from(spoken, typed, edition, i + 1, after)
  claim outcomes_from(spoken, typed, edition, i, j)
    == [outcome] + outcomes_from(spoken, typed, edition, i + 1, after)
}

// Forgiving spaces leaves a total as it was, or else raises it to one that has paid for a slip.
proof fn totals_compare(
  spoken: [Word],
  typed: [Text],
  before: Edition,
  now: Edition,
  i: Int,
  j: Int,
) {
  require not before.forgives_spaces()
  decreases spoken.size - i + typed.size - j

  spec total = total_from(spoken, typed, now, i, j)
  spec most = most_from(spoken, typed, now, i, j)
  claim most >= most_from(spoken, typed, before, i, j)
  claim total >= total_from(spoken, typed, before, i, j)
  claim total == total_from(spoken, typed, before, i, j)
    or total <= most * key_word_score - slip_cost + other_word_score * max(spoken.size - i, 0)

  if 0 <= i < spoken.size and 0 <= j < typed.size {
    totals_compare(spoken, typed, before, now, i, j + 1)
    totals_compare(spoken, typed, before, now, i + 1, j)
    totals_compare(spoken, typed, before, now, i + 1, j + 1)
  }
}

proof fn outcomes_agree(
  spoken: [Word],
  typed: [Text],
  before: Edition,
  now: Edition,
  i: Int,
  j: Int,
) {
  require not before.forgives_spaces() and spoken.size <= max_words
  decreases spoken.size - i + typed.size - j
  claim if total_from(spoken, typed, now, i, j) == total_from(spoken, typed, before, i, j) {
    outcomes_from(spoken, typed, now, i, j) == outcomes_from(spoken, typed, before, i, j)
  }

  if 0 <= i < spoken.size and 0 <= j <= typed.size {
    totals_compare(spoken, typed, before, now, i + 1, j)
    outcomes_agree(spoken, typed, before, now, i + 1, j)
    if j < typed.size {
      totals_compare(spoken, typed, before, now, i, j + 1)
      totals_compare(spoken, typed, before, now, i + 1, j + 1)
      outcomes_agree(spoken, typed, before, now, i, j + 1)
      outcomes_agree(spoken, typed, before, now, i + 1, j + 1)
    }
  }
}

proof fn credits_grow(word: Text, outcomes: [Outcome], outcome: Outcome, typed: [Text], next: Int) {
  spec after = if outcome is :split(_) { next + 2 } else { next + 1 }

  require 0 <= next and after <= typed.size
  require if outcome.first_used() is some(used) { used == next }

  claim credits_for(word, outcomes + [outcome], typed) - credits_for(word, outcomes, typed)
    <= typed[..after].count_of(word) - typed[..next].count_of(word)
}
