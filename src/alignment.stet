// Lines an answer up with the true sentence, word by word and in order.
part alignment_spec, alignment_proof

import ./editions { Edition }
import ./sentence { max_words, Word }
import ./slips { Slips }

// What became of one spoken word. A number is the position of a typed word, which for a split is
// the first of two. Only a key word is ever split or run together.
pub type Outcome = heard(Size) | run_together(Size) | split(Size) | mistaken_for(Size) | missed

// The alignment with the highest total wins. A sentence is short enough that each of these
// outweighs all the smaller scores together, so key words come first, then having few slips, then
// other words, and then likeness.
const key_word_score = 100_000_000
const slip_cost = 1_000_000
const other_word_score = 10_000
type Likeness = Int where 0 <= it < other_word_score

// Returns an outcome for each spoken word.
pub fn align(spoken: [Word], typed: [Text], edition: Edition) -> List<Outcome> {
  require spoken.size <= max_words
  claim result.size == spoken.size

  // No key word that could be credited is passed over.
  claim key_words_credited(spoken, result) == most_key_words(spoken, typed, edition)

  // Credit goes only to the word itself or to a listed spelling, with at most one slip.
  claim every at, outcome in result { is_deserved(spoken, typed, edition, at, outcome) }

  // Typed words earn their credit in order, so none earns it twice.
  claim every later in 0..result.size {
    every earlier in 0..later {
      if result[earlier].last_used() is some(first) and result[later].first_used() is some(second) {
        first < second
      }
    }
  }

  claim every word: Text { credits_for(word, result, typed) <= typed.count_of(word) }

  // It's the one that the scores call for, and so `no_outcome_changes` applies to it.
  claim result == outcomes_from(spoken, typed, edition, 0, 0)

  slipped = slips.find(spoken, typed, edition)
  best = best_totals(spoken, typed, edition, slipped)
  var outcomes = List<Outcome>(), next: Size = 0
  for at, word in spoken {
    invariant outcomes.size == at and next <= typed.size
    invariant outcomes + outcomes_from(spoken, typed, edition, at, next)
      == outcomes_from(spoken, typed, edition, 0, 0)
    invariant key_words_credited(spoken, outcomes) + most_from(spoken, typed, edition, at, next)
      == most_key_words(spoken, typed, edition)
    invariant every each: Text {
      credits_for(each, outcomes, typed) <= typed[..next].count_of(each)
    }

    invariant every outcome in outcomes {
      if outcome.last_used() is some(used) { used < next }
    }

    // Pass over the typed words that the best alignment has no use for.
    while next < typed.size and best[at][next] == best[at][next + 1] {
      invariant outcomes + outcomes_from(spoken, typed, edition, at, next)
        == outcomes_from(spoken, typed, edition, 0, 0)
      invariant key_words_credited(spoken, outcomes) + most_from(spoken, typed, edition, at, next)
        == most_key_words(spoken, typed, edition)

      next += 1
    }

    if next == typed.size or best[at][next] == best[at + 1][next] {
      outcomes.push(:missed)
      continue
    }

    is_run_together = slipped[next].run_together.has(at)
    by_one = pair_score(word, typed[next], is_run_together) + best[at + 1][next + 1]
    outcome: Outcome = if best[at][next] != by_one {
      :split(next)
    } else if word.accepts(typed[next]) {
      :heard(next)
    } else if word.is_key and is_run_together {
      :run_together(next)
    } else {
      :mistaken_for(next)
    }

    after = if outcome is :split(_) { next + 2 } else { next + 1 }
    prove best[at][next] == total_from(spoken, typed, edition, at, next)
      and best[at][next + 1] == total_from(spoken, typed, edition, at, next + 1)
      and best[at + 1][next] == total_from(spoken, typed, edition, at + 1, next)
      and best[at + 1][next + 1] == total_from(spoken, typed, edition, at + 1, next + 1)
    prove (word.is_key and is_run_together) == earns_by_run(spoken, typed, edition, at, next)
    prove outcome == paired_outcome(spoken, typed, edition, at, next)
    proof pairing_comes_first(spoken, typed, edition, at, next)
    prove every each: Text {
      credits_for(each, outcomes + [outcome], typed) <= typed[..after].count_of(each)
    } by {
      credits_grow(each, outcomes, outcome, typed, next)
    }

    outcomes.push(outcome)
    next = after
  }

  outcomes
}

// In the result, `[i][j]` is the highest total for the spoken words from i and the typed ones from
// j.
fn best_totals(
  spoken: [Word],
  typed: [Text],
  edition: Edition,
  slipped: [Slips],
) -> List<List<Int>> {
  require spoken.size <= max_words
  proved require slips.are_slips_of(slipped, spoken, typed, edition)
  claim result.size == spoken.size + 1
  claim every i, row in result { is_row(row, spoken, typed, edition, i) }

  var best = List.filled(spoken.size + 1, List<Int>())
  best[spoken.size] = List.filled(typed.size + 1, 0)
  for i in reverse 0..spoken.size {
    best[i] = best_row(spoken, typed, edition, slipped, i, best[i + 1])
  }

  best
}

// Works out row i of those totals from the one below it.
fn best_row(
  spoken: [Word],
  typed: [Text],
  edition: Edition,
  slipped: [Slips],
  i: Size,
  below: [Int],
) -> List<Int> {
  require i < spoken.size <= max_words
    and slipped.size == typed.size
    and below.size == typed.size + 1
  proved require slips.are_slips_of(slipped, spoken, typed, edition)
  proved require is_row(below, spoken, typed, edition, i + 1)
  claim is_row(result, spoken, typed, edition, i)

  word = spoken[i]
  var row = List.filled(typed.size + 1, 0)
  for j, guess in reverse typed {
    invariant every done in j..=typed.size {
      row[done] == total_from(spoken, typed, edition, i, done)
    }

    var paired = pair_score(word, guess, slipped[j].run_together.has(i)) + below[j + 1]
    if slipped[j].split.has(i) and word.is_key {
      paired = max(paired, key_word_score - slip_cost + below[j + 2])
    }

    row[j] = max(paired, max(below[j], row[j + 1]))
  }

  row
}

fn pair_score(word: Word, guess: Str, is_run_together: Bool) -> Int {
  claim result == score_for(word, guess, word.is_key and is_run_together)

  if word.accepts(guess) {
    return if word.is_key { key_word_score } else { other_word_score }
  }

  if word.is_key and is_run_together { return key_word_score - slip_cost }
  likeness(word, guess)
}

// A wrong word is paired with the one that it looks most like, and in a tie with a key word.
fn likeness(word: Word, guess: Str) -> Likeness {
  Likeness(2 * (1 + shared_ends(word.spelling, guess)) + Int(word.is_key))
}

// Counts the bytes that the two begin and end with in common.
fn shared_ends(a: Str, b: Str) -> Int {
  shorter = min(a.size, b.size)
  var front = 0, back = 0
  while front < shorter and a[front] == b[front] { front += 1 }
  while front + back < shorter and a[a.size - 1 - back] == b[b.size - 1 - back] { back += 1 }
  front + back
}
