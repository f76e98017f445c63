// Lines an answer up with the true sentence, word by word and in order.
part alignment_spec

import ./editions { Edition }
import ./sentence { max_words, Word }
import ./slips { Slips }

// What became of one spoken word. A number is the position of a typed word, which for a split is
// the first of two. Only a key word is ever split or run together.
pub type Outcome = heard(Size) | run_together(Size) | split(Size) | mistaken_for(Size) | missed

// The alignment with the highest total wins. A sentence is short enough that each of these
// outweighs all the smaller scores together, so key words come first, then having few slips, then
// other words, and then likeness.
const key_word_score = 100_000_000
const slip_cost = 1_000_000
const other_word_score = 10_000
type Likeness = Int where 0 <= it < other_word_score

// Returns an outcome for each spoken word.
pub fn align(spoken: [Word], typed: [Text], edition: Edition) -> List<Outcome> {
  require spoken.size <= max_words
  claim result.size == spoken.size

  // No key word that could be credited is passed over.
  claim key_words_credited(spoken, result) == most_key_words(spoken, typed, edition)

  // Credit goes only to the word itself or to a listed spelling, with at most one slip.
  claim every at, outcome in result { is_deserved(spoken, typed, edition, at, outcome) }

  // Typed words earn their credit in order, so none earns it twice.
  claim every later in 0..result.size {
    every earlier in 0..later {
      if result[earlier].last_used() is some(first) and result[later].first_used() is some(second) {
        first < second
      }
    }
  }

  claim every word: Text { credits_for(word, result, typed) <= typed.count_of(word) }

  slipped = slips.find(spoken, typed, edition)
  best = best_totals(spoken, typed, slipped)
  var outcomes = List<Outcome>(), next: Size = 0
  for at, word in spoken {
    invariant outcomes.size == at and next <= typed.size
    invariant key_words_credited(spoken, outcomes) + most_from(spoken, typed, edition, at, next)
      == most_key_words(spoken, typed, edition)
    invariant every each: Text {
      credits_for(each, outcomes, typed) <= typed[..next].count_of(each)
    }

    invariant every outcome in outcomes {
      if outcome.last_used() is some(used) { used < next }
    }

    // Pass over the typed words that the best alignment has no use for.
    while next < typed.size and best[at][next] == best[at][next + 1] {
      invariant key_words_credited(spoken, outcomes) + most_from(spoken, typed, edition, at, next)
        == most_key_words(spoken, typed, edition)

      next += 1
    }

    if next == typed.size or best[at][next] == best[at + 1][next] {
      outcomes.push(:missed)
      continue
    }

    is_run_together = slipped[next].run_together.has(at)
    if best[at][next] == pair_score(word, typed[next], is_run_together) + best[at + 1][next + 1] {
      outcomes.push(
        if word.accepts(typed[next]) {
          :heard(next)
        } else if word.is_key and is_run_together {
          :run_together(next)
        } else {
          :mistaken_for(next)
        }
      )

      next += 1
    } else {
      outcomes.push(:split(next))
      next += 2
    }
  }

  outcomes
}

// In the result, `[i][j]` is the highest total for the spoken words from i and the typed ones from
// j.
fn best_totals(spoken: [Word], typed: [Text], slipped: [Slips]) -> List<List<Int>> {
  require spoken.size <= max_words
  claim has_shape(result, spoken, typed)

  var best = List.filled(spoken.size + 1, List<Int>())
  best[spoken.size] = List.filled(typed.size + 1, 0)
  for i in reverse 0..spoken.size { best[i] = best_row(spoken, typed, slipped, i, best[i + 1]) }
  best
}

// Works out row i of those totals from the one below it.
fn best_row(spoken: [Word], typed: [Text], slipped: [Slips], i: Size, below: [Int]) -> List<Int> {
  require i < spoken.size <= max_words
    and slipped.size == typed.size
    and below.size == typed.size + 1

  word = spoken[i]
  var row = List.filled(typed.size + 1, 0)
  for j, guess in reverse typed {
    var paired = pair_score(word, guess, slipped[j].run_together.has(i)) + below[j + 1]
    if slipped[j].split.has(i) and word.is_key {
      paired = max(paired, key_word_score - slip_cost + below[j + 2])
    }

    row[j] = max(paired, max(below[j], row[j + 1]))
  }

  row
}

// A wrong word is paired with the one that it looks most like, and in a tie with a key word.
fn pair_score(word: Word, guess: Str, is_run_together: Bool) -> Int {
  claim if earns_credit(word, guess) {
    result == key_word_score
  } else if word.is_key and is_run_together {
    result == key_word_score - slip_cost
  } else {
    0 <= result <= other_word_score
  }

  if word.accepts(guess) {
    return if word.is_key { key_word_score } else { other_word_score }
  }

  if word.is_key and is_run_together { return key_word_score - slip_cost }
  Likeness(2 * (1 + shared_ends(word.spelling, guess)) + Int(word.is_key))
}

// Counts the bytes that the two begin and end with in common.
fn shared_ends(a: Str, b: Str) -> Int {
  shorter = min(a.size, b.size)
  var front = 0, back = 0
  while front < shorter and a[front] == b[front] { front += 1 }
  while front + back < shorter and a[a.size - 1 - back] == b[b.size - 1 - back] { back += 1 }
  front + back
}
