// Lines an answer up with the true sentence, word by word and in order.
part alignment_spec

import ./sentence { max_words, Word }

// What became of one spoken word. A number is the position of a typed word.
pub type Outcome = heard(Size) | mistaken_for(Size) | missed

// The alignment with the highest total wins. A sentence is short enough that each of these
// outweighs all the smaller scores together, so key words come first, then other words, and then
// likeness.
const key_word_score = 1_000_000
const other_word_score = 10_000
type Likeness = Int where 0 <= it < other_word_score

// Returns an outcome for each spoken word.
pub fn align(spoken: [Word], typed: [Text]) -> List<Outcome> {
  require spoken.size <= max_words
  claim result.size == spoken.size

  // No key word that could be credited is passed over.
  claim key_words_credited(spoken, result) == most_key_words(spoken, typed)

  // Credit goes only to the word itself or to a listed spelling.
  claim every at, outcome in result {
    if outcome is :heard(used) {
      used < typed.size
        and (typed[used] == spoken[at].spelling or spoken[at].variants.has(typed[used]))
    }
  }

  // Typed words earn their credit in order, so none earns it twice.
  claim every later in 0..result.size {
    every earlier in 0..later {
      if result[earlier] is :heard(first) and result[later] is :heard(second) { first < second }
    }
  }

  claim every word: Text { credits_for(word, result, typed) <= typed.count_of(word) }

  best = best_totals(spoken, typed)
  var outcomes = List<Outcome>(), next: Size = 0
  for at, word in spoken {
    invariant outcomes.size == at and next <= typed.size
    invariant key_words_credited(spoken, outcomes) + most_from(spoken, typed, at, next)
      == most_key_words(spoken, typed)
    invariant every each: Text {
      credits_for(each, outcomes, typed) <= typed[..next].count_of(each)
    }

    invariant every outcome in outcomes {
      if outcome is :heard(used) { used < next }
    }

    // Pass over the typed words that the best alignment has no use for.
    while next < typed.size and best[at][next] == best[at][next + 1] {
      invariant key_words_credited(spoken, outcomes) + most_from(spoken, typed, at, next)
        == most_key_words(spoken, typed)

      next += 1
    }

    if next == typed.size or best[at][next] == best[at + 1][next] {
      outcomes.push(:missed)
    } else {
      outcomes.push(if word.accepts(typed[next]) { :heard(next) } else { :mistaken_for(next) })
      next += 1
    }
  }

  outcomes
}

// In the result, `[i][j]` is the highest total for the spoken words from i and the typed ones from
// j.
fn best_totals(spoken: [Word], typed: [Text]) -> List<List<Int>> {
  require spoken.size <= max_words
  claim has_shape(result, spoken, typed)
  claim every i in 0..=spoken.size {
    every j in 0..=typed.size { is_best_total(result, spoken, typed, i, j) }
  }

  var best = List.filled(spoken.size + 1, List.filled(typed.size + 1, 0))
  for i, word in reverse spoken {
    for j, guess in reverse typed {
      // The table fills from its last cell back.
      invariant every row in 0..=spoken.size {
        every column in 0..=typed.size {
          if row > i or column == typed.size or (row == i and column >= j) {
            is_best_total(best, spoken, typed, row, column)
          }
        }
      }

      paired = pair_score(word, guess) + best[i + 1][j + 1]
      best[i][j] = max(paired, max(best[i + 1][j], best[i][j + 1]))
    }
  }

  best
}

// A wrong word is paired with the one that it looks most like, and in a tie with a key word.
fn pair_score(word: Word, guess: Str) -> Int {
  claim if earns_credit(word, guess) {
    result == key_word_score
  } else {
    0 <= result <= other_word_score
  }

  if word.accepts(guess) {
    return if word.is_key { key_word_score } else { other_word_score }
  }

  Likeness(2 * (1 + shared_ends(word.spelling, guess)) + Int(word.is_key))
}

// Counts the bytes that the two begin and end with in common.
fn shared_ends(a: Str, b: Str) -> Int {
  shorter = min(a.size, b.size)
  var front = 0, back = 0
  while front < shorter and a[front] == b[front] { front += 1 }
  while front + back < shorter and a[a.size - 1 - back] == b[b.size - 1 - back] { back += 1 }
  front + back
}
