// What an alignment has to achieve. This shares no helper with the code that it judges.
part of alignment

pub spec fn earns_credit(word: Word, guess: Str) -> Bool {
  word.is_key and (guess == word.spelling or word.variants.has(guess))
}

// The most key words that can be credited in order, using each typed word at most once.
pub spec fn most_key_words(spoken: [Word], typed: [Text]) -> Int { most_from(spoken, typed, 0, 0) }

// The same, for the spoken words from i and the typed ones from j.
spec fn most_from(spoken: [Word], typed: [Text], i: Int, j: Int) -> Int {
  decreases spoken.size - i + typed.size - j
  claim 0 <= result <= max(typed.size - j, 0)

  if not (0 <= i < spoken.size and 0 <= j < typed.size) { return 0 }
  max(
    Int(earns_credit(spoken[i], typed[j])) + most_from(spoken, typed, i + 1, j + 1),
    max(most_from(spoken, typed, i + 1, j), most_from(spoken, typed, i, j + 1)),
  )
}

// As a check on that definition, a listener who types the whole sentence, in any of its listed
// spellings, gets every key word.
pub proof fn right_answer_gets_full_marks(spoken: [Word], typed: [Text]) {
  require typed.size == spoken.size
  require every at, word in spoken { typed[at] == word.spelling or word.variants.has(typed[at]) }
  claim most_key_words(spoken, typed) >= spoken.count(word => word.is_key)

  full_marks_from(spoken, typed, 0)
}

proof fn full_marks_from(spoken: [Word], typed: [Text], from: Int) {
  require 0 <= from <= spoken.size == typed.size
  require every at, word in spoken { typed[at] == word.spelling or word.variants.has(typed[at]) }
  decreases spoken.size - from
  claim most_from(spoken, typed, from, from) >= spoken[from..].count(word => word.is_key)

  if from < spoken.size { full_marks_from(spoken, typed, from + 1) }
}

// The outcomes may be those of just the first few words.
pub spec fn key_words_credited(spoken: [Word], outcomes: [Outcome]) -> Int {
  last = outcomes.last() else return 0
  at = outcomes.size - 1
  key_words_credited(spoken, outcomes[..at])
    + Int(last is :heard(_) and at < spoken.size and spoken[at].is_key)
}

// How many spoken words were credited to a typed word with this spelling.
pub spec fn credits_for(word: Str, outcomes: [Outcome], typed: [Text]) -> Int {
  outcomes.count(outcome => outcome is :heard(used) and used < typed.size and typed[used] == word)
}

spec fn has_shape(best: [List<Int>], spoken: [Word], typed: [Text]) -> Bool {
  best.size == spoken.size + 1 and every row in best { row.size == typed.size + 1 }
}

// The smaller scores never add up to a key word's, so a total shows how many key words it credits.
// And if it beats leaving out either word, then pairing them loses none.
spec fn is_best_total(best: [List<Int>], spoken: [Word], typed: [Text], i: Int, j: Int) -> Bool {
  most = most_from(spoken, typed, i, j)
  has_shape(best, spoken, typed)
    and 0 <= i <= spoken.size
    and 0 <= j <= typed.size
    and 0 <= best[i][j] - most * key_word_score <= (spoken.size - i) * other_word_score
    and if i < spoken.size
        and j < typed.size
        and best[i][j] != best[i + 1][j]
        and best[i][j] != best[i][j + 1] {
          most == Int(earns_credit(spoken[i], typed[j])) + most_from(spoken, typed, i + 1, j + 1)
        }
}
