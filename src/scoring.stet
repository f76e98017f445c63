// Marks one answer: only its sentence's key words count.
import json { Json }
import ./alignment { Outcome }
import ./editions { Edition }
import ./sentence { max_words, Word }
import ./slips

// `typed` is what stood in the key word's place, if anything did. A split's two pieces have a
// space between them.
pub data Mark { key_word: Text, is_heard: Bool, typed: Text? }
pub Mark is Json { writes_null = true }

// Returns a mark for each key word, in the order that they're spoken.
pub fn mark(spoken: [Word], typed: [Text], edition: Edition) -> List<Mark> {
  proved require every guess in typed { not guess.bytes.has(' ') }
  claim result.map(each => each.key_word)
    == spoken.filter(word => word.is_key).map(word => word.spelling)
  claim result.size == spoken.count(word => word.is_key)

  // As many are heard as any alignment could credit.
  claim result.count(each => each.is_heard) == alignment.most_key_words(spoken, typed, edition)

  // No more are heard than the sentence has, or than words were typed.
  claim alignment.most_key_words(spoken, typed, edition) <= min(result.size, typed.size)

  // No word earns credit more often than it was typed, whether by itself or as a piece of a split.
  claim every word: Text { credits_for(word, result) <= typed.count_of(word) }

  // A key word is heard only if it, or a listed spelling of it, was typed, with at most one slip.
  claim every each in result {
    if each.is_heard {
      each.typed is some(shown) and any at, word in spoken {
        word.is_key and word.spelling == each.key_word and earns(shown, spoken, typed, edition, at)
      }
    }
  }

  // The marks depend on the edition only through the alignment.
  claim result == marks_for(spoken, alignment.outcomes_from(spoken, typed, edition, 0, 0), typed)

  outcomes = alignment.align(spoken, typed, edition)
  var marks = List<Mark>()
  for at, word in spoken {
    invariant marks == marks_for(spoken, outcomes[..at], typed)

    // The marks so far credit just the key words that the alignment did.
    invariant marks.count(each => each.is_heard)
      == alignment.key_words_credited(spoken, outcomes[..at])
    invariant every guess: Text {
      credits_for(guess, marks) <= alignment.credits_for(guess, outcomes[..at], typed)
    }

    if word.is_key { marks.push(mark_for(word, outcomes[at], typed)) }
  }

  marks
}

fn mark_for(word: Word, outcome: Outcome, typed: [Text]) -> Mark {
  key_word = word.spelling
  match outcome {
    :heard(used) | :run_together(used) => Mark { key_word, is_heard: true, typed: typed[used] }
    :split(used) => Mark { key_word, is_heard: true, typed: "{typed[used]} {typed[used + 1]}" }
    :mistaken_for(used) => Mark { key_word, is_heard: false, typed: typed[used] }
    :missed => Mark { key_word, is_heard: false, typed: none }
  }
}

// Forgiving spaces either raises an answer's score, or leaves its marks exactly as they were.
pub proof fn scores_more_or_keeps_its_marks(spoken: [Word], typed: [Text], edition: Edition) {
  require spoken.size <= max_words and every guess in typed { not guess.bytes.has(' ') }
  claim if mark(spoken, typed, :second) returns before {
    if mark(spoken, typed, edition) returns now {
      now == before or now.count(each => each.is_heard) > before.count(each => each.is_heard)
    }
  }

  alignment.no_score_falls(spoken, typed, :second, edition)
  if alignment.most_key_words(spoken, typed, edition)
      == alignment.most_key_words(spoken, typed, :second) {
    alignment.no_outcome_changes(spoken, typed, :second, edition)
  }
}

// The outcomes may be those of just the first few words.
spec fn marks_for(spoken: [Word], outcomes: [Outcome], typed: [Text]) -> [Mark] {
  last = outcomes.last() else return []
  at = outcomes.size - 1
  earlier = marks_for(spoken, outcomes[..at], typed)
  if not (at < spoken.size and spoken[at].is_key) { return earlier }
  if mark_for(spoken[at], last, typed) returns made { return earlier + [made] }
  earlier
}

spec fn credits_for(word: Str, marks: [Mark]) -> Int {
  marks.count(each => each.is_heard and each.typed is some(shown) and shown.cut(' ').0 == word)
    + marks.count(each => each.is_heard and each.typed is some(shown) and shown.cut(' ').1 == word)
}

// Whether what a mark shows earns the spoken word at `at`.
spec fn earns(shown: Str, spoken: [Word], typed: [Text], edition: Edition, at: Int) -> Bool {
  word = spoken.get(at) else return false
  shown == word.spelling
    or word.variants.has(shown)
    or (edition.forgives_spaces() and any used, guess in typed {
      (slips.is_run_together(spoken, typed, at, used) and shown == guess)
        or (slips.is_split(spoken, typed, at, used) and shown == guess + " " + typed[used + 1])
    })
}
