// Marks one answer: only its sentence's key words count.
import json { Json }
import ./alignment
import ./editions { Edition }
import ./sentence { Word }
import ./slips

// `typed` is what stood in the key word's place, if anything did. A split's two pieces have a
// space between them.
pub data Mark { key_word: Text, is_heard: Bool, typed: Text? }
pub Mark is Json { writes_null = true }

// Returns a mark for each key word, in the order that they're spoken.
pub fn mark(spoken: [Word], typed: [Text], edition: Edition) -> List<Mark> {
  claim result.map(each => each.key_word)
    == spoken.filter(word => word.is_key).map(word => word.spelling)
  claim result.size == spoken.count(word => word.is_key)

  // As many are heard as any alignment could credit.
  claim result.count(each => each.is_heard) == alignment.most_key_words(spoken, typed, edition)

  // No more are heard than the sentence has, or than words were typed.
  claim alignment.most_key_words(spoken, typed, edition) <= min(result.size, typed.size)

  // No word earns credit more often than it was typed, whether by itself or as a piece of a split.
  claim every word: Text { credits_for(word, result) <= typed.count_of(word) }

  // A key word is heard only if it, or a listed spelling of it, was typed, with at most one slip.
  claim every each in result {
    if each.is_heard {
      each.typed is some(shown) and any at, word in spoken {
        word.is_key and word.spelling == each.key_word and earns(shown, spoken, typed, edition, at)
      }
    }
  }

  outcomes = alignment.align(spoken, typed, edition)
  var marks = List<Mark>()
  for at, word in spoken {
    // The marks so far credit just the key words that the alignment did.
    invariant marks.count(each => each.is_heard)
      == alignment.key_words_credited(spoken, outcomes[..at])
    invariant every guess: Text {
      credits_for(guess, marks) <= alignment.credits_for(guess, outcomes[..at], typed)
    }

    if not word.is_key { continue }
    marks.push(match outcomes[at] {
      :heard(used) | :run_together(used) => Mark {
        key_word: word.spelling,
        is_heard: true,
        typed: typed[used],
      }
      :split(used) => Mark {
        key_word: word.spelling,
        is_heard: true,
        typed: "{typed[used]} {typed[used + 1]}",
      }
      :mistaken_for(used) => Mark { key_word: word.spelling, is_heard: false, typed: typed[used] }
      :missed => Mark { key_word: word.spelling, is_heard: false, typed: none }
    })
  }

  marks
}

spec fn credits_for(word: Str, marks: [Mark]) -> Int {
  marks.count(each => each.is_heard and each.typed is some(shown) and shown.cut(' ').0 == word)
    + marks.count(each => each.is_heard and each.typed is some(shown) and shown.cut(' ').1 == word)
}

// Whether what a mark shows earns the spoken word at `at`.
spec fn earns(shown: Str, spoken: [Word], typed: [Text], edition: Edition, at: Int) -> Bool {
  word = spoken.get(at) else return false
  shown == word.spelling
    or word.variants.has(shown)
    or (edition.forgives_spaces() and any used, guess in typed {
      (slips.is_run_together(spoken, typed, at, used) and shown == guess)
        or (slips.is_split(spoken, typed, at, used) and shown == guess + " " + typed[used + 1])
    })
}
