// Marks one answer: only its sentence's key words count.
import json { Json }
import ./alignment
import ./sentence { Word }

// `typed` is what stood in the key word's place, if anything did.
pub data Mark { key_word: Text, is_heard: Bool, typed: Text? }
pub Mark is Json { writes_null = true }

// Returns a mark for each key word, in the order that they're spoken.
pub fn mark(spoken: [Word], typed: [Text]) -> List<Mark> {
  claim result.map(each => each.key_word)
    == spoken.filter(word => word.is_key).map(word => word.spelling)
  claim result.size == spoken.count(word => word.is_key)

  // As many are heard as any alignment could credit.
  claim result.count(each => each.is_heard) == alignment.most_key_words(spoken, typed)

  // No more are heard than the sentence has, or than words were typed.
  claim alignment.most_key_words(spoken, typed) <= min(result.size, typed.size)

  // No word earns credit more often than it was typed.
  claim every word: Text {
    result.count(each => each.is_heard and each.typed == word) <= typed.count_of(word)
  }

  // A key word is heard only if it, or a listed spelling of it, was typed.
  claim every each in result {
    if each.is_heard {
      each.typed is some(guess) and any word in spoken {
        word.is_key
          and word.spelling == each.key_word
          and (guess == word.spelling or word.variants.has(guess))
      }
    }
  }

  outcomes = alignment.align(spoken, typed)
  var marks = List<Mark>()
  for at, word in spoken {
    // The marks so far credit just the key words that the alignment did.
    invariant marks.count(each => each.is_heard)
      == alignment.key_words_credited(spoken, outcomes[..at])
    invariant every guess: Text {
      marks.count(each => each.is_heard and each.typed == guess)
        <= alignment.credits_for(guess, outcomes[..at], typed)
    }

    if not word.is_key { continue }
    marks.push(match outcomes[at] {
      :heard(used) => Mark { key_word: word.spelling, is_heard: true, typed: typed[used] }
      :mistaken_for(used) => Mark { key_word: word.spelling, is_heard: false, typed: typed[used] }
      :missed => Mark { key_word: word.spelling, is_heard: false, typed: none }
    })
  }

  marks
}
