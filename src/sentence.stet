// A recorded sentence, and how it's marked: which words are key, and how else each may be spelled.
part broken_words, dotted_words, repairs, twin_words

import error
import ./editions { Edition }
import ./words

pub const max_words = 30
const max_variants = 10

pub type SentenceText = Text where 1 <= it.size <= 300
pub type Recording = Text where 1 <= it.size <= 200
pub type Spelling = Text where 1 <= it.size <= 60
pub type KeyWords = List<Spelling> where 1 <= it.size <= max_words
pub type Spellings = List<Spelling> where it.size <= max_variants
pub type Variants = Map<Spelling, Spellings> where it.size <= max_words

// The spelling and its variants are as `words.split` gives them.
pub data Word { spelling: Text, is_key: Bool, variants: List<Text> = [] }

pub fn Word.accepts(self, typed: Str) -> Bool { typed == @spelling or @variants.has(typed) }

// `recording` is the institute's name for the audio, which isn't kept here. `split_by` is the
// edition that found its words, so go through `words_to_mark` to compare them with an answer's.
pub data Sentence {
  text: SentenceText,
  recording: Recording,
  words: List<Word>,
  split_by: Edition = :first,
}

// Fails with 400 unless every word that's named is in the text. A word that the text has twice is
// marked in the same way both times.
pub fn Sentence.new(
  text: SentenceText,
  recording: Recording,
  key_words: KeyWords,
  variants: Variants,
  edition: Edition = editions.current,
) -> Sentence {
  spoken = words.split(text, edition)
  if spoken.size > max_words { fail invalid("text", "has too many words") }

  keys = key_words.map(listed => spoken_word(spoken, listed, "key_words", edition))
  var marked = spoken.map(spelling => Word { spelling, is_key: keys.has(spelling) })
  var varied = Set<Text>()
  for listed, others in variants {
    spelling = spoken_word(spoken, listed, "variants", edition)
    if not varied.add(spelling) { fail invalid("variants", "lists a word twice") }
    accepted = others.map(other => one_word(other, "variants", edition))
    for edit word in marked {
      if word.spelling == spelling { word.variants = accepted }
    }
  }

  Sentence { text, recording, words: marked, split_by: edition }
}

pub fn key_words_in(spoken: [Word]) -> List<Text> {
  spoken.filter(word => word.is_key).map(word => word.spelling)
}

fn spoken_word(spoken: [Text], listed: Str, field: Str, edition: Edition) -> Text {
  word = one_word(listed, field, edition)
  if not spoken.has(word) { fail invalid(field, "names a word that isn't in the text") }
  word
}

fn one_word(listed: Str, field: Str, edition: Edition) -> Text {
  words.single(listed, edition) else fail invalid(field, "has an entry that isn't a single word")
}

fn invalid(field: Str, reason: error.Sentence) -> error.Error {
  error.with_field(error.bad_request(reason), field)
}
