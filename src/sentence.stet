// A recorded sentence, and how it's marked: which words are key, and how else each may be spelled.
part broken_words, dotted_words, repairs

import error
import ./editions { Edition }
import ./words

pub const max_words = 30
const max_variants = 10

pub type SentenceText = Text where 1 <= it.size <= 300
pub type Recording = Text where 1 <= it.size <= 200
pub type Spelling = Text where 1 <= it.size <= 60
pub type KeyWords = List<Spelling> where 1 <= it.size <= max_words
pub type Spellings = List<Spelling> where it.size <= max_variants
pub type Variants = Map<Spelling, Spellings> where it.size <= max_words

// The spelling and its variants are as `words.split` gives them.
pub data Word { spelling: Text, is_key: Bool, variants: List<Text> = [] }

pub fn Word.accepts(self, typed: Str) -> Bool { typed == @spelling or @variants.has(typed) }

// `recording` is the institute's name for the audio, which isn't kept here. `split_by` is the
// edition that found its words, so go through `words_to_mark` to compare them with an answer's.
pub data Sentence {
  text: SentenceText,
  recording: Recording,
  words: List<Word>,
  split_by: Edition = :first,
}

// Fails with 400 unless every word that's named is in the text. A word that the text has twice is
// marked in the same way both times.
pub fn Sentence.new(
  text: SentenceText,
  recording: Recording,
  key_words: KeyWords,
  variants: Variants,
  edition: Edition = editions.current,
) -> Sentence {
  spoken = words.split(text, edition)
  if spoken.size > max_words { fail invalid("text", "has too many words") }

  keys = key_words.map(listed => spoken_word(spoken, listed, "key_words", edition))
  var marked = spoken.map(spelling => Word { spelling, is_key: keys.has(spelling) })
  var varied = Set<Text>()
  for listed, others in variants {
    spelling = spoken_word(spoken, listed, "variants", edition)
    if not varied.add(spelling) { fail invalid("variants", "lists a word twice") }
    accepted = others.map(other => one_word(other, "variants", edition))
    for edit word in marked {
      if word.spelling == spelling { word.variants = accepted }
    }
  }

  Sentence { text, recording, words: marked, split_by: edition }
}

pub fn key_words_in(spoken: [Word]) -> List<Text> {
  spoken.filter(word => word.is_key).map(word => word.spelling)
}

// The words run together, since writers differ on "e-mail", "dogs'" and "ice cream". Only numbers
// stay apart, so that 1.5 isn't 15.
pub fn Sentence.letters(self) -> Text {
  @with_words_to_compare(spoken => {
    var joined = ""
    for part in spoken.flat_map(word => word.spelling.split('\'').list()) {
      if is_digit(joined.bytes.last()) and is_digit(part.bytes.first()) { joined.push(' ') }
      joined.add(part)
    }

    joined
  })
}

fn is_digit(byte: u8?) -> Bool { byte is some('0'..='9') }

// Two sentences that sound alike share one of these, so sentences are indexed by them.
pub fn Sentence.last_spellings(self) -> List<Text> {
  claim every spelling: Text { result.has(spelling) == @lists(0, spelling) }

  @with_words_to_compare(spoken => {
    last = spoken.last() else return List<Text>()
    [last.spelling] + last.variants
  })
}

// Returns each word's spellings, from the last word to the first.
pub fn Sentence.spellings(self) -> List<Set<Text>> {
  claim result.size == @word_count()
  claim every back: Int {
    every spelling: Text {
      @lists(back, spelling) == (result.get(back) is some(listed) and listed.has(spelling))
    }
  }

  @with_words_to_compare(spoken => {
    spoken.reversed().map(word => Set.of([word.spelling] + word.variants))
  })
}

// Compares its words with these, from the last to the first. Returns how far back each one is that
// shares no spelling, or none if it has a different number of words.
pub fn Sentence.words_unlike(self, spellings: [Set<Text>]) -> List<Size>? {
  claim (result is none) == (@word_count() != spellings.size)
  claim if result is some(unlike) {
    every back: Size {
      unlike.has(back)
        == (spellings.get(back) is some(wanted)
          and not any spelling: Text { wanted.has(spelling) and @lists(back, spelling) })
    }
  }

  @with_words_to_compare(spoken => {
    if spoken.size != spellings.size { return none }
    some(
      List
        .filled_by(spoken.size, back => Size(back))
        .filter(back => not spoken[spoken.size - 1 - back].accepts_any(spellings[back]))
    )
  })
}

pub fn Sentence.lists_any(self, back: Size, wanted: Set<Text>) -> Bool {
  claim result == any spelling: Text { wanted.has(spelling) and @lists(back, spelling) }

  @with_words_to_compare(spoken => {
    spoken.get(spoken.size - 1 - back) is some(word) and word.accepts_any(wanted)
  })
}

fn Word.accepts_any(self, wanted: Set<Text>) -> Bool {
  claim result == any spelling: Text { wanted.has(spelling) and is_spelling_of(self, spelling) }

  wanted.has(@spelling) or @variants.any(variant => wanted.has(variant))
}

pub spec fn Sentence.word_count(self) -> Int { @words_to_compare().size }

// Whether this is a spelling of the word that's `back` words before the last.
pub spec fn Sentence.lists(self, back: Int, spelling: Str) -> Bool {
  opaque

  @words_to_compare().get(@word_count() - 1 - back) is some(word) and is_spelling_of(word, spelling)
}

spec fn is_spelling_of(word: Word, spelling: Str) -> Bool {
  spelling == word.spelling or word.variants.has(spelling)
}

fn spoken_word(spoken: [Text], listed: Str, field: Str, edition: Edition) -> Text {
  word = one_word(listed, field, edition)
  if not spoken.has(word) { fail invalid(field, "names a word that isn't in the text") }
  word
}

fn one_word(listed: Str, field: Str, edition: Edition) -> Text {
  words.single(listed, edition) else fail invalid(field, "has an entry that isn't a single word")
}

fn invalid(field: Str, reason: error.Sentence) -> error.Error {
  error.with_field(error.bad_request(reason), field)
}
