// What twins.stet asks of one row, to tell whether two sentences are the same.
//
// Words are counted backward here and there, so `back` is 0 for the last one. Rows are indexed by
// their last word, since many begin alike, as with "The". Counting from the end gives that word the
// same number in every sentence, whatever its length.
part of sentence

pub spec fn Sentence.word_count(self) -> Int { @words_to_compare().size }

// Whether this is a spelling of the word that's `back` words before the last.
pub spec fn Sentence.lists(self, back: Int, spelling: Str) -> Bool {
  opaque

  @words_to_compare().get(@word_count() - 1 - back) is some(word) and is_spelling_of(word, spelling)
}

spec fn is_spelling_of(word: Word, spelling: Str) -> Bool {
  spelling == word.spelling or word.variants.has(spelling)
}

// The words run together, since writers differ on "e-mail", "dogs'" and "ice cream". Only numbers
// stay apart, so that 1.5 isn't 15.
pub fn Sentence.letters(self) -> Text {
  @with_words_to_compare(spoken => {
    var joined = ""
    for part in spoken.flat_map(word => word.spelling.split('\'').list()) {
      if is_0_to_9(joined.bytes.last()) and is_0_to_9(part.bytes.first()) { joined.push(' ') }
      joined.add(part)
    }

    joined
  })
}

// Unlike `is_between_digits` in slips.stet, this leaves out other scripts' digits. So the bank
// takes १.५ for १५, though the marking doesn't. README.md gives that as a known gap.
fn is_0_to_9(byte: u8?) -> Bool { byte is some('0'..='9') }

// Two sentences that can be written alike share one of these, so rows are indexed by them.
pub fn Sentence.last_spellings(self) -> List<Text> {
  claim every spelling: Text { result.has(spelling) == @lists(0, spelling) }

  @with_words_to_compare(spoken => {
    last = spoken.last() else return List<Text>()
    [last.spelling] + last.variants
  })
}

// Returns each word's spellings, from the last word to the first.
pub fn Sentence.spellings(self) -> List<Set<Text>> {
  claim result.size == @word_count()
  claim every back: Int {
    every spelling: Text {
      @lists(back, spelling) == (result.get(back) is some(listed) and listed.has(spelling))
    }
  }

  @with_words_to_compare(spoken => {
    spoken.reversed().map(word => Set.of([word.spelling] + word.variants))
  })
}

// Compares its words with another sentence's `spellings`. Returns how far back each one is that
// shares no spelling, or none if it has a different number of words.
pub fn Sentence.words_unlike(self, spellings: [Set<Text>]) -> List<Size>? {
  claim (result is none) == (@word_count() != spellings.size)
  claim if result is some(unlike) {
    every back: Size {
      unlike.has(back)
        == (spellings.get(back) is some(wanted)
          and not any spelling: Text { wanted.has(spelling) and @lists(back, spelling) })
    }
  }

  @with_words_to_compare<List<Size>?>(spoken => {
    if spoken.size != spellings.size { return none }
    places = List.filled_by(spoken.size, back => Size(back))
    places.filter(back => not spoken[spoken.size - 1 - back].accepts_any(spellings[back]))
  })
}

pub fn Sentence.lists_any(self, back: Size, wanted: Set<Text>) -> Bool {
  claim result == any spelling: Text { wanted.has(spelling) and @lists(back, spelling) }

  @with_words_to_compare(spoken => {
    spoken.get(spoken.size - 1 - back) is some(word) and word.accepts_any(wanted)
  })
}

fn Word.accepts_any(self, wanted: Set<Text>) -> Bool {
  claim result == any spelling: Text { wanted.has(spelling) and is_spelling_of(self, spelling) }

  wanted.has(@spelling) or @variants.any(variant => wanted.has(variant))
}
