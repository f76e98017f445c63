// The first edition broke a word such as "Pat´s" in two, and sentences that it split are still
// stored that way. Later editions mark whole words, so this joins the pieces as a sentence is read.
part of sentence

// Returns the sentence with the words that this edition marks.
pub fn Sentence.marked_by(take self, edition: Edition) -> Sentence {
  match edition {
    :second if @may_be_broken() => {
      joined = @broken_words().map(word => word.joined().accepting(word.key_spellings()))
      Sentence { ..self, words: joined, split_by: :second }
    }
    :first | :second => self
  }
}

// `words.split` takes the last two, which are Greek accents, for the first two.
fn Sentence.may_be_broken(self) -> Bool {
  @split_by is :first and @text.chars.any(char => char is '´' | '`' | '\u{1ffd}' | '\u{1fef}')
}

// A whole word, and each stored piece of it with the byte where that begins.
data BrokenWord { whole: Text, pieces: List<(Size, Word)> }

fn Sentence.broken_words(self) -> List<BrokenWord> {
  var broken = List<BrokenWord>(), next = 0
  for whole in words.split(@text, :second) {
    var pieces = List<(Size, Word)>(), at: Size = 0
    while at < whole.size {
      piece = @words[next]
      pieces.push((at, piece))
      at = whole.skip(at + piece.spelling.size, "'")
      next += 1
    }

    broken.push(BrokenWord { whole, pieces })
  }

  broken
}

// It's one key word however many of its pieces were, since one typed word can't earn two. A piece's
// variant respells that part of it.
fn BrokenWord.joined(self) -> Word {
  respelled = @pieces.flat_map(((at, piece)) => {
    (before, after) = (@whole[..at], @whole[at + piece.spelling.size..])
    piece.variants.map(variant => "{before}{variant}{after}")
  })

  Word { spelling: @whole, is_key: @pieces.any(((_, piece)) => piece.is_key), variants: respelled }
}

// What the researcher listed as earning credit, which it still does.
fn BrokenWord.key_spellings(self) -> List<Text> {
  @pieces.flat_map(((_, piece)) => if piece.is_key {
    [piece.spelling] + piece.variants
  } else {
    []
  })
}

fn Word.accepting(take self, spellings: [Text]) -> Word {
  for spelling in spellings {
    if not @accepts(spelling) { @variants.push(spelling) }
  }

  self
}
