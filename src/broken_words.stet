// The first edition broke a word such as "Pat´s" in two, and sentences that it split are still
// stored that way. Later editions mark whole words, so this joins the pieces as a sentence is read.
part of sentence

// `words.split` takes the last two, which are Greek accents, for the first two.
fn Sentence.may_be_broken(self) -> Bool {
  not @split_by.takes_accents_for_apostrophes()
    and ["´", "`", "\u{1ffd}", "\u{1fef}"].any(accent => @text.contains(accent))
}

// A key piece still earns its word. But it isn't a spelling of it when sentences are compared, or
// "He can swim" would be taken for "He can´t swim".
fn Sentence.joined_words(self, purpose: Purpose) -> List<Word> {
  @broken_words().map(word => match purpose {
    :marking => word.joined().accepting(word.key_spellings())
    :comparing => word.joined()
  })
}

data BrokenWord { whole: Text, pieces: List<Piece> }

// A stored word, and the parts of the whole word on either side of it.
data Piece { before: Text, stored: Word, after: Text }

fn Sentence.broken_words(self) -> List<BrokenWord> {
  var broken = List<BrokenWord>(), next: Size = 0
  for whole in words.split(@text, :second) {
    var pieces = List<Piece>(), rest = whole[..]
    for stored in @words[next..] {
      after = rest.strip_prefix(stored.spelling) else break
      pieces.push(Piece { before: whole.trim_suffix(rest), stored, after })
      rest = after.trim_chars("'")
    }

    next += pieces.size
    broken.push(BrokenWord { whole, pieces })
  }

  broken
}

// It's one key word however many of its pieces were, since one typed word can't earn two. A piece's
// variant respells that part of it.
fn BrokenWord.joined(self) -> Word {
  respelled = @pieces.flat_map(piece => {
    piece.stored.variants.map(variant => "{piece.before}{variant}{piece.after}")
  })

  Word { spelling: @whole, is_key: @pieces.any(piece => piece.stored.is_key), variants: respelled }
}

// What the researcher listed as earning credit, which it still does.
fn BrokenWord.key_spellings(self) -> List<Text> {
  keys = @pieces.filter(piece => piece.stored.is_key)
  keys.flat_map(piece => [piece.stored.spelling] + piece.stored.variants)
}

fn Word.accepting(take self, spellings: [Text]) -> Word {
  for spelling in spellings {
    if not @accepts(spelling) { @variants.push(spelling) }
  }

  self
}
