// A stored sentence has the words that its own edition found, and is never rewritten, since closed
// studies are marked by those. So its words are brought up to date each time that they're read.
part of sentence

type Purpose = marking | comparing

// Makes each repair that this edition calls for, oldest first. Returns none if there's nothing to
// repair, which is usual, so that the stored words needn't be copied.
inline fn Sentence.repaired_words(self, edition: Edition, purpose: Purpose) -> List<Word>? {
  // The indexes call this for every row as the server starts.
  claim never panics
  claim terminates

  var repaired: List<Word>? = none
  if edition.takes_accents_for_apostrophes() and @may_be_broken() {
    repaired = @joined_words(purpose)
  }

  if edition.has_plain_i() and @may_be_dotted() { repaired = undotted(repaired else @words) }
  repaired
}

// Returns the words that this edition marks an answer against.
pub fn Sentence.words_to_mark(take self, edition: Edition) -> List<Word> {
  @repaired_words(edition, :marking) else take @words
}

// Calls `look` with the words that tell whether two sentences are the same. They're lent and not
// returned, because one change may read thousands of sentences, and copying each would be slow.
fn Sentence.with_words_to_compare<T: Owned>(self, look: fn([Word]) -> T) -> T {
  repaired = @repaired_words(editions.current, :comparing)
  look(repaired else @words)
}

// The same words, for claims.
spec fn Sentence.words_to_compare(self) -> [Word] {
  opaque

  // With a plain `else`, the proof of `State.rules` would have to show that memory never runs out.
  if @repaired_words(editions.current, :comparing) returns some(repaired) { return repaired }
  @words
}
