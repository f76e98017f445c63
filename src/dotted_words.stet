// The first three editions folded İ to an i with a second dot, and sentences that they split are
// still stored that way. Later editions have a plain i, so this drops the dot as a sentence is
// read.
part of sentence

fn Sentence.may_be_dotted(self) -> Bool {
  not @split_by.has_plain_i() and @words.any(word => {
    words.has_dot(word.spelling) or word.variants.any(variant => words.has_dot(variant))
  })
}

// If the text has both "İyi" and "iyi", it now has one word twice. So they're marked in the same
// way, as they would be in a new sentence.
fn undotted(dotted: [Word]) -> List<Word> {
  spellings = dotted.map(word => words.with_plain_i(word.spelling))
  var marked = Map<Text, Word>()
  for at, word in dotted {
    invariant every spelling in spellings[..at] { marked.has(spelling) }

    edit merged =
      marked.get_or_insert(spellings[at], Word { spelling: spellings[at], is_key: false })
    merged.is_key = merged.is_key or word.is_key
    for variant in word.variants { merged.variants.push_unique(words.with_plain_i(variant)) }
  }

  spellings.map(spelling => marked[spelling])
}
