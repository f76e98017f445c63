// How an answer is aligned is tested in alignment.tests. apostrophes.tests, spaces.tests and
// turkish.tests each follow one rule of the marking, up to what a researcher is sent.
import ./editions
import ./sentence { Sentence }
import ./words

// Marks an answer as a study that closed today would.
pub fn mark_text(sentence: Sentence, typed: Str) -> List<Mark> {
  edition = editions.current
  mark(sentence.words_to_mark(edition), words.split(typed, edition), edition)
}

test "each key word gets a mark, which shows what was typed in its place" {
  sentence = Sentence("The grey cat sat.", "a.wav", ["grey", "cat", "sat"], Map())
  expect mark_text(sentence, "The GREY cap") == [
    Mark { key_word: "grey", is_heard: true, typed: "grey" },
    Mark { key_word: "cat", is_heard: false, typed: "cap" },
    Mark { key_word: "sat", is_heard: false, typed: none },
  ]
}
