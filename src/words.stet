// Splits text into the words that are compared, whether a researcher or a listener wrote it.
import unicode
import ./editions { Edition }

// Returns the words of `text`, with case folded and punctuation dropped. An apostrophe inside a
// word is kept, since "we'll" and "well" don't sound alike.
pub fn split(text: Str, edition: Edition) -> List<Text> {
  claim every word in result { not word.bytes.has(' ') }

  var spaced = ""
  for char in unicode.name_key(text).chars {
    if is_apostrophe(char, edition) {
      spaced.push('\'')
    } else if not unicode.is_default_ignorable(char) {
      spaced.push_char(if is_part_of_word(char) { char } else { ' ' })
    }
  }

  if edition.has_plain_i() and has_dot(spaced) { spaced = with_plain_i(spaced) }

  var found = List<Text>()
  for part in spaced.words() {
    word = part.trim_chars("'")
    if not word.is_empty() { found.push(word) }
  }

  found
}

// Returns none unless `text` is exactly one word.
pub fn single(text: Str, edition: Edition) -> Text? {
  [word] = split(text, edition) else return none
  word
}

// Unicode folds İ to an i that's followed by this.
const dot_above = '\u{307}'

pub fn has_dot(folded: Str) -> Bool { folded.contains("\u{307}") }

// Drops that dot from each i, which may have other accents too.
pub fn with_plain_i(folded: Str) -> Text {
  if not has_dot(folded) { return folded }
  var plain = "", is_on_i = false
  for char in unicode.nfd(folded).chars {
    if not is_mark(char) { is_on_i = char == 'i' }
    if not (is_on_i and char == dot_above) { plain.push_char(char) }
  }

  unicode.nfc(plain)
}

// Phones put curly quotes in place of the apostrophe that was typed, and many European keyboards
// invite an accent.
fn is_apostrophe(char: Char, edition: Edition) -> Bool {
  char is '\'' | '‘' | '’' | 'ʼ' or (char is '´' | '`' and edition.takes_accents_for_apostrophes())
}

fn is_part_of_word(char: Char) -> Bool {
  unicode.is_letter(char) or unicode.is_digit(char) or is_mark(char)
}

fn is_mark(char: Char) -> Bool { unicode.category(char) is :nonspacing_mark | :spacing_mark }
