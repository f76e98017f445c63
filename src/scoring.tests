import random
import ./editions
import ./made_up
import ./sentence { Sentence, Spelling, Spellings }
import ./words

const apostrophes: [Char; 6] = ['\'', '‘', '’', 'ʼ', '´', '`']

fn mark_text(sentence: Sentence, typed: Str) -> List<Mark> {
  mark(
    sentence.words_to_mark(editions.current),
    words.split(typed, editions.current),
    editions.current,
  )
}

test "a sentence, its key words, its variants and an answer may each have any apostrophe" {
  (in_text, in_key, in_variant) = (each(apostrophes), each(apostrophes), each(apostrophes))
  variants: [(Spelling, Spellings)] = [("Tom{in_key}s", ["Thom{in_variant}s"])]
  sentence = Sentence(
    "Don{in_text}t pat Tom{in_text}s dog",
    "a.wav",
    ["don{in_key}t", "Tom{in_key}s"],
    Map.of_pairs(variants),
  )

  for typed in apostrophes {
    expect mark_text(sentence, "don{typed}t {typed}thom{typed}s{typed}") == [
      Mark { key_word: "don't", is_heard: true, typed: "don't" },
      Mark { key_word: "tom's", is_heard: true, typed: "thom's" },
    ]
  }
}

type Piece = text(Text) | letter | space | apostrophe(u8)

fn write_out(pieces: [Piece], apostrophe: fn(u8) -> Char) -> Text {
  var written = ""
  for piece in pieces {
    match piece {
      :text(text) => written.add(text)
      :letter => written.add("a")
      :space => written.add(" ")
      :apostrophe(choice) => written.push_char(apostrophe(choice))
    }
  }

  written
}

test "wherever an apostrophe is, which one it is makes no difference" (pieces: List<Piece>) {
  mixed = write_out(pieces, choice => apostrophes[choice % 6])
  plain = write_out(pieces, _ => '\'')
  expect words.split(mixed, editions.current) == words.split(plain, editions.current)
}

fn count_heard(marks: [Mark]) -> Int { marks.count(each => each.is_heard) }

test "a sentence that was stored with broken words earns them all, with any apostrophe" (
  seed: u64,
) {
  var rng = random.new(seed)
  sentence = made_up.broken_sentence(edit rng)
  for typed in [sentence.text] + apostrophes.map(char => sentence.text.replace("´", "{char}")) {
    marks = mark_text(sentence, typed)
    expect not marks.is_empty() and count_heard(marks) == marks.size
  }
}

test "whatever the first edition stored, its words are joined into those of the text" (
  pieces: List<Piece>,
) {
  text = "key {write_out(pieces, choice => apostrophes[choice % 6])}".first_bytes(60)
  joined = Sentence(text, "a.wav", ["key"], Map(), :first).words_to_mark(:second)
  expect joined.map(word => word.spelling) == words.split(text, :second)
}

test "a broken word is one key word, and what its key pieces accepted still counts" {
  variants: [(Spelling, Spellings)] = [("rock", ["rok"]), ("n", ["an"])]
  sentence = Sentence("Rock´n´roll", "a.wav", ["rock", "roll"], Map.of_pairs(variants), :first)
  for typed in ["rock´n´roll", "rok'n'roll", "rock'an'roll", "rock", "rok", "roll"] {
    expect mark_text(sentence, typed).map(each => each.is_heard) == [true]
  }

  for typed in ["n", "an", "rock'n'role"] { expect count_heard(mark_text(sentence, typed)) == 0 }
}

// Each of these is the letter i. The last two are İ in two characters, and what's often made of it
// in lower case.
const forms_of_i: [Str; 5] = ["i", "I", "İ", "I\u{307}", "i\u{307}"]

type Letter = i(u8) | dotless_i | k | acute | dot_below | apostrophe
type Letters = List<Letter> where 1 <= it.size <= 3
type Spoken = List<Letters> where 1 <= it.size <= 5

// Every word ends with an s, so that it's never empty.
fn spell(letters: Letters, is_plain: Bool) -> Spelling {
  written = letters.map(letter => match letter {
    :i(form) => if is_plain { "i" } else { forms_of_i[form % 5] }
    :dotless_i => "ı"
    :k => "k"
    :acute => "\u{301}"
    :dot_below => "\u{323}"
    :apostrophe => "'"
  })

  "{written.join("")}s"
}

// Its first word is key, and has the variant.
fn sentence_of(spoken: Spoken, variant: Letters, is_plain: Bool, edition: Edition) -> Sentence {
  key = spell(spoken[0], is_plain)
  variants: [(Spelling, Spellings)] = [(key, [spell(variant, is_plain)])]
  text = spoken.map(word => spell(word, is_plain)).join(" ")
  Sentence(text, "a.wav", [key], Map.of_pairs(variants), edition)
}

test "whichever edition stored a sentence, it makes no difference how any i is written" (
  spoken: Spoken,
  variant: Letters,
  typed: Spoken,
  stored_by: Edition,
) {
  stored = sentence_of(spoken, variant, false, stored_by)
  plain = sentence_of(spoken, variant, true, editions.current)
  expect stored.letters() == plain.letters() and stored.spellings() == plain.spellings()
  for answer in [typed, spoken, [variant]] {
    expect mark_text(stored, answer.map(word => spell(word, false)).join(" "))
      == mark_text(plain, answer.map(word => spell(word, true)).join(" "))
  }
}

test "a word that was stored both broken and dotted is one key word" {
  sentence = Sentence("İzmir´e gitti", "a.wav", ["İzmir"], Map(), :first)
  for typed in ["İzmir´e", "izmir'e", "IZMIR", "izmir"] {
    expect mark_text(sentence, typed).map(each => each.is_heard) == [true]
  }
}
