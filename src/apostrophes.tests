// The six apostrophes count alike, also in sentences that the first edition stored in pieces.
import random
import server/scenarios
import ./editions
import ./made_up
import ./scenes { add_sentence, admin, mark_answers, score, with_server }
import ./scoring { Mark, mark_text }
import ./sentence { Sentence, Spelling, Spellings }
import ./words

const apostrophes: [Char; 6] = ['\'', '‘', '’', 'ʼ', '´', '`']

expect words.split("don´t `go´", :first) == ["don", "t", "go"]
expect words.split("don´t `go´", :second) == ["don't", "go"]

test "an answer earns credit with ´ or ` for its apostrophes, and is shown as it was typed"
    with scenarios {
  with_server(() => {
    ada = admin()
    dog = add_sentence(ada, "They don't like Tom's dog.", ["don't", "like", "Tom's", "dog"])
    typed: [Str] = [
      "they don´t like tom´s dog",
      "they don`t like tom`s dog",
      "they dont like toms dog",
    ]
    marked = mark_answers(ada, dog.text_at("id"), typed)
    expect marked.map(score) == ["4 of 4", "4 of 4", "2 of 4"]
    for at, answer in marked { expect answer.typed == typed[at] }

    tin = add_sentence(ada, "The tin was hot.", ["tin", "hot"])
    expect mark_answers(ada, tin.text_at("id"), ["the `tin´ was hot"]).map(score) == ["2 of 2"]
  })
}

test "a sentence and its key words may have ´ for an apostrophe" with scenarios {
  with_server(() => {
    ada = admin()
    cup = add_sentence(ada, "Ben´s cup isn´t full.", ["Ben´s", "cup"])
    expect cup.status() == 201
    expect mark_answers(ada, cup.text_at("id"), ["ben's cup", "ben cup"]).map(score)
      == ["2 of 2", "1 of 2"]
    expect add_sentence(ada, "Ben's cup isn't full.", ["cup"]).status() == 409
  })
}

test "a sentence, its key words, its variants and an answer may each have any apostrophe" {
  (in_text, in_key, in_variant) = (each(apostrophes), each(apostrophes), each(apostrophes))
  variants: [(Spelling, Spellings)] = [("Tom{in_key}s", ["Thom{in_variant}s"])]
  sentence = Sentence(
    "Don{in_text}t pat Tom{in_text}s dog",
    "a.wav",
    ["don{in_key}t", "Tom{in_key}s"],
    Map.of_pairs(variants),
  )

  for typed in apostrophes {
    expect mark_text(sentence, "don{typed}t {typed}thom{typed}s{typed}") == [
      Mark { key_word: "don't", is_heard: true, typed: "don't" },
      Mark { key_word: "tom's", is_heard: true, typed: "thom's" },
    ]
  }
}

type Piece = text(Text) | letter | space | apostrophe(u8)

fn write_out(pieces: [Piece], apostrophe: fn(u8) -> Char) -> Text {
  var written = ""
  for piece in pieces {
    match piece {
      :text(text) => written.add(text)
      :letter => written.add("a")
      :space => written.add(" ")
      :apostrophe(choice) => written.push_char(apostrophe(choice))
    }
  }

  written
}

test "wherever an apostrophe is, which one it is makes no difference" (pieces: List<Piece>) {
  mixed = write_out(pieces, choice => apostrophes[choice % 6])
  plain = write_out(pieces, _ => '\'')
  expect words.split(mixed, editions.current) == words.split(plain, editions.current)
}

fn count_heard(marks: [Mark]) -> Int { marks.count(each => each.is_heard) }

test "a sentence that was stored with broken words earns them all, with any apostrophe" (
  seed: u64,
) {
  var rng = random.new(seed)
  sentence = made_up.broken_sentence(edit rng)
  for typed in [sentence.text] + apostrophes.map(char => sentence.text.replace("´", "{char}")) {
    marks = mark_text(sentence, typed)
    expect not marks.is_empty() and count_heard(marks) == marks.size
  }
}

test "whatever the first edition stored, its words are joined into those of the text" (
  pieces: List<Piece>,
) {
  text = "key {write_out(pieces, choice => apostrophes[choice % 6])}".first_bytes(60)
  joined = Sentence(text, "a.wav", ["key"], Map(), :first).words_to_mark(:second)
  expect joined.map(word => word.spelling) == words.split(text, :second)
}

test "a broken word is one key word, and what its key pieces accepted still counts" {
  variants: [(Spelling, Spellings)] = [("rock", ["rok"]), ("n", ["an"])]
  sentence = Sentence("Rock´n´roll", "a.wav", ["rock", "roll"], Map.of_pairs(variants), :first)
  for typed in ["rock´n´roll", "rok'n'roll", "rock'an'roll", "rock", "rok", "roll"] {
    expect mark_text(sentence, typed).map(each => each.is_heard) == [true]
  }

  for typed in ["n", "an", "rock'n'role"] { expect count_heard(mark_text(sentence, typed)) == 0 }
}
