pub fn marked(
  text: SentenceText,
  key_words: KeyWords,
  variants: [(Spelling, Spellings)],
) -> Sentence {
  Sentence(text, "a.wav", key_words, Map.of_pairs(variants))
}

test "key words and variants are found whatever their case" {
  expect marked("The Grey cat.", ["GREY"], [("grey", ["Gray"])]).words == [
    Word { spelling: "the", is_key: false },
    Word { spelling: "grey", is_key: true, variants: ["gray"] },
    Word { spelling: "cat", is_key: false },
  ]
}

test "a word that's spoken twice is two key words" {
  expect key_words_in(marked("Dog eats dog", ["dog", "dog"], []).words) == ["dog", "dog"]
}

test "marking that can't be applied is refused" {
  expect marked("The cat", ["dog"], []) fails error.Error { status: 400, .. }
  expect marked("The cat", ["the cat"], []) fails error.Error { status: 400, .. }
  expect marked("?", ["?"], []) fails error.Error { status: 400, .. }
  expect marked("The cat", ["cat"], [("dog", ["dawg"])]) fails error.Error { status: 400, .. }
  expect marked("The cat", ["cat"], [("cat", ["k at"])]) fails error.Error { status: 400, .. }
  expect marked("A cat", ["cat"], [("cat", []), ("Cat", [])]) fails error.Error { status: 400, .. }
}

test "a sentence has at most 30 words" {
  expect marked("la ".repeat(30), ["la"], []).words.size == 30
  expect marked("la ".repeat(31), ["la"], []) fails error.Error { status: 400, .. }
}
