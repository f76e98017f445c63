import ./state { State }

fn marked(text: SentenceText, key_words: KeyWords, variants: [(Spelling, Spellings)]) -> Sentence {
  Sentence(text, "a.wav", key_words, Map.of_pairs(variants))
}

test "key words and variants are found whatever their case" {
  expect marked("The Grey cat.", ["GREY"], [("grey", ["Gray"])]).words == [
    Word { spelling: "the", is_key: false },
    Word { spelling: "grey", is_key: true, variants: ["gray"] },
    Word { spelling: "cat", is_key: false },
  ]
}

test "a word that's spoken twice is two key words" {
  expect key_words_in(marked("Dog eats dog", ["dog", "dog"], []).words) == ["dog", "dog"]
}

test "marking that can't be applied is refused" {
  expect marked("The cat", ["dog"], []) fails error.Error { status: 400, .. }
  expect marked("The cat", ["the cat"], []) fails error.Error { status: 400, .. }
  expect marked("?", ["?"], []) fails error.Error { status: 400, .. }
  expect marked("The cat", ["cat"], [("dog", ["dawg"])]) fails error.Error { status: 400, .. }
  expect marked("The cat", ["cat"], [("cat", ["k at"])]) fails error.Error { status: 400, .. }
  expect marked("A cat", ["cat"], [("cat", []), ("Cat", [])]) fails error.Error { status: 400, .. }
}

test "a sentence has at most 30 words" {
  expect marked("la ".repeat(30), ["la"], []).words.size == 30
  expect marked("la ".repeat(31), ["la"], []) fails error.Error { status: 400, .. }
}

// Whether a bank that has both takes them for the same sentence.
fn Sentence.sounds_like(self, other: Sentence) -> Bool {
  var state = State {}
  state.sentences.insert("one", self)
  state.sentences.insert("other", Sentence { ..other, recording: "b.wav" })
  state.has_twin("one")
}

test "sentences sound alike if each pair of words shares a spelling" {
  grey = marked("The grey cat.", ["cat"], [("grey", ["gray"])])
  gray = marked("the GRAY cat", ["gray"], [])
  expect grey.sounds_like(gray) and gray.sounds_like(grey)
  expect not grey.sounds_like(marked("The grey cap", ["cap"], []))
  expect not grey.sounds_like(marked("The grey cat sat", ["cat"], []))
  expect not grey.sounds_like(marked("The cat grey", ["cat"], []))
}

test "a sentence's letters run together, but its numbers don't" {
  expect marked("It's 1.5 kg, or 3 1/3 lb.", ["kg"], []).letters() == "its1 5kgor3 1 3lb"
}

test "a sentence that was stored with broken words sounds like any spelling that it accepted" {
  stored = Sentence("It´s Jon´s", "a.wav", ["jon"], Map.of_pairs([("jon", ["john"])]), :first)
  for text in ["It's Jon's", "It´s John´s"] {
    added = marked(text, ["it's"], [])
    expect stored.sounds_like(added) and added.sounds_like(stored)
    expect stored.last_spellings().has(added.last_spellings()[0])
  }

  expect not stored.sounds_like(marked("It's Jon", ["jon"], []))
}
