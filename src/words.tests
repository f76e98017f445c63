test "case and punctuation are dropped, and an apostrophe inside a word is kept" {
  edition = each(Edition.all)
  expect split("  The GREY cat,sat… (twice)!\n", edition) == ["the", "grey", "cat", "sat", "twice"]
  expect split("We’ll say 'well-done' 2 times", edition)
    == ["we'll", "say", "well", "done", "2", "times"]
  expect split("CAFE\u{301} Straße wa\u{ad}ter", edition) == split("café STRASSE water", edition)
  expect split("नमस्ते दुनिया", edition).size == 2
  expect split(" ?! '' ", edition).is_empty()
}

test "a single word is neither two nor none" {
  edition = each(Edition.all)
  expect single("Grey.", edition) == "grey"
  expect single("ice cream", edition) is none and single("", edition) is none
}

// The capital of ı is I, which is taken for i, since a text doesn't say its language.
test "every letter but ı is the same as its capital and its small form" {
  for code in u32(0)..0x2_0000 {
    char = Char.of(code) else continue
    others = [unicode.upper_char(char), unicode.lower_char(char)].filter(other => other != char)
    for other in others {
      expect (split("a{char}b", editions.current) == split("a{other}b", editions.current))
        == (char != 'ı')
    }
  }
}
