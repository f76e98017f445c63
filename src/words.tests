test "case and punctuation are dropped, and an apostrophe inside a word is kept" {
  edition = each(Edition.all)
  expect split("  The GREY cat,sat… (twice)!\n", edition) == ["the", "grey", "cat", "sat", "twice"]
  expect split("We’ll say 'well-done' 2 times", edition)
    == ["we'll", "say", "well", "done", "2", "times"]
  expect split("CAFE\u{301} Straße wa\u{ad}ter", edition) == split("café STRASSE water", edition)
  expect split("नमस्ते दुनिया", edition).size == 2
  expect split(" ?! '' ", edition).is_empty()
}

test "a single word is neither two nor none" {
  edition = each(Edition.all)
  expect single("Grey.", edition) == "grey"
  expect single("ice cream", edition) is none and single("", edition) is none
}

expect split("don´t `go´", :first) == ["don", "t", "go"]
expect split("don´t `go´", :second) == ["don't", "go"]
