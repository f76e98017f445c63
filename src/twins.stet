// The rule that a sentence has only one id. What a listener has heard is known by its id, so with
// two they could be dealt it twice.
//
// A sentence has a row in the bank, and a copy in each study that has it. This file takes those
// together, and twin_words.stet reads a single one. That also says why words are counted backward.
part of state

// Whether no two ids stand for the same sentence, in any mix of the spellings that are listed.
pub spec fn State.has_no_twins(self) -> Bool {
  every one: Text {
    every other: Text { one == other or not @are_twins(one, other) }
  }
}

// Whether both can be written with the same words.
spec fn State.are_twins(self, one: Str, other: Str) -> Bool {
  0 < @word_count(one) == @word_count(other) and every back in 0..@word_count(one) {
    any spelling: Text {
      @lists(one, back, spelling) and @lists(other, back, spelling)
    }
  }
}

spec fn State.word_count(self, id: Str) -> Int { @sentences.row(id)?.word_count() else 0 }

// Whether the bank or any study has this spelling for that word of the sentence.
spec fn State.lists(self, id: Str, back: Int, spelling: Str) -> Bool {
  (@sentences.row(id) is some(found) and found.lists(back, spelling)) or any study: Text {
    @pools.row((study, id)) is some(found) and found.lists(back, spelling)
  }
}

// The index isn't unique, and only new rows are checked, since an older bank may have such a pair.
// This is the one rule that a request may break, and it then gets 409 with the message.
fn check_new_letters(before: State, after: State, edit tx: Tx) {
  holds = after.sentences.all_changes(before.sentences, (_, was, now) => match (was, now) {
    (none, some(added)) => after.sentences.count_by(it => it.letters, added.letters()) == 1
    else => true
  })

  tx.guard_rule(
    "a new sentence doesn't have another's letters",
    holds,
    message: "The bank already has that sentence.",
  )
}

fn check_no_twins(before: State, after: State, edit tx: Tx) {
  holds = after.sentences.all_changes(before.sentences, (id, _, _) => not after.has_twin(id))
  kept = tx.keeps_rule("a sentence has only one id", holds)
  proved require kept
}

// Whether the bank also has this sentence under another id. The studies' copies count, since they
// may list spellings that the bank has since dropped.
pub fn State.has_twin(self, id: Str) -> Bool {
  claim result == any other: Text { other != id and @are_twins(id, other) }

  spellings = @spellings_of(id)
  endings = spellings.first() else return false
  prove every other: Text {
    if @are_twins(id, other) {
      any ending: Text { endings.has(ending) and @lists(other, 0, ending) }
    }
  }

  // A twin has to share a spelling of the last word, so the indexes narrow the search to those.
  var candidates = Set<Text>()
  for ending in endings {
    invariant every done in endings {
      every other: Text {
        if not _rest.has(done) and @lists(other, 0, done) { candidates.has(other) }
      }
    }

    candidates.add_all(@ending_with(ending))
  }

  prove every other: Text {
    if @are_twins(id, other) { candidates.has(other) }
  }

  candidates.any(other => other != id and @can_be_written(other, spellings))
}

// Returns all that's listed for each of the sentence's words, from the last to the first.
fn State.spellings_of(self, id: Str) -> List<Set<Text>> {
  claim result.size == @word_count(id)
  claim every back, listed in result {
    every spelling: Text { listed.has(spelling) == @lists(id, back, spelling) }
  }

  var spellings = @sentences.read(id, found => found.spellings()) else return []
  copies = @copies_of(id)
  for done, key in copies {
    invariant every back, listed in spellings {
      every spelling: Text {
        listed.has(spelling)
          == ((@sentences.row(id) is some(found) and found.lists(back, spelling))
            or any each in copies[..done] {
              @pools.row(each) is some(found) and found.lists(back, spelling)
            })
      }
    }

    more = @pools.read(key, found => found.spellings()) else panic("the index has its key")
    spellings =
      List.filled_by(spellings.size, back => spellings[back].union(more.get(back) else Set()))
  }

  spellings
}

fn State.copies_of(self, id: Str) -> List<(Text, Text)> {
  claim every key: (Text, Text) {
    result.has(key) == (key.1 == id and @pools.row(key) is not none)
  }

  @pools.all_with_key(it => it.sentence, id).keys()
}

// Returns the ids of the sentences whose last word may be spelled this way.
fn State.ending_with(self, spelling: Str) -> Set<Text> {
  claim every id: Text { result.has(id) == @lists(id, 0, spelling) }

  var ids = Set.of(@sentences.all_with_key(it => it.last_word, spelling).keys())
  copies = @pools.all_with_key(it => it.last_word, spelling).keys()
  prove every key: (Text, Text) {
    copies.has(key) == (@pools.row(key) is some(found) and found.lists(0, spelling))
  }

  for done, key in copies {
    invariant every id: Text {
      ids.has(id)
        == ((@sentences.row(id) is some(found) and found.lists(0, spelling))
          or any each in copies[..done] { each.1 == id })
    }

    ids.add(key.1)
  }

  ids
}

// Whether each of the sentence's words has one of these spellings, from the last to the first.
fn State.can_be_written(self, id: Str, spellings: [Set<Text>]) -> Bool {
  claim result
    == (@sentences.row(id) is not none
      and @word_count(id) == spellings.size
      and every back, wanted in spellings {
        any spelling: Text { wanted.has(spelling) and @lists(id, back, spelling) }
      })

  // Each word needs a match in the bank's row, or failing that in any copy. Gathering them all with
  // `spellings_of` would be simpler, but too slow for a sentence that's in hundreds of studies.
  unlike_in_bank = @words_unlike_in_bank(id, spellings) else return false
  copies = @copies_of(id)
  unlike_in_bank.all(back => copies.any(key => @copy_lists_any(key, back, spellings[back])))
}

// Returns none if the bank doesn't have the sentence, or if it has a different number of words.
fn State.words_unlike_in_bank(self, id: Str, spellings: [Set<Text>]) -> List<Size>? {
  try @sentences.read(id, found => found.words_unlike(spellings))
}

fn State.copy_lists_any(self, key: (Text, Text), back: Size, wanted: Set<Text>) -> Bool {
  @pools.read(key, found => found.lists_any(back, wanted)) == true
}

// A change is only checked for the bank's rows that it saves, and this shows that that's enough.
pub proof fn twins_never_get_in(before: State, after: State) {
  claim State {}.has_no_twins()
  claim if before.has_no_twins() and adds_only_new(before, after) and only_copies(before, after) {
    after.has_no_twins()
  }
}

spec fn adds_only_new(before: State, after: State) -> Bool {
  every id: Text {
    if after.sentences.row(id) != before.sentences.row(id) {
      every other: Text { other == id or not after.are_twins(id, other) }
    }
  }
}

spec fn only_copies(before: State, after: State) -> Bool {
  every key: (Text, Text) {
    after.pools.row(key) == before.pools.row(key)
      or after.pools.row(key) == after.sentences.row(key.1)
  }
}
