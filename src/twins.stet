// The rule that a sentence has only one id. What a listener has heard is known by its id, so with
// two they could be dealt it twice.
part of state

// Whether no two ids stand for the same sentence, in any mix of the spellings that are listed.
pub spec fn State.has_no_twins(self) -> Bool {
  every one: Text {
    every other: Text { one == other or not @are_twins(one, other) }
  }
}

// Whether both can be written with the same words.
spec fn State.are_twins(self, one: Str, other: Str) -> Bool {
  0 < @word_count(one) == @word_count(other)
    and every back in 0..@word_count(one) {
      any spelling: Text { @lists(one, back, spelling) and @lists(other, back, spelling) }
    }
}

spec fn State.word_count(self, id: Str) -> Int { @sentences.row(id)?.word_count() else 0 }

// Whether the bank or any study has this spelling for that word of the sentence.
spec fn State.lists(self, id: Str, back: Int, spelling: Str) -> Bool {
  (@sentences.row(id) is some(found) and found.lists(back, spelling))
    or any study: Text { @pools.row((study, id)) is some(found) and found.lists(back, spelling) }
}

pub spec fn State.has_alike(self, id: Str, sentence: Sentence) -> Bool {
  (any other: Text {
    other != id and @sentences.row(other) is some(found) and are_alike(found, sentence)
  })
    or any key: (Text, Text) {
      key.1 != id and @pools.row(key) is some(found) and are_alike(found, sentence)
    }
}

// The index isn't unique, and only new rows are checked, since an older bank may have such a pair.
fn adds_new_letters(before: State, after: State) -> Bool {
  after.sentences.all_changes(before.sentences, (_, was, now) => match (was, now) {
    (none, some(added)) => after.sentences.count_by(it => it.letters, added.letters()) == 1
    else => true
  })
}

fn adds_no_twins(before: State, after: State) -> Bool {
  after.sentences.all_changes(before.sentences, (id, _, now) => {
    not (now is some(sentence) and after.has_twin(id, sentence))
  })
}

// Whether this sentence is known under some id other than `id`. A study's copy counts, since it may
// list a spelling that the bank has since dropped.
pub fn State.has_twin(self, id: Str, sentence: Sentence) -> Bool {
  claim result == @has_alike(id, sentence)

  for spelling in sentence.last_spellings() {
    if @bank_has_twin(spelling, id, sentence) or @a_study_has_twin(spelling, id, sentence) {
      return true
    }
  }

  false
}

fn State.bank_has_twin(self, last_word: Str, id: Str, sentence: Sentence) -> Bool {
  claim result == any other: Text {
    other != id
      and @sentences.row(other) is some(found)
      and found.may_end_with(last_word)
      and are_alike(found, sentence)
  }

  ids = @sentences.all_with_key(it => it.last_word, last_word).keys()
  ids.any(
    other => other != id and @sentences.read(other, found => found.sounds_like(sentence)) == true
  )
}

fn State.a_study_has_twin(self, last_word: Str, id: Str, sentence: Sentence) -> Bool {
  claim result == any key: (Text, Text) {
    key.1 != id
      and @pools.row(key) is some(found)
      and found.may_end_with(last_word)
      and are_alike(found, sentence)
  }

  keys = @pools.all_with_key(it => it.last_word, last_word).keys()
  keys.any(key => key.1 != id and @pools.read(key, found => found.sounds_like(sentence)) == true)
}

// A change is only checked for the bank's rows that it saves, and this shows that that's enough.
pub proof fn twins_never_get_in(before: State, after: State) {
  claim State {}.has_no_twins()
  claim if before.has_no_twins() and adds_only_new(before, after) and only_copies(before, after) {
    after.has_no_twins()
  }
}

spec fn adds_only_new(before: State, after: State) -> Bool {
  every id: Text {
    if after.sentences.row(id) is some(sentence) and before.sentences.row(id) != sentence {
      not after.has_alike(id, sentence)
    }
  }
}

spec fn only_copies(before: State, after: State) -> Bool {
  every key: (Text, Text) {
    after.pools.row(key) == before.pools.row(key)
      or after.pools.row(key) == after.sentences.row(key.1)
  }
}
