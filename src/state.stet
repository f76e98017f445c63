// The stored data, and the rules that it follows. Rows are kept in memory, and each change is
// synced to a log on disk before its response is sent.
import server/saved_state { Tx }
import server/store
import ./roles
import ./sentence { Sentence }

pub data SentenceIndexes { recording: store.Index<Text>, last_word: store.Index<Text> }

pub SentenceIndexes is store.Indexes<Text, Sentence> {
  fn add_keys(edit self, _id: Text, sentence: Sentence) {
    @recording.add_unique(sentence.recording)
    for spelling in sentence.last_spellings() { @last_word.add(spelling) }
  }
}

pub type State {
  // The institute's bank of sentences, by id.
  pub sentences: store.Table<Text, Sentence, store.InMemory, SentenceIndexes> = store.Table(),
}

pub State is store.Tables

pub const database = saved_state.Database<State>.new()

// Whether the bank has this sentence under some id other than `id`. With two ids for one sentence,
// a listener could be dealt both.
pub fn State.has_twin(self, id: Str, sentence: Sentence) -> Bool {
  for spelling in sentence.last_spellings() {
    for row in @sentences.all_with_key(it => it.last_word, spelling) {
      if row.key() != id and row.value().sounds_like(sentence) { return true }
    }
  }

  false
}

pub State is saved_state.Stored {
  keeps_members = true

  // This runs after every change, whichever route made it. If a rule is broken, nothing is saved.
  fn rules(before: State, after: State, edit tx: Tx) {
    // A new table won't compile until it's listed here.
    State { sentences } = after

    is_researcher = tx.role >= roles.researcher
    by_researchers = sentences.all_changes(before.sentences, (_, _, _) => is_researcher)
    tx.guard_rule("only researchers change the bank", by_researchers)

    no_twins = sentences.all_changes(before.sentences, (id, _, new) => {
      not (new is some(sentence) and after.has_twin(id, sentence))
    })

    tx.guard_rule(
      "the bank has each sentence once",
      no_twins,
      message: "The bank already has that sentence.",
    )
  }
}
