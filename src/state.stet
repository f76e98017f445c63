// The stored data, and the rules that it follows. Rows are kept in memory, and each change is
// synced to a log on disk before its response is sent.
import error
import server/saved_state { Tx }
import server/store
import ./design { Design }
import ./roles
import ./sentence { Sentence }

pub type Title = Text where 1 <= it.size <= 200
pub data Study { title: Title, design: Design, is_closed: Bool = false }

pub data SentenceIndexes { recording: store.Index<Text>, last_word: store.Index<Text> }

pub SentenceIndexes is store.Indexes<Text, Sentence> {
  fn add_keys(edit self, _id: Text, sentence: Sentence) {
    @recording.add_unique(sentence.recording)
    for spelling in sentence.last_spellings() { @last_word.add(spelling) }
  }
}

pub data PoolIndexes { sentence: store.Index<Text> }

pub PoolIndexes is store.Indexes<(Text, Text), Sentence> {
  fn add_keys(edit self, key: (Text, Text), _sentence: Sentence) { @sentence.add(key.1) }
}

pub type State {
  // The institute's bank of sentences, by id.
  pub sentences: store.Table<Text, Sentence, store.InMemory, SentenceIndexes> = store.Table(),

  pub studies: store.Table<Text, Study> = store.Table(),

  // Each study's sentences, marked as they were when it began, by study and sentence.
  pub pools: store.Table<(Text, Text), Sentence, store.InMemory, PoolIndexes> = store.Table(),
}

pub State is store.Tables

pub const database = saved_state.Database<State>.new()

pub fn State.study(self, id: Str) -> Study { error.found(@studies.get(id)) }

pub fn State.is_in_a_study(self, sentence_id: Str) -> Bool {
  @pools.count_by(it => it.sentence, sentence_id) > 0
}

// Whether the bank has this sentence under some id other than `id`. With two ids for one sentence,
// a listener could be dealt both.
pub fn State.has_twin(self, id: Str, sentence: Sentence) -> Bool {
  for spelling in sentence.last_spellings() {
    for row in @sentences.all_with_key(it => it.last_word, spelling) {
      if row.key() != id and row.value().sounds_like(sentence) { return true }
    }
  }

  false
}

pub State is saved_state.Stored {
  keeps_members = true

  // This runs after every change, whichever route made it. If a rule is broken, nothing is saved.
  fn rules(before: State, after: State, edit tx: Tx) {
    // A new table won't compile until it's listed here.
    State { sentences, studies, pools } = after

    is_researcher = tx.role >= roles.researcher
    by_researchers = sentences.all_changes(before.sentences, (_, _, _) => is_researcher)
      and studies.all_changes(before.studies, (_, _, _) => is_researcher)
    tx.guard_rule("only researchers change the bank or a study", by_researchers)

    no_twins = sentences.all_changes(before.sentences, (id, _, new) => {
      not (new is some(sentence) and after.has_twin(id, sentence))
    })

    tx.guard_rule(
      "the bank has each sentence once",
      no_twins,
      message: "The bank already has that sentence.",
    )

    // What a listener has heard is known by its id, so an id has to keep its meaning.
    same_sentence = sentences.all_changes(before.sentences, (id, was, now) => match (was, now) {
      (some(earlier), some(later)) =>
        earlier.text == later.text and earlier.recording == later.recording
      (some(_), none) => not after.is_in_a_study(id)
      (none, _) => true
    })

    tx.guard_rule("a sentence keeps its text, and stays while a study has it", same_sentence)

    only_closes = studies.all_changes(before.studies, (_, was, now) => {
      was is none or (was is some(study) and now == Study { ..study, is_closed: true })
    })

    tx.guard_rule("a study only changes by closing", only_closes)

    pool_is_fixed =
      pools.all_changes(before.pools, ((study, _), _, _) => not before.studies.has(study))
    tx.guard_rule("a study's sentences are fixed when it begins", pool_is_fixed)
  }
}
