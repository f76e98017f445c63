// The stored data, and the rules that it follows. Rows are kept in memory, and each change is
// synced to a log on disk before its response is sent.
import server/saved_state { Tx }
import server/store
import ./roles
import ./sentence { Sentence }

pub type State {
  // The institute's bank of sentences, by id.
  pub sentences: store.Table<Text, Sentence> = store.Table(),
}

pub State is store.Tables

pub const database = saved_state.Database<State>.new()

pub State is saved_state.Stored {
  keeps_members = true

  // This runs after every change, whichever route made it. If a rule is broken, nothing is saved.
  fn rules(before: State, after: State, edit tx: Tx) {
    // A new table won't compile until it's listed here.
    State { sentences } = after

    is_researcher = tx.role >= roles.researcher
    by_researchers = sentences.all_changes(before.sentences, (_, _, _) => is_researcher)
    tx.guard_rule("only researchers change the bank", by_researchers)
  }
}
