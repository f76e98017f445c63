// The stored data. Rows are kept in memory, and each change is synced to a log on disk before its
// response is sent. rules.stet lists the rules that every change has to follow.
part indexes, queries, rules
part answer_rules, balance, enrollment_rules, setup_rules, twins

import error
import server/private_rows { Private }
import server/saved_state { Tx }
import server/store
import ./dealing { Turn }
import ./design { Design }
import ./editions { Edition }
import ./roles
import ./sentence { Sentence }

pub type Title = Text where 1 <= it.size <= 200

// `closed_under` means nothing while it's open. Studies that closed before there were editions have
// the default.
pub data Study {
  title: Title,
  design: Design,
  is_closed: Bool = false,
  closed_under: Edition = :first,
}

pub data Enrollment { name: Text }

// One sentence of a listener's playlist. Positions count from 1.
pub data Trial { study: Text, position: Int, condition: Size }

pub type Typed = Text where it.size <= 400
pub data Answer { typed: Typed }

pub type Enrollments = store.Table<(Text, Text), Enrollment, store.InMemory, EnrollmentIndexes>

pub type State {
  // The institute's bank of sentences, by id.
  pub sentences: store.Table<Text, Sentence, store.InMemory, SentenceIndexes> = store.Table(),

  pub studies: store.Table<Text, Study> = store.Table(),

  // Each study's sentences, marked as they were when it began, by study and sentence.
  pub pools: store.Table<(Text, Text), Sentence, store.InMemory, PoolIndexes> = store.Table(),
  pub turns: store.Table<(Text, Text), Turn> = store.Table(),  // by study and sentence

  // By study and listener.
  pub enrollments: Enrollments = store.Table(),

  // By listener and sentence. The key leaves out the study, so that there's no room to give a
  // listener a sentence twice.
  pub trials: store.Table<(Text, Text), Trial, store.InMemory, TrialIndexes> = store.Table(),

  // By study, listener and sentence. Each is private to its study, which seals it.
  pub answers: store.Table<(Text, Text, Text), Private<Answer>> = store.Table(),
}

pub State is store.Tables

pub const database = saved_state.Database<State>.new()
