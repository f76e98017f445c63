// The stored data, and the rules that it follows. Rows are kept in memory, and each change is
// synced to a log on disk before its response is sent.
part balance, twins

import error
import server/private_rows { Private }
import server/saved_state { Tx }
import server/store
import ./dealing { Turn }
import ./design { Design }
import ./editions { Edition }
import ./roles
import ./sentence { Sentence }

pub type Title = Text where 1 <= it.size <= 200

// `closed_under` means nothing while it's open. Studies that closed before there were editions have
// the default.
pub data Study {
  title: Title,
  design: Design,
  is_closed: Bool = false,
  closed_under: Edition = :first,
}

pub data Enrollment { name: Text }

// One sentence of a listener's playlist. Positions count from 1.
pub data Trial { study: Text, position: Int, condition: Size }

pub type Typed = Text where it.size <= 400
pub data Answer { typed: Typed }

pub data SentenceIndexes {
  recording: store.Index<Text>,
  letters: store.Index<Text>,
  last_word: store.Index<Text>,
}

pub SentenceIndexes is store.Indexes<Text, Sentence> {
  fn add_keys(edit self, _id: Text, sentence: Sentence) {
    claim every spelling: Text {
      @last_word.has(spelling)
        == ((old self).last_word.has(spelling) or sentence.lists(0, spelling))
    }

    @recording.add_unique(sentence.recording)
    @letters.add(sentence.letters())
    for spelling in sentence.last_spellings() { @last_word.add(spelling) }
  }
}

pub data PoolIndexes { sentence: store.Index<Text>, last_word: store.Index<Text> }

pub PoolIndexes is store.Indexes<(Text, Text), Sentence> {
  fn add_keys(edit self, key: (Text, Text), sentence: Sentence) {
    claim every id: Text {
      @sentence.has(id) == ((old self).sentence.has(id) or id == key.1)
    }

    claim every spelling: Text {
      @last_word.has(spelling)
        == ((old self).last_word.has(spelling) or sentence.lists(0, spelling))
    }

    @sentence.add(key.1)
    for spelling in sentence.last_spellings() { @last_word.add(spelling) }
  }
}

pub data EnrollmentIndexes { listener: store.Index<Text> }

pub EnrollmentIndexes is store.Indexes<(Text, Text), Enrollment> {
  fn add_keys(edit self, key: (Text, Text), _enrollment: Enrollment) { @listener.add(key.1) }
}

pub type Enrollments = store.Table<(Text, Text), Enrollment, store.InMemory, EnrollmentIndexes>

// Both begin with the trial's study and its listener. Its place ends with its position.
pub data TrialIndexes {
  place: store.Index<(Text, Text, Int)>,
  condition: store.Index<(Text, Text, Int)>,
}

pub TrialIndexes is store.Indexes<(Text, Text), Trial> {
  fn add_keys(edit self, key: (Text, Text), trial: Trial) {
    @place.add_unique((trial.study, key.0, trial.position))
    @condition.add((trial.study, key.0, trial.condition))
  }
}

pub type State {
  // The institute's bank of sentences, by id.
  pub sentences: store.Table<Text, Sentence, store.InMemory, SentenceIndexes> = store.Table(),

  pub studies: store.Table<Text, Study> = store.Table(),

  // Each study's sentences, marked as they were when it began, by study and sentence.
  pub pools: store.Table<(Text, Text), Sentence, store.InMemory, PoolIndexes> = store.Table(),
  pub turns: store.Table<(Text, Text), Turn> = store.Table(),  // by study and sentence

  // By study and listener.
  pub enrollments: Enrollments = store.Table(),

  // By listener and sentence. The key leaves out the study, so that there's no room to give a
  // listener a sentence twice.
  pub trials: store.Table<(Text, Text), Trial, store.InMemory, TrialIndexes> = store.Table(),

  // By study, listener and sentence. Each is private to its study, which seals it.
  pub answers: store.Table<(Text, Text, Text), Private<Answer>> = store.Table(),
}

pub State is store.Tables

pub const database = saved_state.Database<State>.new()

pub fn State.study(self, id: Str) -> Study { error.found(@studies.get(id)) }

pub fn State.open_study(self, id: Str) -> Study {
  study = @study(id)
  if study.is_closed {
    fail error.conflict("the study has closed", code: "study_closed")
  }

  study
}

fn State.is_open(self, study_id: Str) -> Bool {
  @studies.get(study_id) is some(study) and not study.is_closed
}

pub fn State.sentence_in(self, study_id: Str, sentence_id: Str) -> Sentence {
  @pools.get((study_id, sentence_id)) else panic("a trial's sentence is one of its study's")
}

pub fn State.listeners_in(self, study_id: Str) -> List<Text> {
  claim every id: Text {
    result.has(id) == (@enrollments.row((study_id, id)) is not none)
  }

  claim result.all_distinct(id => id)

  @enrollments.all().under(study_id).keys().map(key => key.1)
}

// Returns each trial with its sentence's id, in the order that they're played.
pub fn State.playlist(self, study_id: Str, listener_id: Str) -> List<(Text, Trial)> {
  claim every (sentence, trial) in result {
    trial.study == study_id and @trials.row((listener_id, sentence)) == trial
  }

  claim every sentence: Text {
    if @trials.row((listener_id, sentence)) is some(trial) and trial.study == study_id {
      result.has((sentence, trial))
    }
  }

  claim every later in 0..result.size {
    every earlier in 0..later { result[earlier].1.position <= result[later].1.position }
  }

  rows = @trials.all_by(it => it.place).under((study_id, listener_id)).to_list()
  rows.map(((key, trial)) => (key.1, trial))
}

pub fn State.is_in_a_study(self, sentence_id: Str) -> Bool {
  claim result == any study_id: Text { @pools.row((study_id, sentence_id)) is not none }

  @pools.count_by(it => it.sentence, sentence_id) > 0
}

pub State is saved_state.Stored {
  keeps_members = true

  // This runs after every change, whichever route made it. If a rule is broken, nothing is saved.
  fn rules(before: State, after: State, edit tx: Tx) {
    // A new table won't compile until it's listed here.
    State { sentences: _, studies: _, pools: _, turns: _, enrollments: _, trials: _, answers: _ } =
      after

    // A request may break this one, and then gets 409 with the message. The rest are proved.
    tx.guard_rule(
      "a new sentence doesn't have another's letters",
      adds_new_letters(before, after),
      message: "The bank already has that sentence.",
    )

    kept_ids = tx.keeps_rule("a sentence has only one id", adds_no_twins(before, after))
    proved require kept_ids

    kept_by_researchers = tx.keeps_rule(
      "only researchers change the bank or a study",
      is_set_up_by_researchers(before, after, tx),
    )
    proved require kept_by_researchers

    kept_sentences = tx.keeps_rule(
      "a sentence keeps its text, and stays while a study has it",
      keeps_sentences(before, after),
    )
    proved require kept_sentences

    kept_studies = tx.keeps_rule("a study only changes by closing", only_closes(before, after))
    proved require kept_studies

    kept_pools =
      tx.keeps_rule("a study's sentences are fixed when it begins", keeps_pools(before, after))
    proved require kept_pools

    kept_copies =
      tx.keeps_rule("a study's sentences are copies of the bank's", copies_from_bank(before, after))
    proved require kept_copies

    kept_trials = tx.keeps_rule(
      "a sentence that a listener was dealt is never dealt again or forgotten",
      after.trials.all_old_rows(before.trials, _ => false),
    )
    proved require kept_trials

    kept_enrollments = tx.keeps_rule(
      "researchers enroll listeners for good, while a study is open",
      enrolls_in_time(before, after, tx),
    )
    proved require kept_enrollments

    kept_playlists = tx.keeps_rule(
      "trials are only saved with their enrollment, each in a place of the study's design",
      deals_when_enrolling(before, after),
    )
    proved require kept_playlists

    // These two are proved below, of valid states.
    is_from_pool = deals_from_pool(before, after)
    tx.guard_rule("a trial's sentence is one of its study's", is_from_pool)
    is_balanced = enrolls_with_balance(before, after)
    tx.guard_rule("an enrollment has every condition equally often", is_balanced)

    kept_answers = tx.keeps_rule(
      "an answer is never changed or removed",
      after.answers.all_old_rows(before.answers, _ => false),
    )
    proved require kept_answers

    kept_seal = tx.keeps_rule(
      "listeners answer their own trials, under the seal of an open study",
      answers_under_seal(before, after, tx),
    )
    proved require kept_seal

    if not tx.skips_proof {
      proved require if before.is_valid() { after.is_valid() }
      proved require if before.is_valid() { is_from_pool }
      proved require if before.is_valid() { is_balanced }
      proof twins_never_get_in(before, after)
      proved require if before.has_no_twins() { after.has_no_twins() }
    }
  }
}

// What the proofs of the rules need to know about rows that a change doesn't touch.
pub spec fn State.is_valid(self) -> Bool {
  (every key: (Text, Text) {
    if @trials.row(key) is some(trial) { @enrollments.row((trial.study, key.0)) is not none }
  })
    and every key: (Text, Text) {
      if @turns.row(key) is not none { @pools.row(key) is not none }
    }
}

pub proof fn new_state_is_valid() { claim State {}.is_valid() }

fn is_researcher(tx: Tx) -> Bool { tx.role >= roles.researcher }

fn is_set_up_by_researchers(before: State, after: State, tx: Tx) -> Bool {
  after.sentences.all_changes(before.sentences, (_, _, _) => is_researcher(tx))
    and after.studies.all_changes(before.studies, (_, _, _) => is_researcher(tx))
}

// What a listener has heard is known by its id, so an id has to keep its meaning.
fn keeps_sentences(before: State, after: State) -> Bool {
  after.sentences.all_changes(before.sentences, (id, was, now) => match (was, now) {
    (some(earlier), some(later)) =>
      earlier.text == later.text and earlier.recording == later.recording
    (some(_), none) => not after.is_in_a_study(id)
    (none, _) => true
  })
}

fn only_closes(before: State, after: State) -> Bool {
  after.studies.all_changes(before.studies, (_, was, now) => {
    study = was else return true
    now == study
      or (not study.is_closed
        and now == Study { ..study, is_closed: true, closed_under: editions.current })
  })
}

fn keeps_pools(before: State, after: State) -> Bool {
  after.pools.all_changes(before.pools, ((study, _), _, _) => not before.studies.has(study))
}

// With the next, this ties what a listener is played to the bank's id that's recorded for it.
fn copies_from_bank(before: State, after: State) -> Bool {
  after.pools.all_changes(before.pools, ((_, id), _, now) => now == after.sentences.get(id))
}

fn deals_from_pool(before: State, after: State) -> Bool {
  after.trials.all_changes(before.trials, ((_, sentence), _, now) => {
    now is none or (now is some(trial) and after.pools.has((trial.study, sentence)))
  })
}

fn enrolls_in_time(before: State, after: State, tx: Tx) -> Bool {
  is_enrolled_in_time = after.enrollments.all_changes(before.enrollments, ((study, _), was, _) => {
    was is none and is_researcher(tx) and before.is_open(study)
  })

  is_enrolled_in_time
    and after.trials.all_new_values(before.trials, trial => trial.study, id => before.is_open(id))
}

fn answers_under_seal(before: State, after: State, tx: Tx) -> Bool {
  after.answers.all_changes(before.answers, ((study, listener, sentence), _, now) => {
    listener == tx.user_id
      and not is_researcher(tx)
      and before.is_open(study)
      and before.trials.get((listener, sentence))?.study == study
      and now?.owner == study
  })
}
