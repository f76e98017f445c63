// These tests break each rule in `State.rules` on purpose. The routes never do, so nothing else
// would notice if a rule were weakened or removed.

// A State with an open study, "pilot", of three sentences. Ann has been dealt "cat".
fn pilot_state() -> State {
  var state = State {}
  state.studies.insert("pilot", pilot())
  for id in ["cat", "hen", "owl"] {
    state.sentences.insert(id, spoken(id))
    state.pools.insert(("pilot", id), spoken(id))
  }

  state.enrollments.insert(("pilot", "ann"), Enrollment { name: "ann" })
  state.trials.insert(("ann", "cat"), first_trial())
  state
}

fn first_trial() -> Trial { Trial { study: "pilot", position: 1, condition: 0 } }

fn pilot() -> Study {
  Study { title: "Pilot", design: Design(["on"], [50, 60], 1) }
}

fn spoken(word: Str) -> Sentence { Sentence("The {word} sat", "{word}.wav", [word], Map()) }

// Returns the name of the rule that refuses this edit, or none if it's allowed. Rae is a
// researcher, and anyone else is a listener.
fn broken_rule(before: State, user_id: Str, make_edit: fn(edit State) fails error.Error) -> Text? {
  role = if user_id == "rae" { roles.researcher } else { roles.listener }
  var after = copy before, tx = saved_state.fake_tx(user_id, Moment.epoch(), role)
  make_edit(edit after)
  saved_state.run_rules(before, after, edit tx)
  tx.broken_rule.map(broken => "{broken.text()}")
}

fn closed_pilot() -> Study {
  Study { ..pilot(), is_closed: true, closed_under: editions.current }
}

fn close_pilot(edit state: State) { state.studies.put("pilot", closed_pilot()) }

test "a new sentence doesn't have another's letters" {
  var before = pilot_state()
  expect broken_rule(before, "rae", state => state.sentences.insert("again", spoken("c'at")))
    == "The bank already has that sentence."

  // One that's already in the bank can still be marked afresh.
  before.sentences.insert("again", spoken("c'at"))
  revised = Sentence("The cat sat", "cat.wav", ["sat"], Map())
  expect broken_rule(before, "rae", state => state.sentences.put("cat", revised)) is none
}

test "a sentence has only one id" {
  rule = "a sentence has only one id"
  var before = pilot_state()
  again = Sentence("The kat sat", "again.wav", ["sat"], Map.of_pairs([("kat", ["cat"])]))
  expect broken_rule(before, "rae", state => state.sentences.insert("again", again)) == rule

  // Only a study's copy of "hen" has this variant.
  varied = Sentence("The hen sat", "hen.wav", ["hen"], Map.of_pairs([("hen", ["henn"])]))
  before.pools.put(("pilot", "hen"), varied)
  expect broken_rule(before, "rae", state => state.sentences.put("hen", varied)) is none
  expect broken_rule(before, "rae", state => state.sentences.insert("henn", spoken("henn"))) == rule
}

test "only researchers change the bank or a study" {
  rule = "only researchers change the bank or a study"
  before = pilot_state()
  expect broken_rule(before, "rae", state => state.sentences.insert("dog", spoken("dog"))) is none
  expect broken_rule(before, "ann", state => state.sentences.insert("dog", spoken("dog"))) == rule
  expect broken_rule(before, "rae", close_pilot) is none
  expect broken_rule(before, "ann", close_pilot) == rule
}

test "a sentence keeps its text, and stays while a study has it" {
  rule = "a sentence keeps its text, and stays while a study has it"
  before = pilot_state()
  for changed in [
    Sentence { ..spoken("dog"), recording: "cat.wav" },
    Sentence { ..spoken("cat"), recording: "b.wav" },
  ] {
    expect broken_rule(before, "rae", state => state.sentences.put("cat", changed)) == rule
  }

  expect broken_rule(before, "rae", state => state.sentences.remove("cat")) == rule
}

test "a study only changes by closing" {
  rule = "a study only changes by closing"
  var before = pilot_state()
  redesigned = Study { ..closed_pilot(), design: Design(["off"], [50, 60], 1) }
  expect broken_rule(before, "rae", state => state.studies.put("pilot", redesigned)) == rule
  close_pilot(edit before)
  expect broken_rule(before, "rae", state => state.studies.put("pilot", pilot())) == rule
  expect broken_rule(before, "rae", state => state.studies.remove("pilot")) == rule
}

test "a study closes under the current edition, and keeps the one that it closed under" {
  rule = "a study only changes by closing"
  var before = pilot_state()
  outdated = Study {
    ..closed_pilot(),
    closed_under: each(Edition.first, Edition.second, Edition.third),
  }

  expect broken_rule(before, "rae", state => state.studies.put("pilot", outdated)) == rule
  before.studies.put("pilot", outdated)
  expect broken_rule(before, "rae", close_pilot) == rule
}

test "a study's sentences are fixed when it begins" {
  rule = "a study's sentences are fixed when it begins"
  before = pilot_state()
  expect broken_rule(before, "rae", state => state.pools.remove(("pilot", "cat"))) == rule
  for id in ["cat", "dog"] {
    expect broken_rule(before, "rae", state => state.pools.put(("pilot", id), spoken("dog")))
      == rule
  }
}

fn begin_study_with(edit state: State, id: Str, sentence: Sentence) {
  state.studies.insert("later", pilot())
  state.pools.insert(("later", id), sentence)
}

test "a study's sentences are copies of the bank's" {
  rule = "a study's sentences are copies of the bank's"
  before = pilot_state()
  expect broken_rule(before, "rae", state => begin_study_with(edit state, "cat", spoken("cat")))
    is none
  id = each("hen", "dog")
  expect broken_rule(before, "rae", state => begin_study_with(edit state, id, spoken("cat")))
    == rule
}

test "a sentence that a listener was dealt is never dealt again or forgotten" {
  rule = "a sentence that a listener was dealt is never dealt again or forgotten"
  before = pilot_state()
  again = Trial { ..first_trial(), position: 2 }
  expect broken_rule(before, "rae", state => state.trials.put(("ann", "cat"), again)) == rule
  expect broken_rule(before, "rae", state => state.trials.remove(("ann", "cat"))) == rule
}

// Each trial is a sentence, its position and its condition.
fn deal_trials(edit state: State, listener: Str, trials: [(Str, Int, Size)]) {
  for (sentence, position, condition) in trials {
    state.trials.insert((listener, sentence), Trial { study: "pilot", position, condition })
  }
}

fn enroll_bob_with(edit state: State, trials: [(Str, Int, Size)]) {
  state.enrollments.insert(("pilot", "bob"), Enrollment { name: "bob" })
  deal_trials(edit state, "bob", trials)
}

fn enroll_bob(edit state: State) { enroll_bob_with(edit state, [("cat", 1, 1), ("hen", 2, 0)]) }

fn deal_to_bob(edit state: State) { state.trials.insert(("bob", "cat"), first_trial()) }

test "researchers enroll listeners for good, while a study is open" {
  rule = "researchers enroll listeners for good, while a study is open"
  var before = pilot_state()
  expect broken_rule(before, "rae", enroll_bob) is none
  expect broken_rule(before, "bob", enroll_bob) == rule
  expect broken_rule(before, "rae", state => state.enrollments.remove(("pilot", "ann"))) == rule
  close_pilot(edit before)
  expect broken_rule(before, "rae", enroll_bob) == rule
  expect broken_rule(before, "rae", deal_to_bob) == rule
}

test "trials are only saved with their enrollment, each in a place of the study's design" {
  rule = "trials are only saved with their enrollment, each in a place of the study's design"
  before = pilot_state()
  expect broken_rule(before, "rae", deal_to_bob) == rule
  expect broken_rule(before, "rae", state => deal_trials(edit state, "ann", [("hen", 2, 1)]))
    == rule
  (position, condition) = each((0, 1), (3, 1), (2, 2))
  trials: [(Str, Int, Size)] = [("cat", 1, 0), ("hen", position, Size(condition))]
  expect broken_rule(before, "rae", state => enroll_bob_with(edit state, trials)) == rule
}

test "a trial's sentence is one of its study's" {
  expect broken_rule(pilot_state(), "rae", state => enroll_bob_with(edit state, [
    ("cat", 1, 0),
    ("dog", 2, 1),
  ])) == "a trial's sentence is one of its study's"
}

test "an enrollment has every condition equally often" {
  rule = "an enrollment has every condition equally often"
  before = pilot_state()
  trials: [(Str, Int, Size)] = [("cat", 1, 0), ("hen", 2, 1), ("owl", 2, 1)]
  for count in 0..=3 {
    expect broken_rule(before, "rae", state => enroll_bob_with(edit state, trials[..count]))
      == if count == 2 { none } else { some(rule) }
  }

  same: Size = each(0, 1)
  expect broken_rule(before, "rae", state => enroll_bob_with(edit state, [
    ("cat", 1, same),
    ("hen", 2, same),
  ])) == rule
}

fn put_answer(edit state: State, sentence: Str, sealed_by: Str, typed: Typed) {
  state.answers.put(("pilot", "ann", sentence), Private(sealed_by, Answer { typed }))
}

test "an answer is never changed or removed" {
  rule = "an answer is never changed or removed"
  var before = pilot_state()
  put_answer(edit before, "cat", "pilot", "hat")
  expect broken_rule(before, "ann", state => put_answer(edit state, "cat", "pilot", "cat")) == rule
  expect broken_rule(before, "ann", state => state.answers.remove(("pilot", "ann", "cat"))) == rule
}

test "listeners answer their own trials, under the seal of an open study" {
  rule = "listeners answer their own trials, under the seal of an open study"
  var before = pilot_state()
  expect broken_rule(before, "ann", state => put_answer(edit state, "cat", "pilot", "")) is none
  expect broken_rule(before, "bob", state => put_answer(edit state, "cat", "pilot", "")) == rule
  expect broken_rule(before, "ann", state => put_answer(edit state, "dog", "pilot", "")) == rule
  expect broken_rule(before, "ann", state => put_answer(edit state, "cat", "other", "")) == rule
  close_pilot(edit before)
  expect broken_rule(before, "ann", state => put_answer(edit state, "cat", "pilot", "")) == rule
}
