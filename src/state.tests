// These tests break each rule in `State.rules` on purpose. The routes never do, so nothing else
// would notice if a rule were weakened or removed.

// Returns the name of the rule that refuses this edit, or none if it's allowed.
fn broken_rule(before: State, user_id: Str, role: Int, make_edit: fn(edit State)) -> Text? {
  var after = copy before, tx = saved_state.fake_tx(user_id, Moment.epoch(), role)
  make_edit(edit after)
  saved_state.run_rules(before, after, edit tx)
  tx.broken_rule.map(broken => "{broken.text()}")
}

fn cat_sentence() -> Sentence { Sentence("The cat sat", "cat.wav", ["cat"], Map()) }

test "only researchers change the bank" {
  expect broken_rule(State {}, "rae", roles.researcher, state => {
    state.sentences.insert("cat", cat_sentence())
  }) is none

  expect broken_rule(State {}, "ann", roles.listener, state => {
    state.sentences.insert("cat", cat_sentence())
  }) == "only researchers change the bank"
}
