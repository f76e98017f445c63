// The list of the rules that every change has to follow. Each is a function that has both its name
// and its check. One that ends with `proved require` is also proved of every route. If that proof
// needs `is_valid`, the rule calls `guard_rule`, since `keeps_rule` would ask for it of any state.
part of state

pub State is saved_state.Stored {
  keeps_members = true

  // This runs after every change, whichever route made it. If a rule is broken, nothing is saved.
  fn rules(before: State, after: State, edit tx: Tx) {
    // A new table won't compile until it's listed here.
    State { sentences: _, studies: _, pools: _, turns: _, enrollments: _, trials: _, answers: _ } =
      after

    // twins.stet
    check_new_letters(before, after, edit tx)
    check_no_twins(before, after, edit tx)

    // setup_rules.stet
    check_set_up_by_researchers(before, after, edit tx)
    check_sentences_kept(before, after, edit tx)
    check_only_closing(before, after, edit tx)
    check_pools_kept(before, after, edit tx)
    check_copied_from_bank(before, after, edit tx)

    // enrollment_rules.stet
    check_trials_kept(before, after, edit tx)
    check_enrolled_in_time(before, after, edit tx)
    check_dealt_when_enrolling(before, after, edit tx)
    check_dealt_from_pool(before, after, edit tx)

    // balance.stet
    check_balanced(before, after, edit tx)

    // answer_rules.stet
    check_answers_kept(before, after, edit tx)
    check_answered_under_seal(before, after, edit tx)

    if not tx.skips_proof {
      proved require if before.is_valid() { after.is_valid() }
      proof twins_never_get_in(before, after)
      proved require if before.has_no_twins() { after.has_no_twins() }
    }
  }
}

// What the proofs of the rules need to know about rows that a change doesn't touch.
pub spec fn State.is_valid(self) -> Bool {
  (every key: (Text, Text) {
    if @trials.row(key) is some(trial) { @enrollments.row((trial.study, key.0)) is not none }
  })
    and every key: (Text, Text) {
      if @turns.row(key) is not none { @pools.row(key) is not none }
    }
}

pub proof fn new_state_is_valid() { claim State {}.is_valid() }

fn is_researcher(tx: Tx) -> Bool { tx.role >= roles.researcher }
