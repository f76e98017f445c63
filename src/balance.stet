// The rule that a playlist is saved with every condition equally often.
part of state

fn check_balanced(before: State, after: State, edit tx: Tx) {
  holds = after.enrollments.all_changes(before.enrollments, ((study, listener), _, _) => {
    after.studies.get(study) is some(found) and after.is_balanced(study, listener, found.design)
  })

  tx.guard_rule("an enrollment has every condition equally often", holds)
  if not tx.skips_proof {
    proved require if before.is_valid() { holds }
  }
}

pub spec fn State.has_balanced_playlist(self, study: Str, listener: Str, design: Design) -> Bool {
  every condition in 0..design.condition_count() {
    @trial_keys_in(study, listener, condition).size == design.repeats
  }
}

fn State.is_balanced(self, study: Str, listener: Str, design: Design) -> Bool {
  claim result == @has_balanced_playlist(study, listener, design)

  for condition in 0..design.condition_count() {
    if @trials_in(study, listener, condition) != design.repeats { return false }
  }

  true
}

// Counts the trials of a listener's playlist that are in this condition.
fn State.trials_in(self, study_id: Str, listener_id: Str, condition: Int) -> Int {
  claim result == min(@trial_keys_in(study_id, listener_id, condition).size, 1 << 50)

  proof { unfold @trial_keys_in(study_id, listener_id, condition) }
  @trials.count_by(it => it.condition, (study_id, listener_id, condition))
}

pub spec fn State.trial_keys_in(
  self,
  study_id: Str,
  listener_id: Str,
  condition: Int,
) -> [(Text, Text)] {
  opaque

  claim result.all_distinct(key => key)
  claim every key: (Text, Text) {
    result.has(key)
      == (key.0 == listener_id
        and @trials.row(key) is some(trial)
        and trial.study == study_id
        and trial.condition == condition)
  }

  @trials.contents()
    .filter(
      (key, trial) => key.0 == listener_id
        and trial.study == study_id
        and trial.condition == condition
    )
    .keys()
}
