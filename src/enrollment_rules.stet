// The rules for enrolling a listener, and for the trials that they're dealt.
part of state

fn check_trials_kept(before: State, after: State, edit tx: Tx) {
  holds = after.trials.all_old_rows(before.trials, _ => false)
  kept =
    tx.keeps_rule("a sentence that a listener was dealt is never dealt again or forgotten", holds)
  proved require kept
}

fn check_enrolled_in_time(before: State, after: State, edit tx: Tx) {
  is_enrolled_in_time = after.enrollments.all_changes(before.enrollments, ((study, _), was, _) => {
    was is none and is_researcher(tx) and before.is_open(study)
  })

  holds = is_enrolled_in_time
    and after.trials.all_new_values(before.trials, trial => trial.study, id => before.is_open(id))
  kept = tx.keeps_rule("researchers enroll listeners for good, while a study is open", holds)
  proved require kept
}

// A playlist never gains a trial afterward, so one that's saved balanced stays that way.
fn check_dealt_when_enrolling(before: State, after: State, edit tx: Tx) {
  holds = after.trials.all_changes(before.trials, ((listener, _), _, now) => {
    trial = now else return true
    design = (after.studies.get(trial.study) else return false).design
    not before.enrollments.has((trial.study, listener))
      and after.enrollments.has((trial.study, listener))
      and 1 <= trial.position <= design.playlist_size()
      and trial.condition < design.condition_count()
  })

  kept = tx.keeps_rule(
    "trials are only saved with their enrollment, each in a place of the study's design",
    holds,
  )
  proved require kept
}

fn check_dealt_from_pool(before: State, after: State, edit tx: Tx) {
  holds = after.trials.all_changes(before.trials, ((_, sentence), _, now) => {
    now is none or (now is some(trial) and after.pools.has((trial.study, sentence)))
  })

  tx.guard_rule("a trial's sentence is one of its study's", holds)
  if not tx.skips_proof {
    proved require if before.is_valid() { holds }
  }
}
