// The rules for saving answers. seal.stet says when they may be read.
part of state

fn check_answers_kept(before: State, after: State, edit tx: Tx) {
  holds = after.answers.all_old_rows(before.answers, _ => false)
  kept = tx.keeps_rule("an answer is never changed or removed", holds)
  proved require kept
}

fn check_answered_under_seal(before: State, after: State, edit tx: Tx) {
  holds = after.answers.all_changes(before.answers, ((study, listener, sentence), _, now) => {
    listener == tx.user_id
      and not is_researcher(tx)
      and before.is_open(study)
      and before.trials.get((listener, sentence))?.study == study
      and now?.owner == study
  })

  kept = tx.keeps_rule("listeners answer their own trials, under the seal of an open study", holds)
  proved require kept
}
