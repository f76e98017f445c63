// The rules for changing the bank and the studies.
part of state

fn check_set_up_by_researchers(before: State, after: State, edit tx: Tx) {
  holds = after.sentences.all_changes(before.sentences, (_, _, _) => is_researcher(tx))
    and after.studies.all_changes(before.studies, (_, _, _) => is_researcher(tx))
  kept = tx.keeps_rule("only researchers change the bank or a study", holds)
  proved require kept
}

// What a listener has heard is known by its id, so an id has to keep its meaning.
fn check_sentences_kept(before: State, after: State, edit tx: Tx) {
  holds = after.sentences.all_changes(before.sentences, (id, was, now) => match (was, now) {
    (some(earlier), some(later)) =>
      earlier.text == later.text and earlier.recording == later.recording
    (some(_), none) => not after.is_in_a_study(id)
    (none, _) => true
  })

  kept = tx.keeps_rule("a sentence keeps its text, and stays while a study has it", holds)
  proved require kept
}

fn check_only_closing(before: State, after: State, edit tx: Tx) {
  holds = after.studies.all_changes(before.studies, (_, was, now) => {
    study = was else return true
    now == study
      or (not study.is_closed
        and now == Study { ..study, is_closed: true, closed_under: editions.current })
  })

  kept = tx.keeps_rule("a study only changes by closing", holds)
  proved require kept
}

fn check_pools_kept(before: State, after: State, edit tx: Tx) {
  holds = after.pools.all_changes(before.pools, ((study, _), _, _) => not before.studies.has(study))
  kept = tx.keeps_rule("a study's sentences are fixed when it begins", holds)
  proved require kept
}

// A trial records only its sentence's id. This rule and `check_dealt_from_pool` make sure that the
// listener is played the sentence that the bank has under that id.
fn check_copied_from_bank(before: State, after: State, edit tx: Tx) {
  holds = after.pools.all_changes(before.pools, ((_, id), _, now) => now == after.sentences.get(id))
  kept = tx.keeps_rule("a study's sentences are copies of the bank's", holds)
  proved require kept
}
