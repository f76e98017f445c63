// Carries the balance of the dealer's list over to the rows that are saved.
part of enrollment

// Whether the listener's trials in the study are exactly these, in this order.
spec fn has_saved(state: State, study_id: Str, listener_id: Str, playlist: [Deal]) -> Bool {
  (every at, dealt in playlist {
    state.trials.row((listener_id, dealt.card.sentence)) is some(trial)
      and trial.study == study_id
      and trial.position == at + 1
      and trial.condition == dealt.condition
  })
    and every sentence: Text {
      if state.trials.row((listener_id, sentence)) is some(trial) and trial.study == study_id {
        1 <= trial.position <= playlist.size
          and playlist[trial.position - 1].card.sentence == sentence
      }
    }
}

proof fn saving_keeps_counts(
  state: State,
  study_id: Str,
  listener_id: Str,
  playlist: [Deal],
  condition: Size,
) {
  require has_saved(state, study_id, listener_id, playlist)
  claim state.trial_keys_in(study_id, listener_id, condition).size
    == playlist.map(dealt => dealt.condition).count_of(condition)

  // Each of the two lists fits in the other, so they have the same size.
  keys = state.trial_keys_in(study_id, listener_id, condition)
  own = playlist.filter(dealt => dealt.condition == condition)
  prove playlist.all_distinct(dealt => dealt.card.sentence)
  prove every key in keys { own.map(dealt => dealt.card.sentence).has(key.1) }
  prove every dealt in own { keys.map(key => key.1).has(dealt.card.sentence) }
  pigeonhole(own, dealt => dealt.card.sentence, keys.map(key => key.1))
  pigeonhole(keys, key => key.1, own.map(dealt => dealt.card.sentence))
}
