// What the reported counts have to be, in terms of the stored rows.
part of report

// Each setting has its own counts at each noise level, from these listeners' answers, and the
// verdict that they call for.
pub spec fn reports_each_setting(
  state: State,
  broken: BrokenSeal,
  listeners: [Text],
  settings: [SettingResult],
) -> Bool {
  study = state.studies.row(broken.study_id()) else return false
  design = study.design
  settings.size == design.settings.size and every setting, each in settings {
    each.setting == design.settings[setting]
      and each.follows_from_levels()
      and each.levels.size == design.noise_levels.size
      and every level, point in each.levels {
        condition = design.condition_of(setting, level)
        point.noise == design.noise_levels[level]
          and point.heard == listeners.sum(id => heard_by(state, broken, id, condition))
          and point.total == listeners.sum(id => total_for(state, broken, id, condition))
      }
  }
}

// The key words that a listener's answers in one condition earn.
spec fn heard_by(state: State, broken: BrokenSeal, listener_id: Str, condition: Int) -> Int {
  state.playlist(broken.study_id(), listener_id)
    .sum(entry => heard_at(state, broken, listener_id, entry, condition))
}

// The key words of the sentences that they answered in it.
spec fn total_for(state: State, broken: BrokenSeal, listener_id: Str, condition: Int) -> Int {
  state.playlist(broken.study_id(), listener_id)
    .sum(entry => total_at(state, broken, listener_id, entry, condition))
}

spec fn heard_at(
  state: State,
  broken: BrokenSeal,
  listener_id: Str,
  entry: (Text, Trial),
  condition: Int,
) -> Int {
  (sentence_id, trial) = entry
  if trial.condition != condition { return 0 }
  typed = broken.typed(state, listener_id, sentence_id) else return 0
  sentence = state.pools.row((broken.study_id(), sentence_id)) else return 0
  alignment.most_key_words(
    sentence.marked_by(broken.edition).words,
    words.split(typed, broken.edition),
  )
}

spec fn total_at(
  state: State,
  broken: BrokenSeal,
  listener_id: Str,
  entry: (Text, Trial),
  condition: Int,
) -> Int {
  (sentence_id, trial) = entry
  if trial.condition != condition
      or state.answers.row((broken.study_id(), listener_id, sentence_id)) is none {
    return 0
  }

  sentence = state.pools.row((broken.study_id(), sentence_id)) else return 0
  sentence.marked_by(broken.edition).words.count(word => word.is_key)
}

spec fn heard_in(answer: MarkedAnswer, condition: Int) -> Int {
  if answer.condition == condition { answer.marks.count(mark => mark.is_heard) } else { 0 }
}

spec fn total_in(answer: MarkedAnswer, condition: Int) -> Int {
  if answer.condition == condition { answer.marks.size } else { 0 }
}
