// What the reported counts have to be, in terms of the stored rows.
part of report

// Each setting has its own counts at each noise level, from these listeners' answers, and the
// verdict that they call for.
pub spec fn reports_each_setting(
  state: State,
  broken: BrokenSeal,
  listeners: [Text],
  settings: [SettingResult],
) -> Bool {
  study = state.studies.row(broken.study_id()) else return false
  design = study.design
  settings.size == design.settings.size and every setting, each in settings {
    each.setting == design.settings[setting]
      and each.follows_from_levels()
      and each.levels.size == design.noise_levels.size
      and every level, point in each.levels {
        condition = design.condition_of(setting, level)
        point.noise == design.noise_levels[level]
          and point.heard == listeners.sum(id => heard_by(state, broken, id, condition))
          and point.total == listeners.sum(id => total_for(state, broken, id, condition))
      }
  }
}

// Whatever has each listener's own counts adds up to whatever has everyone's.
pub proof fn listeners_add_up_to_results(
  state: State,
  broken: BrokenSeal,
  listeners: [Text],
  own: [List<SettingResult>],
  pooled: [SettingResult],
  setting: Size,
  level: Size,
) {
  require reports_each_setting(state, broken, listeners, pooled)
  require own.size == listeners.size
  require every at, id in listeners { reports_each_setting(state, broken, [id], own[at]) }
  require setting < pooled.size and level < pooled[setting].levels.size
  claim own.sum(each => each.get(setting)?.levels.get(level)?.heard else 0)
    == pooled[setting].levels[level].heard
  claim own.sum(each => each.get(setting)?.levels.get(level)?.total else 0)
    == pooled[setting].levels[level].total
}

spec fn can_be_compared(state: State, study_id: Str, baseline: Str, without: [Text?]) -> Bool {
  study = state.studies.row(study_id) else return false
  study.is_closed
    and (any setting in study.design.settings { setting == baseline })
    and every member in without {
      member is some(id) and state.enrollments.row((study_id, id)) is not none
    }
}

// Each setting but the baseline has its entry, in the study's order.
spec fn compares_each_setting(
  settings: [Setting],
  baseline: Str,
  listeners: [Listener],
  reported: Comparisons,
) -> Bool {
  base = settings.find_where(setting => setting == baseline) else return false
  reported.baseline == baseline
    and reported.listeners == listeners.size
    and reported.comparisons.size == settings.size - 1
    and every at, entry in reported.comparisons {
      other = if at < base { at } else { at + 1 }
      entry == comparison.compare(listeners, base, other, settings[other])
    }
}

// The key words that a listener's answers in one condition earn.
spec fn heard_by(state: State, broken: BrokenSeal, listener_id: Str, condition: Int) -> Int {
  state.playlist(broken.study_id(), listener_id)
    .sum(entry => heard_at(state, broken, listener_id, entry, condition))
}

// The key words of the sentences that they answered in it.
spec fn total_for(state: State, broken: BrokenSeal, listener_id: Str, condition: Int) -> Int {
  state.playlist(broken.study_id(), listener_id)
    .sum(entry => total_at(state, broken, listener_id, entry, condition))
}

spec fn heard_at(
  state: State,
  broken: BrokenSeal,
  listener_id: Str,
  entry: (Text, Trial),
  condition: Int,
) -> Int {
  (sentence_id, trial) = entry
  if trial.condition != condition { return 0 }
  typed = broken.typed(state, listener_id, sentence_id) else return 0
  sentence = state.pools.row((broken.study_id(), sentence_id)) else return 0
  alignment.most_key_words(
    sentence.words_to_mark(broken.edition),
    words.split(typed, broken.edition),
    broken.edition,
  )
}

spec fn total_at(
  state: State,
  broken: BrokenSeal,
  listener_id: Str,
  entry: (Text, Trial),
  condition: Int,
) -> Int {
  (sentence_id, trial) = entry
  if trial.condition != condition
      or state.answers.row((broken.study_id(), listener_id, sentence_id)) is none {
    return 0
  }

  sentence = state.pools.row((broken.study_id(), sentence_id)) else return 0
  sentence.words_to_mark(broken.edition).count(word => word.is_key)
}

spec fn heard_in(answer: MarkedAnswer, condition: Int) -> Int {
  if answer.condition == condition { answer.marks.count(mark => mark.is_heard) } else { 0 }
}

spec fn total_in(answer: MarkedAnswer, condition: Int) -> Int {
  if answer.condition == condition { answer.marks.size } else { 0 }
}
