// Recounts what's reported. editions.tests holds it to the records, and largest.tests to its
// memory.
import ./design { NoiseLevel }
import ./editions { Edition }
import ./made_up { Dealt }
import ./sentence { KeyWords, Sentence }

// The proof leaves out that the index gives each trial once, so this goes through the whole table.
test "the counts agree with a plain recount, beside another study with the same listeners" (
  seed: u64,
  edition: Edition,
) {
  var state = made_up.planned_study(made_up.small(seed), seed, edition)
  made_up.add_planned_study(edit state, "study2", made_up.small(~seed), ~seed, edition)
  (design, broken) = (state.study("study").design, seal.break_seal(state, "study"))
  trials = state.trials.all().to_list().filter(((_, trial)) => trial.study == "study")
  var marks = Map<(Text, NoiseLevel), List<Mark>>()
  for ((listener, sentence), trial) in trials {
    typed = broken.typed(state, listener, sentence) else continue
    played = (design.setting_in(trial.condition), design.noise_level_in(trial.condition))
    marks.get_or_insert(played, []).append(
      scoring.mark(state.sentence_in("study", sentence).words, words.split(typed, edition), edition)
    )
  }

  reported = results(state, "study")
  expect reported.listeners == made_up.small(seed).listener_count and reported.trials == trials.size
  expect reported.answers == state.answers.count_under("study")
  for each in reported.settings {
    for point in each.levels {
      own = marks.get((each.setting, point.noise)) else []
      expect point.total == own.size and point.heard == own.count(mark => mark.is_heard)
    }
  }
}

pub fn all_thresholds(state: State) -> List<ListenerThresholds> {
  page = thresholds(state, "study", Wanted { limit: 1_000 })
  expect page.next is none
  page.items
}

test "the listeners' key words add up to the results', beside another study of theirs" (
  seed: u64,
  edition: Edition,
) {
  var state = made_up.planned_study(made_up.small(seed), seed, edition)
  made_up.add_planned_study(edit state, "study2", made_up.small(~seed), ~seed, edition)
  (reported, listed) = (results(state, "study"), all_thresholds(state))
  expect listed.size == reported.listeners
  expect listed.sum(item => item.answered) == reported.answers
  for setting, each in reported.settings {
    for level, point in each.levels {
      own = listed.map(item => item.settings[setting].levels[level])
      expect own.sum(it => Int(it.heard)) == point.heard
      expect own.sum(it => Int(it.total)) == point.total
    }
  }
}

test "a listener's only answer is counted by the edition that the study closed under" {
  (edition, heard) = each((Edition.first, 2), (Edition.second, 4))
  var state = State {}
  design = Design(["off", "on"], [60, 70], 1)
  key_words: KeyWords = ["don't", "like", "Tom's", "dog"]
  sentence = Sentence("They don't like Tom's dog.", "a.wav", key_words, Map(), :first)
  made_up.add_closed_study(edit state, "study", design, edition, [("dog", sentence)])
  dealt = Dealt { sentence: "dog", condition: 0, typed: "they don´t like tom´s dog" }
  made_up.add_listener(edit state, "study", "ann", [dealt])

  [ann] = all_thresholds(state) else panic("it has one listener")
  expect ann.settings[0].levels.map(it => (Int(it.heard), Int(it.total))) == [(heard, 4), (0, 0)]
  expect ann.settings[1].reason == :no_answers
}
