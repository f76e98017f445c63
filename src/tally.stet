// Adds up a study's marked answers.
import json { Json }
import ./design { Decibels, Design }
import ./easiness { Comparison, Lead, Sample }
import ./scoring { Mark }
import ./threshold { OutOfRange, Point }

const min_confusion_count = 2
const max_confusions = 100

// The key words of some answers.
data Score { heard: u32 = 0, total: u32 = 0, sample: Sample = Sample {} }

fn Score.add(edit self, marks: [Mark]) {
  heard = marks.count(mark => mark.is_heard)
  @heard += u32(heard)
  @total += u32(marks.size)
  @sample.answers += 1
  @sample.shares += F64(heard) / F64(marks.size)
}

pub type Tally {
  design: Design,
  by_condition: List<Score>,
  by_sentence: Map<Text, Map<Size, Score>> = Map(),  // and then by condition
  mistakes: Map<(Text, Text), Int> = Map(),          // by key word and typed word
}

pub fn Tally.new(design: Design) -> Tally {
  Tally { design, by_condition: List.filled(design.condition_count(), Score {}) }
}

pub fn Tally.add(edit self, sentence_id: Str, condition: Size, marks: [Mark]) {
  require not marks.is_empty()

  @by_condition[condition].add(marks)
  @by_sentence.get_or_insert(sentence_id, Map()).get_or_insert(condition, Score {}).add(marks)
  for mark in marks {
    if not mark.is_heard and mark.typed is some(typed) {
      @mistakes.increment((mark.key_word, typed))
    }
  }
}

pub fn Tally.answers(self) -> Int { @by_condition.sum(score => score.sample.answers) }

pub data Confusion is Json { key_word: Text, typed: Text, count: Int }

pub fn Tally.common_confusions(self) -> List<Confusion> {
  var common = List<Confusion>()
  for (key_word, typed), count in @mistakes {
    if count >= min_confusion_count { common.push(Confusion { key_word, typed, count }) }
  }

  common.sort_by(confusion => (-confusion.count, confusion.key_word[..], confusion.typed[..]))
  common.truncate(max_confusions)
  common
}

// Returns each with its id, the easiest first.
pub fn Tally.easy_sentences(self) -> List<(Text, Lead)> {
  var easy = List<(Text, Lead)>()
  for sentence_id, scores in @by_sentence {
    comparisons = scores.map((condition, score) => {
      Comparison { own: score.sample, all: @by_condition[condition].sample }
    })

    if easiness.unusual_lead(comparisons) is some(lead) { easy.push((sentence_id, lead)) }
  }

  easy.sorted_by(((_, lead)) => -lead.points())
}

pub type Status = estimated | out_of_range

pub data SettingResult {
  setting: Text,
  status: Status,
  threshold_db: Decibels?,
  reason: OutOfRange?,
  irregular: Bool,
  levels: List<Point>,
}

pub SettingResult is Json { writes_null = true }

pub fn Tally.settings(self) -> List<SettingResult> {
  @design.settings.map(setting => {
    var levels = List<Point>()
    for condition, score in @by_condition {
      if @design.setting_in(condition) != setting { continue }
      levels.push(Point {
        noise: @design.noise_level_in(condition),
        heard: score.heard,
        total: score.total,
      })
    }

    setting_result(setting, levels)
  })
}

fn setting_result(setting: Str, levels: [Point]) -> SettingResult {
  // A threshold is reported exactly when the levels beside it fall through half, and is within
  // them.
  claim result.levels == levels
  claim (result.threshold_db is not none) == any loud in 0..levels.size {
    any quiet in 0..loud {
      2 * levels[quiet].heard > levels[quiet].total and 2 * levels[loud].heard < levels[loud].total
    }
  }

  claim if result.threshold_db is some(estimate) {
    levels.any(level => level.total > 0 and level.noise <= estimate)
      and levels.any(level => level.total > 0 and level.noise >= estimate)
  }

  claim (result.status is :out_of_range) == (result.threshold_db is none)

  found = SettingResult {
    setting,
    status: :out_of_range,
    threshold_db: none,
    reason: none,
    irregular: threshold.is_irregular(levels),
    levels: copy levels,
  }

  match threshold.estimate(levels) {
    :estimated(level) => SettingResult { ..found, status: :estimated, threshold_db: level }
    :out_of_range(reason) => SettingResult { ..found, reason }
  }
}
