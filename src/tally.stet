// Adds up a study's marked answers.
import json { Json }
import ./design { Decibels, Design }
import ./easiness { Comparison, Lead, Sample }
import ./scoring { Mark }
import ./threshold { OutOfRange, Point }

const min_confusion_count = 2
const max_confusions = 100

// The key words of some answers.
data Score { heard: u32 = 0, total: u32 = 0, sample: Sample = Sample {} }

fn Score.add(edit self, marks: [Mark]) {
  heard = marks.count(mark => mark.is_heard)
  @heard += u32(heard)
  @total += u32(marks.size)
  @sample.answers += 1
  @sample.shares += F64(heard) / F64(marks.size)
}

pub type Tally {
  pub readonly design: Design,
  by_condition: List<Score>,
  by_sentence: Map<Text, Map<Size, Score>> = Map(),  // and then by condition

  // The words that were typed in place of each key word, with a space after each. A study may have
  // three million different ones, and an entry for each wouldn't fit in a request's memory.
  mistakes: Map<Text, Text> = Map(),
}

pub fn Tally.new(design: Design) -> Tally {
  claim result.design == design
  claim every condition: Int {
    result.heard_in(condition) == 0 and result.total_in(condition) == 0
  }

  Tally { design, by_condition: List.filled(design.condition_count(), Score {}) }
}

pub fn Tally.add(edit self, sentence_id: Str, condition: Size, marks: [Mark]) {
  require not marks.is_empty()
  claim @design == old @design
  claim every each: Int {
    @heard_in(each)
        == (old self).heard_in(each)
          + (if each == condition { marks.count(mark => mark.is_heard) } else { 0 })
      and @total_in(each)
        == (old self).total_in(each) + (if each == condition { marks.size } else { 0 })
  }

  @by_condition[condition].add(marks)
  @by_sentence.get_or_insert(sentence_id, Map()).get_or_insert(condition, Score {}).add(marks)
  for mark in marks {
    if not mark.is_heard and mark.typed is some(typed) {
      @mistakes.get_or_insert(mark.key_word, "").add("{typed} ")
    }
  }
}

pub fn Tally.answers(self) -> Int { @by_condition.sum(score => score.sample.answers) }

pub data Confusion is Json { key_word: Text, typed: Text, count: Int }

fn Confusion.comes_before(self, other: Confusion) -> Bool {
  (-@count, @key_word[..], @typed[..]) < (-other.count, other.key_word[..], other.typed[..])
}

pub fn Tally.common_confusions(self) -> List<Confusion> {
  var common = List<Confusion>()
  for key_word, mistakes in @mistakes {
    var typed = mistakes.words().list(), at = 0
    typed.sort()
    while typed.get(at) is some(word) {
      count = typed[at..].find_where(later => later != word) else typed.size - at
      at += count
      if count < min_confusion_count { continue }
      confusion = Confusion { key_word, typed: word, count }
      common.insert(common.partition_point(each => each.comes_before(confusion)), confusion)
      common.truncate(max_confusions)
    }
  }

  common
}

// Returns each with its id, the easiest first.
pub fn Tally.easy_sentences(self) -> List<(Text, Lead)> {
  var easy = List<(Text, Lead)>()
  for sentence_id, scores in @by_sentence {
    comparisons = scores.map((condition, score) => {
      Comparison { own: score.sample, all: @by_condition[condition].sample }
    })

    if easiness.unusual_lead(comparisons) is some(lead) { easy.push((sentence_id, lead)) }
  }

  easy.sorted_by(((_, lead)) => -lead.points())
}

pub type Status = estimated | out_of_range

pub data SettingResult {
  setting: Text,
  status: Status,
  threshold_db: Decibels?,
  reason: OutOfRange?,
  irregular: Bool,
  levels: List<Point>,
}

pub SettingResult is Json { writes_null = true }

// Its verdict is the one that its own levels call for.
pub spec fn SettingResult.follows_from_levels(self) -> Bool {
  (@status is :estimated) == threshold.cross_half(@levels)
    and (@threshold_db is not none) == (@status is :estimated)
    and (@reason is not none) == (@status is :out_of_range)
    and (if @threshold_db is some(level) { threshold.is_threshold_of(@levels, level) })
    and (if @reason is some(reason) { threshold.is_reason_for(@levels, reason) })
    and @irregular == threshold.rise_through_half(@levels)
}

// The key words that have been counted in a condition, and how many of them were heard.
pub spec fn Tally.total_in(self, condition: Int) -> Int {
  @by_condition.get(condition)?.total else 0
}

pub spec fn Tally.heard_in(self, condition: Int) -> Int {
  @by_condition.get(condition)?.heard else 0
}

pub fn Tally.settings(self) -> List<SettingResult> {
  claim result.size == @design.settings.size
  claim every at, each in result {
    each.setting == @design.settings[at]
      and @are_levels_of(at, each.levels)
      and each.follows_from_levels()
  }

  List.filled_by(@design.settings.size, at => setting_result(@design.settings[at], @levels_of(at)))
}

// Whether these are that setting's own counts, at each of the study's noise levels.
pub spec fn Tally.are_levels_of(self, setting: Size, levels: [Point]) -> Bool {
  setting < @design.settings.size
    and levels.size == @design.noise_levels.size
    and every at, point in levels {
      point.noise == @design.noise_levels[at]
        and point.heard == @heard_in(@design.condition_of(setting, at))
        and point.total == @total_in(@design.condition_of(setting, at))
    }
}

fn Tally.levels_of(self, setting: Size) -> List<Point> {
  require setting < @design.settings.size
  claim @are_levels_of(setting, result) and threshold.get_louder(result)

  List.filled_by(@design.noise_levels.size, at => {
    score = @by_condition[@design.condition_of(setting, at)]
    Point { noise: @design.noise_levels[at], heard: score.heard, total: score.total }
  })
}

fn setting_result(setting: Str, levels: [Point]) -> SettingResult {
  proved require threshold.get_louder(levels)
  claim result.setting == setting and result.levels == levels and result.follows_from_levels()

  found = SettingResult {
    setting,
    status: :out_of_range,
    threshold_db: none,
    reason: none,
    irregular: threshold.is_irregular(levels),
    levels: copy levels,
  }

  match threshold.estimate(levels) {
    :estimated(level) => SettingResult { ..found, status: :estimated, threshold_db: level }
    :out_of_range(reason) => SettingResult { ..found, reason }
  }
}
