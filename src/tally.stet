// Adds up a study's marked answers.
import json { Json }
import ./design { Decibels, Design }
import ./scoring { Mark }
import ./threshold { OutOfRange, Point }

data Score { heard: u32 = 0, total: u32 = 0 }

fn Score.add(edit self, marks: [Mark]) {
  @heard += u32(marks.count(mark => mark.is_heard))
  @total += u32(marks.size)
}

pub type Tally { design: Design, pub readonly answers: Int = 0, by_condition: List<Score> }

pub fn Tally.new(design: Design) -> Tally {
  Tally { design, by_condition: List.filled(design.condition_count(), Score {}) }
}

pub fn Tally.add(edit self, condition: Size, marks: [Mark]) {
  @answers += 1
  @by_condition[condition].add(marks)
}

pub type Status = estimated | out_of_range

pub data SettingResult {
  setting: Text,
  status: Status,
  threshold_db: Decibels?,
  reason: OutOfRange?,
  irregular: Bool,
  levels: List<Point>,
}

pub SettingResult is Json { writes_null = true }

pub fn Tally.settings(self) -> List<SettingResult> {
  @design.settings.map(setting => {
    var levels = List<Point>()
    for condition, score in @by_condition {
      if @design.setting_in(condition) != setting { continue }
      levels.push(Point {
        noise: @design.noise_level_in(condition),
        heard: score.heard,
        total: score.total,
      })
    }

    setting_result(setting, levels)
  })
}

fn setting_result(setting: Str, levels: [Point]) -> SettingResult {
  // No threshold is invented: the levels that are reported with one are on both sides of half.
  claim if result.threshold_db is not none {
    result.levels.any(level => 2 * level.heard > level.total)
      and result.levels.any(level => 2 * level.heard < level.total)
  }

  claim (result.status is :out_of_range) == (result.threshold_db is none)

  found = SettingResult {
    setting,
    status: :out_of_range,
    threshold_db: none,
    reason: none,
    irregular: threshold.is_irregular(levels),
    levels: copy levels,
  }

  match threshold.estimate(levels) {
    :estimated(level) => SettingResult { ..found, status: :estimated, threshold_db: level }
    :out_of_range(reason) => SettingResult { ..found, reason }
  }
}
