// What a study compares. A condition is one setting at one noise level.
import error
import server/store

pub const max_playlist_size = 500

// A higher level is more noise.
pub type Decibels = Decimal(1)
pub type NoiseLevel = Decibels where -100 <= it <= 200
pub type NoiseLevels = List<NoiseLevel> where 2 <= it.size <= 25
pub type Setting = Text where 1 <= it.size <= 100
pub type Settings = List<Setting> where 1 <= it.size <= 20
pub type Repeats = Int where 1 <= it <= max_playlist_size

// The noise levels go from the quietest to the loudest. `repeats` is how many sentences a listener
// hears in each condition.
pub type Design {
  pub readonly settings: Settings,
  pub readonly noise_levels: NoiseLevels,
  pub readonly repeats: Repeats,
}
  claim every later in 0..@settings.size {
    every earlier in 0..later { @settings[earlier] != @settings[later] }
  }
  claim every later in 0..@noise_levels.size {
    every earlier in 0..later { @noise_levels[earlier] < @noise_levels[later] }
  }

pub Design is store.Row

// Fails with 400 if a setting or a level is listed twice, or if a playlist would be too long.
pub fn Design.new(settings: Settings, noise_levels: NoiseLevels, repeats: Repeats) -> Design {
  claim succeeds
    == (Set.of(settings).size == settings.size
      and Set.of(noise_levels).size == noise_levels.size
      and settings.size * noise_levels.size * repeats <= max_playlist_size)
  claim if succeeds {
    result.settings == settings
      and is_permutation(result.noise_levels, noise_levels)
      and result.repeats == repeats
  }

  error.check(Set.of(settings).size == settings.size, "a setting is listed twice")
  error.check(Set.of(noise_levels).size == noise_levels.size, "a noise level is listed twice")
  design = Design { settings, noise_levels: noise_levels.sorted(), repeats }
  error.check(design.playlist_size() <= max_playlist_size, "a playlist has at most 500 sentences")
  design
}

pub fn Design.condition_count(self) -> Int { @settings.size * @noise_levels.size }

pub fn Design.playlist_size(self) -> Int { @condition_count() * @repeats }

// Conditions are numbered from 0, through every setting at one level and then on to the next level.
pub fn Design.setting_in(self, condition: Size) -> Setting { @settings[condition % @settings.size] }

pub fn Design.noise_level_in(self, condition: Size) -> NoiseLevel {
  @noise_levels[condition / @settings.size]
}

// Returns the condition that has the setting and the level at these places in their lists.
pub fn Design.condition_of(self, setting: Size, level: Size) -> Size {
  require setting < @settings.size and level < @noise_levels.size

  // Exactly one condition is played with that setting and level.
  claim result < @condition_count()
  claim every condition in 0..@condition_count() {
    (condition == result)
      == (@setting_in(condition) == @settings[setting]
        and @noise_level_in(condition) == @noise_levels[level])
  }

  level * @settings.size + setting
}

test "conditions cover each setting at each level, from the quietest" {
  design = Design(["off", "on"], [70, 55.5, 60], 2)
  expect design.playlist_size() == 12
  conditions = List.filled_by(6, at => "{design.setting_in(at)} {design.noise_level_in(at)}")
  expect conditions == ["off 55.5", "on 55.5", "off 60.0", "on 60.0", "off 70.0", "on 70.0"]
}

test "a design with a duplicate, or too long a playlist, is refused" {
  expect Design(["on", "on"], [50, 60], 1) fails error.Error { status: 400, .. }
  expect Design(["on"], [60, 50, 60], 1) fails error.Error { status: 400, .. }
  expect Design(["on"], [50, 60], 251) fails error.Error { status: 400, .. }
  expect Design(["on"], [50, 60], 250).playlist_size() == 500
}
