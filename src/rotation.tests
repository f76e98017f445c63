// Which setting and level each of a study's sentences is played with.
import server/scenarios { TestClient, kill, start }
import ./design { Decibels }
import ./scenes {
  add_sentences, add_study, admin, enroll_in, Pairing, pairings_of, Setup, sign_up, with_server,
}

with scenarios

// Enrolls this many new listeners, and returns all of their trials.
fn enroll_new(ada: TestClient, study: Str, count: Size) -> List<Pairing> {
  List.filled_by(count, at => "{study}-{at}").flat_map(name => {
    _ = sign_up(name)
    pairings_of(enroll_in(ada, study, name))
  })
}

// The setting that each sentence is first played with.
fn first_settings(trials: [Pairing]) -> Map<Text, Text> {
  Map.of(trials.reversed(), trial => (trial.sentence, trial.setting))
}

test "sentences that are listed by turns aren't tied to a setting or a level" {
  set_time_limit(120s)
  count: Size = each(720, 200)
  with_server(() => {
    ada = admin()
    listed = add_sentences(ada, "red", count)
    numbers = Map.of_pairs(List.filled_by(count, at => (listed[at], at + 1)))
    levels: List<Int> = [50, 55, 60, 65, 70]
    setup = Setup { settings: ["off", "on"], levels: levels.map(level => F64(level)), repeats: 4 }
    trials = enroll_new(ada, add_study(ada, listed, setup), 15)

    off = trials.filter(trial => trial.setting == "off")
    expect off.size == 300 and 110 <= off.count(trial => numbers[trial.sentence] % 2 == 1) <= 190
    for level in levels {
      own = trials.filter(trial => trial.noise_db == Decibels(level))
      expect own.size == 120 and own.count(trial => numbers[trial.sentence] % 10 is 1 | 2) < 60
    }

    first = first_settings(trials)
    second = first_settings(enroll_new(ada, add_study(ada, listed, setup), 15))
    expect first.any(
      (sentence, setting) => second.get(sentence) is some(other) and other != setting
    )
  })
}

// A random starting point wouldn't do, since neighbors in the list would still differ in setting
// every time. So this looks at each pair of places too.
test "over many studies of one list, any places in it get any conditions" {
  set_time_limit(120s)
  study_count = 500
  (level_count, repeats, spare) = each((2, 1, 0), (2, 2, 0), (2, 1, 1), (3, 1, 0))
  (conditions, size) = (2 * level_count, 2 * level_count * repeats + spare)
  with_server(() => {
    ada = admin()
    listed = add_sentences(ada, "red", size)
    setup = Setup { levels: List.filled_by(level_count, at => F64(60 + at)), repeats }
    var counts = Map<Pairing, Int>(), together = Set<(Pairing, Pairing)>()
    for _ in 0..study_count {
      trials = enroll_new(ada, add_study(ada, listed, setup), 1)
      for one in trials {
        counts.increment(one)
        for other in trials {
          if (one.setting, one.noise_db) != (other.setting, other.noise_db) {
            together.add((one, other))
          }
        }
      }
    }

    // Half of a fair share is five standard deviations or more.
    fair = study_count * repeats / size
    expect counts.size == size * conditions
    for _, count in counts { expect fair / 2 <= count <= fair * 3 / 2 }
    expect together.size == size * (size - 1) * conditions * (conditions - 1)
  })
}

test "a restart doesn't disturb the rotation" {
  with_server(() => {
    ada = admin()
    study = add_study(ada, add_sentences(ada, "red", 4))
    var played = Set<Pairing>()
    for name in ["ann", "bob", "cat", "dee"] {
      _ = sign_up(name)
      played.extend(pairings_of(enroll_in(ada, study, name)))
      if name == "bob" {
        kill()
        start([])
      }
    }

    expect played.size == 16
  })
}
