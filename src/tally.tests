import tasks
import server/http

// An answer with one key word, for which the listener typed `typed`.
fn one_word(key_word: Str, typed: Text?) -> List<Mark> {
  [Mark { key_word, is_heard: typed == key_word, typed }]
}

fn two_levels() -> Tally { Tally(Design(["on"], [50, 60], 1)) }

test "confusions that recur are listed, commonest first" {
  var counts = two_levels()
  for typed in ["cap", "hat", "cat", "hat", "bat", "cat", "cap", "hat"] {
    counts.add("a", 0, one_word("cat", typed))
    counts.add("a", 1, one_word("cat", none))
  }

  expect counts.common_confusions() == [
    Confusion { key_word: "cat", typed: "hat", count: 3 },
    Confusion { key_word: "cat", typed: "cap", count: 2 },
  ]
}

test "only the hundred commonest confusions are listed" {
  var counts = two_levels()
  for number in 0..=100 {
    for _ in 0..2 + number / 100 { counts.add("a", 0, one_word("cat", "{number}")) }
  }

  confusions = counts.common_confusions()
  expect confusions.size == 100 and confusions[0].typed == "100"
}

test "easy sentences are listed, easiest first" {
  var counts = two_levels()
  for (sentence, times_heard) in [("a", 1), ("b", 8), ("c", 0), ("d", 10), ("e", 2), ("f", 1)] {
    for time in 0..10 {
      counts.add(sentence, 1, one_word("cat", if time < times_heard { "cat" } else { "hat" }))
    }
  }

  for _ in 0..10 { counts.add("quiet", 0, one_word("cat", "cat")) }
  counts.add("a", 0, one_word("cat", "cat"))
  expect counts.easy_sentences().map(((sentence, _)) => sentence) == ["d", "b"]
}

test "the largest study is added up in one request's memory, though no two mistakes are alike" {
  set_time_limit(120s)
  confusions = tasks.isolated(limits: tasks.Limits { memory: http.Config {}.memory }, () => {
    var counts = two_levels()
    for answer in 0..100_000 {
      counts.add("a", 0, List.filled_by(30, at => {
        Mark { key_word: "word{at}", is_heard: false, typed: answer.zero_pad(12) }
      }))
    }

    counts.common_confusions()
  })

  expect confusions.is_empty()
}
