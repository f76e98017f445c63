// The largest studies are reported within the memory that their routes allow. test/run.stet takes
// one through the built server.
import json
import tasks
import ./design { Design, max_playlist_size }
import ./editions
import ./enrollment { max_trials_per_study }
import ./made_up { Dealt }
import ./report { comparisons, results }
import ./results as routes
import ./sentence { KeyWords, max_words, Sentence, SentenceText, Spelling }
import ./state { State, Typed }
import ./tally { Confusion }

// Each sentence has 30 key words, and each answer has 30 wrong ones, which are numbered through the
// whole study.
fn largest_study(different_key_words: Size, wrong_word: fn(Int) -> Text) -> State {
  key_words = KeyWords(List.filled_by(max_words, at => Spelling("word{at % different_key_words}")))
  var state = State {}
  design = Design(["on"], [50, 60], max_playlist_size / 2)
  sentence = Sentence(SentenceText(key_words.join(" ")), "a.wav", key_words, Map())
  pool = List.filled_by(max_playlist_size, at => ("{at}", sentence))
  made_up.add_closed_study(edit state, "study", design, editions.current, pool)
  for number in 0..max_trials_per_study / max_playlist_size {
    playlist = List.filled_by(max_playlist_size, at => {
      first = (number * max_playlist_size + at) * max_words
      wrong = List.filled_by(max_words, n => wrong_word(first + n))
      Dealt { sentence: "{at}", condition: at % 2, typed: Typed(wrong.join(" ")) }
    })

    made_up.add_listener(edit state, "study", "{number}", playlist)
  }

  state
}

fn confusions_within_memory(state: State) -> List<Confusion> {
  reported =
    tasks.isolated(tasks.Limits { memory: routes.max_memory }, () => results(state, "study"))
  expect reported.answers == max_trials_per_study
  reported.confusions
}

test "the largest study is reported in a request's memory when its mistakes all differ" {
  set_time_limit(5m)
  expect confusions_within_memory(largest_study(1, number => number.zero_pad(12))).is_empty()
}

test "the largest study is reported in a request's memory when every mistake is a confusion" {
  set_time_limit(5m)
  half = max_trials_per_study * max_words / 2
  common =
    confusions_within_memory(largest_study(max_words, number => (number % half).zero_pad(12)))
  expect common.size == 100 and common.all(confusion => confusion.count == 2)
}

test "the largest study is reported in a request's memory when folding doubles its words' size" {
  set_time_limit(5m)
  letters = "\u{958}\u{959}\u{95a}\u{95b}\u{95c}\u{95d}\u{95e}".char_list()
  state = largest_study(1, number => "{letters[number % 7]}".repeat(4))
  expect confusions_within_memory(state).size == 7
}

// Each hears all of a sentence at 60 dB and none at 70 dB, except that three in four hear one of
// its four key words there with the setting on. So they gain 1.7 dB, and the rest gain nothing.
fn study_of_most_listeners() -> State {
  var state = State {}
  design = Design(["off", "on"], [60, 70], 1)
  sentence = Sentence("Big red fox ran", "a.wav", ["big", "red", "fox", "ran"], Map())
  pool = List.filled_by(4, at => ("{at}", sentence))
  made_up.add_closed_study(edit state, "study", design, editions.current, pool)
  for number in 0..max_trials_per_study / 4 {
    typed: [Str] = [sentence.text, sentence.text, "", if number % 4 > 0 { "fox" } else { "" }]
    playlist =
      List.filled_by(4, at => Dealt { sentence: "{at}", condition: at, typed: Typed(typed[at]) })
    made_up.add_listener(edit state, "study", "{number}", playlist)
  }

  state
}

test "25,000 listeners are compared in a request's memory" {
  set_time_limit(120s)
  state = study_of_most_listeners()
  without = List.filled_by<Text?>(1_000, number => "{number}")
  reported = tasks.isolated(tasks.Limits { memory: routes.max_memory }, () => {
    comparisons(state, "study", "off", without)
  })

  expect json.encode(reported)
    == `{"baseline":"off","listeners":25000,"comparisons":[{"setting":"on",`
      + `"excluded":1000,"incomplete":0,"out_of_range":0,"pairs":24000,`
      + `"benefit_db":1.3,"low_db":1.3,"high_db":1.3,"verdict":"better"}]}`
}
