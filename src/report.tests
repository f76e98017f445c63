import codec
import sha256
import tasks
import ./design { max_playlist_size, NoiseLevel }
import ./editions { Edition }
import ./enrollment { max_trials_per_study }
import ./made_up { Dealt }
import ./results as routes
import ./sentence { KeyWords, max_words, Sentence, SentenceText, Spelling }
import ./state { Typed }

// A closed study's results must never change, but they aren't stored. So the files in recorded/
// have what each edition first reported of some made-up studies.
//
// If a change departs from them, it would alter the results of real studies that have already
// closed. Don't record them again. Add an edition, as editions.stet says.
data Record {
  large: List<Text>,
  digests: List<Text>,
  characters: List<Text>,
  broken_sentences: Text,
  dotted_sentences: Text,
  slips: Text,
  thresholds: Text,
  comparisons: Text,
}

const first_large: [u8] = embed "recorded/first/large.json"
const first_digests: [u8] = embed "recorded/first/digests.txt"
const first_characters: [u8] = embed "recorded/first/characters.txt"
const second_characters: [u8] = embed "recorded/second/characters.txt"
const third_large: [u8] = embed "recorded/third/large.json"
const third_digests: [u8] = embed "recorded/third/digests.txt"
const fourth_characters: [u8] = embed "recorded/fourth/characters.txt"

fn record_of(edition: Edition) -> Record {
  first = Record {
    large: lines_of(first_large),
    digests: lines_of(first_digests),
    characters: lines_of(first_characters),
    broken_sentences: "82dc208bf93604b9",
    dotted_sentences: "7f8086f36519b6db",
    slips: "bced93d3a9b7844a",
    thresholds: "20810f29a58671d5",
    comparisons: "8a2bc6c292fbe7f8",
  }

  second = Record {
    ..first,
    characters: lines_of(second_characters),
    broken_sentences: "1223083b25a378af",
    dotted_sentences: "83ac60337fd63335",
    slips: "67e03db6c1569135",
  }

  third = Record {
    ..second,
    large: lines_of(third_large),
    digests: lines_of(third_digests),
    slips: "27379ffa5110f304",
    thresholds: "6597cfed0c285c50",
    comparisons: "fd96a8613a516a2b",
  }

  match edition {
    :first => first
    :second => second
    :third => third
    :fourth => Record {
      ..third,
      characters: lines_of(fourth_characters),
      dotted_sentences: "a788c3401d90b393",
    }
  }
}

fn lines_of(recorded: [u8]) -> List<Text> { recorded.utf8_lossy().lines().map(line => Text(line)) }

// It has a line for each object, so that a difference is easy to find.
fn results_as_lines(state: State) -> List<Text> {
  json.encode(results(state, "study")).replace(`{"`, "\n" + `{"`).trim().lines().map(it => Text(it))
}

// Every byte that's reported: the results, and each listener's marked answers.
fn replies(state: State) -> Text {
  listeners = state.enrollments.all().under("study").keys()
  marked = listeners.map(((_, listener)) => answers(state, "study", listener))
  json.encode(results(state, "study")) + json.encode(marked)
}

fn digest(text: Str) -> Text { codec.hex(sha256.sha256(text)[..8]) }

fn digest_of_fifty_small_studies(batch: Size, edition: Edition) -> Text {
  seeds = List.filled_by(50, at => u64(50 * batch + at))
  digest(
    seeds.map(seed => replies(made_up.planned_study(made_up.small(seed), seed, edition))).join("")
  )
}

test "a large and messy study is reported as it first was" {
  set_time_limit(120s)
  edition = each(Edition.all)
  state = made_up.planned_study(made_up.large, 0, edition)
  (reported, recorded) = (results_as_lines(state), record_of(edition).large)
  for at, line in recorded { expect reported.get(at) == line }
  expect reported.size == recorded.size
  expect digest(replies(state)) == record_of(edition).digests[0]
}

test "2,000 small studies, which are full of ties, are reported as they first were" {
  set_time_limit(120s)
  (edition, batch) = (each(Edition.all), each(1..=40))
  expect digest_of_fifty_small_studies(batch, edition) == record_of(edition).digests[batch]
}

test "sentences that were stored with broken words are reported as they first were" {
  edition = each(Edition.all)
  expect digest(replies(made_up.study_of_broken_sentences(edition)))
    == record_of(edition).broken_sentences
}

test "sentences that were stored with İ are reported as they first were" {
  edition = each(Edition.all)
  expect digest(replies(made_up.study_of_dotted_sentences(edition)))
    == record_of(edition).dotted_sentences
}

test "answers with missed and stray spaces are reported as they first were" {
  edition = each(Edition.all)
  expect digest(replies(made_up.study_of_slips(edition))) == record_of(edition).slips
}

test "under the third edition, a stored answer either scores more or keeps its marks" {
  study = each(made_up.study_of_slips, made_up.study_of_broken_sentences)
  before = answers(study(:second), "study", "0").answers
  now = answers(study(:third), "study", "0").answers
  expect now.size == before.size
  for at, answer in now {
    expect answer.marks == before[at].marks
      or answer.marks.count(mark => mark.is_heard) > before[at].marks.count(mark => mark.is_heard)
  }
}

fn digest_of_words(plane: Size, edition: Edition) -> Text {
  digest(
    json.encode(
      made_up.characters_in(plane).map(char => words.split(made_up.uses_of(char), edition))
    )
  )
}

// This also fails if a new toolchain's Unicode tables would take any character differently.
test "every character makes the words that it first did" {
  set_time_limit(120s)
  (edition, plane) = (each(Edition.all), each(0..17))
  expect digest_of_words(plane, edition) == record_of(edition).characters[plane]
}

// Not only `words.split` could take a character differently. All planes would take too long here.
fn digest_of_typing_first_plane(edition: Edition) -> Text {
  digest(replies(made_up.study_of_characters(made_up.characters_in(0), edition)))
}

test "answers with every common character are reported as they first were" {
  set_time_limit(120s)
  edition = each(Edition.all)
  expect digest_of_typing_first_plane(edition) == record_of(edition).characters[17]
}

// The proof leaves out that the index gives each trial once, so this goes through the whole table.
test "the counts agree with a plain recount, beside another study with the same listeners" (
  seed: u64,
  edition: Edition,
) {
  var state = made_up.planned_study(made_up.small(seed), seed, edition)
  made_up.add_planned_study(edit state, "study2", made_up.small(~seed), ~seed, edition)
  (design, broken) = (state.study("study").design, seal.break_seal(state, "study"))
  trials = state.trials.all().to_list().filter(((_, trial)) => trial.study == "study")
  var marks = Map<(Text, NoiseLevel), List<Mark>>()
  for ((listener, sentence), trial) in trials {
    typed = broken.typed(state, listener, sentence) else continue
    played = (design.setting_in(trial.condition), design.noise_level_in(trial.condition))
    marks.get_or_insert(played, []).append(
      scoring.mark(state.sentence_in("study", sentence).words, words.split(typed, edition), edition)
    )
  }

  reported = results(state, "study")
  expect reported.listeners == made_up.small(seed).listener_count and reported.trials == trials.size
  expect reported.answers == state.answers.count_under("study")
  for each in reported.settings {
    for point in each.levels {
      own = marks.get((each.setting, point.noise)) else []
      expect point.total == own.size and point.heard == own.count(mark => mark.is_heard)
    }
  }
}

fn all_thresholds(state: State) -> List<ListenerThresholds> {
  page = thresholds(state, "study", Wanted { limit: 1_000 })
  expect page.next is none
  page.items
}

// Each setting is the baseline in turn.
fn all_comparisons(state: State) -> List<Comparisons> {
  state.study("study").design.settings.map(baseline => comparisons(state, "study", baseline, []))
}

test "listeners' thresholds and comparisons are reported as they first were" {
  set_time_limit(120s)
  edition = each(Edition.all)
  var listed = "", compared = ""
  for seed in u64(0)..=1_000 {
    state = made_up.planned_study(
      if seed == 0 { made_up.large } else { made_up.small(seed) },
      seed,
      edition,
    )
    listed.add(json.encode(all_thresholds(state)))
    compared.add(json.encode(all_comparisons(state)))
  }

  expect (digest(listed), digest(compared))
    == (record_of(edition).thresholds, record_of(edition).comparisons)
}

test "the listeners' key words add up to the results', beside another study of theirs" (
  seed: u64,
  edition: Edition,
) {
  var state = made_up.planned_study(made_up.small(seed), seed, edition)
  made_up.add_planned_study(edit state, "study2", made_up.small(~seed), ~seed, edition)
  (reported, listed) = (results(state, "study"), all_thresholds(state))
  expect listed.size == reported.listeners
  expect listed.sum(item => item.answered) == reported.answers
  for setting, each in reported.settings {
    for level, point in each.levels {
      own = listed.map(item => item.settings[setting].levels[level])
      expect own.sum(it => Int(it.heard)) == point.heard
      expect own.sum(it => Int(it.total)) == point.total
    }
  }
}

test "a listener's only answer is counted by the edition that the study closed under" {
  (edition, heard) = each((Edition.first, 2), (Edition.second, 4))
  var state = State {}
  design = Design(["off", "on"], [60, 70], 1)
  key_words: KeyWords = ["don't", "like", "Tom's", "dog"]
  sentence = Sentence("They don't like Tom's dog.", "a.wav", key_words, Map(), :first)
  made_up.add_closed_study(edit state, "study", design, edition, [("dog", sentence)])
  dealt = Dealt { sentence: "dog", condition: 0, typed: "they don´t like tom´s dog" }
  made_up.add_listener(edit state, "study", "ann", [dealt])

  [ann] = all_thresholds(state) else panic("it has one listener")
  expect ann.settings[0].levels.map(it => (Int(it.heard), Int(it.total))) == [(heard, 4), (0, 0)]
  expect ann.settings[1].reason == :no_answers
}

// Each sentence has 30 key words, and each answer has 30 wrong ones, which are numbered through the
// whole study.
fn largest_study(different_key_words: Size, wrong_word: fn(Int) -> Text) -> State {
  key_words = KeyWords(List.filled_by(max_words, at => Spelling("word{at % different_key_words}")))
  var state = State {}
  design = Design(["on"], [50, 60], max_playlist_size / 2)
  sentence = Sentence(SentenceText(key_words.join(" ")), "a.wav", key_words, Map())
  pool = List.filled_by(max_playlist_size, at => ("{at}", sentence))
  made_up.add_closed_study(edit state, "study", design, editions.current, pool)
  for number in 0..max_trials_per_study / max_playlist_size {
    playlist = List.filled_by(max_playlist_size, at => {
      first = (number * max_playlist_size + at) * max_words
      wrong = List.filled_by(max_words, n => wrong_word(first + n))
      Dealt { sentence: "{at}", condition: at % 2, typed: Typed(wrong.join(" ")) }
    })

    made_up.add_listener(edit state, "study", "{number}", playlist)
  }

  state
}

fn confusions_within_memory(state: State) -> List<Confusion> {
  reported =
    tasks.isolated(tasks.Limits { memory: routes.max_memory }, () => results(state, "study"))
  expect reported.answers == max_trials_per_study
  reported.confusions
}

test "the largest study is reported in a request's memory when its mistakes all differ" {
  set_time_limit(5m)
  expect confusions_within_memory(largest_study(1, number => number.zero_pad(12))).is_empty()
}

test "the largest study is reported in a request's memory when every mistake is a confusion" {
  set_time_limit(5m)
  half = max_trials_per_study * max_words / 2
  common =
    confusions_within_memory(largest_study(max_words, number => (number % half).zero_pad(12)))
  expect common.size == 100 and common.all(confusion => confusion.count == 2)
}

test "the largest study is reported in a request's memory when folding doubles its words' size" {
  set_time_limit(5m)
  letters = "\u{958}\u{959}\u{95a}\u{95b}\u{95c}\u{95d}\u{95e}".char_list()
  state = largest_study(1, number => "{letters[number % 7]}".repeat(4))
  expect confusions_within_memory(state).size == 7
}

// Each hears all of a sentence at 60 dB and none at 70 dB, except that three in four hear one of
// its four key words there with the setting on. So they gain 1.7 dB, and the rest gain nothing.
fn study_of_most_listeners() -> State {
  var state = State {}
  design = Design(["off", "on"], [60, 70], 1)
  sentence = Sentence("Big red fox ran", "a.wav", ["big", "red", "fox", "ran"], Map())
  pool = List.filled_by(4, at => ("{at}", sentence))
  made_up.add_closed_study(edit state, "study", design, editions.current, pool)
  for number in 0..max_trials_per_study / 4 {
    typed: [Str] = [sentence.text, sentence.text, "", if number % 4 > 0 { "fox" } else { "" }]
    playlist =
      List.filled_by(4, at => Dealt { sentence: "{at}", condition: at, typed: Typed(typed[at]) })
    made_up.add_listener(edit state, "study", "{number}", playlist)
  }

  state
}

test "25,000 listeners are compared in a request's memory" {
  set_time_limit(120s)
  state = study_of_most_listeners()
  without = List.filled_by<Text?>(1_000, number => "{number}")
  reported = tasks.isolated(tasks.Limits { memory: routes.max_memory }, () => {
    comparisons(state, "study", "off", without)
  })

  expect json.encode(reported)
    == `{"baseline":"off","listeners":25000,"comparisons":[{"setting":"on",`
      + `"excluded":1000,"incomplete":0,"out_of_range":0,"pairs":24000,`
      + `"benefit_db":1.3,"low_db":1.3,"high_db":1.3,"verdict":"better"}]}`
}
