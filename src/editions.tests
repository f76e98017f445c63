// A closed study's results must never change, but they aren't stored. So the files in recorded/
// have what each edition first reported of some made-up studies.
//
// If a change departs from them, it would alter the results of real studies that have already
// closed. Don't record them again. Add an edition, as editions.stet says.
import codec
import json
import sha256
import ./made_up
import ./report { all_thresholds, answers, Comparisons, comparisons, results }
import ./state { State }
import ./words

// All but `large_results` are digests.
data Record {
  large_results: List<Text>,
  studies: Studies,
  characters: Characters,
  broken_sentences: Text,
  dotted_sentences: Text,
  slips: Text,
  thresholds: Text,
  comparisons: Text,
}

const batch_count = 40

// A digests.txt has a line for the large study, and then one for each batch of small ones.
data Studies { large: Text, batches: List<Text> }

fn Studies.new(recorded: [u8]) -> Studies {
  lines = lines_of(recorded)
  Studies { large: lines[0], batches: copy lines[1..] }
}

// Unicode has 17 planes.
const plane_count = 17

// A characters.txt has a line for the words that each plane's characters make, and then one for a
// study whose answers have those of the first plane.
data Characters { words_by_plane: List<Text>, in_answers: Text }

fn Characters.new(recorded: [u8]) -> Characters {
  lines = lines_of(recorded)
  Characters { words_by_plane: copy lines[..plane_count], in_answers: lines[plane_count] }
}

const first_large: [u8] = embed "recorded/first/large.json"
const first_digests: [u8] = embed "recorded/first/digests.txt"
const first_characters: [u8] = embed "recorded/first/characters.txt"
const second_characters: [u8] = embed "recorded/second/characters.txt"
const third_large: [u8] = embed "recorded/third/large.json"
const third_digests: [u8] = embed "recorded/third/digests.txt"
const fourth_characters: [u8] = embed "recorded/fourth/characters.txt"

fn record_of(edition: Edition) -> Record {
  first = Record {
    large_results: lines_of(first_large),
    studies: Studies(first_digests),
    characters: Characters(first_characters),
    broken_sentences: "82dc208bf93604b9",
    dotted_sentences: "7f8086f36519b6db",
    slips: "bced93d3a9b7844a",
    thresholds: "20810f29a58671d5",
    comparisons: "8a2bc6c292fbe7f8",
  }

  second = Record {
    ..first,
    characters: Characters(second_characters),
    broken_sentences: "1223083b25a378af",
    dotted_sentences: "83ac60337fd63335",
    slips: "67e03db6c1569135",
  }

  third = Record {
    ..second,
    large_results: lines_of(third_large),
    studies: Studies(third_digests),
    slips: "27379ffa5110f304",
    thresholds: "6597cfed0c285c50",
    comparisons: "fd96a8613a516a2b",
  }

  match edition {
    :first => first
    :second => second
    :third => third
    :fourth => Record {
      ..third,
      characters: Characters(fourth_characters),
      dotted_sentences: "a788c3401d90b393",
    }
  }
}

fn lines_of(recorded: [u8]) -> List<Text> { recorded.utf8_lossy().lines().map(line => Text(line)) }

// It has a line for each object, so that a difference is easy to find.
fn results_as_lines(state: State) -> List<Text> {
  json.encode(results(state, "study")).replace(`{"`, "\n" + `{"`).trim().lines().map(it => Text(it))
}

// Every byte that's reported: the results, and each listener's marked answers.
fn replies(state: State) -> Text {
  listeners = state.enrollments.all().under("study").keys()
  marked = listeners.map(((_, listener)) => answers(state, "study", listener))
  json.encode(results(state, "study")) + json.encode(marked)
}

fn digest(text: Str) -> Text { codec.hex(sha256.sha256(text)[..8]) }

// The seeds were recorded from 50 up.
fn digest_of_fifty_small_studies(batch: Size, edition: Edition) -> Text {
  seeds = List.filled_by(50, at => u64(50 + 50 * batch + at))
  digest(
    seeds.map(seed => replies(made_up.planned_study(made_up.small(seed), seed, edition))).join("")
  )
}

test "a large and messy study is reported as it first was" {
  set_time_limit(120s)
  edition = each(Edition.all)
  state = made_up.planned_study(made_up.large, 0, edition)
  (reported, recorded) = (results_as_lines(state), record_of(edition).large_results)
  for at, line in recorded { expect reported.get(at) == line }
  expect reported.size == recorded.size
  expect digest(replies(state)) == record_of(edition).studies.large
}

test "2,000 small studies, which are full of ties, are reported as they first were" {
  set_time_limit(120s)
  (edition, batch) = (each(Edition.all), each(0..batch_count))
  expect digest_of_fifty_small_studies(batch, edition) == record_of(edition).studies.batches[batch]
}

test "sentences that were stored with broken words are reported as they first were" {
  edition = each(Edition.all)
  expect digest(replies(made_up.study_of_broken_sentences(edition)))
    == record_of(edition).broken_sentences
}

test "sentences that were stored with İ are reported as they first were" {
  edition = each(Edition.all)
  expect digest(replies(made_up.study_of_dotted_sentences(edition)))
    == record_of(edition).dotted_sentences
}

test "answers with missed and stray spaces are reported as they first were" {
  edition = each(Edition.all)
  expect digest(replies(made_up.study_of_slips(edition))) == record_of(edition).slips
}

test "under the third edition, a stored answer either scores more or keeps its marks" {
  study = each(made_up.study_of_slips, made_up.study_of_broken_sentences)
  before = answers(study(:second), "study", "0").answers
  now = answers(study(:third), "study", "0").answers
  expect now.size == before.size
  for at, answer in now {
    expect answer.marks == before[at].marks
      or answer.marks.count(mark => mark.is_heard) > before[at].marks.count(mark => mark.is_heard)
  }
}

fn digest_of_words(plane: Size, edition: Edition) -> Text {
  digest(
    json.encode(
      made_up.characters_in(plane).map(char => words.split(made_up.uses_of(char), edition))
    )
  )
}

// This also fails if a new toolchain's Unicode tables would take any character differently.
test "every character makes the words that it first did" {
  set_time_limit(120s)
  (edition, plane) = (each(Edition.all), each(0..plane_count))
  expect digest_of_words(plane, edition) == record_of(edition).characters.words_by_plane[plane]
}

// Not only `words.split` could take a character differently. All planes would take too long here.
fn digest_of_typing_first_plane(edition: Edition) -> Text {
  digest(replies(made_up.study_of_characters(made_up.characters_in(0), edition)))
}

test "answers with every common character are reported as they first were" {
  set_time_limit(120s)
  edition = each(Edition.all)
  expect digest_of_typing_first_plane(edition) == record_of(edition).characters.in_answers
}

// Each setting is the baseline in turn.
fn all_comparisons(state: State) -> List<Comparisons> {
  state.study("study").design.settings.map(baseline => comparisons(state, "study", baseline, []))
}

test "listeners' thresholds and comparisons are reported as they first were" {
  set_time_limit(120s)
  edition = each(Edition.all)
  var listed = "", compared = ""
  for seed in u64(0)..=1_000 {
    state = made_up.planned_study(
      if seed == 0 { made_up.large } else { made_up.small(seed) },
      seed,
      edition,
    )
    listed.add(json.encode(all_thresholds(state)))
    compared.add(json.encode(all_comparisons(state)))
  }

  expect (digest(listed), digest(compared))
    == (record_of(edition).thresholds, record_of(edition).comparisons)
}
