// A closed study's results must never change, but they aren't stored. So the files in recorded/
// have what the first release reported of some made-up studies.
//
// If one of these tests fails, the change would alter the results of real studies that have already
// closed. Don't record them again. Keep the old marking and statistics for those studies.
import codec
import sha256
import ./made_up { Plan }

const recorded_large: [u8] = embed "recorded/large.json"
const recorded_digests: [u8] = embed "recorded/digests.txt"

fn lines_of(recorded: [u8]) -> List<Text> { recorded.utf8_lossy().lines().map(line => Text(line)) }

fn only_study(plan: Plan, seed: u64) -> State {
  var state = State {}
  made_up.add_closed_study(edit state, "study", plan, seed)
  state
}

// It has a line for each object, so that a difference is easy to find.
fn results_as_lines(state: State) -> List<Text> {
  json.encode(results(state, "study")).replace(`{"`, "\n" + `{"`).trim().lines().map(it => Text(it))
}

// Every byte that's reported: the results, and each listener's marked answers.
fn replies(state: State) -> Text {
  listeners = state.enrollments.all().under("study").keys()
  marked = listeners.map(((_, listener)) => answers(state, "study", listener))
  json.encode(results(state, "study")) + json.encode(marked)
}

fn digest(text: Str) -> Text { codec.hex(sha256.sha256(text)[..8]) }

fn digest_of_fifty_small_studies(batch: Size) -> Text {
  seeds = List.filled_by(50, at => u64(50 * batch + at))
  digest(seeds.map(seed => replies(only_study(made_up.small(seed), seed))).join(""))
}

test "a large and messy study is reported as it first was" {
  set_time_limit(120s)
  state = only_study(made_up.large, 0)
  (reported, recorded) = (results_as_lines(state), lines_of(recorded_large))
  for at, line in recorded { expect reported.get(at) == line }
  expect reported.size == recorded.size
  expect digest(replies(state)) == lines_of(recorded_digests)[0]
}

test "2,000 small studies, which are full of ties, are reported as they first were" {
  set_time_limit(120s)
  batch = each(1..=40)
  expect digest_of_fifty_small_studies(batch) == lines_of(recorded_digests)[batch]
}
