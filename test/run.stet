// Runs the largest study that the limits allow through the built server, with the longest sentences
// and answers, and checks what it reports after a kill.
//
// It's run in an empty folder, with the program's path in PROGRAM, a free port in PORT, and its
// address in URL.
import exec
import json { Json }
import settings
import tasks
import web

const sentence_count = 2_000
const listener_count = 200
const playlist_size = 500

data Login is Json { name: Text, password: Text }
data Session is Json { token: Text }
data Made is Json { id: Text }
data Trial is Json { position: Int, setting: Text, noise_db: F64 }
data Playlist is Json { trials: List<Trial> }
data SettingResult is Json { setting: Text, threshold_db: F64? }
data Results is Json { answers: Int, settings: List<SettingResult> }
data Thresholds is Json { answered: Int, settings: List<SettingResult> }
data Page is Json { items: List<Thresholds> }
data Entry is Json { pairs: Int, benefit_db: F64? }
data Comparisons is Json { comparisons: List<Entry> }

// Starts the server, and waits until it says that it's ready.
fn start() -> exec.Child {
  program = settings.program("PROGRAM") else panic("PROGRAM isn't set")
  options = exec.Start {
    output: :pipe,
    overrides: exec.any_environment(),
    settings: [
      exec.EnvVar { name: "ADMIN_NAME", value: "ada" },
      exec.EnvVar { name: "ADMIN_PASSWORD", value: "a long password" },
    ],
  }

  :started(server) = exec.start(program, options) else panic("the server didn't start")
  if Exec.stream(server, :output)?.next() is none { panic("the server didn't start") }
  server
}

// `path` is /join or /login.
fn sign_in(url: Url, path: Url, name: Str) -> web.Client {
  var api = web.Client { site: web.site(url), timeout: 120s }
  login = Login { name, password: "a long password" }
  api.auth = web.bearer_from_secret(api.post_json<Session>(path, json.encode(login)).token, url)
  api
}

// Every sentence begins with these 29 key words, and ends with its own number.
fn key_words() -> List<Text> { List.filled_by(29, at => "word{at}") }

fn add_sentence(ada: web.Client, number: Int) -> Text {
  variants = Map.of(key_words(), word => (word, List.filled_by(10, at => "{word}x{at}")))
  body = json.object()
    .put("text", "{key_words().join(" ")} {number}")
    .put("recording", "{number}.wav")
    .put("key_words", key_words())
    .put("variants", variants)
  ada.post_json<Made>("/sentences", body.finish()).id
}

// The settings are named 0 to 19, and the levels are 0 to 24 dB.
fn add_study(ada: web.Client, sentences: List<Text>) -> Text {
  body = json.object()
    .put("title", "The largest study")
    .put("settings", List.filled_by(20, at => "{at}"))
    .put("noise_levels_db", List.filled_by(25, at => at))
    .put("sentences", sentences)
  ada.post_json<Made>("/studies", body.finish()).id
}

// The first 14 key words are each run together with the next, and the rest are split.
fn with_slips() -> Text {
  typed = List.filled_by(29, at => if at < 14 { "word{at}word{at + 1}" } else { "wo rd{at}" })
  typed.join(" ") + " wrong".repeat(16)
}

// A listener hears everything up to the level that the setting is named after, and nothing above
// it. They type a third of what they hear with slips.
fn answer_all(listener: web.Client, study: Str, playlist: Playlist) {
  for trial in playlist.trials {
    is_heard = trial.setting.to_float() is some(limit) and trial.noise_db <= limit
    text = if is_heard and trial.position % 3 == 0 {
      with_slips()
    } else {
      (if is_heard { key_words().join(" ") } else { "wrong ".repeat(29) }) + " wrong".repeat(31)
    }

    body = json.object().put("position", trial.position).put("text", text.pad_end(400))
    _ = listener.post("/playlists/{study}/answers", :json(body.finish()))
  }
}

fn timed<T, E>(step: Literal, work: fn() -> T fails E) -> T {
  began = Clock.monotonic()
  done = work()
  Log.line("{step}: {Clock.monotonic() - began}")
  done
}

fn main() {
  url = settings.url("URL") else panic("URL isn't set")
  var server = start()
  ada = sign_in(url, "/login", "ada")
  sentences =
    timed("the bank", () => tasks.map_index(sentence_count, 16, at => add_sentence(ada, at)))
  study = timed("the study", () => add_study(ada, sentences))
  listeners = timed(
    "signing up",
    () => tasks.map_index(listener_count, 4, at => sign_in(url, "/join", "listener{at}")),
  )
  playlists = timed("enrolling", () => List.filled_by(listener_count, at => {
    ada.post_json<Playlist>(
      "/studies/{study}/listeners",
      json.object().put("name", "listener{at}").finish(),
    )
  }))

  _ = sign_in(url, "/join", "late")
  late = web.Request { method: "POST", body: :bytes("application/json", `{"name": "late"}`) }
  if ada.send("/studies/{study}/listeners", late).status() != 409 {
    panic("a full study took another listener")
  }

  _ = timed(
    "answering",
    () => tasks.map_index(
      listener_count,
      100,
      at => answer_all(listeners[at], study, playlists[at]),
    ),
  )
  _ = ada.post("/studies/{study}/close", :empty)

  _ = exec.stop(server, :kill, 0s)
  server = timed("restarting", () => start())
  results = timed("the results", () => ada.get_json<Results>("/studies/{study}/results"))
  if results.answers != listener_count * playlist_size { panic("answers were lost") }
  expected =
    List.filled_by(20, at => SettingResult { setting: "{at}", threshold_db: F64(at) + 0.5 })
  if results.settings != expected { panic("a threshold is wrong") }

  page = timed("the thresholds", () => ada.get_json<Page>("/studies/{study}/thresholds?limit=1000"))
  own = Thresholds { answered: playlist_size, settings: expected }
  if page.items != List.filled(listener_count, own) { panic("a listener's threshold is wrong") }

  compared = timed("the comparison", () => {
    ada.get_json<Comparisons>("/studies/{study}/comparison?baseline=0&without=listener7")
  })

  benefits = List.filled_by(19, at => Entry { pairs: listener_count - 1, benefit_db: F64(at + 1) })
  if compared.comparisons != benefits { panic("a benefit is wrong") }
  if exec.stop(server, :term, 10s) is not :exited(0) { panic("the server didn't stop cleanly") }
}
