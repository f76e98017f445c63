// Steps that the scenario tests share. They run the real server on a simulated network, disk and
// clock.
import json { Json }
import server/scenarios { Reply, TestClient, anonymous, as_user, start }
import ./design { Decibels }
import ./main
import ./report { Answers, MarkedAnswer }

pub fn with_server(scene: fn()) {
  scenarios.run(main.main, settings: ["ADMIN_NAME=ada", "ADMIN_PASSWORD=ada password"], scene)
}

pub fn sign_up(name: Str) -> TestClient {
  as_user(name).with_login(anonymous().post("/join", "name={name}&password={name}+password", :form))
}

pub fn log_in(name: Str) -> TestClient {
  as_user(name)
    .with_login(anonymous().post("/login", "name={name}&password={name}+password", :form))
}

pub fn try_login(name: Str, password: Str) -> Reply {
  anonymous().post("/login", json.object().put("name", name).put("password", password).finish())
}

pub fn send_password(member: TestClient, old_password: Str, new_password: Str) -> Reply {
  body = json.object().put("old_password", old_password).put("new_password", new_password)
  member.post("/password", body.finish())
}

pub fn admin() -> TestClient { log_in("ada") }

pub fn start_with_admin(name: Str) {
  start(["ADMIN_NAME={name}", "ADMIN_PASSWORD={name} password"])
}

// The statuses that this caller gets for resetting, appointing and dismissing that member.
pub fn try_to_manage(caller: TestClient, name: Str) -> List<Int> {
  named = json.object().put("name", name)
  reset = caller.post("/password-resets", (copy named).put("password", "a new password").finish())
  replies = [
    reset,
    caller.post("/researchers", named.finish()),
    caller.delete("/researchers/{name}"),
  ]
  replies.map(reply => reply.status())
}

pub fn appoint_researcher(name: Str) -> TestClient {
  researcher = sign_up(name)
  expect admin().post("/researchers", json.object().put("name", name).finish()).status() == 204
  researcher
}

// The sentence's recording is named after it.
pub fn add_sentence(researcher: TestClient, text: Str, key_words: List<Text>) -> Reply {
  body = json.object().put("text", text).put("recording", "{text}.wav").put("key_words", key_words)
  researcher.post("/sentences", body.finish())
}

// Adds "The red fox 0 ran", "The red fox 1 ran" and so on, and returns their ids. The key words of
// each are its color and "fox".
pub fn add_sentences(researcher: TestClient, color: Str, count: Size) -> List<Text> {
  List.filled_by(count, number => {
    add_sentence(researcher, "The {color} fox {number} ran", [color, "fox"]).text_at("id")
  })
}

// A study's design, as it's sent. By default a playlist has four sentences.
pub data Setup {
  settings: List<Text> = ["off", "strong"],
  levels: List<F64> = [70, 55],
  repeats: Int = 1,
}

// This is for a test of the reply. Others call `add_study`.
pub fn post_study(researcher: TestClient, sentences: List<Text>, setup: Setup = Setup {}) -> Reply {
  body = json.object()
    .put("title", "Pilot")
    .put("settings", setup.settings)
    .put("noise_levels_db", setup.levels)
    .put("repeats", setup.repeats)
    .put("sentences", sentences)
  researcher.post("/studies", body.finish())
}

// Returns the id of a new, open study. Every step that takes a study takes its id.
pub fn add_study(researcher: TestClient, sentences: List<Text>, setup: Setup = Setup {}) -> Text {
  post_study(researcher, sentences, setup).text_at("id")
}

pub fn close_study(researcher: TestClient, study: Str) {
  expect researcher.post("/studies/{study}/close", "").status() == 200
}

pub fn enroll_in(researcher: TestClient, study: Str, name: Str) -> Reply {
  researcher.post("/studies/{study}/listeners", json.object().put("name", name).finish())
}

pub data Played is Json {
  position: Int,
  sentence: Text,
  recording: Text,
  setting: Text,
  noise_db: Decibels,
}

data Playlist is Json { trials: List<Played> }

pub fn trials_of(playlist: Reply) -> List<Played> { json.decode<Playlist>(playlist.body).trials }

// A sentence, and the setting and level that it's played with.
pub data Pairing { sentence: Text, setting: Text, noise_db: Decibels }

// Leaves out the order, which is shuffled, so that playlists can be compared.
pub fn pairings_of(playlist: Reply) -> List<Pairing> {
  trials_of(playlist)
    .map(it => Pairing { sentence: it.sentence, setting: it.setting, noise_db: it.noise_db })
}

pub fn send_answer(listener: TestClient, study: Str, position: Int, text: Str) -> Reply {
  body = json.object().put("position", position).put("text", text).finish()
  listener.post("/playlists/{study}/answers", body)
}

// Enrolls a new listener, who types what `hear` returns for each trial, or else skips it.
pub fn take_part(researcher: TestClient, study: Str, name: Str, hear: fn(Played) -> Text?) {
  listener = sign_up(name)
  for trial in trials_of(enroll_in(researcher, study, name)) {
    typed = hear(trial) else continue
    expect send_answer(listener, study, trial.position, typed).status() == 204
  }
}

// Returns how each of these answers to the sentence is marked. A new listener gives each one, in a
// study that's made and closed for the purpose.
pub fn mark_answers(researcher: TestClient, sentence: Str, answers: [Str]) -> List<MarkedAnswer> {
  other = add_sentence(researcher, "Beside {sentence}", ["beside"]).text_at("id")
  study = add_study(researcher, [sentence, other], Setup { settings: ["on"] })
  names = List.filled_by(answers.size, at => "{sentence}-{at}")
  for at, name in names {
    take_part(researcher, study, name, trial => {
      if trial.sentence == sentence { Text(answers[at]) } else { none }
    })
  }

  close_study(researcher, study)
  names.map(name => marked_answers(researcher, study, name)[0])
}

pub fn marked_answers(researcher: TestClient, study: Str, name: Str) -> List<MarkedAnswer> {
  json.decode<Answers>(researcher.get("/studies/{study}/listeners/{name}/answers").body).answers
}

pub fn score(answer: MarkedAnswer) -> Text {
  "{answer.marks.count(mark => mark.is_heard)} of {answer.marks.size}"
}

// A closed study's first setting: its key words heard at each level, its threshold, and each
// listener's own.
pub fn summary(researcher: TestClient, study: Str) -> Text {
  results = researcher.get("/studies/{study}/results")
  page = researcher.get("/studies/{study}/thresholds")
  heard = List.filled_by(results.int_at("settings.0.levels.size"), at => {
    level = "settings.0.levels.{at}"
    "{results.int_at("{level}.key_words_heard")} of {results.int_at("{level}.key_words")}"
  })

  own = List.filled_by(page.int_at("items.size"), at => {
    page.json_at("items.{at}.settings.0.threshold_db")
  })

  "{heard.join(", ")}, {results.json_at("settings.0.threshold_db")}, and each {own.join(" ")}"
}
