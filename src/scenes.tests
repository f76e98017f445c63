// Steps that the scenario tests share. They run the real server on a simulated network, disk and
// clock.
import json { Json }
import server/scenarios { Reply, TestClient, anonymous, as_user, start }
import ./design { Decibels }
import ./main
import ./report { Answers, MarkedAnswer }

pub fn with_server(scene: fn()) {
  scenarios.run(main.main, settings: ["ADMIN_NAME=ada", "ADMIN_PASSWORD=ada password"], scene)
}

pub fn sign_up(name: Str) -> TestClient {
  as_user(name).with_login(anonymous().post("/join", "name={name}&password={name}+password", :form))
}

pub fn log_in(name: Str) -> TestClient {
  as_user(name)
    .with_login(anonymous().post("/login", "name={name}&password={name}+password", :form))
}

pub fn try_login(name: Str, password: Str) -> Reply {
  anonymous().post("/login", json.object().put("name", name).put("password", password).finish())
}

pub fn send_password(member: TestClient, old_password: Str, new_password: Str) -> Reply {
  body = json.object().put("old_password", old_password).put("new_password", new_password)
  member.post("/password", body.finish())
}

pub fn admin() -> TestClient { log_in("ada") }

pub fn start_with_admin(name: Str) {
  start(["ADMIN_NAME={name}", "ADMIN_PASSWORD={name} password"])
}

// The statuses that this caller gets for resetting, appointing and dismissing that member.
pub fn try_to_manage(caller: TestClient, name: Str) -> List<Int> {
  named = json.object().put("name", name)
  reset = caller.post("/password-resets", (copy named).put("password", "a new password").finish())
  replies = [
    reset,
    caller.post("/researchers", named.finish()),
    caller.delete("/researchers/{name}"),
  ]
  replies.map(reply => reply.status())
}

pub fn appoint_researcher(name: Str) -> TestClient {
  researcher = sign_up(name)
  expect admin().post("/researchers", json.object().put("name", name).finish()).status() == 204
  researcher
}

// The sentence's recording is named after it.
pub fn add_sentence(researcher: TestClient, text: Str, key_words: List<Text>) -> Reply {
  body = json.object().put("text", text).put("recording", "{text}.wav").put("key_words", key_words)
  researcher.post("/sentences", body.finish())
}

// Adds "The red fox 0 ran", "The red fox 1 ran" and so on, and returns their ids. The key words of
// each are its color and "fox".
pub fn add_sentences(researcher: TestClient, color: Str, count: Size) -> List<Text> {
  List.filled_by(count, number => {
    add_sentence(researcher, "The {color} fox {number} ran", [color, "fox"]).text_at("id")
  })
}

// The study has two settings at two levels, so a playlist has four sentences.
pub fn add_study(researcher: TestClient, sentences: List<Text>) -> Reply {
  settings: List<Text> = ["off", "strong"]
  levels: List<Int> = [70, 55]
  body =
    json.object().put("title", "Pilot").put("settings", settings).put("noise_levels_db", levels)
  researcher.post("/studies", body.put("repeats", 1).put("sentences", sentences).finish())
}

// Sets up a study of this sentence and one other, in which a new listener gives each of these
// answers to it. Returns what each is marked as, once the study has closed.
pub fn try_answers(researcher: TestClient, sentence: Str, answers: [Str]) -> List<MarkedAnswer> {
  other = add_sentence(researcher, "Beside {sentence}", ["beside"]).text_at("id")
  design = `"title": "Pilot", "settings": ["on"], "noise_levels_db": [55, 70]`
  study = researcher.post("/studies", "\{{design}, \"sentences\": [\"{sentence}\", \"{other}\"]}")
    .text_at("id")
  names = List.filled_by(answers.size, at => "{sentence}-{at}")
  for at, name in names {
    listener = sign_up(name)
    is_first = enroll_in(researcher, study, name).text_at("trials.0.sentence") == sentence
    expect send_answer(listener, study, if is_first { 1 } else { 2 }, answers[at]).status() == 204
  }

  expect researcher.post("/studies/{study}/close", "").status() == 200
  names.map(name => marked_answers(researcher, study, name)[0])
}

pub fn marked_answers(researcher: TestClient, study: Str, name: Str) -> List<MarkedAnswer> {
  json.decode<Answers>(researcher.get("/studies/{study}/listeners/{name}/answers").body).answers
}

pub fn score(answer: MarkedAnswer) -> Text {
  "{answer.marks.count(mark => mark.is_heard)} of {answer.marks.size}"
}

pub fn enroll_in(researcher: TestClient, study: Str, name: Str) -> Reply {
  researcher.post("/studies/{study}/listeners", json.object().put("name", name).finish())
}

pub data Played is Json { sentence: Text, setting: Text, noise_db: Decibels }
data Playlist is Json { trials: List<Played> }

pub fn trials_of(playlist: Reply) -> List<Played> { json.decode<Playlist>(playlist.body).trials }

pub fn send_answer(listener: TestClient, study: Str, position: Int, text: Str) -> Reply {
  body = json.object().put("position", position).put("text", text).finish()
  listener.post("/playlists/{study}/answers", body)
}

// A closed study's first setting: its key words heard at each level, its threshold, and each
// listener's own. `study` is its path.
pub fn summary(researcher: TestClient, study: Str) -> Text {
  (results, page) = (researcher.get("{study}/results"), researcher.get("{study}/thresholds"))
  heard = List.filled_by(results.int_at("settings.0.levels.size"), at => {
    level = "settings.0.levels.{at}"
    "{results.int_at("{level}.key_words_heard")} of {results.int_at("{level}.key_words")}"
  })

  own = List.filled_by(page.int_at("items.size"), at => {
    page.json_at("items.{at}.settings.0.threshold_db")
  })

  "{heard.join(", ")}, {results.json_at("settings.0.threshold_db")}, and each {own.join(" ")}"
}
