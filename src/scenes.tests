// Steps that the scenario tests share. They run the real server on a simulated network, disk and
// clock.
import json
import server/scenarios { Reply, TestClient, anonymous, as_user }
import ./main

pub fn with_server(scene: fn()) {
  scenarios.run(main.main, settings: ["ADMIN_NAME=ada", "ADMIN_PASSWORD=ada password"], scene)
}

pub fn sign_up(name: Str) -> TestClient {
  as_user(name).with_login(anonymous().post("/join", "name={name}&password={name}+password", :form))
}

pub fn log_in(name: Str) -> TestClient {
  as_user(name)
    .with_login(anonymous().post("/login", "name={name}&password={name}+password", :form))
}

pub fn admin() -> TestClient { log_in("ada") }

pub fn appoint_researcher(name: Str) -> TestClient {
  researcher = sign_up(name)
  expect admin().post("/researchers", json.object().put("name", name).finish()).status() == 204
  researcher
}

// The sentence's recording is named after it.
pub fn add_sentence(researcher: TestClient, text: Str, key_words: List<Text>) -> Reply {
  body = json.object().put("text", text).put("recording", "{text}.wav").put("key_words", key_words)
  researcher.post("/sentences", body.finish())
}
