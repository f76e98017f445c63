// Tests of the server as a whole. They find each route by themselves, including any that's added.
import json
import server/access_test { Customer }
import server/request_search
import server/scenarios { Reply, TestClient, anonymous }
import server/two_worlds
import ./scenes {
  add_sentence, add_sentences, add_study, admin, appoint_researcher, close_study, enroll_in, log_in,
  post_study, send_answer, send_password, Setup, sign_up, with_server,
}

with scenarios

// A customer here is one listener. Researchers are staff, who work with every listener.
fn set_up_customer(name: Str) -> Customer {
  expect send_password(sign_up(name), "{name} password", "{name} password").status() == 200
  (listener, spare, ada) = (log_in(name), log_in(name), admin())
  _ = appoint_researcher("{name}-researcher")
  variants: Map<Text, List<Text>> = Map.of_pairs([("sat", ["satt"]), ("down", ["doun"])])
  marking = json.object().put("key_words", ["sat"]).put("variants", variants)
  body = (copy marking).put("text", "{name} sat down").put("recording", "{name}.wav")
  sentence = ada.post("/sentences", body.finish()).text_at("id")
  _ = ada.put("/sentences/{sentence}/marking", marking.finish())

  study = add_study(ada, add_sentences(ada, name, 4))
  _ = enroll_in(ada, study, name)
  _ = send_answer(listener, study, 1, "{name} fox")

  closed = add_study(ada, add_sentences(ada, "{name}ish", 4))
  _ = enroll_in(ada, closed, name)
  _ = send_answer(listener, closed, 1, "{name} box")
  close_study(ada, closed)
  Customer {
    people: [listener],
    staff: [ada],
    staff_only: ["/sentences/*", "/studies/*", "/researchers/*", "/password-resets"],
    leavers: [(spare, spare.new_request("POST", "/logout", ""))],
  }
}

test "each route keeps listeners apart, and out of the researchers' routes" {
  set_time_limit(5m)
  access_test.run(with_server, set_up_customer)
}

// The search only sends requests as `people`, so the staff join them.
fn set_up_everyone(name: Str) -> Customer {
  customer = set_up_customer(name)
  Customer { people: customer.staff + customer.people }
}

test "no sequence of requests breaks a rule" (seed: request_search.Seed) {
  set_time_limit(5m)
  request_search.run(with_server, seed, set_up_everyone)
}

// two_worlds can't make these up. The password is wrong, since a right one would end the session.
fn try_changes(outsider: TestClient, sentence: Str) {
  _ = outsider.delete("/sentences/{sentence}")
  _ = send_password(outsider, "a wrong password", "a new password")
}

// The scene runs twice, and one sentence differs, so that Ann is right about it in only one world.
// Then she tries every route, and has to be sent the same both times.
test "a listener can't tell what was said or whether they were right, even after closing" {
  set_time_limit(5m)
  is_closed = each(false, true)
  two_worlds.run(with_server, worlds => {
    (ada, ann) = (admin(), sign_up("ann"))
    secret = worlds.secretly_either(
      owner: ada,
      outsiders: [ann, anonymous()],
      () => add_sentence(ada, "The blue hen sang", ["hen"]),
      () => add_sentence(ada, "A tall boy waved back", ["boy", "waved"]),
    )
    study = add_study(ada, add_sentences(ada, "red", 3) + [secret.text_at("id")])
    _ = enroll_in(ada, study, "ann")
    for position in 1..=4 { _ = send_answer(ann, study, position, "the blue hen sang") }
    try_changes(ann, secret.text_at("id"))
    if is_closed { close_study(ada, study) }
  })
}

// Ann has to be able to try a new answer, a second one and one that comes too late.
fn answer_some(ada: TestClient, ann: TestClient, study: Str, is_closed: Bool) {
  for position in [1, 3, 3, 5] { _ = send_answer(ann, study, position, "the red fox") }
  if is_closed { close_study(ada, study) }
  _ = send_answer(ann, study, 2, "the red fox")
}

test "a listener can't tell a study's settings or noise levels, or how many it has" {
  set_time_limit(5m)
  is_closed = each(false, true)
  two_worlds.run(with_server, worlds => {
    (ada, ann) = (admin(), sign_up("ann"))
    sentences = add_sentences(ada, "red", 4)

    // Both designs have four trials, so it's only what they are that differs.
    secret = worlds.secretly_either(
      owner: ada,
      outsiders: [ann, anonymous()],
      () => post_study(ada, sentences, Setup { settings: ["off", "strong"], levels: [55, 70] }),
      () => post_study(ada, sentences, Setup { settings: ["mild"], levels: [-3, 0, 3.5, 6] }),
    )
    expect secret.int_at("playlist_size") == 4
    expect enroll_in(ada, secret.text_at("id"), "ann").status() == 201
    try_changes(ann, sentences[0])
    answer_some(ada, ann, secret.text_at("id"), is_closed)
  })
}

// The dealer shuffles, so Ann's playlist is dealt first in one world and second in the other.
test "a listener can't tell which setting, level or sentence a trial has" {
  set_time_limit(5m)
  is_closed = each(false, true)
  two_worlds.run(with_server, worlds => {
    (ada, ann, _) = (admin(), sign_up("ann"), sign_up("bob"))
    sentences = add_sentences(ada, "red", 4)
    study = add_study(ada, sentences)
    _ = worlds.secretly_either(
      owner: ada,
      outsiders: [ann, anonymous()],
      () => ["ann", "bob"].map(name => enroll_in(ada, study, name))[0],
      () => ["bob", "ann"].map(name => enroll_in(ada, study, name))[1],
    )
    try_changes(ann, sentences[0])
    answer_some(ada, ann, study, is_closed)
  })
}

// Ann can't read her answer either, so the position differs too, to show that the worlds do.
test "until closing, not even the admin can tell what was typed" {
  set_time_limit(5m)
  two_worlds.run(
    with_server,
    worlds => {
      (ada, ann, bob) = (admin(), sign_up("ann"), sign_up("bob"))
      sentences = add_sentences(ada, "red", 4)
      study = add_study(ada, sentences)
      for name in ["ann", "bob"] { expect enroll_in(ada, study, name).status() == 201 }
      _ = worlds.secretly_either(
        owner: ann,
        outsiders: [ada, bob],
        () => send_answer(ann, study, 1, "the red fox ran"),
        () => send_answer(ann, study, 2, ""),
      )
      for outsider in [ada, bob] { try_changes(outsider, sentences[0]) }
      parts = ["results", "listeners/ann/answers", "thresholds", "comparison?baseline=off"]
      worlds.also_get(parts.map(part => "/studies/{study}/{part}"))
    },
    except: ["POST /studies/:id/close"],
  )
}
