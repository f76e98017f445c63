import tasks
import server/scenarios { TestClient, checkpoint }
import ./scenes {
  add_sentences, add_study, admin, close_study, enroll_in, send_answer, sign_up, with_server,
}

with scenarios

// Returns Ann, and the id of a study that she's enrolled in.
fn ann_in_a_study() -> (TestClient, Text) {
  (ada, ann) = (admin(), sign_up("ann"))
  study = add_study(ada, add_sentences(ada, "red", 4))
  expect enroll_in(ada, study, "ann").status() == 201
  (ann, study)
}

test "a listener answers each position once, and sees only their progress" {
  with_server(() => {
    (ann, study) = ann_in_a_study()
    since = checkpoint()
    expect send_answer(ann, study, 3, "the purple fox").status() == 204
    expect send_answer(ann, study, 1, "").status() == 204
    expect send_answer(ann, study, 3, "the red fox").text_at("error") == "already_answered"
    expect since.places_reached("purple") == []

    progress = `"title":"Pilot","is_closed":false,"size":4,"unanswered":[2,4]}`
    expect ann.get("/playlists/{study}").body == "\{\"id\":\"{study}\",{progress}"
    expect ann.get("/playlists").json_at("items.0") == ann.get("/playlists/{study}").body
    expect admin().get("/studies/{study}/listeners").int_at("items.0.answered") == 2
  })
}

test "a listener's playlists come a page at a time, each with its own progress" {
  with_server(() => {
    (ann, first) = ann_in_a_study()
    ada = admin()
    second = add_study(ada, add_sentences(ada, "blue", 4))
    expect enroll_in(ada, second, "ann").status() == 201
    expect send_answer(ann, second, 4, "fox").status() == 204

    page = ann.get("/playlists?limit=1")
    expect page.int_at("items.size") == 1 and page.text_at("items.0.id") == first
    expect page.json_at("items.0.unanswered") == "[1,2,3,4]"
    last = ann.get("/playlists?limit=1&from={page.text_at("next")}")
    expect last.text_at("items.0.id") == second and last.json_at("next") == "null"
    expect last.json_at("items.0.unanswered") == "[1,2,3]"
  })
}

test "an answer needs a trial of the caller's own, in an open study" {
  with_server(() => {
    (ann, study) = ann_in_a_study()
    bob = sign_up("bob")
    expect send_answer(bob, study, 1, "fox").status() == 404
    expect bob.get("/playlists/{study}").status() == 404
    for position in [0, 5] {
      expect send_answer(ann, study, position, "fox").status() == 404
    }

    expect send_answer(ann, study, 1, "a".repeat(401)).status() == 400
    expect send_answer(ann, study, 1, "a ".repeat(61)).status() == 400
    close_study(admin(), study)
    expect send_answer(ann, study, 1, "fox").text_at("error") == "study_closed"
  })
}

test "a listener who becomes a researcher can no longer answer" {
  with_server(() => {
    (ann, study) = ann_in_a_study()
    _ = admin().post("/researchers", `{"name": "ann"}`)
    expect send_answer(ann, study, 1, "fox").text_at("error") == "not_a_listener"
  })
}

test "when two answers and the closing race, at most one answer is taken, and it's kept" {
  with_server(() => {
    (ann, study) = ann_in_a_study()
    ada = admin()
    statuses = simulate(only: [], () => tasks.map_index(3, at => {
      if at == 0 { return ada.post("/studies/{study}/close", "").status() }
      send_answer(ann, study, 1, "guess {at}").status()
    }))

    expect statuses.sorted() == [200, 204, 409] or statuses.sorted() == [200, 409, 409]
    expect ann.get("/playlists/{study}").int_at("unanswered.size")
      == 4 - statuses.count(it => it == 204)
  })
}

test "whatever fails, an acknowledged answer is kept and a retry succeeds" {
  with_server(() => {
    (ann, study) = ann_in_a_study()
    retrying = List.filled_by(2, at => ann.with_header("idempotency-key", "key-{at}"))
    replies =
      simulate(() => tasks.map_index(2, at => send_answer(retrying[at], study, at + 1, "fox")))
    unanswered = ann.get("/playlists/{study}").json_at("unanswered")
    for at, reply in replies {
      if reply.end is :status(204) { expect not unanswered.contains("{at + 1}") }
      expect send_answer(retrying[at], study, at + 1, "fox").status() == 204
    }

    expect ann.get("/playlists/{study}").json_at("unanswered") == "[3,4]"
  })
}
