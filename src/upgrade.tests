// Runs the server on data folders that earlier releases wrote. Each is in recorded/, under the name
// of that release's edition, along with some replies that it sent.
import json
import server/scenarios { TestClient, as_user, power_loss, start }
import ./main
import ./names
import ./paging { Listing }
import ./report { ListenerThresholds, MarkedAnswer }
import ./scenes {
  add_sentence, add_sentences, add_study, admin, close_study, enroll_in, log_in, mark_answers,
  marked_answers, pairings_of, score, start_with_admin, summary, trials_of, try_login,
  try_to_manage,
}

with scenarios

const first_files = embed "recorded/first/data/"
const first_replies: [u8] = embed "recorded/first/replies.jsonl"
const second_files = embed "recorded/second/data/"
const second_replies: [u8] = embed "recorded/second/replies.jsonl"
const third_files = embed "recorded/third/data/"
const third_replies: [u8] = embed "recorded/third/replies.jsonl"

// Each of `requests` is a study's title and a path below that study, and `replies` has a line for
// each. The server is started with `admin` in ADMIN_NAME.
data Release { files: [(Str, [u8])], requests: [(Str, Str)], replies: [u8], admin: Str }

// This release didn't take ´ and ` as apostrophes, and gave every admin the same role.
//
// - Ada and Abe are admins, and Rae is a researcher.
// - Ann and Bob are in the study "Closed", and Cat and Dee in the study "Open". Each typed "they
//   don´t like tom´s dog" for "They don't like Tom's dog.", and "Sam´s grey hat won´t fit." just as
//   it's written. That one's key words are Sam, grey and won, and grey may be spelled gray.
// - The bank also has "Pat´s kite won´t fly.", with the key words Pat, kite and fly.
const first = Release {
  files: first_files,
  requests: [
    ("Closed", "results"),
    ("Closed", "listeners/ann/answers"),
    ("Closed", "listeners/bob/answers"),
  ],
  replies: first_replies,
  admin: "ada",
}

// Ada's, from that release.
const first_token = "s_4568fc7514ae727ffc30d0c949ca39f5"

// This release marked down a stray space. The studies "Closed" and "Open" each have four listeners,
// who gave an empty answer at 70 dB. At 60 dB, two typed "the boy kicked the foot ball", and two
// "the girl washed the rain coat".
//
// Bea is a new admin, here and in the third. Those were written by the built server, and a scene
// can't match the passwords that it hashed.
const second = Release {
  files: second_files,
  requests: [
    ("Closed", "results"),
    ("Closed", "listeners/ann/answers"),
    ("Closed", "listeners/bob/answers"),
    ("Closed", "thresholds"),
  ],
  replies: second_replies,
  admin: "bea",
}

// This release took İ for another letter than i. It has five studies:
//
// - "Rotating" has four sentences, off and on at two levels, and Amy and Bob so far.
// - "Closed" has Amy and Bob, and "Open" has Cat and Dan. Each typed "iki kedi geldi" for "İki kedi
//   geldi.", whose key words are İki and kedi. The other sentence is "İyi bir gün.", with the key
//   words İyi and gün, and iyi listed for İyi.
// - "Grey" has "The grey colour faded." with gray listed, and the bank now lists only color for it.
//   "Gray" has "The gray color faded.".
//
// The bank also has both "İnce ip koptu." and "ince ip koptu", and ann@example.org has joined.
const third = Release {
  files: third_files,
  requests: [
    ("Rotating", "listeners/amy"),
    ("Rotating", "listeners/bob"),
    ("Closed", "results"),
    ("Closed", "listeners/amy/answers"),
    ("Closed", "listeners/bob/answers"),
    ("Closed", "thresholds"),
  ],
  replies: third_replies,
  admin: "bea",
}

// The scene is passed the release's `admin`, who has logged in.
fn with_data_of(release: Release, scene: fn(TestClient)) {
  scenarios.run(main.main, autostart: false, () => {
    for (name, bytes) in release.files { scenarios.write_file("data/{name}", bytes) }
    start_with_admin(release.admin)
    scene(log_in(release.admin))
  })
}

// Returns the path in this list of the first item whose field has that text, such as "items.2".
fn item_with(list: scenarios.Reply, field: Str, text: Str) -> Text {
  for at in 0..list.int_at("items.size") {
    if list.text_at("items.{at}.{field}") == text { return "items.{at}" }
  }

  panic("the list has it")
}

fn study_called(researcher: TestClient, title: Str) -> Text {
  studies = researcher.get("/studies")
  studies.text_at("{item_with(studies, "title", title)}.id")
}

fn sentence_saying(researcher: TestClient, text: Str) -> Text {
  bank = researcher.get("/sentences")
  bank.text_at("{item_with(bank, "text", text)}.id")
}

// Expects the server to send, byte for byte, each reply that was recorded of the release.
fn expect_recorded_replies(researcher: TestClient, release: Release) {
  recorded = release.replies.utf8_lossy().lines().map(line => Text(line))
  expect recorded.size == release.requests.size
  for at, (title, part) in release.requests {
    expect researcher.get("/studies/{study_called(researcher, title)}/{part}").body == recorded[at]
  }
}

test "a study that an earlier release closed reads the same, even if it's closed again" {
  with_data_of(first, ada => {
    expect_recorded_replies(ada, first)
    close_study(ada, study_called(ada, "Closed"))
    expect_recorded_replies(ada, first)
    power_loss()
    start([])
    expect_recorded_replies(ada, first)
  })
}

fn score_for(answers: [MarkedAnswer], said: Str) -> Text? {
  answers.first_where(answer => answer.said == said).map(score)
}

test "a study that was open at the upgrade takes ´ as an apostrophe" {
  with_data_of(first, ada => {
    study = study_called(ada, "Open")
    close_study(ada, study)
    for name in ["cat", "dee"] {
      answers = marked_answers(ada, study, name)
      expect score_for(answers, "They don't like Tom's dog.") == "4 of 4"
      expect score_for(answers, "Sam´s grey hat won´t fit.") == "3 of 3"
    }

    expect ada.get("/studies/{study}/results").json_at("confusions") == "[]"
    expect_recorded_replies(ada, first)
  })
}

// A listener's key words heard, and their total, over the study's one setting.
fn own_score(researcher: TestClient, study: Str, at: Size) -> Text {
  page =
    json.decode<Listing<ListenerThresholds>>(researcher.get("/studies/{study}/thresholds").body)
  levels = page.items[at].settings[0].levels
  "{levels.sum(point => Int(point.heard))} of {levels.sum(point => Int(point.total))}"
}

test "listeners' thresholds go by the marking that their study closed under" {
  with_data_of(first, ada => {
    was_open = study_called(ada, "Open")
    close_study(ada, was_open)
    for at in 0..2 {
      expect own_score(ada, study_called(ada, "Closed"), at) == "5 of 7"
      expect own_score(ada, was_open, at) == "7 of 7"
    }
  })
}

test "a sentence that was stored with ´ earns all its key words in a new study" {
  with_data_of(first, ada => {
    kite = sentence_saying(ada, "Pat´s kite won´t fly.")
    typed: [Str] = [
      "Pat´s kite won´t fly.",
      "Pat's kite won't fly",
      "Pat kite fly",
      "Pam´s kite won´t fly",
    ]
    expect mark_answers(ada, kite, typed).map(score) == ["3 of 3", "3 of 3", "3 of 3", "2 of 3"]
    expect add_sentence(ada, "Pat's kite won't fly.", ["kite"]).status() == 409
  })
}

test "a sentence that was stored with ´ can be marked afresh as the bank lists it" {
  with_data_of(first, ada => {
    bank = ada.get("/sentences")
    kite = item_with(bank, "text", "Pat´s kite won´t fly.")
    (key_words, variants) = (bank.json_at("{kite}.key_words"), bank.json_at("{kite}.variants"))
    expect key_words == `["pat's","kite","fly"]` and variants == `{"pat's":["pat"]}`
    marking = "\{\"key_words\": {key_words}, \"variants\": {variants}}"
    expect ada.put("/sentences/{bank.text_at("{kite}.id")}/marking", marking).body
      == bank.json_at(kite)
  })
}

test "a sentence that was stored with ´ is still recognized by its variants" {
  with_data_of(first, ada => {
    if each(false, true) {
      // Now only the studies' copies have the variant.
      path = "/sentences/{sentence_saying(ada, "Sam´s grey hat won´t fit.")}/marking"
      expect ada.put(path, `{"key_words": ["hat"]}`).status() == 200
    }

    for text in ["Sam´s gray hat won´t fit.", "Sam's gray hat won't fit."] {
      expect add_sentence(ada, text, ["hat"]).status() == 409
    }

    expect add_sentence(ada, "Sam grey hat won fit.", ["hat"]).status() == 201
  })
}

test "a sentence that was stored with ´ can't be linked to a newer one" {
  with_data_of(first, ada => {
    id = add_sentence(ada, "Pat's kyte won't fly.", ["fly"]).text_at("id")
    marking = `{"key_words": ["fly"], "variants": {"kyte": ["kite"]}}`
    expect ada.put("/sentences/{id}/marking", marking).status() == 409
  })
}

test "admins that the data already has remain equals" {
  with_data_of(Release { ..first, admin: each("ada", "abe", "bea") }, _ => {
    expect try_to_manage(admin(), "abe") == [403, 403, 403]
    expect try_to_manage(log_in("abe"), "ada") == [403, 403, 403]
  })
}

test "each new admin can dismiss an earlier one for good, and not the other way round" {
  with_data_of(Release { ..first, admin: "bea" }, bea => {
    ada = as_user("ada").with_header("authorization", "Bearer {first_token}")
    rae = log_in("rae")
    (bank, studies) = (ada.get("/sentences"), ada.get("/studies"))
    expect bank.status() == 200 and try_to_manage(ada, "bea") == [403, 403, 403]
    start_with_admin("ada")
    expect try_to_manage(ada, "bea") == [403, 403, 403]

    expect bea.delete("/researchers/ada").status() == 204
    for _ in 0..2 {
      expect ada.get("/studies").status() == 401
        and try_login("ada", "ada password").status() == 403
      start_with_admin("ada")
    }

    expect try_to_manage(bea, "bea") == [403, 403, 403]
    expect rae.get("/sentences").body == bank.body and rae.get("/studies").body == studies.body

    start_with_admin("cy")
    expect try_to_manage(bea, "cy") == [403, 403, 403]
    expect log_in("cy").delete("/researchers/bea").status() == 204
    expect bea.get("/studies").status() == 401
  })
}

test "a study that closed under the second edition still marks down a stray space" {
  with_data_of(second, bea => {
    study = study_called(bea, "Closed")
    if each(false, true) { close_study(bea, study) }
    expect summary(bea, study) == "8 of 12, 0 of 12, 62.5, and each 62.5 62.5 62.5 62.5"
    expect bea.get("/studies/{study}/results").json_at("confusions")
      == `[{"key_word":"football","typed":"ball","count":2},`
        + `{"key_word":"raincoat","typed":"coat","count":2}]`
    expect_recorded_replies(bea, second)
  })
}

test "a study that was open under the second edition forgives the spaces in its earlier answers" {
  with_data_of(second, bea => {
    study = study_called(bea, "Open")
    close_study(bea, study)
    expect summary(bea, study) == "12 of 12, 0 of 12, 65.0, and each 65.0 65.0 65.0 65.0"
    expect bea.get("/studies/{study}/results").json_at("confusions") == "[]"
  })
}

test "a study that an earlier release made keeps its playlists and its rotation" {
  with_data_of(third, bea => {
    study = study_called(bea, "Rotating")
    for name in ["cat", "dan"] { expect enroll_in(bea, study, name).status() == 201 }
    playlists =
      ["amy", "bob", "cat", "dan"].map(name => bea.get("/studies/{study}/listeners/{name}"))
    expect_recorded_replies(bea, third)
    expect Set.of(playlists.flat_map(pairings_of)).size == 16
  })
}

test "an email address that joined on an earlier release works as a name" {
  with_data_of(third, bea => names.expect_name_to_work(bea, "ann@example.org"))
}

test "a pair that mixes two lists' spellings stays as two sentences, and gets no third" {
  with_data_of(third, bea => {
    pair =
      ["The grey colour faded.", "The gray color faded."].map(text => sentence_saying(bea, text))
    study = add_study(bea, add_sentences(bea, "blue", 2) + pair)
    expect trials_of(enroll_in(bea, study, "amy")).count(trial => pair.has(trial.sentence)) == 2
    expect add_sentence(bea, "The grey color faded.", ["faded"]).status() == 409
    expect bea.put("/sentences/{pair[1]}/marking", `{"key_words": ["faded"]}`).status() == 409
  })
}

test "a study that closed under the third edition still takes İ for another letter" {
  with_data_of(third, bea => {
    study = study_called(bea, "Closed")
    if each(false, true) { close_study(bea, study) }
    expect bea.get("/studies/{study}/results").int_at("confusions.0.count") == 2
    expect_recorded_replies(bea, third)
  })
}

test "a study that was open under the third edition takes İ for i in its earlier answers" {
  with_data_of(third, bea => {
    study = study_called(bea, "Open")
    close_study(bea, study)
    for name in ["cat", "dan"] {
      expect marked_answers(bea, study, name).map(score) == ["2 of 2"]
    }

    expect bea.get("/studies/{study}/results").json_at("confusions") == "[]"
  })
}

test "a sentence that was stored with İ is recognized with i, and earns its key words either way" {
  with_data_of(third, bea => {
    for text in ["iki kedi geldi", "iki kedi gel-di"] {
      expect add_sentence(bea, text, ["kedi"]).status() == 409
    }

    day = sentence_saying(bea, "İyi bir gün.")
    expect mark_answers(bea, day, ["iyi bir gün", "İyi bir gün"]).map(score) == ["2 of 2", "2 of 2"]
  })
}

test "neither of a pair that differs only by İ can be marked afresh until the other is removed" {
  with_data_of(third, bea => {
    pair = ["İnce ip koptu.", "ince ip koptu"].map(text => sentence_saying(bea, text))
    marking = `{"key_words": ["koptu"]}`
    for id in pair {
      expect bea.put("/sentences/{id}/marking", marking).status() == 409
    }

    expect bea.delete("/sentences/{pair[1]}").status() == 204
    expect bea.put("/sentences/{pair[0]}/marking", marking).status() == 200
    again = `{"text": "ince ip koptu", "recording": "new.wav", "key_words": ["koptu"]}`
    expect bea.post("/sentences", again).status() == 409
  })
}
