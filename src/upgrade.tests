// Runs the server on a data folder that an earlier release wrote in a scene. That release didn't
// take ´ and ` as apostrophes, and gave every admin the same role.
//
// - Ada and Abe are admins, and Rae is a researcher.
// - Ann and Bob are in the study "Closed", and Cat and Dee in the study "Open". Each typed "they
//   don´t like tom´s dog" for "They don't like Tom's dog.", and "Sam´s grey hat won´t fit." just as
//   it's written. That one's key words are Sam, grey and won, and grey may be spelled gray.
// - The bank also has "Pat´s kite won´t fly.", with the key words Pat, kite and fly.
import json
import server/scenarios { TestClient, as_user, power_loss, start }
import ./main
import ./names
import ./paging { Listing }
import ./report { ListenerThresholds, MarkedAnswer }
import ./scenes {
  add_sentence, add_sentences, add_study, admin, close_study, enroll_in, log_in, mark_answers,
  marked_answers, pairings_of, score, start_with_admin, summary, trials_of, try_login,
  try_to_manage,
}

with scenarios

const old_data = embed "recorded/old_data/"

// What that release sent as the closed study's results, and as Ann's and Bob's marked answers.
const old_replies: [u8] = embed "recorded/old_replies.jsonl"

// Ada's, from that scene.
const old_token = "s_4568fc7514ae727ffc30d0c949ca39f5"

fn with_old_data(admin_name: Str = "ada", scene: fn()) {
  scenarios.run(main.main, autostart: false, () => {
    for (name, bytes) in old_data { scenarios.write_file("data/{name}", bytes) }
    start_with_admin(admin_name)
    scene()
  })
}

fn closed_study(researcher: TestClient) -> Text { researcher.get("/studies").text_at("items.0.id") }

fn expect_old_replies(researcher: TestClient) {
  study = closed_study(researcher)
  for at, part in ["results", "listeners/ann/answers", "listeners/bob/answers"] {
    expect researcher.get("/studies/{study}/{part}").body == old_replies.utf8_lossy().lines()[at]
  }
}

test "a study that an earlier release closed reads the same, even if it's closed again" {
  with_old_data(() => {
    ada = admin()
    expect_old_replies(ada)
    close_study(ada, closed_study(ada))
    expect_old_replies(ada)
    power_loss()
    start([])
    expect_old_replies(ada)
  })
}

fn score_for(answers: [MarkedAnswer], said: Str) -> Text? {
  answers.first_where(answer => answer.said == said).map(score)
}

test "a study that was open at the upgrade takes ´ as an apostrophe" {
  with_old_data(() => {
    ada = admin()
    study = ada.get("/studies").text_at("items.1.id")
    close_study(ada, study)
    for name in ["cat", "dee"] {
      answers = marked_answers(ada, study, name)
      expect score_for(answers, "They don't like Tom's dog.") == "4 of 4"
      expect score_for(answers, "Sam´s grey hat won´t fit.") == "3 of 3"
    }

    expect ada.get("/studies/{study}/results").json_at("confusions") == "[]"
    expect_old_replies(ada)
  })
}

// A listener's key words heard, and their total, over the study's one setting.
fn own_score(researcher: TestClient, study: Str, at: Size) -> Text {
  page =
    json.decode<Listing<ListenerThresholds>>(researcher.get("/studies/{study}/thresholds").body)
  levels = page.items[at].settings[0].levels
  "{levels.sum(point => Int(point.heard))} of {levels.sum(point => Int(point.total))}"
}

test "listeners' thresholds go by the marking that their study closed under" {
  with_old_data(() => {
    ada = admin()
    was_open = ada.get("/studies").text_at("items.1.id")
    close_study(ada, was_open)
    for at in 0..2 {
      expect own_score(ada, closed_study(ada), at) == "5 of 7"
      expect own_score(ada, was_open, at) == "7 of 7"
    }
  })
}

test "a sentence that was stored with ´ earns all its key words in a new study" {
  with_old_data(() => {
    ada = admin()
    kite = ada.get("/sentences").text_at("items.2.id")
    typed: [Str] = [
      "Pat´s kite won´t fly.",
      "Pat's kite won't fly",
      "Pat kite fly",
      "Pam´s kite won´t fly",
    ]
    expect mark_answers(ada, kite, typed).map(score) == ["3 of 3", "3 of 3", "3 of 3", "2 of 3"]
    expect add_sentence(ada, "Pat's kite won't fly.", ["kite"]).status() == 409
  })
}

test "a sentence that was stored with ´ can be marked afresh as the bank lists it" {
  with_old_data(() => {
    ada = admin()
    bank = ada.get("/sentences")
    (key_words, variants) = (bank.json_at("items.2.key_words"), bank.json_at("items.2.variants"))
    expect key_words == `["pat's","kite","fly"]` and variants == `{"pat's":["pat"]}`
    marking = "\{\"key_words\": {key_words}, \"variants\": {variants}}"
    expect ada.put("/sentences/{bank.text_at("items.2.id")}/marking", marking).body
      == bank.json_at("items.2")
  })
}

test "a sentence that was stored with ´ is still recognized by its variants" {
  with_old_data(() => {
    ada = admin()
    if each(false, true) {
      // Now only the studies' copies have the variant.
      path = "/sentences/{ada.get("/sentences").text_at("items.1.id")}/marking"
      expect ada.put(path, `{"key_words": ["hat"]}`).status() == 200
    }

    for text in ["Sam´s gray hat won´t fit.", "Sam's gray hat won't fit."] {
      expect add_sentence(ada, text, ["hat"]).status() == 409
    }

    expect add_sentence(ada, "Sam grey hat won fit.", ["hat"]).status() == 201
  })
}

test "a sentence that was stored with ´ can't be linked to a newer one" {
  with_old_data(() => {
    ada = admin()
    id = add_sentence(ada, "Pat's kyte won't fly.", ["fly"]).text_at("id")
    marking = `{"key_words": ["fly"], "variants": {"kyte": ["kite"]}}`
    expect ada.put("/sentences/{id}/marking", marking).status() == 409
  })
}

test "admins that the data already has remain equals" {
  with_old_data(each("ada", "abe", "bea"), () => {
    expect try_to_manage(admin(), "abe") == [403, 403, 403]
    expect try_to_manage(log_in("abe"), "ada") == [403, 403, 403]
  })
}

test "each new admin can dismiss an earlier one for good, and not the other way round" {
  with_old_data("bea", () => {
    ada = as_user("ada").with_header("authorization", "Bearer {old_token}")
    (bea, rae) = (log_in("bea"), log_in("rae"))
    (bank, studies) = (ada.get("/sentences"), ada.get("/studies"))
    expect bank.status() == 200 and try_to_manage(ada, "bea") == [403, 403, 403]
    start_with_admin("ada")
    expect try_to_manage(ada, "bea") == [403, 403, 403]

    expect bea.delete("/researchers/ada").status() == 204
    for _ in 0..2 {
      expect ada.get("/studies").status() == 401
        and try_login("ada", "ada password").status() == 403
      start_with_admin("ada")
    }

    expect try_to_manage(bea, "bea") == [403, 403, 403]
    expect rae.get("/sentences").body == bank.body and rae.get("/studies").body == studies.body

    start_with_admin("cy")
    expect try_to_manage(bea, "cy") == [403, 403, 403]
    expect log_in("cy").delete("/researchers/bea").status() == 204
    expect bea.get("/studies").status() == 401
  })
}

// A later release wrote this folder, under the second edition, which marked down a stray space. Its
// first study has closed, and its second is open. Both have four listeners, who gave an empty
// answer at 70 dB. At 60 dB, two typed "the boy kicked the foot ball", and two "the girl washed the
// rain coat".
const second_data = embed "recorded/second/data/"

// What it sent as the closed study's results, Ann's and Bob's marked answers, and the thresholds.
const second_replies: [u8] = embed "recorded/second/replies.jsonl"

// The built server hashed its passwords, and a scene can't match those. So this adds an admin, and
// passes her to the scene.
fn with_data(files: [(Str, [u8])], scene: fn(TestClient)) {
  scenarios.run(main.main, autostart: false, () => {
    for (name, bytes) in files { scenarios.write_file("data/{name}", bytes) }
    start_with_admin("bea")
    scene(log_in("bea"))
  })
}

test "a study that closed under the second edition still marks down a stray space" {
  with_data(second_data, bea => {
    study = closed_study(bea)
    if each(false, true) { close_study(bea, study) }
    expect summary(bea, study) == "8 of 12, 0 of 12, 62.5, and each 62.5 62.5 62.5 62.5"
    expect bea.get("/studies/{study}/results").json_at("confusions")
      == `[{"key_word":"football","typed":"ball","count":2},`
        + `{"key_word":"raincoat","typed":"coat","count":2}]`
    for at, part in ["results", "listeners/ann/answers", "listeners/bob/answers", "thresholds"] {
      expect bea.get("/studies/{study}/{part}").body == second_replies.utf8_lossy().lines()[at]
    }
  })
}

test "a study that was open under the second edition forgives the spaces in its earlier answers" {
  with_data(second_data, bea => {
    study = bea.get("/studies").text_at("items.1.id")
    close_study(bea, study)
    expect summary(bea, study) == "12 of 12, 0 of 12, 65.0, and each 65.0 65.0 65.0 65.0"
    expect bea.get("/studies/{study}/results").json_at("confusions") == "[]"
  })
}

// A release with the third edition wrote this folder. It has five studies:
//
// - "Rotating" has four sentences, off and on at two levels, and Amy and Bob so far.
// - "Closed" has Amy and Bob, and "Open" has Cat and Dan. Each typed "iki kedi geldi" for "İki kedi
//   geldi.", whose key words are İki and kedi. The other sentence is "İyi bir gün.", with the key
//   words İyi and gün, and iyi listed for İyi.
// - "Grey" has "The grey colour faded." with gray listed, and the bank now lists only color for it.
//   "Gray" has "The gray color faded.".
//
// The bank also has both "İnce ip koptu." and "ince ip koptu", and ann@example.org has joined.
const third_data = embed "recorded/third/data/"

// What it sent as the two playlists in "Rotating". Then come the closed study's results, Amy's and
// Bob's marked answers, and the thresholds.
const third_replies: [u8] = embed "recorded/third/replies.jsonl"

// Returns the id of the first item in this list whose field has that text.
fn id_of(list: scenarios.Reply, field: Str, text: Str) -> Text {
  for at in 0..list.int_at("items.size") {
    if list.text_at("items.{at}.{field}") == text { return list.text_at("items.{at}.id") }
  }

  panic("the list has it")
}

fn study_called(researcher: TestClient, title: Str) -> Text {
  id_of(researcher.get("/studies"), "title", title)
}

test "a study that an earlier release made keeps its playlists and its rotation" {
  with_data(third_data, bea => {
    study = study_called(bea, "Rotating")
    for name in ["cat", "dan"] { expect enroll_in(bea, study, name).status() == 201 }
    playlists =
      ["amy", "bob", "cat", "dan"].map(name => bea.get("/studies/{study}/listeners/{name}"))
    for at in 0..2 {
      expect playlists[at].body == third_replies.utf8_lossy().lines()[at]
    }

    expect Set.of(playlists.flat_map(pairings_of)).size == 16
  })
}

test "an email address that joined on an earlier release works as a name" {
  with_data(third_data, bea => names.expect_name_to_work(bea, "ann@example.org"))
}

test "a pair that mixes two lists' spellings stays as two sentences, and gets no third" {
  with_data(third_data, bea => {
    bank = bea.get("/sentences")
    pair =
      ["The grey colour faded.", "The gray color faded."].map(text => id_of(bank, "text", text))
    study = add_study(bea, add_sentences(bea, "blue", 2) + pair)
    expect trials_of(enroll_in(bea, study, "amy")).count(trial => pair.has(trial.sentence)) == 2
    expect add_sentence(bea, "The grey color faded.", ["faded"]).status() == 409
    expect bea.put("/sentences/{pair[1]}/marking", `{"key_words": ["faded"]}`).status() == 409
  })
}

test "a study that closed under the third edition still takes İ for another letter" {
  with_data(third_data, bea => {
    study = study_called(bea, "Closed")
    if each(false, true) { close_study(bea, study) }
    expect bea.get("/studies/{study}/results").int_at("confusions.0.count") == 2
    for at, part in ["results", "listeners/amy/answers", "listeners/bob/answers", "thresholds"] {
      expect bea.get("/studies/{study}/{part}").body == third_replies.utf8_lossy().lines()[2 + at]
    }
  })
}

test "a study that was open under the third edition takes İ for i in its earlier answers" {
  with_data(third_data, bea => {
    study = study_called(bea, "Open")
    close_study(bea, study)
    for name in ["cat", "dan"] {
      expect marked_answers(bea, study, name).map(score) == ["2 of 2"]
    }

    expect bea.get("/studies/{study}/results").json_at("confusions") == "[]"
  })
}

test "a sentence that was stored with İ is recognized with i, and earns its key words either way" {
  with_data(third_data, bea => {
    for text in ["iki kedi geldi", "iki kedi gel-di"] {
      expect add_sentence(bea, text, ["kedi"]).status() == 409
    }

    day = id_of(bea.get("/sentences"), "text", "İyi bir gün.")
    expect mark_answers(bea, day, ["iyi bir gün", "İyi bir gün"]).map(score) == ["2 of 2", "2 of 2"]
  })
}
