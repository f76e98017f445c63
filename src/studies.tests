import json
import server/scenarios
import ./scenes { add_sentences, add_study, admin, post_study, with_server }

with scenarios

test "a researcher sets up a study and closes it" {
  with_server(() => {
    ada = admin()
    created = post_study(ada, add_sentences(ada, "red", 5))
    expect created.status() == 201 and created.json_at("noise_levels_db") == "[55.0,70.0]"
    expect created.int_at("playlist_size") == 4 and created.int_at("sentence_count") == 5

    path = "/studies/{created.text_at("id")}"
    expect ada.get(path).json_at("is_closed") == "false"
    for _ in 0..2 { expect ada.post("{path}/close", "").status() == 200 }
    expect ada.get("/studies").json_at("items.0.is_closed") == "true"
    expect ada.post("/studies/nothing/close", "").status() == 404
  })
}

test "a study has one repeat unless it says otherwise" {
  with_server(() => {
    ada = admin()
    body = json.object().put("title", "Pilot").put("sentences", add_sentences(ada, "red", 4))
    created =
      ada.post("/studies", body.put("settings", ["on"]).put("noise_levels_db", [55, 70]).finish())
    expect created.int_at("repeats") == 1 and created.int_at("playlist_size") == 2
  })
}

test "a study needs a playlist's worth of different sentences from the bank" {
  with_server(() => {
    ada = admin()
    three = add_sentences(ada, "red", 3)
    for fourth in [List<Text>(), [three[0]], ["nothing"]] {
      expect post_study(ada, three + fourth).status() == 400
    }

    expect ada.get("/studies").int_at("items.size") == 0
  })
}

test "a study's sentence stays in the bank, so that it can't come back under a new id" {
  with_server(() => {
    ada = admin()
    sentences = add_sentences(ada, "red", 4)
    _ = add_study(ada, sentences)
    expect ada.delete("/sentences/{sentences[0]}").text_at("error") == "sentence_in_use"
  })
}
