import json
import server/scenarios
import ./scenes {
  add_sentences, add_study, admin, appoint_researcher, close_study, enroll_in, post_study, Setup,
  with_server,
}

with scenarios

test "a researcher sets up a study and closes it" {
  with_server(() => {
    ada = admin()
    created = post_study(ada, add_sentences(ada, "red", 5))
    expect created.status() == 201 and created.json_at("noise_levels_db") == "[55.0,70.0]"
    expect created.int_at("playlist_size") == 4 and created.int_at("sentence_count") == 5

    path = "/studies/{created.text_at("id")}"
    expect ada.get(path).json_at("is_closed") == "false"
    for _ in 0..2 { expect ada.post("{path}/close", "").status() == 200 }
    expect ada.get("/studies").json_at("items.0.is_closed") == "true"
    expect ada.post("/studies/nothing/close", "").status() == 404
  })
}

test "a study has one repeat unless it says otherwise" {
  with_server(() => {
    ada = admin()
    body = json.object().put("title", "Pilot").put("sentences", add_sentences(ada, "red", 4))
    created =
      ada.post("/studies", body.put("settings", ["on"]).put("noise_levels_db", [55, 70]).finish())
    expect created.int_at("repeats") == 1 and created.int_at("playlist_size") == 2
  })
}

fn with_settings(count: Size) -> Setup { Setup { settings: List.filled_by(count, at => "{at}") } }

fn at_levels(levels: List<F64>) -> Setup { Setup { settings: ["on"], levels } }

fn with_levels(count: Size) -> Setup { at_levels(List.filled_by(count, at => F64(at))) }

test "a study has 1 to 20 settings, and 2 to 25 levels from -100 to 200 dB, in tenths" {
  with_server(() => {
    ada = admin()
    sentences = add_sentences(ada, "red", 60)
    allowed = [with_settings(20), with_levels(25), at_levels([200, -100])]
    made = allowed.map(setup => post_study(ada, sentences, setup))
    expect made.map(reply => reply.status()) == [201, 201, 201]
    expect made[2].json_at("noise_levels_db") == "[-100.0,200.0]"

    refused = each(
      with_settings(0),
      with_settings(21),
      with_levels(1),
      with_levels(26),
      at_levels([50, -100.1]),
      at_levels([50, 200.1]),
      at_levels([50, 60.25]),
    )
    expect post_study(ada, sentences, refused).status() == 400

    twice = `{"title": "Pilot", "settings": ["on"], "noise_levels_db": [60, 60.0], "sentences": `
    expect ada.post("/studies", twice + json.encode(sentences) + "}").status() == 400
    expect ada.get("/studies").json_at("items") == "[{made.map(reply => reply.body).join(",")}]"
  })
}

test "a study needs a playlist's worth of different sentences from the bank" {
  with_server(() => {
    ada = admin()
    three = add_sentences(ada, "red", 3)
    for fourth in [List<Text>(), [three[0]], ["nothing"]] {
      expect post_study(ada, three + fourth).status() == 400
    }

    expect ada.get("/studies").int_at("items.size") == 0
  })
}

test "a study's sentence stays in the bank, so that it can't come back under a new id" {
  with_server(() => {
    ada = admin()
    sentences = add_sentences(ada, "red", 4)
    _ = add_study(ada, sentences)
    expect ada.delete("/sentences/{sentences[0]}").text_at("error") == "sentence_in_use"
  })
}

test "a study outlasts the dismissal of the researcher who made it" {
  with_server(() => {
    (rae, sam) = (appoint_researcher("rae"), appoint_researcher("sam"))
    study = add_study(rae, add_sentences(rae, "red", 4))
    expect admin().delete("/researchers/rae").status() == 204
    refused = enroll_in(sam, study, "rae")
    expect refused.status() == 409 and refused.text_at("error") == "not_a_listener"
    close_study(sam, study)
    expect sam.get("/studies/{study}/results").status() == 200
  })
}
