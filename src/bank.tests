import json
import server/scenarios { anonymous }
import ./scenes { add_sentence, add_sentences, admin, post_study, sign_up, with_server }

with scenarios

const grey_cat = """
  \{"text": "The grey cat sat.", "recording": "a01.wav", "key_words": ["Cat", "grey"],
  "variants": \{"grey": ["gray"]}}
  """

test "a researcher adds a sentence" {
  with_server(() => {
    added = admin().post("/sentences", grey_cat)
    expect added.status() == 201 and added.text_at("text") == "The grey cat sat."
    expect added.json_at("key_words") == `["grey","cat"]`
    expect added.json_at("variants") == `{"grey":["gray"]}`
  })
}

test "a key word has to be in the sentence" {
  with_server(() => {
    refused = add_sentence(admin(), "The cat sat", ["dog"])
    expect refused.status() == 400 and refused.text_at("field") == "key_words"
    expect add_sentence(admin(), "The cat sat", []).status() == 400
  })
}

test "a word has at most 10 variants" {
  with_server(() => {
    for (count, status) in [(11, 400), (10, 201)] {
      variants = json.object().put("owl", List.filled_by(count, at => "owl{at}"))
      body = json.object().put("text", "An owl").put("recording", "a.wav").put("key_words", ["owl"])
      expect admin().post("/sentences", body.object("variants", variants).finish()).status()
        == status
    }
  })
}

test "a sentence has at most 300 bytes" {
  with_server(() => {
    for (size, status) in [(301, 400), (300, 201)] {
      text = "Café owl" + ".".repeat(size - "Café owl".size)
      body = json.object().put("text", text).put("recording", "a.wav").put("key_words", ["owl"])
      expect admin().post("/sentences", body.finish()).status() == status
    }
  })
}

test "listeners and strangers can't add a sentence" {
  with_server(() => {
    expect sign_up("ann").post("/sentences", grey_cat).status() == 403
    expect anonymous().post("/sentences", grey_cat).status() == 401
  })
}

test "the bank refuses a sentence that it has, however it's written" {
  with_server(() => {
    ada = admin()
    expect ada.post("/sentences", grey_cat).status() == 201
    expect add_sentence(ada, "the GREY cat, sat!", ["sat"]).status() == 409
    expect add_sentence(ada, "The gray cat sat.", ["sat"]).status() == 409
    same_recording = `{"text": "A dog ran", "recording": "a01.wav", "key_words": ["dog"]}`
    expect ada.post("/sentences", same_recording).text_at("error") == "recording_taken"
    expect ada.get("/sentences").int_at("items.size") == 1
  })
}

test "marking can be revised, unless that would make two sentences the same" {
  with_server(() => {
    ada = admin()
    path = "/sentences/{add_sentence(ada, "It is grey", ["grey"]).text_at("id")}/marking"
    _ = add_sentence(ada, "It is gray", ["gray"])
    expect ada.put(path, `{"key_words": ["it"], "variants": {"grey": ["gray"]}}`).status() == 409
    expect ada.put(path, `{"key_words": ["it"], "variants": {"grey": ["grei"]}}`).status() == 200
    expect ada.get("/sentences").json_at("items.0.key_words") == `["it"]`
    expect ada.put("/sentences/nothing/marking", `{"key_words": ["it"]}`).status() == 404
  })
}

test "the bank is listed in pages, without the sentences that were removed" {
  with_server(() => {
    ada = admin()
    ids = ["one", "two", "three"].map(word => add_sentence(ada, word, [word]).text_at("id"))
    expect ada.delete("/sentences/{ids[1]}").status() == 204
    expect ada.delete("/sentences/{ids[1]}").status() == 404

    first = ada.get("/sentences?limit=1")
    second = ada.get("/sentences?limit=1&from={first.text_at("next")}")
    expect first.text_at("items.0.text") == "one" and second.text_at("items.0.text") == "three"
    expect second.json_at("next") == "null"
  })
}

test "a sentence that was removed can be added again, under a new id" {
  with_server(() => {
    ada = admin()
    boy = `{"text": "A tall boy waved.", "recording": "boy.wav", "key_words": ["boy"]}`
    removed = ada.post("/sentences", boy).text_at("id")
    expect ada.delete("/sentences/{removed}").status() == 204
    again = ada.post("/sentences", boy)
    expect again.status() == 201 and again.text_at("id") != removed
    expect post_study(ada, add_sentences(ada, "red", 3) + [removed]).status() == 400
  })
}

test "a sentence that a study has is still recognized after its variants are dropped" {
  with_server(() => {
    ada = admin()
    id = ada.post("/sentences", grey_cat).text_at("id")
    expect post_study(ada, add_sentences(ada, "red", 3) + [id]).status() == 201
    expect ada.put("/sentences/{id}/marking", `{"key_words": ["cat"]}`).status() == 200
    expect add_sentence(ada, "The gray cat sat.", ["cat"]).status() == 409
  })
}

test "punctuation or a space inside a word doesn't make a new sentence" {
  (first, second) = each(
    ("She doesn't know", "She doesnt know"),
    ("She got an e-mail", "She got an email"),
    ("She left the U.S.", "She left the US"),
    ("She took the dog's bone", "She took the dogs' bone"),
    ("She can't go", "She can´t go"),
    ("She likes ice cream", "She likes icecream"),
  )

  with_server(() => {
    ada = admin()
    expect add_sentence(ada, first, ["she"]).status() == 201
    expect add_sentence(ada, second, ["she"]).status() == 409
  })
}

// README.md gives the 409 as a known gap.
test "a break between two digits makes a new sentence, but only if they're 0 to 9" {
  with_server(() => {
    ada = admin()
    numbers = ["1.5", "15", "१.५", "१५"]
    expect numbers.map(it => add_sentence(ada, "Take bus {it} now", ["bus"]).status())
      == [201, 201, 201, 409]
  })
}

type Stray = Char
  where it is ' ' | '!'..='/' | ':'..='@' | '['..='`' | '\u{2010}'..='\u{2027}' | '´' | 'ʼ'
    | '\u{a0}' | '\u{ad}' | '\u{200b}'

// The first word is left whole, since it's the key word.
fn with_strays(letters: Str, strays: [(u8, Stray)]) -> Text {
  var chars = letters.char_list()
  for (at, stray) in strays.first_items(20) { chars.insert(Int(at) % (chars.size + 1), stray) }
  "She {chars.map(char => "{char}").join("")}"
}

test "wherever spaces and punctuation go, only different letters make a new sentence" (
  some_strays: List<(u8, Stray)>,
  other_strays: List<(u8, Stray)>,
) {
  with_server(() => {
    ada = admin()
    expect add_sentence(ada, with_strays("soldthe4cafés", some_strays), ["she"]).status() == 201
    expect add_sentence(ada, with_strays("SOLDthe4CAFÉS", other_strays), ["she"]).status() == 409
    expect add_sentence(ada, with_strays("soldthe4café", other_strays), ["she"]).status() == 201
  })
}
