import server/scenarios { anonymous }
import ./scenes { add_sentence, admin, sign_up, with_server }

with scenarios

const grey_cat = """
  \{"text": "The grey cat sat.", "recording": "a01.wav", "key_words": ["Cat", "grey"],
  "variants": \{"grey": ["gray"]}}
  """

test "a researcher adds a sentence" {
  with_server(() => {
    added = admin().post("/sentences", grey_cat)
    expect added.status() == 201 and added.text_at("text") == "The grey cat sat."
    expect added.json_at("key_words") == `["grey","cat"]`
    expect added.json_at("variants") == `{"grey":["gray"]}`
  })
}

test "a key word has to be in the sentence" {
  with_server(() => {
    refused = add_sentence(admin(), "The cat sat", ["dog"])
    expect refused.status() == 400 and refused.text_at("field") == "key_words"
    expect add_sentence(admin(), "The cat sat", []).status() == 400
  })
}

test "listeners and strangers can't add a sentence" {
  with_server(() => {
    expect sign_up("ann").post("/sentences", grey_cat).status() == 403
    expect anonymous().post("/sentences", grey_cat).status() == 401
  })
}
