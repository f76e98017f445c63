// Telling that two sentences are the same. Each has all the variants that the bank and any study
// list for it, taken together.
import json
import server/scenarios { Reply, TestClient }
import ./scenes {
  add_sentence, add_sentences, add_study, admin, close_study, enroll_in, marked_answers, post_study,
  send_answer, sign_up, trials_of, with_server,
}
import ./sentence { marked, Sentence }
import ./state { State }

// Whether a bank that has both takes them for the same sentence.
fn are_twins(one: Sentence, other: Sentence) -> Bool {
  var state = State {}
  state.sentences.insert("one", one)
  state.sentences.insert("other", Sentence { ..other, recording: "b.wav" })
  state.has_twin("one")
}

test "two sentences are the same if each pair of words shares a spelling" {
  grey = marked("The grey cat.", ["cat"], [("grey", ["gray"])])
  gray = marked("the GRAY cat", ["gray"], [])
  expect are_twins(grey, gray) and are_twins(gray, grey)
  expect not are_twins(grey, marked("The grey cap", ["cap"], []))
  expect not are_twins(grey, marked("The grey cat sat", ["cat"], []))
  expect not are_twins(grey, marked("The cat grey", ["cat"], []))
}

test "a sentence's letters run together, but its numbers don't" {
  expect marked("It's 1.5 kg, or 3 1/3 lb.", ["kg"], []).letters() == "its1 5kgor3 1 3lb"
}

test "a sentence that was stored with broken words is the same as any spelling that it accepted" {
  stored = Sentence("It´s Jon´s", "a.wav", ["jon"], Map.of_pairs([("jon", ["john"])]), :first)
  for text in ["It's Jon's", "It´s John´s"] {
    added = marked(text, ["it's"], [])
    expect are_twins(stored, added) and are_twins(added, stored)
    expect stored.last_spellings().has(added.last_spellings()[0])
  }

  expect not are_twins(stored, marked("It's Jon", ["jon"], []))
}

// Each pair is a word and its one variant.
fn marking(key_words: List<Text>, variants: [(Text, Text)]) -> json.Writer {
  listed: Map<Text, List<Text>> = Map.of(variants, ((word, variant)) => (word, [variant]))
  json.object().put("key_words", key_words).put("variants", listed)
}

fn add(ada: TestClient, text: Str, key_words: List<Text>, variants: [(Text, Text)]) -> Reply {
  body = marking(key_words, variants).put("text", text).put("recording", "{text}.mp3")
  ada.post("/sentences", body.finish())
}

fn mark_afresh(ada: TestClient, id: Str, key_words: List<Text>, variants: [(Text, Text)]) -> Int {
  ada.put("/sentences/{id}/marking", marking(key_words, variants).finish()).status()
}

test "a sentence is refused if it mixes the spellings of two lists" with scenarios {
  with_server(() => {
    (ada, ann) = (admin(), sign_up("ann"))
    others = add_sentences(ada, "red", 3)
    key_words: List<Text> = ["grey", "colour"]
    id = add(ada, "The grey colour faded.", key_words, [("grey", "gray")]).text_at("id")
    study = add_study(ada, others + [id])
    trials = trials_of(enroll_in(ada, study, "ann"))
    expect mark_afresh(ada, id, key_words, [("colour", "color")]) == 200
    expect add_sentence(ada, "The gray color faded.", ["faded"]).status() == 409

    expect post_study(ada, others + [id]).status() == 201
    expect mark_afresh(ada, id, key_words, []) == 200
    expect add_sentence(ada, "The gray color faded.", ["faded"]).status() == 409
    expect add_sentence(ada, "The gray color returned.", ["returned"]).status() == 201

    // The first study still marks by its own list.
    at = trials.find_where(trial => trial.sentence == id) else panic("she has all four")
    expect send_answer(ann, study, at + 1, "the gray color faded").status() == 204
    close_study(ada, study)
    expect marked_answers(ada, study, "ann")[0].marks.map(mark => mark.is_heard) == [true, false]
  })
}

test "a marking is refused if, with a study's variants, it makes two sentences the same"
    with scenarios {
  with_server(() => {
    ada = admin()
    id = add(ada, "The grey harbour slept.", ["grey"], [("grey", "gray")]).text_at("id")
    expect post_study(ada, add_sentences(ada, "red", 3) + [id]).status() == 201
    expect add_sentence(ada, "The gray harbor slept.", ["slept"]).status() == 201
    bank = ada.get("/sentences").body
    expect mark_afresh(ada, id, ["harbour"], [("harbour", "harbor")]) == 409
    expect ada.get("/sentences").body == bank
  })
}

test "a variant that no study has is forgotten when it's dropped" with scenarios {
  with_server(() => {
    ada = admin()
    id = add(ada, "The grey neighbour waved.", ["grey"], [("grey", "gray")]).text_at("id")
    expect mark_afresh(ada, id, ["grey"], [("neighbour", "neighbor")]) == 200
    expect add_sentence(ada, "The gray neighbor waved.", ["waved"]).status() == 201
  })
}

// A sentence here is two words, each in one of three spellings and with at most one variant.
type Spelled = Int where 0 <= it < 3
data Two { first: Spelled, last: Spelled }
type Which = Int where 0 <= it < 3
type Step = add(Two, Two) | mark_afresh(Which, Two) | put_in_study(Which) | remove(Which)
type Steps = List<Step> where it.size <= 20

// `lists` has the bank's variants, and then each study's.
data Known { id: Text, words: Two, lists: List<Two> }

fn Known.ways_to_write(self) -> Set<Two> {
  all = @lists + [@words]
  Set.of(all.flat_map(one => all.map(other => Two { first: one.first, last: other.last })))
}

fn Known.variants(self) -> List<(Text, Text)> {
  [("a{@words.first}", "a{@lists[0].first}"), ("z{@words.last}", "z{@lists[0].last}")]
}

fn Known.is_new_to(self, bank: [Known]) -> Bool {
  bank.all(other => other.id == @id or not other.ways_to_write().has_any(@ways_to_write()))
}

test "whatever is done, the bank refuses just what would let two sentences be written alike" (
  steps: Steps,
) with scenarios {
  with_server(() => {
    ada = admin()
    others = add_sentences(ada, "red", 3)
    var bank = List<Known>()
    for step in steps {
      match step {
        :add(words, variants) => {
          new = Known { id: "", words, lists: [variants] }
          text = "a{words.first} z{words.last}"
          reply = add(ada, text, ["a{words.first}"], new.variants())
          expect reply.status() == if new.is_new_to(bank) { 201 } else { 409 }
          if reply.status() == 201 { bank.push(Known { ..new, id: reply.text_at("id") }) }
        }
        :mark_afresh(at, variants) => {
          var revised = copy (bank.get(at) else continue)
          revised.lists[0] = variants
          status = mark_afresh(ada, revised.id, ["a{revised.words.first}"], revised.variants())
          expect status == if revised.is_new_to(bank) { 200 } else { 409 }
          if status == 200 { bank[at] = revised }
        }
        :put_in_study(at) => if at < bank.size {
          expect post_study(ada, others + [bank[at].id]).status() == 201
          bank[at].lists.push(bank[at].lists[0])
        }
        :remove(at) => if at < bank.size and bank[at].lists.size == 1 {
          expect ada.delete("/sentences/{bank.remove(at).id}").status() == 204
        }
      }
    }
  })
}
