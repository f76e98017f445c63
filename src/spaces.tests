// Missed and stray spaces, as researchers see them marked.
import server/scenarios { TestClient }
import ./report { MarkedAnswer }
import ./scenes {
  add_sentence, add_sentences, add_study, admin, close_study, mark_answers, Setup, summary,
  take_part, with_server,
}

with scenarios

// What earned each key word, or a dash if it wasn't heard.
fn earned(answer: MarkedAnswer) -> Text {
  answer.marks
    .map(mark => if mark.is_heard and mark.typed is some(typed) { Text(typed) } else { "-" })
    .join(", ")
}

// Each case is an answer to the sentence, and what it should earn.
fn expect_earned(ada: TestClient, sentence: Str, cases: [(Str, Str)]) {
  marked = mark_answers(ada, sentence, cases.map(((typed, _)) => typed))
  for at, (typed, expected) in cases {
    expect (marked[at].typed, earned(marked[at])) == (typed, expected)
  }
}

fn football(ada: TestClient) -> Text {
  add_sentence(ada, "The boy kicked the football.", ["boy", "kicked", "football"]).text_at("id")
}

test "a key word may be split in two" {
  with_server(() => {
    ada = admin()
    expect_earned(ada, football(ada), [
      ("the boy kicked the foot ball", "boy, kicked, foot ball"),
      ("The boy kicked the Foot-Ball!", "boy, kicked, foot ball"),
      ("the boy kicked the foot", "boy, kicked, -"),
      ("the boy kicked the ball foot", "boy, kicked, -"),
      ("the boy kicked foot the ball", "boy, kicked, -"),
      ("the boy kicked the fo ot ball", "boy, kicked, -"),
    ])
  })
}

test "a key word may be run together with the word before or after it" {
  with_server(() => {
    ada = admin()
    expect_earned(ada, football(ada), [
      ("theboy kicked thefootball", "theboy, kicked, thefootball"),
      ("the boy kickedthe football", "boy, kickedthe, football"),
      ("aboy kicked the football", "-, kicked, football"),
      ("boythe kicked the football", "-, kicked, football"),
      ("the boy kicked thefoot ball", "boy, kicked, -"),
      ("the boy kickedthefootball", "boy, -, -"),
      ("the boykicked the football", "-, boykicked, football"),
    ])
  })
}

test "slips are credited in the spoken order, and only where they're needed" {
  with_server(() => {
    ada = admin()
    expect_earned(ada, football(ada), [
      ("foot ball theboy kicked", "theboy, kicked, -"),
      ("theboy boy kicked the football", "boy, kicked, football"),
    ])
  })
}

test "a listed variant may be split or run together, but still can't be two words" {
  with_server(() => {
    ada = admin()
    sentence = `{"text": "She wore two grey raincoats.", "recording": "a.wav",`
      + `"key_words": ["wore", "grey", "raincoats"], "variants": `
    expect ada.post("/sentences", sentence + `{"raincoats": ["rain coats"]}}`).status() == 400
    added = ada.post("/sentences", sentence + `{"two": ["2"], "grey": ["gray"]}}`)
    expect_earned(ada, added.text_at("id"), [
      ("she wore 2gray rain coats", "wore, 2gray, rain coats"),
      ("shewore two gr ay raincoats", "shewore, gr ay, raincoats"),
    ])
  })
}

test "a break between two digits still matters, and so does an apostrophe" {
  with_server(() => {
    ada = admin()
    added = add_sentence(ada, "We'll catch the 15 at 9.30.", ["we'll", "15", "30"])
    expect_earned(ada, added.text_at("id"), [
      ("we ll catch the 1 5 at 930", "-, -, -"),
      ("we’llcatch the15 at 9 30", "we'llcatch, the15, 30"),
    ])
  })
}

const listeners: [Str] = ["ann", "bob", "cat", "dan"]

test "a split key word is heard in the results and the thresholds, and isn't a confusion" {
  with_server(() => {
    ada = admin()
    boy = football(ada)
    girl = add_sentence(ada, "The girl washed the raincoat.", ["girl", "washed", "raincoat"])
    study = add_study(ada, [boy, girl.text_at("id")], Setup { settings: ["on"], levels: [60, 70] })
    for name in listeners {
      take_part(ada, study, name, trial => {
        if trial.noise_db == 70 {
          ""
        } else if trial.sentence == boy {
          "the boy kicked the foot ball"
        } else {
          "the girl washed the rain coat"
        }
      })
    }

    close_study(ada, study)
    expect summary(ada, study) == "12 of 12, 0 of 12, 65.0, and each 65.0 65.0 65.0 65.0"
    expect ada.get("/studies/{study}/results").json_at("confusions") == "[]"
  })
}

test "a missed or stray space makes no difference to a comparison" {
  with_server(() => {
    ada = admin()
    setup = Setup { settings: ["off", "on"], levels: [60, 70] }
    study = add_study(ada, add_sentences(ada, "red", 4), setup)
    for name in listeners {
      take_part(ada, study, name, trial => {
        if trial.noise_db == 70 {
          ""
        } else if trial.setting == "off" {
          "the red fox"
        } else {
          "thered f ox"
        }
      })
    }

    close_study(ada, study)
    compared = ada.get("/studies/{study}/comparison?baseline=off")
    expect compared.int_at("comparisons.0.pairs") == 4
    expect compared.json_at("comparisons.0.benefit_db") == "0.0"
  })
}
