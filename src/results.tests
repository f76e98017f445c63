import json
import server/scenarios { TestClient, anonymous, power_loss, start }
import ./scenes {
  add_sentence, add_sentences, add_study, admin, close_study, enroll_in, log_in, send_answer, Setup,
  sign_up, take_part, with_server,
}

with scenarios

test "closing unseals the results, with a threshold only for the setting that crosses half" {
  with_server(() => {
    ada = admin()
    study = add_study(ada, add_sentences(ada, "red", 4))
    for (name, in_loud_noise) in [("ann", "a red box"), ("bob", "")] {
      take_part(ada, study, name, trial => {
        if trial.setting == "off" and trial.noise_db == 70 { in_loud_noise } else { "The RED fox!" }
      })
    }

    take_part(ada, study, "cat", _ => none)
    expect ada.get("/studies/{study}/results").text_at("error") == "study_open"
    expect ada.get("/studies/{study}/listeners/ann/answers").text_at("error") == "study_open"
    close_study(ada, study)

    results = ada.get("/studies/{study}/results")
    expect results.int_at("listeners") == 3
    expect results.int_at("trials") == 12 and results.int_at("answers") == 8
    expect results.json_at("settings.0")
      == `{"setting":"off","status":"estimated",`
        + `"threshold_db":65.0,"reason":null,"irregular":false,"levels":[`
        + `{"noise_db":55.0,"key_words_heard":4,"key_words":4},`
        + `{"noise_db":70.0,"key_words_heard":1,"key_words":4}]}`
    expect results.text_at("settings.1.status") == "out_of_range"
    expect results.text_at("settings.1.reason") == "never_below_half"
    expect results.json_at("settings.1.threshold_db") == "null"

    power_loss()
    start([])
    expect ada.get("/studies/{study}/results").body == results.body
  })
}

test "nothing that happens after closing changes a study's results or marked answers" {
  with_server(() => {
    ada = admin()
    sentences = add_sentences(ada, "grey", 8)
    study = add_study(ada, sentences)
    for name in ["ann", "bob"] {
      take_part(ada, study, name, trial => if trial.setting == "off" { "gray fox" } else { none })
    }

    close_study(ada, study)
    reported = ["results", "listeners/ann/answers", "listeners/bob/answers"].map(part => {
      reply = ada.get("/studies/{study}/{part}")
      expect reply.status() == 200
      (part, reply.body)
    })

    marking = `{"key_words": ["grey", "ran"], "variants": {"grey": ["gray"]}}`
    for id in sentences {
      expect ada.put("/sentences/{id}/marking", marking).status() == 200
    }

    later = add_study(ada, sentences)
    expect enroll_in(ada, later, "ann").status() == 201
    ann = log_in("ann")
    for position in 1..=4 {
      expect send_answer(ann, later, position, "grey fox").status() == 204
      expect send_answer(ann, study, position, "grey fox").status() == 409
    }

    close_study(ada, later)
    expect ada.post("/researchers", `{"name": "bob"}`).status() == 204
    expect ada.delete("/researchers/bob").status() == 204
    for (part, body) in reported { expect ada.get("/studies/{study}/{part}").body == body }
  })
}

test "a study that nobody joined has no thresholds" {
  with_server(() => {
    (ada, _) = (admin(), sign_up("ann"))
    study = add_study(ada, add_sentences(ada, "red", 4))
    close_study(ada, study)
    expect ada.get("/studies/{study}/results").text_at("settings.0.reason") == "no_answers"
    expect ada.get("/studies/{study}/listeners/ann/answers").status() == 404
  })
}

test "a study accepts the variants that were listed when it began" {
  with_server(() => {
    ada = admin()
    sentences = add_sentences(ada, "grey", 4)
    earlier = add_study(ada, sentences)
    marking = `{"key_words": ["grey", "fox"], "variants": {"grey": ["gray"]}}`
    for id in sentences {
      expect ada.put("/sentences/{id}/marking", marking).status() == 200
    }

    later = add_study(ada, sentences)

    for (study, name, is_heard) in [(earlier, "ann", false), (later, "bob", true)] {
      take_part(ada, study, name, _ => "The gray")
      close_study(ada, study)
      answers = ada.get("/studies/{study}/listeners/{name}/answers")
      expect answers.text_at("answers.0.typed") == "The gray"
      expect answers.json_at("answers.0.marks")
        == `[{"key_word":"grey","is_heard":`
          + "{is_heard}"
          + `,"typed":"gray"},`
          + `{"key_word":"fox","is_heard":false,"typed":null}]`
    }
  })
}

test "results name the common confusions, and the sentence that only needed guessing" {
  with_server(() => {
    ada = admin()
    easy = add_sentence(ada, "Happy birthday", ["happy", "birthday"]).text_at("id")
    study = add_study(ada, add_sentences(ada, "red", 3) + [easy])
    for name in ["ann", "bob", "cat", "dee"] {
      take_part(ada, study, name, _ => "the rod box, happy birthday")
    }

    close_study(ada, study)
    results = ada.get("/studies/{study}/results")
    expect results.json_at("confusions")
      == `[{"key_word":"fox","typed":"box","count":12},{"key_word":"red","typed":"rod","count":12}]`
    expect results.json_at("easy_sentences")
      == `[{"sentence":"`
        + easy
        + `","text":"Happy birthday","answers":4,"percent_heard":100.0,"percent_expected":0.0}]`
  })
}

// How many key words a listener hears at each level, from the quietest, under each setting in turn.
// A 0 is an empty answer.
type Heard = List<Int>

const no_answer = -1

const six_listeners: List<(Text, Heard)> = [
  ("ann", [3, 0, 4, 1]),
  ("bob", [4, 0, 4, 1]),
  ("cat", [3, 0, 3, 1]),
  ("dan", [3, 1, 4, 1]),
  ("eve", [4, 0, 4, 2]),
  ("fay", [4, no_answer, 4, 0]),
]

const off_and_on = Setup { settings: ["off", "on"], levels: [60, 70] }

// Returns the id of a study that these listeners have taken part in, and that's still open. Each of
// its sentences has four key words.
fn study_heard_by(ada: TestClient, listeners: [(Text, Heard)], setup: Setup = off_and_on) -> Text {
  key_words: List<Text> = ["big", "red", "fox", "ran"]
  conditions =
    setup.settings.flat_map(setting => setup.levels.map(level => "{setting} {level.to_fixed(1)}"))
  sentences = List.filled_by(conditions.size, at => {
    add_sentence(ada, "Big red fox {at} ran", key_words).text_at("id")
  })

  study = add_study(ada, sentences, setup)
  for (name, heard) in listeners {
    take_part(ada, study, name, trial => {
      at = conditions.find("{trial.setting} {trial.noise_db}") else panic("it's one of the study's")
      if heard[at] == no_answer { none } else { key_words[..heard[at]].join(" ") }
    })
  }

  study
}

// Each listener's name and count of answers, and for each setting its threshold or why it has none.
fn thresholds_in(page: scenarios.Reply) -> List<Text> {
  json.decode<Listing<ListenerThresholds>>(page.body).items.map(item => {
    found = item.settings.map(each => match (each.threshold_db, each.reason) {
      (some(level), none) => "{level}"
      (none, some(reason)) => "{reason}"
      else => panic("it has a threshold or a reason")
    })

    "{item.name} {item.answered} {found.join(" ")}"
  })
}

test "thresholds and comparisons are only for researchers, once the study has closed" {
  with_server(() => {
    ada = admin()
    study = study_heard_by(ada, six_listeners)
    part = each("thresholds", "comparison?baseline=off")
    for status in [409, 200] {
      statuses =
        [ada, log_in("ann"), anonymous()].map(it => it.get("/studies/{study}/{part}").status())
      expect statuses == [status, 403, 401]
      expect ada.get("/studies/unknown/{part}").status() == 404
      close_study(ada, study)
    }
  })
}

test "each listener's thresholds come from their own answers" {
  with_server(() => {
    ada = admin()
    study = study_heard_by(ada, six_listeners)
    close_study(ada, study)
    all = ada.get("/studies/{study}/thresholds")
    expect thresholds_in(all).sorted() == [
      "ann 4 63.3 66.7",
      "bob 4 65.0 66.7",
      "cat 4 63.3 65.0",
      "dan 4 65.0 66.7",
      "eve 4 65.0 never_below_half",
      "fay 3 never_below_half 65.0",
    ]

    fay = thresholds_in(all).find_where(it => it.starts_with("fay")) else panic("she's listed")
    expect all.json_at("items.{fay}.settings.0")
      == `{"setting":"off","status":"out_of_range",`
        + `"threshold_db":null,"reason":"never_below_half","irregular":false,"levels":[`
        + `{"noise_db":60.0,"key_words_heard":4,"key_words":4},`
        + `{"noise_db":70.0,"key_words_heard":0,"key_words":0}]}`

    results = ada.get("/studies/{study}/results")
    expect results.json_at("settings.0.threshold_db") == "64.5"
    expect results.json_at("settings.1.threshold_db") == "66.5"
  })
}

test "an irregular curve gets its quietest fall, and one that only rises gets no threshold" {
  with_server(() => {
    ada = admin()
    setup = Setup { ..off_and_on, levels: [50, 60, 70, 80] }
    study = study_heard_by(ada, [("ann", [4, 1, 3, 0, 0, 1, 3, 4])], setup)
    close_study(ada, study)
    for (part, settings) in [("results", "settings"), ("thresholds", "items.0.settings")] {
      reply = ada.get("/studies/{study}/{part}")
      shown = [0, 1].map(at => {
        fields = ["status", "threshold_db", "reason", "irregular"]
        fields.map(field => reply.json_at("{settings}.{at}.{field}")).join(" ")
      })

      expect shown == [`"estimated" 56.7 null true`, `"out_of_range" null "rises_with_noise" true`]
    }

    expect compared(ada, study, "baseline=off")
      == ["on: 0 0 1 0, null null null, mostly_out_of_range"]
  })
}

test "thresholds are ordered and paged like the study's list of listeners" {
  with_server(() => {
    ada = admin()
    study = study_heard_by(ada, six_listeners.reversed())
    close_study(ada, study)
    var from = ""
    for size in [4, 2] {
      page = ada.get("/studies/{study}/thresholds?limit=4&from={from}")
      listed = ada.get("/studies/{study}/listeners?limit=4&from={from}")
      expect page.int_at("items.size") == size and page.json_at("next") == listed.json_at("next")
      for at in 0..size {
        expect page.text_at("items.{at}.name") == listed.text_at("items.{at}.name")
      }

      if size == 4 { from = page.text_at("next") } else { expect page.json_at("next") == "null" }
    }
  })
}

test "a study that nobody joined lists no thresholds, and has too few pairs" {
  with_server(() => {
    ada = admin()
    study = study_heard_by(ada, [])
    close_study(ada, study)
    expect ada.get("/studies/{study}/thresholds").body == `{"items":[],"next":null}`
    expect compared(ada, study, "baseline=off") == ["on: 0 0 0 0, null null null, too_few_pairs"]
  })
}

// Each entry's setting, its four counts, its three figures and its verdict.
fn compared(ada: TestClient, study: Str, query: Str) -> List<Text> {
  reply = ada.get("/studies/{study}/comparison?{query}")
  List.filled_by(reply.int_at("comparisons.size"), at => {
    entry = "comparisons.{at}"
    counts =
      ["excluded", "incomplete", "out_of_range", "pairs"].map(it => reply.json_at("{entry}.{it}"))
    figures = ["benefit_db", "low_db", "high_db"].map(it => reply.json_at("{entry}.{it}"))
    (setting, verdict) = (reply.text_at("{entry}.setting"), reply.text_at("{entry}.verdict"))
    "{setting}: {counts.join(" ")}, {figures.join(" ")}, {verdict}"
  })
}

test "a comparison pairs each listener's thresholds, either way round and after a restart" {
  with_server(() => {
    ada = admin()
    study = study_heard_by(ada, six_listeners)
    close_study(ada, study)
    for _ in 0..2 {
      expect ada.get("/studies/{study}/comparison?baseline=off").body
        == `{"baseline":"off","listeners":6,"comparisons":[{"setting":"on",`
          + `"excluded":0,"incomplete":1,"out_of_range":1,"pairs":4,`
          + `"benefit_db":2.1,"low_db":0.8,"high_db":3.5,"verdict":"better"}]}`
      expect compared(ada, study, "baseline=on") == ["off: 0 1 1 4, -2.1 -3.5 -0.8, worse"]
      power_loss()
      start([])
    }
  })
}

test "listeners can be left out of one reply" {
  with_server(() => {
    ada = admin()
    study = study_heard_by(ada, six_listeners)
    close_study(ada, study)
    for without in ["without=dan", "without=Dan&without=dan"] {
      expect compared(ada, study, "baseline=off&{without}")
        == ["on: 1 1 1 3, 2.3 -0.2 4.7, unclear"]
    }

    expect compared(ada, study, "baseline=off&without=cat&without=dan&without=fay")
      == ["on: 3 0 1 2, null null null, too_few_pairs"]
    expect compared(ada, study, "baseline=off") == ["on: 0 1 1 4, 2.1 0.8 3.5, better"]

    // Someone who has since been appointed and dismissed still counts, and can still be left out.
    expect ada.post("/researchers", `{"name": "dan"}`).status() == 204
    expect ada.delete("/researchers/dan").status() == 204
    expect compared(ada, study, "baseline=off") == ["on: 0 1 1 4, 2.1 0.8 3.5, better"]
    expect compared(ada, study, "baseline=off&without=DAN")
      == ["on: 1 1 1 3, 2.3 -0.2 4.7, unclear"]
  })
}

test "a comparison needs one of the study's settings, and only leaves out its listeners" {
  with_server(() => {
    (ada, _) = (admin(), sign_up("gus"))
    study = study_heard_by(ada, six_listeners[..1])
    other = add_study(ada, add_sentences(ada, "blue", 4))
    expect enroll_in(ada, other, "gus").status() == 201
    baselines = ["", "?baseline=", "?baseline=loud", "?baseline=OFF"]
    names = ["nobody", "gus", "ada", "", "ann&without=gus", "ann&without="]
    wrong = baselines.map(it => Text(it)) + names.map(name => "?baseline=off&without={name}")
    for status in [409, 400] {
      for query in wrong {
        expect (query, ada.get("/studies/{study}/comparison{query}").status()) == (query, status)
        expect ada.get("/studies/unknown/comparison{query}").status() == 404
      }

      close_study(ada, study)
    }
  })
}

test "a study with one setting has nothing to compare" {
  with_server(() => {
    ada = admin()
    study = study_heard_by(ada, [("ann", [4, 0])], Setup { ..off_and_on, settings: ["on"] })
    close_study(ada, study)
    expect ada.get("/studies/{study}/comparison?baseline=on").body
      == `{"baseline":"on","listeners":1,"comparisons":[]}`
  })
}

// These listeners are named after the group, and numbered from 0.
fn alike(group: Str, count: Size, heard: Heard) -> List<(Text, Heard)> {
  List.filled_by(count, at => ("{group}{at}", heard))
}

test "a benefit that ties is rounded away from zero" {
  with_server(() => {
    ada = admin()
    listeners = alike("bob", 2, [4, 0, 4, 1]) + alike("gus", 2, [4, 0, 4, 0])
    study = study_heard_by(ada, listeners)
    close_study(ada, study)
    expect compared(ada, study, "baseline=off") == ["on: 0 0 0 4, 0.9 -0.7 2.4, unclear"]
    expect compared(ada, study, "baseline=on") == ["off: 0 0 0 4, -0.9 -2.4 0.7, unclear"]
  })
}

test "there's no benefit when more listeners are out of range than paired" {
  with_server(() => {
    ada = admin()
    listeners = alike("bob", 3, [4, 0, 4, 1]) + alike("eve", 4, [4, 0, 4, 2])
    study = study_heard_by(ada, listeners)
    close_study(ada, study)
    expect compared(ada, study, "baseline=off")
      == ["on: 0 0 4 3, null null null, mostly_out_of_range"]
    expect compared(ada, study, "baseline=off&without=eve0") == ["on: 1 0 3 3, 1.7 1.7 1.7, better"]
  })
}

test "each other setting is compared in the study's order, with its own pairs" {
  with_server(() => {
    ada = admin()
    listeners = alike("ann", 3, [4, 0, 4, 1, 3, 0]) + alike("bob", 1, [4, 0, 4, 1, 3, no_answer])
    study = study_heard_by(ada, listeners, Setup {
      ..off_and_on,
      settings: ["off", "mild & fast", "strong"],
    })

    close_study(ada, study)
    expect compared(ada, study, "baseline=off")
      == ["mild & fast: 0 0 0 4, 1.7 1.7 1.7, better", "strong: 0 1 0 3, -1.7 -1.7 -1.7, worse"]
    expect compared(ada, study, "baseline=mild%20%26%20fast")
      == ["off: 0 0 0 4, -1.7 -1.7 -1.7, worse", "strong: 0 1 0 3, -3.4 -3.4 -3.4, worse"]
  })
}

test "any setting's name can be the baseline" {
  with_server(() => {
    ada = admin()
    settings: List<Text> = ["on", "ON", " on ", " ", "+6,3", "100%", "a\nb", "a\u{0}b", "störung"]
    study = study_heard_by(ada, [], Setup { ..off_and_on, settings })
    close_study(ada, study)
    for setting in settings {
      expect ada.get("/studies/{study}/comparison?baseline={setting.percent_encode()}")
          .text_at("baseline")
        == setting
    }
  })
}
