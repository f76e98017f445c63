import tasks
import server/scenarios { kill, start }
import ./scenes {
  add_sentences, add_study, admin, appoint_researcher, close_study, enroll_in, sign_up, trials_of,
  with_server,
}

with scenarios

// The ids of a playlist's four sentences.
fn sentences_in(playlist: scenarios.Reply) -> List<Text> {
  trials = trials_of(playlist)
  expect trials.size == 4
  trials.map(trial => trial.sentence)
}

test "four listeners each get every condition, and between them each sentence in all four" {
  with_server(() => {
    ada = admin()
    study = add_study(ada, add_sentences(ada, "red", 4))
    var played = Set<(Text, Text)>()
    for name in ["ann", "bob", "cat", "dee"] {
      _ = sign_up(name)
      playlist = enroll_in(ada, study, name)
      trials = trials_of(playlist)
      conditions = trials.map(trial => "{trial.setting} {trial.noise_db}")
      expect conditions.sorted() == ["off 55.0", "off 70.0", "strong 55.0", "strong 70.0"]
      expect ada.get("/studies/{study}/listeners/{name}").body == playlist.body
      for at, trial in trials {
        expect trial.position == at + 1
        expect played.add((trial.recording, conditions[at]))
      }
    }

    expect ada.get("/studies/{study}/listeners").int_at("items.size") == 4
  })
}

test "a later study never repeats a sentence, even an unanswered one, and refuses when it runs out" {
  with_server(() => {
    (ada, _) = (admin(), sign_up("ann"))
    sentences = add_sentences(ada, "red", 11)
    studies = List.filled_by(3, _ => add_study(ada, sentences))
    first = sentences_in(enroll_in(ada, studies[0], "ann"))
    close_study(ada, studies[0])
    kill()
    start([])

    second = sentences_in(enroll_in(ada, studies[1], "ann"))
    expect Set.of(first + second).size == 8
    expect enroll_in(ada, studies[2], "ann").text_at("error") == "too_few_sentences"
    expect ada.get("/studies/{studies[2]}/listeners/ann").status() == 404
  })
}

test "an enrollment that's retried with its key after a restart deals nothing more" {
  with_server(() => {
    (ada, _) = (admin(), sign_up("ann"))
    sentences = add_sentences(ada, "red", 8)
    (study, retrying) = (add_study(ada, sentences), ada.with_header("idempotency-key", "key-1"))
    playlist = enroll_in(retrying, study, "ann")
    start([])

    retried = enroll_in(retrying, study, "ann")
    expect retried.status() == 201 and retried.body == playlist.body
    refused = enroll_in(ada, study, "ann")
    expect refused.status() == 409 and refused.text_at("error") == "already_enrolled"
    expect enroll_in(ada, add_study(ada, sentences), "ann").status() == 201
  })
}

test "when studies enroll one listener at the same time, only one gets the sentences they share" {
  with_server(() => {
    (ada, _) = (admin(), sign_up("ann"))
    sentences = add_sentences(ada, "red", 4)
    studies = List.filled_by(2, _ => add_study(ada, sentences))
    statuses = simulate(only: [], () => {
      tasks.map_index(3, at => enroll_in(ada, studies[at % 2], "ann").status())
    })

    expect statuses.sorted() == [201, 409, 409]
  })
}

test "only a listener is enrolled, once, and only while the study is open" {
  with_server(() => {
    (ada, _, _, _) = (admin(), sign_up("ann"), sign_up("bob"), appoint_researcher("rae"))
    study = add_study(ada, add_sentences(ada, "red", 8))
    expect enroll_in(ada, study, "nobody").status() == 404
    expect enroll_in(ada, study, "rae").text_at("error") == "not_a_listener"
    expect enroll_in(ada, study, "ann").status() == 201
    expect enroll_in(ada, study, "ANN").text_at("error") == "already_enrolled"
    close_study(ada, study)
    expect enroll_in(ada, study, "bob").text_at("error") == "study_closed"
  })
}
