// Any name that can join has to work wherever a name is taken.
import json
import server/scenarios { TestClient, anonymous, as_user }
import ./scenes {
  add_sentences, add_study, admin, close_study, enroll_in, marked_answers, send_answer, try_login,
  with_server,
}

with scenarios

fn try_join(name: Str) -> scenarios.Reply {
  anonymous().post("/join", json.object().put("name", name).put("password", "a password!").finish())
}

// Takes a listener who has joined through every route that takes a name.
pub fn expect_name_to_work(ada: TestClient, name: Str) {
  reset = json.object().put("name", name).put("password", "a new password")
  expect ada.post("/password-resets", reset.finish()).status() == 204
  listener = as_user("listener").with_login(try_login(name, "a new password"))

  study = add_study(ada, add_sentences(ada, "blue", 4))
  playlist = enroll_in(ada, study, name)
  expect playlist.status() == 201
  expect enroll_in(ada, study, "nobody@example.org").status() == 404
  expect send_answer(listener, study, 1, "the blue fox").status() == 204
  close_study(ada, study)

  escaped = name.percent_encode()
  expect ada.get("/studies/{study}/listeners/{escaped}").body == playlist.body
  expect marked_answers(ada, study, escaped).map(answer => answer.typed) == ["the blue fox"]
  without = name.upper_ascii().percent_encode()
  expect ada.get("/studies/{study}/comparison?baseline=off&without={without}")
      .int_at("comparisons.0.excluded")
    == 1

  expect ada.post("/researchers", json.object().put("name", name).finish()).status() == 204
  expect listener.get("/sentences").status() == 200
  expect ada.delete("/researchers/{escaped}").status() == 204
  expect listener.get("/sentences").status() == 401
}

test "a volunteer who's named by an email address can take part" {
  name = each("ann@example.org", "p01@lab", "ann@", "ann+lab@example.org")
  with_server(() => {
    expect try_join(name).status() == 200
    expect_name_to_work(admin(), name)
  })
}

type Symbol = Char where it is ' '..='@' | '['..='a' | '{'..='~' | 'é' | 'ß' | 'İ' | 'ı' | '中'
type Part = symbol(Symbol) | at_sign | letters
type Parts = List<Part> where 1 <= it.size <= 6

test "a name is either refused at joining, or works everywhere" (parts: Parts) {
  name = parts
    .map(part => match part {
      :symbol(symbol) => "{symbol}"
      :at_sign => "@"
      :letters => "jo"
    })
    .join("")
  with_server(() => {
    joined = try_join(name)
    if joined.status() == 200 {
      expect_name_to_work(admin(), name)
    } else {
      expect joined.text_at("error") == "bad_name"
    }
  })
}
