import json
import tasks
import server/scenarios { anonymous, as_user, power_loss, start }
import ./scenes {
  add_sentences, add_study, admin, send_password, enroll_in, send_answer, sign_up, try_login,
  with_server,
}

with scenarios

test "a new password ends the old one and its tokens, and the listener keeps their playlist" {
  with_server(() => {
    (ada, ann, again) = (admin(), sign_up("ann"), scenes.log_in("ann"))
    study = add_study(ada, add_sentences(ada, "red", 4))
    _ = enroll_in(ada, study, "ann")
    expect send_answer(ann, study, 1, "the red fox").status() == 204
    playlist = ann.get("/playlists/{study}").body

    expect send_password(anonymous(), "ann password", "a new password").status() == 401
    expect send_password(ann, "a wrong password", "a new password").status() == 403
    expect send_password(ann, "ann password", "x").status() == 400
    for earlier in [ann, again] { expect earlier.get("/playlists").status() == 200 }
    login = try_login("ann", "ann password")

    changed = send_password(ann, "ann password", "a new password")
    expect changed.status() == 200
    expect changed.body == login.body.replace(login.text_at("token"), changed.text_at("token"))
    if each(false, true) {
      power_loss()
      start([])
    }

    for earlier in [ann, again] { expect earlier.get("/playlists").status() == 401 }
    expect try_login("ann", "ann password").status() == 401
    expect try_login("ann", "a new password").status() == 200
    expect as_user("ann").with_login(changed).get("/playlists/{study}").body == playlist
    expect ada.get("/studies").status() == 200
  })
}

test "a new password is refused just when signing up with it would be" {
  password = each(
    "",
    "7 chars",
    "8 chars!",
    "password",
    "12345678",
    "annabelle",
    "é".repeat(2_048),
    "é".repeat(2_049),
  )
  with_server(() => {
    body = json.object().put("name", "annabella").put("password", password).finish()
    joined = anonymous().post("/join", body)
    changed = send_password(sign_up("ann"), "ann password", password)
    expect changed.status() == joined.status()
    expect try_login("ann", "ann password").status()
      == if joined.status() == 200 { 401 } else { 200 }
  })
}

test "the old password has to be given" {
  with_server(() => {
    expect sign_up("ann").post("/password", `{"new_password": "a new password"}`).status() == 400
  })
}

test "logging out ends just that session, even after a restart" {
  with_server(() => {
    (left, kept) = (sign_up("ann"), scenes.log_in("ann"))
    expect left.post("/logout", "").status() == 204
    start([])
    expect left.get("/playlists").status() == 401 and kept.get("/playlists").status() == 200
  })
}

test "a restart doesn't bring back the admin's first password" {
  with_server(() => {
    ada = admin()
    expect send_password(ada, "ada password", "a new password").status() == 200
    start([])
    expect ada.get("/studies").status() == 401
    expect try_login("ada", "ada password").status() == 401
    expect as_user("ada").with_login(try_login("ada", "a new password")).get("/studies").status()
      == 200
  })
}

test "if an owner and a thief race to change a password, one wins and every other token ends" {
  with_server(() => {
    (members, passwords) =
      ([sign_up("ann"), scenes.log_in("ann")], ["the owner's own", "the thief's own"])
    replies = simulate(only: [], () => tasks.map_index(3, at => {
      if at < 2 {
        send_password(members[at], "ann password", passwords[at])
      } else {
        try_login("ann", "ann password")
      }
    }))

    expect replies[..2].count(reply => reply.status() == 200) == 1
    for at, member in members {
      has_won = replies[at].status() == 200
      expect member.get("/playlists").status() == 401
      expect try_login("ann", passwords[at]).status() == if has_won { 200 } else { 401 }
    }

    for at, reply in replies {
      if reply.status() != 200 { continue }
      expect as_user("ann").with_login(reply).get("/playlists").status()
        == if at < 2 { 200 } else { 401 }
    }
  })
}
