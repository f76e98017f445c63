import server/scenarios { anonymous }
import ./scenes { admin, appoint_researcher, sign_up, with_server }

with scenarios

test "a researcher has the bank from their appointment until their dismissal" {
  with_server(() => {
    (ada, rae) = (admin(), sign_up("rae"))
    expect rae.get("/sentences").status() == 403
    expect ada.delete("/researchers/rae").status() == 404
    expect ada.post("/researchers", `{"name": "rae"}`).status() == 204
    expect rae.get("/sentences").status() == 200

    expect ada.delete("/researchers/rae").status() == 204
    expect rae.get("/sentences").status() == 401
    expect anonymous().post("/login", "name=rae&password=rae+password", :form).status() == 403
  })
}

test "only the admin manages accounts, and not their own" {
  with_server(() => {
    rae = appoint_researcher("rae")
    for caller in [rae, sign_up("ann")] {
      expect caller.post("/researchers", `{"name": "ann"}`).status() == 403
      expect caller.delete("/researchers/rae").status() == 403
      reset = `{"name": "ann", "password": "a new password"}`
      expect caller.post("/password-resets", reset).status() == 403
    }

    expect admin().delete("/researchers/ada").status() == 403
    expect admin().post("/researchers", `{"name": "ada"}`).status() == 403
  })
}

test "a listener keeps their account when their password is reset" {
  with_server(() => {
    joined = anonymous().post("/join", `{"name": "ann", "password": "a lost password"}`)
    login = `{"name": "ann", "password": "a new password"}`
    expect admin().post("/password-resets", login).status() == 204
    expect anonymous().post("/login", login).text_at("id") == joined.text_at("id")
  })
}
