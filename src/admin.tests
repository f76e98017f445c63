import json { Json }
import server/scenarios { TestClient, anonymous, as_user, start }
import ./paging { Listing }
import ./scenes {
  admin, appoint_researcher, send_password, sign_up, start_with_admin, try_login, with_server,
}

with scenarios

test "a researcher has the bank from their appointment until their dismissal" {
  with_server(() => {
    (ada, rae) = (admin(), sign_up("rae"))
    expect rae.get("/sentences").status() == 403
    expect ada.delete("/researchers/rae").status() == 404
    expect ada.post("/researchers", `{"name": "rae"}`).status() == 204
    expect rae.get("/sentences").status() == 200

    expect ada.delete("/researchers/rae").status() == 204
    expect rae.get("/sentences").status() == 401
    expect anonymous().post("/login", "name=rae&password=rae+password", :form).status() == 403
  })
}

test "only the admin manages accounts, and not their own" {
  with_server(() => {
    rae = appoint_researcher("rae")
    for caller in [rae, sign_up("ann")] {
      expect caller.post("/researchers", `{"name": "ann"}`).status() == 403
      expect caller.delete("/researchers/rae").status() == 403
      reset = `{"name": "ann", "password": "a new password"}`
      expect caller.post("/password-resets", reset).status() == 403
    }

    expect admin().delete("/researchers/ada").status() == 403
    expect admin().post("/researchers", `{"name": "ada"}`).status() == 403
  })
}

test "a listener keeps their account when their password is reset" {
  with_server(() => {
    joined = anonymous().post("/join", `{"name": "ann", "password": "a lost password"}`)
    login = `{"name": "ann", "password": "a new password"}`
    expect admin().post("/password-resets", login).status() == 204
    expect anonymous().post("/login", login).text_at("id") == joined.text_at("id")
  })
}

test "a newer admin shuts out a thief who changed the password, and can let its owner back in" {
  with_server(() => {
    thief = as_user("thief").with_login(send_password(admin(), "ada password", "the thief's own"))
    start_with_admin("bea")
    bea = scenes.log_in("bea")
    expect bea.delete("/researchers/ada").status() == 204
    expect thief.get("/studies").status() == 401

    expect bea.post("/password-resets", `{"name": "ada", "password": "a new password"}`).status()
      == 204
    expect try_login("ada", "a new password").status() == 403
    expect bea.post("/researchers", `{"name": "ada"}`).status() == 204
    expect thief.get("/studies").status() == 401
    expect try_login("ada", "the thief's own").status() == 401
    expect try_login("ada", "a new password").int_at("role") == roles.researcher
  })
}

test "starting with the name of someone who has joined doesn't make them an admin" {
  with_server(() => {
    ann = sign_up("ann")
    start_with_admin(each("ann", "ANN"))
    expect ann.get("/studies").status() == 403 and admin().get("/studies").status() == 200
  })
}

data Listed is Json { name: Text, is_admin: Bool }

// Reads every page, and returns each name with whether it's an admin's.
fn researchers(caller: TestClient, limit: Int = 100) -> List<(Text, Bool)> {
  var found = List<(Text, Bool)>(), cursor = ""
  loop {
    reply = caller.get("/researchers?limit={limit}&from={cursor}")
    expect reply.status() == 200
    page = json.decode_strict<Listing<Listed>>(reply.body)
    found.append(page.items.map(item => (item.name, item.is_admin)))
    expect 1 <= page.items.size <= limit
    cursor = page.next else return found
    expect page.items.size == limit
  }
}

test "a new admin finds the researcher whom a thief appointed" {
  with_server(() => {
    (_, rex, ann) = (appoint_researcher("qx7mole"), appoint_researcher("rex"), sign_up("ann"))
    _ = appoint_researcher("sue")
    expect admin().delete("/researchers/sue").status() == 204
    start_with_admin("bea")
    bea = scenes.log_in("bea")
    for limit in [100, 1, 3] {
      expect researchers(bea, limit)
        == [("ada", true), ("qx7mole", false), ("rex", false), ("bea", true)]
    }

    expect [rex, ann, anonymous()].map(it => it.get("/researchers").status()) == [403, 403, 401]
    for name in ["ada", "qx7mole"] { expect bea.delete("/researchers/{name}").status() == 204 }
    expect researchers(bea) == [("rex", false), ("bea", true)]
    expect bea.post("/researchers", `{"name": "ada"}`).status() == 204
    expect researchers(bea) == [("ada", false), ("rex", false), ("bea", true)]
  })
}

test "dismissing researchers between pages hides none of the rest" {
  with_server(() => {
    ada = admin()
    for name in ["mole", "vole", "rat"] { _ = appoint_researcher(name) }
    first = ada.get("/researchers?limit=2")
    expect ada.delete("/researchers/{first.text_at("items.1.name")}").status() == 204
    expect ada.get("/researchers?limit=2&from={first.text_at("next")}").body
      == `{"items":[{"name":"vole","is_admin":false},{"name":"rat","is_admin":false}],"next":null}`
  })
}

type Name = ada | bea | cy
type Step = start_as(Name) | dismiss(Name, Name) | appoint(Name, Name)
type Steps = List<Step> where it.size <= 12

test "whatever the order of starts, only a newer admin dismisses or readmits someone" (
  steps: Steps,
) {
  with_server(() => {
    var added: List<Name> = [:ada], dismissed = Set<Name>(), appointed = Set<Name>()
    for step in steps {
      match step {
        :start_as(name) => {
          start_with_admin(name.name)
          added.push_unique(name)
        }
        :dismiss(caller, name) | :appoint(caller, name) => {
          caller_at = added.find(caller) else continue
          at = added.find(name) else continue
          if dismissed.has(caller) { continue }
          client = scenes.log_in(caller.name)
          is_allowed = not appointed.has(caller) and (caller_at > at or appointed.has(name))
          reply = if step is :dismiss(_, _) {
            if is_allowed { dismissed.add(name) }
            client.delete("/researchers/{name}")
          } else {
            if is_allowed {
              dismissed.swap_remove(name)
              appointed.add(name)
            }

            client.post("/researchers", json.object().put("name", name.name).finish())
          }

          expect reply.status() == if is_allowed { 204 } else { 403 }
        }
      }

      for name in added {
        expect try_login(name.name, "{name} password").status()
          == if dismissed.has(name) { 403 } else { 200 }
      }
    }
  })
}

type Event = joins(Name) | step(Step)
type Events = List<Event> where it.size <= 12

// One is an address, which the library's own lookup would miss.
fn Name.in_full(self) -> Text {
  if self is :cy { "cy@lab" } else { @name }
}

fn Name.signed_in(self) -> TestClient {
  reply = try_login(@in_full(), "{@in_full()} password")
  if reply.status() == 200 { as_user(@name).with_login(reply) } else { anonymous() }
}

// This has no model of who may do what. It finds out by trying.
test "whatever has happened, every admin is shown just those who can read the bank" (
  events: Events,
) {
  with_server(() => {
    for event in events {
      match event {
        :joins(name) => _ = anonymous()
          .post("/join", "name={name.in_full()}&password={name.in_full()}+password", :form)
        :step(:start_as(name)) => start_with_admin(name.in_full())
        :step(:dismiss(caller, name)) =>
          _ = caller.signed_in().delete("/researchers/{name.in_full()}")
        :step(:appoint(caller, name)) => _ = caller.signed_in()
          .post("/researchers", json.object().put("name", name.in_full()).finish())
      }
    }

    var with_access = List<(Text, Bool)>(), admins = List<TestClient>()
    for name in Name.all {
      member = name.signed_in()
      is_admin = member.delete("/researchers/nobody").status() == 404
      if member.get("/sentences").status() == 200 { with_access.push((name.in_full(), is_admin)) }
      if is_admin {
        admins.push(member)
      } else {
        expect member.get("/researchers").status() is 401 | 403
      }
    }

    expect not admins.is_empty()
    for member in admins { expect researchers(member, 2).sorted() == with_access }
  })
}
