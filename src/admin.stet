// The admin's routes, which manage other members' accounts.
import error
import json { Json }
import server/http { Request, Response, Staff }
import server/members
import server/saved_state { Tx }
import server/store
import server/verbs { Verbs }
import ./paging { Listing, Wanted }
import ./roles
import ./state { database }

pub fn add_routes(edit router: http.Router<Text>) {
  claim before http.Router.adds(_, route, _) { route.entry is :staff }

  router.read("GET /researchers", list)
  router.write("POST /researchers", appoint)
  router.write("DELETE /researchers/:name", dismiss)
  router.with(members.slow, group => group.write("POST /password-resets", reset_password))
}

fn admin_permission(caller: Staff<Text>) -> members.Permission {
  if caller.role < roles.admin { fail error.forbidden("only the admin may do that") }
  members.as_staff(caller)
}

fn member_named(tx: Tx, name: Str) -> members.Member { error.found(tx.members.any_by_name(name)) }

data Researcher is Json { name: Text, is_admin: Bool }

fn list(caller: Staff<Text>, wanted: Wanted) -> Listing<Researcher> {
  _ = admin_permission(caller)
  by_id = researchers_among(database.members().list().items)
  Listing(by_id.all().page(wanted.from, wanted.limit, (_, researcher) => researcher))
}

// It returns a table, so that they can be paged like any other list.
fn researchers_among(everyone: [members.Member]) -> store.Table<Text, Researcher> {
  var by_id = store.Table<Text, Researcher>()
  for member in everyone {
    if member.role >= roles.researcher and not member.disabled {
      by_id.insert(member.id, Researcher {
        name: member.name,
        is_admin: member.role >= roles.admin,
      })
    }
  }

  by_id
}

data Appointment is Json { name: Text }

fn appoint(caller: Staff<Text>, request: Request, appointment: Appointment) -> Response {
  permission = admin_permission(caller)
  database.write(request, caller, (_, tx) => {
    id = member_named(tx, appointment.name).id
    members.set_role(edit tx, id, roles.researcher, permission, database)
    members.enable(edit tx, id, permission, database)
    http.empty(204)
  })
}

// The account is shut out, and not made a listener again, because its owner has seen the sentences.
fn dismiss(caller: Staff<Text>, request: Request, name: Str) -> Response {
  permission = admin_permission(caller)
  database.write(request, caller, (_, tx) => {
    member = member_named(tx, name)
    if member.role == roles.listener { fail error.not_found() }
    members.disable(edit tx, member.id, permission, database)
    http.empty(204)
  })
}

data Reset is Json { name: Text, password: Text }

// Without this, a listener who forgot their password would need a new account, which could be dealt
// sentences that they've heard.
fn reset_password(caller: Staff<Text>, request: Request, reset: Reset) -> Response {
  permission = admin_permission(caller)
  hash = members.hash_password(reset.password, database)
  database.write(request, caller, (_, tx) => {
    id = member_named(tx, reset.name).id
    members.set_password(edit tx, id, hash, permission, database)
    http.empty(204)
  })
}
