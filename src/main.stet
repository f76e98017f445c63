// Sentences Through the Noise: compares noise reduction settings from listeners' sealed
// transcriptions. NOTES.md lists the rules that must always hold.
import cores
import settings
import system
import server/auth
import server/config
import server/http
import server/members
import server/private_rows
import server/saved_state
import ./accounts
import ./admin
import ./bank
import ./enrollment
import ./listening
import ./results
import ./roles
import ./seal
import ./state { database }
import ./studies

// With the claims on `break_seal`, this shows that an answer can't be read while its study is open.
claim never uses private_rows.read_as except [seal.break_seal]
claim never uses private_rows.Private.read_for_index

fn add_routes(edit router: http.Router<Text>) {
  // These are all that a listener can call. Before adding one, cover it in no_feedback.stet.
  claim before http.Router.adds(_, route, _) {
    route.entry is :staff
      or route.text is "GET /playlists" | "GET /playlists/:id" | "POST /playlists/:id/answers"
        | "POST /join" | "POST /login" | "POST /logout" | "POST /password" | "GET /healthz"
  }

  accounts.add_routes(edit router)
  admin.add_routes(edit router)
  bank.add_routes(edit router)
  studies.add_routes(edit router)
  enrollment.add_routes(edit router)
  listening.add_routes(edit router)
  results.add_routes(edit router)
  router.health("/healthz", () => true)
}

fn sign_in(request: http.SignInRequest) -> auth.SignIn<Text> {
  members.identify_caller(request, database.members())
}

pub fn main() {
  system.private_file_modes()  // so that this machine's other users can't read what it saves
  host = settings.host("HOST") else "127.0.0.1"
  port = settings.port("PORT") else 8080
  http_config = http.Config {
    max_body: 65_536,
    staff_role: roles.researcher,
    logged_params: ["id"],
  }

  // Check the settings first, since opening the data may upgrade it, and that can't be undone.
  http_config.validate(host)
  with saved_state.Store = database.open() {
    role = roles.for_new_admin(database.members().list().items.map(member => member.role))
    members.add_admin_from_env("ADMIN_NAME", "ADMIN_PASSWORD", database, role: role)
    cores.each(config.core_count(port), _ => {
      http.serve(
        host,
        port,
        http_config,
        sign_in,
        http.coded_errors,
        add_routes,
        store: database.upkeep(),
      )
    })
  }
}
