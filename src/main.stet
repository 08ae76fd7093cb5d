// A service that certifies referendum petitions. README.md describes its routes, and NOTES.md lists
// the rules that must always hold.
import cores
import settings
import system
import server/auth
import server/config
import server/http
import server/members
import server/saved_state
import ./access
import ./accounts
import ./correction_routes
import ./line_routes
import ./petition_routes
import ./privacy
import ./result_routes
import ./roll_routes
import ./sheet_routes
import ./state { database }

fn add_routes(edit router: http.Router<Text>) {
  accounts.add_routes(edit router)
  roll_routes.add_routes(edit router)
  petition_routes.add_routes(edit router)
  sheet_routes.add_routes(edit router)
  line_routes.add_routes(edit router)
  correction_routes.add_routes(edit router)
  result_routes.add_routes(edit router)
  router.health("/healthz", () => true)
}

fn sign_in(request: http.SignInRequest) -> auth.SignIn<Text> {
  members.identify_caller(request, database.members())
}

fn main() {
  system.private_file_modes()  // This machine's other users mustn't read the roll.
  host = settings.host("HOST") else "127.0.0.1"
  port = settings.port("PORT") else 8080
  http_config = http.Config { max_body: 65_536, staff_role: access.clerk_role }

  // Check the settings first, since opening the data may upgrade it, and that can't be undone.
  http_config.validate(host)
  with saved_state.Store = database.open() {
    accounts.add_officer()
    cores.each(config.core_count(port), _ => {
      http.serve(
        host,
        port,
        http_config,
        sign_in,
        http.coded_errors,
        add_routes,
        store: database.upkeep(),
      )
    })
  }
}
