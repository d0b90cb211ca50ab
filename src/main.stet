// A drawing store that builds a water repair crew's offline pack. NOTES.md lists the rules that
// must always hold, and README.md says what checks each one.
import cores
import settings
import system
import server/auth
import server/config
import server/http
import server/members
import server/rules
import server/saved_state
import ./accounts
import ./asset_routes
import ./break_routes
import ./file_routes
import ./hold_routes
import ./holds
import ./roles { Role }
import ./state { database }

// A stranger can only try to log in, or ask whether the service is up.
claim before http.Router.adds(_, route, _) {
  route.entry is :credential | :staff or route.text == "POST /login" or route.text == "GET /healthz"
}

// So what `remove_member` claims is true of every route.
claim never uses members.remove_account except [accounts.remove_member]

// A hold ends only when it's released.
claim never uses holds.Holds.release except [hold_routes.release_valves]

fn add_routes(edit router: http.Router<Text>) {
  accounts.add_routes(edit router)
  asset_routes.add_routes(edit router)
  file_routes.add_routes(edit router)
  break_routes.add_routes(edit router)
  hold_routes.add_routes(edit router)
  router.health("/healthz", () => true)
}

fn sign_in(request: http.SignInRequest) -> auth.SignIn<Text> {
  members.identify_caller(request, database.members())
}

fn main() {
  system.private_file_modes()  // so that this machine's other users can't read what it saves
  host = settings.host("HOST") else "127.0.0.1"
  port = settings.port("PORT") else 8080
  http_config = http.Config {
    max_body: 65_536,
    logged_params: ["id"],
    staff_role: Role.admin.level,
  }

  // Check the settings first, since opening the data may upgrade it, and that can't be undone.
  http_config.validate(host)
  with saved_state.Store = database.open(saved_state.Options { files: file_routes.quota }) {
    members.add_admin_from_env_with(
      "ADMIN_NAME",
      "ADMIN_PASSWORD",
      database,
      role: Role.admin.level,
      (draft, admin) => draft.state.seniority.add_newest(admin.id),
    )

    // On a full disk the store may refuse every change, even one that has nothing to save.
    if database.state().has_unmarked_broken_valve() {
      database.change(rules.no_caller(), (state, _) => state.mark_broken_valves())
    }

    cores.each(config.core_count(port), _ => {
      http.serve(
        host,
        port,
        http_config,
        sign_in,
        http.coded_errors,
        add_routes,
        store: database.upkeep(),
      )
    })
  }
}
