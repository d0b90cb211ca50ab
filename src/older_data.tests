// These scenes start the server on data that an older build wrote, which today's routes couldn't.
import server/http
import server/members
import server/rules
import server/saved_state { Tx }
import server/scenarios { anonymous, move_clock, start, stored_rows }
import server/store
import server/verbs { Verbs }
import ./archive { Archive }
import ./main
import ./network { Network }
import ./roles { Role }
import ./samples { network_of, street }
import ./scenes { listed, log_in, pack_of, path_of, release, restart_with_admin, shut, try_login }
import ./state { Break, BreakIndexes }

with scenarios

// The tables as they were before admins had numbers, with none of today's rules.
type OldState {
  network: Network = Network(),
  archive: Archive = Archive(),
  breaks: store.Table<Text, Break, store.InMemory, BreakIndexes> = store.Table(),
}

OldState is store.Tables

OldState is saved_state.Stored {
  keeps_members = true
  keeps_files = true

  fn rules(_before: OldState, _after: OldState, edit _tx: Tx) {}
}

const old_database = saved_state.Database<OldState>.new()

// Saves README.md's street with breaks on M1 and V1, but leaves V1 with no stuck mark.
fn save_street(_: http.Anyone<http.NoLimit>, request: http.Request) -> http.Response {
  old_database.write(request, rules.no_caller(), (state, tx) => {
    for (id, asset) in network_of(street).assets.all().to_list() {
      _ = state.network.save(id, asset)
    }

    state.breaks.insert("first", Break { asset: "M1", note: "", reported_at: tx.now })
    state.breaks.insert("second", Break { asset: "V1", note: "", reported_at: tx.now })
    http.empty(204)
  })
}

fn old_log_in(_: http.Anyone<http.NoLimit>, request: http.Request) -> http.Response {
  members.log_in_by_name(request, old_database)
}

// Stores the reply to a release of V2 under the request's key, as it was before it had `not_held`.
fn old_release(caller: http.SignedIn<Text>, request: http.Request) -> http.Response {
  old_database.write(request, caller, (_, _) => http.json(200, `{"open":["V2"],"leave_shut":[]}`))
}

fn old_main() {
  with saved_state.Store = old_database.open() {
    members.add_admin_from_env("ADMIN_NAME", "ADMIN_PASSWORD", old_database, role: Role.admin.level)
    http.serve(
      "127.0.0.1",
      scenarios.port,
      http.Config {},
      request => members.identify_caller(request, old_database.members()),
      http.coded_errors,
      router => {
        router.write("POST /login", old_log_in)
        router.write("POST /street", save_street)
        router.write("POST /breaks/first/release", old_release)
      },
      store: old_database.upkeep(),
    )
  }
}

fn either_build() -> u8 {
  if Env.get("BUILD") != "old" { return main.main() }
  old_main() catch _ { return 1 }
  0
}

// The scene begins on the old build, and `upgrade` starts today's.
fn with_old_server(scene: fn()) {
  settings = ["BUILD=old", "ADMIN_NAME=admin", "ADMIN_PASSWORD=admin password"]
  scenarios.run(either_build, settings: settings, scene)
}

fn upgrade() { start(["BUILD=new"]) }

test "an older store's admins keep their order, and a new one comes after them all" {
  with_old_server(() => {
    for name in ["zoe", "bea"] { restart_with_admin(name) }
    upgrade()
    move_clock(-1h)
    restart_with_admin("abe")

    in_order = ["admin", "zoe", "bea", "abe"]
    (by, whom) = (each(0..4), each(0..4))
    (remover, leaver) = (log_in(in_order[by]), log_in(in_order[whom]))
    reply = remover.delete(path_of(in_order[whom], remover))
    expect reply.status() == if whom < by { 204 } else { 403 }

    restart_with_admin(in_order[whom])
    expect leaver.get("/assets").status() == if whom < by { 401 } else { 200 }
    login = try_login(in_order[whom], "{in_order[whom]} password")
    expect login.status() == if whom < by { 401 } else { 200 }
  })
}

test "a broken valve that older data left unmarked doesn't end the trace" {
  with_old_server(() => {
    expect anonymous().post("/street", "").status() == 204
    expect stored_rows("breaks").size == 2 and stored_rows("network.stuck_since").is_empty()

    upgrade()
    got = pack_of(log_in("admin"), "first")
    expect listed(got, "section") == "M1 V1 TANK" and listed(got, "valves") == "V2"
    expect got.json_at("is_isolated") == "false"
  })
}

test "a release whose first reply had no warning gets an empty one when it's repeated" {
  with_old_server(() => {
    expect anonymous().post("/street", "").status() == 204
    admin = log_in("admin")
    keyed = admin.with_header("idempotency-key", "k")
    expect release(keyed, "first", ["V2"]).status() == 200

    upgrade()
    expect shut(admin, "second", ["V2"]).status() == 204
    expect release(keyed, "first", ["V2"]).body == `{"open":[],"leave_shut":["V2"],"not_held":[]}`
  })
}
