// Helpers for the scenes, which run the real server on a simulated network, disk and clock.
import json
import server/scenarios {
  Reply, TestClient, anonymous, as_user, read_file_bytes, remove_file, start, stored_rows,
  write_file,
}
import ./main
import ./samples

pub fn with_server(scene: fn()) {
  scenarios.run(main.main, settings: ["ADMIN_NAME=admin", "ADMIN_PASSWORD=admin password"], scene)
}

pub fn restart_with_admin(name: Str) {
  start(["ADMIN_NAME={name}", "ADMIN_PASSWORD={name} password"])
}

pub fn try_login(name: Str, password: Str) -> Reply {
  anonymous().post("/login", json.object().put("name", name).put("password", password).finish())
}

pub fn log_in(name: Str) -> TestClient {
  as_user(name).with_login(try_login(name, "{name} password"))
}

pub fn add_member(admin: TestClient, name: Str, role: Str) -> Reply {
  member = json.object().put("name", name).put("password", "{name} password").put("role", role)
  admin.post("/members", member.finish())
}

// Returns the path that removes the member who has this name.
pub fn path_of(name: Str, admin: TestClient) -> Text {
  listed = admin.get("/members")
  for at in 0..listed.int_at("members.size") {
    if listed.text_at("members.{at}.name") == name {
      return "/members/{listed.text_at("members.{at}.id")}"
    }
  }

  panic("no such member")
}

// Adds a member in this role, and logs them in.
pub fn hire(name: Str, role: Str) -> TestClient {
  expect add_member(log_in("admin"), name, role).status() == 201
  log_in(name)
}

// Each asset is written as its id, its kind and its ends, as in "V1 valve A B".
pub fn save_assets(client: TestClient, assets: [Str]) -> Reply {
  objects = assets.map(asset => {
    words = asset.words().list()
    json.object().put("id", words[0]).put("kind", words[1]).put("ends", words[2..]).finish()
  })

  client.post("/assets", `{"assets":[` + objects.join(",") + "]}")
}

pub fn send_file(client: TestClient, name: Str, kind: Str, assets: [Str], contents: [u8]) -> Reply {
  links = assets.map(asset => "&asset={asset}").join("")
  client.call_with_bytes("POST", "/files?name={name}&kind={kind}{links}", contents)
}

pub fn report_break(client: TestClient, asset: Str, note: Str? = none) -> Reply {
  var report = json.object().put("asset", asset)
  if note is some(text) { report = report.put("note", text) }
  client.post("/breaks", report.finish())
}

pub fn pack_of(client: TestClient, id: Str, allowance: Size = 0) -> Reply {
  client.get("/breaks/{id}/pack?allowance={allowance}")
}

pub fn correct_break(client: TestClient, id: Str, correction: Str) -> Reply {
  client.post("/breaks/{id}/correct", correction)
}

pub fn move_break(client: TestClient, id: Str, asset: Str) -> Reply {
  correct_break(client, id, json.object().put("asset", asset).finish())
}

pub fn refusal(reply: Reply) -> Text { "{reply.status()} {reply.text_at("error")}" }

pub fn shut(client: TestClient, holder: Str, valves: [Str]) -> Reply {
  client.post("/breaks/{holder}/shut", json.object().put("valves", valves).finish())
}

pub fn release(client: TestClient, holder: Str, valves: [Str]) -> Reply {
  client.post("/breaks/{holder}/release", json.object().put("valves", valves).finish())
}

// Runs a scene on a network that has one break. It's given the admin, and the break's id.
pub fn with_break(assets: [Str], broken: Str, note: Str? = none, scene: fn(TestClient, Str)) {
  with_server(() => {
    admin = log_in("admin")
    expect save_assets(admin, assets).status() == 204
    scene(admin, report_break(admin, broken, note).text_at("id"))
  })
}

// The same, on the ring in samples.tests with a break on M1.
pub fn with_ring(scene: fn(TestClient, Str)) { with_break(samples.ring, "M1", scene) }

pub const card_text = "12 turns clockwise"

// The same, with a card that V1 and V2 share. The scene is also given that file's path.
pub fn with_card(scene: fn(TestClient, Str, Str)) {
  with_ring((admin, x) => {
    id = send_file(admin, "v1.txt", "valve_card", ["V1", "V2"], card_text).text_at("id")
    scene(admin, x, "/files/{id}")
  })
}

pub type Damage = cut_short | deleted | first_byte_changed

// Returns where the server keeps the bytes of the file with this id.
pub fn stored_copy_of(id: Str) -> Text {
  row = stored_rows("archive.documents").first_where(row => row.key == id)
    else panic("no such file")
  "data/blobs/{json.parse(row.value).at("contents").at("blob").at("blob$").text()}"
}

pub fn damage_file(id: Str, damage: Damage) {
  path = stored_copy_of(id)
  var bytes = read_file_bytes(path) else return
  match damage {
    :cut_short => bytes.truncate(10)
    :deleted => return remove_file(path)
    :first_byte_changed => bytes[0] +%= 1
  }

  write_file(path, bytes)
}

// Joins a list of ids.
pub fn ids_at(reply: Reply, list: Str) -> Text {
  json.decode<List<Text>>(reply.json_at(list)).join(" ")
}

// Joins one field of each item in a list.
pub fn listed(reply: Reply, list: Str, field: Str = "id") -> Text {
  List.filled_by(reply.int_at("{list}.size"), at => reply.text_at("{list}.{at}.{field}")).join(" ")
}
