import json
import tasks
import server/scenarios { anonymous, kill, start, TestClient, wait }
import ./samples
import ./scenes {
  correct_break, hire, ids_at, listed, log_in, move_break, pack_of, refusal, release, report_break,
  save_assets, shut, with_break, with_ring, with_server,
}

with scenarios

test "a break is listed, and keeps its asset from being removed, until it's closed" {
  with_server(() => {
    (admin, carl) = (log_in("admin"), hire("carl", "crew"))
    _ = save_assets(admin, ["M1 main A B"])
    expect report_break(carl, "M9").status() == 409
    id = carl.post("/breaks", `{"asset":"M1","note":"Outside no. 12"}`).text_at("id")

    kill()
    start([])
    expect carl.get("/breaks").text_at("breaks.0.note") == "Outside no. 12"
    expect admin.delete("/assets/M1").text_at("error") == "open_break"

    expect carl.delete("/breaks/{id}").status() == 204
    expect carl.delete("/breaks/{id}").status() == 404
    expect admin.delete("/assets/M1").status() == 204
  })
}

test "a break on a supply has a pack that isn't isolated, until the break is closed" {
  with_ring((admin, _) => {
    y = report_break(admin, "TANK").text_at("id")
    got = pack_of(admin, y)
    expect section_and_valves(got) == "TANK | V1 V5" and got.json_at("is_isolated") == "false"
    expect ids_at(got, "goes_dry") == "M1 M2 M3 M4 M5" and got.json_at("fed_valves") == "[]"

    expect admin.delete("/breaks/{y}").status() == 204
    expect pack_of(admin, y).status() == 404
  })
}

test "a note's limit counts bytes, and not letters" {
  with_ring((admin, _) => {
    for (letters, status) in [(1_000, 201), (1_001, 400)] {
      expect report_break(admin, "M1", note: "é".repeat(letters)).status() == status
    }
  })
}

test "a report that's sent again under its idempotency key is one break" {
  with_server(() => {
    admin = log_in("admin")
    _ = save_assets(admin, ["M1 main A B"])
    for _ in 0..2 {
      expect report_break(admin.with_header("idempotency-key", "k"), "M1").status() == 201
    }

    expect admin.get("/breaks").int_at("breaks.size") == 1
  })
}

test "when a break is reported as its asset is removed, only one of them happens" {
  with_server(() => {
    admin = log_in("admin")
    _ = save_assets(admin, ["M1 main A B"])
    statuses = simulate(only: [], () => tasks.map_index(2, i => {
      if i == 0 { report_break(admin, "M1").status() } else { admin.delete("/assets/M1").status() }
    }))

    expect statuses == [201, 409] or statuses == [409, 204]
  })
}

// Runs a scene on the ring, an hour after its break was reported with a note. It's given a crew,
// and the break's id.
fn with_noted_break(scene: fn(TestClient, Str)) {
  with_break(samples.ring, "M1", note: "Outside no. 12", (_, x) => {
    carl = hire("carl", "crew")
    wait(1h)
    scene(carl, x)
  })
}

fn section_and_valves(pack: scenarios.Reply) -> Text {
  "{listed(pack, "section")} | {listed(pack, "valves")}"
}

// Gives the asset and the note of the break in a successful reply.
fn asset_and_note(reply: scenarios.Reply) -> Text {
  expect reply.status() == 200
  "{reply.text_at("asset")} | {reply.text_at("note")}"
}

test "a corrected break keeps its id, its time and its place, and is traced from its new asset" {
  with_noted_break((carl, x) => {
    y = report_break(carl, "M4").text_at("id")
    (before, cora) = (carl.get("/breaks"), hire("cora", "crew"))
    for _ in 0..2 {
      got = move_break(cora, x, "M2")
      expect asset_and_note(got) == "M2 | Outside no. 12" and got.json_at("holds") == "[]"
      expect got.text_at("id") == x
      expect got.text_at("reported_at") == before.text_at("breaks.0.reported_at")
      expect got.body == carl.get("/breaks").json_at("breaks.0")
    }

    expect section_and_valves(pack_of(carl, x)) == "M2 | V2 V3"
    after = carl.get("/breaks")
    expect listed(after, "breaks") == "{x} {y}"
    expect after.json_at("breaks.1") == before.json_at("breaks.1")
  })
}

test "a correction keeps the fields that it leaves out, and outlasts a restart" {
  with_noted_break((carl, x) => {
    expect asset_and_note(correct_break(carl, x, `{"note":"Outside no. 21"}`))
      == "M1 | Outside no. 21"
    expect asset_and_note(correct_break(carl, x, `{}`)) == "M1 | Outside no. 21"
    expect asset_and_note(correct_break(carl, x, `{"asset":"M5","note":""}`)) == "M5 | "

    kill()
    start([])
    breaks = carl.get("/breaks")
    expect listed(breaks, "breaks", "asset") == "M5" and breaks.text_at("breaks.0.note") == ""
    expect section_and_valves(pack_of(carl, x)) == "M5 | V6"
  })
}

test "a corrected break keeps its holds, whether or not its new pack names them" {
  with_noted_break((carl, x) => {
    _ = shut(carl, x, ["V1", "V2", "V6"])
    expect ids_at(move_break(carl, x, "M2"), "holds") == "V1 V2 V6"
    expect ids_at(carl.get("/outage"), "dry") == "M1 M5"
    pack = pack_of(carl, x)
    expect ids_at(pack, "goes_dry") == "M1 M5" and ids_at(pack, "fed_valves") == "V3"

    expect shut(carl, x, ["V3"]).status() == 204
    expect ids_at(release(carl, x, ["V1", "V6"]), "open") == "V1 V6"
    expect carl.get("/outage").body == `{"shut":["V2","V3"],"dry":["M2"]}`
  })
}

test "a corrected break keeps its new asset from being removed, and not its old one" {
  with_noted_break((carl, x) => {
    admin = log_in("admin")
    expect move_break(carl, x, "M2").status() == 200
    if each(false, true) {
      kill()
      start([])
    }

    expect refusal(admin.delete("/assets/M2")) == "409 open_break"
    expect admin.delete("/assets/M1").status() == 204
    expect refusal(move_break(carl, x, "M1")) == "409 unknown_asset"
  })
}

fn with_note_of(size: Size, asset: Str) -> Text {
  json.object().put("asset", asset).put("note", "n".repeat(size)).finish()
}

test "a correction that's refused changes nothing" {
  with_noted_break((carl, x) => {
    (breaks, assets) = (carl.get("/breaks").body, carl.get("/assets").body)
    unknown = correct_break(carl, x, `{"asset":"M7","note":"new"}`)
    expect refusal(unknown) == "409 unknown_asset" and unknown.text_at("field") == "asset"
    for id in [x, "unknown"] {
      for asset in ["M2", "V3", "M7"] {
        expect correct_break(carl, id, with_note_of(2_001, asset)).status() == 400
      }

      for malformed in [
        `{"asset":"M 2"}`,
        `{"asset":""}`,
        `{"nte":"new"}`,
        `{"asset":"V3","nte":"new"}`,
        `{"asset":null}`,
        `{"note":null}`,
        `{"note":12}`,
        `{"reported_at":"2027-01-01T00:00:00Z"}`,
      ] {
        expect correct_break(carl, id, malformed).status() == 400
      }
    }

    expect move_break(carl, "unknown", each("M7", "V3")).status() == 404
    expect correct_break(carl, "unknown", `{}`).status() == 404
    expect move_break(anonymous(), x, "M2").status() == 401
    expect carl.get("/breaks").body == breaks and carl.get("/assets").body == assets

    expect correct_break(carl, x, with_note_of(2_000, "M2")).text_at("note").size == 2_000
  })
}

test "a valve stays stuck when its break is corrected to a main, until records staff clear it" {
  with_noted_break((carl, _) => {
    y = report_break(carl, "V3").text_at("id")
    since = carl.get("/assets/V3").text_at("stuck_since")
    wait(1m)
    expect move_break(carl, y, "M3").status() == 200
    expect carl.get("/assets/V3").text_at("stuck_since") == since
    expect listed(pack_of(carl, y), "section") == "M3 V3 M2"

    expect hire("rita", "records").delete("/assets/V3/stuck").status() == 204
    expect section_and_valves(pack_of(carl, y)) == "M3 | V3 V4"
  })
}

test "a break that's corrected onto a valve marks it as stuck, so no crew is told to rely on it" {
  with_noted_break((carl, x) => {
    _ = shut(carl, x, ["V2"])
    later = report_break(carl, "M2")
    y = later.text_at("id")
    expect ids_at(move_break(carl, x, "V2"), "holds") == "V2"
    since = carl.get("/assets/V2").text_at("stuck_since")
    expect since >= later.text_at("reported_at")  // It dates from the correction.
    expect listed(pack_of(carl, y), "valves") == "V3 V6 V1"
    expect refusal(shut(carl, y, ["V2"])) == "409 stuck_valve"
    expect refusal(log_in("admin").delete("/assets/V2/stuck")) == "409 open_break"

    wait(1m)
    expect move_break(carl, y, "V2").status() == 200
    expect carl.get("/assets/V2").text_at("stuck_since") == since
  })
}

test "a correction that's repeated under its key doesn't undo a later one" {
  with_noted_break((carl, x) => {
    keyed = carl.with_header("idempotency-key", "k")
    first = move_break(keyed, x, "M2")
    expect move_break(carl, x, "M3").status() == 200
    expect move_break(keyed, x, "M2").body == first.body
    expect listed(carl.get("/breaks"), "breaks", "asset") == "M3"
  })
}

test "when two crews correct different fields as a third shuts a valve, all three are kept" {
  with_ring((admin, x) => {
    statuses = simulate(only: [], () => tasks.map_index(3, i => match i {
      0 => move_break(admin, x, "M2").status()
      1 => correct_break(admin, x, `{"note":"new"}`).status()
      else => shut(admin, x, ["V1"]).status()
    }))

    got = correct_break(admin, x, `{}`)
    expect statuses == [200, 200, 204]
      and asset_and_note(got) == "M2 | new"
      and ids_at(got, "holds") == "V1"
  })
}

test "a correction doesn't bring back a break that's being closed, or use an asset that's going" {
  with_ring((admin, x) => {
    is_closing = each(true, false)
    path = if is_closing { "/breaks/{x}" } else { "/assets/M2" }
    statuses = simulate(only: [], () => tasks.map_index(2, i => {
      if i == 0 { move_break(admin, x, "M2").status() } else { admin.delete(path).status() }
    }))

    outcome = "{statuses[0]} {statuses[1]} | {listed(admin.get("/breaks"), "breaks", "asset")}"
    expect if is_closing {
      outcome == "200 204 | " or outcome == "404 204 | "
    } else {
      outcome == "200 409 | M2" or outcome == "409 204 | M1"
    }
  })
}
