import server/scenarios { anonymous, TestClient }
import ./models { model_dry }
import ./samples { Town }
import ./scenes { hire, ids_at, release, report_break, shut, with_ring }

with scenarios

// Lists the valves that are shut, and then the mains that are dry.
fn outage(client: TestClient) -> Text {
  reply = client.get("/outage")
  "{ids_at(reply, "shut")} | {ids_at(reply, "dry")}"
}

test "the outage names the held valves, and the mains that they cut off" {
  with_ring((admin, x) => {
    carl = hire("carl", "crew")
    expect carl.get("/outage").body == `{"shut":[],"dry":[]}`
    expect anonymous().get("/outage").status() == 401

    _ = shut(carl, x, ["V1", "V2", "V6"])
    expect outage(carl) == "V1 V2 V6 | M1 M5"
    _ = shut(carl, report_break(admin, "M4").text_at("id"), ["V4", "V5"])
    expect outage(carl) == "V1 V2 V4 V5 V6 | M1 M2 M3 M4 M5"
  })
}

test "a valve that two breaks hold is listed once, and stays shut when one releases it" {
  with_ring((admin, x) => {
    _ = shut(admin, x, ["V1", "V2", "V6"])
    _ = shut(admin, report_break(admin, "M2").text_at("id"), ["V2", "V3"])
    expect outage(admin) == "V1 V2 V3 V6 | M1 M2 M5"
    _ = release(admin, x, ["V6", "V2", "V1", "V1"])
    expect outage(admin) == "V2 V3 | M2"
  })
}

test "a stuck valve lets water through, even if it's held" {
  with_ring((admin, x) => {
    _ = shut(admin, x, ["V1", "V2", "V6"])
    _ = admin.put("/assets/V2/stuck", "")
    expect outage(admin) == "V1 V2 V6 | M5"
    _ = shut(admin, x, ["V3"])
    expect outage(admin) == "V1 V2 V3 V6 | M1 M2 M5"
    expect ids_at(release(admin, x, ["V2"]), "open") == "V2"
  })
}

test "one shut valve in a ring leaves nobody dry" {
  with_ring((admin, x) => {
    _ = shut(admin, x, ["V4"])
    expect outage(admin) == "V4 | "
  })
}

test "the outage agrees with flooding the network" (town: Town) {
  got = build(town.state())
  held = town.held_by(_ => true)
  expect got.shut.map(id => "{id}") == held.keys().sorted()
  expect got.dry.map(id => "{id}") == model_dry(town.pieces(), Set(), held)
}
