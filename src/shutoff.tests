import server/scenarios { TestClient }
import ./outage
import ./models { model_dry, model_flood, model_zone }
import ./samples { manifest_of, Town }
import ./scenes { ids_at, listed, pack_of, report_break, save_assets, send_file, shut, with_ring }

with scenarios

// Lists the pack's valves, then the mains that go dry, and then the valves that are still fed.
fn warnings(client: TestClient, id: Str) -> Text {
  got = pack_of(client, id)
  valves = listed(got, "valves").words().list().sorted().join(" ")
  "{valves} | {ids_at(got, "goes_dry")} | {ids_at(got, "fed_valves")}"
}

test "a pack's warnings stay as they were once its crew has shut off" {
  with_ring((admin, x) => {
    expect warnings(admin, x) == "V1 V2 V6 | M5 | V1 V2"
    for _ in 0..2 { expect shut(admin, x, ["V1", "V2", "V6"]).status() == 204 }
    expect warnings(admin, x) == "V1 V2 V6 | M5 | V1 V2"
  })
}

test "two breaks dry the mains between them" {
  with_ring((admin, x) => {
    y = report_break(admin, "M4").text_at("id")
    expect warnings(admin, y) == "V4 V5 |  | V4 V5"
    _ = shut(admin, x, ["V1", "V2", "V6"])
    expect warnings(admin, y) == "V4 V5 | M2 M3 | V5"
    _ = shut(admin, y, ["V4", "V5"])
    expect warnings(admin, x) == "V1 V2 V6 | M2 M3 M5 | V1"
  })
}

test "a valve that another break holds is still one to close" {
  with_ring((admin, x) => {
    _ = shut(admin, x, ["V1", "V2", "V6"])
    y = report_break(admin, "M2").text_at("id")
    expect warnings(admin, y) == "V2 V3 |  | V3"
    expect ids_at(pack_of(admin, y), "valves.0.held_by") == x
  })
}

test "a main that another break has dried already isn't named, even if both hold its valve" {
  with_ring((admin, x) => {
    _ = shut(admin, x, ["V6"])
    _ = shut(admin, report_break(admin, "M5").text_at("id"), ["V6"])
    expect warnings(admin, x) == "V1 V2 V6 |  | V1 V2"
  })
}

test "a held valve that becomes stuck is traced past" {
  with_ring((admin, x) => {
    _ = shut(admin, x, ["V1", "V2", "V6"])
    _ = admin.put("/assets/V2/stuck", "")
    got = pack_of(admin, x)
    expect listed(got, "section") == "M1 V2 M2" and ids_at(got, "section.1.held_by") == x
    expect warnings(admin, x) == "V1 V3 V6 | M5 | V1 V3"
  })
}

test "a valve that the break holds counts as shut, though its pack doesn't name it" {
  with_ring((admin, x) => {
    _ = shut(admin, x, ["V4"])
    expect warnings(admin, x) == "V1 V2 V6 | M2 M3 M5 | V1"
  })
}

test "a supply in the section feeds none of its valves, and one outside does" {
  with_ring((admin, x) => {
    for valve in ["V1", "V5"] { _ = admin.put("/assets/{valve}/stuck", "") }
    expect pack_of(admin, x).json_at("is_isolated") == "false"
    expect warnings(admin, x) == "V2 V4 V6 | M2 M3 M5 | "
    _ = save_assets(admin, ["WELL supply F"])
    expect warnings(admin, x) == "V2 V4 V6 | M5 | V2 V4"
  })
}

test "a main that goes dry adds no files, and a fallback has neither list" {
  with_ring((admin, x) => {
    _ = shut(admin, x, ["V4"])
    _ = send_file(admin, "plan", "pipe_drawing", ["M3"], "a plan")
    got = pack_of(admin, x, allowance: 100)
    expect ids_at(got, "goes_dry") == "M2 M3 M5"
    expect got.json_at("files") == "[]" and got.json_at("omitted") == "[]"
    expect not got.json_at("fallbacks").contains(each("goes_dry", "fed_valves"))
  })
}

test "a pack's warnings agree with flooding the network, and holds don't change its trace" (
  town: Town,
) {
  pieces = town.pieces()
  got = manifest_of(town.state())
  section = model_zone(pieces, 0)
  expect samples.id_set(got.valves.map(valve => valve.id)) == section.boundary

  (before, after) =
    (town.held_by(crew => crew != :ours), town.held_by(_ => true).union(section.boundary))
  expect got.goes_dry.map(id => "{id}")
    == model_dry(pieces, before, after).filter(id => not section.inside.has(id))

  var section_places = Set<samples.Place>(), fed = List<Text>()
  for at, piece in pieces {
    if section.inside.has("A{at}") { section_places.extend([piece.from, piece.to]) }
  }

  wet_outside = model_flood(pieces, after).difference(section_places)
  for at, piece in pieces {
    is_fed = wet_outside.has(piece.from) or wet_outside.has(piece.to)
    if is_fed and section.boundary.has("A{at}") { fed.push("A{at}") }
  }

  expect got.fed_valves.map(id => "{id}") == fed.sorted()
}

test "a crew that shuts its pack's valves dries no main that the pack didn't name" (town: Town) {
  var state = town.state()
  got = manifest_of(state)
  was_dry = outage.build(state).dry

  state.holds.add("ours", got.valves.map(valve => valve.id))
  is_dry = outage.build(state).dry
  warned = got.goes_dry + got.section.map(asset => asset.id)
  expect is_dry.all(id => was_dry.has(id) or warned.has(id))
  expect got.goes_dry.all(id => is_dry.has(id))
}
