// These scenes ask the running server for packs.
import tasks
import server/scenarios { TestClient }
import ./samples { street }
import ./scenes {
  card_text, hire, listed, pack_of, report_break, save_assets, send_file, with_break, with_ring,
}

with scenarios

// S1 -V0- M0 -V1- M1 -V2- M2 -V3- M3
const four_mains: List<Str> = [
  "S1 supply A", "V0 valve A B", "M0 main B C", "V1 valve C D", "M1 main D E", "V2 valve E F",
  "M2 main F G", "V3 valve G H", "M3 main H I",
]

// Runs a scene on those mains, with their files and a break on M1.
fn with_four_mains(scene: fn(TestClient, Str)) {
  with_break(four_mains, "M1", (admin, x) => {
    _ = send_file(admin, "plan", "pipe_drawing", ["M0", "V1", "M1", "V2"], "p".repeat(100))
    _ = send_file(admin, "plan2", "pipe_drawing", ["M2"], "q".repeat(40))
    _ = send_file(admin, "plan3", "pipe_drawing", ["M3"], "r".repeat(40))
    for n in 0..4 {
      _ = send_file(admin, "card{n}", "valve_card", ["V{n}"], "{n}".repeat(10))
    }

    scene(admin, x)
  })
}

test "a pack has the section's files, and then those for one more failed valve" {
  with_four_mains((_, x) => {
    carl = hire("carl", "crew")
    got = pack_of(carl, x, allowance: 1_000)
    expect got.json_at("is_complete") == "true" and got.json_at("is_isolated") == "true"
    expect listed(got, "section") == "M1" and listed(got, "valves") == "V1 V2"
    expect listed(got, "files", "name") == "card1 card2 plan card0 card3 plan2"
    expect listed(got, "files", "need")
      == "essential essential essential fallback fallback fallback"
    expect got.int_at("used_bytes") == 180 and got.int_at("omitted.size") == 0

    expect listed(got, "fallbacks", "if_fails.0") == "V1 V2"
    expect listed(got, "fallbacks.1.section") == "M2" and listed(got, "fallbacks.1.valves") == "V3"
    expect carl.get("/files/{got.text_at("valves.1.files.0")}").contains("V2")
    expect carl.get("/files/{got.text_at("files.0.id")}/contents").body == "1111111111"
  })
}

test "a pack names what it leaves out, and is incomplete only if that's essential" {
  with_four_mains((admin, x) => {
    tight = pack_of(admin, x, allowance: 140)
    expect tight.json_at("is_complete") == "true" and listed(tight, "omitted", "name") == "plan2"
    expect tight.json_at("fallbacks.0.is_complete") == "true"
    expect tight.json_at("fallbacks.1.is_complete") == "false"

    short = pack_of(admin, x, allowance: 119)
    expect short.json_at("is_complete") == "false" and short.int_at("used_bytes") == 80
    expect listed(short, "omitted", "name") == "plan"
      and listed(short, "omitted", "need") == "essential"
    expect short.json_at("fallbacks.0.is_complete") == "false"  // M0 needs the plan too.
  })
}

test "a pack has both of two files that share a name" {
  with_ring((admin, x) => {
    one = send_file(admin, "card.txt", "valve_card", ["V1"], card_text).text_at("id")
    other = send_file(admin, "card.txt", "valve_card", ["V2"], "9 turns").text_at("id")
    got = pack_of(admin, x, allowance: 1_000)
    expect listed(got, "files", "name") == "card.txt card.txt"
    expect listed(got, "files") == "{one} {other}" and one != other
    expect got.int_at("used_bytes") == 25 and got.json_at("valves_without_card") == `["V6"]`
  })
}

test "a valve that's found stuck makes the files beyond it essential" {
  with_four_mains((admin, x) => {
    _ = admin.put("/assets/V2/stuck", "")
    got = pack_of(admin, x, allowance: 170)
    expect listed(got, "section") == "M1 V2 M2" and listed(got, "valves") == "V1 V3"
    expect listed(got, "files", "name") == "card1 card3 card2 plan plan2"
    expect listed(got, "omitted", "name") == "card0 plan3"
  })
}

test "a pack says when no valve is left between the break and a supply" {
  with_four_mains((admin, x) => {
    _ = admin.put("/assets/V1/stuck", "")
    got = pack_of(admin, x, allowance: 1_000)
    expect got.json_at("is_isolated") == "true"
      and listed(got, "fallbacks", "if_fails.0") == "V2 V0"
    expect got.json_at("fallbacks.0.is_isolated") == "true"
    expect got.json_at("fallbacks.1.is_isolated") == "false"

    _ = admin.put("/assets/V0/stuck", "")
    expect pack_of(admin, x, allowance: 1_000).json_at("is_isolated") == "false"
    expect pack_of(admin, x, allowance: 1_000).json_at("fallbacks.0.is_isolated") == "false"
  })
}

test "a pack needs an open break and an allowance" {
  with_four_mains((admin, x) => {
    for query in [
      "", "?allowance=", "?allowance=-1", "?allowance=1.5", "?allowance=99999999999999999999",
    ] {
      expect admin.get("/breaks/{x}/pack{query}").status() == 400
    }

    expect pack_of(admin, "unknown", allowance: 1).status() == 404
  })
}

test "a pack that's built during other changes shows one moment" {
  with_four_mains((admin, x) => {
    replies = simulate(only: [], () => tasks.map_index(3, i => match i {
      0 => admin.put("/assets/V2/stuck", "")
      1 => pack_of(admin, x, allowance: 1_000)
      else => admin.delete("/assets/M3")
    }))

    seen = (listed(replies[1], "valves"), listed(replies[1], "files", "name"))
    expect seen == ("V1 V2", "card1 card2 plan card0 card3 plan2")
      or seen == ("V1 V3", "card1 card3 card2 plan plan2 card0 plan3")
      or seen == ("V1 V3", "card1 card3 card2 plan plan2 card0")
  })
}

test "a pack doesn't rely on a valve that's been reported broken" {
  with_four_mains((admin, x) => {
    expect report_break(admin, "V2").status() == 201
    expect listed(pack_of(admin, x), "valves") == "V1 V3"
  })
}

test "a broken valve isn't relied on again until each break on it is closed" {
  with_four_mains((admin, x) => {
    reports = List.filled_by(2, _ => report_break(admin, "V1").text_at("id"))
    for id in reports {
      cleared = admin.delete("/assets/V1/stuck")
      expect listed(pack_of(admin, x), "valves") == "V2 V0"
      expect cleared.status() == 409 and cleared.text_at("error") == "open_break"
      expect admin.delete("/breaks/{id}").status() == 204
    }

    expect listed(pack_of(admin, x), "valves") == "V2 V0"
    expect admin.delete("/assets/V1/stuck").status() == 204
    expect listed(pack_of(admin, x), "valves") == "V1 V2"
  })
}

test "a pack and each fallback name their own valves that have no card" {
  with_break(street, "M1", (admin, x) => {
    got = pack_of(admin, x)
    expect got.json_at("valves_without_card") == `["V1","V2"]`
    expect got.json_at("is_complete") == "true"
    expect listed(got, "fallbacks", "if_fails.0") == "V1 V2"
    expect got.json_at("fallbacks.0.valves_without_card") == "[]"
    expect got.json_at("fallbacks.1.valves_without_card") == `["V3"]`

    y = report_break(admin, "M2").text_at("id")
    _ = admin.put("/assets/V3/stuck", "")
    expect pack_of(admin, y).json_at("valves_without_card") == `["V2"]`
  })
}

test "a photo isn't a card, and a card that doesn't fit still is" {
  with_break(street, "M1", (admin, x) => {
    _ = send_file(admin, "v1.txt", "valve_card", ["V1"], "12 turns")
    _ = send_file(admin, "v2.jpg", "site_photo", ["V2"], "the cover")
    for (allowance, is_complete) in [(17, true), (0, false)] {
      got = pack_of(admin, x, allowance)
      expect got.json_at("is_complete") == "{is_complete}"
      expect got.json_at("valves_without_card") == `["V2"]`
    }
  })
}

test "a pack names the loose end that a misspelled or missing valve leaves" {
  with_break(street, "M1", (admin, x) => {
    for list in ["loose_ends", "fallbacks.0.loose_ends", "fallbacks.1.loose_ends"] {
      expect pack_of(admin, x).json_at(list) == "[]"
    }

    slip = if each(true, false) {
      save_assets(admin, ["V1 valve A b"])
    } else {
      admin.delete("/assets/V1")
    }

    got = pack_of(admin, x)
    expect slip.status() == 204 and got.json_at("loose_ends") == `["B"]`
    expect listed(got, "valves") == "V2" and got.json_at("is_isolated") == "true"

    _ = save_assets(admin, ["M3 main C a", "M4 main C Z"])
    expect pack_of(admin, x).json_at("loose_ends") == `["B","Z","a"]`
  })
}

test "a valve's far end is its fallback's loose end, and the pack's once the valve is stuck" {
  with_break(street, "M2", (admin, x) => {
    got = pack_of(admin, x)
    expect got.json_at("loose_ends") == "[]" and listed(got, "fallbacks", "if_fails.0") == "V2 V3"
    expect got.json_at("fallbacks.1.section") == "[]"
    expect got.json_at("fallbacks.1.loose_ends") == `["F"]`

    _ = admin.put("/assets/V3/stuck", "")
    expect pack_of(admin, x).json_at("loose_ends") == `["F"]`
  })
}
