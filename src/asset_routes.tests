import server/scenarios { anonymous, kill, start, wait }
import ./scenes {
  card_text, hire, listed, log_in, pack_of, save_assets, send_file, with_ring, with_server,
}

test "an asset outlasts a kill, and keeps its kind" with scenarios {
  with_server(() => {
    admin = log_in("admin")
    expect save_assets(admin, ["M1 main A B", "V1 valve B C", "S1 supply C"]).status() == 204
    kill()
    start([])
    refused = save_assets(admin, ["M1 main A D", "V1 main B C"])
    expect refused.status() == 409 and refused.text_at("field") == "assets[1].kind"
    expect admin.get("/assets/M1").json_at("ends") == `["A","B"]`  // None of the batch was saved.
  })
}

test "a batch with a malformed or repeated asset is refused" with scenarios {
  with_server(() => {
    admin = log_in("admin")
    for bad in [
      "M main A", "M main A A", "V valve A B C", "S supply A B", "M/1 main A B", "H hose A B",
      "M1 main C D",
    ] {
      expect save_assets(admin, ["M1 main A B", bad]).status() == 400
    }

    expect save_assets(anonymous(), ["M1 main A B"]).status() == 401
  })
}

test "an id has at most 64 letters, and its case matters" with scenarios {
  with_ring((admin, _) => {
    longest = "m".repeat(64)
    expect save_assets(admin, ["{longest} main A B"]).status() == 204
    expect admin.get("/assets/{longest}").status() == 200
    expect save_assets(admin, ["{longest}m main A B"]).status() == 400
    expect admin.get("/assets/V1").status() == 200 and admin.get("/assets/v1").status() == 404
  })
}

test "a batch of over 5,000 assets is refused, and none of it is saved" with scenarios {
  with_ring((admin, _) => {
    before = admin.get("/assets").body
    mains = List.filled_by(5_001, n => "N{n} main A B")
    expect save_assets(admin, mains.map(line => line[..])).status() == 400
    expect admin.get("/assets").body == before
  })
}

test "assets are listed in pages, until they're removed" with scenarios {
  with_server(() => {
    admin = log_in("admin")
    _ = save_assets(admin, ["M2 main B C", "M1 main A B", "M3 main C D", "M4 main D E"])
    expect admin.delete("/assets/M3").status() == 204
    expect admin.delete("/assets/M3").status() == 404 and admin.get("/assets/M3").status() == 404

    first = admin.get("/assets?limit=2")
    expect first.text_at("assets.0.id") == "M1" and first.text_at("assets.1.id") == "M2"
    rest = admin.get("/assets?from={first.text_at("next")}")
    expect rest.body
      == `{"assets":[{"id":"M4","kind":"main","ends":["D","E"],"files":[],"held_by":[]}]}`
  })
}

test "a valve stays stuck through a new import, until records staff clear it" with scenarios {
  with_server(() => {
    (rita, carl) = (hire("rita", "records"), hire("carl", "crew"))
    _ = save_assets(rita, ["M1 main A B", "V1 valve B C"])
    expect carl.put("/assets/M1/stuck", "").status() == 409
    expect carl.put("/assets/V9/stuck", "").status() == 404
    expect carl.put("/assets/V1/stuck", "").status() == 204
    since = carl.get("/assets/V1").text_at("stuck_since")

    wait(1h)
    expect carl.put("/assets/V1/stuck", "").status() == 204
    expect save_assets(rita, ["V1 valve B D"]).status() == 204
    expect carl.delete("/assets/V1/stuck").status() == 403
    expect carl.get("/assets/V1").text_at("stuck_since") == since

    expect rita.delete("/assets/V1/stuck").status() == 204
    expect not carl.get("/assets/V1").contains("stuck_since")
  })
}

test "a valve that's removed and added again has no stuck mark and no files" with scenarios {
  with_ring((admin, x) => {
    card = send_file(admin, "v2.txt", "valve_card", ["V2"], card_text).text_at("id")
    expect admin.put("/assets/V2/stuck", "").status() == 204
    expect listed(pack_of(admin, x), "valves") == "V1 V6 V3"

    expect admin.delete("/assets/V2").status() == 204
    expect save_assets(admin, ["V2 valve C D"]).status() == 204
    valve = admin.get("/assets/V2")
    expect not valve.contains("stuck_since") and valve.json_at("files") == "[]"
    expect listed(pack_of(admin, x), "valves") == "V1 V2 V6"
    expect admin.get("/files/{card}").json_at("assets") == "[]"
    expect admin.get("/files/{card}/contents").body == card_text
  })
}

test "only records staff add or move an asset of any kind" with scenarios {
  (added, moved) =
    each(("X main A B", "X main A C"), ("X valve A B", "X valve A C"), ("X supply B", "X supply C"))
  with_server(() => {
    (rita, carl) = (hire("rita", "records"), hire("carl", "crew"))
    for (asset, last_end) in [(added, `"B"]`), (moved, `"C"]`)] {
      before = carl.get("/assets").body
      expect save_assets(anonymous(), [asset]).status() == 401
      expect save_assets(carl, [asset]).status() == 403
      expect carl.get("/assets").body == before

      expect save_assets(rita, [asset]).status() == 204
      expect carl.get("/assets/X").json_at("ends").ends_with(last_end)
    }
  })
}
