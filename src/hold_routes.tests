import tasks
import server/scenarios { anonymous, kill, Reply, start }
import ./scenes { hire, ids_at, report_break, save_assets, shut, with_ring }

with scenarios

fn refusal(reply: Reply) -> Text { "{reply.status()} {reply.text_at("error")}" }

test "a break holds what its crew shuts, wherever the break or the valve is shown" {
  with_ring((admin, x) => {
    carl = hire("carl", "crew")
    for _ in 0..2 {
      expect shut(carl, x, ["V6", "V1", "V2", "V1"]).status() == 204
    }

    reported = report_break(carl, "M2")
    y = reported.text_at("id")
    expect reported.json_at("holds") == "[]" and shut(admin, y, ["V2", "V4"]).status() == 204

    breaks = carl.get("/breaks")
    expect ids_at(breaks, "breaks.0.holds") == "V1 V2 V6"
    expect ids_at(breaks, "breaks.1.holds") == "V2 V4"
    expect ids_at(carl.get("/assets/V1"), "held_by") == x
    expect ids_at(carl.get("/assets/V2"), "held_by") == [x, y].sorted().join(" ")
    expect carl.get("/assets/M1").json_at("held_by") == "[]"
    expect ids_at(carl.get("/assets"), "assets.10.held_by") == y  // That one is V4.

    pack = carl.get("/breaks/{x}/pack?allowance=0")
    expect ids_at(pack, "reported.holds") == "V1 V2 V6" and ids_at(pack, "valves.0.held_by") == x
  })
}

test "the first bad id refuses the whole of a request to shut valves" {
  with_ring((admin, x) => {
    _ = admin.put("/assets/V3/stuck", "")
    expect refusal(shut(admin, x, ["V1", "M1", "V9"])) == "409 not_a_valve"
    expect refusal(shut(admin, x, ["V1", "V9", "M1"])) == "409 unknown_asset"
    expect refusal(shut(admin, x, ["V1", "V3"])) == "409 stuck_valve"
    expect refusal(shut(admin, x, ["V3", "V9"])) == "409 stuck_valve"
    expect shut(admin, x, ["V1", each("M1", "V9", "V3")]).text_at("field") == "valves[1]"
    expect shut(admin, x, List.filled(501, "V1"[..])).status() == 400
    expect shut(admin, x, ["V1", "V/2"]).status() == 400
    expect shut(admin, x, []).status() == 204
    expect shut(admin, "unknown", ["V9"]).status() == 404
    expect shut(anonymous(), x, ["V1"]).status() == 401
    expect admin.get("/breaks").json_at("breaks.0.holds") == "[]"

    expect shut(admin, x, List.filled(500, "V1"[..])).status() == 204
    expect ids_at(admin.get("/breaks"), "breaks.0.holds") == "V1"
  })
}

test "a valve that becomes stuck keeps its holds, and only its holders may shut it again" {
  with_ring((admin, x) => {
    _ = shut(admin, x, ["V2"])
    y = report_break(admin, "V2").text_at("id")
    expect ids_at(admin.get("/assets/V2"), "held_by") == x
    expect shut(admin, x, ["V2"]).status() == 204
    expect refusal(shut(admin, y, ["V2"])) == "409 stuck_valve"
    expect refusal(admin.delete("/assets/V2")) == "409 open_break"
  })
}

test "a hold outlasts an import and a restart, and keeps its break and its valve" {
  with_ring((admin, x) => {
    _ = shut(admin, x, ["V1", "V2", "V6"])
    expect save_assets(admin, ["V2 valve C D"]).status() == 204
    kill()
    start([])
    expect refusal(admin.delete("/breaks/{x}")) == "409 still_held"
    expect refusal(admin.delete("/assets/V2")) == "409 still_held"
  })
}

test "when a valve is shut as it's removed or its break is closed, only one of them happens" {
  with_ring((admin, x) => {
    (path, too_late) = each(("/assets/V1", 409), ("/breaks/{x}", 404))
    statuses = simulate(only: [], () => tasks.map_index(2, i => {
      if i == 0 { shut(admin, x, ["V1"]).status() } else { admin.delete(path).status() }
    }))

    expect statuses == [204, 409] or statuses == [too_late, 204]
  })
}
