import tasks
import server/scenarios { anonymous, kill, power_loss, Reply, start }
import ./scenes {
  hire, ids_at, pack_of, refusal, release, report_break, save_assets, shut, with_ring,
}

with scenarios

test "a break holds what its crew shuts, wherever the break or the valve is shown" {
  with_ring((admin, x) => {
    carl = hire("carl", "crew")
    for _ in 0..2 {
      expect shut(carl, x, ["V6", "V1", "V2", "V1"]).status() == 204
    }

    reported = report_break(carl, "M2")
    y = reported.text_at("id")
    expect reported.json_at("holds") == "[]" and shut(admin, y, ["V2", "V4"]).status() == 204

    breaks = carl.get("/breaks")
    expect ids_at(breaks, "breaks.0.holds") == "V1 V2 V6"
    expect ids_at(breaks, "breaks.1.holds") == "V2 V4"
    expect ids_at(carl.get("/assets/V1"), "held_by") == x
    expect ids_at(carl.get("/assets/V2"), "held_by") == [x, y].sorted().join(" ")
    expect carl.get("/assets/M1").json_at("held_by") == "[]"
    expect ids_at(carl.get("/assets"), "assets.10.held_by") == y  // That one is V4.

    pack = pack_of(carl, x)
    expect ids_at(pack, "reported.holds") == "V1 V2 V6" and ids_at(pack, "valves.0.held_by") == x
  })
}

test "the first bad id refuses the whole of a request to shut valves" {
  with_ring((admin, x) => {
    _ = admin.put("/assets/V3/stuck", "")
    expect refusal(shut(admin, x, ["V1", "M1", "V9"])) == "409 not_a_valve"
    expect refusal(shut(admin, x, ["V1", "V9", "M1"])) == "409 unknown_asset"
    expect refusal(shut(admin, x, ["V1", "V3"])) == "409 stuck_valve"
    expect refusal(shut(admin, x, ["V3", "V9"])) == "409 stuck_valve"
    expect shut(admin, x, ["V1", each("M1", "V9", "V3")]).text_at("field") == "valves[1]"
    expect shut(admin, x, List.filled(501, "V1"[..])).status() == 400
    expect shut(admin, x, ["V1", "V/2"]).status() == 400
    expect shut(admin, x, []).status() == 204
    expect shut(admin, "unknown", ["V9"]).status() == 404
    expect shut(anonymous(), x, ["V1"]).status() == 401
    expect admin.get("/breaks").json_at("breaks.0.holds") == "[]"

    expect shut(admin, x, List.filled(500, "V1"[..])).status() == 204
    expect ids_at(admin.get("/breaks"), "breaks.0.holds") == "V1"
  })
}

test "a valve that becomes stuck keeps its holds, and only its holders may shut it again" {
  with_ring((admin, x) => {
    _ = shut(admin, x, ["V2"])
    y = report_break(admin, "V2").text_at("id")
    expect ids_at(admin.get("/assets/V2"), "held_by") == x
    expect shut(admin, x, ["V2"]).status() == 204
    expect refusal(shut(admin, y, ["V2"])) == "409 stuck_valve"
    expect refusal(admin.delete("/assets/V2")) == "409 open_break"
  })
}

test "a shut that's repeated under its key doesn't bring back a hold that was released" {
  with_ring((admin, x) => {
    keyed = admin.with_header("idempotency-key", "k")
    expect shut(keyed, x, ["V6"]).status() == 204 and release(admin, x, ["V6"]).status() == 200
    expect shut(keyed, x, ["V6"]).status() == 204
    expect admin.get("/outage").body == `{"shut":[],"dry":[]}`

    expect shut(admin, x, ["V6"]).status() == 204
    expect admin.get("/outage").body == `{"shut":["V6"],"dry":["M5"]}`
  })
}

test "a hold outlasts an import and a restart, and keeps its break and its valve until released" {
  with_ring((admin, x) => {
    _ = shut(admin, x, ["V1", "V2", "V6"])
    expect save_assets(admin, ["V2 valve C D"]).status() == 204
    kill()
    start([])
    expect refusal(admin.delete("/breaks/{x}")) == "409 still_held"
    expect refusal(admin.delete("/assets/V2")) == "409 still_held"

    expect release(admin, x, ["V2"]).status() == 200
    expect admin.delete("/assets/V2").status() == 204
    expect refusal(admin.delete("/breaks/{x}")) == "409 still_held"
    expect release(admin, x, ["V1", "V6"]).status() == 200
    expect admin.delete("/breaks/{x}").status() == 204
  })
}

test "when a valve is shut as it's removed or its break is closed, only one of them happens" {
  with_ring((admin, x) => {
    (path, too_late) = each(("/assets/V1", 409), ("/breaks/{x}", 404))
    statuses = simulate(only: [], () => tasks.map_index(2, i => {
      if i == 0 { shut(admin, x, ["V1"]).status() } else { admin.delete(path).status() }
    }))

    expect statuses == [204, 409] or statuses == [too_late, 204]
  })
}

// Lists the valves to open, and then those to leave shut.
fn instructions(reply: Reply) -> Text { "{ids_at(reply, "open")} | {ids_at(reply, "leave_shut")}" }

test "a crew is told to leave a valve shut until its last holder releases it" {
  with_ring((admin, x) => {
    _ = shut(admin, x, ["V1", "V2", "V6"])
    y = report_break(admin, "M2").text_at("id")
    _ = shut(admin, y, ["V2", "V3"])
    carl = hire("carl", "crew")
    for _ in 0..2 {
      expect instructions(release(carl, x, ["V6", "V2", "V1", "V1"])) == "V1 V6 | V2"
    }

    expect instructions(release(carl, x, ["V3", "V4"])) == "V4 | V3"

    power_loss()
    start([])
    expect instructions(release(carl, y, ["V2", "V3"])) == "V2 V3 | "
    expect release(carl, y, []).body == `{"open":[],"leave_shut":[],"not_held":[]}`
  })
}

test "the first bad id refuses the whole of a release" {
  with_ring((admin, x) => {
    _ = shut(admin, x, ["V1"])
    expect refusal(release(admin, x, ["V1", "V9"])) == "409 unknown_asset"
    expect refusal(release(admin, x, ["V1", "V9", "M1"])) == "409 unknown_asset"
    expect refusal(release(admin, x, ["V1", "TANK", "V9"])) == "409 not_a_valve"
    expect release(admin, x, List.filled(501, "V1"[..])).status() == 400
    expect release(admin, "unknown", ["V9"]).status() == 404
    expect release(anonymous(), x, ["V1"]).status() == 401
    expect ids_at(admin.get("/breaks"), "breaks.0.holds") == "V1"
  })
}

test "a release that's repeated under its key ends no new hold, and opens no held valve" {
  with_ring((admin, x) => {
    y = report_break(admin, "M2").text_at("id")
    _ = shut(admin, x, ["V2"])
    keyed = admin.with_header("idempotency-key", "k")
    for _ in 0..2 { expect instructions(release(keyed, x, ["V2"])) == "V2 | " }

    holder = each(x, y)
    _ = shut(admin, holder, ["V2"])
    expect instructions(release(keyed, x, ["V2"])) == " | V2"
    expect ids_at(admin.get("/assets/V2"), "held_by") == holder

    _ = release(admin, holder, ["V2"])
    expect instructions(release(keyed, x, ["V2"])) == "V2 | "
  })
}

// The same, and then those that the break didn't hold.
fn warned(reply: Reply) -> Text { "{instructions(reply)} | {ids_at(reply, "not_held")}" }

test "a release names the valves that its break didn't hold, whether or not another does" {
  with_ring((admin, x) => {
    _ = shut(admin, x, ["V1", "V2", "V6"])
    expect warned(release(admin, x, ["V1", "V4", "V6"])) == "V1 V4 V6 |  | V4"
    expect ids_at(admin.get("/breaks"), "breaks.0.holds") == "V2"

    _ = shut(admin, report_break(admin, "M2").text_at("id"), ["V2", "V3"])
    expect warned(release(admin, x, ["V3", "V2", "V3"])) == " | V2 V3 | V3"
  })
}

test "a repeat under its key gets its first warning, and one with no key looks like a slip" {
  with_ring((admin, x) => {
    _ = shut(admin, x, ["V1"])
    keyed = admin.with_header("idempotency-key", "k")
    expect warned(release(keyed, x, ["V1", "V4"])) == "V1 V4 |  | V4"

    _ = shut(admin, report_break(admin, "M2").text_at("id"), ["V1"])
    start([])
    expect warned(release(keyed, x, ["V1", "V4"])) == "V4 | V1 | V4"
    expect warned(release(admin, x, ["V1", "V4"])) == "V4 | V1 | V1 V4"
  })
}

test "when three crews release a valve at once, just one is told to open it" {
  with_ring((admin, x) => {
    holders = [x, report_break(admin, "M2").text_at("id"), report_break(admin, "M3").text_at("id")]
    for holder in holders { _ = shut(admin, holder, ["V2"]) }
    replies = simulate(only: [], () => tasks.map_index(3, i => release(admin, holders[i], ["V2"])))
    expect replies.map(reply => instructions(reply)).sorted() == [" | V2", " | V2", "V2 | "]
  })
}

test "when a break's valve is released twice at once, just one release is warned" {
  with_ring((admin, x) => {
    _ = shut(admin, x, ["V2"])
    replies = simulate(only: [], () => tasks.map_index(2, _ => release(admin, x, ["V2"])))
    expect replies.map(reply => warned(reply)).sorted() == ["V2 |  | ", "V2 |  | V2"]
  })
}

test "a valve that's shut as another break releases it stays held" {
  with_ring((admin, x) => {
    y = report_break(admin, "M2").text_at("id")
    _ = shut(admin, x, ["V2"])
    statuses = simulate(only: [], () => tasks.map_index(2, i => {
      if i == 0 { shut(admin, y, ["V2"]).status() } else { release(admin, x, ["V2"]).status() }
    }))

    expect statuses == [204, 200] and ids_at(admin.get("/assets/V2"), "held_by") == y
  })
}
