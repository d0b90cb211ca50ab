// These tests find every route by themselves, including any that's added later.
import json
import server/access_test { Customer }
import server/request_search
import server/scenarios { anonymous }
import server/two_worlds
import ./scenes {
  correct_break, hire, log_in, pack_of, report_break, save_assets, send_file, shut, with_server,
}

// Everyone works for one utility, so this sets up a depot's people and their network.
fn set_up_depot(name: Str) -> Customer {
  admin = log_in("admin")
  (clerk, crew) = (hire("{name}-clerk", "records"), hire("{name}-crew", "crew"))
  (pipe, valve, gate) = ("{name}-main", "{name}-valve", "{name}-gate")
  (a, b, c, d) = ("{name}-A", "{name}-B", "{name}-C", "{name}-D")
  _ = save_assets(clerk, [
    "{valve} valve {b} {c}",
    "{pipe} main {a} {b}",
    "{name}-spur main {c} {d}",
    "{gate} valve {d} {name}-E",
  ])

  // The access test sends the first upload again as each kind, so that file gets no other link.
  _ = send_file(clerk, "{name}.png", "site_photo", [pipe], "{name}'s photo")
  card = send_file(clerk, "{name}.pdf", "valve_card", [valve], "{name}'s card").text_at("id")
  _ = clerk.put("/assets/{pipe}/files/{card}", "")
  _ = crew.put("/assets/{valve}/stuck", "")
  reported = report_break(crew, pipe).text_at("id")
  _ = shut(crew, reported, [gate])
  _ = correct_break(crew, reported, json.object().put("asset", pipe).put("note", name).finish())
  _ = pack_of(crew, reported, allowance: 20)
  _ = report_break(crew, pipe)  // This one holds nothing, so it can be closed.

  Customer {
    people: [admin, clerk, crew],
    refused: [
      (clerk, "GET POST DELETE /members/*"),
      (crew, "GET POST DELETE /members/*"),
      (crew, "POST DELETE /files/*"),
      (crew, "POST DELETE /assets/*"),
      (crew, "PUT /assets/:id/files/:file"),
    ],
  }
}

test "each route refuses strangers, and the roles that it isn't for" with scenarios {
  set_time_limit(5m)
  access_test.run(with_server, set_up_depot, [:shared("/*")])
}

// This fails if a generated request breaks a rule in state.stet, causes a panic or gets a 500.
test "no sequence of requests breaks a rule" (seed: request_search.Seed) with scenarios {
  request_search.run(with_server, seed, set_up_depot)
}

test "neither a stranger nor a removed member can tell what the records hold" with scenarios {
  two_worlds.run(with_server, worlds => {
    (admin, leaver) = (log_in("admin"), hire("leaver", "records"))
    expect admin.delete("/members/{admin.get("/members").text_at("members.1.id")}").status() == 204

    _ = worlds.secretly(owner: admin, outsiders: [anonymous(), leaver], () => {
      expect save_assets(admin, ["M1 main A B", "V1 valve B C", "V2 valve C D"]).status() == 204
      expect send_file(admin, "card.pdf", "valve_card", ["V1"], "a card").status() == 201
      expect admin.put("/assets/V1/stuck", "").status() == 204
      reported = report_break(admin, "M1")
      expect shut(admin, reported.text_at("id"), ["V2"]).status() == 204
      reported
    })
  })
}
