import tasks
import server/scenarios {
  anonymous, becomes_true, count_files_containing, power_loss, start, stored_rows, TestClient, wait,
}
import ./scenes {
  card_text, Damage, damage_file, hire, ids_at, log_in, pack_of, refusal, save_assets, send_file,
  with_card, with_ring, with_server,
}

with scenarios

test "a crew downloads exactly what was uploaded, even after a power failure" {
  with_server(() => {
    (rita, carl) = (hire("rita", "records"), hire("carl", "crew"))
    _ = save_assets(rita, ["M1 main A B", "V1 valve B C"])
    photo: List<u8> = [0xff, 0xd8, 0, 1, 2, 0xfe]
    saved = send_file(rita, "corner.jpg", "site_photo", ["V1", "M1", "V1"], photo)
    expect saved.status() == 201 and saved.json_at("assets") == `["M1","V1"]`
    id = saved.text_at("id")

    power_loss()
    start([])
    expect carl.get("/assets/V1").text_at("files.0") == id
    expect carl.get("/files/{id}").int_at("bytes") == 6
    expect carl.get("/files/{id}/contents").bytes() == photo
    expect anonymous().get("/files/{id}/contents").status() == 401
  })
}

test "the same bytes are one file, with the links of every upload" {
  with_server(() => {
    admin = log_in("admin")
    _ = save_assets(admin, ["M1 main A B", "V1 valve B C"])
    first = send_file(admin, "old.pdf", "pipe_drawing", ["M1"], "abc")
    second = send_file(admin, "new.pdf", "pipe_drawing", ["V1"], "abc")
    expect first.text_at("id") == "ba7816bf8f01cfea414140de5dae2223b00361a396177a9cb410ff61f20015ad"
    expect second.status() == 200 and second.text_at("id") == first.text_at("id")
    expect second.text_at("name") == "new.pdf" and second.json_at("assets") == `["M1","V1"]`
    expect admin.get("/files/{first.text_at("id")}/contents").body == "abc"
  })
}

test "uploading a good copy mends a damaged file, which keeps its links and takes space once" {
  with_card((admin, _, card) => {
    damage_file(admin.get(card).text_at("id"), each(Damage.all))
    expect admin.get("{card}/contents").status() == 503

    mended = send_file(admin, "v1.txt", "valve_card", ["V1"], card_text)
    expect mended.status() == 200 and ids_at(mended, "assets") == "V1 V2"
    expect admin.get("{card}/contents").body == card_text

    start([])
    expect admin.get("{card}/contents").body == card_text
    expect admin.get("/files").int_at("files.size") == 1
    expect becomes_true(1m, () => count_files_containing(card_text[1..10]) == 1)
  })
}

test "an upload that's repeated under its key neither mends a file nor brings it back" {
  with_ring((admin, _) => {
    first = send_card_under_key(admin, "k")
    expect first.status() == 201
    card = "/files/{first.text_at("id")}"
    damage_file(first.text_at("id"), :cut_short)
    expect send_card_under_key(admin, "k").status() == 201
    expect admin.get("{card}/contents").status() == 503

    expect send_card_under_key(admin, "m").status() == 200
    expect admin.get("{card}/contents").body == card_text

    expect admin.delete(card).status() == 204
    expect send_card_under_key(admin, "k").status() == 201
    expect admin.get(card).status() == 404 and admin.get("{card}/contents").status() == 404
  })
}

fn send_card_under_key(client: TestClient, key: Str) -> scenarios.Reply {
  send_file(client.with_header("idempotency-key", key), "v1.txt", "valve_card", ["V1"], card_text)
}

test "a download that starts as its file is uploaded again gets the bytes" {
  with_card((admin, _, card) => {
    replies = simulate(only: [], () => tasks.map_index(3, i => {
      if i == 0 { return admin.get("{card}/contents") }
      send_file(admin, "v1.txt", "valve_card", [], card_text)
    }))

    expect replies.all(reply => reply.status() == 200) and replies[0].body == card_text
  })
}

test "whatever fails as a file is uploaded again, it's whole if it was before or was accepted" {
  set_time_limit(120s)
  with_card((admin, _, card) => {
    is_damaged = each(false, true)
    if is_damaged { damage_file(admin.get(card).text_at("id"), :deleted) }
    reply = simulate(() => {
      sent = send_file(admin, "v1.txt", "valve_card", [], card_text)
      wait(2s)  // The server frees the old copy in this time.
      sent
    })

    expect ids_at(admin.get(card), "assets") == "V1 V2"
    if reply.end is :status(200) or not is_damaged {
      expect admin.get("{card}/contents").body == card_text
    }
  })
}

test "an upload can't change a file's kind for an asset that it doesn't name" {
  with_card((admin, x, card) => {
    before = stored_rows()
    for assets in ["M3", "V1 M3", "V1 V1", ""] {
      refused = send_file(admin, "site.txt", "site_photo", assets.words().list(), card_text)
      expect refusal(refused) == "409 other_kind" and refused.text_at("field") == "kind"
    }

    unknown = send_file(admin, "site.txt", "site_photo", ["M7"], card_text)
    expect refusal(unknown) == "409 unknown_asset" and stored_rows() == before
    expect described(admin.get(card)) == "v1.txt valve_card V1 V2"
    expect ids_at(pack_of(admin, x), "valves_without_card") == "V6"
    expect becomes_true(1m, () => count_files_containing(card_text) == 1)
  })
}

// Gives the name, the kind and the assets of the file in a reply of 200.
fn described(reply: scenarios.Reply) -> Text {
  expect reply.status() == 200
  "{reply.text_at("name")} {reply.text_at("kind")} {ids_at(reply, "assets")}"
}

test "an upload renames a file, and changes its kind if it names all of the file's assets" {
  with_card((admin, _, _) => {
    renamed = send_file(admin, "v6.txt", "valve_card", ["V6"], card_text)
    expect described(renamed) == "v6.txt valve_card V1 V2 V6"
    redone = send_file(admin, "v6.txt", "pipe_drawing", ["V1", "V2", "V6", "M1"], card_text)
    expect described(redone) == "v6.txt pipe_drawing M1 V1 V2 V6"
  })
}

test "when the same bytes are uploaded at once as two kinds, the later one is refused" {
  with_ring((admin, _) => {
    uploads = [("valve_card", "V1"), ("site_photo", "M3")]
    statuses = simulate(only: [], () => tasks.map_index(2, i => {
      send_file(admin, "a.txt", uploads[i].0, [uploads[i].1], card_text).status()
    }))

    expect statuses.sorted() == [201, 409]
    (kind, asset) = uploads[if statuses[0] == 201 { 0 } else { 1 }]
    files = admin.get("/files")
    expect files.text_at("files.0.kind") == kind and ids_at(files, "files.0.assets") == asset
  })
}

test "a bad upload saves nothing" {
  with_server(() => {
    admin = log_in("admin")
    _ = save_assets(admin, ["M1 main A B"])
    expect send_file(hire("carl", "crew"), "a.pdf", "valve_card", ["M1"], "abc").status() == 403
    expect send_file(admin, "a.pdf", "valve_card", ["M1", "M9"], "abc").status() == 409
    expect send_file(admin, "a.pdf", "valve_card", ["M1"], "").status() == 400
    expect send_file(admin, "a.pdf", "poem", ["M1"], "abc").status() == 400
    for name in ["", "..", "..%2Fa.pdf", "a%5Cb", "a%0Ab"] {
      expect send_file(admin, name, "valve_card", ["M1"], "abc").status() == 400
    }

    expect admin.get("/assets/M1").int_at("files.size") == 0
  })
}

test "a file's name has at most 255 bytes" {
  with_ring((admin, _) => {
    expect send_file(admin, "n".repeat(255), "valve_card", ["V1"], card_text).status() == 201
    expect send_file(admin, "n".repeat(256), "valve_card", ["V1"], card_text).status() == 400
  })
}

test "a file outlives its links, and its links go with it" {
  with_server(() => {
    admin = log_in("admin")
    _ = save_assets(admin, ["M1 main A B", "M2 main B C", "V1 valve C D"])
    id = send_file(admin, "a.pdf", "pipe_drawing", ["M1", "M2"], "abc").text_at("id")
    expect admin.put("/assets/V1/files/{id}", "").status() == 204
    expect admin.put("/assets/V9/files/{id}", "").status() == 404
    expect admin.put("/assets/V1/files/unknown", "").status() == 404
    expect admin.delete("/assets/M1/files/{id}").status() == 204
    expect admin.delete("/assets/M1/files/{id}").status() == 404
    expect admin.delete("/assets/M2").status() == 204
    expect admin.get("/files").json_at("files.0.assets") == `["V1"]`

    expect admin.delete("/files/{id}").status() == 204
    expect admin.get("/files/{id}/contents").status() == 404
    expect admin.get("/assets/V1").int_at("files.size") == 0
  })
}

test "two uploads of the same bytes at once make one file, with both links" {
  with_server(() => {
    admin = log_in("admin")
    _ = save_assets(admin, ["M0 main A B", "M1 main B C"])
    statuses = simulate(only: [], () => {
      tasks.map_index(2, i => send_file(admin, "a.pdf", "pipe_drawing", ["M{i}"], "abc").status())
    })

    expect statuses.sorted() == [200, 201]
    files = admin.get("/files")
    expect files.int_at("files.size") == 1 and files.json_at("files.0.assets") == `["M0","M1"]`
    expect admin.get("/files/{files.text_at("files.0.id")}/contents").body == "abc"
  })
}

test "whatever fails, an acknowledged upload is kept, and every listed file can be read" {
  with_server(() => {
    admin = log_in("admin")
    _ = save_assets(admin, ["M1 main A B"])
    replies = simulate(() => {
      tasks.map_index(2, i => send_file(admin, "{i}", "pipe_drawing", ["M1"], "drawing {i}"))
    })

    asset = admin.get("/assets/M1")
    for reply in replies {
      if reply.end is :status(201) { expect asset.contains(reply.text_at("id")) }
    }

    for at in 0..asset.int_at("files.size") {
      path = "/files/{asset.text_at("files.{at}")}"
      expect admin.get("{path}/contents").body == "drawing {admin.get(path).text_at("name")}"
    }
  })
}

test "an upload with a misspelled field is refused, and one with no asset isn't" {
  with_server(() => {
    admin = log_in("admin")
    _ = save_assets(admin, ["V1 valve A B", "V2 valve C D"])
    path = "/files?name=v1.txt&kind=valve_card"
    for (links, field) in [("assets=V1", "assets"), ("asset=V1&aset=V2", "aset")] {
      refused = admin.call_with_bytes("POST", "{path}&{links}", "a card")
      expect refused.status() == 400 and refused.text_at("error") == "unknown_name"
      expect refused.text_at("field") == field
    }

    expect admin.get("/files").int_at("files.size") == 0
    expect admin.call_with_bytes("POST", path, "a card").status() == 201
    expect admin.get("/files?assets=V1").int_at("files.size") == 1  // Other routes ignore it.
  })
}

// The ways that a clerk might write the field for an asset, and what each decodes to.
table Spelling | sent: Str | decoded: Str {
  right        | "asset"   | "asset"
  escaped      | "%61sset" | "asset"
  plural       | "assets"  | "assets"
  short        | "asse"    | "asse"
  capital      | "Asset"   | "Asset"
  brackets     | "asset[]" | "asset[]"
  spaced       | "asset+"  | "asset "
  bad_escape   | "%zz"     | "%zz"
  other_route  | "limit"   | "limit"
}

// The network has all but the last.
type Target = v1 | v10 | m1 | unknown

// Most of the fields are right, or few uploads would be accepted.
data Attempt {
  assets: List<Target>,
  slips: List<(Spelling, Target)>,
  are_slips_first: Bool,
  has_name: Bool,
  is_revised: Bool,
} where assets.size <= 3 and slips.size <= 2

fn Attempt.links(self) -> List<(Spelling, Target)> {
  @slips + @assets.map(target => (Spelling.right, target))
}

fn Attempt.path(self) -> Text {
  var fields = @links().map(((spelling, target)) => "{spelling.sent}={target.name}")
  fields.push("kind=valve_card")
  if @has_name { fields.push("name=card.txt") }
  if not @are_slips_first { fields.reverse() }
  "/files?{fields.join("&")}"
}

type Attempts = List<Attempt> where it.size <= 8

test "an upload is linked to every asset that it names, or else changes nothing" (
  attempts: Attempts,
) {
  with_server(() => {
    admin = log_in("admin")
    _ = save_assets(admin, ["v1 valve A B", "v10 valve C D", "m1 main B C"])
    var linked = Map<Text, Set<Text>>()
    for attempt in attempts {
      (before, contents) = (stored_rows(), if attempt.is_revised { "12 turns" } else { "9 turns" })
      reply = admin.call_with_bytes("POST", attempt.path(), contents)
      named = attempt.links().map(link => "{link.1.name}")
      misspelled = attempt.links().map(link => "{link.0.decoded}").filter(name => name != "asset")

      if reply.status() is 200 | 201 {
        edit expected = linked.get_or_insert(contents, Set())
        expected.extend(named)
        saved = admin.get("/files/{reply.text_at("id")}")
        expect saved.json_at("assets") == json.encode(expected.keys().sorted())
      } else {
        expect stored_rows() == before
      }

      if not misspelled.is_empty() {
        expect reply.status() == 400 and reply.text_at("error") == "unknown_name"
        expect misspelled.has(reply.text_at("field"))
      } else if not attempt.has_name {
        expect reply.status() == 400 and reply.text_at("field") == "name"
      } else {
        expect if named.has("unknown") {
          reply.status() == 409
        } else {
          reply.status() is 200 | 201
        }
      }
    }
  })
}
