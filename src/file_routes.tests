import server/scenarios { anonymous, power_loss, start }
import ./scenes { hire, log_in, save_assets, send_file, with_server }

with scenarios

test "a crew downloads exactly what was uploaded, even after a power failure" {
  with_server(() => {
    (rita, carl) = (hire("rita", "records"), hire("carl", "crew"))
    _ = save_assets(rita, ["M1 main A B", "V1 valve B C"])
    photo: List<u8> = [0xff, 0xd8, 0, 1, 2, 0xfe]
    saved = send_file(rita, "corner.jpg", "site_photo", ["V1", "M1", "V1"], photo)
    expect saved.status() == 201 and saved.json_at("assets") == `["M1","V1"]`
    id = saved.text_at("id")

    power_loss()
    start([])
    expect carl.get("/assets/V1").text_at("files.0") == id
    expect carl.get("/files/{id}").int_at("bytes") == 6
    expect carl.get("/files/{id}/contents").bytes() == photo
    expect anonymous().get("/files/{id}/contents").status() == 401
  })
}

test "the same bytes are one file, with the links of every upload" {
  with_server(() => {
    admin = log_in("admin")
    _ = save_assets(admin, ["M1 main A B", "V1 valve B C"])
    first = send_file(admin, "old.pdf", "site_photo", ["M1"], "abc")
    second = send_file(admin, "new.pdf", "pipe_drawing", ["V1"], "abc")
    expect first.text_at("id") == "ba7816bf8f01cfea414140de5dae2223b00361a396177a9cb410ff61f20015ad"
    expect second.status() == 200 and second.text_at("id") == first.text_at("id")
    expect second.text_at("name") == "new.pdf" and second.json_at("assets") == `["M1","V1"]`
    expect admin.get("/files/{first.text_at("id")}/contents").body == "abc"
  })
}

test "a bad upload saves nothing" {
  with_server(() => {
    admin = log_in("admin")
    _ = save_assets(admin, ["M1 main A B"])
    expect send_file(hire("carl", "crew"), "a.pdf", "valve_card", ["M1"], "abc").status() == 403
    expect send_file(admin, "a.pdf", "valve_card", ["M1", "M9"], "abc").status() == 409
    expect send_file(admin, "a.pdf", "valve_card", ["M1"], "").status() == 400
    expect send_file(admin, "a.pdf", "poem", ["M1"], "abc").status() == 400
    for name in ["", "..", "..%2Fa.pdf", "a%5Cb", "a%0Ab"] {
      expect send_file(admin, name, "valve_card", ["M1"], "abc").status() == 400
    }

    expect admin.get("/assets/M1").int_at("files.size") == 0
  })
}
