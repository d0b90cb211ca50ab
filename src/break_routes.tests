import tasks
import server/scenarios { kill, set_disk_fault, start }
import ./scenes { hire, log_in, report_break, save_assets, with_server }

with scenarios

test "a break is listed, and holds on to its asset, until it's closed" {
  with_server(() => {
    (admin, carl) = (log_in("admin"), hire("carl", "crew"))
    _ = save_assets(admin, ["M1 main A B"])
    expect report_break(carl, "M9").status() == 409
    id = carl.post("/breaks", `{"asset":"M1","note":"Outside no. 12"}`).text_at("id")

    kill()
    start([])
    expect carl.get("/breaks").text_at("breaks.0.note") == "Outside no. 12"
    expect admin.delete("/assets/M1").text_at("error") == "open_break"

    expect carl.delete("/breaks/{id}").status() == 204
    expect carl.delete("/breaks/{id}").status() == 404
    expect admin.delete("/assets/M1").status() == 204
  })
}

test "the server starts and sends a broken valve's pack when its disk is full" {
  with_server(() => {
    admin = log_in("admin")
    _ = save_assets(admin, ["V1 valve A B"])
    id = report_break(admin, "V1").text_at("id")
    kill()
    set_disk_fault(:full)
    start([])
    expect admin.get("/breaks/{id}/pack?allowance=0").status() == 200
  })
}

test "a report that's sent again under its idempotency key is one break" {
  with_server(() => {
    admin = log_in("admin")
    _ = save_assets(admin, ["M1 main A B"])
    for _ in 0..2 {
      expect report_break(admin.with_header("idempotency-key", "k"), "M1").status() == 201
    }

    expect admin.get("/breaks").int_at("breaks.size") == 1
  })
}

test "when a break is reported as its asset is removed, only one of them happens" {
  with_server(() => {
    admin = log_in("admin")
    _ = save_assets(admin, ["M1 main A B"])
    statuses = simulate(only: [], () => tasks.map_index(2, i => {
      if i == 0 { report_break(admin, "M1").status() } else { admin.delete("/assets/M1").status() }
    }))

    expect statuses == [201, 409] or statuses == [409, 204]
  })
}
