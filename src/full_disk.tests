// These scenes start the server while its disk is full.
import server/scenarios { kill, power_loss, set_disk_fault, start }
import ./scenes {
  card_text, hire, ids_at, listed, log_in, pack_of, path_of, report_break, restart_with_admin,
  save_assets, shut, with_card, with_ring, with_server,
}

with scenarios

test "after a power cut or a failed save on a full disk, a crew still gets its pack" {
  with_card((_, x, card) => {
    carl = hire("carl", "crew")
    expect shut(carl, x, ["V6"]).status() == 204
    set_disk_fault(:full)
    if each(true, false) {
      power_loss()
    } else {
      expect shut(carl, x, ["V1"]).status() == 507
      kill()
    }

    start([])
    expect listed(pack_of(carl, x, allowance: 100), "valves") == "V1 V2 V6"
    expect carl.get("{card}/contents").body == card_text
    outage = carl.get("/outage")
    expect ids_at(outage, "shut") == "V6" and ids_at(outage, "dry") == "M5"
    expect shut(carl, x, ["V1"]).status() == 507

    set_disk_fault(:ok)
    start([])
    expect shut(carl, x, ["V1"]).status() == 204
  })
}

test "the server starts and sends a broken valve's pack when its disk is full" {
  with_server(() => {
    admin = log_in("admin")
    _ = save_assets(admin, ["V1 valve A B"])
    id = report_break(admin, "V1").text_at("id")
    kill()
    set_disk_fault(:full)
    start([])
    expect pack_of(admin, id).status() == 200
  })
}

test "a broken valve that's marked already doesn't keep the server from starting" {
  with_ring((_, _) => {
    carl = hire("carl", "crew")
    y = report_break(carl, "V3").text_at("id")
    since = carl.get("/assets/V3").text_at("stuck_since")
    set_disk_fault(:full)
    power_loss()
    start([])
    expect carl.get("/assets/V3").text_at("stuck_since") == since
    expect listed(pack_of(carl, y), "valves") == "V2 V4"
  })
}

test "whoever the settings name as admin, the server starts on a full disk" {
  with_card((_, _, card) => {
    carl = hire("carl", "crew")
    restart_with_admin("bea")
    bea = log_in("bea")
    expect bea.delete(path_of("admin", bea)).status() == 204
    members = bea.get("/members").body

    set_disk_fault(:full)
    power_loss()
    restart_with_admin(each("bea", "admin", "carl", "newcomer"))
    expect carl.get("{card}/contents").body == card_text and bea.get("/members").body == members
  })
}
