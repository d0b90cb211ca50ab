import server/scenarios { start, TestClient }
import ./scenes { add_member, hire, save_assets, try_login, with_server }

with scenarios

test "a member can do what their role allows, and no more" {
  with_server(() => {
    (rita, carl) = (hire("rita", "records"), hire("carl", "crew"))
    expect save_assets(rita, ["M1 main A B"]).status() == 204
    expect save_assets(carl, ["M1 main A B"]).status() == 403
    expect add_member(rita, "mole", "crew").status() == 403
    expect add_member(scenes.log_in("admin"), "mole", "admin").status() == 400
    expect add_member(scenes.log_in("admin"), "rita", "crew").status() == 409
  })
}

test "a removed member is shut out at once, and the admin can't be removed" {
  with_server(() => {
    (admin, rita) = (scenes.log_in("admin"), hire("rita", "records"))
    listed = admin.get("/members")
    expect listed.text_at("members.1.role") == "records"
    expect admin.delete("/members/{listed.text_at("members.0.id")}").status() == 403
    expect admin.delete("/members/{listed.text_at("members.1.id")}").status() == 204
    expect save_assets(rita, ["M1 main A B"]).status() == 401
    expect try_login("rita", "rita password").status() == 401
  })
}

test "a new password ends the old one, and its sessions" {
  with_server(() => {
    carl = hire("carl", "crew")
    change = `{"old_password":"carl password","new_password":"a better secret"}`
    expect carl.put("/password", change).status() == 200
    expect carl.post("/logout", "").status() == 401
    expect try_login("carl", "carl password").status() == 401
    expect try_login("carl", "a better secret").status() == 200
  })
}

fn restart_with_admin(name: Str) {
  start(["ADMIN_NAME={name}", "ADMIN_PASSWORD={name} password"])
}

fn members_seen_by(admin: TestClient) -> List<MemberView> {
  json.decode<MemberList>(admin.get("/members").body).members
}

fn paths_of_members(admin: TestClient) -> List<Text> {
  members_seen_by(admin).map(member => "/members/{member.id}")
}

test "a later admin removes an earlier one for good" {
  with_server(() => {
    admin = scenes.log_in("admin")
    restart_with_admin("bea")
    bea = scenes.log_in("bea")
    [his, hers] = paths_of_members(bea) else panic("not two admins")
    expect admin.delete(hers).status() == 403
    expect admin.delete(his).status() == 403 and bea.delete(hers).status() == 403

    expect bea.delete(his).status() == 204
    expect admin.get("/assets").status() == 401
    expect try_login("admin", "admin password").status() == 401

    restart_with_admin("admin")
    expect admin.get("/assets").status() == 401
    expect try_login("admin", "admin password").status() == 401
    expect members_seen_by(bea).map(member => member.name) == ["bea"]
  })
}
