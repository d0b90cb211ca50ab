import tasks
import server/scenarios { move_clock, power_loss, start, TestClient }
import ./scenes {
  add_member, hire, path_of, restart_with_admin, save_assets, try_login, with_ring, with_server,
}

with scenarios

test "a member can do what their role allows, and no more" {
  with_server(() => {
    (rita, carl) = (hire("rita", "records"), hire("carl", "crew"))
    expect save_assets(rita, ["M1 main A B"]).status() == 204
    expect save_assets(carl, ["M1 main A B"]).status() == 403
    expect add_member(rita, "mole", "crew").status() == 403
    expect add_member(scenes.log_in("admin"), "mole", "admin").status() == 400
    expect add_member(scenes.log_in("admin"), "rita", "crew").status() == 409
  })
}

test "a removed member is shut out at once, and the admin can't be removed" {
  with_server(() => {
    (admin, rita) = (scenes.log_in("admin"), hire("rita", "records"))
    listed = admin.get("/members")
    expect listed.text_at("members.1.role") == "records"
    expect admin.delete("/members/{listed.text_at("members.0.id")}").status() == 403
    expect admin.delete("/members/{listed.text_at("members.1.id")}").status() == 204
    expect save_assets(rita, ["M1 main A B"]).status() == 401
    expect try_login("rita", "rita password").status() == 401
  })
}

test "a new password ends the old one, and its sessions" {
  with_server(() => {
    carl = hire("carl", "crew")
    change = `{"old_password":"carl password","new_password":"a better secret"}`
    expect carl.put("/password", change).status() == 200
    expect carl.post("/logout", "").status() == 401
    expect try_login("carl", "carl password").status() == 401
    expect try_login("carl", "a better secret").status() == 200
  })
}

test "logging out ends that session, and no other" {
  with_ring((_, _) => {
    (first, second) = (hire("carl", "crew"), scenes.log_in("carl"))
    expect first.post("/logout", "").status() == 204
    expect first.get("/outage").status() == 401 and second.get("/outage").status() == 200

    start([])
    expect first.get("/outage").status() == 401 and second.get("/outage").status() == 200
  })
}

test "the members come in pages, and removing one between pages skips nobody else" {
  with_server(() => {
    admin = scenes.log_in("admin")
    for name in ["zoe", "carl", "rita", "abe"] { _ = add_member(admin, name, "crew") }
    first = admin.get("/members?limit=2")
    expect scenes.listed(first, "members", "name") == "admin zoe"
    expect admin.delete(path_of("zoe", admin)).status() == 204

    second = admin.get("/members?limit=2&from={first.text_at("next")}")
    expect scenes.listed(second, "members", "name") == "carl rita"
    last = admin.get("/members?limit=2&from={second.text_at("next")}")
    expect scenes.listed(last, "members", "name") == "abe" and not last.contains(`"next"`)
    for limit in ["abc", "0", "1001"] { expect admin.get("/members?limit={limit}").status() == 400 }
  })
}

fn members_seen_by(admin: TestClient) -> List<MemberView> {
  json.decode<MemberPage>(admin.get("/members").body).members
}

test "a later admin removes an earlier one for good" {
  with_server(() => {
    admin = scenes.log_in("admin")
    restart_with_admin("bea")
    bea = scenes.log_in("bea")
    (his, hers) = (path_of("admin", bea), path_of("bea", bea))
    expect admin.delete(hers).status() == 403
    expect admin.delete(his).status() == 403 and bea.delete(hers).status() == 403

    expect bea.delete(his).status() == 204
    expect admin.get("/assets").status() == 401
    expect try_login("admin", "admin password").status() == 401

    restart_with_admin("admin")
    expect admin.get("/assets").status() == 401
    expect try_login("admin", "admin password").status() == 401
    expect members_seen_by(bea).map(member => member.name) == ["bea"]
  })
}

test "when admins remove each other at the same time, the newest is left" {
  with_server(() => {
    for name in ["bea", "cy"] { restart_with_admin(name) }
    (admin, bea, cy) = (scenes.log_in("admin"), scenes.log_in("bea"), scenes.log_in("cy"))
    paths = ["admin", "bea", "cy"].map(name => path_of(name, cy))
    replies = simulate(only: [], () => tasks.map_index(4, i => match i {
      0 => bea.delete(paths[0])
      1 => cy.delete(paths[1])
      2 => bea.delete(paths[2])
      else => admin.delete(paths[2])
    }))

    statuses = replies.map(reply => reply.status())
    expect statuses[0] is 204 | 401 | 403 and statuses[1] == 204
    expect statuses[2..].all(status => status is 401 | 403)
    expect members_seen_by(cy).map(member => member.name)
      == if statuses[0] == 204 { ["cy"] } else { ["admin", "cy"] }
    expect cy.delete(paths[1]).status() == 404
  })
}

// Generated turnover: people are added in any order, and each tries to remove the others.
type Newcomer = admin | abe | bea | zoe

type Step =
  | restart(Newcomer, in_capitals: Bool)
  | hire(NewRole)
  | remove(by: u8, whom: u8)
  | set_clock_back
  | lose_power

type Steps = List<Step> where it.size <= 16

data Person { name: Text, is_admin: Bool, client: TestClient }

// `present` is in the order that they were added. The server lists them by its clock instead.
data Depot { present: List<Person>, removed: List<Person> = [] }

fn person(name: Str, is_admin: Bool) -> Person {
  Person { name, is_admin, client: scenes.log_in(name) }
}

fn Depot.newest_admin(self) -> TestClient {
  @present.last_where(it => it.is_admin)?.client else panic("no admin is left")
}

fn Depot.take_step(edit self, step: Step) {
  match step {
    :restart(newcomer, in_capitals) => {
      name: Text = if in_capitals { newcomer.name.upper_ascii() } else { newcomer.name }
      restart_with_admin(name)
      if not (@present + @removed).any(it => it.name.equals_no_case_ascii(name)) {
        @present.push(person(name, is_admin: true))
      } else if not @present.any(it => it.name.equals_no_case_ascii(name)) {
        expect try_login(name, "{name} password").status() == 401
      }
    }
    :hire(role) => {
      name = "hire{@present.size + @removed.size}"
      expect add_member(@newest_admin(), name, role.name).status() == 201
      @present.push(person(name, is_admin: false))
    }
    :remove(by, whom) => @try_removal(Int(by) % @present.size, Int(whom) % @present.size)
    :set_clock_back => move_clock(-1h)
    :lose_power => {
      power_loss()
      start([])
    }
  }
}

fn Depot.try_removal(edit self, by: Int, whom: Int) {
  reply = @present[by].client.delete(path_of(@present[whom].name, @newest_admin()))
  is_allowed = @present[by].is_admin and (whom < by or not @present[whom].is_admin)
  expect reply.status() == if is_allowed { 204 } else { 403 }
  if is_allowed {
    leaver = @present.remove(whom)
    expect try_login(leaver.name, "{leaver.name} password").status() == 401
    @removed.push(leaver)
  }
}

fn Depot.check_access(self) {
  listed = members_seen_by(@newest_admin()).map(member => (member.name, member.role == :admin))
  expect listed.sorted() == @present.map(it => (it.name, it.is_admin)).sorted()
  for it in @present { expect it.client.get("/assets").status() == 200 }
  for it in @removed { expect it.client.get("/assets").status() == 401 }
}

test "anyone but the newest admin can be removed, by the right people, and stays out" (
  steps: Steps,
) {
  set_time_limit(120s)
  with_server(() => {
    var depot = Depot { present: [person("admin", is_admin: true)] }
    for step in steps {
      depot.take_step(step)
      depot.check_access()
    }

    // However it got here, the newest admin can remove everyone else.
    while depot.present.size > 1 {
      newest = depot.present.find_last_where(it => it.is_admin) else panic("no admin is left")
      depot.try_removal(newest, if newest == 0 { 1 } else { 0 })
      depot.check_access()
    }
  })
}
