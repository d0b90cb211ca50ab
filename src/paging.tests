// These tests find the lists by themselves, including any that's added later.
import json
import server/scenarios { served_routes, TestClient }
import ./scenes { add_member, listed, log_in, report_break, save_assets, send_file, with_server }

with scenarios

// A list is a route such as GET /assets, whose reply has its items in a field of that name.
fn lists_seen_by(admin: TestClient) -> List<Text> {
  paths = served_routes().filter(route => route.0 == "GET").map(route => route.1)
  names = paths.map(path => "{path[1..]}").filter(name => not name.has('/'))
  names.filter(name => admin.get("/{name}").body.contains("\"{name}\":["))
}

// Runs a scene once for each list, which then has at least this many items that can be removed.
fn with_each_list(size: Size, scene: fn(TestClient, Str)) {
  with_server(() => {
    admin = log_in("admin")
    for n in 0..size {
      _ = add_member(admin, "crew{size - n}", "crew")
      _ = save_assets(admin, ["M{n} main A B", "broken main A B"])
      _ = send_file(admin, "a.pdf", "pipe_drawing", [], "drawing {n}")
      _ = report_break(admin, "broken")
    }

    lists = lists_seen_by(admin)
    expect lists.has("members")
    for name in lists { scene(admin, name) }
  })
}

fn ids_in(page: scenarios.Reply, name: Str) -> List<Text> {
  listed(page, name).words().map(id => "{id}")
}

test "every list has 100 items on a page, unless it's asked for 1 to 1,000" {
  set_time_limit(120s)
  with_each_list(101, (admin, name) => {
    first = admin.get("/{name}")
    expect ids_in(first, name).size == 100 and first.contains(`"next"`)
    expect ids_in(admin.get("/{name}?limit=1000"), name).size > 100
    expect admin.get("/{name}?from=zz").body == first.body  // A bad cursor skips nothing.
    for limit in ["abc", "0", "-1", "1001"] {
      expect admin.get("/{name}?limit={limit}").status() == 400
    }
  })
}

type Limit = Int where 1 <= it <= 7

// The item at this place in the whole list is removed after a page has been read.
type Removals = List<u8?> where it.size <= 6

test "every list's pages have each item once and in order, whatever is removed between them" (
  limit: Limit,
  removals: Removals,
) {
  set_time_limit(120s)
  with_each_list(5, (admin, name) => {
    all = ids_in(admin.get("/{name}"), name)
    var unread = copy all, cursor = ""
    for turn in 0..all.size {
      page = admin.get("/{name}?limit={limit}&from={cursor}")
      expect ids_in(page, name) == unread.first_items(limit)
      unread.remove_range(0, min(limit, unread.size))
      next = json.parse(page.body).at("next").opt_text()
      expect (next is none) == unread.is_empty()
      cursor = next else break

      if removals.get(turn) is some(some(at)) {
        id = all[Int(at) % all.size]
        if admin.delete("/{name}/{id}").status() == 204 { unread.retain(other => other != id) }
      }
    }
  })
}
