// These tests break each rule in `State.rules` on purpose. The routes never do, so nothing else
// would notice if a rule were weakened or removed.
import server/attachments { fake_file }
import ./network { Asset, AssetKind }

// Has a broken main M1, a working valve V1 and a stuck valve V2, and a card that's linked to V1.
fn sample() -> State {
  var state = State {}
  _ = state.network.save("M1", Asset { kind: :main, ends: ["A", "B"] })
  _ = state.network.save("V1", Asset { kind: :valve, ends: ["A", "C"] })
  _ = state.network.save("V2", Asset { kind: :valve, ends: ["B", "D"] })
  _ = state.network.mark_stuck("V2", Moment.epoch())
  state.archive.link("V1", save_card(edit state))
  add_break(edit state, 0, "M1")
  state
}

fn add_break(edit state: State, number: Int, asset: AssetId) {
  state.breaks.insert("{number}", Break { asset, note: "", reported_at: Moment.epoch() })
}

fn save_card(edit state: State, contents: Str = "card") -> FileId {
  state.archive.save("card.pdf", :valve_card, fake_file(contents), []) else panic("it has one kind")
}

// Returns whether the rules let someone in this role make the edit.
fn is_allowed(role: Role, make_edit: fn(edit State), before: State = sample()) -> Bool {
  var after = copy before, tx = saved_state.fake_tx("ann", Moment.epoch(), role: role.level)
  make_edit(edit after)
  saved_state.run_rules(before, after, edit tx)
  tx.broken_rule is none
}

test "only records staff change the network" {
  role = each(Role.all)
  pipe = Asset { kind: :main, ends: ["A", "B"] }
  expect is_allowed(role, state => { _ = state.network.save("M2", pipe) }) == (role != :crew)
}

test "anyone may mark a valve as stuck, and only records staff as repaired" {
  role = each(Role.all)
  expect is_allowed(role, state => { _ = state.network.mark_stuck("V1", Moment.epoch()) })
  expect is_allowed(role, state => state.network.mark_repaired("V2")) == (role != :crew)
}

test "only records staff change files and their links" {
  role = each(Role.all)
  expect is_allowed(role, state => { _ = save_card(edit state, "another") }) == (role != :crew)
  expect is_allowed(role, state => state.archive.unlink_asset("V1")) == (role != :crew)
}

test "a link joins an asset and a file that both exist" {
  card = fake_file("card").sha256
  expect is_allowed(:records, state => state.archive.link("M1", card))
  expect not is_allowed(:records, state => state.archive.link("M9", card))
  expect not is_allowed(:records, state => state.archive.link("M1", "unknown"))
  expect not is_allowed(:records, state => state.network.remove("V1"))
}

test "an open break is on an asset that exists" {
  expect is_allowed(:crew, state => add_break(edit state, 1, "V2"))
  expect not is_allowed(:crew, state => add_break(edit state, 1, "M9"))
  expect is_allowed(:records, state => state.network.remove("V2"))
  expect not is_allowed(:records, state => state.network.remove("M1"))
}

test "a break keeps the time of its report" {
  later = Moment.from_seconds(1)
  expect is_allowed(:crew, state => { _ = state.correct_break("0", "V1", "new", later) })
  expect not is_allowed(:crew, state => {
    state.breaks.put("0", Break { asset: "M1", note: "", reported_at: later })
  })
}

test "an asset keeps its kind" {
  kind = each(AssetKind.main, :valve)
  expect is_allowed(:records, state => {
    state.network.remove("V2")
    _ = state.network.save("V2", Asset { kind, ends: ["B", "E"] })
  }) == (kind == :valve)
}

test "a valve that's reported broken is marked as stuck" {
  expect not is_allowed(:crew, state => add_break(edit state, 1, "V1"))
  expect is_allowed(:crew, state => {
    add_break(edit state, 1, "V1")
    _ = state.network.mark_stuck("V1", Moment.epoch())
  })
}

test "a break can't be moved to an unknown asset, or to a valve that's left unmarked" {
  asset = AssetId(each("V1", "V2", "M9"))
  expect is_allowed(:crew, state => { _ = state.breaks.update("0", open => open.asset = asset) })
    == (asset == "V2")
}

test "a valve stays marked as stuck while a break on it is open" {
  var before = sample()
  add_break(edit before, 1, "V2")
  expect not is_allowed(:records, state => state.network.mark_repaired("V2"), before)
  expect is_allowed(:records, state => {
    state.breaks.remove("1")
    state.network.mark_repaired("V2")
  }, before)
}

test "an older store's broken valves are marked as stuck, and nothing else is" {
  var state = sample()
  _ = state.network.save("V3", Asset { kind: :valve, ends: ["C", "E"] })
  for at, asset in ["V1", "V1", "V2"] {
    reported_at = Moment.from_seconds(at + 1)
    state.breaks.insert("{at + 1}", Break { asset: AssetId(asset), note: "", reported_at })
  }

  expect is_allowed(:crew, after => after.mark_broken_valves(), state)
  state.mark_broken_valves()
  expect state.network.stuck_since.all().to_list()
    == [("V1", Moment.from_seconds(1)), ("V2", Moment.epoch())]
}

test "a hold joins an open break and a valve" {
  expect is_allowed(:crew, state => state.holds.add("0", ["V1"]))
  expect not is_allowed(:crew, state => state.holds.add("9", ["V1"]))
  expect not is_allowed(:crew, state => state.holds.add("0", ["V9"]))
  expect not is_allowed(:crew, state => state.holds.add("0", ["M1"]))

  var holding = sample()
  holding.holds.add("0", ["V2"])
  expect is_allowed(:crew, state => state.breaks.remove("0"))
  expect not is_allowed(:crew, state => state.breaks.remove("0"), holding)
  expect not is_allowed(:records, state => state.network.remove("V2"), holding)
  expect is_allowed(:crew, state => { _ = state.holds.release("0", ["V2"]) }, holding)
}

test "an admin keeps their number" {
  var before = sample()
  before.seniority.add_newest("bea")
  expect is_allowed(:admin, state => state.seniority.add_newest("abe"), before)
  expect not is_allowed(:admin, state => state.seniority = Seniority(), before)
}

test "at most 100,000 breaks are open" {
  set_time_limit(120s)
  expect is_allowed(:crew, state => for n in 1..100_000 { add_break(edit state, n, "M1") })
  expect not is_allowed(:crew, state => for n in 1..100_001 { add_break(edit state, n, "M1") })
}

test "there are at most 100,000 holds" {
  set_time_limit(120s)
  var before = sample()
  for n in 1..50_000 {
    add_break(edit before, n, "M1")
    before.holds.add("{n}", ["V1", "V2"])
  }

  add_break(edit before, 50_000, "M1")
  before.holds.add("0", ["V1"])
  expect is_allowed(:crew, state => state.holds.add("0", ["V1", "V2"]), before)
  expect not is_allowed(:crew, state => state.holds.add("50000", ["V1", "V2"]), before)
}
