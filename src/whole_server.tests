// The proofs start from the tables and end at the manifest. These tests cover both ends: that the
// routes save what they're sent, and that they send the packs and the outage for that. Each takes
// generated actions on the running server and on a plain model. The first draws on every action,
// and the other two on uploads and on releases, whose harder cases it seldom reaches.
import json
import server/attachments { fake_file }
import server/scenarios { kill, power_loss, Reply, send_sigterm, set_disk_fault, start, TestClient }
import ./archive { FileKind }
import ./manifest { Manifest }
import ./network { Asset, AssetKind }
import ./outage { Outage }
import ./samples { label, Place }
import ./scenes {
  correct_break, Damage, damage_file, ids_at, listed, log_in, pack_of, refusal, release,
  report_break, save_assets, send_file, shut, with_server,
}
import ./state { Break, Note, State }
import ./views

// Some names begin with others, as a slip in a lookup by prefix would need.
type Name = a | a1 | a10 | b | b1

// Joins the names that pass a test. They're declared in byte order.
fn joined(is_wanted: fn(Name) -> Bool) -> Text {
  Name.all.filter(name => is_wanted(name)).map(name => name.name).join(" ")
}

table Sheet | bytes: Size {
  small     | 10
  medium    | 20
  large     | 40
}

fn Sheet.contents(self) -> Text { @name.pad_end(@bytes) }
fn Sheet.id(self) -> Text { fake_file(@contents()).sha256 }

table Remark | note: Note {
  cleared    | ""
  north      | "North verge"
  south      | "South verge"
}

// Which of the open breaks an action is for.
type Choice = oldest | newest

type Names = List<Name> where it.size <= 2

// How the server stops while its disk is full.
type Stop = sigterm | kill | power_loss

type Action =
  | save(Name, AssetKind, Place, Place)
  | remove(Name)
  | mark_stuck(Name)
  | mark_repaired(Name)
  | upload(Sheet, FileKind, Names)
  | link(Name, Sheet)
  | unlink(Name, Sheet)
  | remove_file(Sheet)
  | damage(Sheet, Damage)
  | report(Name)
  | correct(Choice, Name?, Remark?)
  | close_oldest
  | shut(Choice, Names)
  | release(Choice, Names)
  | repeat_last_release
  | crash
  | restart_on_full_disk(Stop, after_failed_save: Bool)

type Actions = List<Action> where it.size <= 24

data OpenBreak { id: Text, on: Name, note: Note, reported_at: Moment }

data Release { key: Text, holder: Text, names: Names, not_held: Text }

data Model {
  assets: Map<Name, (AssetKind, List<Place>)> = Map(),
  stuck: Set<Name> = Set(),
  files: Map<Sheet, FileKind> = Map(),
  damaged: Set<Sheet> = Set(),
  links: Set<(Name, Sheet)> = Set(),
  breaks: List<OpenBreak> = [],
  holds: Set<(Text, Name)> = Set(),
  releases: List<Release> = [],
}

// Each name is the `error` in the reply.
table Refusal   | status: Int {
  bad_request   | 400
  not_found     | 404
  kind_changed  | 409
  not_a_valve   | 409
  open_break    | 409
  other_kind    | 409
  still_held    | 409
  stuck_valve   | 409
  unknown_asset | 409
}

// Returns the first of these refusals whose condition is true.
fn first_of(refusals: [(Bool, Refusal)]) -> Refusal? { refusals.first_where(it => it.0)?.1 }

// Checks that the reply is the model's refusal, or has this status if the model has none. Returns
// whether the request was accepted.
fn was_accepted(reply: Reply, status: Int, refused: Refusal?) -> Bool {
  if refused is some(expected) {
    expect refusal(reply) == "{expected.status} {expected.name}"
    return false
  }

  expect reply.status() == status
  true
}

fn Model.is_valve(self, name: Name) -> Bool { @assets.get(name) is some((:valve, _)) }

fn Model.has_break_on(self, name: Name) -> Bool { @breaks.any(open => open.on == name) }

// Returns the break's position in `breaks`, or none if no break is open.
fn Model.position_of(self, chosen: Choice) -> Int? {
  if @breaks.is_empty() { return none }
  if chosen == :oldest { 0 } else { @breaks.size - 1 }
}

fn Model.is_held(self, name: Name) -> Bool { @holds.any(hold => hold.1 == name) }

fn Model.holders_of(self, name: Name) -> List<Text> {
  @holds.filter(hold => hold.1 == name).map(hold => hold.0).sorted()
}

// Takes the action on the server and on the model. Each method for a request sends it, says when
// it's refused, and then changes the model if it was accepted.
fn Model.take_action(edit self, client: TestClient, action: Action) {
  match action {
    :save(name, kind, from, to) => @save(client, name, kind, from, to)
    :remove(name) => @remove(client, name)
    :mark_stuck(name) => @mark_stuck(client, name)
    :mark_repaired(name) => @mark_repaired(client, name)
    :upload(sheet, kind, names) => @upload(client, sheet, kind, names)
    :link(name, sheet) => @link(client, name, sheet)
    :unlink(name, sheet) => @unlink(client, name, sheet)
    :remove_file(sheet) => @remove_file(client, sheet)
    :damage(sheet, damage) => @damage(sheet, damage)
    :report(name) => @report(client, name)
    :correct(chosen, to, remark) => @correct(client, chosen, to, remark)
    :close_oldest => @close_oldest(client)
    :shut(chosen, names) => @shut(client, chosen, names)
    :release(chosen, names) => @release(client, chosen, names)
    :repeat_last_release => @repeat_last_release(client)
    :crash => crash()
    :restart_on_full_disk(stop, after_failed_save) =>
      @restart_on_full_disk(client, stop, after_failed_save)
  }
}

fn Model.save(edit self, client: TestClient, name: Name, kind: AssetKind, from: Place, to: Place) {
  ends: List<Place> = if kind == :supply { [from] } else { [from, to] }
  reply = save_assets(client, ["{name.name} {kind.name} {ends.map(end => end.name).join(" ")}"])
  refused = first_of([
    (kind != :supply and from == to, :bad_request),
    (@assets.get(name) is some((saved, _)) and saved != kind, :kind_changed),
  ])

  if was_accepted(reply, 204, refused) { @assets[name] = (kind, ends) }
}

fn Model.remove(edit self, client: TestClient, name: Name) {
  reply = client.delete("/assets/{name.name}")
  refused = first_of([
    (not @assets.has(name), :not_found),
    (@has_break_on(name), :open_break),
    (@is_held(name), :still_held),
  ])

  if was_accepted(reply, 204, refused) {
    _ = @assets.swap_remove(name)
    _ = @stuck.swap_remove(name)
    @links.retain(link => link.0 != name)
  }
}

fn Model.mark_stuck(edit self, client: TestClient, name: Name) {
  reply = client.put("/assets/{name.name}/stuck", "")
  refused = first_of([(not @assets.has(name), :not_found), (not @is_valve(name), :not_a_valve)])
  if was_accepted(reply, 204, refused) { @stuck.add(name) }
}

fn Model.mark_repaired(edit self, client: TestClient, name: Name) {
  reply = client.delete("/assets/{name.name}/stuck")
  refused = first_of([
    (not @assets.has(name), :not_found),
    (@is_valve(name) and @has_break_on(name), :open_break),
  ])

  if was_accepted(reply, 204, refused) { _ = @stuck.swap_remove(name) }
}

fn Model.upload(edit self, client: TestClient, sheet: Sheet, kind: FileKind, names: Names) {
  reply = send_file(client, sheet.name, kind.name, names.map(name => name.name), sheet.contents())
  leaves_one_out = @links.any(link => link.1 == sheet and not names.has(link.0))
  refused = first_of([
    (names.any(name => not @assets.has(name)), :unknown_asset),
    (leaves_one_out and @files.get(sheet) != kind, :other_kind),
  ])

  if was_accepted(reply, if @files.has(sheet) { 200 } else { 201 }, refused) {
    @files[sheet] = kind
    _ = @damaged.swap_remove(sheet)
    for name in names { @links.add((name, sheet)) }
  }
}

fn Model.link(edit self, client: TestClient, name: Name, sheet: Sheet) {
  reply = client.put("/assets/{name.name}/files/{sheet.id()}", "")
  refused = first_of([(not @assets.has(name) or not @files.has(sheet), :not_found)])
  if was_accepted(reply, 204, refused) { @links.add((name, sheet)) }
}

fn Model.unlink(edit self, client: TestClient, name: Name, sheet: Sheet) {
  reply = client.delete("/assets/{name.name}/files/{sheet.id()}")
  refused = first_of([(not @links.has((name, sheet)), :not_found)])
  if was_accepted(reply, 204, refused) { _ = @links.swap_remove((name, sheet)) }
}

fn Model.remove_file(edit self, client: TestClient, sheet: Sheet) {
  reply = client.delete("/files/{sheet.id()}")
  refused = first_of([(not @files.has(sheet), :not_found)])
  if was_accepted(reply, 204, refused) {
    _ = @files.swap_remove(sheet)
    @links.retain(link => link.1 != sheet)
  }
}

fn Model.damage(edit self, sheet: Sheet, damage: Damage) {
  if not @files.has(sheet) { return }
  damage_file(sheet.id(), damage)
  @damaged.add(sheet)
}

fn Model.report(edit self, client: TestClient, name: Name) {
  reply = report_break(client, name.name)
  refused = first_of([(not @assets.has(name), :unknown_asset)])
  if was_accepted(reply, 201, refused) {
    shown = json.decode<views.BreakView>(reply.body)
    @breaks.push(OpenBreak { id: shown.id, on: name, note: "", reported_at: shown.reported_at })
    if @is_valve(name) { @stuck.add(name) }
  }
}

fn Model.correct(edit self, client: TestClient, chosen: Choice, to: Name?, remark: Remark?) {
  at = @position_of(chosen) else return
  var sent = json.object()
  if to is some(name) { sent = sent.put("asset", name.name) }
  if remark is some(new) { sent = sent.put("note", new.note) }
  reply = correct_break(client, @breaks[at].id, sent.finish())
  refused = first_of([(to is some(name) and not @assets.has(name), :unknown_asset)])
  if was_accepted(reply, 200, refused) {
    if remark is some(new) { @breaks[at].note = new.note }
    if to is some(name) {
      @breaks[at].on = name
      if @is_valve(name) { @stuck.add(name) }
    }

    expect reply.body == client.get("/breaks").json_at("breaks.{at}")
  }
}

fn Model.close_oldest(edit self, client: TestClient) {
  at = @position_of(:oldest) else return
  id = @breaks[at].id
  reply = client.delete("/breaks/{id}")
  refused = first_of([(@holds.any(hold => hold.0 == id), :still_held)])
  if was_accepted(reply, 204, refused) { _ = @breaks.remove(at) }
}

fn Model.shut(edit self, client: TestClient, chosen: Choice, names: Names) {
  id = @breaks[@position_of(chosen) else return].id
  reply = shut(client, id, names.map(name => name.name))
  refused = first_of(names.flat_map(name => [
    (not @assets.has(name), Refusal.unknown_asset),
    (not @is_valve(name), :not_a_valve),
    (@stuck.has(name) and not @holds.has((id, name)), :stuck_valve),
  ]))

  if was_accepted(reply, 204, refused) {
    for name in names { @holds.add((id, name)) }
  }
}

fn Model.release(edit self, client: TestClient, chosen: Choice, names: Names) {
  id = @breaks[@position_of(chosen) else return].id
  not_held = joined(name => names.has(name) and not @holds.has((id, name)))
  sent = Release { key: "{@releases.size}", holder: id, names, not_held }
  reply = sent.send(client)
  refused = first_of(names.flat_map(name => [
    (not @assets.has(name), Refusal.unknown_asset),
    (not @is_valve(name), :not_a_valve),
  ]))

  if was_accepted(reply, 200, refused) {
    @holds.retain(hold => hold.0 != id or not names.has(hold.1))
    @check_release(sent, reply)
    @releases.push(sent)
  }
}

fn Model.repeat_last_release(self, client: TestClient) {
  if @releases.last() is some(sent) { @check_release(sent, sent.send(client)) }
}

fn Release.send(self, client: TestClient) -> Reply {
  release(client.with_header("idempotency-key", @key), @holder, @names.map(name => name.name))
}

// The warning is from when the release was first sent, and the other two lists are from now.
fn Model.check_release(self, sent: Release, reply: Reply) {
  expect ids_at(reply, "open") == joined(name => sent.names.has(name) and not @is_held(name))
  expect ids_at(reply, "leave_shut") == joined(name => sent.names.has(name) and @is_held(name))
  expect ids_at(reply, "not_held") == sent.not_held
}

fn crash() {
  kill()
  start([])
}

fn Model.restart_on_full_disk(self, client: TestClient, stop: Stop, after_failed_save: Bool) {
  set_disk_fault(:full, optional: true)
  if after_failed_save { expect save_assets(client, ["new main a b"]).status() == 507 }
  match stop {
    :sigterm => send_sigterm()
    :kill => kill()
    :power_loss => power_loss()
  }

  start([])
  expect save_assets(client, ["new main a b"]).status() == 507
  @check_packs(client, allowance: 70)
  @check_files(client)

  set_disk_fault(:ok)
  start([])
}

// Checks the server's list of assets against the model, and returns new tables with the same rows.
// Only the times come from the server.
fn Model.checked_state(self, client: TestClient) -> State {
  expect client.get("/assets").int_at("assets.size") == @assets.size
  expect client.get("/files").int_at("files.size") == @files.size

  var built = State {}
  for sheet, kind in @files {
    _ = built.archive.save("{sheet.name}", kind, fake_file(sheet.contents()), [])
  }

  for name, (kind, places) in @assets {
    (id, ends) = (label(name.name), places.map(place => label(place.name)))
    files = Sheet.all.filter(sheet => @links.has((name, sheet))).map(sheet => sheet.id()).sorted()
    shown = json.decode<views.AssetView>(client.get("/assets/{id}").body)
    expect shown.kind == kind and shown.ends == ends and shown.files.map(file => "{file}") == files
    expect (shown.stuck_since is not none) == @stuck.has(name)
    expect shown.held_by == @holders_of(name)

    expect built.network.save(id, Asset { kind, ends })
    if shown.stuck_since is some(since) { expect built.network.mark_stuck(id, since) }
    for file in shown.files { built.archive.link(id, file) }
    for holder in shown.held_by { built.holds.add(holder, [id]) }
  }

  built
}

fn Model.check_packs(self, client: TestClient, allowance: Size) {
  records = @checked_state(client)
  expect json.decode<Outage>(client.get("/outage").body) == outage.build(records)
  expect listed(client.get("/breaks"), "breaks") == @breaks.map(open => open.id).join(" ")
  for OpenBreak { id, on, note, reported_at } in @breaks {
    got = json.decode<Manifest>(pack_of(client, id, allowance).body)
    reported = Break { asset: label(on.name), note, reported_at }
    expect got == manifest.build(records, id, reported, allowance, got.built_at)
    expect got.reported.holds.join(" ") == joined(valve => @holds.has((id, valve)))
    for valve in got.valves + got.fallbacks.flat_map(fallback => fallback.valves) {
      expect @breaks.all(open => open.on.name != valve.id)
    }

    for entry in got.files {
      expect @files.any((sheet, _) => sheet.id() == entry.id and sheet.bytes == entry.bytes)
    }
  }
}

// Every file has its kind, and downloads with the bytes that were sent unless it's been damaged
// since its last upload.
fn Model.check_files(self, client: TestClient) {
  for sheet, kind in @files {
    expect client.get("/files/{sheet.id()}").text_at("kind") == kind.name
    got = client.get("/files/{sheet.id()}/contents")
    expect if @damaged.has(sheet) { got.status() == 503 } else { got.body == sheet.contents() }
  }
}

// Each run begins with a network that has files and a break, so that its actions have an effect.
const first_records: List<Action> = [
  :save(:b1, :supply, :a, :a),
  :save(:a1, :valve, :a, :b),
  :save(:a, :main, :b, :c),
  :save(:a10, :valve, :c, :d),
  :save(:b, :main, :d, :e),
  :upload(:small, :valve_card, [:a1]),
  :upload(:medium, :pipe_drawing, [:a]),
  :link(:a10, :medium),
  :upload(:large, :site_photo, [:b]),
  :report(:a),
]

// A second break shares a valve with the first. Runs without it can remove more of the network.
const second_crew: List<Action> = [:report(:b), :shut(:oldest, [:a1, :a10]), :shut(:newest, [:a10])]

// Runs a scene that begins with these actions. It's given the model after them, and the admin.
fn with_model(opening: [Action], scene: fn(edit Model, TestClient)) {
  with_server(() => {
    admin = log_in("admin")
    var model = Model {}
    for action in opening { model.take_action(admin, action) }
    scene(edit model, admin)
  })
}

type Allowance = Int where 0 <= it <= 70

test "the server's packs follow a plain model of its records" (
  actions: Actions,
  allowance: Allowance,
  has_second_crew: Bool,
) with scenarios {
  set_time_limit(120s)
  opening = if has_second_crew { first_records + second_crew } else { first_records }
  with_model(opening, (model, admin) => {
    for action in actions {
      model.take_action(admin, action)
      model.check_packs(admin, allowance)
      model.check_files(admin)
    }
  })
}

// A stored file may be damaged before it's uploaded again. Runs of any actions seldom do both.
data Upload { sheet: Sheet, damage: Damage?, kind: FileKind, names: Names }

type Uploads = List<Upload> where it.size <= 12

test "files that are uploaded again follow the plain model" (uploads: Uploads) with scenarios {
  set_time_limit(120s)
  with_model(first_records, (model, admin) => {
    for Upload { sheet, damage, kind, names } in uploads {
      if damage is some(how) { model.take_action(admin, :damage(sheet, how)) }
      model.take_action(admin, :upload(sheet, kind, names))
      model.check_packs(admin, allowance: 70)
      model.check_files(admin)
    }
  })
}

// A crew shuts some valves and releases others, and the last release may be repeated in between.
// Most releases in runs of any actions name something that isn't a valve.
data Turn { chosen: Choice, shuts: Names, repeats: Bool, releases: Names }

type Turns = List<Turn> where it.size <= 12

test "releases and their repeats follow the plain model" (turns: Turns) with scenarios {
  set_time_limit(120s)
  with_model(first_records + second_crew, (model, admin) => {
    for Turn { chosen, shuts, repeats, releases } in turns {
      model.take_action(admin, :shut(chosen, shuts.filter(name => model.is_valve(name))))
      if repeats { model.take_action(admin, :repeat_last_release) }
      model.take_action(admin, :release(chosen, releases.filter(name => model.is_valve(name))))
    }

    model.check_packs(admin, allowance: 70)
  })
}
