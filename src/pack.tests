import ./models { linked_to, model_zone }
import ./samples { add_file, archive_from, id_set, network_from, network_of, Paper, Piece }

fn names(archive: Archive, files: Files) -> List<Text> {
  files.keys().map(id => "{archive.document(id).name}")
}

// M1 is broken. V1 and V2 shut it off, V3 backs up V2, and V4 is two failures away.
fn four_valves() -> Network {
  network_of([
    "V1 valve S A", "M1 main A B", "V2 valve B C", "M2 main C D", "V3 valve D E", "M3 main E F",
    "V4 valve F G",
  ])
}

fn four_valves_files() -> Archive {
  var archive = Archive()
  add_file(edit archive, "photo", :site_photo, 50, ["M1"])
  add_file(edit archive, "plan", :pipe_drawing, 100, ["M1", "V1", "V2", "M2", "M3"])
  add_file(edit archive, "card2", :valve_card, 10, ["V2"])
  add_file(edit archive, "plan2", :pipe_drawing, 40, ["M2"])
  add_file(edit archive, "card3", :valve_card, 10, ["V3"])
  add_file(edit archive, "card4", :valve_card, 10, ["V4"])
  archive
}

// Lists the essential files that are included, and then the fallback files.
fn packed(allowance: Size) -> Text {
  archive = four_valves_files()
  pack = build(four_valves(), archive, "M1", allowance)
  essential = names(archive, pack.essential_files.included).join(" ")
  fallback = names(archive, pack.fallback_files.included).join(" ")
  "{if pack.is_complete() { "complete" } else { "incomplete" }}: {essential} | {fallback}"
}

test "essential files go in first, and a shared one takes space once" {
  expect packed(1_000) == "complete: card2 plan photo | card3 plan2"
  expect packed(210) == "complete: card2 plan photo | card3 plan2"
  expect packed(209) == "complete: card2 plan photo | card3"
  expect packed(160) == "complete: card2 plan photo | "
  expect packed(159) == "incomplete: card2 plan | card3"
  expect packed(0) == "incomplete:  | "
}

test "a broken valve is traced past on both sides" {
  pack = build(four_valves(), four_valves_files(), "V2", 0)
  expect pack.section.boundary == ["V1", "V3"]
}

test "two valves that lead to the same place share one fallback" {
  ring = network_of(["M1 main A B", "V1 valve A C", "V2 valve B D", "M2 main C D", "V3 valve D E"])
  pack = build(ring, Archive(), "M1", 0)
  expect pack.fallbacks.map(zone => zone.boundary) == [["V1", "V2", "V3"]]
}

// The model fails each boundary valve in turn, and traces again.
test "a pack agrees with the spec's own words" (
  broken: Piece,
  others: List<Piece>,
  papers: List<Paper>,
  allowance: u16,
) {
  pieces = [broken] + others
  archive = archive_from(papers, pieces.size)
  var sizes = Map<Text, Int>()
  for at, paper in papers { sizes["F{at}"] = paper.bytes() }

  section = model_zone(pieces, 0)
  essential = linked_to(section.assets(), papers, pieces.size)
  var wanted = copy essential
  for valve in section.boundary {
    wanted.add_all(linked_to(model_zone(pieces, 0, failed: valve).assets(), papers, pieces.size))
  }

  pack = build(network_from(pieces), archive, "A0", Int(allowance))
  expect id_set(pack.section.boundary) == section.boundary
  expect all_names(archive, pack.essential_files) == essential.keys().sorted()
  expect all_names(archive, pack.fallback_files) == wanted.difference(essential).keys().sorted()

  included =
    names(archive, pack.essential_files.included) + names(archive, pack.fallback_files.included)
  expect included.sum(name => sizes[name]) <= allowance
  expect pack.is_complete() == Set.of(included).has_all(essential)
  expect pack.is_complete() == (essential.keys().sum(name => sizes[name]) <= allowance)
  expect (included.size == wanted.size) == (wanted.keys().sum(name => sizes[name]) <= allowance)
}

fn all_names(archive: Archive, filling: Filling) -> List<Text> {
  (names(archive, filling.included) + names(archive, filling.omitted)).sorted()
}
