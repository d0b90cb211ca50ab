// These tests compare manifests with the slow models, on generated networks and files.
// pack_scenes.tests asks the running server for them.
import ./models {
  linked_to, model_has_supply, model_loose_ends, model_ranks, model_without_card, model_zone,
  take_in_turn,
}
import ./samples { id_set, manifest_of, Paper, Piece, state_from }

fn ids(assets: [AssetView]) -> Set<Text> { id_set(assets.map(asset => asset.id)) }

test "each valve's fallback says what tracing past that valve would find" (
  broken: Piece,
  others: List<Piece>,
) {
  pieces = [broken] + others
  got = manifest_of(state_from(pieces))
  expect got.is_isolated == not model_has_supply(pieces, model_zone(pieces, 0))

  for valve in got.valves {
    [fallback] =
      got.fallbacks.filter(it => it.if_fails.has(valve.id)) else panic("not one fallback")
    expected = model_zone(pieces, 0, failed: valve.id)
    passed = id_set(fallback.if_fails)
    expect ids(got.valves).difference(passed).union(ids(fallback.valves)) == expected.boundary
    expect ids(got.section).union(passed).union(ids(fallback.section)) == expected.inside
    expect fallback.is_isolated == not model_has_supply(pieces, expected)
  }
}

// Many more pieces than places would nearly always make one section, with no valves to close.
type FewPieces = List<Piece> where it.size <= 10
type FewPapers = List<Paper> where it.size <= 12

// Generated papers tend to be shared, which hides the part that any one asset plays.
fn a_paper_each(pieces: [Piece]) -> List<Paper> {
  List.filled_by(pieces.size, at => Paper { kind: :pipe_drawing, padding: 0, pieces: [u8(at)] })
}

fn file_names(entries: [Entry]) -> List<Text> { entries.map(entry => "{entry.name}") }

fn expect_in_order(pieces: [Piece], papers: [Paper]) {
  ranks = model_ranks(pieces, papers)
  everything = manifest_of(state_from(pieces, papers), papers.sum(paper => paper.bytes()))
  expect everything.omitted.is_empty()
  expect file_names(everything.files).map(name => ranks[name]).is_sorted()
}

test "files go by need, by kind, and then from the break outward" (
  broken: Piece,
  others: FewPieces,
  papers: FewPapers,
) {
  pieces = [broken] + others
  expect_in_order(pieces, papers)
  expect_in_order(pieces, a_paper_each(pieces))
}

fn expect_last_files_lost(pieces: [Piece], papers: [Paper]) {
  section = model_zone(pieces, 0)
  essential = linked_to(section.assets(), papers, pieces.size)
  state = state_from(pieces, papers)
  wanted = manifest_of(state, papers.sum(paper => paper.bytes())).files
  expect Set.of(file_names(wanted.filter(entry => entry.need == :essential))) == essential

  // Each allowance just fits one more file, or just fails to.
  for count in 1..=wanted.size {
    for spare in [-1, 0] {
      allowance = wanted[..count].sum(entry => entry.bytes) + spare
      got = manifest_of(state, allowance)
      expect (got.files, got.omitted) == take_in_turn(wanted, allowance)
      expect got.used_bytes == got.files.sum(entry => entry.bytes)

      included = Set.of(file_names(got.files))
      expect got.is_complete == included.has_all(essential)
      for fallback in got.fallbacks {
        own = model_zone(pieces, 0, failed: fallback.if_fails[0])
          .assets()
          .difference(section.assets())
        expect fallback.is_complete == included.has_all(linked_to(own, papers, pieces.size))
      }
    }
  }
}

test "a small tablet loses the last files, and its manifest says what that costs" (
  broken: Piece,
  others: FewPieces,
  papers: FewPapers,
) {
  pieces = [broken] + others
  expect_last_files_lost(pieces, papers)
  expect_last_files_lost(pieces, a_paper_each(pieces))
}

test "the valves without a card are those that no card is linked to" (
  broken: Piece,
  others: FewPieces,
  papers: FewPapers,
  allowance: u8,
) {
  pieces = [broken] + others
  got = manifest_of(state_from(pieces, papers), allowance)
  expect got.valves_without_card == model_without_card(got.valves, papers, pieces.size)
  for fallback in got.fallbacks {
    expect fallback.valves_without_card == model_without_card(fallback.valves, papers, pieces.size)
  }
}

test "the loose ends are the places that just one piece reaches" (
  broken: Piece,
  others: FewPieces,
) {
  pieces = [broken] + others
  got = manifest_of(state_from(pieces))
  expect got.loose_ends.map(end => end[..])
    == model_loose_ends(pieces, model_zone(pieces, 0).inside)
  for fallback in got.fallbacks {
    own = ids(fallback.section).union(id_set(fallback.if_fails))
    expect fallback.loose_ends.map(end => end[..]) == model_loose_ends(pieces, own)
  }
}
