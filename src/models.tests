// Slow, plain models of the trace, the water and a pack's files, for the generated samples. They
// share no code with what they check, so that one slip can't change both.
import ./archive { FileKind }
import ./manifest { Entry }
import ./network { AssetId }
import ./samples { Paper, Piece, Place }
import ./views { AssetView }

pub data ModelZone { inside: Set<Text>, boundary: Set<Text> }

pub fn ModelZone.assets(self) -> Set<Text> { @inside.union(@boundary) }

// Models the trace. It spreads from the piece at `broken`, with every working valve closed but
// `failed`.
pub fn model_zone(pieces: [Piece], broken: Int, failed: Str = "") -> ModelZone {
  var wet = Set.of([pieces[broken].from, pieces[broken].to])
  for _ in Place.all {
    for at, piece in pieces {
      is_closed = piece.part == :valve and "A{at}" != failed
      if not is_closed and (wet.has(piece.from) or wet.has(piece.to)) {
        wet.extend([piece.from, piece.to])
      }
    }
  }

  var zone = ModelZone { inside: Set(), boundary: Set() }
  for at, piece in pieces {
    if wet.has(piece.from) and wet.has(piece.to) { zone.inside.add("A{at}") }
    if wet.has(piece.from) != wet.has(piece.to) { zone.boundary.add("A{at}") }
  }

  zone
}

pub fn model_has_supply(pieces: [Piece], zone: ModelZone) -> Bool {
  List
    .filled_by(pieces.size, at => at)
    .any(at => pieces[at].is_supply() and zone.inside.has("A{at}"))
}

// Places are in the order of their names.
pub fn model_loose_ends(pieces: [Piece], assets: Set<Text>) -> List<Str> {
  Place.all
    .filter(place => {
      meeting = List
        .filled_by(pieces.size, at => at)
        .filter(at => pieces[at].from == place or pieces[at].to == place)
      meeting is [only] and assets.has("A{only}")
    })
    .map(place => place.name)
}

// Models `Layout.flood`. It spreads from the supplies, with these valves shut unless they're stuck.
pub fn model_flood(pieces: [Piece], shut: Set<Text>) -> Set<Place> {
  var wet = Set.of(pieces.filter(piece => piece.is_supply()).map(piece => piece.from))
  for _ in Place.all {
    for at, piece in pieces {
      is_closed = piece.part == :valve and shut.has("A{at}")
      if not is_closed and (wet.has(piece.from) or wet.has(piece.to)) {
        wet.extend([piece.from, piece.to])
      }
    }
  }

  wet
}

// Returns the mains that have water with the first valves shut, and none with the second.
pub fn model_dry(pieces: [Piece], before: Set<Text>, after: Set<Text>) -> List<Text> {
  dried = model_flood(pieces, before).difference(model_flood(pieces, after))
  List
    .filled_by(pieces.size, at => at)
    .filter(at => pieces[at].part == :main and dried.has(pieces[at].from))
    .map(at => "A{at}")
    .sorted()
}

// Returns the names of the files that are linked to any of these assets.
pub fn linked_to(assets: Set<Text>, papers: [Paper], piece_count: Size) -> Set<Text> {
  var found = Set<Text>()
  for at, paper in papers {
    if paper.assets(piece_count).any(asset => assets.has(asset)) { found.add("F{at}") }
  }

  found
}

pub fn model_without_card(
  valves: [AssetView],
  papers: [Paper],
  piece_count: Size,
) -> List<AssetId> {
  cards = papers.filter(paper => paper.kind == :valve_card)
  carded = cards.flat_map(card => card.assets(piece_count))
  valves.map(valve => valve.id).filter(id => not carded.has(id))
}

// Ranks the files in NOTES.md's order, with the lowest first. It leaves some ties open.
pub fn model_ranks(pieces: [Piece], papers: [Paper]) -> Map<Text, (Bool, Int, Int)> {
  (section, steps) = (model_zone(pieces, 0), distances(pieces))
  var places = Map<Text, Int>()
  for at, piece in pieces {
    if at == 0 {
      places["A0"] = 0
    } else if section.boundary.has("A{at}") {
      places["A{at}"] = 1
    } else if section.inside.has("A{at}") {
      places["A{at}"] = 2 + min(steps[piece.from], steps[piece.to])
    }
  }

  var ranks = Map<Text, (Bool, Int, Int)>()
  for at, paper in papers {
    kind = [FileKind.valve_card, :pipe_drawing, :site_photo].find(paper.kind) else panic("a kind")
    best_place = paper.assets(pieces.size).filter_map(asset => places.get(asset)).min()
    ranks["F{at}"] = (best_place is none, kind, best_place else 0)
  }

  ranks
}

// Returns the fewest pieces that water passes through between the first piece and each place.
fn distances(pieces: [Piece]) -> Map<Place, Int> {
  var found = Map<Place, Int>()
  for end in [pieces[0].from, pieces[0].to] { found[end] = 0 }
  for steps in 0..Place.all.size {
    for piece in pieces.filter(piece => piece.part != :valve) {
      for (near, far) in [(piece.from, piece.to), (piece.to, piece.from)] {
        if found.get(near) == steps and not found.has(far) { found[far] = steps + 1 }
      }
    }
  }

  found
}

// Goes down the whole pack's list, and takes each file that still fits.
pub fn take_in_turn(wanted: [Entry], allowance: Size) -> (List<Entry>, List<Entry>) {
  var taken = List<Entry>(), left_out = List<Entry>()
  for entry in wanted {
    fits = taken.sum(other => other.bytes) + entry.bytes <= allowance
    if fits { taken.push(entry) } else { left_out.push(entry) }
  }

  (taken, left_out)
}
