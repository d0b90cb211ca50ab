// Networks and files for tests, and a slow model of the trace that shares no code with the real
// one.
import server/attachments { fake_file }
import ./archive { Archive, FileKind }
import ./holds { Holds }
import ./network { Asset, AssetId, AssetKind, Label, Network }

// Each asset is written as its id, its kind and its ends, as in "V1 valve A B". The kind may also
// be "stuck", for a valve that is.
pub fn network_of(assets: [Str]) -> Network {
  var built = Network()
  for line in assets {
    words = line.words().list()
    id = label(words[0])
    kind = if words[1] == "stuck" {
      AssetKind.valve
    } else {
      AssetKind.from_name(words[1]) else panic("no such kind")
    }

    expect built.save(id, Asset { kind, ends: words[2..].map(word => label(word)) })
    if words[1] == "stuck" { expect built.mark_stuck(id, Moment.epoch()) }
  }

  built
}

// The street in README.md.
pub const street: List<Str> = [
  "TANK supply A", "V1 valve A B", "M1 main B C", "V2 valve C D", "M2 main D E", "V3 valve E F",
]

// A ring that's fed at A, with a spur at C, and a main that's joined to nothing.
pub const ring: List<Str> = [
  "TANK supply A", "V1 valve A B", "M1 main B C", "V2 valve C D", "M2 main D E", "V3 valve E F",
  "M3 main F G", "V4 valve G H", "M4 main H I", "V5 valve I A", "V6 valve C J", "M5 main J K",
  "M9 main P Q",
]

pub fn label(text: Str) -> Label { Label.of(text) else panic("not a label") }

// There are few places, so that generated networks have loops and parallel valves.
pub type Place = a | b | c | d | e | f | g
pub type Part = main | valve | stuck
pub data Piece { part: Part, from: Place, to: Place }

pub fn Piece.is_supply(self) -> Bool { @from == @to }

// The piece at position n is the asset "An".
pub fn network_from(pieces: [Piece]) -> Network {
  var lines = List<Text>()
  for at, piece in pieces {
    lines.push(
      if piece.is_supply() {
        "A{at} supply {piece.from.name}"
      } else {
        "A{at} {piece.part.name} {piece.from.name} {piece.to.name}"
      }
    )
  }

  network_of(lines.map(line => line[..]))
}

// A file's bytes are its name, padded to its size.
pub fn add_file(edit archive: Archive, name: Str, kind: FileKind, bytes: Size, assets: [Str]) {
  named = assets.map(asset => label(asset))
  expect archive.save("{name}", kind, fake_file(name.pad_end(bytes)), named) is not none
}

// The paper at position n is the file "Fn". It's linked to each of `pieces`, which wrap around.
pub data Paper { kind: FileKind, padding: u8, pieces: List<u8> }

pub fn Paper.bytes(self) -> Size { 8 + Int(@padding) }

pub fn Paper.assets(self, piece_count: Size) -> List<Text> {
  @pieces.map(n => "A{Int(n) % piece_count}")
}

pub fn archive_from(papers: [Paper], piece_count: Size) -> Archive {
  var built = Archive()
  for at, paper in papers {
    assets = paper.assets(piece_count)
    add_file(edit built, "F{at}", paper.kind, paper.bytes(), assets.map(asset => asset[..]))
  }

  built
}

// Returns the names of the files that are linked to any of these assets.
pub fn linked_to(assets: Set<Text>, papers: [Paper], piece_count: Size) -> Set<Text> {
  var found = Set<Text>()
  for at, paper in papers {
    if paper.assets(piece_count).any(asset => assets.has(asset)) { found.add("F{at}") }
  }

  found
}

pub data ModelZone { inside: Set<Text>, boundary: Set<Text> }

pub fn ModelZone.assets(self) -> Set<Text> { @inside.union(@boundary) }

// Models the trace. It spreads from the piece at `broken`, with every working valve closed but
// `failed`.
pub fn model_zone(pieces: [Piece], broken: Int, failed: Str = "") -> ModelZone {
  var wet = Set.of([pieces[broken].from, pieces[broken].to])
  for _ in Place.all {
    for at, piece in pieces {
      is_closed = piece.part == :valve and "A{at}" != failed
      if not is_closed and (wet.has(piece.from) or wet.has(piece.to)) {
        wet.extend([piece.from, piece.to])
      }
    }
  }

  var zone = ModelZone { inside: Set(), boundary: Set() }
  for at, piece in pieces {
    if wet.has(piece.from) and wet.has(piece.to) { zone.inside.add("A{at}") }
    if wet.has(piece.from) != wet.has(piece.to) { zone.boundary.add("A{at}") }
  }

  zone
}

// Returns the fewest pieces that water passes through between the first piece and each place.
pub fn distances(pieces: [Piece]) -> Map<Place, Int> {
  var found = Map<Place, Int>()
  for end in [pieces[0].from, pieces[0].to] { found[end] = 0 }
  for steps in 0..Place.all.size {
    for piece in pieces.filter(piece => piece.part != :valve) {
      for (near, far) in [(piece.from, piece.to), (piece.to, piece.from)] {
        if found.get(near) == steps and not found.has(far) { found[far] = steps + 1 }
      }
    }
  }

  found
}

pub fn id_set(ids: [AssetId]) -> Set<Text> { Set.of(ids.map(id => "{id}")) }

pub type Crew = ours | theirs | others

// `crews` are those who hold the piece, if it's a valve.
pub data HeldPiece { piece: Piece, crews: List<Crew> } where crews.size <= 2

// A generated network with holds. It's sure to have a supply, which is its last piece.
pub data Town { first: HeldPiece, rest: List<HeldPiece>, source: Place } where rest.size <= 12

pub fn Town.pieces(self) -> List<Piece> {
  ([@first] + @rest).map(held => held.piece) + [Piece { part: :main, from: @source, to: @source }]
}

// Returns the valves that any of these crews holds.
pub fn Town.held_by(self, is_counted: fn(Crew) -> Bool) -> Set<Text> {
  var valves = Set<Text>()
  for at, held in [@first] + @rest {
    is_valve = held.piece.part != :main and not held.piece.is_supply()
    if is_valve and held.crews.any(crew => is_counted(crew)) { valves.add("A{at}") }
  }

  valves
}

// Each crew's name is the id of its break.
pub fn Town.holds(self) -> Holds {
  var built = Holds()
  for crew in Crew.all {
    built.add(crew.name, @held_by(it => it == crew).map(valve => label(valve)))
  }

  built
}

// Models `Layout.flood`. It spreads from the supplies, with these valves shut unless they're stuck.
pub fn model_flood(pieces: [Piece], shut: Set<Text>) -> Set<Place> {
  var wet = Set.of(pieces.filter(piece => piece.is_supply()).map(piece => piece.from))
  for _ in Place.all {
    for at, piece in pieces {
      is_closed = piece.part == :valve and shut.has("A{at}")
      if not is_closed and (wet.has(piece.from) or wet.has(piece.to)) {
        wet.extend([piece.from, piece.to])
      }
    }
  }

  wet
}

// Returns the mains that have water with the first valves shut, and none with the second.
pub fn model_dry(pieces: [Piece], before: Set<Text>, after: Set<Text>) -> List<Text> {
  dried = model_flood(pieces, before).difference(model_flood(pieces, after))
  List
    .filled_by(pieces.size, at => at)
    .filter(at => pieces[at].part == :main and dried.has(pieces[at].from))
    .map(at => "A{at}")
    .sorted()
}
