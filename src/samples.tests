// Networks, files and holds for tests, both written out and generated.
import server/attachments { fake_file }
import ./archive { Archive, FileKind }
import ./holds { Holds }
import ./manifest { Manifest }
import ./network { Asset, AssetId, AssetKind, Label, Network }
import ./state { Break, State }

// Each asset is written as its id, its kind and its ends, as in "V1 valve A B". The kind may also
// be "stuck", for a valve that is.
pub fn network_of(assets: [Str]) -> Network {
  var built = Network()
  for line in assets {
    words = line.words().list()
    id = label(words[0])
    kind = if words[1] == "stuck" {
      AssetKind.valve
    } else {
      AssetKind.from_name(words[1]) else panic("no such kind")
    }

    expect built.save(id, Asset { kind, ends: words[2..].map(word => label(word)) })
    if words[1] == "stuck" { expect built.mark_stuck(id, Moment.epoch()) }
  }

  built
}

// The street in README.md.
pub const street: List<Str> = [
  "TANK supply A", "V1 valve A B", "M1 main B C", "V2 valve C D", "M2 main D E", "V3 valve E F",
]

// A ring that's fed at A, with a spur at C, and a main that's joined to nothing.
pub const ring: List<Str> = [
  "TANK supply A", "V1 valve A B", "M1 main B C", "V2 valve C D", "M2 main D E", "V3 valve E F",
  "M3 main F G", "V4 valve G H", "M4 main H I", "V5 valve I A", "V6 valve C J", "M5 main J K",
  "M9 main P Q",
]

pub fn label(text: Str) -> Label { Label.of(text) else panic("not a label") }

// There are few places, so that generated networks have loops and parallel valves.
pub type Place = a | b | c | d | e | f | g
pub type Part = main | valve | stuck
pub data Piece { part: Part, from: Place, to: Place }

pub fn Piece.is_supply(self) -> Bool { @from == @to }

// The piece at position n is the asset "An".
pub fn network_from(pieces: [Piece]) -> Network {
  var lines = List<Text>()
  for at, piece in pieces {
    lines.push(
      if piece.is_supply() {
        "A{at} supply {piece.from.name}"
      } else {
        "A{at} {piece.part.name} {piece.from.name} {piece.to.name}"
      }
    )
  }

  network_of(lines.map(line => line[..]))
}

// A file's bytes are its name, padded to its size.
pub fn add_file(edit archive: Archive, name: Str, kind: FileKind, bytes: Size, assets: [Str]) {
  named = assets.map(asset => label(asset))
  expect archive.save("{name}", kind, fake_file(name.pad_end(bytes)), named) is not none
}

// The paper at position n is the file "Fn". It's linked to each of `pieces`, which wrap around.
pub data Paper { kind: FileKind, padding: u8, pieces: List<u8> }

pub fn Paper.bytes(self) -> Size { 8 + Int(@padding) }

pub fn Paper.assets(self, piece_count: Size) -> List<Text> {
  @pieces.map(n => "A{Int(n) % piece_count}")
}

pub fn archive_from(papers: [Paper], piece_count: Size) -> Archive {
  var built = Archive()
  for at, paper in papers {
    assets = paper.assets(piece_count)
    add_file(edit built, "F{at}", paper.kind, paper.bytes(), assets.map(asset => asset[..]))
  }

  built
}

pub fn state_from(pieces: [Piece], papers: [Paper] = []) -> State {
  State { network: network_from(pieces), archive: archive_from(papers, pieces.size) }
}

// The manifest for our crew's break, which is on the first piece.
pub fn manifest_of(state: State, allowance: Size = 0) -> Manifest {
  reported = Break { asset: "A0", note: "", reported_at: Moment.epoch() }
  manifest.build(state, Crew.ours.name, reported, allowance, Moment.epoch())
}

pub fn id_set(ids: [AssetId]) -> Set<Text> { Set.of(ids.map(id => "{id}")) }

pub type Crew = ours | theirs | others

// `crews` are those who hold the piece, if it's a valve.
pub data HeldPiece { piece: Piece, crews: List<Crew> } where crews.size <= 2

// A generated network with holds. It's sure to have a supply, which is its last piece.
pub data Town { first: HeldPiece, rest: List<HeldPiece>, source: Place } where rest.size <= 12

pub fn Town.pieces(self) -> List<Piece> {
  ([@first] + @rest).map(held => held.piece) + [Piece { part: :main, from: @source, to: @source }]
}

// Returns the valves that any of these crews holds.
pub fn Town.held_by(self, is_counted: fn(Crew) -> Bool) -> Set<Text> {
  var valves = Set<Text>()
  for at, held in [@first] + @rest {
    is_valve = held.piece.part != :main and not held.piece.is_supply()
    if is_valve and held.crews.any(crew => is_counted(crew)) { valves.add("A{at}") }
  }

  valves
}

// Each crew's name is the id of its break.
fn Town.holds(self) -> Holds {
  var built = Holds()
  for crew in Crew.all {
    built.add(crew.name, @held_by(it => it == crew).map(valve => label(valve)))
  }

  built
}

pub fn Town.state(self) -> State { State { network: network_from(@pieces()), holds: @holds() } }
