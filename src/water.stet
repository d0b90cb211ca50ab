// Where the water gets to while some valves are shut.
import ./network { AssetId, AssetKind, Junction, Network }

// Whether a supply reaches the junction without passing a shut valve.
pub spec fn has_water(network: Network, shut: [AssetId], junction: Junction) -> Bool {
  any route: List<Junction> {
    is_route_from_supply(network, shut, route) and route.last() == junction
  }
}

spec fn is_route_from_supply(network: Network, shut: [AssetId], route: [Junction]) -> Bool {
  route.size > 0
    and is_supplied(network, route[0])
    and every at in 1..route.size { flows_between(network, shut, route[at - 1], route[at]) }
}

spec fn is_supplied(network: Network, junction: Junction) -> Bool {
  any id: AssetId {
    network.assets.row(id) is some(asset) and asset.kind == :supply and asset.ends.has(junction)
  }
}

// A stuck valve lets water through, even if a crew has tried to shut it.
spec fn flows_between(network: Network, shut: [AssetId], from: Junction, to: Junction) -> Bool {
  any id: AssetId {
    network.assets.row(id) is some(asset)
      and (asset.ends == [from, to] or asset.ends == [to, from])
      and (not shut.has(id) or network.stuck_since.row(id) is not none)
  }
}

// The network with its junctions numbered. A flood has to cover all of it, and is several times
// faster over numbers than by looking up each junction's assets.
pub type Layout { junctions: Set<Junction>, pipes: List<Pipe> }

// An asset of any kind. A junction's number is its position, and a supply has the same one twice.
data Pipe { id: AssetId, kind: AssetKind, from: Size, to: Size }

// Whether each junction has water, by its number.
pub type Flood = List<Bool>

pub fn Layout.of(network: Network) -> Layout {
  var junctions = Set<Junction>(), pipes = List<Pipe>()
  for row in network.assets.all() {
    asset = row.value()
    from = number(edit junctions, asset.ends[0])
    to = number(edit junctions, asset.ends[asset.ends.size - 1])
    pipes.push(Pipe { id: row.key(), kind: asset.kind, from, to })
  }

  Layout { junctions, pipes }
}

fn number(edit junctions: Set<Junction>, junction: Junction) -> Size {
  if junctions.position(junction) is some(at) { return at }
  junctions.add(junction)
  junctions.size - 1
}

pub fn Layout.flood(self, network: Network, shut: [AssetId]) -> Flood {
  neighbors = @open_neighbors(network, shut)
  var wet = List.filled(@junctions.size, false)
  var waiting = @pipes.filter(pipe => pipe.kind == :supply).map(supply => supply.from)
  while waiting.pop() is some(at) {
    if not wet[at] {
      wet[at] = true
      waiting.extend(neighbors[at])
    }
  }

  wet
}

// Returns the junctions that water flows straight to from each one.
fn Layout.open_neighbors(self, network: Network, shut: [AssetId]) -> List<List<Size>> {
  closed = Set.of(shut.filter(valve => not network.stuck_since.has(valve)))
  var neighbors = List.filled(@junctions.size, List<Size>())
  for pipe in @pipes {
    if pipe.kind != :supply and not closed.has(pipe.id) {
      neighbors[pipe.from].push(pipe.to)
      neighbors[pipe.to].push(pipe.from)
    }
  }

  neighbors
}

// For a junction that some asset has an end at.
pub fn Layout.is_wet(self, flood: Flood, junction: Junction) -> Bool {
  flood[@junctions.position(junction) else panic("the junction is in the network")]
}

// Returns the mains that have water in the first of these and none in the second, in byte order.
pub fn Layout.dried_mains(self, before: Flood, after: Flood) -> List<AssetId> {
  @pipes
    .filter(pipe => pipe.kind == :main and pipe.is_wet(before) and not pipe.is_wet(after))
    .map(pipe => pipe.id)
}

fn Pipe.is_wet(self, flood: Flood) -> Bool { flood[@from] and flood[@to] }
