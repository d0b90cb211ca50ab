// Where the water gets to while some valves are shut.
part proofs/water

import ./network { AssetId, AssetKind, Junction, Network }

// Whether a supply reaches the junction without passing a shut valve.
pub spec fn has_water(network: Network, shut: [AssetId], junction: Junction) -> Bool {
  opaque
  any route: Route {
    is_route_from_supply(network, shut, route.junctions) and route.junctions.last() == junction
  }
}

// Unlike a plain list, this may be of any length.
spec data Route { junctions: List<Junction> }

spec fn is_route_from_supply(network: Network, shut: [AssetId], route: [Junction]) -> Bool {
  route.size > 0
    and is_supplied(network, route[0])
    and every at in 1..route.size { flows_between(network, shut, route[at - 1], route[at]) }
}

spec fn is_supplied(network: Network, junction: Junction) -> Bool {
  any id: AssetId {
    network.assets.row(id) is some(asset) and asset.kind == :supply and asset.ends.has(junction)
  }
}

// A stuck valve lets water through, even if a crew has tried to shut it.
spec fn flows_between(network: Network, shut: [AssetId], from: Junction, to: Junction) -> Bool {
  any id: AssetId {
    network.assets.row(id) is some(asset)
      and (asset.ends == [from, to] or asset.ends == [to, from])
      and (not shut.has(id) or network.stuck_since.row(id) is not none)
  }
}

// Whether this is a main that has water with the first valves shut, and none with the second.
pub spec fn loses_water(
  network: Network,
  before: [AssetId],
  after: [AssetId],
  id: AssetId,
) -> Bool {
  network.assets.row(id) is some(asset)
    and asset.kind == :main
    and (every end in asset.ends { has_water(network, before, end) })
    and not every end in asset.ends { has_water(network, after, end) }
}

// The network with its junctions numbered. A flood has to cover all of it, and is several times
// faster over numbers than by looking up each junction's assets.
pub type Layout { junctions: Set<Junction>, pipes: List<Pipe> }

// An asset of any kind. A junction's number is its position, and a supply has the same one twice.
data Pipe { id: AssetId, kind: AssetKind, from: Size, to: Size }

// Whether each junction has water, by its number.
pub type Flood = List<Bool>

pub spec fn Layout.is_of(self, network: Network) -> Bool {
  opaque
  (every pipe in @pipes { pipe.is_true(network, @junctions.keys()) })
    and (every id: AssetId {
      if network.assets.row(id) is not none {
        any pipe in @pipes { pipe.id == id }
      }
    })
}

spec fn Pipe.is_true(self, network: Network, junctions: [Junction]) -> Bool {
  network.assets.row(@id) is some(asset)
    and @kind == asset.kind
    and @from < junctions.size
    and @to < junctions.size
    and junctions[@from] == asset.ends[0]
    and junctions[@to] == asset.ends[asset.ends.size - 1]
}

pub spec fn Layout.shows(self, flood: Flood, network: Network, shut: [AssetId]) -> Bool {
  opaque
  flood.size == @junctions.size
    and every at, junction in @junctions.keys() { flood[at] == has_water(network, shut, junction) }
}

pub fn Layout.of(network: Network) -> Layout {
  claim result.is_of(network)

  var junctions = Set<Junction>(), pipes = List<Pipe>()
  for row in network.assets.all() {
    asset = row.value()
    from = number(edit junctions, asset.ends[0])
    to = number(edit junctions, asset.ends[asset.ends.size - 1])
    pipes.push(Pipe { id: row.key(), kind: asset.kind, from, to })
  }

  Layout { junctions, pipes }
}

fn number(edit junctions: Set<Junction>, junction: Junction) -> Size {
  claim result < junctions.size and junctions.keys()[result] == junction
  claim junctions.size >= (old junctions).size
  claim every at, earlier in (old junctions).keys() { junctions.keys()[at] == earlier }

  if junctions.position(junction) is some(at) { return at }
  junctions.add(junction)
  junctions.size - 1
}

pub fn Layout.flood(self, network: Network, shut: [AssetId]) -> Flood {
  proved require @is_of(network)
  claim @shows(result, network, shut)

  neighbors = @open_neighbors(network, shut)
  spec names = @junctions.keys()
  var wet = List.filled(@junctions.size, false)
  var waiting = @supplies()
  proof supplies_are_listed(self, network)
  prove every at in waiting { has_water(network, shut, names[at]) } by {
    supply_has_water(network, shut, names[at])
  }

  while waiting.pop() is some(at) {
    invariant wet.size == names.size

    // The flood gets only where water does.
    invariant every next in waiting { next < names.size and has_water(network, shut, names[next]) }
    invariant every done in 0..names.size {
      if wet[done] { has_water(network, shut, names[done]) }
    }

    // And it misses no supply, and no way on from where it has been.
    invariant every start in 0..names.size {
      if is_supplied(network, names[start]) { wet[start] or waiting.has(start) }
    }

    invariant every done in 0..names.size {
      if wet[done] {
        every next in neighbors[done] { wet[next] or waiting.has(next) }
      }
    }

    if not wet[at] {
      prove every next in neighbors[at] { has_water(network, shut, names[next]) } by {
        water_flows_on(network, shut, names[at], names[next])
      }

      wet[at] = true
      waiting.extend(neighbors[at])
    }
  }

  prove every at in 0..names.size {
    if has_water(network, shut, names[at]) { wet[at] }
  } by {
    water_stays_within(self, network, shut, wet, at)
  }

  wet
}

fn Layout.supplies(self) -> List<Size> {
  @pipes.filter(pipe => pipe.kind == :supply).map(supply => supply.from)
}

// Returns the junctions that water flows straight to from each one.
fn Layout.open_neighbors(self, network: Network, shut: [AssetId]) -> List<List<Size>> {
  proved require @is_of(network)
  spec names = @junctions.keys()
  claim result.size == names.size
  claim every from in 0..names.size {
    every to: Size {
      result[from].has(to)
        == (to < names.size and flows_between(network, shut, names[from], names[to]))
    }
  }

  closed = Set.of(shut.filter(valve => not network.stuck_since.has(valve)))
  var neighbors = List.filled(@junctions.size, List<Size>())
  for at, pipe in @pipes {
    invariant neighbors.size == @junctions.size
    invariant every from in 0..neighbors.size {
      every to: Size {
        neighbors[from].has(to) == any done in @pipes[..at] {
          done.kind != :supply and not closed.has(done.id) and done.joins(from, to)
        }
      }
    }

    if pipe.kind != :supply and not closed.has(pipe.id) {
      neighbors[pipe.from].push(pipe.to)
      neighbors[pipe.to].push(pipe.from)
    }
  }

  neighbors
}

// For a junction that some asset has an end at.
pub fn Layout.is_wet(self, flood: Flood, junction: Junction) -> Bool {
  claim every network: Network {
    every shut: List<AssetId> {
      if @shows(flood, network, shut) { result == has_water(network, shut, junction) }
    }
  }

  flood[@junctions.position(junction) else panic("the junction is in the network")]
}

// Returns the mains that have water in the first of these and none in the second.
pub fn Layout.dried_mains(self, before: Flood, after: Flood) -> List<AssetId> {
  claim every network: Network {
    every shut_before: List<AssetId> {
      every shut_after: List<AssetId> {
        if @is_of(network)
            and @shows(before, network, shut_before)
            and @shows(after, network, shut_after) {
          every id: AssetId {
            result.has(id) == loses_water(network, shut_before, shut_after, id)
          }
        }
      }
    }
  }

  @pipes
    .filter(pipe => pipe.kind == :main and pipe.is_wet(before) and not pipe.is_wet(after))
    .map(pipe => pipe.id)
}

fn Pipe.is_wet(self, flood: Flood) -> Bool { flood[@from] and flood[@to] }

spec fn Pipe.joins(self, one: Int, other: Int) -> Bool {
  (@from == one and @to == other) or (@from == other and @to == one)
}
