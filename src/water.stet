// Where the water gets to while some valves are shut.
import ./network { Asset, AssetId, Junction, Network }

// Whether a supply reaches the junction without passing a shut valve.
pub spec fn has_water(network: Network, shut: [AssetId], junction: Junction) -> Bool {
  any route: List<Junction> {
    is_route_from_supply(network, shut, route) and route.last() == junction
  }
}

spec fn is_route_from_supply(network: Network, shut: [AssetId], route: [Junction]) -> Bool {
  route.size > 0
    and is_supplied(network, route[0])
    and every at in 1..route.size { flows_between(network, shut, route[at - 1], route[at]) }
}

spec fn is_supplied(network: Network, junction: Junction) -> Bool {
  any id: AssetId {
    network.assets.row(id) is some(asset) and asset.kind == :supply and asset.ends.has(junction)
  }
}

// A stuck valve lets water through, even if a crew has tried to shut it.
spec fn flows_between(network: Network, shut: [AssetId], from: Junction, to: Junction) -> Bool {
  any id: AssetId {
    network.assets.row(id) is some(asset)
      and asset.ends.has(from)
      and asset.ends.has(to)
      and (not shut.has(id) or network.stuck_since.row(id) is not none)
  }
}

pub fn wet_junctions(network: Network, shut: [AssetId]) -> Set<Junction> {
  closed = Set.of(shut.filter(valve => not network.stuck_since.has(valve)))
  var wet = Set<Junction>(), waiting = supplied_junctions(network)
  while waiting.pop() is some(junction) {
    if not wet.has(junction) {
      waiting.append(downstream(network, closed, junction))
      wet.add(junction)
    }
  }

  wet
}

fn supplied_junctions(network: Network) -> List<Junction> {
  var junctions = List<Junction>()
  for row in network.assets.all() {
    if row.value().kind == :supply { junctions.extend(row.value().ends) }
  }

  junctions
}

fn downstream(network: Network, closed: Set<AssetId>, from: Junction) -> List<Junction> {
  network.assets_at(from)
    .filter(((id, _)) => not closed.has(id))
    .flat_map(((_, asset)) => asset.ends)
}

// Returns the mains that have water in the first of these and none in the second, in byte order.
pub fn dried_mains(network: Network, before: Set<Junction>, after: Set<Junction>) -> List<AssetId> {
  var mains = List<AssetId>()
  for row in network.assets.all() {
    asset = row.value()
    if asset.kind == :main and is_wet(asset, before) and not is_wet(asset, after) {
      mains.push(row.key())
    }
  }

  mains
}

fn is_wet(asset: Asset, wet: Set<Junction>) -> Bool { asset.ends.all(end => wet.has(end)) }
