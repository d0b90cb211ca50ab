// The lemmas that tie a flood to the routes that water can take.
part of water

proof fn supplies_are_listed(layout: Layout, network: Network) {
  require layout.is_of(network)
  claim every at: Size {
    layout.supplies().has(at)
      == (at < layout.junctions.size and is_supplied(network, layout.junctions.keys()[at]))
  }
}

proof fn route_brings_water(network: Network, shut: [AssetId], route: Route) {
  require is_route_from_supply(network, shut, route.junctions)
  claim has_water(network, shut, route.junctions[route.junctions.size - 1])
}

proof fn supply_has_water(network: Network, shut: [AssetId], junction: Junction) {
  require is_supplied(network, junction)
  claim has_water(network, shut, junction)

  route_brings_water(network, shut, Route { junctions: [junction] })
}

proof fn water_flows_on(network: Network, shut: [AssetId], from: Junction, to: Junction) {
  require has_water(network, shut, from), flows_between(network, shut, from, to)
  claim has_water(network, shut, to)

  prove every route: Route {
    if is_route_from_supply(network, shut, route.junctions) and route.junctions.last() == from {
      has_water(network, shut, to)
    }
  } by {
    route_brings_water(network, shut, Route { junctions: route.junctions + [to] })
  }
}

// Whether the flood has every supply, and every junction that water flows to from one of its own.
spec fn is_finished(network: Network, shut: [AssetId], names: [Junction], wet: [Bool]) -> Bool {
  wet.size == names.size and every to in 0..names.size {
    if is_supplied(network, names[to]) or any from in 0..names.size {
      wet[from] and flows_between(network, shut, names[from], names[to])
    } {
      wet[to]
    }
  }
}

proof fn water_stays_within(
  layout: Layout,
  network: Network,
  shut: [AssetId],
  wet: [Bool],
  at: Int,
) {
  require layout.is_of(network), is_finished(network, shut, layout.junctions.keys(), wet)
  require 0 <= at < wet.size, has_water(network, shut, layout.junctions.keys()[at])
  claim wet[at]

  prove every route: Route {
    if is_route_from_supply(network, shut, route.junctions)
        and route.junctions.last() == layout.junctions.keys()[at] {
      wet[at]
    }
  } by {
    route_stays_within(layout, network, shut, wet, route.junctions)
  }
}

proof fn route_stays_within(
  layout: Layout,
  network: Network,
  shut: [AssetId],
  wet: [Bool],
  route: [Junction],
) {
  require layout.is_of(network), is_finished(network, shut, layout.junctions.keys(), wet)
  require is_route_from_supply(network, shut, route)
  claim any at, junction in layout.junctions.keys() {
    wet[at] and junction == route[route.size - 1]
  }

  if route.size > 1 {
    route_stays_within(layout, network, shut, wet, route[..route.size - 1])
  }
}
