// Tracing outward through the network, to the valves that would shut off a part of it.
import ./network { Asset, AssetId, Junction, Network }

// A part of the network that no working valve divides. `inside` has the assets whose ends are all
// among `junctions`, which includes the stuck valves that the trace went past. `boundary` has the
// valves that lead out. All three are in order of the number of steps from where the trace began.
pub data Zone { junctions: Set<Junction>, inside: List<AssetId>, boundary: List<AssetId> }

pub fn Zone.assets(self) -> List<AssetId> { @boundary + @inside }

pub spec fn is_working_valve(network: Network, id: AssetId) -> Bool {
  network.assets.row(id)?.kind == :valve and network.stuck_since.row(id) is none
}

// Whether every asset that reaches into the zone is either wholly in it, or is one of the valves
// to close.
pub spec fn is_sealed(network: Network, zone: Zone) -> Bool {
  every id: AssetId {
    if network.assets.row(id) is some(asset) and asset.ends.any(end => zone.junctions.has(end)) {
      if asset.ends.all(end => zone.junctions.has(end)) {
        zone.inside.has(id)
      } else {
        zone.boundary.has(id)
      }
    }
  }
}

pub spec fn can_be_shut_off(network: Network, zone: Zone) -> Bool {
  is_sealed(network, zone) and every id in zone.boundary { is_working_valve(network, id) }
}

pub spec fn is_within(network: Network, id: AssetId, zone: Zone) -> Bool {
  network.assets.row(id) is some(asset) and asset.ends.all(end => zone.junctions.has(end))
}

// Whether the assets inside are wholly in the zone, each valve to close leads out of it, and none
// is listed twice. So no asset is in both lists either.
pub spec fn lists_only_its_own(network: Network, zone: Zone) -> Bool {
  (every id in zone.inside { is_within(network, id, zone) })
    and (every id in zone.boundary {
      network.assets.row(id) is some(valve)
        and valve.ends.any(end => zone.junctions.has(end))
        and valve.ends.any(end => not zone.junctions.has(end))
    })
    and zone.inside.all_distinct(id => id)
    and zone.boundary.all_distinct(id => id)
}

// Whether each junction is a start, or has an open way to it from an earlier one.
pub spec fn is_connected(network: Network, starts: [Junction], junctions: [Junction]) -> Bool {
  every at, junction in junctions {
    starts.has(junction)
      or any earlier in 0..at { is_open_between(network, junctions[earlier], junction) }
  }
}

// Returns the zone that water at these junctions can reach once every working valve is closed.
pub fn zone_around(network: Network, starts: [Junction]) -> Zone {
  claim every start in starts { result.junctions.has(start) }
  claim is_connected(network, starts, result.junctions.keys())
  claim is_sealed(network, result)
  claim every id in result.boundary { is_working_valve(network, id) }
  claim lists_only_its_own(network, result)

  junctions = reach(network, starts)
  var inside = List<AssetId>(), boundary = List<AssetId>()
  for id, asset in assets_touching(network, junctions.keys()) {
    // The trace would have followed anything else that leads out.
    invariant every valve in boundary { is_working_valve(network, valve) }

    if asset.ends.all(end => junctions.has(end)) {
      inside.push(id)
    } else {
      proof only_valves_lead_out(network, junctions, id)  // This keeps the proof quick.
      boundary.push(id)
    }
  }

  Zone { junctions, inside, boundary }
}

// Whether every end of a boundary valve is in the section, or in another zone that can be shut off.
pub spec fn covers_each_failure(network: Network, section: Zone, beyond: [Zone]) -> Bool {
  (every zone in beyond { can_be_shut_off(network, zone) }) and every id in section.boundary {
    if network.assets.row(id) is some(valve) {
      every end in valve.ends {
        section.junctions.has(end) or any zone in beyond { zone.junctions.has(end) }
      }
    }
  }
}

// Whether the zone is just what water would reach from the far end of one of the section's valves.
pub spec fn lies_beyond(network: Network, section: Zone, zone: Zone) -> Bool {
  any id in section.boundary {
    network.assets.row(id) is some(valve) and any end in valve.ends {
      zone.junctions.has(end) and is_connected(network, [end], zone.junctions.keys())
    }
  }
}

pub spec fn are_apart(one: Zone, other: Zone) -> Bool {
  every junction in one.junctions { not other.junctions.has(junction) }
}

// Whether each of these zones is behind one of the section's valves, and no junction is in two.
pub spec fn adds_nothing_needless(network: Network, section: Zone, beyond: [Zone]) -> Bool {
  (every zone in beyond {
    lies_beyond(network, section, zone)
      and are_apart(zone, section)
      and lists_only_its_own(network, zone)
  })
    and every at in 0..beyond.size {
      every earlier in 0..at { are_apart(beyond[at], beyond[earlier]) }
    }
}

// Returns the zones on the far sides of the section's boundary valves. A zone is listed once,
// however many of those valves lead to it.
pub fn zones_beyond(network: Network, section: Zone) -> List<Zone> {
  proved require can_be_shut_off(network, section)
  claim covers_each_failure(network, section, result)
  claim adds_nothing_needless(network, section, result)

  var zones = List<Zone>(), covered = copy section.junctions
  ends = ends_of(network, section.boundary)
  for at, end in ends {
    invariant every earlier in ends[..at] { covered.has(earlier) }
    invariant every junction in covered {
      section.junctions.has(junction) or any zone in zones { zone.junctions.has(junction) }
    }

    invariant every junction in section.junctions { covered.has(junction) }
    invariant every zone in zones {
      can_be_shut_off(network, zone) and every junction in zone.junctions { covered.has(junction) }
    }

    if covered.has(end) { continue }
    zone = zone_around(network, [end])
    prove are_apart(zone, section) by { stays_out(network, section, [end], zone.junctions.keys()) }
    prove every other in zones { are_apart(zone, other) } by {
      stays_out(network, other, [end], zone.junctions.keys())
    }

    covered.add_all(zone.junctions)
    zones.push(zone)
  }

  zones
}

proof fn only_valves_lead_out(network: Network, junctions: Set<Junction>, id: AssetId) {
  require every from in junctions {
    every to: Junction {
      if is_open_between(network, from, to) { junctions.has(to) }
    }
  }

  require network.assets.row(id) is some(asset)
    and asset.ends.any(end => junctions.has(end))
    and asset.ends.any(end => not junctions.has(end))
  claim is_working_valve(network, id)
}

// Water that starts outside a zone that's been shut off never gets into it.
pub proof fn stays_out(network: Network, zone: Zone, starts: [Junction], wet: [Junction]) {
  require can_be_shut_off(network, zone), is_connected(network, starts, wet)
  require every start in starts { not zone.junctions.has(start) }
  claim every junction in wet { not zone.junctions.has(junction) }

  if wet.size > 0 { stays_out(network, zone, starts, wet[..wet.size - 1]) }
}

// Nor does water that starts inside one ever get out.
pub proof fn stays_in(network: Network, zone: Zone, starts: [Junction], wet: [Junction]) {
  require can_be_shut_off(network, zone), is_connected(network, starts, wet)
  require every start in starts { zone.junctions.has(start) }
  claim every junction in wet { zone.junctions.has(junction) }

  if wet.size > 0 { stays_in(network, zone, starts, wet[..wet.size - 1]) }
}

fn ends_of(network: Network, assets: [AssetId]) -> List<Junction> {
  claim every end in result {
    any id in assets {
      network.assets.row(id) is some(asset) and asset.ends.has(end)
    }
  }

  claim every id in assets {
    if network.assets.row(id) is some(asset) {
      every end in asset.ends { result.has(end) }
    }
  }

  var ends = List<Junction>()
  for id in assets { ends.append(network.asset(id).ends) }

  ends
}

// Whether an asset that can't be closed has an end at each of these junctions.
spec fn is_open_between(network: Network, from: Junction, to: Junction) -> Bool {
  any id: AssetId {
    network.assets.row(id) is some(asset)
      and not is_working_valve(network, id)
      and asset.ends.has(from)
      and asset.ends.has(to)
  }
}

// This isn't `graph.reachable`, whose claims say nothing when the successors come from a table.
fn reach(network: Network, starts: [Junction]) -> Set<Junction> {
  claim every start in starts { result.has(start) }
  claim is_connected(network, starts, result.keys())
  claim every from in result {
    every to: Junction {
      if is_open_between(network, from, to) { result.has(to) }
    }
  }

  var reached = Set<Junction>(), queue = copy starts, next = 0
  while next < queue.size {
    invariant every at in 0..next { reached.has(queue[at]) }
    invariant is_connected(network, starts, reached.keys())
    invariant every to in queue {
      starts.has(to) or any from in reached.keys() { is_open_between(network, from, to) }
    }

    invariant every from in reached {
      every to: Junction {
        if is_open_between(network, from, to) { queue.has(to) }
      }
    }

    junction = queue[next]
    next += 1
    if not reached.has(junction) {
      reached.add(junction)
      queue.append(open_neighbors(network, junction))
    }
  }

  reached
}

fn open_neighbors(network: Network, from: Junction) -> List<Junction> {
  claim every to: Junction { result.has(to) == is_open_between(network, from, to) }

  network.assets_at(from)
    .filter(((id, asset)) => not can_close(network, id, asset))
    .flat_map(((_, asset)) => asset.ends)
}

fn assets_touching(network: Network, junctions: [Junction]) -> Map<AssetId, Asset> {
  claim every id, asset in result {
    network.assets.row(id) == some(asset) and asset.ends.any(end => junctions.has(end))
  }

  claim every id: AssetId {
    if network.assets.row(id) is some(asset) and asset.ends.any(end => junctions.has(end)) {
      result.has(id)
    }
  }

  var found = Map<AssetId, Asset>()
  for junction in junctions {
    for (id, asset) in network.assets_at(junction) { found[id] = asset }
  }

  found
}

fn can_close(network: Network, id: AssetId, asset: Asset) -> Bool {
  asset.kind == :valve and not network.stuck_since.has(id)
}
