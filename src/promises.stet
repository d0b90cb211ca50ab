// The terms in which `build` makes its claims. They speak only of the records and of what a crew
// reads in the manifest, and never of how the pack was chosen.
part of manifest

spec fn names(assets: [AssetView], id: AssetId) -> Bool {
  any asset in assets { asset.id == id }
}

spec fn reaches(assets: [AssetView], junction: Junction) -> Bool {
  any asset in assets { asset.ends.has(junction) }
}

spec fn are_true(state: State, assets: [AssetView]) -> Bool {
  (every asset in assets { asset.is_true(state) }) and assets.all_distinct(asset => asset.id)
}

// Whether every asset that meets the section is part of it, or is one of the valves to close.
spec fn has_no_way_out(network: Network, section: [AssetView], valves: [AssetView]) -> Bool {
  every id: AssetId {
    if network.assets.row(id) is some(asset) and any end in asset.ends { reaches(section, end) } {
      names(section, id) or names(valves, id)
    }
  }
}

// Whether each of these is a valve that isn't stuck, with just one of its ends in the section.
spec fn all_lead_out(section: [AssetView], valves: [AssetView]) -> Bool {
  every valve in valves {
    valve.kind == :valve
      and valve.stuck_since is none
      and (any end in valve.ends { reaches(section, end) })
      and any end in valve.ends { not reaches(section, end) }
  }
}

// Whether the section is within every region that has the break in it and that working valves can
// shut off. So the trace never goes past a valve that it should have stopped at.
spec fn is_smallest(network: Network, broken: AssetId, section: [AssetView]) -> Bool {
  every region: Zone {
    if can_be_shut_off(network, region) and is_within(network, broken, region) {
      every asset in section { is_within(network, asset.id, region) }
    }
  }
}

spec fn has_no_supply(section: [AssetView]) -> Bool {
  every asset in section { asset.kind != :supply }
}

spec fn cuts_every_route(network: Network, broken: AssetId, valves: [AssetView]) -> Bool {
  every route: List<AssetId> {
    if is_route_to_supply(network, broken, route) {
      any id in route { names(valves, id) }
    }
  }
}

// Whether these assets run from `from` to a supply, each meeting the one before it.
spec fn is_route_to_supply(network: Network, from: AssetId, route: [AssetId]) -> Bool {
  route.size > 0
    and route[0] == from
    and is_chain(network, route)
    and network.assets.row(route[route.size - 1])?.kind == :supply
}

spec fn is_chain(network: Network, route: [AssetId]) -> Bool {
  every at in 1..route.size {
    network.assets.row(route[at - 1]) is some(one)
      and network.assets.row(route[at]) is some(next)
      and any end in one.ends { next.ends.has(end) }
  }
}

spec fn has_file(entries: [Entry], file: FileId) -> Bool {
  any entry in entries { entry.id == file }
}

spec fn is_for_any(state: State, assets: [AssetView], file: FileId) -> Bool {
  any asset in assets { state.archive.is_linked(asset.id, file) }
}

spec fn Manifest.is_essential(self, state: State, file: FileId) -> Bool {
  is_for_any(state, @section, file) or is_for_any(state, @valves, file)
}

spec fn Entry.is_true(self, state: State) -> Bool {
  state.archive.documents.row(@id) is some(document)
    and @name == document.name
    and @kind == document.kind
    and @bytes == document.contents.blob.size
}

spec fn essential_bytes(entries: [Entry]) -> Int {
  entries.sum(entry => if entry.need == :essential { entry.bytes } else { 0 })
}
