// The terms in which `build` makes its claims. They speak only of the records and of what a crew
// reads in the manifest, and never of how the pack was chosen.
part of manifest

spec fn names(assets: [AssetView], id: AssetId) -> Bool {
  any asset in assets { asset.id == id }
}

spec fn reaches(assets: [AssetView], junction: Junction) -> Bool {
  any asset in assets { asset.ends.has(junction) }
}

spec fn are_true(state: State, assets: [AssetView]) -> Bool {
  (every asset in assets { asset.is_true(state) }) and assets.all_distinct(asset => asset.id)
}

// Whether every asset that meets the section is part of it, or is one of the valves to close.
spec fn has_no_way_out(network: Network, section: [AssetView], valves: [AssetView]) -> Bool {
  every id: AssetId {
    if network.assets.row(id) is some(asset) and any end in asset.ends { reaches(section, end) } {
      names(section, id) or names(valves, id)
    }
  }
}

// Whether each of these is a valve that isn't stuck, with just one of its ends in the section.
spec fn all_lead_out(section: [AssetView], valves: [AssetView]) -> Bool {
  every valve in valves {
    valve.kind == :valve
      and valve.stuck_since is none
      and (any end in valve.ends { reaches(section, end) })
      and any end in valve.ends { not reaches(section, end) }
  }
}

// Whether the section is within every region that has the leaks in it and that working valves can
// shut off. So the trace never goes past a valve that it should have stopped at.
spec fn is_smallest(network: Network, leaks: [AssetId], section: [AssetView]) -> Bool {
  every region: Zone {
    if can_be_shut_off(network, region) and every id in leaks { is_within(network, id, region) } {
      every asset in section { is_within(network, asset.id, region) }
    }
  }
}

spec fn none_is_broken(state: State, valves: [AssetView]) -> Bool {
  every id: Text {
    if state.breaks.row(id) is some(reported) { not names(valves, reported.asset) }
  }
}

spec fn has_no_supply(section: [AssetView]) -> Bool {
  every asset in section { asset.kind != :supply }
}

spec fn cuts_every_route(network: Network, broken: AssetId, valves: [AssetView]) -> Bool {
  every route: List<AssetId> {
    if is_route_to_supply(network, broken, route) {
      any id in route { names(valves, id) }
    }
  }
}

// Whether these assets run from `from` to a supply, each meeting the one before it.
spec fn is_route_to_supply(network: Network, from: AssetId, route: [AssetId]) -> Bool {
  route.size > 0
    and route[0] == from
    and is_chain(network, route)
    and network.assets.row(route[route.size - 1])?.kind == :supply
}

spec fn is_chain(network: Network, route: [AssetId]) -> Bool {
  every at in 1..route.size {
    network.assets.row(route[at - 1]) is some(one)
      and network.assets.row(route[at]) is some(next)
      and any end in one.ends { next.ends.has(end) }
  }
}

spec fn has_file(entries: [Entry], file: FileId) -> Bool {
  any entry in entries { entry.id == file }
}

spec fn is_for_any(state: State, assets: [AssetView], file: FileId) -> Bool {
  any asset in assets { state.archive.is_linked(asset.id, file) }
}

spec fn Manifest.is_essential(self, state: State, file: FileId) -> Bool {
  is_for_any(state, @section, file) or is_for_any(state, @valves, file)
}

spec fn Entry.is_true(self, state: State) -> Bool {
  state.archive.documents.row(@id) is some(document)
    and @name == document.name
    and @kind == document.kind
    and @bytes == document.contents.blob.size
}

spec fn essential_bytes(entries: [Entry]) -> Int {
  entries.sum(entry => if entry.need == :essential { entry.bytes } else { 0 })
}

spec fn are_loose_ends(network: Network, assets: [AssetView], listed: [Junction]) -> Bool {
  opaque
  is_in_byte_order(listed) and every junction: Junction {
    listed.has(junction) == (reaches(assets, junction) and network.has_one_asset_at(junction))
  }
}

spec fn has_card(state: State, valve: AssetId) -> Bool {
  any file: FileId {
    state.archive.is_linked(valve, file) and state.archive.documents.row(file)?.kind == :valve_card
  }
}

spec fn are_without_card(state: State, valves: [AssetView], listed: [AssetId]) -> Bool {
  opaque
  listed == valves.filter(valve => not has_card(state, valve.id)).map(valve => valve.id)
}

// `before` and `after` are the valves that are shut then.
spec fn Manifest.warns_truly(self, network: Network, before: [AssetId], after: [AssetId]) -> Bool {
  opaque
  is_in_byte_order(@goes_dry)
    and is_in_byte_order(@fed_valves)
    and (every id: AssetId {
      @goes_dry.has(id) == (loses_water(network, before, after, id) and not names(@section, id))
    })
    and every id: AssetId {
      @fed_valves.has(id) == any valve in @valves {
        valve.id == id and any end in valve.ends {
          not reaches(@section, end) and has_water(network, after, end)
        }
      }
    }
}

// What the water reaches once the crew has turned to this fallback, and the valves that they close.
spec fn Manifest.section_after(self, fallback: Fallback) -> [AssetView] {
  @section + @valves.filter(valve => fallback.if_fails.has(valve.id)) + fallback.section
}

// The fallback's own section, and the valves in its `if_fails`.
spec fn Manifest.added_by(self, fallback: Fallback) -> [AssetView] {
  @valves.filter(valve => fallback.if_fails.has(valve.id)) + fallback.section
}

spec fn Manifest.valves_after(self, fallback: Fallback) -> [AssetView] {
  @valves.filter(valve => not fallback.if_fails.has(valve.id)) + fallback.valves
}

spec fn Fallback.needs(self, state: State, file: FileId) -> Bool {
  is_for_any(state, @section, file) or is_for_any(state, @valves, file)
}

// Whether the fallback is for some of the pack's valves, and its own assets are new to the crew.
spec fn Manifest.is_extended_by(self, state: State, fallback: Fallback) -> Bool {
  fallback.if_fails.size > 0
    and fallback.if_fails.all_distinct(id => id)
    and (every id in fallback.if_fails { names(@valves, id) })
    and are_true(state, fallback.section)
    and are_true(state, fallback.valves)
    and every id: AssetId {
      if names(fallback.section, id) or names(fallback.valves, id) {
        not names(@section, id) and not names(@valves, id)
      }
    }
}

// Whether the fallback keeps the promises that the pack's own valves did, whichever of `if_fails`
// it was that failed.
spec fn Manifest.is_backed_up_by(self, network: Network, fallback: Fallback) -> Bool {
  (section, valves) = (@section_after(fallback), @valves_after(fallback))
  has_no_way_out(network, section, valves)
    and all_lead_out(section, valves)
    and (every failed in fallback.if_fails {
      is_smallest(network, [@reported.asset, failed], section)
    })
    and fallback.is_isolated == has_no_supply(section)
    and if fallback.is_isolated { cuts_every_route(network, @reported.asset, valves) }
}

spec fn has_one_fallback(fallbacks: [Fallback], valve: AssetId) -> Bool {
  (any fallback in fallbacks { fallback.if_fails.has(valve) }) and every at, fallback in fallbacks {
    every earlier in 0..at {
      not (fallback.if_fails.has(valve) and fallbacks[earlier].if_fails.has(valve))
    }
  }
}
