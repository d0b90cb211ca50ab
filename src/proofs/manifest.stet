// The lemmas that carry a pack's claims over to its manifest.
part of manifest

proof fn views_match(state: State, assets: [AssetView], ids: [AssetId]) {
  require are_views_of(state, assets, ids)
  claim every id: AssetId { names(assets, id) == ids.has(id) }
  claim if ids.all_distinct(id => id) { are_true(state, assets) }
}

// What `pack.build` claims of its section.
spec fn is_traced(network: Network, broken: AssetId, zone: Zone) -> Bool {
  network.assets.row(broken) is some(asset)
    and is_connected(network, asset.ends, zone.junctions.keys())
    and is_within(network, broken, zone)
    and can_be_shut_off(network, zone)
    and lists_only_its_own(network, zone)
}

// A manifest has no list of junctions, but the ends of its section's assets come to the same.
proof fn section_is_shown(
  state: State,
  broken: AssetId,
  zone: Zone,
  section: [AssetView],
  valves: [AssetView],
) {
  require is_traced(state.network, broken, zone)
  require are_views_of(state, section, zone.inside), are_views_of(state, valves, zone.boundary)
  claim every junction: Junction { reaches(section, junction) == zone.junctions.has(junction) }
  claim are_true(state, section) and are_true(state, valves)
  claim every valve in valves { not names(section, valve.id) }
  claim names(section, broken)
  claim has_no_way_out(state.network, section, valves)
  claim all_lead_out(section, valves)
  claim is_smallest(state.network, [broken], section)

  views_match(state, section, zone.inside)
  views_match(state, valves, zone.boundary)
  prove every junction: Junction { reaches(section, junction) == zone.junctions.has(junction) }
  prove every region: Zone {
    if can_be_shut_off(state.network, region) and is_within(state.network, broken, region) {
      every asset in section { is_within(state.network, asset.id, region) }
    }
  } by {
    region_contains_zone(state.network, broken, zone, region)
  }
}

proof fn effects_are_shown(
  state: State,
  zone: Zone,
  manifest: Manifest,
  before: [AssetId],
  held: [AssetId],
) {
  require are_views_of(state, manifest.section, zone.inside),
    are_views_of(state, manifest.valves, zone.boundary)
  require every junction: Junction {
    reaches(manifest.section, junction) == zone.junctions.has(junction)
  }

  require Effects { goes_dry: manifest.goes_dry, fed_valves: manifest.fed_valves }.are_for(
    state.network,
    before,
    held + zone.boundary,
    zone,
  )
  claim manifest.warns_truly(state.network, before, held + manifest.valves.map(valve => valve.id))

  prove identical(manifest.valves.map(valve => valve.id), zone.boundary)

  views_match(state, manifest.section, zone.inside)
  views_match(state, manifest.valves, zone.boundary)
}

proof fn region_contains_zone(network: Network, broken: AssetId, zone: Zone, region: Zone) {
  require is_traced(network, broken, zone)
  require can_be_shut_off(network, region), is_within(network, broken, region)
  claim every junction in zone.junctions { region.junctions.has(junction) }
  claim every id in zone.inside { is_within(network, id, region) }

  if network.assets.row(broken) is some(asset) {
    stays_in(network, region, asset.ends, zone.junctions.keys())
  }
}

proof fn routes_are_cut(state: State, broken: AssetId, section: [AssetView], valves: [AssetView]) {
  require has_no_way_out(state.network, section, valves),
    every asset in section { asset.is_true(state) }
  require names(section, broken)
  claim if has_no_supply(section) { cuts_every_route(state.network, broken, valves) }

  prove every route: List<AssetId> {
    if has_no_supply(section) and is_route_to_supply(state.network, broken, route) {
      any id in route { names(valves, id) }
    }
  } by {
    chain_is_cut(state, section, valves, route)
  }
}

proof fn chain_is_cut(state: State, section: [AssetView], valves: [AssetView], route: [AssetId]) {
  require has_no_way_out(state.network, section, valves),
    every asset in section { asset.is_true(state) }
  require is_chain(state.network, route), route.size > 0, names(section, route[0])
  claim names(section, route[route.size - 1]) or any id in route { names(valves, id) }

  if route.size > 1 {
    chain_is_cut(state, section, valves, route[..route.size - 1])
  }
}

proof fn files_match(state: State, zone: Zone, section: [AssetView], valves: [AssetView]) {
  require are_views_of(state, section, zone.inside), are_views_of(state, valves, zone.boundary)
  claim every file: FileId {
    pack.is_for(state.archive, zone, file)
      == (is_for_any(state, section, file) or is_for_any(state, valves, file))
  }
}

proof fn entries_match(state: State, listed: [Entry], files: Files, need: Need) {
  require are_entries_for(state, listed, files, need), pack.has_true_sizes(state.archive, files)
  claim every file: FileId { has_file(listed, file) == files.has(file) }
  claim every entry in listed {
    entry.is_true(state) and entry.need == need and files.get(entry.id) == some(entry.bytes)
  }

  claim listed.all_distinct(entry => entry.id)
  claim listed.sum(entry => entry.bytes) == total(files)
  claim essential_bytes(listed) == if need == :essential { total(files) } else { 0 }
}

proof fn joins_distinct(first: [Entry], second: [Entry]) {
  require first.all_distinct(entry => entry.id), second.all_distinct(entry => entry.id)
  require every entry in second { not has_file(first, entry.id) }
  claim (first + second).all_distinct(entry => entry.id)
}
