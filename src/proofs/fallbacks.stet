// The lemmas that show that a manifest's fallbacks keep their promises.
part of manifest

spec fn is_next_to(network: Network, first: Zone, zone: Zone) -> Bool {
  can_be_shut_off(network, first)
    and lists_only_its_own(network, first)
    and can_be_shut_off(network, zone)
    and lists_only_its_own(network, zone)
    and lies_beyond(network, first, zone)
    and are_apart(zone, first)
}

spec fn Manifest.shows(self, state: State, first: Zone) -> Bool {
  is_traced(state.network, @reported.asset, first)
    and are_views_of(state, @section, first.inside)
    and are_views_of(state, @valves, first.boundary)
}

proof fn fallbacks_are_shown(state: State, chosen: Pack, manifest: Manifest) {
  require manifest.shows(state, chosen.section)
  require covers_each_failure(state.network, chosen.section, chosen.fallbacks)
  require adds_nothing_needless(state.network, chosen.section, chosen.fallbacks)
  require manifest.fallbacks.size == chosen.fallbacks.size
  require every at, fallback in manifest.fallbacks {
    draws(state, chosen.section, chosen.fallbacks[at], fallback)
  }

  claim every valve in manifest.valves { has_one_fallback(manifest.fallbacks, valve.id) }
  claim every fallback in manifest.fallbacks {
    manifest.is_extended_by(state, fallback) and manifest.is_backed_up_by(state.network, fallback)
  }

  claim every file: FileId {
    if not pack.is_for(state.archive, chosen.section, file) {
      (any fallback in manifest.fallbacks { fallback.needs(state, file) })
        == any zone in chosen.fallbacks { pack.is_for(state.archive, zone, file) }
    }
  }

  prove every valve in manifest.valves { has_one_fallback(manifest.fallbacks, valve.id) } by {
    valve_has_fallback(state, chosen.section, chosen.fallbacks, manifest.fallbacks, valve.id)
  }

  prove every at, fallback in manifest.fallbacks { manifest.is_extended_by(state, fallback) } by {
    fallback_extends(state, chosen.section, chosen.fallbacks[at], manifest, fallback)
  }

  prove every at, fallback in manifest.fallbacks {
    manifest.is_backed_up_by(state.network, fallback)
  } by {
    fallback_backs_up(state, chosen.section, chosen.fallbacks[at], manifest, fallback)
  }

  prove every at, fallback in manifest.fallbacks {
    every file: FileId {
      if not pack.is_for(state.archive, chosen.section, file) {
        fallback.needs(state, file) == pack.is_for(state.archive, chosen.fallbacks[at], file)
      }
    }
  } by {
    needs_match(state, chosen.section, chosen.fallbacks[at], fallback)
  }
}

proof fn needs_match(state: State, first: Zone, zone: Zone, fallback: Fallback) {
  require draws(state, first, zone, fallback)
  claim every file: FileId {
    if not pack.is_for(state.archive, first, file) {
      fallback.needs(state, file) == pack.is_for(state.archive, zone, file)
    }
  }
}

proof fn valve_has_fallback(
  state: State,
  first: Zone,
  zones: [Zone],
  fallbacks: [Fallback],
  valve: AssetId,
) {
  require lists_only_its_own(state.network, first), first.boundary.has(valve)
  require covers_each_failure(state.network, first, zones),
    adds_nothing_needless(state.network, first, zones)
  require fallbacks.size == zones.size
  require every at, fallback in fallbacks { draws(state, first, zones[at], fallback) }
  claim has_one_fallback(fallbacks, valve)

  prove any zone in zones { zone.boundary.has(valve) }
  prove every at, fallback in fallbacks {
    fallback.if_fails.has(valve) == zones[at].boundary.has(valve)
  }
}

proof fn fallback_extends(
  state: State,
  first: Zone,
  zone: Zone,
  manifest: Manifest,
  fallback: Fallback,
) {
  require manifest.shows(state, first), is_next_to(state.network, first, zone)
  require draws(state, first, zone, fallback)
  claim manifest.is_extended_by(state, fallback)

  views_match(state, manifest.section, first.inside)
  views_match(state, manifest.valves, first.boundary)
  views_match(state, fallback.section, zone.inside)
  share_only_valves(state.network, first, zone)
}

proof fn share_only_valves(network: Network, first: Zone, zone: Zone) {
  require is_next_to(network, first, zone)
  claim any id in first.boundary { zone.boundary.has(id) }
  claim every id in zone.inside { not first.inside.has(id) and not first.boundary.has(id) }
  claim every id in zone.boundary { not first.inside.has(id) }
}

// The two zones together act as one, with the valves between them inside it.
spec fn are_joined(
  state: State,
  first: Zone,
  zone: Zone,
  section: [AssetView],
  valves: [AssetView],
) -> Bool {
  (every asset in section { asset.is_true(state) })
    and (every valve in valves { valve.is_true(state) })
    and (every id: AssetId {
      names(section, id)
        == (first.inside.has(id)
          or zone.inside.has(id)
          or (first.boundary.has(id) and zone.boundary.has(id)))
    })
    and every id: AssetId {
      names(valves, id) == (first.boundary.has(id) != zone.boundary.has(id))
    }
}

proof fn fallback_joins(
  state: State,
  first: Zone,
  zone: Zone,
  manifest: Manifest,
  fallback: Fallback,
) {
  require manifest.shows(state, first),
    lists_only_its_own(state.network, zone),
    draws(state, first, zone, fallback)
  claim are_joined(
    state,
    first,
    zone,
    manifest.section_after(fallback),
    manifest.valves_after(fallback),
  )

  views_match(state, manifest.section, first.inside)
  views_match(state, manifest.valves, first.boundary)
  views_match(state, fallback.section, zone.inside)
}

// Water gets to a junction through an asset that's in the zone, unless it starts there.
proof fn junctions_are_ends(network: Network, starts: [Junction], zone: Zone) {
  require can_be_shut_off(network, zone), is_connected(network, starts, zone.junctions.keys())
  claim every junction in zone.junctions {
    starts.has(junction) or any id in zone.inside { has_end(network, id, junction) }
  }
}

spec fn has_end(network: Network, id: AssetId, junction: Junction) -> Bool {
  network.assets.row(id) is some(asset) and asset.ends.has(junction)
}

proof fn next_junctions_are_ends(network: Network, first: Zone, zone: Zone) {
  require is_next_to(network, first, zone)
  claim every junction in zone.junctions {
    (any id in zone.inside { has_end(network, id, junction) })
      or any id in first.boundary { zone.boundary.has(id) and has_end(network, id, junction) }
  }

  prove every end: Junction {
    if is_connected(network, [end], zone.junctions.keys()) {
      every junction in zone.junctions {
        junction == end or any id in zone.inside { has_end(network, id, junction) }
      }
    }
  }
}

proof fn ends_match(state: State, assets: [AssetView]) {
  require every asset in assets { asset.is_true(state) }
  claim every junction: Junction {
    reaches(assets, junction)
      == any id: AssetId { names(assets, id) and has_end(state.network, id, junction) }
  }
}

// A valve has only two ends, so one that leads out of both zones runs between them.
proof fn ends_stay_within(network: Network, first: Zone, zone: Zone) {
  require lists_only_its_own(network, first),
    lists_only_its_own(network, zone),
    are_apart(zone, first)
  claim every id: AssetId {
    every junction: Junction {
      if has_end(network, id, junction)
          and (first.inside.has(id)
            or zone.inside.has(id)
            or (first.boundary.has(id) and zone.boundary.has(id))) {
        first.junctions.has(junction) or zone.junctions.has(junction)
      }
    }
  }
}

proof fn joined_reaches(
  state: State,
  broken: AssetId,
  first: Zone,
  zone: Zone,
  section: [AssetView],
  valves: [AssetView],
) {
  require is_traced(state.network, broken, first), is_next_to(state.network, first, zone)
  require are_joined(state, first, zone, section, valves)
  claim every junction: Junction {
    reaches(section, junction) == (first.junctions.has(junction) or zone.junctions.has(junction))
  }

  ends_match(state, section)
  ends_stay_within(state.network, first, zone)
  prove every junction in first.junctions { reaches(section, junction) } by {
    if state.network.assets.row(broken) is some(asset) {
      junctions_are_ends(state.network, asset.ends, first)
    }
  }

  prove every junction in zone.junctions { reaches(section, junction) } by {
    next_junctions_are_ends(state.network, first, zone)
  }
}

proof fn joined_is_shut_off(
  state: State,
  first: Zone,
  zone: Zone,
  section: [AssetView],
  valves: [AssetView],
) {
  require is_next_to(state.network, first, zone), are_joined(state, first, zone, section, valves)
  require every junction: Junction {
    reaches(section, junction) == (first.junctions.has(junction) or zone.junctions.has(junction))
  }

  claim has_no_way_out(state.network, section, valves)
  claim all_lead_out(section, valves)

  share_only_valves(state.network, first, zone)
  prove every valve in valves { names(valves, valve.id) }

  // This keeps the proof quick.
  prove every valve in valves {
    first.boundary.has(valve.id) != zone.boundary.has(valve.id)
      and any end in valve.ends { not first.junctions.has(end) and not zone.junctions.has(end) }
  }
}

proof fn joined_has_supplies(
  state: State,
  first: Zone,
  zone: Zone,
  section: [AssetView],
  valves: [AssetView],
) {
  require can_be_shut_off(state.network, first), are_joined(state, first, zone, section, valves)
  claim has_no_supply(section)
    == not (contains_supply(state.network, first) or contains_supply(state.network, zone))
}

proof fn region_contains_next(
  network: Network,
  first: Zone,
  zone: Zone,
  failed: AssetId,
  region: Zone,
) {
  require is_next_to(network, first, zone), zone.boundary.has(failed)
  require can_be_shut_off(network, region), is_within(network, failed, region)
  claim every junction in zone.junctions { region.junctions.has(junction) }

  prove every end: Junction {
    if is_connected(network, [end], zone.junctions.keys()) {
      every junction in zone.junctions { region.junctions.has(junction) }
    }
  } by {
    if region.junctions.has(end) {
      stays_in(network, region, [end], zone.junctions.keys())
    } else {
      stays_out(network, region, [end], zone.junctions.keys())
    }
  }
}

proof fn joined_is_smallest(
  state: State,
  broken: AssetId,
  failed: AssetId,
  first: Zone,
  zone: Zone,
  section: [AssetView],
  valves: [AssetView],
) {
  require is_traced(state.network, broken, first), is_next_to(state.network, first, zone)
  require are_joined(state, first, zone, section, valves), zone.boundary.has(failed)
  claim is_smallest(state.network, [broken, failed], section)

  prove every region: Zone {
    if can_be_shut_off(state.network, region)
        and is_within(state.network, broken, region)
        and is_within(state.network, failed, region) {
      every asset in section { is_within(state.network, asset.id, region) }
    }
  } by {
    region_contains_zone(state.network, broken, first, region)
    region_contains_next(state.network, first, zone, failed, region)
  }
}

proof fn fallback_backs_up(
  state: State,
  first: Zone,
  zone: Zone,
  manifest: Manifest,
  fallback: Fallback,
) {
  require manifest.shows(state, first), is_next_to(state.network, first, zone)
  require draws(state, first, zone, fallback)
  claim manifest.is_backed_up_by(state.network, fallback)

  (broken, section, valves) =
    (manifest.reported.asset, manifest.section_after(fallback), manifest.valves_after(fallback))
  fallback_joins(state, first, zone, manifest, fallback)
  joined_reaches(state, broken, first, zone, section, valves)
  joined_is_shut_off(state, first, zone, section, valves)
  joined_has_supplies(state, first, zone, section, valves)
  routes_are_cut(state, broken, section, valves)
  prove every failed in fallback.if_fails {
    is_smallest(state.network, [broken, failed], section)
  } by {
    joined_is_smallest(state, broken, failed, first, zone, section, valves)
  }
}

proof fn loose_ends_are_shown(state: State, chosen: Pack, manifest: Manifest) {
  require manifest.shows(state, chosen.section)
  require covers_each_failure(state.network, chosen.section, chosen.fallbacks)
  require adds_nothing_needless(state.network, chosen.section, chosen.fallbacks)
  require lists_loose_junctions(state.network, chosen.section, manifest.loose_ends)
  require manifest.fallbacks.size == chosen.fallbacks.size
  require every at, fallback in manifest.fallbacks {
    draws(state, chosen.section, chosen.fallbacks[at], fallback)
      and lists_loose_junctions(state.network, chosen.fallbacks[at], fallback.loose_ends)
  }

  claim are_loose_ends(state.network, manifest.section, manifest.loose_ends)
  claim every fallback in manifest.fallbacks {
    are_loose_ends(state.network, manifest.added_by(fallback), fallback.loose_ends)
  }

  prove are_loose_ends(state.network, manifest.section, manifest.loose_ends) by {
    section_is_shown(
      state, manifest.reported.asset, chosen.section, manifest.section, manifest.valves,
    )
  }

  prove every at, fallback in manifest.fallbacks {
    are_loose_ends(state.network, manifest.added_by(fallback), fallback.loose_ends)
  } by {
    fallback_has_loose_ends(state, chosen.section, chosen.fallbacks[at], manifest, fallback)
  }
}

proof fn fallback_has_loose_ends(
  state: State,
  first: Zone,
  zone: Zone,
  manifest: Manifest,
  fallback: Fallback,
) {
  require manifest.shows(state, first), is_next_to(state.network, first, zone)
  require draws(state, first, zone, fallback)
  require lists_loose_junctions(state.network, zone, fallback.loose_ends)
  claim are_loose_ends(state.network, manifest.added_by(fallback), fallback.loose_ends)

  added = manifest.added_by(fallback)
  prove every asset in added { asset.is_true(state) }
  added_reaches(state, manifest.reported.asset, first, zone, added)
}

proof fn added_reaches(state: State, broken: AssetId, first: Zone, zone: Zone, added: [AssetView]) {
  require is_traced(state.network, broken, first), is_next_to(state.network, first, zone)
  require every asset in added { asset.is_true(state) }
  require every id: AssetId {
    names(added, id) == (zone.inside.has(id) or (first.boundary.has(id) and zone.boundary.has(id)))
  }

  claim every junction: Junction {
    if state.network.has_one_asset_at(junction) {
      reaches(added, junction) == zone.junctions.has(junction)
    }
  }

  ends_match(state, added)
  prove every junction in zone.junctions { reaches(added, junction) } by {
    next_junctions_are_ends(state.network, first, zone)
  }

  ends_stay_within(state.network, first, zone)
  near_ends_are_shared(state.network, broken, first)
}

// Where a valve to close meets the section, so does one of the section's own assets.
proof fn near_ends_are_shared(network: Network, broken: AssetId, zone: Zone) {
  require is_traced(network, broken, zone)
  claim every valve in zone.boundary {
    every junction in zone.junctions {
      if has_end(network, valve, junction) { not network.has_one_asset_at(junction) }
    }
  }

  // Water got to each junction through an asset that's inside, which that valve isn't.
  if network.assets.row(broken) is some(asset) { junctions_are_ends(network, asset.ends, zone) }
}
