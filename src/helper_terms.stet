// The terms in which `build`'s helpers make their claims. Unlike those in promises.stet, they speak
// of the zones and the files that were chosen for the pack.
part of manifest

spec fn are_views_of(state: State, assets: [AssetView], ids: [AssetId]) -> Bool {
  assets.size == ids.size
    and every at, asset in assets { asset.id == ids[at] and asset.is_true(state) }
}

spec fn are_entries_for(state: State, listed: [Entry], files: Files, need: Need) -> Bool {
  listed.size == files.size and every at, entry in listed {
    entry.id == files.entry_list()[at].key
      and entry.bytes == files.entry_list()[at].value
      and entry.need == need
      and state.archive.documents.row(entry.id) is some(document)
      and entry.name == document.name
      and entry.kind == document.kind
  }
}

spec fn lists_loose_junctions(network: Network, zone: Zone, listed: [Junction]) -> Bool {
  opaque
  is_in_byte_order(listed) and every junction: Junction {
    listed.has(junction) == (zone.junctions.has(junction) and network.has_one_asset_at(junction))
  }
}

spec fn contains_supply(network: Network, zone: Zone) -> Bool {
  any id in zone.inside { network.assets.row(id)?.kind == :supply }
}

spec fn describes(state: State, chosen: Pack, zone: Zone, fallback: Fallback) -> Bool {
  draws(state, chosen.section, zone, fallback)
    and fallback.is_complete == every file: FileId {
      if fallback.needs(state, file) { chosen.includes(file) }
    }
}

spec fn draws(state: State, first: Zone, zone: Zone, fallback: Fallback) -> Bool {
  are_views_of(state, fallback.section, zone.inside)
    and (every id: AssetId {
      fallback.if_fails.has(id) == (zone.boundary.has(id) and first.boundary.has(id))
    })
    and (every id: AssetId {
      names(fallback.valves, id) == (zone.boundary.has(id) and not first.boundary.has(id))
    })
    and (if zone.boundary.all_distinct(id => id) {
      fallback.if_fails.all_distinct(id => id) and are_true(state, fallback.valves)
    })
    and fallback.is_isolated
      == not (contains_supply(state.network, first) or contains_supply(state.network, zone))
}
