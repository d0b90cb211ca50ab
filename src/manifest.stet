// A pack as the tablet gets it. It has all that a crew needs to make sense of its files offline.
// promises.stet defines the terms in `build`'s claims, helper_terms.stet those in its helpers', and
// proofs/ has the lemmas that lead from the second to the first.
part promises, helper_terms, proofs/manifest, proofs/fallbacks

import json { Json }
import ./allowance { Files, total }
import ./archive { FileId, FileKind, FileName }
import ./network { AssetId, is_in_byte_order, Junction, Network }
import ./pack { Pack }
import ./shutoff { Effects }
import ./state { Break, State }
import ./trace {
  adds_nothing_needless, are_apart, can_be_shut_off, covers_each_failure, is_connected, is_within,
  lies_beyond, lists_only_its_own, stays_in, stays_out, Zone,
}
import ./views { asset_view, AssetView, break_view, BreakView }
import ./water { has_water, loses_water }

// `files` is in the order to download them. `is_isolated` is false if the section has a supply in
// it, which closing `valves` won't shut off.
pub data Manifest is Json {
  reported: BreakView,
  built_at: Moment,
  allowance_bytes: Size,
  used_bytes: Size,
  is_complete: Bool,
  is_isolated: Bool,
  section: List<AssetView>,
  valves: List<AssetView>,
  valves_without_card: List<AssetId>,
  loose_ends: List<Junction>,
  goes_dry: List<AssetId>,
  fed_valves: List<AssetId>,
  fallbacks: List<Fallback>,
  files: List<Entry>,
  omitted: List<Entry>,
}

// If any valve in `if_fails` won't close, the water reaches `section` too, and the crew closes
// `valves` as well as the pack's own.
pub data Fallback {
  if_fails: List<AssetId>,
  is_complete: Bool,
  is_isolated: Bool,
  section: List<AssetView>,
  valves: List<AssetView>,
  valves_without_card: List<AssetId>,
  loose_ends: List<Junction>,
}

pub type Need = essential | fallback
pub data Entry { id: FileId, name: FileName, kind: FileKind, bytes: Size, need: Need }

pub fn build(state: State, id: Str, reported: Break, allowance: Size, now: Moment) -> Manifest {
  // It's for this break, and shows each asset once, as the records have it.
  claim result.reported.id == id and result.reported.asset == reported.asset
  claim are_true(state, result.section) and are_true(state, result.valves)
  claim every valve in result.valves { not names(result.section, valve.id) }

  // Closing its valves, none of which is stuck, shuts off the break and as little else as can be.
  claim names(result.section, reported.asset)
  claim has_no_way_out(state.network, result.section, result.valves)
  claim all_lead_out(result.section, result.valves)
  claim is_smallest(state.network, [reported.asset], result.section)
  claim result.is_isolated == has_no_supply(result.section)

  // A crew that's told the break is isolated never digs into a main that's still being fed.
  claim if result.is_isolated {
    cuts_every_route(state.network, reported.asset, result.valves)
  }

  // Nor is a crew ever sent to close a valve that's been reported broken and isn't yet repaired.
  claim if state.broken_valves_are_stuck() {
    none_is_broken(state, result.valves)
      and every fallback in result.fallbacks { none_is_broken(state, fallback.valves) }
  }

  // Every file for the section and its valves is included, or it's named and the pack is
  // incomplete.
  claim every file: FileId {
    if result.is_essential(state, file) {
      has_file(result.files, file) or (has_file(result.omitted, file) and not result.is_complete)
    }
  }

  claim result.is_complete or any entry in result.omitted { entry.need == :essential }

  // Each file is listed once, as the records have it, and is called essential only if it is.
  claim (result.files + result.omitted).all_distinct(entry => entry.id)
  claim every entry in result.files + result.omitted {
    entry.is_true(state) and (entry.need == :essential) == result.is_essential(state, entry.id)
  }

  // What the tablet downloads fits in its allowance.
  claim result.used_bytes == result.files.sum(entry => entry.bytes)
  claim result.used_bytes <= allowance and result.allowance_bytes == allowance

  // No omitted file would fit, and no essential one would even if the fallback files were taken
  // out.
  claim every entry in result.omitted { result.used_bytes + entry.bytes > allowance }
  claim every entry in result.omitted {
    if entry.need == :essential { essential_bytes(result.files) + entry.bytes > allowance }
  }

  // Each valve has one fallback, which shuts off the break if that valve fails.
  claim every valve in result.valves { has_one_fallback(result.fallbacks, valve.id) }
  claim every fallback in result.fallbacks {
    result.is_extended_by(state, fallback) and result.is_backed_up_by(state.network, fallback)
  }

  // Besides the essential files, just the fallbacks' are listed. Each says if its own are all
  // there.
  claim every file: FileId {
    (has_file(result.files, file) or has_file(result.omitted, file))
      == (result.is_essential(state, file)
        or any fallback in result.fallbacks { fallback.needs(state, file) })
  }

  claim every fallback in result.fallbacks {
    fallback.is_complete == every file: FileId {
      if fallback.needs(state, file) { has_file(result.files, file) }
    }
  }

  // It names just the valves to close that have no card, and so does each fallback.
  claim are_without_card(state, result.valves, result.valves_without_card)
  claim every fallback in result.fallbacks {
    are_without_card(state, fallback.valves, fallback.valves_without_card)
  }

  // It names just the loose ends of its section. A fallback names those of what it adds to that.
  claim are_loose_ends(state.network, result.section, result.loose_ends)
  claim every fallback in result.fallbacks {
    are_loose_ends(state.network, result.added_by(fallback), fallback.loose_ends)
  }

  // It names just the mains outside its section that lose water, and just the valves still fed.
  claim result.warns_truly(
    state.network,
    before: state.holds.valves_of_others(id),
    after: state.holds.valves() + result.valves.map(valve => valve.id),
  )

  chosen = pack.build(state.network, state.archive, reported.asset, allowance)
  Pack { section, essential_files, fallback_files, .. } = chosen
  is_isolated = not has_supply(state, section)
  first_valves = Set.of(section.boundary)
  valves = views_of(state, section.boundary)
  Effects { goes_dry, fed_valves } = shutoff.effects(state.network, state.holds, id, section)

  manifest = Manifest {
    reported: break_view(state, id, reported),
    built_at: now,
    allowance_bytes: allowance,
    used_bytes: allowance - fallback_files.room_left,
    is_complete: chosen.is_complete(),
    is_isolated,
    section: views_of(state, section.inside),
    valves,
    valves_without_card: without_card(state, valves),
    loose_ends: loose_ends_in(state.network, section),
    goes_dry,
    fed_valves,
    fallbacks: chosen.fallbacks.map(zone => {
      fallback_for(state, chosen, zone, first_valves, is_isolated)
    }),
    files: listing(state, essential_files.included, fallback_files.included),
    omitted: listing(state, essential_files.omitted, fallback_files.omitted),
  }

  proof section_is_shown(state, reported.asset, section, manifest.section, manifest.valves)
  proof routes_are_cut(state, reported.asset, manifest.section, manifest.valves)
  proof files_match(state, section, manifest.section, manifest.valves)
  proof joins_distinct(manifest.files, manifest.omitted)
  proof fallbacks_are_shown(state, chosen, manifest)
  proof loose_ends_are_shown(state, chosen, manifest)
  proof effects_are_shown(
    state,
    section,
    manifest,
    state.holds.valves_of_others(id),
    state.holds.valves(),
  )
  manifest
}

// The section's valves and whether it's isolated are passed in, since there may be thousands of
// fallbacks.
fn fallback_for(
  state: State,
  chosen: Pack,
  zone: Zone,
  first_valves: Set<AssetId>,
  is_section_isolated: Bool,
) -> Fallback {
  proved require every id: AssetId { first_valves.has(id) == chosen.section.boundary.has(id) }
  proved require is_section_isolated == not contains_supply(state.network, chosen.section)
  claim describes(state, chosen, zone, result)
  claim are_without_card(state, result.valves, result.valves_without_card)
  claim lists_loose_junctions(state.network, zone, result.loose_ends)

  next_valves = zone.boundary.filter(valve => not first_valves.has(valve))
  valves = views_of(state, next_valves)
  Fallback {
    if_fails: zone.boundary.filter(valve => first_valves.has(valve)),
    is_complete: has_every_file(state, chosen, zone.inside + next_valves),
    is_isolated: is_section_isolated and not has_supply(state, zone),
    section: views_of(state, zone.inside),
    valves,
    valves_without_card: without_card(state, valves),
    loose_ends: loose_ends_in(state.network, zone),
  }
}

// A fallback's zone lacks the near ends of `if_fails`, but those meet the section, so none is
// loose.
fn loose_ends_in(network: Network, zone: Zone) -> List<Junction> {
  claim lists_loose_junctions(network, zone, result)

  zone.junctions.keys().filter(junction => network.is_loose(junction)).sorted()
}

fn without_card(state: State, valves: [AssetView]) -> List<AssetId> {
  proved require every valve in valves { valve.is_true(state) }
  claim are_without_card(state, valves, result)

  valves.filter(valve => not shows_card(state, valve)).map(valve => valve.id)
}

fn shows_card(state: State, valve: AssetView) -> Bool {
  claim if valve.is_true(state) { result == has_card(state, valve.id) }

  valve.files.any(file => state.archive.document(file).kind == :valve_card)
}

fn has_supply(state: State, zone: Zone) -> Bool {
  claim result == contains_supply(state.network, zone)

  zone.inside.any(id => state.network.asset(id).kind == :supply)
}

fn has_every_file(state: State, chosen: Pack, assets: [AssetId]) -> Bool {
  claim result == every asset in assets {
    every file: FileId {
      if state.archive.is_linked(asset, file) { chosen.includes(file) }
    }
  }

  assets.all(asset => state.archive.files_of(asset).all(file => chosen.includes(file)))
}

fn views_of(state: State, assets: [AssetId]) -> List<AssetView> {
  claim are_views_of(state, result, assets)

  assets.map(id => asset_view(state, id, state.network.asset(id)))
}

fn listing(state: State, essential: Files, fallback: Files) -> List<Entry> {
  proved require pack.has_true_sizes(state.archive, essential)
    and pack.has_true_sizes(state.archive, fallback)
  proved require every file, _ in fallback { not essential.has(file) }
  claim every file: FileId {
    has_file(result, file) == (essential.has(file) or fallback.has(file))
  }

  claim every entry in result {
    entry.is_true(state) and match entry.need {
      :essential => essential.get(entry.id) == some(entry.bytes)
      :fallback => fallback.get(entry.id) == some(entry.bytes)
    }
  }

  claim result.all_distinct(entry => entry.id)
  claim result.sum(entry => entry.bytes) == total(essential) + total(fallback)
  claim essential_bytes(result) == total(essential)

  (first, second) = (entries(state, essential, :essential), entries(state, fallback, :fallback))
  proof entries_match(state, first, essential, :essential)  // Each half lists its files.
  proof entries_match(state, second, fallback, :fallback)   // Both halves are made alike.
  proof joins_distinct(first, second)                       // And no file is in both.
  first + second
}

fn entries(state: State, files: Files, need: Need) -> List<Entry> {
  claim are_entries_for(state, result, files, need)

  files.map((id, bytes) => {
    document = state.archive.document(id)
    Entry { id, name: document.name, kind: document.kind, bytes, need }
  })
}
