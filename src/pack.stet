// Choosing what goes in a crew's pack.
import ./allowance { accounts_for, Files, fill, Filling, total }
import ./archive { Archive, FileId, FileKind }
import ./network { AssetId, Network }
import ./trace {
  adds_nothing_needless, lists_only_its_own, can_be_shut_off, covers_each_failure, is_connected,
  Zone, zone_around, zones_beyond,
}

// `section` is what the crew shuts off. Each of `fallbacks` is what they'd have to shut off as well
// if a valve between it and the section failed.
pub data Pack {
  section: Zone,
  fallbacks: List<Zone>,
  essential_files: Filling,
  fallback_files: Filling,
}

pub fn Pack.is_complete(self) -> Bool { @essential_files.omitted.is_empty() }

pub fn Pack.includes(self, file: FileId) -> Bool {
  @essential_files.included.has(file) or @fallback_files.included.has(file)
}

pub spec fn is_for(archive: Archive, zone: Zone, file: FileId) -> Bool {
  (any asset in zone.inside { archive.is_linked(asset, file) })
    or any asset in zone.boundary { archive.is_linked(asset, file) }
}

pub spec fn has_true_sizes(archive: Archive, files: Files) -> Bool {
  every id, bytes in files { archive.documents.row(id)?.contents.blob.size == bytes }
}

// Whether each file has its true size, and isn't both included and omitted.
spec fn is_truthful(archive: Archive, filling: Filling) -> Bool {
  has_true_sizes(archive, filling.included)
    and has_true_sizes(archive, filling.omitted)
    and every file, _ in filling.omitted { not filling.included.has(file) }
}

// A broken valve can't stop water, so the trace starts from both ends of whatever is broken.
pub fn build(network: Network, archive: Archive, broken: AssetId, allowance: Size) -> Pack {
  // The section has the break in it, goes no further than water can, and is shut off by valves that
  // aren't stuck. So is whatever lies behind any one of those valves.
  claim network.assets.row(broken) is some(asset)
    and (every end in asset.ends { result.section.junctions.has(end) })
    and is_connected(network, asset.ends, result.section.junctions.keys())
  claim can_be_shut_off(network, result.section)
  claim covers_each_failure(network, result.section, result.fallbacks)

  // It lists no asset that's elsewhere, and no fallback that one failed valve wouldn't call for.
  claim lists_only_its_own(network, result.section)
  claim adds_nothing_needless(network, result.section, result.fallbacks)

  // Every essential file is included, or it's named and the pack is incomplete.
  claim every file: FileId {
    if is_for(archive, result.section, file) {
      result.essential_files.included.has(file)
        or (result.essential_files.omitted.has(file) and not result.is_complete())
    }
  }

  // No other file is called essential.
  claim every file: FileId {
    if result.essential_files.lists(file) { is_for(archive, result.section, file) }
  }

  // Every other file for a fallback is included or named, and no more than those.
  claim every file: FileId {
    result.fallback_files.lists(file)
      == (result.fallbacks.any(zone => is_for(archive, zone, file))
        and not is_for(archive, result.section, file))
  }

  // Each file is counted once, at its true size, and they fit.
  claim every file: FileId {
    not (result.essential_files.lists(file) and result.fallback_files.lists(file))
  }

  claim is_truthful(archive, result.essential_files) and is_truthful(archive, result.fallback_files)
  claim total(result.essential_files.included)
      + total(result.fallback_files.included)
      + result.fallback_files.room_left
    == allowance

  // A pack is incomplete only if an essential file is left out, and wouldn't fit even with no
  // fallback files.
  claim result.is_complete()
    or any file, _ in result.essential_files.omitted { is_for(archive, result.section, file) }
  claim every _, bytes in result.essential_files.omitted {
    total(result.essential_files.included) + bytes > allowance
  }

  // A fallback file is left out only if it wouldn't fit in the room that's left.
  claim every _, bytes in result.fallback_files.omitted { bytes > result.fallback_files.room_left }

  section = zone_around(network, network.asset(broken).ends)
  fallbacks = zones_beyond(network, section)

  essential = files_for(archive, [broken] + section.assets())
  essential_files = fill(essential, allowance)

  // The first omitted file is the one that shows why the pack is incomplete.
  prove if essential_files.omitted.keys().first() is some(file) {
    essential_files.omitted.has(file) and is_for(archive, section, file)
  }

  var if_a_valve_fails = files_for(archive, fallbacks.flat_map(zone => zone.assets()))
  if_a_valve_fails.retain((id, _) => not essential.has(id))
  prove every file: FileId {
    if_a_valve_fails.has(file)
      == (fallbacks.any(zone => is_for(archive, zone, file)) and not is_for(archive, section, file))
  }

  fallback_files = fill(if_a_valve_fails, essential_files.room_left)
  proof keeps_sizes(archive, essential, essential_files)
  proof keeps_sizes(archive, if_a_valve_fails, fallback_files)  // Both are filled alike.

  Pack { section, fallbacks, essential_files, fallback_files }
}

proof fn keeps_sizes(archive: Archive, wanted: Files, filling: Filling) {
  require has_true_sizes(archive, wanted), accounts_for(filling, wanted)
  claim is_truthful(archive, filling)
}

// Returns the files that are linked to these assets, by kind, and then in the order of the assets.
fn files_for(archive: Archive, assets: [AssetId]) -> Files {
  claim every file: FileId {
    result.has(file) == any asset in assets { archive.is_linked(asset, file) }
  }

  claim has_true_sizes(archive, result)

  var linked = Set<FileId>()
  for at, asset in assets {
    invariant every file: FileId {
      linked.has(file) == any done in assets[..at] { archive.is_linked(done, file) }
    }

    linked.extend(archive.files_of(asset))
  }

  var files = Files()
  ranked = linked.keys().sorted_by(id => rank(archive.document(id).kind))
  for at, id in ranked {
    invariant every file: FileId { files.has(file) == ranked[..at].has(file) }
    invariant has_true_sizes(archive, files)

    files[id] = archive.document(id).contents.blob.size
  }

  files
}

// Cards come first, since nothing can be repaired until the water is off.
table rank(kind: FileKind) -> Int {
  :valve_card   => 1
  :pipe_drawing => 2
  :site_photo   => 3
}
