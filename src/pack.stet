// Choosing what goes in a crew's pack.
import ./allowance { accounts_for, Files, fill, Filling, total }
import ./archive { Archive, Document, FileId, FileKind }
import ./network { AssetId, Junction, Network }
import ./trace { is_connected, is_sealed, is_working_valve, Zone, zone_around, zones_beyond }

// `section` is what the crew shuts off. Each of `fallbacks` is what they'd have to shut off as well
// if a valve between it and the section failed.
pub data Pack {
  section: Zone,
  fallbacks: List<Zone>,
  essential_files: Filling,
  fallback_files: Filling,
}

pub fn Pack.is_complete(self) -> Bool { @essential_files.omitted.is_empty() }

pub fn Pack.includes(self, file: FileId) -> Bool {
  @essential_files.included.has(file) or @fallback_files.included.has(file)
}

// A broken valve can't hold water back, so the trace starts from both ends of whatever is broken.
pub fn build(network: Network, archive: Archive, broken: AssetId, allowance: Size) -> Pack {
  section = zone_around(network, network.asset(broken).ends)
  fallbacks = zones_beyond(network, section)

  essential = files_for(archive, [broken] + section.assets())
  essential_files = fill(essential, allowance)

  var if_a_valve_fails = files_for(archive, fallbacks.flat_map(zone => zone.assets()))
  if_a_valve_fails.retain((id, _) => not essential.has(id))
  fallback_files = fill(if_a_valve_fails, essential_files.room_left)

  Pack { section, fallbacks, essential_files, fallback_files }
}

// Returns the files that are linked to these assets, by kind, and then in the order of the assets.
fn files_for(archive: Archive, assets: [AssetId]) -> Files {
  var linked = Set<FileId>()
  for asset in assets { linked.extend(archive.files_of(asset)) }

  var files = Files()
  for id in linked.keys().sorted_by(id => rank(archive.document(id).kind)) {
    files[id] = archive.document(id).contents.blob.size
  }

  files
}

// Cards come first, since nothing can be repaired until the water is off.
table rank(kind: FileKind) -> Int {
  :valve_card   => 1
  :pipe_drawing => 2
  :site_photo   => 3
}
