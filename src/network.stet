// The water network. Mains and valves each run between two junctions, and a supply feeds one. A
// junction is only a name: assets are connected where they have an end with the same name.
import json { Json }
import server/store

// The utility's own name for something, which is safe in a URL's path.
pub type Label = Text where is_label(it), "must be 1 to 64 letters, digits, - or _"

fn is_label(text: Str) -> Bool {
  1 <= text.size <= 64
    and text.bytes.all(byte => byte is 'a'..='z' | 'A'..='Z' | '0'..='9' | '-' | '_')
}

pub type AssetId = Label
pub type Junction = Label

// It's strict, so no label comes twice.
pub spec fn is_in_byte_order(labels: [Label]) -> Bool {
  every at in 1..labels.size { labels[at - 1] < labels[at] }
}

pub fn in_byte_order(labels: [Label]) -> List<Label> {
  claim is_in_byte_order(result)
  claim every label: Label { result.has(label) == labels.has(label) }

  Set.of(labels).keys().sorted()
}

pub type AssetKind = main | valve | supply
pub AssetKind is Json

pub data Asset { kind: AssetKind, ends: List<Junction> } where are_valid_ends(kind, ends)

pub fn are_valid_ends(kind: AssetKind, ends: [Junction]) -> Bool {
  match kind {
    :main | :valve => ends.size == 2 and ends[0] != ends[1]
    :supply => ends.size == 1
  }
}

pub data AssetIndexes { end: store.Index<Junction> }

pub AssetIndexes is store.Indexes<AssetId, Asset> {
  fn add_keys(edit self, _id: AssetId, asset: Asset) {
    @end.add(asset.ends[0])
    if asset.ends.size == 2 { @end.add(asset.ends[1]) }
  }
}

// `stuck_since` has when each stuck valve was first reported. It's apart from `assets`, so that
// importing the network again can't erase what a crew found.
pub type Network {
  pub readonly assets: store.Table<AssetId, Asset, store.InMemory, AssetIndexes> = store.Table(),
  pub readonly stuck_since: store.Table<AssetId, Moment> = store.Table(),
}

pub Network is store.Tables

pub fn Network.new() -> Network { Network {} }

// For an id that came from a trace or an open break.
pub fn Network.asset(self, id: AssetId) -> Asset { @assets.get(id) else panic("the asset exists") }

// Returns the assets that have an end at this junction.
pub fn Network.assets_at(self, junction: Junction) -> List<(AssetId, Asset)> {
  claim every (id, asset) in result { @assets.row(id) == some(asset) and asset.ends.has(junction) }
  claim every id: AssetId {
    if @assets.row(id) is some(asset) and asset.ends.has(junction) { result.has((id, asset)) }
  }

  @assets.all_with_key(it => it.end, junction).to_list()
}

// Whether just one asset has an end here. That's a dead end, or else a slip in the records.
pub fn Network.is_loose(self, junction: Junction) -> Bool {
  claim result == @has_one_asset_at(junction)

  count = @assets.count_by(it => it.end, junction)
  spec meeting = @assets.rows_with(it => it.end, junction).keys()
  prove every id: AssetId {
    meeting.has(id) == (@assets.row(id) is some(asset) and asset.ends.has(junction))
  }

  prove if meeting.size > 0 { meeting.has(meeting[0]) }
  prove if meeting.size > 1 { meeting.has(meeting[1]) and meeting[0] != meeting[1] }
  count == 1
}

pub spec fn Network.has_one_asset_at(self, junction: Junction) -> Bool {
  any only: AssetId {
    every id: AssetId {
      (@assets.row(id) is some(asset) and asset.ends.has(junction)) == (id == only)
    }
  }
}

// Adds an asset, or moves its ends. Returns false if the id belongs to another kind of asset.
pub fn Network.save(edit self, id: AssetId, take asset: Asset) -> Bool {
  claim result == if (old @assets).row(id) is some(saved) { saved.kind == asset.kind } else { true }
  claim @assets.row(id) == if result { some(asset) } else { (old @assets).row(id) }
  claim @assets.differs_only_at(old @assets, id)
  claim identical(@stuck_since, old @stuck_since)

  if @assets.get(id) is some(saved) and saved.kind != asset.kind { return false }
  @assets.put(id, asset)
  true
}

pub fn Network.remove(edit self, id: AssetId) {
  @assets.remove(id)
  @stuck_since.remove(id)
}

// Returns false if there's no such valve.
pub fn Network.mark_stuck(edit self, id: AssetId, now: Moment) -> Bool {
  if @assets.get(id)?.kind != :valve { return false }
  if not @stuck_since.has(id) { @stuck_since.insert(id, now) }
  true
}

pub fn Network.mark_repaired(edit self, id: AssetId) { @stuck_since.remove(id) }
