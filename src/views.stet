// The shapes that several routes read or send. Replies have their own types, so that a field that's
// added to a stored row isn't sent to clients by accident.
import json { Json }
import server/http
import ./archive { FileId }
import ./network { Asset, AssetId, AssetKind, Junction }
import ./state { Break, State }

type PageSize = Int where 1 <= it <= 1_000

// `from` is the previous page's `next`.
pub data PageRequest is http.Query { from: Text = "", limit: PageSize = 100 }

pub data AssetView is Json {
  id: AssetId,
  kind: AssetKind,
  ends: List<Junction>,
  stuck_since: Moment?,
  files: List<FileId>,
  held_by: List<Text>,
}

// Whether the view is of an asset in the network, and agrees with the records in every field.
pub spec fn AssetView.is_true(self, state: State) -> Bool {
  state.network.assets.row(@id) is some(asset)
    and @kind == asset.kind
    and @ends == asset.ends
    and @stuck_since == state.network.stuck_since.row(@id)
    and (every file: FileId { @files.has(file) == state.archive.is_linked(@id, file) })
    and every holder: Text { @held_by.has(holder) == state.holds.has(holder, @id) }
}

pub fn asset_view(state: State, id: AssetId, asset: Asset) -> AssetView {
  claim result.id == id
  claim if state.network.assets.row(id) == some(asset) { result.is_true(state) }

  AssetView {
    id,
    kind: asset.kind,
    ends: asset.ends,
    stuck_since: state.network.stuck_since.get(id),
    files: state.archive.files_of(id),
    held_by: state.holds.holders_of(id),
  }
}

pub data BreakView is Json {
  id: Text,
  asset: AssetId,
  note: Text,
  reported_at: Moment,
  holds: List<AssetId>,
}

pub fn break_view(state: State, id: Str, reported: Break) -> BreakView {
  BreakView {
    id,
    asset: reported.asset,
    note: reported.note,
    reported_at: reported.reported_at,
    holds: state.holds.valves_of(id),
  }
}
