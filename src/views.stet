// The shapes that several routes read or send. Replies have their own types, so that a field that's
// added to a stored row isn't sent to clients by accident.
import json { Json }
import server/http
import ./archive { FileId }
import ./network { Asset, AssetId, AssetKind, Junction }
import ./state { State }

type PageSize = Int where 1 <= it <= 1_000

// `from` is the previous page's `next`.
pub data PageRequest is http.Query { from: Text = "", limit: PageSize = 100 }

pub data AssetView is Json {
  id: AssetId,
  kind: AssetKind,
  ends: List<Junction>,
  stuck_since: Moment?,
  files: List<FileId>,
}

pub fn asset_view(state: State, id: AssetId, asset: Asset) -> AssetView {
  AssetView {
    id,
    kind: asset.kind,
    ends: asset.ends,
    stuck_since: state.network.stuck_since.get(id),
    files: state.archive.files_of(id),
  }
}
