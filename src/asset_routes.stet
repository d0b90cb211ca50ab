// The routes by which records staff keep the network up to date.
import error
import json { Json }
import server/http { Request, Response }
import server/verbs { Verbs }
import ./network { are_valid_ends, Asset, AssetId, AssetKind, Junction }
import ./roles { RecordsStaff }
import ./state { database }

pub fn add_routes(edit router: http.Router<Text>) {
  router.with(http.Options { max_body: 2 << 20 }, group => group.write("POST /assets", save))
}

data NewAsset { id: AssetId, kind: AssetKind, ends: List<Junction> }
  where are_valid_ends(kind, ends), "a main or a valve has two different ends, and a supply has one"

data Batch is Json { assets: List<NewAsset> } where assets.size <= 5_000, "has over 5,000 assets"

// A batch is one change, so no pack sees a main that's been cut before its new valve is in.
fn save(staff: RecordsStaff, request: Request, batch: Batch) -> Response {
  ids = Set.of(batch.assets.map(new => new.id))
  error.check(ids.size == batch.assets.size, "an id is listed twice", code: "repeated_id")

  database.write(request, staff.caller, (state, _) => {
    for at, new in batch.assets {
      if not state.network.save(new.id, Asset { kind: new.kind, ends: new.ends }) {
        refusal = error.conflict("an asset's kind can't change", code: "kind_changed")
        fail error.with_field(refusal, "assets[{at}].kind")
      }
    }

    http.empty(204)
  })
}
