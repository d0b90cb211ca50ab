// The routes that show the network and keep it up to date.
import error
import json { Json }
import server/http { Request, Response, SignedIn }
import server/verbs { Verbs }
import ./network { Asset, AssetId, Junction }
import ./refusals
import ./roles { check_records_staff, RecordsStaff }
import ./state { database }
import ./views { asset_view, AssetView, PageRequest }

pub fn add_routes(edit router: http.Router<Text>) {
  router.with(http.Options { max_body: 2 << 20 }, group => group.write("POST /assets", save))
  router.read("GET /assets", list)
  router.read("GET /assets/:id", show)
  router.write("DELETE /assets/:id", remove)
  router.write("PUT /assets/:id/stuck", mark_stuck)
  router.write("DELETE /assets/:id/stuck", mark_repaired)
}

// The number of ends is in the types, so that the access test can make up each kind of asset.
type NewAsset = main(TwoEnded) | valve(TwoEnded) | supply(OneEnded)
NewAsset is Json { tag = :member("kind") }

data TwoEnded { id: AssetId, ends: [Junction; 2] }
  where ends[0] != ends[1], "a main or a valve has two different ends"

data OneEnded { id: AssetId, ends: [Junction; 1] }

fn NewAsset.id(self) -> AssetId {
  match self {
    :main(new) | :valve(new) => new.id
    :supply(new) => new.id
  }
}

fn NewAsset.asset(self) -> Asset {
  match self {
    :main(new) => Asset { kind: :main, ends: copy new.ends[..] }
    :valve(new) => Asset { kind: :valve, ends: copy new.ends[..] }
    :supply(new) => Asset { kind: :supply, ends: copy new.ends[..] }
  }
}

data Batch is Json { assets: List<NewAsset> } where assets.size <= 5_000, "has over 5,000 assets"

// A batch is one change, so no pack sees a main that's been cut before its new valve is in.
fn save(staff: RecordsStaff, request: Request, batch: Batch) -> Response {
  ids = Set.of(batch.assets.map(new => new.id()))
  error.check(ids.size == batch.assets.size, "an id is listed twice", code: "repeated_id")

  database.write(request, staff.caller, (state, tx) => {
    check_records_staff(tx)
    spec before = state.network.assets
    for at, new in batch.assets {
      invariant every id: AssetId {
        if before.row(id) is some(was) { state.network.assets.row(id)?.kind == was.kind }
      }

      if not state.network.save(new.id(), new.asset()) {
        fail refusals.kind_changed("assets[{at}].kind")
      }
    }

    http.empty(204)
  })
}

data AssetPage is Json { assets: List<AssetView>, next: Text? }

fn list(_: SignedIn<Text>, request: Request, wanted: PageRequest) -> AssetPage {
  database.read(request, state => {
    rows = state.network.assets.all()
    page = rows.page(wanted.from, wanted.limit, (id, asset) => asset_view(state, id, asset))
    AssetPage { assets: page.items, next: page.next }
  })
}

fn show(_: SignedIn<Text>, request: Request, id: AssetId) -> AssetView {
  database.read(request, state => asset_view(state, id, error.found(state.network.assets.get(id))))
}

fn remove(staff: RecordsStaff, request: Request, id: AssetId) -> Response {
  database.write(request, staff.caller, (state, tx) => {
    check_records_staff(tx)
    if not state.network.assets.has(id) { fail error.not_found() }
    if state.has_break_on(id) {
      fail error.conflict("the asset has an open break", code: "open_break")
    }

    if state.holds.is_held(id) {
      fail error.conflict("a break still holds the valve", code: "still_held")
    }

    state.network.remove(id)
    state.archive.unlink_asset(id)
    http.empty(204)
  })
}

// Any crew may say that a valve is stuck, since that only makes a trace go further.
fn mark_stuck(caller: SignedIn<Text>, request: Request, id: AssetId) -> Response {
  database.write(request, caller, (state, tx) => {
    if not state.network.assets.has(id) { fail error.not_found() }
    if not state.network.mark_stuck(id, tx.now) {
      fail error.conflict("only a valve can be stuck", code: "not_a_valve")
    }

    http.empty(204)
  })
}

fn mark_repaired(staff: RecordsStaff, request: Request, id: AssetId) -> Response {
  database.write(request, staff.caller, (state, tx) => {
    check_records_staff(tx)
    if not state.network.assets.has(id) { fail error.not_found() }
    if state.network.stuck_since.has(id) and state.has_break_on(id) {
      fail error.conflict("the valve has an open break", code: "open_break")
    }

    state.network.mark_repaired(id)
    http.empty(204)
  })
}
