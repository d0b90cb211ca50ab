// The routes for reported breaks, and their packs.
import error
import json { Json }
import server/http { Created, Reply, Request, Response, SignedIn }
import server/verbs { Verbs }
import ./manifest
import ./network { AssetId }
import ./refusals
import ./state { Break, database, Note }
import ./views { break_view, BreakView, PageRequest }

// The options for a pack and for the outage. Each reads the whole network, and may describe all of
// it. They're needed most just when the server is busy, so it lets them finish.
pub const whole_network_read = http.Options { memory: 1 << 30, slow: :finish }

pub fn add_routes(edit router: http.Router<Text>) {
  router.write("POST /breaks", report)
  router.read("GET /breaks", list)
  router.write("POST /breaks/:id/correct", correct)
  router.write("DELETE /breaks/:id", close)
  router.with(whole_network_read, group => group.read("GET /breaks/:id/pack", show_pack))
}

data Report is Json { asset: AssetId, note: Note = "" }

fn report(caller: SignedIn<Text>, request: Request, sent: Report) -> Response {
  database.write(request, caller, (state, tx) => {
    if not state.network.assets.has(sent.asset) { fail refusals.unknown_asset() }

    id = tx.new_id()
    reported = Break { asset: sent.asset, note: sent.note, reported_at: tx.now }
    state.report_break(id, reported)
    Created(break_view(state, id, reported)).respond()
  })
}

data BreakPage is Json { breaks: List<BreakView>, next: Text? }

fn list(_: SignedIn<Text>, request: Request, wanted: PageRequest) -> BreakPage {
  database.read(request, state => {
    rows = state.breaks.all()
    page = rows.page(wanted.from, wanted.limit, (id, reported) => break_view(state, id, reported))
    BreakPage { breaks: page.items, next: page.next }
  })
}

// A field that's left out keeps its value. As in a report, neither may be null.
data Correction { asset: AssetId?, note: Note? }
Correction is Json { null_is_none = false }

fn correct(caller: SignedIn<Text>, request: Request, id: Str, sent: Correction) -> Response {
  database.write(request, caller, (state, tx) => {
    if not state.breaks.has(id) { fail error.not_found() }
    if sent.asset is some(asset) and not state.network.assets.has(asset) {
      fail refusals.unknown_asset()
    }

    corrected = state.correct_break(id, sent.asset, sent.note, tx.now)
    http.json_of(200, break_view(state, id, corrected))
  })
}

fn close(caller: SignedIn<Text>, request: Request, id: Str) -> Response {
  database.write(request, caller, (state, _) => {
    if not state.breaks.has(id) { fail error.not_found() }
    if state.holds.is_holder(id) {
      fail error.conflict("the break still holds a valve", code: "still_held")
    }

    state.close_break(id)
    http.empty(204)
  })
}

data Tablet is http.Query { allowance: Size }

// A pack isn't saved, so it always reflects the latest stuck valves and files.
fn show_pack(_: SignedIn<Text>, request: Request, id: Str, tablet: Tablet) -> Response {
  now = Clock.now()
  database.read(request, state => {
    // The JSON is written here too, where other requests get their turns.
    reported = error.found(state.breaks.get(id))
    http.json_of(200, manifest.build(state, id, reported, tablet.allowance, now))
  })
}
