// The routes by which crews say which valves they are shutting and releasing, and the outage that
// comes of it.
import error
import json { Json }
import server/http { Request, Response, SignedIn }
import server/verbs { Verbs }
import ./network { AssetId, Network }
import ./outage
import ./state { database }
import ./views

pub fn add_routes(edit router: http.Router<Text>) {
  router.write("POST /breaks/:id/shut", shut_valves)
  router.write("POST /breaks/:id/release", release_valves)

  // Like a pack, this reads the whole network, and is needed most when the server is busy.
  outages = http.Options { memory: 1 << 30, slow: :finish }
  router.with(outages, group => group.read("GET /outage", show_outage))
}

data Valves is Json { valves: List<AssetId> } where valves.size <= 500, "has over 500 valves"

fn shut_valves(caller: SignedIn<Text>, request: Request, id: Str, sent: Valves) -> Response {
  database.write(request, caller, (state, _) => {
    if not state.breaks.has(id) { fail error.not_found() }
    for at, valve in sent.valves {
      check_valve(state.network, valve, at)

      // A valve may become stuck between a request whose reply was lost and its repeat.
      if state.network.stuck_since.has(valve) and not state.holds.pairs.has((id, valve)) {
        refusal = error.conflict("a stuck valve can't be shut", code: "stuck_valve")
        fail error.with_field(refusal, "valves[{at}]")
      }
    }

    state.holds.add(id, sent.valves)
    http.empty(204)
  })
}

pub fn release_valves(caller: SignedIn<Text>, request: Request, id: Str, sent: Valves) -> Response {
  response = database.write(request, caller, (state, _) => {
    if not state.breaks.has(id) { fail error.not_found() }
    for at, valve in sent.valves { check_valve(state.network, valve, at) }

    state.holds.release(id, sent.valves)
    http.json_of(200, state.holds.instructions_for(sent.valves))
  })

  if not response.is_repeat { return response }

  // The response that was stored under this idempotency key may say to open a valve that has been
  // shut again since.
  http.json_of(200, database.state().holds.instructions_for(sent.valves))
}

// `at` is the id's position in the request.
fn check_valve(network: Network, id: AssetId, at: Size) {
  asset = network.assets.get(id) else fail views.unknown_asset("valves[{at}]")
  if asset.kind != :valve {
    refusal = error.conflict("only a valve can be held", code: "not_a_valve")
    fail error.with_field(refusal, "valves[{at}]")
  }
}

fn show_outage(_: SignedIn<Text>, request: Request) -> Response {
  database.read(request, state => http.json_of(200, outage.build(state)))
}
