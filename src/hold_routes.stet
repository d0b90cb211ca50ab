// The routes by which crews say which valves they are shutting and releasing, and the outage that
// comes of it.
import error
import json { Json }
import server/http { Request, Response, SignedIn }
import server/verbs { Verbs }
import ./break_routes { whole_network_read }
import ./holds { Holds, Instructions }
import ./network { AssetId, Network }
import ./outage
import ./refusals
import ./state { database }

pub fn add_routes(edit router: http.Router<Text>) {
  router.write("POST /breaks/:id/shut", shut_valves)
  router.write("POST /breaks/:id/release", release_valves)
  router.with(whole_network_read, group => group.read("GET /outage", show_outage))
}

data Valves is Json { valves: List<AssetId> } where valves.size <= 500, "has over 500 valves"

fn shut_valves(caller: SignedIn<Text>, request: Request, id: Str, sent: Valves) -> Response {
  database.write(request, caller, (state, _) => {
    if not state.breaks.has(id) { fail error.not_found() }
    for at, valve in sent.valves {
      check_valve(state.network, valve, at)

      // A valve may become stuck between a request whose reply was lost and its repeat.
      if state.network.stuck_since.has(valve) and not state.holds.pairs.has((id, valve)) {
        fail refusals.stuck_valve("valves[{at}]")
      }
    }

    state.holds.add(id, sent.valves)
    http.empty(204)
  })
}

// The default is for reading a reply that an older build stored under an idempotency key.
data Released is Json {
  open: List<AssetId>,
  leave_shut: List<AssetId>,
  not_held: List<AssetId> = [],
}

fn released(holds: Holds, valves: [AssetId], not_held: List<AssetId>) -> Response {
  Instructions { open, leave_shut } = holds.instructions_for(valves)
  http.json_of(200, Released { open, leave_shut, not_held })
}

pub fn release_valves(caller: SignedIn<Text>, request: Request, id: Str, sent: Valves) -> Response {
  response = database.write(request, caller, (state, _) => {
    if not state.breaks.has(id) { fail error.not_found() }
    for at, valve in sent.valves { check_valve(state.network, valve, at) }

    not_held = state.holds.release(id, sent.valves)
    released(state.holds, sent.valves, not_held)
  })

  if not response.is_repeat { return response }

  // The response that was stored under this idempotency key may say to open a valve that has been
  // shut again since, so only its warning is sent again.
  stored = response.bytes() else panic("a stored response has a body")
  first = json.decode<Released>(stored) catch _ { panic("the stored response is a release's") }
  released(database.state().holds, sent.valves, first.not_held)
}

// `at` is the id's position in the request.
fn check_valve(network: Network, id: AssetId, at: Size) {
  asset = network.assets.get(id) else fail refusals.unknown_asset("valves[{at}]")
  if asset.kind != :valve { fail refusals.not_a_valve("valves[{at}]") }
}

fn show_outage(_: SignedIn<Text>, request: Request) -> Response {
  database.read(request, state => http.json_of(200, outage.build(state)))
}
