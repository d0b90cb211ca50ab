// Who is without water, for whoever answers the telephone.
import json { Json }
import ./network { AssetId, in_byte_order, is_in_byte_order }
import ./state { State }
import ./water { Layout, loses_water }

pub data Outage is Json { shut: List<AssetId>, dry: List<AssetId> }

pub fn build(state: State) -> Outage {
  // It names just the valves that are held, and just the mains that lose water by them.
  claim every valve: AssetId {
    result.shut.has(valve) == any holder: Text { state.holds.has(holder, valve) }
  }

  claim every id: AssetId {
    result.dry.has(id) == loses_water(state.network, [], result.shut, id)
  }

  claim is_in_byte_order(result.shut) and is_in_byte_order(result.dry)

  (network, shut) = (state.network, state.holds.valves())
  layout = Layout.of(network)
  (before, after) = (layout.flood(network, []), layout.flood(network, shut))
  dry = in_byte_order(layout.dried_mains(before, after))
  Outage { shut, dry }
}
