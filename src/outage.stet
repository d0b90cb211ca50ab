// Who is without water, for whoever answers the telephone.
import json { Json }
import ./network { AssetId }
import ./state { State }
import ./water { dried_mains, wet_junctions }

pub data Outage is Json { shut: List<AssetId>, dry: List<AssetId> }

pub fn build(state: State) -> Outage {
  (network, shut) = (state.network, state.holds.valves())
  Outage {
    shut,
    dry: dried_mains(network, wet_junctions(network, []), wet_junctions(network, shut)),
  }
}
