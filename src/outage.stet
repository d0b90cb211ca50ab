// Who is without water, for whoever answers the telephone.
import json { Json }
import ./network { AssetId }
import ./state { State }
import ./water { Layout }

pub data Outage is Json { shut: List<AssetId>, dry: List<AssetId> }

pub fn build(state: State) -> Outage {
  (network, shut) = (state.network, state.holds.valves())
  layout = Layout.of(network)
  Outage { shut, dry: layout.dried_mains(layout.flood(network, []), layout.flood(network, shut)) }
}
