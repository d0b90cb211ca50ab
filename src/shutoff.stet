// What shutting off a section does to the rest of the network, given the valves that are held.
import ./holds { Holds }
import ./network { AssetId, Network }
import ./trace { Zone }
import ./water { dried_mains, wet_junctions }

// Both lists are in byte order.
pub data Effects { goes_dry: List<AssetId>, fed_valves: List<AssetId> }

// The break's own holds don't count as shut before, so its crew's warnings last while it works.
pub fn effects(network: Network, holds: Holds, holder: Text, section: Zone) -> Effects {
  before = wet_junctions(network, holds.valves_of_others(holder))
  after = wet_junctions(network, holds.valves() + section.boundary)
  inside = Set.of(section.inside)
  Effects {
    goes_dry: dried_mains(network, before, after).filter(id => not inside.has(id)),
    fed_valves: section.boundary
      .filter(valve => {
        network.asset(valve).ends.any(end => after.has(end) and not section.junctions.has(end))
      })
      .sorted(),
  }
}
