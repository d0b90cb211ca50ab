// What shutting off a section does to the rest of the network, given the valves that are held.
import ./holds { Holds }
import ./network { AssetId, Network }
import ./trace { Zone }
import ./water { Layout }

// Both lists are in byte order.
pub data Effects { goes_dry: List<AssetId>, fed_valves: List<AssetId> }

// The break's own holds don't count as shut before, so its crew's warnings last while it works.
pub fn effects(network: Network, holds: Holds, holder: Text, section: Zone) -> Effects {
  layout = Layout.of(network)
  before = layout.flood(network, holds.valves_of_others(holder))
  after = layout.flood(network, holds.valves() + section.boundary)
  inside = Set.of(section.inside)
  Effects {
    goes_dry: layout.dried_mains(before, after).filter(id => not inside.has(id)),
    fed_valves: section.boundary
      .filter(valve => {
        network.asset(valve).ends
          .any(end => layout.is_wet(after, end) and not section.junctions.has(end))
      })
      .sorted(),
  }
}
