// What shutting off a section does to the rest of the network, given the valves that are held.
import ./holds { Holds }
import ./network { AssetId, in_byte_order, is_in_byte_order, Junction, Network }
import ./trace { lists_only_its_own, Zone }
import ./water { has_water, Layout, loses_water }

pub data Effects { goes_dry: List<AssetId>, fed_valves: List<AssetId> }

// Whether this is what happens outside the section when the shut valves go from `before` to
// `after`.
pub spec fn Effects.are_for(
  self,
  network: Network,
  before: [AssetId],
  after: [AssetId],
  section: Zone,
) -> Bool {
  opaque
  is_in_byte_order(@goes_dry)
    and is_in_byte_order(@fed_valves)
    and (every id: AssetId {
      @goes_dry.has(id) == (loses_water(network, before, after, id) and not section.inside.has(id))
    })
    and every id: AssetId {
      @fed_valves.has(id)
        == (section.boundary.has(id)
          and network.assets.row(id) is some(valve)
          and any end in valve.ends {
            not section.junctions.has(end) and has_water(network, after, end)
          })
    }
}

// The break's own holds don't count as shut before, so its crew's warnings last while it works.
pub fn effects(network: Network, holds: Holds, holder: Text, section: Zone) -> Effects {
  proved require lists_only_its_own(network, section)
  claim result.are_for(
    network,
    holds.valves_of_others(holder),
    holds.valves() + section.boundary,
    section,
  )

  (shut_before, shut_after) = (holds.valves_of_others(holder), holds.valves() + section.boundary)
  layout = Layout.of(network)
  (before, after) = (layout.flood(network, shut_before), layout.flood(network, shut_after))

  inside = Set.of(section.inside)
  dried = layout.dried_mains(before, after)
  prove every id: AssetId {
    dried.has(id) == loses_water(network, shut_before, shut_after, id)
  }

  goes_dry = dried.filter(id => not inside.has(id))
  fed_valves =
    section.boundary.filter(valve => layout.is_wet(after, outer_end(network, section, valve)))

  // This keeps the proof quick.
  prove every id: AssetId {
    fed_valves.has(id)
      == (section.boundary.has(id)
        and network.assets.row(id) is some(valve)
        and any end in valve.ends {
          not section.junctions.has(end) and has_water(network, shut_after, end)
        })
  }

  Effects { goes_dry: in_byte_order(goes_dry), fed_valves: in_byte_order(fed_valves) }
}

fn outer_end(network: Network, section: Zone, valve: AssetId) -> Junction {
  proved require lists_only_its_own(network, section) and section.boundary.has(valve)
  claim network.assets.row(valve) is some(asset) and every end: Junction {
    (asset.ends.has(end) and not section.junctions.has(end)) == (end == result)
  }

  ends = network.asset(valve).ends
  if section.junctions.has(ends[0]) { ends[1] } else { ends[0] }
}
