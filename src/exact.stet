// What it means for a diagram to be exact for a network.
part exact_lemmas, flux_lemmas

import ./arrangement { defect_count, is_arrangement, is_candidate }
import ./diagram {
  Layer, node_after, paths_before, paths_choosing, paths_from, root_paths_choosing,
}
import ./flux { Axis, FluxRule, any_flux, carried, flux_along, net_after, net_of }
import ./narrowing { narrows }
import ./network { End, Network, Shift }
import ./numbering { is_earlier }
import ./order { Order }
import ./placings {
  count_up_to, count_near_up_to, count_with_defects, each_placing_is_listed_once, has_at_most,
  placings,
}
import ./spread { Query }

// A way to put one hydrogen on each bond, if it's as long as the network's bonds.
pub spec data Placing { ends: List<End> }

// Whether the paths from root d are the network's arrangements with d defects: each one of those,
// and nothing else. There's a root for each d up to `max_defects`.
pub spec fn is_exact(layers: [Layer], network: Network, order: Order, max_defects: Int) -> Bool {
  layers.size == network.bonds.size
    and order.positions.size == network.bonds.size
    and layers.first() is some(roots)
    and roots.size == max_defects + 1
    and every placing: Placing {
      every root in 0..roots.size {
        placing.ends.size != network.bonds.size
          or (node_after(layers, root, order.choices(placing.ends)) == 0)
            == is_arrangement(network, placing.ends, root)
      }
    }
}

// The same, but for any flux line, which these paths ignore.
pub spec fn has_candidates(
  layers: [Layer],
  network: Network,
  order: Order,
  max_defects: Int,
) -> Bool {
  layers.size == network.bonds.size
    and order.positions.size == network.bonds.size
    and layers.first() is some(roots)
    and roots.size == max_defects + 1
    and every placing: Placing {
      every root in 0..roots.size {
        placing.ends.size != network.bonds.size
          or (node_after(layers, root, order.choices(placing.ends)) == 0)
            == is_candidate(network, placing.ends, root)
      }
    }
}
