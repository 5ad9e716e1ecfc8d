// Guesses which order of the bonds is the cheapest to sweep in. No answer depends on that, so all
// of this is free to change.
import ./network { Network }
import ./numbering_order
import ./order { Order }
import ./sweep

// A sweep that costs less than this takes no longer than searching for a better one.
const negligible_cost = 4_000_000.0

// What orders are ranked by. An estimate makes too much of a flux line, so this is halfway to the
// one without it.
fn score(network: Network, order: Order, max_defects: Size) -> F64 {
  without_line = sweep.estimate(Network { ..network, flux: none }, order, max_defects)
  sweep.estimate(network, order, max_defects).sqrt() * without_line.sqrt()
}

// The orders that might be cheaper than the numbering's. That knows only the user's own pins, so if
// others follow from those, its own search is worth another try too.
fn rivals(network: Network, max_defects: Size) -> List<Order> {
  pinned = sweep.with_implied_pins(network, max_defects)
  leads: List<Size?> = if pinned == network { [1, 2] } else { [none, 1, 2] }
  leads.map(lead => numbering_order.search(pinned, lead))
}

// Examples cost more in any order but the numbering's, so another has to be this much cheaper.
const least_gain = 1.2

// The cheapest order to count in.
pub fn cheapest_order(network: Network, numbering: Order, max_defects: Size) -> Order {
  var best = copy numbering
  if sweep.estimate(network, numbering, max_defects) < negligible_cost { return best }

  var to_beat = score(network, numbering, max_defects) / least_gain
  for order in rivals(network, max_defects) {
    order_score = score(network, order, max_defects)
    if order_score < to_beat { (best, to_beat) = (order, order_score) }
  }

  best
}

// About how many sweeps in the cheapest order cost as much as one in the numbering's.
fn cost_ratio(network: Network, numbering: Order, cheapest: Order, max_defects: Size) -> F64 {
  sweep.estimate(network, numbering, max_defects) / sweep.estimate(network, cheapest, max_defects)
}

// Whether a sweep in the numbering's order would save time, if `lookups` arrangements are asked for
// by number.
pub fn numbering_pays(
  network: Network,
  numbering: Order,
  cheapest: Order,
  max_defects: Size,
  lookups: Int,
) -> Bool {
  // In any other order, a lookup goes through the diagram for each free bond. That shrinks so fast
  // that it's about a sweep for every 96, or for twice as many if a flux line slows the sweep.
  free_bonds = sweep.with_implied_pins(network, max_defects).bonds.count(bond => bond.is_free())
  bonds_per_sweep = if network.flux is none { 96.0 } else { 192.0 }
  sweeps = 1.0 + F64(lookups) * F64(free_bonds) / bonds_per_sweep
  cheapest != numbering and cost_ratio(network, numbering, cheapest, max_defects) <= sweeps
}

// Whether a sweep in the cheapest order would add little to one in the numbering's.
pub fn is_far_cheaper(
  network: Network,
  numbering: Order,
  cheapest: Order,
  max_defects: Size,
) -> Bool {
  cost_ratio(network, numbering, cheapest, max_defects) > 8.0
}
