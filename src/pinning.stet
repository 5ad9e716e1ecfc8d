// Finds an arrangement by its rank in an order that's too wide to sweep in.
//
// It settles the bonds one at a time, in that order. For each, it pins the bonds so far and counts
// what's left, which a sweep can do in any order that suits it.
import big { Nat }
import ./arrangement { defect_count, is_arrangement, kept_by }
import ./exact { count_going_before, count_going_by, goes_by }
import ./flux { Axis, flux_along, net_of }
import ./network { Bond, End, Network }
import ./order { Order }
import ./placings { count_with_defects, placings }
import ./sweep

// Whether `pinned` is the network with its first bonds in this order pinned to these ends.
spec fn has_pins(pinned: Network, network: Network, order: Order, start: [End]) -> Bool {
  pinned.oxygens == network.oxygens
    and pinned.flux == network.flux
    and pinned.bonds.size == network.bonds.size == order.depths.size
    and start.size <= network.bonds.size
    and every at, bond in network.bonds {
      pinned.bonds[at].first == bond.first
        and pinned.bonds[at].second == bond.second
        and pinned.bonds[at].shift == bond.shift
        and (bond.pin is none or pinned.bonds[at].pin == bond.pin)
        and pinned.bonds[at].pin
          == if order.depths[at] < start.size { start.get(order.depths[at]) } else { bond.pin }
    }
}

proof fn pins_choose(pinned: Network, network: Network, order: Order, defects: Int, start: [End]) {
  require has_pins(pinned, network, order, start)
  claim count_with_defects(pinned, defects) == count_going_by(network, order, defects, start)

  prove every ends in placings(network.bonds.size) {
    is_arrangement(pinned, ends, defects) == goes_by(network, order, ends, defects, start)
  } by {
    prove every oxygen: Int {
      kept_by(pinned, ends, oxygen) == kept_by(network, ends, oxygen)
    }

    prove defect_count(pinned, ends) == defect_count(network, ends)
    prove every axis: Axis {
      flux_along(pinned, ends, axis) == flux_along(network, ends, axis)
    }

    prove net_of(pinned, ends) == net_of(network, ends)
  }
}

// The number of arrangements that have exactly this many defects.
fn count(network: Network, sweep_order: Order, defects: Size) -> Nat {
  claim result.value() == count_with_defects(network, defects)

  // A pinned bond costs least at the start, while there are hardly any states.
  order = Order(sweep_order.positions.sorted_by(position => network.bonds[position].is_free()))
  diagram = sweep.build(network, order, defects)
  proof exact.root_counts_are_exact(diagram.layers, network, order, defects, defects)
  diagram.root_counts()[defects].to_nat()
}

// Of the arrangements with this many defects, returns the one that has `rank` others before it in
// `order`. It takes a sweep for each bond that isn't pinned, though they shrink as the pins grow.
pub fn find(
  network: Network,
  order: Order,
  sweep_order: Order,
  defects: Size,
  take rank: Nat,
) -> List<End> {
  proved require order.positions.size == network.bonds.size
  proved require rank.value() < count_with_defects(network, defects)
  claim is_arrangement(network, result, defects)
  claim count_going_before(network, order, defects, order.choices(result)) == old rank.value()

  var pinned = copy network, start = List<End>()
  for depth, position in order.positions {
    invariant start.size == depth and has_pins(pinned, network, order, start)
    invariant rank.value() < count_going_by(network, order, defects, start)
    invariant count_going_before(network, order, defects, start) + rank.value() == old rank.value()

    proof exact.next_choice_counts(network, order, defects, start)
    if network.bonds[position].pin is some(end) {
      proof pin_leaves_no_choice(network, order, defects, start, end)
      start.push(end)
      continue
    }

    pinned.bonds[position].pin = :first
    proof pins_choose(pinned, network, order, defects, start + [:first])
    if rank.checked_sub(count(pinned, sweep_order, defects)) is some(rest) {
      rank = rest
      pinned.bonds[position].pin = :second
      start.push(:second)
    } else {
      start.push(:first)
    }
  }

  ends = order.depths.map(depth => start[depth])
  prove order.choices(ends) == start
  proof exact.all_choices_are_one_placing(network, order, defects, ends)
  ends
}

proof fn pin_leaves_no_choice(
  network: Network,
  order: Order,
  defects: Int,
  start: [End],
  end: End,
) {
  require start.size < order.positions.size == network.bonds.size
  require network.bonds[order.positions[start.size]].pin == end
  claim count_going_by(network, order, defects, start + [end.opposite()]) == 0
}
