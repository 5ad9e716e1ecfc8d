// Finds an arrangement by its rank in an order that's too wide to sweep in.
//
// It settles the bonds one at a time, in that order. For each, it counts the arrangements that are
// left with the hydrogen at its first end, and then cuts the diagram down to the end that the rank
// calls for. That works whatever order the diagram is in. It adds no pins, but its proof sees each
// cut as one, since what's left is the diagram of the network with that bond pinned.
import big { Nat }
import ./arrangement { is_arrangement }
import ./diagram { Diagram, Layer, arc_bytes, node_after, paths_choosing, paths_from }
import ./exact { Placing, count_going_before, count_going_by, goes_by, is_exact }
import ./memory { Need }
import ./network { End, Network }
import ./order { Order }
import ./placings { count_with_defects, placings }
import ./restricting { restrict, restricts }

// Whether `pinned` is the network with more pins among its first bonds in this order, which leave
// just those of the arrangements with this many defects that begin with `start`.
spec fn has_pins(
  pinned: Network,
  network: Network,
  order: Order,
  defects: Size,
  start: [End],
) -> Bool {
  pinned.is_alike_but_for_pins(network)
    and start.size <= network.bonds.size == order.depths.size
    and (every at, bond in network.bonds {
      order.depths[at] < start.size or pinned.bonds[at].pin == bond.pin
    })
    and every ends in placings(network.bonds.size) {
      is_arrangement(pinned, ends, defects) == goes_by(network, order, ends, defects, start)
    }
}

// Of the arrangements with this many defects, returns the one that has `rank` others before it in
// `order`. `whole` is the network's diagram, in `sweep_order`. The need that it tells of includes
// that, as well as the diagrams that are cut from it.
pub fn find(
  network: Network,
  order: Order,
  whole: Diagram,
  sweep_order: Order,
  defects: Size,
  take rank: Nat,
  on_need: fn(Need),
) -> List<End> {
  proved require order.positions.size == network.bonds.size
  proved require has_root(whole.layers, network, sweep_order, defects)
  proved require rank.value() < count_with_defects(network, defects)
  claim is_arrangement(network, result, defects)
  claim count_going_before(network, order, defects, order.choices(result)) == old rank.value()

  var start = List<End>(), rest: Diagram? = none
  spec var pinned = network
  for depth, position in order.positions {
    invariant start.size == depth and has_pins(pinned, network, order, defects, start)
    invariant has_root((rest else whole).layers, pinned, sweep_order, defects)
    invariant rank.value() < count_going_by(network, order, defects, start)
    invariant count_going_before(network, order, defects, start) + rank.value() == old rank.value()

    proof exact.next_choice_counts(network, order, defects, start)
    if network.bonds[position].pin is some(end) {
      proof pin_leaves_no_choice(network, order, defects, start, end)
      proof only_choice_needs_no_pin(pinned, network, order, defects, start, end)
      start.push(end)
      continue
    }

    current = rest else whole
    target = sweep_order.depths[position]
    proof firsts_are_counted(current.layers, pinned, network, order, sweep_order, defects, start)
    firsts = current.count_firsts(defects, target).to_nat()
    later = rank.checked_sub(firsts)
    end: End = if later is none { :first } else { :second }
    rank = later else rank

    // Many bonds are forced by those before them, and then there's nothing to cut.
    if firsts.is_zero() or firsts == current.root_counts()[defects].to_nat() {
      proof only_choice_needs_no_pin(pinned, network, order, defects, start, end)
      start.push(end)
      continue
    }

    layers = restrict(current, defects + 1, target, end)
    proof restricting_pins(current.layers, layers, pinned, sweep_order, defects, position, end)
    proof pin_makes_the_choice(pinned, network, order, defects, start, end)
    spec pinned = pinned.with_pin(position, end)
    start.push(end)

    held = whole.bytes + (rest?.bytes else 0)
    on_need(Need { bytes: held + layers.sum(layer => layer.size) * arc_bytes })

    // The last diagram is dropped before the next gets its counts.
    rest = none
    rest = Diagram(layers, need => on_need(need.plus(whole.bytes)))
  }

  ends = order.depths.map(depth => start[depth])
  prove order.choices(ends) == start
  proof exact.all_choices_are_one_placing(network, order, defects, ends)
  ends
}

// Whether the layers are exact for the network, and go up to this many defects at least.
pub spec fn has_root(layers: [Layer], network: Network, order: Order, defects: Size) -> Bool {
  layers.first() is some(roots)
    and defects < roots.size
    and is_exact(layers, network, order, roots.size - 1)
}

proof fn firsts_are_counted(
  layers: [Layer],
  pinned: Network,
  network: Network,
  order: Order,
  sweep_order: Order,
  defects: Size,
  start: [End],
) {
  require has_pins(pinned, network, order, defects, start), start.size < order.positions.size
  require has_root(layers, pinned, sweep_order, defects)

  spec position = order.positions[start.size]
  claim paths_choosing(layers, 0, defects, sweep_order.depths[position], :first)
    == count_going_by(network, order, defects, start + [:first])
  claim paths_from(layers, 0, defects) == count_going_by(network, order, defects, start)

  most = layers[0].size - 1
  exact.root_counts_are_exact(layers, pinned, sweep_order, most, defects)
  exact.paths_choosing_are_arrangements(
    layers,
    pinned,
    sweep_order,
    most,
    defects,
    [],
    position,
    :first,
  )
  prove every ends in placings(network.bonds.size) {
    (goes_by(pinned, sweep_order, ends, defects, []) and ends.get(position) == :first)
      == goes_by(network, order, ends, defects, start + [:first])
  }
}

proof fn restricting_pins(
  layers: [Layer],
  restricted: [Layer],
  network: Network,
  order: Order,
  defects: Size,
  position: Size,
  end: End,
) {
  require has_root(layers, network, order, defects), position < network.bonds.size
  require network.bonds[position].pin is none
  require restricts(restricted, layers, order.depths[position], end)
  require restricted[0].size == defects + 1

  spec pinned = network.with_pin(position, end)
  claim has_root(restricted, pinned, order, defects)

  prove every placing: Placing {
    every root in 0..defects + 1 {
      if placing.ends.size == network.bonds.size {
        (node_after(restricted, root, order.choices(placing.ends)) == 0)
          == is_arrangement(pinned, placing.ends, root)
      }
    }
  } by {
    arrangement.pins_change_nothing_else(pinned, network, placing.ends)
  }
}

proof fn pin_leaves_no_choice(
  network: Network,
  order: Order,
  defects: Int,
  start: [End],
  end: End,
) {
  require start.size < order.positions.size == network.bonds.size
  require network.bonds[order.positions[start.size]].pin == end
  claim count_going_by(network, order, defects, start + [end.opposite()]) == 0
}

proof fn only_choice_needs_no_pin(
  pinned: Network,
  network: Network,
  order: Order,
  defects: Size,
  start: [End],
  end: End,
) {
  require has_pins(pinned, network, order, defects, start), start.size < order.positions.size
  require count_going_by(network, order, defects, start + [end.opposite()]) == 0
  claim has_pins(pinned, network, order, defects, start + [end])
}

proof fn pin_makes_the_choice(
  pinned: Network,
  network: Network,
  order: Order,
  defects: Size,
  start: [End],
  end: End,
) {
  require has_pins(pinned, network, order, defects, start), start.size < order.positions.size

  spec position = order.positions[start.size]
  spec next = pinned.with_pin(position, end)

  require network.bonds[position].pin is none

  claim has_pins(next, network, order, defects, start + [end])

  prove every ends in placings(network.bonds.size) {
    is_arrangement(next, ends, defects) == goes_by(network, order, ends, defects, start + [end])
  } by {
    arrangement.pins_change_nothing_else(next, pinned, ends)
  }
}
