// Why the flux of a diagram's paths is that of the network's arrangements.
part of exact

// What the bond at this position adds to the flux, if it's among the first `size` to be decided.
spec fn carried_by(
  network: Network,
  order: Order,
  ends: [End],
  size: Int,
  axis: Axis,
  at: Int,
) -> Int {
  if (order.depths.get(at) else 0) >= size { return 0 }
  carried(network.bonds.get(at)?.shift else Shift {}, ends.get(at) else :first, axis)
}

proof fn first_choices_add_up(
  network: Network,
  order: Order,
  shifts: [Shift],
  ends: [End],
  size: Int,
  axis: Axis,
) {
  require order.has_shifts(network, shifts), 0 <= size <= shifts.size
  decreases size
  claim net_after(shifts, order.choices(ends)[..size]).along(axis)
    == range_list(0, shifts.size).sum(at => carried_by(network, order, ends, size, axis, at))

  if size == 0 { return }
  first_choices_add_up(network, order, shifts, ends, size - 1, axis)
  sum_differs_at(
    range_list(0, shifts.size),
    order.positions[size - 1],
    at => carried_by(network, order, ends, size - 1, axis, at),
    at => carried_by(network, order, ends, size, axis, at),
  )
}

// The flux doesn't depend on the order that it's added up in.
proof fn choices_add_up(network: Network, order: Order, shifts: [Shift], ends: [End]) {
  require order.has_shifts(network, shifts), shifts.size == network.bonds.size
  claim net_after(shifts, order.choices(ends)) == net_of(network, ends)

  prove every axis: Axis {
    net_after(shifts, order.choices(ends)).along(axis) == flux_along(network, ends, axis)
  } by {
    first_choices_add_up(network, order, shifts, ends, shifts.size, axis)
  }

  prove net_after(shifts, order.choices(ends)).along(:x) == flux_along(network, ends, :x)
  prove net_after(shifts, order.choices(ends)).along(:y) == flux_along(network, ends, :y)
  prove net_after(shifts, order.choices(ends)).along(:z) == flux_along(network, ends, :z)
}

pub proof fn narrowing_is_exact(
  wide: [Layer],
  layers: [Layer],
  network: Network,
  order: Order,
  max_defects: Int,
  shifts: [Shift],
  rule: FluxRule,
) {
  require has_candidates(wide, network, order, max_defects), order.has_shifts(network, shifts)
  require narrows(layers, wide, shifts, rule), network.flux == rule
  claim is_exact(layers, network, order, max_defects)

  prove every placing: Placing {
    every root in 0..max_defects + 1 {
      if placing.ends.size == network.bonds.size {
        (node_after(layers, root, order.choices(placing.ends)) == 0)
          == is_arrangement(network, placing.ends, root)
      }
    }
  } by {
    choices_add_up(network, order, shifts, placing.ends)
  }
}

// The paths that the network's own flux line asks for are its arrangements.
pub proof fn asked_paths_are_arrangements(
  layers: [Layer],
  network: Network,
  order: Order,
  max_defects: Int,
  shifts: [Shift],
  root: Int,
  start: [End],
) {
  require has_candidates(layers, network, order, max_defects), order.has_shifts(network, shifts)
  require 0 <= root <= max_defects, start.size <= layers.size
  decreases layers.size - start.size

  spec query = Query { rule: network.flux else any_flux, before: net_after(shifts, start) }
  claim query.paths_from(layers, shifts, start.size, node_after(layers, root, start))
    == count_going_by(network, order, root, start)

  if start.size == layers.size {
    placing = Placing { ends: order.depths.map(depth => start[depth]) }
    prove order.choices(placing.ends) == start
    all_choices_are_one_placing(network, order, root, placing.ends)
    choices_add_up(network, order, shifts, placing.ends)
    return
  }

  asked_paths_are_arrangements(layers, network, order, max_defects, shifts, root, start + [:first])
  asked_paths_are_arrangements(layers, network, order, max_defects, shifts, root, start + [:second])
  next_choice_counts(network, order, root, start)
}

pub proof fn candidates_ignore_the_line(
  layers: [Layer],
  network: Network,
  order: Order,
  max_defects: Int,
  rule: FluxRule,
) {
  require has_candidates(layers, network, order, max_defects)

  spec other = Network { ..network, flux: rule }
  claim has_candidates(layers, other, order, max_defects)

  prove every placing: Placing {
    defect_count(other, placing.ends) == defect_count(network, placing.ends)
  } by {
    arrangement.defects_ignore_the_line(network, rule, placing.ends)
  }
}
