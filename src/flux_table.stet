// Counts a network's arrangements by their defects and their flux.
import ./count { Count }
import ./diagram { Layer, arc_bytes }
import ./exact { has_candidates }
import ./flux { Flux, FluxRule, Net, any_flux }
import ./memory { Need }
import ./network { Network, Shift }
import ./order { Order }
import ./placings { count_with_defects, count_with_flux }
import ./spread { Query, Share, Spread, are_spreads, is_spread }
import ./sweep

pub data Row { defects: Size, flux: Flux, count: Count }

// Whether the network's flux line, if it has one, accepts this flux.
pub spec fn is_wanted(network: Network, found: Flux) -> Bool {
  (network.flux else any_flux).accepts(found.net())
}

// Whether some arrangements have its defects and flux, and it has the number that a flux line for
// that flux gives.
pub spec fn Row.is_right(self, network: Network) -> Bool {
  is_wanted(network, @flux) and 0 < @count.value() == count_with_flux(network, @defects, @flux)
}

// Whether they're in order of their defects and then their flux, and no two have the same.
pub spec fn are_sorted(rows: [Row]) -> Bool {
  every at, row in rows {
    every earlier in 0..at {
      (rows[earlier].defects, rows[earlier].flux) < (row.defects, row.flux)
    }
  }
}

// How many arrangements these rows have with this many defects.
pub spec fn sum_for(rows: [Row], defects: Int) -> Int {
  rows.sum(row => if row.defects == defects { row.count.value() } else { 0 })
}

// Whether they leave out no flux that an arrangement with this many defects has.
pub spec fn are_complete(rows: [Row], network: Network, defects: Int) -> Bool {
  every found: Flux {
    if is_wanted(network, found) and count_with_flux(network, defects, found) > 0 {
      any row in rows { row.defects == defects and row.flux == found }
    }
  }
}

// Returns a row for each combination that some arrangement with `min_defects` to `max_defects` has.
// It sweeps without the flux line, since narrowing to a range of fluxes splits nodes that would
// then repeat each other's counts.
pub fn rows(
  network: Network,
  order: Order,
  min_defects: Size,
  max_defects: Size,
  on_need: fn(Need),
) -> List<Row> {
  claim are_sorted(result)
  claim every row in result {
    min_defects <= row.defects <= max_defects and row.is_right(network)
  }

  claim every defects in min_defects..max_defects + 1 {
    sum_for(result, defects) == count_with_defects(network, defects)
      and are_complete(result, network, defects)
  }

  layers = sweep.lay_out(network, order, max_defects, arc_bytes, on_need)
  shifts = order.shifts(network)
  spreads = spread.of_roots(layers, shifts, on_need)
  var found = List<Row>()
  for defects in min_defects..spreads.size {
    invariant are_sorted(found)
    invariant every row in found {
      min_defects <= row.defects < defects and row.is_right(network)
    }

    invariant every fewer in min_defects..defects {
      sum_for(found, fewer) == count_with_defects(network, fewer)
        and are_complete(found, network, fewer)
    }

    proof spread_is_exact(layers, network, order, max_defects, shifts, spreads, defects)
    found.append(rows_of(defects, spreads[defects], network.flux else any_flux))
  }

  found
}

// The rows for the shares that the rule accepts.
fn rows_of(defects: Size, shares: [Share], rule: FluxRule) -> List<Row> {
  proved require is_spread(shares)
  claim are_sorted(result)
  claim every row in result {
    row.defects == defects
      and rule.accepts(row.flux.net())
      and 0 < row.count.value() == asking(row.flux.rule()).count_in(shares)
  }

  claim every wanted: Flux {
    if rule.accepts(wanted.net()) and asking(wanted.rule()).count_in(shares) > 0 {
      any row in result { row.flux == wanted }
    }
  }

  claim every each: Int {
    sum_for(result, each) == if each == defects { asking(rule).count_in(shares) } else { 0 }
  }

  var found = List<Row>()
  for at, share in shares {
    invariant every row in found {
      row.defects == defects and every later in at..shares.size { row.flux < shares[later].flux }
    }

    invariant sum_for(found, defects) == asking(rule).count_in(shares[..at])

    proof share_is_alone(shares, at)
    if rule.has(share.flux) {
      found.push(Row { defects, flux: share.flux, count: share.count })
    }
  }

  found
}

// Asks for the whole paths that this rule accepts.
spec fn asking(rule: FluxRule) -> Query { Query { rule, before: Net { x: 0, y: 0, z: 0 } } }

proof fn share_is_alone(shares: [Share], at: Size) {
  require is_spread(shares), at < shares.size

  spec query = asking(shares[at].flux.rule())
  claim query.count_in(shares) == shares[at].count.value()
}

proof fn spread_is_exact(
  layers: [Layer],
  network: Network,
  order: Order,
  max_defects: Int,
  shifts: [Shift],
  spreads: [Spread],
  root: Size,
) {
  require has_candidates(layers, network, order, max_defects), order.has_shifts(network, shifts)
  require are_spreads(spreads, layers, shifts, 0), root < spreads.size
  claim asking(network.flux else any_flux).count_in(spreads[root])
    == count_with_defects(network, root)
  claim every wanted: Flux {
    asking(wanted.rule()).count_in(spreads[root]) == count_with_flux(network, root, wanted)
  }

  exact.asked_paths_are_arrangements(layers, network, order, max_defects, shifts, root, [])
  prove every wanted: Flux {
    asking(wanted.rule()).count_in(spreads[root]) == count_with_flux(network, root, wanted)
  } by {
    other = Network { ..network, flux: wanted.rule() }
    exact.candidates_ignore_the_line(layers, network, order, max_defects, wanted.rule())
    exact.asked_paths_are_arrangements(layers, other, order, max_defects, shifts, root, [])
  }
}
