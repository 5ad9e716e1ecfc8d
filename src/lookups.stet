// Chooses whether a census sweeps in the cheapest order, or in the numbering's. That makes lookups
// quick, but can take far more memory. The choice changes no answer, so it's free to change, as
// long as the lookups keep within their memory.
part of census

// How many arrangements will be asked for by number. Making those quick may take `spare_bytes` of
// memory, or `max_growth` times what the counts alone need if that's more.
pub data Lookups { count: Int = 0, spare_bytes: Int = 3_000_000_000 }

const max_growth = 4

// Whether they may take this many bytes. `counts_need` says whether the counts alone need some
// number of bytes. It can be slow, so it's only asked where that matters.
fn Lookups.may_take(self, bytes: Int, counts_need: fn(Int) -> Bool) -> Bool {
  bytes <= @spare_bytes or counts_need(bytes.ceil_div(max_growth))
}

// Where the two orders cost much the same, one sweep in the numbering's serves for the lookups too.
// Otherwise the counts don't wait for that sweep, which is left to `ready_for`.
fn Census.in_either_order(
  take network: Network,
  defect_allowance: DefectRange,
  take order: Order,
  take cheapest: Order,
  lookups: Lookups,
  on_need: fn(Need),
) -> Census {
  claim result.network == old network and result.defect_allowance == defect_allowance
  claim result.order == old order

  max_defects = most_defects(network, defect_allowance)
  if order_costs.numbering_pays(network, order, cheapest, max_defects, lookups.count)
      and not order_costs.is_far_cheaper(network, order, cheapest, max_defects) {
    var probe = Probe(network, cheapest, max_defects)
    numbered = Census.within_memory(network, defect_allowance, order, lookups, on_need, bytes => {
      probe.reaches(bytes)
    })

    if take numbered is some(census) { return census }
  }

  Census.with_orders(network, defect_allowance, order, cheapest, on_need)
}

// Returns a census that gives the same answers. If that pays and fits in memory, it has been swept
// again in the numbering's order, which makes the lookups quick.
pub fn Census.ready_for(take self, lookups: Lookups, on_need: fn(Need) = ignore_need) -> Census {
  claim result.network == old @network and result.defect_allowance == old @defect_allowance
  claim result.order == old @order

  max_defects = most_defects(@network, @defect_allowance)
  if not order_costs.numbering_pays(@network, @order, @sweep_order, max_defects, lookups.count) {
    return self
  }

  // The diagram is dropped to make room. Building it again costs less than the slow lookups.
  counts_bytes = @diagram.bytes
  (network, defect_allowance, order, cheapest) = @without_diagram()
  Census.within_memory(network, defect_allowance, order, lookups, on_need, bytes => {
    counts_bytes >= bytes
  }) else Census.with_orders(network, defect_allowance, order, cheapest)
}

fn Census.without_diagram(take self) -> (Network, DefectRange, Order, Order) {
  (@network, @defect_allowance, @order, @sweep_order)
}

data TooLarge {}

// Sweeps in the numbering's order, and gives up if that would take more memory than the lookups
// may. The orders' estimated costs can't settle this, since they can be far too high, and leave out
// the memory of counts past 64 bits.
fn Census.within_memory(
  network: Network,
  defect_allowance: DefectRange,
  order: Order,
  lookups: Lookups,
  on_need: fn(Need),
  counts_need: fn(Int) -> Bool,
) -> Census? {
  claim if result is some(census) {
    census.network == network
      and census.defect_allowance == defect_allowance
      and census.order == order
  }

  Census.with_orders(network, defect_allowance, order, order, on_need, bytes => {
    if not lookups.may_take(bytes, counts_need) { fail TooLarge {} }
  }) catch _ {
    none
  }
}
