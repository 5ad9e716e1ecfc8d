// Estimates how many nodes a sweep would have, so that orders can be compared without trying them.
part of sweep

// The outlooks that an open oxygen might have, with 0 for one that's certain to be a defect.
data Prospects { outlooks: List<Outlook>, bonds_left: UpToFour }

// Brings the prospects of the oxygen's slot up to date. A closed oxygen has none.
fn Touch.foresee(self, edit open: Map<Size, Prospects>) {
  earlier = open.swap_remove(@slot)?.outlooks else [@opening else panic("it opens or is open")]
  if @bonds_left == 0 { return }

  var outlooks = List<Outlook>()
  for before in earlier {
    for hydrogens in 0..=1 {
      outlooks.push_unique((before >> hydrogens) & anything(@bonds_left))
    }
  }

  open[@slot] = Prospects { outlooks, bonds_left: @bonds_left }
}

// How many states a layer would have, if its open oxygens had no say in each other's outlooks.
fn state_count(open: Map<Size, Prospects>, max_defects: Size) -> F64 {
  // `ways[k]` counts the ways to fill the slots that take k defects.
  var ways: List<F64> = [1.0]
  for _, oxygen in open {
    sound = F64(oxygen.outlooks.count(outlook => outlook != 0))

    // A defect accepts anything, so it's only told apart if no sound outlook does.
    shows_defect = oxygen.outlooks.has(0) and not oxygen.outlooks.has(anything(oxygen.bonds_left))
    if shows_defect and ways.size <= max_defects { ways.push(0.0) }
    for defects in reverse 0..ways.size {
      ways[defects] *= sound
      if shows_defect and defects > 0 { ways[defects] += ways[defects - 1] }
    }
  }

  // Any number of the defects that are left may be still to come.
  var count = 0.0
  for defects, each in ways { count += each * F64(max_defects - defects + 1) }
  count
}

// For none of these bonds, the first one, the first two and so on: about how many unpinned loops
// they close that wind around the cell along this axis. Only such a loop can change the flux and
// leave the outlooks as they were.
fn windings(bonds: [Bond], axis: Axis) -> List<Int> {
  // The cell in which the bonds first come to each oxygen.
  var cells = Map<Size, i128>(), loops = 0, counts: List<Int> = [0]
  for bond in bonds {
    if bond.pin is none {
      shift = i128(cells_along(bond.shift, axis))
      start = cells.get(bond.second).map(cell => cell - shift) else 0
      reached = cells.get_or_insert(bond.first, start) + shift
      if cells.get_or_insert(bond.second, reached) != reached { loops += 1 }
    }

    counts.push(loops)
  }

  counts
}

// For each layer, about how many nodes the flux line splits each one into. Along an axis, the
// decided bonds can add up to only so many fluxes, and the others can make up for only so many.
fn flux_splits(network: Network, order: Order) -> List<F64> {
  var splits = List.filled(network.bonds.size, 1.0)
  rule = network.flux else return splits
  bonds = order.positions.map(position => network.bonds[position])
  for axis in Axis.all {
    if rule.along(axis) is :anything { continue }
    (decided, left) = (windings(bonds, axis), windings(bonds.reversed(), axis))
    for depth, edit split in splits {
      split *= F64(1 + min(decided[depth + 1], left[bonds.size - depth - 1]))
    }
  }

  splits
}

// About the most nodes that `build` can come to. It's too high for a fully bonded network, whose
// oxygens limit each other, and far too high if that has a flux line.
pub fn estimate(network: Network, order: Order, max_defects: Size) -> F64 {
  require order.positions.size == network.bonds.size, network.bonds.size > 0

  pinned = with_implied_pins(network, max_defects)
  splits = flux_splits(pinned, order)
  var open = Map<Size, Prospects>(), nodes = 0.0
  for depth, step in plan(pinned, order).steps {
    if step.touches is some((first, second)) {
      first.foresee(edit open)
      second.foresee(edit open)
    }

    nodes += state_count(open, max_defects) * splits[depth]
  }

  nodes
}
