// All the arrangements of one network, and the answers to questions about them.
import big { Nat }
import ./diagram { Diagram, Tally }
import ./network { Network }
import ./sweep

// `depths` says which layer of the diagram decides each of the network's bonds.
pub type Census { pub readonly network: Network, diagram: Diagram, depths: List<Size> }
  where depths.size == network.bonds.size and every depth in depths { depth < diagram.layers.size }

// Counts the arrangements that have at most `defect_allowance` defects.
pub fn Census.new(take network: Network, defect_allowance: Size) -> Census {
  order: List<Size> = List.filled_by(network.bonds.size, position => position)

  // An oxygen is at most one defect, so a larger allowance changes nothing.
  diagram = sweep.build(network, order, min(defect_allowance, network.oxygens.size))
  var depths = List<Size>.filled(order.size, 0)
  for depth, position in order { depths[position] = depth }
  Census { network, diagram, depths }
}

// The number of arrangements with no defects, with one, and so on.
pub fn Census.totals_by_defects(self) -> List<Nat> {
  @diagram.root_counts().map(count => count.to_nat())
}

// The number of arrangements.
pub spec fn Census.size(self) -> Int { @diagram.path_count() }

pub fn Census.total(self) -> Nat {
  claim result.value() == @size()

  @diagram.total()
}

// Returns the two directional counts of each bond, in the network's order.
pub fn Census.tallies(self) -> List<Tally> {
  claim result.size == @network.bonds.size
  claim every tally in result { tally.first.value() + tally.second.value() == @size() }

  by_depth = @diagram.tallies()
  prove every depth, tally in by_depth {
    tally.first.value() + tally.second.value() == @size()
  } by {
    @diagram.choices_sum_to_total(depth)
  }

  @depths.map(depth => by_depth[depth])
}
