// All the arrangements of one network, and the answers to questions about them.
import big { Nat }
import ./diagram { Diagram }
import ./network { Network }
import ./sweep

pub type Census { pub readonly network: Network, diagram: Diagram }

// Counts the arrangements that have at most `defect_allowance` defects.
pub fn Census.new(take network: Network, defect_allowance: Size) -> Census {
  order: List<Size> = List.filled_by(network.bonds.size, position => position)

  // An oxygen is at most one defect, so a larger allowance changes nothing.
  diagram = sweep.build(network, order, min(defect_allowance, network.oxygens.size))
  Census { network, diagram }
}

// The number of arrangements with no defects, with one, and so on.
pub fn Census.totals_by_defects(self) -> List<Nat> {
  @diagram.root_counts().map(count => count.to_nat())
}

pub fn Census.total(self) -> Nat { @diagram.total() }
