// All the arrangements of one network, and the answers to questions about them.
import big { Nat }
import ./arrangement { Arrangement }
import ./diagram { Diagram, Tally, paths_from }
import ./network { Network }
import ./order { Order }
import ./ordering
import ./sweep

pub type Census { pub readonly network: Network, order: Order, diagram: Diagram }
  where order.positions.size == network.bonds.size and diagram.layers.size == network.bonds.size

// Counts the arrangements that have at most `defect_allowance` defects. `on_layer` follows the
// progress, as in `sweep.build`.
pub fn Census.new(
  take network: Network,
  defect_allowance: Size,
  on_layer: fn(Size, Size) = sweep.ignore_layer,
) -> Census {
  order = ordering.choose(network)

  // An oxygen is at most one defect, so a larger allowance changes nothing.
  diagram = sweep.build(network, order, min(defect_allowance, network.oxygens.size), on_layer)
  Census { network, order, diagram }
}

// The number of arrangements with no defects, with one, and so on.
pub fn Census.totals_by_defects(self) -> List<Nat> {
  claim result.sum(total => total.value()) == @size()
  claim every defects, total in result { total.value() == paths_from(@diagram.layers, 0, defects) }

  @diagram.root_counts().map(count => count.to_nat())
}

// The number of arrangements.
pub spec fn Census.size(self) -> Int { @diagram.path_count() }

pub fn Census.total(self) -> Nat {
  claim result.value() == @size()

  @diagram.total()
}

// Returns the two directional counts of each bond, in the network's order.
pub fn Census.tallies(self) -> List<Tally> {
  claim result.size == @network.bonds.size
  claim every tally in result { tally.first.value() + tally.second.value() == @size() }
  claim every position, tally in result {
    tally.first.value() == @diagram.count_choosing(@order.depths[position], :first)
  }

  by_depth = @diagram.tallies()
  prove every depth, tally in by_depth {
    tally.first.value() + tally.second.value() == @size()
  } by {
    @diagram.choices_sum_to_total(depth)
  }

  @order.depths.map(depth => by_depth[depth])
}

// An arrangement has just one number, so different numbers can't name the same one.
pub spec fn Census.number_of(self, found: Arrangement) -> Int {
  @diagram.rank(found.defect_count, @order.choices(found.ends)) + 1
}

// Returns the arrangement with this number, or none if there's no such number. They're numbered
// from 1, and those with fewer defects come first.
pub fn Census.arrangement(self, number: Nat) -> Arrangement? {
  claim (result is not none) == (1 <= number.value() <= @size())
  claim if result is some(found) { found.fits(@network) and @number_of(found) == number.value() }

  route = try @diagram.route(try number.checked_sub(Nat.from_u64(1)))
  found = Arrangement {
    ends: @order.depths.map(depth => route.ends[depth]),
    defect_count: route.root,
  }

  if not found.fits(@network) {
    panic("the sweep counted an arrangement that breaks the rules")
  }

  found
}
