// All the arrangements of one network, and the answers to questions about them.
part lookups

import big { Nat }
import ./arrangement { Arrangement, is_arrangement }
import ./defect_range { DefectRange }
import ./diagram { Diagram, Tally, paths_from }
import ./exact { is_exact }
import ./flux_table { Row }
import ./memory { Need, ignore_need, no_limit }
import ./network { End, Network }
import ./numbering
import ./numbering_order
import ./order { Order }
import ./order_costs
import ./placings { count_allowed, count_up_to, count_near, count_with_defects, is_allowed }
import ./slow_lookup
import ./sweep { Probe }

// `order` numbers the arrangements. The diagram is in `sweep_order`, which changes no answer. It
// has a root for each number of defects from 0, since the arrangements with too few defects to be
// counted still take up the first numbers.
pub type Census {
  pub readonly network: Network,
  pub readonly defect_allowance: DefectRange,
  pub readonly order: Order,
  sweep_order: Order,
  diagram: Diagram,
}
  where order.positions.size == network.bonds.size,
    sweep_order.positions.size == network.bonds.size,
    diagram.layers.size == network.bonds.size
  claim is_exact(
    @diagram.layers,
    @network,
    @sweep_order,
    min(@defect_allowance.most, @network.oxygens.size),
  )

// An oxygen is at most one defect, so a larger allowance changes nothing.
fn most_defects(network: Network, defect_allowance: DefectRange) -> Size {
  min(defect_allowance.most, network.oxygens.size)
}

// Whether the allowance asks for more defects than there are oxygens. That needs no census, which
// would go through every arrangement just to number those that it leaves out.
pub fn is_out_of_reach(network: Network, defect_allowance: DefectRange) -> Bool {
  claim if result { count_allowed(network, defect_allowance) == 0 }

  defect_allowance.fewest > network.oxygens.size
}

// Counts the arrangements that keep the defect allowance. `lookups` changes no answer.
pub fn Census.new(
  take network: Network,
  defect_allowance: DefectRange,
  lookups: Lookups = Lookups {},
  on_need: fn(Need) = ignore_need,
) -> Census {
  claim result.network == old network and result.defect_allowance == defect_allowance
  claim result.order == numbering_order.of(old network)

  order = numbering_order.of(network)
  cheapest = order_costs.cheapest_order(network, order, most_defects(network, defect_allowance))
  Census.in_either_order(network, defect_allowance, order, cheapest, lookups, on_need)
}

// Counts them by a sweep in `sweep_order`.
fn Census.with_orders<E>(
  take network: Network,
  defect_allowance: DefectRange,
  take order: Order,
  take sweep_order: Order,
  on_need: fn(Need) = ignore_need,
  check_limit: fn(Int) fails E = no_limit,
) -> Census {
  claim if succeeds {
    result.network == old network
      and result.defect_allowance == defect_allowance
      and result.order == old order
  }

  max_defects = most_defects(network, defect_allowance)
  diagram = sweep.build(network, sweep_order, max_defects, on_need, check_limit)
  Census { network, defect_allowance, order, sweep_order, diagram }
}

// The first root whose paths are counted. If there's none, it's just past the last.
fn Census.first_root(self) -> Size { min(@defect_allowance.fewest, @network.oxygens.size + 1) }

// The number of arrangements with the fewest defects that are allowed, with one more, and so on.
pub fn Census.totals_by_defects(self) -> List<Nat> {
  claim result.sum(total => total.value()) == @size()
  claim result.size == max(@max_defects() + 1 - @defect_allowance.fewest, 0)
  claim every at, total in result {
    total.value() == count_with_defects(@network, @defect_allowance.fewest + at)
  }

  proof @size_is_path_count()
  prove every defects in 0..@max_defects() + 1 {
    paths_from(@diagram.layers, 0, defects) == count_with_defects(@network, defects)
  } by {
    exact.root_counts_are_exact(@diagram.layers, @network, @sweep_order, @max_defects(), defects)
  }

  @diagram.root_counts()[@first_root()..].map(count => count.to_nat())
}

// The number of arrangements for each combination of defects and flux that some have. This takes a
// sweep of its own, whose need includes the diagram that's held meanwhile.
pub fn Census.totals_by_flux(self, on_need: fn(Need) = ignore_need) -> List<Row> {
  claim flux_table.are_sorted(result)
  claim every row in result {
    @defect_allowance.fewest <= row.defects <= @max_defects() and row.is_right(@network)
  }

  claim every defects in @defect_allowance.fewest..@max_defects() + 1 {
    flux_table.sum_for(result, defects) == count_with_defects(@network, defects)
      and flux_table.are_complete(result, @network, defects)
  }

  flux_table.rows(
    @network,
    @sweep_order,
    @first_root(),
    most_defects(@network, @defect_allowance),
    need => on_need(need.plus(@diagram.bytes)),
  )
}

// The number of arrangements that keep the pins, the flux line and the defect allowance.
pub spec fn Census.size(self) -> Int { count_allowed(@network, @defect_allowance) }

// The most defects that one of them could have.
pub spec fn Census.max_defects(self) -> Int { min(@defect_allowance.most, @network.oxygens.size) }

// The number that keep the pins and the flux line, but have too few defects. They come first.
pub spec fn Census.skipped_size(self) -> Int { count_up_to(@network, @defect_allowance.fewest - 1) }

proof fn Census.size_is_path_count(self) {
  claim @skipped_size() == @diagram.paths_of_roots(@first_root())
  claim @skipped_size() + @size() == @diagram.path_count()

  @diagram.counts_are_paths(@max_defects() + 1)
  exact.root_sums_are_exact(
    @diagram.layers,
    @network,
    @sweep_order,
    @max_defects(),
    @max_defects() + 1,
  )
  placings.allowance_is_capped(@network, @defect_allowance.most)

  @diagram.counts_are_paths(@first_root())
  exact.root_sums_are_exact(@diagram.layers, @network, @sweep_order, @max_defects(), @first_root())
  placings.allowance_is_capped(@network, @defect_allowance.fewest - 1)
  placings.range_is_a_difference(@network, @defect_allowance)
}

proof fn Census.near_is_path_count(self, position: Size, end: End) {
  require position < @network.bonds.size
  claim count_near(@network, @defect_allowance, position, end)
    == @diagram.count_choosing(@first_root(), @sweep_order.depths[position], end)

  exact.tallies_are_exact(
    @diagram.layers,
    @network,
    @sweep_order,
    @max_defects(),
    @max_defects() + 1,
    position,
    end,
  )
  placings.allowance_is_capped(@network, @defect_allowance.most)

  exact.tallies_are_exact(
    @diagram.layers,
    @network,
    @sweep_order,
    @max_defects(),
    @first_root(),
    position,
    end,
  )
  placings.allowance_is_capped(@network, @defect_allowance.fewest - 1)
  placings.range_is_a_difference(@network, @defect_allowance)
}

pub fn Census.total(self) -> Nat {
  claim result.value() == @size()

  proof @size_is_path_count()
  @diagram.total(@first_root())
}

// How many numbers come before those of the counted arrangements.
pub fn Census.skipped(self) -> Nat {
  claim result.value() == @skipped_size()

  proof @size_is_path_count()
  @diagram.total_before(@first_root())
}

// Whether a counted arrangement has this number.
pub fn Census.has_number(self, number: Nat) -> Bool {
  claim result == (1 <= number.value() - @skipped_size() <= @size())

  skipped = @skipped()
  number.compare(skipped) > 0 and number.compare(skipped.add(@total())) <= 0
}

// Returns the two directional counts of each bond, in the network's order.
pub fn Census.tallies(self, on_need: fn(Need) = ignore_need) -> List<Tally> {
  claim result.size == @network.bonds.size
  claim every tally in result { tally.first.value() + tally.second.value() == @size() }
  claim every position, tally in result {
    tally.first.value() == count_near(@network, @defect_allowance, position, :first)
      and tally.second.value() == count_near(@network, @defect_allowance, position, :second)
  }

  proof @size_is_path_count()
  prove every position, depth in @sweep_order.depths {
    every end: End {
      count_near(@network, @defect_allowance, position, end)
        == @diagram.count_choosing(@first_root(), depth, end)
    }
  } by {
    @near_is_path_count(position, end)
  }

  by_depth = @diagram.tallies(@first_root(), on_need)
  prove every depth, tally in by_depth {
    tally.first.value() + tally.second.value() == @size()
  } by {
    @diagram.choices_sum_to_total(@first_root(), depth)
  }

  @sweep_order.depths.map(depth => by_depth[depth])
}

// An arrangement has just one number, so different numbers can't name the same one.
pub spec fn Census.number_of(self, ends: [End]) -> Int {
  numbering.number_of(@network, @order, ends)
}

// Whether this is the arrangement that has `rank` others before it, or none if there aren't so
// many.
spec fn Census.has_rank(self, answer: Arrangement?, rank: Int) -> Bool {
  found = answer else return rank >= @skipped_size() + @size()
  rank < @skipped_size() + @size()
    and is_arrangement(@network, found.ends, found.defect_count)
    and found.defect_count <= @defect_allowance.most
    and @number_of(found.ends) == rank + 1
}

fn Census.find_in_diagram(self, rank: Nat) -> Arrangement? {
  proved require @sweep_order == @order
  claim @has_rank(result, rank.value())

  proof @size_is_path_count()
  route = try @diagram.route(rank)
  ends = @order.depths.map(depth => route.ends[depth])
  prove @order.choices(ends) == route.ends
  proof exact.ranks_are_exact(@diagram.layers, @network, @order, @max_defects(), route.root, ends)
  proof @diagram.counts_are_paths(route.root)
  Arrangement { ends, defect_count: route.root }
}

fn Census.find_by_restricting(self, rank: Nat, on_need: fn(Need)) -> Arrangement? {
  claim @has_rank(result, rank.value())

  var left = copy rank
  for defects, count in @diagram.root_counts() {
    invariant count_up_to(@network, defects - 1) + left.value() == rank.value()

    proof exact.root_counts_are_exact(
      @diagram.layers,
      @network,
      @sweep_order,
      @max_defects(),
      defects,
    )
    proof exact.allowance_adds_a_row(@network, defects)
    left = left.checked_sub(count.to_nat()) else {
      ends = slow_lookup.find(@network, @order, @diagram, @sweep_order, defects, left, on_need)
      proof exact.number_is_rank(@network, @order, defects, ends)
      proof numbering.allowed_come_first(@network, @order, ends, @defect_allowance.most)
      return Arrangement { ends, defect_count: defects }
    }
  }

  none
}

// Whether each arrangement takes many passes to find, since the diagram is in another order.
pub fn Census.has_slow_lookups(self) -> Bool { @sweep_order != @order }

// Whether this is the counted arrangement that has this number, or none if there's no such one.
pub spec fn Census.is_found_by(self, answer: Arrangement?, number: Nat) -> Bool {
  (answer is not none) == (1 <= number.value() - @skipped_size() <= @size())
    and if answer is some(found) {
      is_arrangement(@network, found.ends, found.defect_count)
        and @defect_allowance.has(found.defect_count)
        and @number_of(found.ends) == number.value()
    }
}

// Returns the arrangement with this number, or none if no counted one has it. They're numbered from
// 1, counted or not, and those with fewer defects come first. Only a slow lookup tells of a need.
pub fn Census.arrangement(self, number: Nat, on_need: fn(Need) = ignore_need) -> Arrangement? {
  claim @is_found_by(result, number)

  if not @has_number(number) { return none }
  rank = try number.checked_sub(Nat.from_u64(1))
  found = try if @has_slow_lookups() {
    @find_by_restricting(rank, on_need)
  } else {
    @find_in_diagram(rank)
  }

  // With too few defects, it would have one of the skipped numbers.
  spec too_few = @defect_allowance.fewest - 1
  prove if found.defect_count <= too_few { number.value() <= @skipped_size() } by {
    numbering.allowed_come_first(@network, @order, found.ends, too_few)
  }

  // So the check below never fails. It costs little, and doesn't rest on the sweep's proof.
  prove is_arrangement(@network, found.ends, found.defect_count)
  if not found.fits(@network) {
    panic("the sweep counted an arrangement that breaks the rules")
  }

  found
}

// No arrangement that keeps the pins, the flux line and the defect allowance is missing: its number
// finds it.
pub proof fn Census.lists_each_arrangement(self, ends: [End], number: Nat, answer: Arrangement?) {
  require is_allowed(@network, ends, @defect_allowance) and number.value() == @number_of(ends)
  require @is_found_by(answer, number)
  claim answer is some(found) and found.ends == ends

  // Its number is after the skipped ones, and no later than the last that's counted.
  numbering.others_come_later(@network, @order, ends, @defect_allowance.fewest - 1)
  numbering.allowed_come_first(@network, @order, ends, @defect_allowance.most)
  placings.range_is_a_difference(@network, @defect_allowance)
  if answer is some(found) { numbering.numbers_differ(@network, @order, found.ends, ends) }
}

// A number names the same arrangement of a network, whatever the defect allowance. The orders are
// the same too, since `Census.new` chooses one from the network alone.
pub proof fn numbers_ignore_the_allowance(
  a: Census,
  b: Census,
  number: Nat,
  x: Arrangement,
  y: Arrangement,
) {
  require identical(a.network, b.network) and identical(a.order, b.order)
  require a.is_found_by(x, number) and b.is_found_by(y, number)
  claim x == y

  numbering.numbers_differ(a.network, a.order, x.ends, y.ends)
}
