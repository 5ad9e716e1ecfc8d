import random
import sim
import ./count { Count }
import ./examples
import ./flux { FluxRule }
import ./model
import ./network { End, Shift }
import ./network_file
import ./samples { Defects, FewDefects, listed_order, shuffled_order }
import ./shapes

fn up_to(most: Size) -> DefectRange { DefectRange { most } }

fn census_of(text: Str, max_defects: Size = 0) -> Census {
  Census(network_file.parse(text), up_to(max_defects))
}

test "square ice on a torus has the published counts (OEIS A054759)" {
  counts = List.filled_by(6, n => census_of(shapes.torus(n + 1)).total().decimal())
  expect counts == ["4", "18", "148", "2970", "143224", "16448400"]
}

test "a pinned domain wall counts the alternating sign matrices (OEIS A005130)" {
  counts = List.filled_by(7, n => census_of(shapes.domain_wall(n + 1)).total().decimal())
  expect counts == ["1", "2", "7", "42", "429", "7436", "218348"]
}

test "the cages of 20 and 24 molecules have the counts that a plain search finds" {
  expect census_of(shapes.barrel(5)).total().decimal() == "3600000"
  expect census_of(shapes.barrel(6)).total().decimal() == "73041408"
}

test "with every defect allowed, each way to place the hydrogens is counted once" {
  census = census_of(shapes.torus(3), 1_000_000_000_000)
  expect census.totals_by_defects().size == 10 and census.total() == Nat.from_u64(1 << 18)
}

// Each allowance is tried from 0, and from a lower end that may be above the number of oxygens.
fn each_range(most: Size) -> DefectRange {
  DefectRange { fewest: if most > 0 and each(false, true) { 1 + Sim.below(most) } else { 0 }, most }
}

// Each random network is tried as it is, and as a cell that mostly has a flux line.
fn each_sample(seed: u64) -> Network {
  if each(false, true) { model.random_cell(seed) } else { model.random_network(seed) }
}

test "each bond's two counts are the model's" (seed: u64, most: Defects) {
  defect_allowance = each_range(most)
  sample = each_sample(seed)
  expected = model.arrangements(sample, defect_allowance)
  census = Census(sample, defect_allowance)
  expect census.total() == Nat.from_u64(u64(expected.size))
  for position, tally in census.tallies() {
    expect tally.first == :small(u64(expected.count(placing => placing.ends[position] is :first)))
    expect tally.second == :small(u64(expected.count(placing => placing.ends[position] is :second)))
  }
}

test "the numbers name each of the model's arrangements once" (seed: u64, most: Defects) {
  defect_allowance = each_range(most)
  sample = each_sample(seed)
  expected = model.arrangements(sample, defect_allowance)
  census = Census(sample, defect_allowance)
  all = listed(census)
  expect all.size == expected.size
  expect Set.of(all.map(found => (found.ends, Int(found.defect_count))))
    == Set.of(expected.map(placing => (placing.ends, placing.defects)))
  expect all.map(found => found.defect_count).is_sorted()

  last = model.arrangements(sample, up_to(most)).size
  for number in 0..=last - expected.size {
    expect census.arrangement(Nat.from_u64(u64(number))) is none
  }

  expect census.arrangement(Nat.from_u64(u64(last + 1))) is none
}

fn listed(census: Census) -> List<Arrangement> {
  size = census.total().to_u64() else panic("it has at most 9 bonds")
  List.filled_by(Int(size), rank => {
    number = census.skipped().add(Nat.from_u64(u64(rank + 1)))
    census.arrangement(number) else panic("a counted arrangement has the number")
  })
}

test "a flux line leaves the arrangements that fit in the order that they had" (
  seed: u64,
  most: Defects,
) {
  defect_allowance = each_range(most)
  cell = model.random_cell(seed)
  fitting = Set.of(model.arrangements(cell, defect_allowance).map(placing => placing.ends))
  without_line = listed(Census(Network { ..cell, flux: none }, defect_allowance))
  expect listed(Census(cell, defect_allowance))
    == without_line.filter(found => fitting.has(found.ends))
}

test "the totals by flux are the model's" (seed: u64, most: Defects) {
  defect_allowance = each_range(most)
  cell = model.random_cell(seed)
  var expected = Map<(Int, (Int, Int, Int)), Int>()
  for placing in model.arrangements(cell, defect_allowance) {
    expected.increment((placing.defects, placing.flux))
  }

  rows = Census(cell, defect_allowance).totals_by_flux()
  expect rows.map(row => (Int(row.defects), (row.flux.x, row.flux.y, row.flux.z)))
    == expected.keys().sorted()
  expect rows.map(row => row.count)
    == expected.keys().sorted().map(key => Count.small(u64(expected[key])))
}

test "the sweep for the totals by flux tells of the diagram's memory too" {
  census = census_of(shapes.torus(4))
  var layers = 0
  _ = census.totals_by_flux(need => {
    expect need.bytes > census.diagram.bytes
    layers += 1
  })

  expect layers == 2 * 32
}

test "the bonds' counts and a slow lookup tell of their memory, and of the diagram's too" {
  usual = census_of(shapes.torus(4))
  backward = Order(usual.order.positions.reversed())
  census = Census.with_orders(usual.network, up_to(0), usual.order, backward)
  var by_tallies = List<Int>(), by_lookup = List<Int>()
  _ = census.tallies(need => by_tallies.push(need.bytes))
  _ = census.arrangement(census.total(), need => by_lookup.push(need.bytes))
  expect by_tallies.size == 32 and not by_lookup.is_empty()
  expect (by_tallies + by_lookup).all(bytes => bytes > census.diagram.bytes)
}

test "in a large network, a row is what its flux line counts, and the rows sum to the totals" (
  seed: u64,
  allows_defect: Bool,
) {
  var comb = model.random_comb(seed), rng = random.new(seed)
  for edit bond in comb.bonds { bond.shift = Shift {} }
  for _ in 0..8 {
    comb.bonds[rng.below(comb.bonds.size)].shift = Shift {
      x: rng.between(-1, 1),
      y: rng.between(-1, 1),
      z: rng.below(2),
    }
  }

  census = Census(comb, up_to(Int(allows_defect)))
  rows = census.totals_by_flux()
  var sums = List.filled(1 + Int(allows_defect), Nat.zero())
  for row in rows {
    sums[row.defects] = sums[row.defects].add(row.count.to_nat())
  }

  expect sums == census.totals_by_defects()

  row = rows[rng.below(rows.size)]
  comb.flux = FluxRule { x: :exactly(row.flux.x), y: :exactly(row.flux.y), z: :exactly(row.flux.z) }
  expect Census(comb, up_to(Int(allows_defect))).totals_by_defects()[row.defects]
    == row.count.to_nat()
}

test "a larger defect allowance leaves the numbers as they were" {
  strict = census_of(shapes.torus(3))
  loose = census_of(shapes.torus(3), 3)
  for number in 1..=148 {
    expect strict.arrangement(Nat.from_u64(u64(number)))
      == loose.arrangement(Nat.from_u64(u64(number)))
  }
}

test "a large network's totals, and any bond's two counts, are the model's" (
  seed: u64,
  defect_allowance: FewDefects,
) {
  comb = model.random_comb(seed)
  census = Census(comb, up_to(defect_allowance))
  expect census.totals_by_defects() == model.totals(comb, defect_allowance)

  // One direction's count is the total with the bond pinned that way.
  position = Sim.below(comb.bonds.size)
  tally = census.tallies()[position]
  for (end, count) in [(End.first, tally.first), (End.second, tally.second)] {
    var pinned = copy comb, expected = Nat.zero()
    pinned.bonds[position].pin = end
    if comb.bonds[position].pin != end.opposite() {
      for total in model.totals(pinned, defect_allowance) { expected = expected.add(total) }
    }

    expect count.to_nat() == expected
  }
}

test "with pins and a surface too, a larger allowance leaves the numbers as they were" (
  seed: u64,
  few: FewDefects,
  more: FewDefects,
) {
  sample = if seed % 2 == 0 { model.random_network(seed) } else { model.random_comb(seed) }
  (strict, loose) = (Census(sample, up_to(few)), Census(sample, up_to(few + more)))
  size = examples.count(10, strict.total())
  for index in 0..size {
    number = examples.number(index, size, strict.total(), Nat.zero())
    expect strict.arrangement(number) is some(found) and loose.arrangement(number) == found
  }
}

test "a range leaves the numbers as they were, past 64 bits too" (
  seed: u64,
  a: FewDefects,
  b: FewDefects,
) {
  sample = if seed % 2 == 0 { model.random_cell(seed) } else { model.random_comb(seed) }
  range = DefectRange { fewest: min(a, b), most: max(a, b) }
  (ranged, plain) = (Census(sample, range), Census(sample, up_to(range.most)))
  size = examples.count(10, plain.total())
  spread = List.filled_by(size, index => examples.number(index, size, plain.total(), Nat.zero()))
  for number in spread + [ranged.skipped(), ranged.skipped().add(Nat.from_u64(1))] {
    expected = plain.arrangement(number)
    is_counted = expected is some(found) and found.defect_count >= range.fewest
    expect ranged.arrangement(number) == if is_counted { expected } else { none }
  }
}

test "the order of the sweep changes no count and no number" (seed: u64, most: Defects) {
  defect_allowance = each_range(most)
  sample = each_sample(seed)
  usual = Census(sample, defect_allowance)
  other = Census.with_orders(sample, defect_allowance, usual.order, shuffled_order(sample, seed))

  expect other.totals_by_defects() == usual.totals_by_defects()
  expect other.tallies() == usual.tallies()
  for number in 0..=(usual.total().to_u64() else panic("it has at most 9 bonds")) + 1 {
    expect other.arrangement(Nat.from_u64(number)) == usual.arrangement(Nat.from_u64(number))
  }
}

test "a long cell of ice Ih is counted without its layers growing with its length" {
  cell = network_file.parse(shapes.ice_ih([8, 1, 2]))
  lookups = Lookups { count: each(0, 1_000_000_000_000) }
  var before = 0
  _ = Census(cell, up_to(0), lookups, need => {
    expect need.bytes - (if need.decided == 1 { 0 } else { before }) < 24 * 200_000
    before = need.bytes
  })
}

// The most memory that a sweep in this order says it may take.
fn peak_of(sample: Network, order: Order, defect_allowance: DefectRange) -> Int {
  var most = 0
  _ = Census.with_orders(sample, defect_allowance, order, order, ignore_need, bytes => {
    most = max(most, bytes)
  })

  most
}

// Square ice, and after it what an estimate of a sweep's cost gets wrong. The decoy is 40 chains
// that are all open at once but have no choice, so any two orders of the ice seem to cost the same.
// The tail takes the ice's counts past 64 bits.
fn misleading_network(has_decoy: Bool, has_tail: Bool) -> Network {
  var text = shapes.torus(4)
  if has_decoy {
    for k in 0..40 { text.add("bond a{k} b{k}\nallow a{k} 1\nallow b{k} 1\n") }
    for k in 0..40 { text.add("bond b{k} c{k}\n") }
  }

  if has_tail {
    for k in 0..70 { text.add("bond t{k} t{k + 1}\n") }
  }

  network_file.parse(text)
}

test "lookups may take 3 GB, or four times what the counts need if that's more" {
  for (counts, limit) in [(1, 3_000_000_000), (1_000_000_000, 4_000_000_000)] {
    expect Lookups {}.may_take(limit, bytes => counts >= bytes)
    expect not Lookups {}.may_take(limit + 1, bytes => counts >= bytes)
  }
}

type Percent = Int where 0 <= it <= 200

test "lookups are made quick just if that fits their memory, and no answer changes" (
  seed: u64,
  has_decoy: Bool,
  has_tail: Bool,
  allows_defect: Bool,
  spare: Percent,
) {
  sample = misleading_network(has_decoy, has_tail)
  defects = up_to(Int(allows_defect))
  cheapest = listed_order(sample)
  order = shuffled_order(sample, seed, count: 16 + Int(seed % 17))

  alone = Census.with_orders(sample, defects, order, cheapest)
  most = peak_of(sample, order, defects)
  lookups = Lookups { count: 1_000_000_000_000, spare_bytes: most * spare / 100 }
  limit = max(lookups.spare_bytes, 4 * alone.diagram.bytes)

  // No sweep on the way goes past the limit either.
  counted = Census.in_either_order(sample, defects, order, cheapest, lookups, need => {
    expect need.bytes <= limit
  })

  ready = counted.ready_for(lookups)
  expect counted.diagram.bytes <= limit and ready.diagram.bytes <= limit
  expect ready.has_slow_lookups() == (most > limit)
  expect counted.tallies() == alone.tallies()
  expect ready.arrangement(alone.total()) == alone.arrangement(alone.total())
}
