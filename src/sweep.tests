import ./count { Count }
import ./defect_range { DefectRange }
import ./model
import ./network_file
import ./numbering_order
import ./samples { Defects, listed_order, shuffled_order }
import ./shapes

fn totals(text: Str, max_defects: Size) -> List<Count> {
  parsed = network_file.parse(text)
  copy build(parsed, listed_order(parsed), max_defects).root_counts()
}

test "the totals are the model's, in any order of the bonds" (seed: u64, max_defects: Defects) {
  sample = model.random_network(seed)
  expected = model.arrangements(sample, DefectRange { most: max_defects })
  counts = build(sample, shuffled_order(sample, seed), max_defects).root_counts()
  expect counts.size == max_defects + 1
  for defects, count in counts {
    expect count == :small(u64(expected.count(placing => placing.defects == defects)))
  }
}

test "a bond to an oxygen's own image has two directions" {
  expect totals("bond a a 1 0 0\nbond a a 0 1 0", 1) == [:small(4), :small(0)]
}

test "pins alone can make a defect" {
  expect totals("bond a b\npin a b\nallow a 0", 2) == [:small(0), :small(1), :small(0)]
}

test "more oxygens can be open than one word holds" {
  // Each of 40 chains has one arrangement, and two more with one defect. They're all opened
  // before any is closed.
  var text = ""
  for chain in 0..40 {
    text.add("bond a{chain} b{chain}\nallow a{chain} 1\nallow b{chain} 1\n")
  }

  for chain in 0..40 { text.add("bond b{chain} c{chain}\n") }
  expect totals(text, 1) == [:small(1), :small(80)]
}

test "the progress is reported as each layer is laid out, and as each is counted" {
  var reports = List<Need>()
  ring = network_file.parse("bond a b\nbond b c\nbond c a\nallow a 1\nallow b 1\nallow c 1")
  _ = build(ring, Order([0, 1, 2]), 0, need => reports.push(need))

  // In so small a sweep, the tables of states take more than the counts will.
  laid_out: List<Need> = [
    Need { bytes: 8 + 72, decided: 1 },
    Need { bytes: 3 * 8 + 112, decided: 2 },
    Need { bytes: 5 * 8 + 112, decided: 3 },
  ]

  expect reports == laid_out + List.filled(3, Need { bytes: 5 * 24 })
}

// Deciding all the teeth first leaves most of the spine open at once.
fn teeth_first(comb: Network) -> Order {
  positions: List<Size> = List.filled_by(comb.bonds.size, at => at)
  Order(positions.sorted_by(position => comb.bonds[position].second < comb.oxygens.size / 2))
}

fn expect_totals_of_comb(comb: Network, max_defects: Size) {
  counts = build(comb, teeth_first(comb), max_defects).root_counts().map(count => count.to_nat())
  expect counts == model.totals(comb, max_defects)
}

test "the totals of a large network are the model's" (seed: u64, allows_defect: Bool) {
  expect_totals_of_comb(model.random_comb(seed), Int(allows_defect))
}

test "a network can have both several words of slots and counts past 64 bits" {
  comb = model.random_comb(1)
  expect_totals_of_comb(comb, 1)
  expect plan(comb, teeth_first(comb)).state_width > 3
  expect model.totals(comb, 0)[0].bit_length() > 64
}

test "a sweep tells of all the memory that its diagram takes" (seed: u64) {
  comb = model.random_comb(seed)
  var told = List<Int>(), most = 0
  built = build(
    comb,
    teeth_first(comb),
    1,
    need => told.push(need.bytes),
    bytes => { most = max(most, bytes) },
  )
  expect most >= built.bytes and told.last() == built.bytes

  // What the counts need at least is known as soon as the layers are laid out.
  expect min(built.bytes, told[comb.bonds.size - 1]) >= 24 * built.layers.sum(layer => layer.size)
}

data TooLarge {}

test "a sweep can be stopped before it takes the memory" {
  comb = model.random_comb(1)
  var taken = 0
  expect build(
    comb,
    teeth_first(comb),
    1,
    need => { taken = need.bytes },
    bytes => {
      if bytes > 100_000 { fail TooLarge {} }
    },
  ) fails TooLarge {}
  expect 0 < taken <= 100_000
}

test "a probe reaches just the size of the diagram's nodes" (seed: u64, max_defects: Defects) {
  sample = model.random_network(seed)
  order = listed_order(sample)
  bytes = build(sample, order, max_defects).bytes
  var probe = Probe(sample, order, max_defects)
  expect probe.reaches(1) and probe.depth == 0
  expect probe.reaches(bytes / 2) and probe.reaches(bytes) and not probe.reaches(bytes + 1)
  expect probe.reaches(bytes)
}

// Square ice with this flux line, and the order that its bonds are listed in.
fn torus_with(line: Str) -> (Network, Order) {
  torus = network_file.parse("{shapes.torus(5)}{line}")
  (torus, listed_order(torus))
}

test "a flux line that rules nothing out splits no node" {
  (plain, order) = torus_with("")
  (loose, _) = torus_with(each("flux * * *", "flux -5..5 -99..99 0"))
  expect build(loose, order, 2).bytes <= build(plain, order, 2).bytes
}

test "with a flux line, both sweeps tell of their memory, and a probe reaches the first one's" {
  (plain, order) = torus_with("")
  (torus, _) = torus_with("flux -1..1 1 0")
  first_bytes = 64 * build(plain, order, 2).layers.sum(layer => layer.size)

  var taken = List<Int>(), most = 0
  built = build(
    torus,
    order,
    2,
    need => {
      if need.decided == 1 { taken.push(0) }
      taken[taken.size - 1] = need.bytes
    },
    bytes => { most = max(most, bytes) },
  )
  expect taken == [first_bytes, built.bytes] and most >= max(first_bytes, built.bytes)

  var probe = Probe(torus, order, 2)
  expect probe.reaches(first_bytes) and not probe.reaches(first_bytes + 1)
}

test "a layer that's split by very many fluxes is told of while it's being built" {
  // Any sum of the first 10 shifts might yet be undone by the last 10.
  chain = List.filled_by(20, at => "bond {at} {at + 1} {1 << (at % 10)} 0 0\n").join("")
  order = Order(List.filled_by(20, at => at))
  var told = 0
  _ = build(network_file.parse("{chain}flux 0 0 0"), order, 0, need => {
    if need.decided == 10 { told = need.bytes }
  })

  expect told >= (512 + 1024) * 56
}

fn node_count(sample: Network, order: Order, max_defects: Size) -> F64 {
  F64(build(sample, order, max_defects).layers.sum(layer => layer.size))
}

test "without a flux line, no sweep has more nodes than its estimate" (
  seed: u64,
  max_defects: Defects,
) {
  sample = model.random_network(seed)
  order = shuffled_order(sample, seed)
  expect node_count(sample, order, max_defects) <= estimate(sample, order, max_defects)
}

test "an estimate follows a surface's allowances, defects and a flux line" {
  rod = shapes.ice_ih([3, 1, 2], [true, false, false])
  sample = network_file.parse("{rod}{each("", "flux * * *", "flux 0 0 0")}")
  (order, max_defects) = (numbering_order.of(sample), each(0, 1, 3))
  nodes = node_count(sample, order, max_defects)
  expect nodes <= estimate(sample, order, max_defects) <= 2.0 * nodes
}

test "with no defects allowed, writing out the pins that follow saves a sweep no nodes" (
  seed: u64,
) {
  sample = model.random_network(seed)
  order = shuffled_order(sample, seed)
  expect node_count(sample, order, 0) == node_count(model.written_out(sample), order, 0)
}
