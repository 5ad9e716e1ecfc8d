import random
import ./network_file
import ./shapes

fn shuffled(text: Str, seed: u64) -> Network {
  var lines = text.lines(), rng = random.new(seed)
  rng.shuffle(edit lines)
  network_file.parse(lines.join("\n"))
}

// The most oxygens that have both decided and undecided bonds at any point in the chosen order.
fn most_open(sample: Network) -> Int {
  var decided = List.filled(sample.oxygens.size, 0), open = 0, most = 0
  for position in for_numbering(sample).positions {
    for oxygen in [sample.bonds[position].first, sample.bonds[position].second] {
      if decided[oxygen] == 0 { open += 1 }
      decided[oxygen] += 1
      if decided[oxygen] == sample.oxygens[oxygen].bond_count { open -= 1 }
    }

    most = max(most, open)
  }

  most
}

test "a chain is swept from one end, however it's listed" {
  chain = List.filled_by(100, at => "bond {at} {at + 1}").join("\n")
  expect most_open(shuffled(chain, each(1, 2, 3))) == 1
}

test "a wide cage is swept around its rim, and not from lid to lid" {
  // Going from lid to lid would have 20 open at once.
  expect most_open(shuffled(shapes.barrel(20), 1)) <= 10
}

test "separate pieces are swept one after another" {
  rings = List.filled_by(20, at => "bond a{at} b{at}\nbond b{at} c{at}\nbond c{at} a{at}")
  expect most_open(shuffled(rings.join("\n"), 1)) == 2
}

// The log2 of the most states that a layer can have, for a network without pins or defects.
fn widest_layer(sample: Network, positions: [Size]) -> F64 {
  var decided = List.filled(sample.oxygens.size, 0), bits = 0.0, most = 0.0
  for position in positions {
    bond = sample.bonds[position]
    if bond.first == bond.second { continue }
    for oxygen in [bond.first, bond.second] {
      bonds = sample.oxygens[oxygen].bond_count
      bits -= F64(1 + min(decided[oxygen], bonds - decided[oxygen])).log2()
      decided[oxygen] += 1
      bits += F64(1 + min(decided[oxygen], bonds - decided[oxygen])).log2()
    }

    if bits > most { most = bits }
  }

  most
}

// Goes along one axis of a block of ice, and finishes each cell's oxygens before the next one's.
fn slice_by_slice(block: Network, axis: Int) -> List<Size> {
  slices = block.oxygens.map(oxygen => {
    oxygen.name.split('.').list()[axis].to_int() else panic("a name starts with its cell")
  })

  positions: List<Size> = List.filled_by(block.bonds.size, position => position)
  positions.sorted_by(position => {
    bond = block.bonds[position]
    min((slices[bond.first], bond.first), (slices[bond.second], bond.second))
  })
}

type Axis = Int where 0 <= it <= 2
type Length = Int where 8 <= it <= 12

test "a long block is swept no wider than slice by slice" (
  axis: Axis,
  length: Length,
  thick_axis: Axis,
  is_ring: Bool,
  seed: u64,
) {
  var cells = [1, 1, 1], wraps = [true, true, true]
  cells[thick_axis] = 2
  cells[axis] = length
  wraps[axis] = is_ring
  block = shuffled(shapes.ice_ih(cells, wraps), seed)
  expect widest_layer(block, for_sweep(block, for_numbering(block), 0).positions)
    <= widest_layer(block, slice_by_slice(block, axis))
}
