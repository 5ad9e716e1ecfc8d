import ./samples { shuffled_network }
import ./shapes

// The log2 of the most states that a layer can have, for a network without pins or defects.
fn widest_layer(sample: Network, positions: [Size]) -> F64 {
  var decided = List.filled(sample.oxygens.size, 0), bits = 0.0, most = 0.0
  for position in positions {
    bond = sample.bonds[position]
    if bond.first == bond.second { continue }
    for oxygen in [bond.first, bond.second] {
      bonds = sample.oxygens[oxygen].bond_count
      bits -= F64(1 + min(decided[oxygen], bonds - decided[oxygen])).log2()
      decided[oxygen] += 1
      bits += F64(1 + min(decided[oxygen], bonds - decided[oxygen])).log2()
    }

    if bits > most { most = bits }
  }

  most
}

// Goes along one axis of a block of ice, and finishes each cell's oxygens before the next one's.
fn slice_by_slice(block: Network, axis: Int) -> List<Size> {
  slices = block.oxygens.map(oxygen => {
    oxygen.name.split('.').list()[axis].to_int() else panic("a name starts with its cell")
  })

  positions: List<Size> = List.filled_by(block.bonds.size, position => position)
  positions.sorted_by(position => {
    bond = block.bonds[position]
    min((slices[bond.first], bond.first), (slices[bond.second], bond.second))
  })
}

type Axis = Int where 0 <= it <= 2
type Length = Int where 8 <= it <= 12

test "a long block is swept no wider than slice by slice" (
  axis: Axis,
  length: Length,
  thick_axis: Axis,
  is_ring: Bool,
  seed: u64,
) {
  var cells = [1, 1, 1], wraps = [true, true, true]
  cells[thick_axis] = 2
  cells[axis] = length
  wraps[axis] = is_ring
  block = shuffled_network(shapes.ice_ih(cells, wraps), seed)
  expect widest_layer(block, cheapest_order(block, numbering_order.of(block), 0).positions)
    <= widest_layer(block, slice_by_slice(block, axis))
}
