// The order in which a sweep decides the bonds.

// `positions[depth]` is the position of the bond that's decided at that depth, and `depths` is the
// inverse. So each bond is decided exactly once.
pub data Order { positions: List<Size>, depths: List<Size> }
  where positions.size == depths.size,
    every depth in depths { depth < positions.size },
    every depth, position in positions { depths.get(position) == depth }

pub fn Order.new(take positions: List<Size>) -> Order {
  var depths = List<Size>.filled(positions.size, 0)
  for depth, position in positions { depths[position] = depth }
  Order { positions, depths }
}
