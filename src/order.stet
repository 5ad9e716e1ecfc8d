// The order in which a sweep decides the bonds.
import ./network { End, Network, Shift }

// `positions[depth]` is the position of the bond that's decided at that depth, and `depths` is the
// inverse. So each bond is decided exactly once.
pub data Order { positions: List<Size>, depths: List<Size> }
  where positions.size == depths.size,
    every depth in depths { depth < positions.size },
    every depth, position in positions { depths.get(position) == depth },
    every position, depth in depths { positions.get(depth) == position }

// The ends of a placing, in the order that they're decided.
pub spec fn Order.choices(self, ends: [End]) -> [End] {
  claim result.size == @positions.size

  @positions.map(position => ends.get(position) else :first)
}

pub spec fn Order.has_shifts(self, network: Network, shifts: [Shift]) -> Bool {
  shifts.size == @positions.size
    and every depth, position in @positions { network.bonds.get(position)?.shift == shifts[depth] }
}

// The bonds' shifts, in the order that they're decided.
pub fn Order.shifts(self, network: Network) -> List<Shift> {
  claim @has_shifts(network, result)

  @positions.map(position => network.bonds[position].shift)
}

pub fn Order.new(take positions: List<Size>) -> Order {
  var depths = List<Size>.filled(positions.size, 0)
  for depth, position in positions { depths[position] = depth }
  Order { positions, depths }
}

pub proof fn Order.choices_differ(self, a: [End], b: [End]) {
  require a.size == b.size == @positions.size
  claim (@choices(a) == @choices(b)) == (a == b)
}
