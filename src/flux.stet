// An arrangement's flux, which is the sum of its bonds' shifts, and the rule that a flux line sets.
import ./network { End, Network, Shift }

pub type Axis = x | y | z

pub fn cells_along(shift: Shift, axis: Axis) -> Int {
  match axis {
    :x => shift.x
    :y => shift.y
    :z => shift.z
  }
}

// What a bond adds to the flux along one axis, if its hydrogen is nearer this end.
pub spec fn carried(shift: Shift, end: End, axis: Axis) -> Int {
  if end is :first { cells_along(shift, axis) } else { -cells_along(shift, axis) }
}

pub spec fn flux_along(network: Network, ends: [End], axis: Axis) -> Int {
  range_list(0, network.bonds.size).sum(at => {
    carried(network.bonds.get(at)?.shift else Shift {}, ends.get(at) else :first, axis)
  })
}

// A flux as claims see it, with no limit on its numbers.
pub spec data Net { x: Int, y: Int, z: Int }

pub spec fn Net.plus(self, shift: Shift, end: End) -> Net {
  Net {
    x: @x + carried(shift, end, :x),
    y: @y + carried(shift, end, :y),
    z: @z + carried(shift, end, :z),
  }
}

pub spec fn Net.minus(self, other: Net) -> Net {
  Net { x: @x - other.x, y: @y - other.y, z: @z - other.z }
}

pub spec fn Net.along(self, axis: Axis) -> Int {
  match axis {
    :x => @x
    :y => @y
    :z => @z
  }
}

// The flux of the first bonds of a sweep, if they have these shifts and it makes these choices.
pub spec fn net_after(shifts: [Shift], choices: [End]) -> Net {
  last = choices.last() else return Net { x: 0, y: 0, z: 0 }
  depth = choices.size - 1
  net_after(shifts, choices[..depth]).plus(shifts.get(depth) else Shift {}, last)
}

pub spec fn net_of(network: Network, ends: [End]) -> Net {
  Net {
    x: flux_along(network, ends, :x),
    y: flux_along(network, ends, :y),
    z: flux_along(network, ends, :z),
  }
}

// The flux of an arrangement, or of some of its bonds.
pub data Flux { x: Int = 0, y: Int = 0, z: Int = 0 }

Flux is Ordered

pub spec fn Flux.net(self) -> Net { Net { x: @x, y: @y, z: @z } }

// Adds a bond that has this shift, and its hydrogen nearer this end.
pub fn Flux.plus(self, shift: Shift, end: End) -> Flux {
  claim result.net() == @net().plus(shift, end)

  match end {
    :first => Flux { x: @x + shift.x, y: @y + shift.y, z: @z + shift.z }
    :second => Flux { x: @x - shift.x, y: @y - shift.y, z: @z - shift.z }
  }
}

// Whether the flux of any of the network's bonds fits in a Flux, whichever way they point.
pub fn can_add_shifts(network: Network) -> Bool {
  Axis.all.all(axis => {
    network.bonds.sum(bond => i128(cells_along(bond.shift, axis)).abs()) <= Int.max_value()
  })
}

pub fn of(network: Network, ends: [End]) -> Flux {
  require ends.size == network.bonds.size
  claim result.net() == net_of(network, ends)

  var sum = Flux {}
  for at, bond in network.bonds { sum = sum.plus(bond.shift, ends[at]) }
  sum
}

// The values that a flux line accepts along one axis.
pub type Span = anything | exactly(Int) | between(low: Int, high: Int)

pub spec fn Span.accepts(self, value: Int) -> Bool {
  match self {
    :anything => true
    :exactly(wanted) => value == wanted
    :between(low, high) => low <= value <= high
  }
}

// The lowest and the highest Int that it accepts.
pub fn Span.bounds(self) -> (Int, Int) {
  match self {
    :anything => (Int.min_value(), Int.max_value())
    :exactly(wanted) => (wanted, wanted)
    :between(low, high) => (low, high)
  }
}

fn Span.has(self, value: Int) -> Bool {
  claim result == @accepts(value)

  (low, high) = @bounds()
  low <= value <= high
}

pub data FluxRule { x: Span, y: Span, z: Span }

pub fn FluxRule.along(self, axis: Axis) -> Span {
  match axis {
    :x => @x
    :y => @y
    :z => @z
  }
}

pub spec fn FluxRule.accepts(self, net: Net) -> Bool {
  @x.accepts(net.x) and @y.accepts(net.y) and @z.accepts(net.z)
}

pub fn FluxRule.has(self, flux: Flux) -> Bool {
  claim result == @accepts(flux.net())

  @x.has(flux.x) and @y.has(flux.y) and @z.has(flux.z)
}

pub const any_flux = FluxRule { x: :anything, y: :anything, z: :anything }

// The rule that accepts just this flux.
pub spec fn Flux.rule(self) -> FluxRule {
  FluxRule { x: :exactly(@x), y: :exactly(@y), z: :exactly(@z) }
}
