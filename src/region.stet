// Boxes of fluxes.
import ./flux { Flux, FluxRule, Net }
import ./network { End, Shift }

// The fluxes that are from `low` to `high` along each axis.
pub data Region { low: Flux, high: Flux }

pub spec fn Region.has(self, net: Net) -> Bool {
  @low.x <= net.x <= @high.x and @low.y <= net.y <= @high.y and @low.z <= net.z <= @high.z
}

pub spec fn is_in(region: Region?, net: Net) -> Bool { region is some(found) and found.has(net) }

// All the fluxes that the rule accepts.
pub fn Region.of(rule: FluxRule) -> Region {
  (x, y, z) = (rule.x.bounds(), rule.y.bounds(), rule.z.bounds())
  Region { low: Flux { x: x.0, y: y.0, z: z.0 }, high: Flux { x: x.1, y: y.1, z: z.1 } }
}

// Adds a bond to each of its fluxes.
pub fn Region.plus(self, shift: Shift, end: End) -> Region {
  Region { low: @low.plus(shift, end), high: @high.plus(shift, end) }
}

fn lowest(a: Flux, b: Flux) -> Flux {
  Flux { x: min(a.x, b.x), y: min(a.y, b.y), z: min(a.z, b.z) }
}

fn highest(a: Flux, b: Flux) -> Flux {
  Flux { x: max(a.x, b.x), y: max(a.y, b.y), z: max(a.z, b.z) }
}

// The fluxes that are in both, if there are any.
pub fn Region.overlap(self, other: Region) -> Region? {
  (low, high) = (highest(@low, other.low), lowest(@high, other.high))
  if low.x <= high.x and low.y <= high.y and low.z <= high.z { Region { low, high } } else { none }
}

// The smallest region that has all the fluxes of both.
pub fn around(first: Region?, second: Region?) -> Region? {
  claim every net: Net {
    if is_in(first, net) or is_in(second, net) { is_in(result, net) }
  }

  a = first else return second
  b = second else return first
  Region { low: lowest(a.low, b.low), high: highest(a.high, b.high) }
}
