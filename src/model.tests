// Random networks, and two slow models of the spec: one that tries every way to place the
// hydrogens, and one that only counts them, for larger networks. The models call none of the
// program's code.
import big { Nat }
import random
import ./defect_range { DefectRange }
import ./flux { FluxRule, Span }
import ./network { Bond, End, Network, Oxygen, Shift }

// Has up to 7 oxygens and 9 bonds, with pins, odd allowances, repeated pairs and bonds to an
// oxygen's own image. It may be in several pieces.
pub fn random_network(seed: u64) -> Network {
  var rng = random.new(seed), bonds = List<Bond>()
  size = rng.between(1, 7)
  pin_chance = F64(rng.below(3)) / 4.0
  var bond_counts = List.filled(size, 0)
  for attempt in 0..rng.between(1, 20) {
    (first, second) = (rng.below(size), rng.below(size))
    room = if first == second { 2 } else { 3 }
    if bonds.size == 9 or max(bond_counts[first], bond_counts[second]) > room { continue }
    bond_counts[first] += 1
    bond_counts[second] += 1
    pin = if rng.chance(pin_chance) { rng.choice(End.all) } else { none }
    bonds.push(Bond { first, second, shift: Shift { x: attempt + 1 }, pin })
  }

  var oxygens = List<Oxygen>()
  for position, bond_count in bond_counts {
    var oxygen = Oxygen { name: "O{position}", bond_count, allowance: [] }
    for kept in 0..=bond_count {
      if (if bond_count == 4 { kept == 2 } else { rng.chance(0.7) }) { oxygen.allowance.push(kept) }
    }

    oxygens.push(oxygen)
  }

  Network { oxygens, bonds }
}

// A random network with small shifts along all three axes, so that many placings share a flux. It
// mostly has a flux line, which lies around the flux of one placing or just misses it.
pub fn random_cell(seed: u64) -> Network {
  var cell = random_network(seed), rng = random.new(~seed), planted = [0, 0, 0]
  for edit bond in cell.bonds {
    cells = List.filled_by(3, _ => if rng.chance(0.5) { 0 } else { rng.between(-2, 2) })
    bond.shift = Shift { x: cells[0], y: cells[1], z: cells[2] }
    sign = if bond.pin == :first or (bond.pin is none and rng.chance(0.5)) { 1 } else { -1 }
    for axis in 0..3 { planted[axis] += sign * cells[axis] }
  }

  spans: List<Span> = planted.map(value => match rng.below(12) {
    0..=3 => Span.anything
    4..=6 => Span.exactly(value)
    7 => Span.exactly(value + rng.between(-2, 2))
    else => Span.between(value - rng.below(5), value + rng.below(5))
  })

  if rng.chance(0.8) {
    cell.flux = FluxRule { x: spans[0], y: spans[1], z: spans[2] }
  }

  cell
}

pub data Placing { ends: List<End>, defects: Int, flux: (Int, Int, Int) }

fn flux_of(network: Network, ends: [End]) -> (Int, Int, Int) {
  var x = 0, y = 0, z = 0
  for position, bond in network.bonds {
    sign = if ends[position] is :first { 1 } else { -1 }
    x += sign * bond.shift.x
    y += sign * bond.shift.y
    z += sign * bond.shift.z
  }

  (x, y, z)
}

fn is_in(value: Int, span: Span) -> Bool {
  if span is :between(low, high) { return low <= value and value <= high }
  span == :anything or span == :exactly(value)
}

// Every arrangement that keeps the pins and the flux line, and has a number of defects in this
// range.
pub fn arrangements(network: Network, range: DefectRange) -> List<Placing> {
  var found = List<Placing>()
  for bits in 0..1 << network.bonds.size {
    var ends = List<End>(), kept = List.filled(network.oxygens.size, 0), breaks_pin = false
    for position, bond in network.bonds {
      end: End = if ((bits >> position) & 1) == 0 { :first } else { :second }
      kept[if end is :first { bond.first } else { bond.second }] += 1
      if bond.pin is some(pin) and pin != end { breaks_pin = true }
      ends.push(end)
    }

    var defects = 0
    for position, oxygen in network.oxygens {
      if not oxygen.allowance.any(allowed => allowed == kept[position]) { defects += 1 }
    }

    (x, y, z) = flux_of(network, ends)
    if network.flux is some(line)
        and not (is_in(x, line.x) and is_in(y, line.y) and is_in(z, line.z)) {
      continue
    }

    if not breaks_pin and range.fewest <= defects and defects <= range.most {
      found.push(Placing { ends, defects, flux: (x, y, z) })
    }
  }

  found
}

// A network that's too large to try every placing on. Its first half is a spine of 20 to 120
// oxygens, which only bond to their near neighbors. Each of those also has a tooth: an oxygen with
// just that bond, which mostly has one allowed direction. It has pins and odd allowances, and at
// least one arrangement with no defects.
pub fn random_comb(seed: u64) -> Network {
  var rng = random.new(seed), bonds = List<Bond>()
  size = rng.between(20, 120)
  var oxygens =
    List.filled_by(2 * size, at => Oxygen { name: "O{at}", bond_count: 0, allowance: [] })
  for first in 0..size {
    for second in [size + first, first + 1, first + rng.below(4), first + rng.below(4)] {
      room = if first == second { 2 } else { 3 }
      if second != size + first and second >= size { continue }
      if oxygens[first].bond_count > room or oxygens[second].bond_count >= room { continue }
      oxygens[first].bond_count += 1
      oxygens[second].bond_count += 1
      bonds.push(Bond { first, second, shift: Shift { x: bonds.size + 1 } })
    }
  }

  // The pins and the allowances are made to suit one placing.
  var planted = List.filled(oxygens.size, 0)
  for edit bond in bonds {
    end: End = if rng.chance(0.5) { :first } else { :second }
    planted[if end is :first { bond.first } else { bond.second }] += 1
    if rng.chance(0.05) { bond.pin = end }
  }

  for position, edit oxygen in oxygens {
    for kept in 0..=oxygen.bond_count {
      if kept == planted[position] or (position < size and rng.chance(0.7)) {
        oxygen.allowance.push(kept)
      }
    }
  }

  Network { oxygens, bonds }
}

// Some bonds' placings, as far as the rest can tell: the defects so far, and the hydrogens of each
// oxygen that has bonds both among them and among the rest.
data Partial { defects: Int, kept: List<(Size, Int)> }

// The number of arrangements with no defects, with one, and so on. It takes the bonds as they're
// listed, and only judges an oxygen after its last one. Every oxygen has to have a bond, and there
// can't be a flux line.
pub fn totals(network: Network, max_defects: Int) -> List<Nat> {
  var left = network.oxygens.map(oxygen => Int(oxygen.bond_count))
  var ways = Map.of_pairs([(Partial { defects: 0, kept: [] }, Nat.from_u64(1))])
  for bond in network.bonds {
    left[bond.first] -= 1
    left[bond.second] -= 1

    var next = Map<Partial, Nat>()
    for partial, count in ways {
      for end in End.all {
        if bond.pin is some(pin) and pin != end { continue }
        var kept = Map.of_pairs(partial.kept)
        var after = Partial { defects: partial.defects, kept: [] }
        kept.get_or_insert(bond.first, 0) += Int(end is :first)
        kept.get_or_insert(bond.second, 0) += Int(end is :second)
        for oxygen, hydrogens in kept {
          if left[oxygen] > 0 {
            after.kept.push((oxygen, hydrogens))
          } else if not network.oxygens[oxygen].allowance.any(allowed => allowed == hydrogens) {
            after.defects += 1
          }
        }

        if after.defects > max_defects { continue }
        edit sum = next.get_or_insert(after, Nat.zero())
        sum = sum.add(count)
      }
    }

    ways = next
  }

  List.filled_by(
    max_defects + 1,
    defects => ways.get(Partial { defects, kept: [] }) else Nat.zero(),
  )
}

// Whether some way to place the hydrogens of an oxygen's own bonds keeps the pins and its
// allowance.
fn can_be_sound(network: Network, oxygen: Size) -> Bool {
  var counts: List<Int> = [0]
  for bond in network.bonds {
    ends = End.all.filter(end => bond.pin is none or bond.pin == end)
    gains = ends.map(end => Int(oxygen == if end is :first { bond.first } else { bond.second }))
    counts = Set.of(counts.flat_map(kept => gains.map(gain => kept + gain))).keys()
  }

  network.oxygens[oxygen].allowance.any(allowed => counts.has(allowed))
}

// Writes out the pins that follow, one oxygen at a time, if no defects are allowed.
pub fn written_out(take network: Network) -> Network {
  for _ in 0..network.bonds.size {
    for position in 0..network.bonds.size {
      for (end, other) in [(End.first, End.second), (End.second, End.first)] {
        bond = network.bonds[position]
        if bond.pin is not none or bond.first == bond.second { continue }
        network.bonds[position].pin = end
        is_possible = can_be_sound(network, bond.first) and can_be_sound(network, bond.second)
        network.bonds[position].pin = if is_possible { none } else { other }
      }
    }
  }

  network
}
