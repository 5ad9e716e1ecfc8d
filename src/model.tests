// Small random networks, and a slow model of the spec that tries every way to place the hydrogens.
// The model calls none of the program's code.
import random
import ./network { Bond, End, Network, Oxygen, Shift }

// Has up to 7 oxygens and 9 bonds, with pins, odd allowances, repeated pairs and bonds to an
// oxygen's own image. It may be in several pieces.
pub fn random_network(seed: u64) -> Network {
  var rng = random.new(seed), bonds = List<Bond>()
  size = rng.between(1, 7)
  pin_chance = F64(rng.below(3)) / 4.0
  var bond_counts = List.filled(size, 0)
  for attempt in 0..rng.between(1, 20) {
    (first, second) = (rng.below(size), rng.below(size))
    room = if first == second { 2 } else { 3 }
    if bonds.size == 9 or max(bond_counts[first], bond_counts[second]) > room { continue }
    bond_counts[first] += 1
    bond_counts[second] += 1
    pin = if rng.chance(pin_chance) { rng.choice(End.all) } else { none }
    bonds.push(Bond { first, second, shift: Shift { a: attempt + 1 }, pin })
  }

  var oxygens = List<Oxygen>()
  for position, bond_count in bond_counts {
    var oxygen = Oxygen { name: "O{position}", bond_count, allowance: [] }
    for kept in 0..=bond_count {
      if (if bond_count == 4 { kept == 2 } else { rng.chance(0.7) }) { oxygen.allowance.push(kept) }
    }

    oxygens.push(oxygen)
  }

  Network { oxygens, bonds }
}

pub data Placing { ends: List<End>, defects: Int }

// Every arrangement that keeps the pins and has at most this many defects.
pub fn arrangements(network: Network, max_defects: Int) -> List<Placing> {
  var found = List<Placing>()
  for bits in 0..1 << network.bonds.size {
    var ends = List<End>(), kept = List.filled(network.oxygens.size, 0), breaks_pin = false
    for position, bond in network.bonds {
      end: End = if ((bits >> position) & 1) == 0 { :first } else { :second }
      kept[if end is :first { bond.first } else { bond.second }] += 1
      if bond.pin is some(pin) and pin != end { breaks_pin = true }
      ends.push(end)
    }

    var defects = 0
    for position, oxygen in network.oxygens {
      if not oxygen.allowance.any(allowed => allowed == kept[position]) { defects += 1 }
    }

    if not breaks_pin and defects <= max_defects { found.push(Placing { ends, defects }) }
  }

  found
}
