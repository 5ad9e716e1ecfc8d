// Finds the pins that follow, one oxygen at a time, where no defects are allowed. They rule out no
// arrangement, but a sweep that doesn't know them holds their oxygens open, and tries both ends.
part of sweep

// Whether the oxygen is sure to be a defect, if one of its free bonds goes this way.
fn Progress.refuses(self, gets_hydrogen: Bool) -> Bool {
  ((@outlook >> Int(gets_hydrogen)) & anything(@bonds_left - 1)) == 0
}

// Whether this end of a free bond would make one of its oxygens a defect.
fn is_ruled_out(end: End, first: Progress, second: Progress) -> Bool {
  first.refuses(end is :first) or second.refuses(end is :second)
}

// The positions of each oxygen's bonds.
fn bonds_by_oxygen(network: Network) -> List<List<Size>> {
  var bonds = List.filled(network.oxygens.size, List<Size>())
  for position, bond in network.bonds {
    bonds[bond.first].push(position)
    bonds[bond.second].push(position)
  }

  bonds
}

// Returns the network with those pins added, unless a defect could make up for breaking one. If an
// oxygen can't be satisfied, all its bonds get pins, so a sweep ends at its first step.
pub fn with_implied_pins(network: Network, max_defects: Size) -> Network {
  claim result.is_alike_but_for_pins(network)
  claim every placing: Placing {
    every defects in 0..max_defects + 1 {
      is_candidate(result, placing.ends, defects) == is_candidate(network, placing.ends, defects)
    }
  }

  var pinned = copy network
  if max_defects > 0 { return pinned }

  bonds_of = bonds_by_oxygen(network)
  var oxygens = starting_progress(network)
  var to_check: List<Size> = List.filled_by(network.bonds.size, position => position)
  while to_check.pop() is some(position) {
    invariant pinned.is_alike_but_for_pins(network) and is_start(pinned, pinned.bonds.size, oxygens)
    invariant every placing: Placing {
      is_candidate(pinned, placing.ends, 0) == is_candidate(network, placing.ends, 0)
    }

    bond = pinned.bonds[position]
    if not bond.is_free() { continue }
    (first, second) = (oxygens[bond.first], oxygens[bond.second])
    end = End.all.first_where(each => is_ruled_out(each.opposite(), first, second)) else continue

    proof pin_settles_its_bond(pinned, position, end)
    prove every placing: Placing {
      is_candidate(pinned.with_pin(position, end), placing.ends, 0)
        == is_candidate(pinned, placing.ends, 0)
    } by {
      pin_is_implied(pinned, oxygens, position, end, placing.ends)
    }

    pinned.bonds[position].pin = end
    oxygens[bond.oxygen_at(end)].outlook >>= 1
    oxygens[bond.first].bonds_left -= 1
    oxygens[bond.second].bonds_left -= 1
    to_check.extend(bonds_of[bond.first])
    to_check.extend(bonds_of[bond.second])
  }

  pinned
}

// A new pin takes a free bond from each of its oxygens, and gives one of them a sure hydrogen.
proof fn pin_settles_its_bond(network: Network, position: Size, end: End) {
  require position < network.bonds.size and network.bonds[position].is_free()

  spec pinned = network.with_pin(position, end)
  spec bond = network.bonds[position]
  spec size = network.bonds.size
  claim every oxygen: Int {
    free_bonds(pinned, size, oxygen)
        == free_bonds(network, size, oxygen) - Int(oxygen == bond.first or oxygen == bond.second)
      and sure_hydrogens(pinned, size, oxygen)
        == sure_hydrogens(network, size, oxygen) + Int(oxygen == bond.oxygen_at(end))
  }
}

// An oxygen keeps its sure hydrogens, and at most one more for each free bond.
proof fn kept_is_between(network: Network, ends: [End], oxygen: Int) {
  require keeps_pins(network, ends)

  spec sure = sure_hydrogens(network, network.bonds.size, oxygen)
  claim sure
    <= kept_by(network, ends, oxygen)
    <= sure + free_bonds(network, network.bonds.size, oxygen)
}

proof fn pin_is_implied(
  network: Network,
  oxygens: [Progress],
  position: Size,
  end: End,
  ends: [End],
) {
  require is_start(network, network.bonds.size, oxygens), position < network.bonds.size

  spec bond = network.bonds[position]

  require bond.is_free(), bond.first < oxygens.size, bond.second < oxygens.size
  require oxygens[bond.first].bonds_left > 0, oxygens[bond.second].bonds_left > 0
  require is_ruled_out(end.opposite(), oxygens[bond.first], oxygens[bond.second])

  claim is_candidate(network.with_pin(position, end), ends, 0) == is_candidate(network, ends, 0)

  arrangement.pins_change_nothing_else(network.with_pin(position, end), network, ends)
  prove keeps_pins(network.with_pin(position, end), ends)
    == (keeps_pins(network, ends) and ends[position] == end)
  if not keeps_pins(network, ends) or ends[position] == end { return }

  // With the hydrogen at the other end, one of the bond's oxygens is a defect.
  other = network.with_pin(position, end.opposite())
  pin_settles_its_bond(network, position, end.opposite())
  arrangement.pins_change_nothing_else(other, network, ends)
  kept_is_between(other, ends, bond.first)
  kept_is_between(other, ends, bond.second)
  prove is_defect(other, ends, bond.first) or is_defect(other, ends, bond.second)
  arrangement.defect_is_counted(other, ends, bond.first)
  arrangement.defect_is_counted(other, ends, bond.second)
}
