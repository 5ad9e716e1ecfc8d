// One placing of the hydrogens, and what the ice rules say about it. This works straight from the
// network, so it can check what a sweep finds.
import ./flux { FluxRule, net_of }
import ./network { End, Network }

// `ends` says which end of each bond its hydrogen is nearer, in the network's order.
pub data Arrangement { ends: List<End>, defect_count: Size }

// How many hydrogens an oxygen keeps close.
pub spec fn kept_by(network: Network, ends: [End], oxygen: Int) -> Int {
  range_list(0, ends.size).count(at => {
    network.bonds.get(at) is some(bond)
      and oxygen == if ends.get(at) == :first { bond.first } else { bond.second }
  })
}

// An oxygen that keeps a number of hydrogens that's outside its allowance.
pub data Defect { oxygen: Size, kept: Size }

fn kept_counts(network: Network, ends: [End]) -> List<Size> {
  require ends.size == network.bonds.size
  claim result.size == network.oxygens.size
  claim every oxygen, kept in result { kept == kept_by(network, ends, oxygen) }

  var counts = List<Size>.filled(network.oxygens.size, 0)
  for at, bond in network.bonds { counts[bond.oxygen_at(ends[at])] += 1 }
  counts
}

pub spec fn is_defect(network: Network, ends: [End], oxygen: Int) -> Bool {
  network.oxygens.get(oxygen) is some(found)
    and every allowed in found.allowance { allowed != kept_by(network, ends, oxygen) }
}

pub spec fn defect_count(network: Network, ends: [End]) -> Int {
  claim 0 <= result <= network.oxygens.size

  range_list(0, network.oxygens.size).count(oxygen => is_defect(network, ends, oxygen))
}

pub proof fn defect_is_counted(network: Network, ends: [End], oxygen: Size) {
  require oxygen < network.oxygens.size
  claim if is_defect(network, ends, oxygen) { defect_count(network, ends) > 0 }

  prove range_list(0, network.oxygens.size)[oxygen] == oxygen
}

pub proof fn defects_ignore_the_line(network: Network, line: FluxRule?, ends: [End]) {
  spec other = Network { ..network, flux: line }
  claim defect_count(other, ends) == defect_count(network, ends)

  prove every oxygen: Int {
    kept_by(other, ends, oxygen) == kept_by(network, ends, oxygen)
  }
}

pub proof fn pins_change_nothing_else(a: Network, b: Network, ends: [End]) {
  require a.is_alike_but_for_pins(b)
  claim defect_count(a, ends) == defect_count(b, ends) and net_of(a, ends) == net_of(b, ends)

  prove every oxygen: Int { kept_by(a, ends, oxygen) == kept_by(b, ends, oxygen) }
}

// Whether these ends put one hydrogen on each bond, and keep every pin.
pub spec fn keeps_pins(network: Network, ends: [End]) -> Bool {
  ends.size == network.bonds.size
    and every at, bond in network.bonds { bond.pin is none or bond.pin == ends[at] }
}

// Whether they keep all that no defect allowance can excuse.
pub spec fn keeps_pins_and_flux(network: Network, ends: [End]) -> Bool {
  keeps_pins(network, ends)
    and if network.flux is some(rule) { rule.accepts(net_of(network, ends)) }
}

// Whether these ends are an arrangement with exactly this many defects.
pub spec fn is_arrangement(network: Network, ends: [End], count: Int) -> Bool {
  keeps_pins_and_flux(network, ends) and defect_count(network, ends) == count
}

// Whether they would be one if there were no flux line.
pub spec fn is_candidate(network: Network, ends: [End], count: Int) -> Bool {
  keeps_pins(network, ends) and defect_count(network, ends) == count
}

pub fn defects(network: Network, ends: [End]) -> List<Defect> {
  require ends.size == network.bonds.size
  claim result.size == defect_count(network, ends)
  claim every defect in result {
    is_defect(network, ends, defect.oxygen) and defect.kept == kept_by(network, ends, defect.oxygen)
  }

  var found = List<Defect>()
  for oxygen, kept in kept_counts(network, ends) {
    if network.oxygens[oxygen].allowance.all(allowed => allowed != kept) {
      found.push(Defect { oxygen, kept })
    }
  }

  found
}

// Whether it has one hydrogen on each bond, keeps every pin and the flux line, and has as many
// defects as it says.
pub fn Arrangement.fits(self, network: Network) -> Bool {
  claim result == is_arrangement(network, @ends, @defect_count)

  if @ends.size != network.bonds.size { return false }
  for at, bond in network.bonds {
    if bond.pin == @ends[at].opposite() { return false }
  }

  if network.flux is some(rule) and not rule.has(flux.of(network, @ends)) { return false }
  defects(network, @ends).size == @defect_count
}
