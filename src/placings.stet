// The numbers that a report has to give, defined by trying every way to place the hydrogens. These
// are for claims, and never run.
import ./arrangement { defect_count, is_arrangement, keeps_pins_and_flux }
import ./defect_range { DefectRange }
import ./flux { Flux }
import ./network { End, Network }

// Every way to put one hydrogen on each of this many bonds.
pub spec fn placings(bond_count: Int) -> [List<End>] {
  decreases bond_count
  claim every ends in result { ends.size == max(bond_count, 0) }

  if bond_count <= 0 { return [[]] }
  shorter = placings(bond_count - 1)
  shorter.map(ends => ends + [:first]) + shorter.map(ends => ends + [:second])
}

pub proof fn each_placing_is_listed_once(placing: [End]) {
  decreases placing.size
  claim placings(placing.size).count(ends => ends == placing) == 1

  if placing.size == 0 { return }
  start = placing[..placing.size - 1]
  each_placing_is_listed_once(start)
  prove every ends in placings(start.size) {
    every end: End {
      (ends + [end] == placing) == (ends == start and end == placing[start.size])
    }
  }
}

// Whether these ends keep the pins, the flux line and the defect allowance.
pub spec fn is_allowed(network: Network, ends: [End], allowance: DefectRange) -> Bool {
  keeps_pins_and_flux(network, ends) and allowance.has(defect_count(network, ends))
}

pub spec fn count_with_defects(network: Network, defects: Int) -> Int {
  placings(network.bonds.size).count(ends => is_arrangement(network, ends, defects))
}

// The same, if the network's flux line were one for just this flux.
pub spec fn count_with_flux(network: Network, defects: Int, wanted: Flux) -> Int {
  count_with_defects(Network { ..network, flux: wanted.rule() }, defects)
}

pub spec fn count_allowed(network: Network, allowance: DefectRange) -> Int {
  placings(network.bonds.size).count(ends => is_allowed(network, ends, allowance))
}

// How many of those have the hydrogen of the bond at this position nearer this end.
pub spec fn count_near(network: Network, allowance: DefectRange, position: Int, end: End) -> Int {
  placings(network.bonds.size)
    .count(ends => is_allowed(network, ends, allowance) and ends.get(position) == end)
}

// Whether these ends keep the pins and the flux line, and have at most this many defects.
pub spec fn has_at_most(network: Network, ends: [End], max_defects: Int) -> Bool {
  keeps_pins_and_flux(network, ends) and defect_count(network, ends) <= max_defects
}

pub spec fn count_up_to(network: Network, max_defects: Int) -> Int {
  placings(network.bonds.size).count(ends => has_at_most(network, ends, max_defects))
}

// How many of those have the hydrogen of the bond at this position nearer this end.
pub spec fn count_near_up_to(network: Network, max_defects: Int, position: Int, end: End) -> Int {
  placings(network.bonds.size)
    .count(ends => has_at_most(network, ends, max_defects) and ends.get(position) == end)
}

// An oxygen is at most one defect, so a larger allowance than their number changes nothing.
pub proof fn allowance_is_capped(network: Network, max_defects: Int) {
  spec capped = min(max_defects, network.oxygens.size)
  claim count_up_to(network, capped) == count_up_to(network, max_defects)
  claim every position: Size, end: End {
    count_near_up_to(network, capped, position, end)
      == count_near_up_to(network, max_defects, position, end)
  }
}

// A range has the arrangements up to its upper end, less those below its lower end.
pub proof fn range_is_a_difference(network: Network, allowance: DefectRange) {
  claim count_allowed(network, allowance)
    == count_up_to(network, allowance.most) - count_up_to(network, allowance.fewest - 1)
  claim every position: Size, end: End {
    count_near(network, allowance, position, end)
      == count_near_up_to(network, allowance.most, position, end)
        - count_near_up_to(network, allowance.fewest - 1, position, end)
  }
}
