import sim
import ./flux { FluxRule }
import ./model
import ./samples { shuffled_network }
import ./shapes

// The most oxygens that have both decided and undecided bonds at any point in the chosen order.
fn most_open(sample: Network) -> Int {
  var decided = List.filled(sample.oxygens.size, 0), open = 0, most = 0
  for position in of(sample).positions {
    for oxygen in [sample.bonds[position].first, sample.bonds[position].second] {
      if decided[oxygen] == 0 { open += 1 }
      decided[oxygen] += 1
      if decided[oxygen] == sample.oxygens[oxygen].bond_count { open -= 1 }
    }

    most = max(most, open)
  }

  most
}

test "a chain is swept from one end, however it's listed" {
  chain = List.filled_by(100, at => "bond {at} {at + 1}").join("\n")
  expect most_open(shuffled_network(chain, each(1, 2, 3))) == 1
}

test "a wide cage is swept around its rim, and not from lid to lid" {
  // Going from lid to lid would have 20 open at once.
  expect most_open(shuffled_network(shapes.barrel(20), 1)) <= 10
}

test "separate pieces are swept one after another" {
  rings = List.filled_by(20, at => "bond a{at} b{at}\nbond b{at} c{at}\nbond c{at} a{at}")
  expect most_open(shuffled_network(rings.join("\n"), 1)) == 2
}

// NOTES.md says that only the bonds and the pins decide the order.
test "the oxygens' names and allowances, and a flux line, don't change the numbering's order" (
  seed: u64,
) {
  comb = model.random_comb(seed)
  var other = copy comb
  for position, edit oxygen in other.oxygens {
    oxygen.name = "{comb.oxygens.size - position}"
    oxygen.allowance = [Sim.below(2)]
  }

  other.flux = FluxRule { x: :exactly(0), y: :anything, z: :between(-1, 1) }
  expect of(other) == of(comb)
}
