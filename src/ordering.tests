import random
import ./network_file
import ./shapes

fn shuffled(text: Str, seed: u64) -> Network {
  var lines = text.lines(), rng = random.new(seed)
  rng.shuffle(edit lines)
  network_file.parse(lines.join("\n"))
}

// The most oxygens that have both decided and undecided bonds at any point in the chosen order.
fn most_open(sample: Network) -> Int {
  var decided = List.filled(sample.oxygens.size, 0), open = 0, most = 0
  for position in choose(sample).positions {
    for oxygen in [sample.bonds[position].first, sample.bonds[position].second] {
      if decided[oxygen] == 0 { open += 1 }
      decided[oxygen] += 1
      if decided[oxygen] == sample.oxygens[oxygen].bond_count { open -= 1 }
    }

    most = max(most, open)
  }

  most
}

test "a chain is swept from one end, however it's listed" {
  chain = List.filled_by(100, at => "bond {at} {at + 1}").join("\n")
  expect most_open(shuffled(chain, each(1, 2, 3))) == 1
}

test "a wide cage is swept around its rim, and not from lid to lid" {
  // Going from lid to lid would have 20 open at once.
  expect most_open(shuffled(shapes.barrel(20), 1)) <= 10
}

test "separate pieces are swept one after another" {
  rings = List.filled_by(20, at => "bond a{at} b{at}\nbond b{at} c{at}\nbond c{at} a{at}")
  expect most_open(shuffled(rings.join("\n"), 1)) == 2
}
