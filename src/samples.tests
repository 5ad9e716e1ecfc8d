// What the tests of several modules draw their samples from.
import random
import ./network { Network }
import ./network_file
import ./order { Order }

// These go past the 7 oxygens that a small random network can have.
pub type Defects = Int where 0 <= it <= 8

// These are for a large network, or for a test that runs the whole command.
pub type FewDefects = Int where 0 <= it <= 3

// Reads a network whose lines have been shuffled.
pub fn shuffled_network(text: Str, seed: u64) -> Network {
  var lines = text.lines(), rng = random.new(seed)
  rng.shuffle(edit lines)
  network_file.parse(lines.join("\n"))
}

// The order that the bonds are listed in.
pub fn listed_order(sample: Network) -> Order { Order(List.filled_by(sample.bonds.size, at => at)) }

// The same with all the bonds shuffled, or just the first `count`.
pub fn shuffled_order(sample: Network, seed: u64, count: Size? = none) -> Order {
  var positions = copy listed_order(sample).positions, rng = random.new(seed)
  rng.shuffle(edit positions[..count else sample.bonds.size])
  Order(positions)
}
