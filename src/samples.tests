// What the tests of several modules draw their samples from.
import random
import ./network { Network }
import ./network_file

// Reads a network whose lines have been shuffled.
pub fn shuffled_network(text: Str, seed: u64) -> Network {
  var lines = text.lines(), rng = random.new(seed)
  rng.shuffle(edit lines)
  network_file.parse(lines.join("\n"))
}
