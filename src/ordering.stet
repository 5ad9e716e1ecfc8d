// Searches for an order of the bonds that keeps a sweep narrow.
//
// A sweep's time and memory grow exponentially with the number of open oxygens, so the order
// matters more than anything else. It can't change a count, so this is free to guess. It's a beam
// search, in which each move *finishes* one open oxygen by deciding all the bonds that it has left.
import splitmix
import ./network { Network }
import ./order { Order }

// For each oxygen, the oxygens that it shares free bonds with, and how many bonds that is.
type Neighbors = List<Map<Size, Int>>

fn neighbors_in(network: Network) -> Neighbors {
  var neighbors = List.filled(network.oxygens.size, Map<Size, Int>())
  for bond in network.bonds {
    if not bond.is_free() { continue }
    neighbors[bond.first].increment(bond.second)
    neighbors[bond.second].increment(bond.first)
  }

  neighbors
}

// The oxygens that free bonds connect to `start`, with the farthest last.
fn piece_around(neighbors: Neighbors, start: Size) -> List<Size> {
  var piece: List<Size> = [start], seen = Set.of([start]), at = 0
  while at < piece.size {
    for neighbor, _ in neighbors[piece[at]] {
      if seen.has(neighbor) { continue }
      seen.add(neighbor)
      piece.push(neighbor)
    }

    at += 1
  }

  piece
}

// How many of an oxygen's free bonds are decided, and how many are left.
data Standing { decided: u8 = 0, left: u8, is_finished: Bool = false }

fn Standing.after(self, bonds: Int) -> Standing {
  Standing { decided: @decided + u8(bonds), left: @left - u8(bonds) }
}

// What the oxygen adds to a sweep's width: 12 log2 of the number of outlooks that it can have.
fn Standing.width(self) -> Int {
  match min(@decided, @left) {
    0 => 0
    1 => 12
    else => 19
  }
}

// The start of an order. Two that have finished the same oxygens have the same `fingerprint`.
data Draft {
  standings: List<Standing>,
  finished: List<Size> = [],
  open: List<Size>,
  width: Int = 0,
  total_width: Int = 0,
  fingerprint: u64 = 0,
}

// A way to extend the draft at `parent` in the beam, and what that would then be like.
data Move { parent: Size, oxygen: Size, width: Int, total_width: Int, fingerprint: u64 }

fn Draft.consider(self, neighbors: Neighbors, parent: Size, oxygen: Size) -> Move {
  var width = @width - @standings[oxygen].width()
  for neighbor, bonds in neighbors[oxygen] {
    standing = @standings[neighbor]
    if not standing.is_finished { width += standing.after(bonds).width() - standing.width() }
  }

  fingerprint = @fingerprint ^ splitmix.mix(u64(oxygen) + 1)
  Move { parent, oxygen, width, total_width: @total_width + width, fingerprint }
}

fn Draft.after(self, neighbors: Neighbors, move: Move) -> Draft {
  var standings = @standings, open = @open.filter(oxygen => oxygen != move.oxygen)
  standings[move.oxygen].is_finished = true
  for neighbor, bonds in neighbors[move.oxygen] {
    edit standing = standings[neighbor]
    if standing.is_finished { continue }
    if standing.decided == 0 { open.push(neighbor) }
    standing = standing.after(bonds)
  }

  Draft {
    standings,
    finished: @finished + [move.oxygen],
    open,
    width: move.width,
    total_width: move.total_width,
    fingerprint: move.fingerprint,
  }
}

// Extends the drafts in every way, and keeps the narrowest, with the best first.
fn next_beam(neighbors: Neighbors, beam: [Draft], beam_size: Size) -> List<Draft> {
  var moves = List<Move>()
  for parent, draft in beam {
    for oxygen in draft.open { moves.push(draft.consider(neighbors, parent, oxygen)) }
  }

  moves.sort_by(move => (move.width, move.total_width))

  var next = List<Draft>(), seen = Set<u64>()
  for move in moves {
    if next.size == beam_size { break }
    if seen.has(move.fingerprint) { continue }
    seen.add(move.fingerprint)
    next.push(beam[move.parent].after(neighbors, move))
  }

  next
}

// Each move copies a draft, so a large network gets a smaller beam.
fn beam_size_for(oxygen_count: Size) -> Size {
  (100_000_000 / oxygen_count / oxygen_count).clamp(1, 1000)
}

// The order in which to finish the oxygens, one connected piece after another.
fn finishing_order(neighbors: Neighbors) -> List<Size> {
  standings = neighbors.map(shared => Standing { left: u8(shared.values().sum()) })
  var best = Draft { standings, open: [] }
  for oxygen in 0..neighbors.size {
    if best.standings[oxygen].is_finished { continue }

    // Starting far out sweeps a long piece from one end, and not from its middle in both
    // directions.
    piece = piece_around(neighbors, oxygen)
    best.open = [piece[piece.size - 1]]
    var beam: List<Draft> = [best]
    for _ in piece {
      beam = next_beam(neighbors, beam, beam_size_for(neighbors.size))
    }

    best = beam.swap_remove(0)
  }

  best.finished
}

// The same network always gets the same order, and so the same numbers for its arrangements. So a
// change to the search would renumber those that users have written down (test/numbering.sh).
pub fn choose(network: Network) -> Order {
  var turns = List.filled(network.oxygens.size, 0)
  for turn, oxygen in finishing_order(neighbors_in(network)) { turns[oxygen] = turn }

  // The bonds that aren't free come first, while there are hardly any states.
  var positions: List<Size> = List.filled_by(network.bonds.size, position => position)
  positions.sort_by(position => {
    bond = network.bonds[position]
    (a, b) = (turns[bond.first], turns[bond.second])
    (bond.is_free(), min(a, b), max(a, b))
  })

  Order(positions)
}
