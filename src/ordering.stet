// Searches for an order of the bonds that keeps a sweep narrow.
//
// A sweep's time and memory grow exponentially with the number of open oxygens, so the order
// matters more than anything else. It can't change a count, so this is free to guess. It's a beam
// search, in which each move *finishes* one open oxygen by deciding all the bonds that it has left.
import splitmix
import ./network { Network }
import ./order { Order }
import ./sweep

// For each oxygen, the oxygens that it shares free bonds with, and how many bonds that is.
type Neighbors = List<Map<Size, Int>>

fn neighbors_in(network: Network) -> Neighbors {
  var neighbors = List.filled(network.oxygens.size, Map<Size, Int>())
  for bond in network.bonds {
    if not bond.is_free() { continue }
    neighbors[bond.first].increment(bond.second)
    neighbors[bond.second].increment(bond.first)
  }

  neighbors
}

// The oxygens that free bonds connect to `start`, and how many bonds away each is, nearest first.
fn distances_from(neighbors: Neighbors, start: Size) -> Map<Size, Int> {
  var queue: List<(Size, Int)> = [(start, 0)], distances = Map.of_pairs(queue), at = 0
  while at < queue.size {
    (oxygen, distance) = queue[at]
    for neighbor, _ in neighbors[oxygen] {
      if distances.has(neighbor) { continue }
      distances[neighbor] = distance + 1
      queue.push((neighbor, distance + 1))
    }

    at += 1
  }

  distances
}

// How many of an oxygen's free bonds are decided, and how many are left.
data Standing { decided: u8 = 0, left: u8, is_finished: Bool = false }

fn Standing.after(self, bonds: Int) -> Standing {
  Standing { decided: @decided + u8(bonds), left: @left - u8(bonds) }
}

// What the oxygen adds to a sweep's width: 12 log2 of the number of outlooks that it can have.
fn Standing.width(self) -> Int {
  match min(@decided, @left) {
    0 => 0
    1 => 12
    else => 19
  }
}

fn starting_standings(neighbors: Neighbors) -> List<Standing> {
  neighbors.map(shared => Standing { left: u8(shared.values().sum()) })
}

// The start of an order. Two that have finished the same oxygens have the same `fingerprint`.
data Draft {
  standings: List<Standing>,
  finished: List<Size> = [],
  open: List<Size>,
  width: Int = 0,
  total_width: Int = 0,
  fingerprint: u64 = 0,
}

// A way to extend the draft at `parent` in the beam, and what that would then be like.
data Move { parent: Size, oxygen: Size, width: Int, total_width: Int, fingerprint: u64 }

fn Draft.consider(self, neighbors: Neighbors, parent: Size, oxygen: Size) -> Move {
  var width = @width - @standings[oxygen].width()
  for neighbor, bonds in neighbors[oxygen] {
    standing = @standings[neighbor]
    if not standing.is_finished { width += standing.after(bonds).width() - standing.width() }
  }

  fingerprint = @fingerprint ^ splitmix.mix(u64(oxygen) + 1)
  Move { parent, oxygen, width, total_width: @total_width + width, fingerprint }
}

fn Draft.after(self, neighbors: Neighbors, move: Move) -> Draft {
  var standings = @standings, open = @open.filter(oxygen => oxygen != move.oxygen)
  standings[move.oxygen].is_finished = true
  for neighbor, bonds in neighbors[move.oxygen] {
    edit standing = standings[neighbor]
    if standing.is_finished { continue }
    if standing.decided == 0 { open.push(neighbor) }
    standing = standing.after(bonds)
  }

  Draft {
    standings,
    finished: @finished + [move.oxygen],
    open,
    width: move.width,
    total_width: move.total_width,
    fingerprint: move.fingerprint,
  }
}

// Keeps a search's front together: the oxygen that it finishes can be at most `lead` bonds farther
// from the start than the nearest open one. Left to itself, it may run a thin strip along a long
// cell, since each step of that is narrower than going across, and end up with the whole strip
// open.
data Leash { lead: Size, distances: Map<Size, Int> }

fn Leash.reachable(self, open: [Size]) -> List<Size> {
  nearest = open.map(oxygen => @distance_to(oxygen)).min() else return []
  open.filter(oxygen => @distance_to(oxygen) <= nearest + @lead)
}

fn Leash.distance_to(self, oxygen: Size) -> Int {
  @distances.get(oxygen) else panic("an open oxygen is in the piece that's being swept")
}

// Extends the drafts in every way that the leash allows, and keeps the narrowest, with the best
// first.
fn next_beam(neighbors: Neighbors, beam: [Draft], beam_size: Size, leash: Leash?) -> List<Draft> {
  var moves = List<Move>()
  for parent, draft in beam {
    for oxygen in leash?.reachable(draft.open) else draft.open {
      moves.push(draft.consider(neighbors, parent, oxygen))
    }
  }

  moves.sort_by(move => (move.width, move.total_width))

  var next = List<Draft>(), seen = Set<u64>()
  for move in moves {
    if next.size == beam_size { break }
    if seen.has(move.fingerprint) { continue }
    seen.add(move.fingerprint)
    next.push(beam[move.parent].after(neighbors, move))
  }

  next
}

// Each move copies a draft, so a large network gets a smaller beam.
fn beam_size_for(oxygen_count: Size) -> Size {
  (100_000_000 / oxygen_count / oxygen_count).clamp(1, 1000)
}

// The order in which to finish the oxygens, one connected piece after another.
fn finishing_order(neighbors: Neighbors, lead: Size?) -> List<Size> {
  var best = Draft { standings: starting_standings(neighbors), open: [] }
  for oxygen in 0..neighbors.size {
    if best.standings[oxygen].is_finished { continue }

    // Starting far out sweeps a long piece from one end, and not from its middle in both
    // directions.
    piece = distances_from(neighbors, oxygen).keys()
    start = piece[piece.size - 1]
    leash = lead.map(bonds => Leash { lead: bonds, distances: distances_from(neighbors, start) })
    best.open = [start]
    var beam: List<Draft> = [best]
    for _ in piece {
      beam = next_beam(neighbors, beam, beam_size_for(neighbors.size), leash)
    }

    best = beam.swap_remove(0)
  }

  best.finished
}

fn search(network: Network, lead: Size?) -> Order {
  var turns = List.filled(network.oxygens.size, 0)
  for turn, oxygen in finishing_order(neighbors_in(network), lead) { turns[oxygen] = turn }

  // The bonds that aren't free come first, while there are hardly any states.
  var positions: List<Size> = List.filled_by(network.bonds.size, position => position)
  positions.sort_by(position => {
    bond = network.bonds[position]
    (a, b) = (turns[bond.first], turns[bond.second])
    (bond.is_free(), min(a, b), max(a, b))
  })

  Order(positions)
}

// The order that numbers the arrangements. It depends on the network alone, and a change to it
// would renumber those that users have written down (test/numbering.sh).
pub fn for_numbering(network: Network) -> Order { search(network, lead: none) }

// A sweep that costs less than this takes no longer than searching for a better one.
const negligible_cost = 4_000_000.0

// What orders are ranked by. An estimate makes too much of a flux line, so this is halfway to the
// one without it.
fn score(network: Network, order: Order, max_defects: Size) -> F64 {
  without_line = sweep.estimate(Network { ..network, flux: none }, order, max_defects)
  sweep.estimate(network, order, max_defects).sqrt() * without_line.sqrt()
}

// The orders that might be cheaper than the numbering's. That knows only the user's own pins, so if
// others follow from those, its own search is worth another try too.
fn rivals(network: Network, max_defects: Size) -> List<Order> {
  pinned = sweep.with_implied_pins(network, max_defects)
  leads: List<Size?> = if pinned == network { [1, 2] } else { [none, 1, 2] }
  leads.map(lead => search(pinned, lead))
}

// Examples cost more in any order but the numbering's, so another has to be this much cheaper.
const least_gain = 1.2

// The cheapest order to count in. This can change from one version to the next, since no answer
// depends on it.
pub fn for_sweep(network: Network, numbering: Order, max_defects: Size) -> Order {
  var best = copy numbering
  if sweep.estimate(network, numbering, max_defects) < negligible_cost { return best }

  var to_beat = score(network, numbering, max_defects) / least_gain
  for order in rivals(network, max_defects) {
    order_score = score(network, order, max_defects)
    if order_score < to_beat { (best, to_beat) = (order, order_score) }
  }

  best
}

// About how many sweeps in the cheapest order cost as much as one in the numbering's.
fn cost_ratio(network: Network, numbering: Order, cheapest: Order, max_defects: Size) -> F64 {
  sweep.estimate(network, numbering, max_defects) / sweep.estimate(network, cheapest, max_defects)
}

// Whether a sweep in the numbering's order would save time, if `lookups` arrangements are asked for
// by number.
pub fn numbering_pays(
  network: Network,
  numbering: Order,
  cheapest: Order,
  max_defects: Size,
  lookups: Int,
) -> Bool {
  // In any other order, a lookup goes through the diagram for each free bond. That shrinks so fast
  // that it's about a sweep for every 96, or for twice as many if a flux line slows the sweep.
  free_bonds = sweep.with_implied_pins(network, max_defects).bonds.count(bond => bond.is_free())
  bonds_per_sweep = if network.flux is none { 96.0 } else { 192.0 }
  sweeps = 1.0 + F64(lookups) * F64(free_bonds) / bonds_per_sweep
  cheapest != numbering and cost_ratio(network, numbering, cheapest, max_defects) <= sweeps
}

// Whether a sweep in the cheapest order would add little to one in the numbering's.
pub fn is_far_cheaper(
  network: Network,
  numbering: Order,
  cheapest: Order,
  max_defects: Size,
) -> Bool {
  cost_ratio(network, numbering, cheapest, max_defects) > 8.0
}
