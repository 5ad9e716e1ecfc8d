// Counts a diagram's paths by their flux. It works back from the finish, and holds the counts of
// just two layers at a time.
import ./count { Count }
import ./diagram { Layer, Node, arc_bytes }
import ./flux { Flux, FluxRule, Net }
import ./memory { Need }
import ./network { End, Shift }

// How many of a node's paths to the finish have this flux.
pub data Share { flux: Flux, count: Count }

// A share for each flux that some path has, lowest first.
pub type Spread = List<Share>

pub spec fn is_spread(shares: [Share]) -> Bool {
  every at, share in shares {
    share.count.value() > 0 and every earlier in 0..at { shares[earlier].flux < share.flux }
  }
}

// Asks for the paths whose flux the rule accepts, once it's added to that of the bonds before them.
pub spec data Query { rule: FluxRule, before: Net }

pub spec fn Query.after(self, shift: Shift, end: End) -> Query {
  Query { rule: @rule, before: @before.plus(shift, end) }
}

pub spec fn Query.part_of(self, share: Share) -> Int {
  net = Net {
    x: @before.x + share.flux.x,
    y: @before.y + share.flux.y,
    z: @before.z + share.flux.z,
  }

  if @rule.accepts(net) { share.count.value() } else { 0 }
}

pub spec fn Query.count_in(self, shares: [Share]) -> Int { shares.sum(share => @part_of(share)) }

// The number of paths from this node to the finish that it asks for.
pub spec fn Query.paths_from(self, layers: [Layer], shifts: [Shift], depth: Int, at: Int) -> Int {
  decreases layers.size - depth

  if depth < 0 or depth >= layers.size { return Int(at == 0 and @rule.accepts(@before)) }
  node = layers[depth].get(at) else return 0
  shift = shifts.get(depth) else Shift {}
  @after(shift, :first).paths_from(layers, shifts, depth + 1, node.first)
    + @after(shift, :second).paths_from(layers, shifts, depth + 1, node.second)
}

// Whether this is the spread of the node `at` of a layer.
spec fn is_spread_of(
  shares: [Share],
  layers: [Layer],
  shifts: [Shift],
  depth: Int,
  at: Int,
) -> Bool {
  is_spread(shares) and every query: Query {
    query.count_in(shares) == query.paths_from(layers, shifts, depth, at)
  }
}

// Whether these are the spreads of the nodes at this depth.
pub spec fn are_spreads(spreads: [Spread], layers: [Layer], shifts: [Shift], depth: Int) -> Bool {
  spreads.size == (if 0 <= depth < layers.size { layers[depth].size } else { 1 })
    and every at, shares in spreads { is_spread_of(shares, layers, shifts, depth, at) }
}

// The same as `count_in`, for a node whose arcs lead to these two spreads.
spec fn Query.count_by(self, firsts: [Share], seconds: [Share], shift: Shift) -> Int {
  @after(shift, :first).count_in(firsts) + @after(shift, :second).count_in(seconds)
}

// Whether all of `merged` comes before the share at this position, once a bond is added to that.
spec fn is_below(merged: [Share], shares: [Share], at: Int, shift: Shift, end: End) -> Bool {
  next = shares.get(at) else return true
  net = next.flux.net().plus(shift, end)
  every share in merged {
    Flux { x, y, z } = share.flux
    x < net.x or (x == net.x and (y < net.y or (y == net.y and z < net.z)))
  }
}

// What a spread takes for its list, and for each share that it has room for.
const spread_bytes = 24
const share_bytes = 40

// The spread of a node whose arcs lead to these two, in a layer whose bond has this shift.
fn merge(firsts: [Share], seconds: [Share], shift: Shift) -> Spread {
  proved require is_spread(firsts) and is_spread(seconds)
  claim is_spread(result)
  claim every query: Query {
    query.count_in(result) == query.count_by(firsts, seconds, shift)
  }

  var merged = List<Share>(), used: Size = 0
  merged.reserve(firsts.size + seconds.size)
  for at, share in firsts {
    invariant used <= seconds.size and is_spread(merged)
    invariant is_below(merged, firsts, at, shift, :first)
    invariant is_below(merged, seconds, used, shift, :second)
    invariant every query: Query {
      query.count_in(merged) == query.count_by(firsts[..at], seconds[..used], shift)
    }

    var next = Share { flux: share.flux.plus(shift, :first), count: share.count }
    while used < seconds.size {
      invariant used <= seconds.size and is_spread(merged)
      invariant next.flux.net() == share.flux.net().plus(shift, :first) and next.count.value() > 0
      invariant is_below(merged, firsts, at, shift, :first)
      invariant is_below(merged, seconds, used, shift, :second)
      invariant every query: Query {
        query.count_in(merged) + query.part_of(next)
          == query.count_by(firsts[..at + 1], seconds[..used], shift)
      }

      other = seconds[used].flux.plus(shift, :second)
      if next.flux < other { break }
      if other == next.flux {
        next.count = next.count.plus(seconds[used].count)
      } else {
        merged.push(Share { flux: other, count: seconds[used].count })
      }

      used += 1
    }

    merged.push(next)
  }

  for at in used..seconds.size {
    invariant is_spread(merged) and is_below(merged, seconds, at, shift, :second)

    merged.push(Share { flux: seconds[at].flux.plus(shift, :second), count: seconds[at].count })
  }

  merged
}

// The spread of a node, where a dead end has no shares.
fn spread_at(spreads: [Spread], at: u32) -> [Share] {
  if at < spreads.size { spreads[at] } else { [] }
}

// One layer's spreads can be most of a run's memory, so they're told of each time that they've
// grown by this much.
const bytes_between_reports = 50_000_000

// Works out a layer's spreads from those of the layer after it, and returns them with the bytes
// that they take. The need that it tells of is just those bytes, so far.
fn spread_layer(
  layers: [Layer],
  shifts: [Shift],
  depth: Size,
  next: [Spread],
  on_need: fn(Need),
) -> (List<Spread>, Int) {
  proved require depth < layers.size and are_spreads(next, layers, shifts, depth + 1)
  claim are_spreads(result.0, layers, shifts, depth)

  decided = layers.size - depth
  var spreads = List<Spread>(), bytes = 0, reported = 0
  spreads.reserve(layers[depth].size)
  for done, node in layers[depth] {
    invariant spreads.size == done
    invariant every at, shares in spreads { is_spread_of(shares, layers, shifts, depth, at) }

    (firsts, seconds) = (spread_at(next, node.first), spread_at(next, node.second))
    merged = merge(firsts, seconds, shifts[depth])

    // It has room for all the shares of both.
    bytes += spread_bytes + (firsts.size + seconds.size) * share_bytes
    bytes += merged.sum(share => share.count.heap_bytes())
    if bytes - reported >= bytes_between_reports {
      on_need(Need { bytes, decided })
      reported = bytes
    }

    spreads.push(merged)
  }

  on_need(Need { bytes, decided })
  (spreads, bytes)
}

// Returns the spread of each root. `shifts` has that of each layer's bond.
pub fn of_roots(layers: [Layer], shifts: [Shift], on_need: fn(Need)) -> List<Spread> {
  claim are_spreads(result, layers, shifts, 0)

  layer_bytes = layers.sum(layer => layer.size) * arc_bytes
  var spreads: List<Spread> = [[Share { flux: Flux {}, count: :small(1) }]], held = 0
  for depth in reverse 0..layers.size {
    invariant are_spreads(spreads, layers, shifts, depth)

    (spreads, held) = spread_layer(layers, shifts, depth, spreads, need => {
      on_need(need.plus(layer_bytes + held))
    })
  }

  spreads
}
