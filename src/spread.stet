// Counts a diagram's paths by their flux. It works back from the finish, and holds the counts of
// just two layers at a time.
import ./count { Count }
import ./diagram { Layer, Node, arc_bytes }
import ./flux { Flux }
import ./network { End, Shift }

// How many of a node's paths to the finish have this flux.
pub data Share { flux: Flux, count: Count }

// A share for each flux that some path has, lowest first.
pub type Spread = List<Share>

const share_bytes = 40

// The spread of a node whose arcs lead to these two, in a layer whose bond has this shift.
fn merge(firsts: [Share], seconds: [Share], shift: Shift) -> Spread {
  var merged = List<Share>(), used = 0
  merged.reserve(firsts.size + seconds.size)
  for share in firsts {
    var next = Share { flux: share.flux.plus(shift, :first), count: share.count }
    while used < seconds.size {
      other = seconds[used].flux.plus(shift, :second)
      if next.flux < other { break }
      if other == next.flux {
        next.count = next.count.plus(seconds[used].count)
      } else {
        merged.push(Share { flux: other, count: seconds[used].count })
      }

      used += 1
    }

    merged.push(next)
  }

  for share in seconds[used..] {
    merged.push(Share { flux: share.flux.plus(shift, :second), count: share.count })
  }

  merged
}

// The spread of a node, where a dead end has no shares.
fn spread_at(spreads: [Spread], at: u32) -> [Share] {
  if at < spreads.size { spreads[at] } else { [] }
}

// Returns the spread of each root. `shifts` has that of each layer's bond, and `on_layer` is as in
// `sweep.build`.
pub fn of_roots(layers: [Layer], shifts: [Shift], on_layer: fn(Size, Size)) -> List<Spread> {
  layer_bytes = layers.sum(layer => layer.size) * arc_bytes
  var spreads: List<Spread> = [[Share { flux: Flux {}, count: :small(1) }]]
  for depth in reverse 0..layers.size {
    earlier = layers[depth].map(node => {
      merge(spread_at(spreads, node.first), spread_at(spreads, node.second), shifts[depth])
    })

    shares = earlier.sum(spread => spread.size) + spreads.sum(spread => spread.size)
    on_layer(layers.size - depth, layer_bytes + shares * share_bytes)
    spreads = earlier
  }

  spreads
}
