// Cuts a diagram down to the paths that choose one end in one layer. It leaves out the nodes that
// the roots no longer reach, and those that had no way to the finish, so that a diagram which is
// restricted again and again soon becomes small.
part restricting_lemmas

import ./count { Count }
import ./diagram { Diagram, Layer, Node, Path, are_path_counts, dead_end }
import ./network { End }

// The nodes of a layer that are kept. `olds` has their old positions, and `news` has each old
// node's new position, or `dead_end`.
type Kept { olds: List<u32> = [], news: List<u32> }
  claim @olds.size <= dead_end
  claim every new, at in @olds { @news.get(at) == u32(new) }
  claim every at, new in @news {
    new == dead_end or @olds.get(new).map(old_at => Int(old_at)) == at
  }

// Returns the new arc to the old node `at`, and keeps that node if any path goes on from it.
fn Kept.arc_to(edit self, at: u32, onward: [Count]) -> u32 {
  proved require @news.size == onward.size
  claim @news.size == onward.size and (old @olds).is_prefix_of(@olds)
  claim stands_for(result, at, @olds, onward)

  if at >= onward.size or onward[at].is_zero() { return dead_end }
  if @news[at] == dead_end {
    if @olds.size == dead_end { panic("a layer has more nodes than an arc can tell apart") }
    @news[at] = u32(@olds.size)
    @olds.push(at)
  }

  @news[at]
}

// Returns a node for each of `olds`, and the old positions of the nodes that they lead to. `onward`
// has the counts of the layer after this one.
fn restrict_layer(layer: [Node], olds: [u32], onward: [Count], pin: End?) -> (Layer, List<u32>) {
  claim result.0.size == olds.size and are_arcs(result.0, olds, result.1, layer, onward, pin)
  claim onward.size > 1 or result.1.size <= 1

  var nodes = List<Node>(), kept = Kept { news: List.filled(onward.size, dead_end) }
  nodes.reserve(olds.size)
  for new, at in olds {
    // Each arc so far stands for its old one, and keeping more nodes doesn't change that.
    invariant nodes.size == new and kept.news.size == onward.size
    invariant are_arcs(nodes, olds, kept.olds, layer, onward, pin)

    node = layer[at]
    first = if pin == :second { dead_end } else { kept.arc_to(node.first, onward) }
    second = if pin == :first { dead_end } else { kept.arc_to(node.second, onward) }
    nodes.push(Node { first, second })
  }

  (nodes, kept.olds)
}

// Whether `restricted` has just the paths of `layers` that start from one of its own roots, and
// choose `end` in the layer `target`.
pub spec fn restricts(restricted: [Layer], layers: [Layer], target: Size, end: End) -> Bool {
  restricted.size == layers.size and every path: Path {
    if path.suits(restricted) {
      path.finishes(restricted) == (path.finishes(layers) and path.choices.get(target) == end)
    }
  }
}

// Returns layers with the first `root_count` roots, and just their paths that choose `end` in the
// layer `target`.
pub fn restrict(whole: Diagram, root_count: Size, target: Size, end: End) -> List<Layer> {
  proved require target < whole.layers.size
  claim restricts(result, whole.layers, target, end) and result[0].size == root_count

  var layers = List<Layer>(), olds = List.filled_by(root_count, root => u32(root))
  for depth, layer in whole.layers {
    invariant layers.size == depth
      and root_count == if depth == 0 { olds.size } else { layers[0].size }
    invariant depth < whole.layers.size or olds.size <= 1

    // No path has gone astray in the new layers so far.
    invariant every path: Path {
      if path.choices.size == whole.layers.size and 0 <= path.root < root_count {
        is_on_course(path, whole.layers, target, end, layers, olds)
      }
    }

    onward = whole.counts_in(depth + 1)
    (nodes, next) = restrict_layer(layer, olds, onward, if depth == target { end } else { none })
    prove every path: Path {
      if path.choices.size == whole.layers.size and 0 <= path.root < root_count {
        is_on_course(path, whole.layers, target, end, layers + [nodes], next)
      }
    } by {
      path_stays_on_course(path, whole.layers, target, end, layers, olds, onward, nodes, next)
    }

    layers.push(nodes)
    olds = next
  }

  layers
}
