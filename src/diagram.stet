// A layered decision diagram, and the counting of its paths.
//
// Each layer decides one bond. A node stands for all the ways to decide the earlier bonds that
// leave the same choices for the later ones, and has an arc for each end that the hydrogen can be
// nearer. So a path from a node of the first layer (a *root*) through every layer is one
// arrangement.
part paths, routes, tally, tally_lemmas

import big { Nat }
import ./count { Count }
import ./memory { Need, ignore_need, no_limit }
import ./network { End }

// Where a node's two arcs lead in the next layer. A position that's past the end of that layer,
// such as `dead_end`, means that there's no arc.
pub data Node { first: u32, second: u32 }

pub const dead_end: u32 = 0xffff_ffff

pub fn Node.arc(self, end: End) -> u32 {
  if end is :first { @first } else { @second }
}

pub type Layer = List<Node>

// A node takes 8 bytes for its arcs and 16 for its count, and more if that's past 64 bits.
pub const arc_bytes = 8
const count_bytes = 16
pub const node_bytes = arc_bytes + count_bytes

// The number of paths that lead from this node to the finish, which is node 0 after the last layer.
pub spec fn paths_from(layers: [Layer], depth: Int, at: Int) -> Int {
  decreases layers.size - depth
  claim result >= 0

  if depth < 0 or depth >= layers.size {
    return if at == 0 { 1 } else { 0 }
  }

  node = layers[depth].get(at) else return 0
  paths_from(layers, depth + 1, node.first) + paths_from(layers, depth + 1, node.second)
}

// The count for a node, where a dead end has none.
spec fn value_at(counts: [Count], at: Int) -> Int {
  if 0 <= at < counts.size { counts[at].value() } else { 0 }
}

fn count_at(counts: [Count], at: Int) -> Count {
  claim result.value() == value_at(counts, at)

  if 0 <= at < counts.size { counts[at] } else { :small(0) }
}

pub spec fn are_path_counts(counts: [Count], layers: [Layer], depth: Int) -> Bool {
  counts.size == (if 0 <= depth < layers.size { layers[depth].size } else { 1 })
    and every at, count in counts { count.value() == paths_from(layers, depth, at) }
}

// `onward[depth][at]` is the number of paths from that node to the finish. `bytes` is the memory
// that it all takes.
pub type Diagram {
  pub readonly layers: List<Layer>,
  onward: List<List<Count>>,
  pub readonly bytes: Int,
}
  claim @onward.size == @layers.size + 1
  claim every depth, counts in @onward { are_path_counts(counts, @layers, depth) }

// Works out a layer's counts from those of the layer after it.
fn count_layer(layers: [Layer], depth: Size, next: [Count]) -> List<Count> {
  proved require depth < layers.size and are_path_counts(next, layers, depth + 1)
  claim are_path_counts(result, layers, depth)

  layers[depth].map(node => count_at(next, node.first).plus(count_at(next, node.second)))
}

// Counts the paths from each node. It checks the limit, and tells of its need, after each layer.
pub fn Diagram.new<E>(
  take layers: List<Layer>,
  on_need: fn(Need) = ignore_need,
  check_limit: fn(Int) fails E = no_limit,
) -> Diagram {
  claim if succeeds { result.layers == old layers }

  var bytes = layers.sum(layer => layer.size) * node_bytes
  var onward = List.filled(layers.size + 1, List<Count>())
  onward[layers.size] = [:small(1)]
  for depth in reverse 0..layers.size {
    onward[depth] = count_layer(layers, depth, onward[depth + 1])
    bytes += onward[depth].sum(count => count.heap_bytes())
    check_limit(bytes)
    on_need(Need { bytes })
  }

  Diagram { layers, onward, bytes }
}

// The number of paths from each node of a layer.
pub fn Diagram.counts_in(self, depth: Size) -> [Count] {
  claim are_path_counts(result, @layers, depth)

  @onward[depth]
}

// The number of paths from each root.
pub fn Diagram.root_counts(self) -> [Count] {
  claim are_path_counts(result, @layers, 0)

  @onward[0]
}

pub proof fn Diagram.counts_are_paths(self, size: Int) {
  require @layers.size > 0 and 0 <= size <= @layers[0].size
  claim @paths_of_roots(size) == range_list(0, size).sum(root => paths_from(@layers, 0, root))
}

// The number of paths from the first `size` roots.
pub spec fn Diagram.paths_of_roots(self, size: Int) -> Int {
  @onward[0].first_items(max(size, 0)).sum(count => count.value())
}

// The number of paths from all the roots.
pub spec fn Diagram.path_count(self) -> Int { @onward[0].sum(count => count.value()) }

fn sum_of(counts: [Count]) -> Nat {
  claim result.value() == counts.sum(count => count.value())

  var total = Nat.zero()
  for count in counts { total = total.add(count.to_nat()) }
  total
}

// The number of paths from `first_root` and the roots after it.
pub fn Diagram.total(self, first_root: Size) -> Nat {
  claim result.value() == @path_count() - @paths_of_roots(first_root)

  sum_of(@onward[0][first_root..])
}

// The number of paths from the roots before this one.
pub fn Diagram.total_before(self, root: Size) -> Nat {
  claim result.value() == @paths_of_roots(root)

  sum_of(@onward[0][..root])
}
