// Finds a path of a diagram by its rank, without listing the paths before it. They're in order of
// their roots, and then of their choices, with the first end before the second.
part of diagram

pub data Route { root: Size, ends: List<End> }

// The number of this root's paths that come before all those that begin with these choices.
pub spec fn paths_before(layers: [Layer], root: Int, ends: [End]) -> Int {
  last = ends.last() else return 0
  earlier = ends[..ends.size - 1]
  passed = paths_from(layers, ends.size, node_after(layers, root, earlier + [:first]))
  paths_before(layers, root, earlier) + if last is :second { passed } else { 0 }
}

// The number of paths that come before this one.
pub spec fn Diagram.rank(self, root: Int, ends: [End]) -> Int {
  @paths_of_roots(root) + paths_before(@layers, root, ends)
}

// Returns the choices of the root's path that has `rank` of its others before it.
fn Diagram.descend(self, root: Size, take rank: Nat) -> List<End> {
  proved require rank.value() < paths_from(@layers, 0, root)
  claim result.size == @layers.size and node_after(@layers, root, result) == 0
  claim paths_before(@layers, root, result) == old rank.value()

  var ends = List<End>(), at: Int = root
  for depth, layer in @layers {
    invariant ends.size == depth and at == node_after(@layers, root, ends)
    invariant rank.value() < paths_from(@layers, depth, at)
    invariant paths_before(@layers, root, ends) + rank.value() == old rank.value()

    node = layer[at]
    if rank.checked_sub(count_at(@onward[depth + 1], node.first).to_nat()) is some(rest) {
      rank = rest
      ends.push(:second)
      at = node.second
    } else {
      ends.push(:first)
      at = node.first
    }
  }

  ends
}

// Returns the path that has `rank` others before it, or none if there aren't that many.
pub fn Diagram.route(self, rank: Nat) -> Route? {
  claim (result is not none) == (rank.value() < @path_count())
  claim if result is some(route) {
    route.ends.size == @layers.size and @rank(route.root, route.ends) == rank.value()
  }

  claim if result is some(route) and @layers.size > 0 {
    route.root < @layers[0].size and node_after(@layers, route.root, route.ends) == 0
  }

  var left = copy rank
  for root, count in @onward[0] {
    invariant left.value() + @onward[0][..root].sum(each => each.value()) == rank.value()

    left = left.checked_sub(count.to_nat()) else return Route { root, ends: @descend(root, left) }
  }

  none
}
