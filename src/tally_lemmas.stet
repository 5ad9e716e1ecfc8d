// The inductions behind the claims in tally.stet.
part of diagram

proof fn flow_after_adding(
  layers: [Layer],
  depth: Int,
  before: [Count],
  after: [Count],
  at: Int,
  added: Int,
  size: Int,
  target: Int,
  end: End,
) {
  require before.size == after.size, 0 <= at < before.size
  require after[at].value() == before[at].value() + added
  require every other in 0..before.size { other == at or after[other] == before[other] }
  decreases size
  claim flow(layers, depth, after, size, target, end)
    == flow(layers, depth, before, size, target, end)
      + if at < size { added * paths_choosing(layers, depth, at, target, end) } else { 0 }

  if size > 0 {
    flow_after_adding(layers, depth, before, after, at, added, size - 1, target, end)
  }
}

proof fn flow_from_roots(layers: [Layer], inward: [Count], first_root: Size, size: Int) {
  require size <= inward.size
  require every root, count in inward { count.value() == Int(root >= first_root) }
  decreases size
  claim every target: Int, end: End {
    flow(layers, 0, inward, size, target, end)
      == root_paths_choosing(layers, size, target, end)
        - root_paths_choosing(layers, min(first_root, size), target, end)
  }

  if size > 0 { flow_from_roots(layers, inward, first_root, size - 1) }
}

proof fn flow_from_one_root(layers: [Layer], inward: [Count], root: Size, size: Int, target: Int) {
  require size <= inward.size, every at, count in inward { count.value() == Int(at == root) }
  decreases size
  claim flow(layers, 0, inward, size, target, :first)
    == if root < size { paths_choosing(layers, 0, root, target, :first) } else { 0 }

  if size > 0 { flow_from_one_root(layers, inward, root, size - 1, target) }
}

proof fn each_path_chooses_one_end(layers: [Layer], depth: Int, at: Int, target: Int) {
  require 0 <= depth <= target < layers.size
  decreases target - depth
  claim paths_choosing(layers, depth, at, target, :first)
      + paths_choosing(layers, depth, at, target, :second)
    == paths_from(layers, depth, at)

  if depth < target and layers[depth].get(at) is some(node) {
    each_path_chooses_one_end(layers, depth + 1, node.first, target)
    each_path_chooses_one_end(layers, depth + 1, node.second, target)
  }
}

proof fn each_root_path_chooses_one_end(layers: [Layer], counts: [Count], size: Int, target: Int) {
  require are_path_counts(counts, layers, 0), 0 <= size <= counts.size, 0 <= target < layers.size
  decreases size
  claim root_paths_choosing(layers, size, target, :first)
      + root_paths_choosing(layers, size, target, :second)
    == counts[..size].sum(count => count.value())

  if size > 0 {
    each_root_path_chooses_one_end(layers, counts, size - 1, target)
    each_path_chooses_one_end(layers, 0, size - 1, target)
  }
}
