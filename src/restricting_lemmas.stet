// Why restricting keeps just the paths that it should. Each lemma follows one path, which is *on
// course* while its new node stands for its old one, or it has dropped out and deserves to.
part of restricting

// Whether this new arc leads to the old node `at`, or is left out since no path goes on from there.
spec fn stands_for(arc: u32, at: u32, olds: [u32], onward: [Count]) -> Bool {
  if at < onward.size and onward[at].value() > 0 { olds.get(arc) == at } else { arc == dead_end }
}

spec fn are_arcs(
  nodes: [Node],
  olds: [u32],
  next: [u32],
  layer: [Node],
  onward: [Count],
  pin: End?,
) -> Bool {
  nodes.size <= olds.size and next.size <= dead_end and every new, node in nodes {
    olds[new] < layer.size and every end: End {
      if pin == end.opposite() {
        node.arc(end) == dead_end
      } else {
        stands_for(node.arc(end), layer[olds[new]].arc(end), next, onward)
      }
    }
  }
}

// `restricted` has the new layers so far, and `olds` is what they lead to.
spec fn is_on_course(
  path: Path,
  layers: [Layer],
  target: Size,
  end: End,
  restricted: [Layer],
  olds: [u32],
) -> Bool {
  depth = restricted.size
  new = path.node_at(restricted, depth)
  chooses_end = path.choices.get(target) == end
  at = olds.get(new)
    else return (new == -1 or new == dead_end) and not (path.finishes(layers) and chooses_end)

  at == path.node_at(layers, depth)
    and (depth <= target or chooses_end)
    and (depth < layers.size or at == 0)
}

proof fn path_stays_on_course(
  path: Path,
  layers: [Layer],
  target: Size,
  end: End,
  restricted: [Layer],
  olds: [u32],
  onward: [Count],
  nodes: Layer,
  next: [u32],
) {
  spec depth = restricted.size

  require depth < layers.size == path.choices.size, are_path_counts(onward, layers, depth + 1)
  require is_on_course(path, layers, target, end, restricted, olds), nodes.size == olds.size
  require are_arcs(
    nodes,
    olds,
    next,
    layers[depth],
    onward,
    if depth == target { end } else { none },
  )

  claim is_on_course(path, layers, target, end, restricted + [nodes], next)

  diagram.path_is_counted(path, layers, depth + 1)
  diagram.path_takes_a_step(path, layers, depth)

  // It takes the same step in the new layers, from the node that it had come to there.
  diagram.path_takes_a_step(path, restricted + [nodes], depth)
  diagram.later_layer_changes_no_node(restricted, nodes, path.root, path.choices[..depth])
}
