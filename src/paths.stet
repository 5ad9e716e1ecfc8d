// A path through a diagram's layers as the claims see it, and the lemmas that follow one.
part of diagram

// The node that these choices lead to from this root.
pub spec fn node_after(layers: [Layer], root: Int, ends: [End]) -> Int {
  last = ends.last() else return root
  follow(layers, ends.size - 1, node_after(layers, root, ends[..ends.size - 1]), last)
}

pub spec fn follow(layers: [Layer], depth: Int, at: Int, end: End) -> Int {
  layer = layers.get(depth) else return -1
  node = layer.get(at) else return -1
  Int(node.arc(end))
}

// A choice for each layer, and the root that they start from.
pub spec data Path { root: Int, choices: List<End> }

pub spec fn Path.finishes(self, layers: [Layer]) -> Bool {
  node_after(layers, @root, @choices) == 0
}

pub spec fn Path.suits(self, layers: [Layer]) -> Bool {
  @choices.size == layers.size and layers.first() is some(roots) and 0 <= @root < roots.size
}

// The node that it has come to after this many of the layers.
pub spec fn Path.node_at(self, layers: [Layer], depth: Size) -> Int {
  node_after(layers, @root, @choices.first_items(depth))
}

pub proof fn path_takes_a_step(path: Path, layers: [Layer], depth: Size) {
  require depth < layers.size <= path.choices.size
  claim path.node_at(layers, depth + 1)
    == follow(layers, depth, path.node_at(layers, depth), path.choices[depth])
}

pub proof fn path_is_counted(path: Path, layers: [Layer], depth: Size) {
  require depth <= layers.size == path.choices.size
  decreases layers.size - depth
  claim if path.finishes(layers) { paths_from(layers, depth, path.node_at(layers, depth)) > 0 }

  if depth == layers.size { return }
  path_is_counted(path, layers, depth + 1)
}

pub proof fn later_layer_changes_no_node(layers: [Layer], layer: Layer, root: Int, choices: [End]) {
  require choices.size <= layers.size
  decreases choices.size
  claim node_after(layers + [layer], root, choices) == node_after(layers, root, choices)

  if choices.size > 0 {
    later_layer_changes_no_node(layers, layer, root, choices[..choices.size - 1])
  }
}
