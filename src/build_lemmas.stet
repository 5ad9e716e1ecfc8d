// Why the paths of the diagram follow the states that the plan's steps lead to.
part of sweep

spec fn root_state(width: Size, defects: Size) -> [u64] {
  claim result.size == width
  claim width == 0 or (is_blank(result) and result[0] == defects)

  range_list(0, width).map(at => if at == 0 { u64(defects) } else { 0 })
}

// Choices for the first bonds of a sweep, or for all of them, and the root that they start from.
spec data Walk { root: Size, choices: List<End> }

// Whether the node that the walk reaches after these layers has the state that the steps give.
spec fn Walk.agrees(self, layers: [Layer], steps: [Step], states: States) -> Bool {
  @choices.size < layers.size
    or steps.size < layers.size
    or states.state(node_after(layers, @root, @choices[..layers.size]))
      == state_after(steps[..layers.size], root_state(states.width, @root), @choices)
}

proof fn layer_extends_walk(
  walk: Walk,
  layers: [Layer],
  layer: Layer,
  steps: [Step],
  states: States,
  next: States,
) {
  require layers.size < steps.size and walk.agrees(layers, steps, states)
  require layer.size == states.size and next.width == states.width
  require every number, node in layer {
    every end: End {
      next.state(node.arc(end)) == steps[layers.size].state_after(states.state(number), end)
    }
  }

  claim walk.agrees(layers + [layer], steps, next)
}

proof fn path_is_candidate(
  network: Network,
  order: Order,
  layers: [Layer],
  steps: [Step],
  states: States,
  root: Size,
  ends: [End],
) {
  spec choices = order.choices(ends)

  require layers.size == steps.size == order.positions.size
  require Walk { root, choices }.agrees(layers, steps, states)
  require is_finish(states.state(0))
    and every number in 1..states.size { states.state(number) != states.state(0) }
  require is_finish(state_after(steps, root_state(states.width, root), choices))
    == is_candidate(network, ends, root)

  claim (node_after(layers, root, choices) == 0) == is_candidate(network, ends, root)
}
