// Why narrowing keeps just the paths whose flux fits. Each lemma follows one path, which is *on
// course* while its goal has the flux of its later bonds exactly if the rule accepts its whole
// flux.
part of narrowing

spec fn can_reach(reach: [Region?], at: Int, net: Net) -> Bool {
  reach.get(at) is some(region) and is_in(region, net)
}

// Whether each node can reach all that its arcs lead to.
spec fn is_reach(reach: [Region?], layer: [Node], shift: Shift, next: [Region?]) -> Bool {
  opaque

  reach.size == layer.size and every at, node in layer {
    every end: End, net: Net {
      if can_reach(next, node.arc(end), net) { is_in(reach[at], net.plus(shift, end)) }
    }
  }
}

// Whether the reaches are right from this layer on.
spec fn are_reaches(reaches: [Reach], layers: [Layer], shifts: [Shift], from: Size) -> Bool {
  reaches.size == layers.size + 1
    and shifts.size == layers.size
    and reaches[layers.size] == [no_flux]
    and every depth in from..layers.size {
      is_reach(reaches[depth], layers[depth], shifts[depth], reaches[depth + 1])
    }
}

// Whether it asks for some flux, and only for what its node can reach.
spec fn Goal.is_within(self, reach: [Region?]) -> Bool {
  @rest.has(@rest.low.net())
    and can_reach(reach, @at, @rest.low.net())
    and can_reach(reach, @at, @rest.high.net())
}

spec fn are_within(goals: [Goal], reach: [Region?]) -> Bool {
  every goal in goals { goal.is_within(reach) }
}

// Whether `later` asks for just the fluxes in reach that would meet this goal by way of this end.
spec fn Goal.leads_to(
  self,
  later: Goal?,
  layer: [Node],
  shift: Shift,
  end: End,
  next: [Region?],
) -> Bool {
  opaque

  claim if result and later is some(goal) { goal.is_within(next) }

  node = layer.get(@at) else return false
  (if later is some(goal) { goal.at == node.arc(end) and goal.is_within(next) })
    and every net: Net {
      is_in(later?.rest, net)
        == (can_reach(next, node.arc(end), net) and @rest.has(net.plus(shift, end)))
    }
}

// Whether the arcs of these new nodes lead to the right goals.
spec fn are_arcs(
  narrowed: [Node],
  goals: [Goal],
  next_goals: [Goal],
  layer: [Node],
  shift: Shift,
  next: [Region?],
) -> Bool {
  narrowed.size <= goals.size and next_goals.size <= dead_end and every number, node in narrowed {
    every end: End {
      (node.arc(end) == dead_end or node.arc(end) < next_goals.size)
        and goals[number].leads_to(next_goals.get(node.arc(end)), layer, shift, end, next)
    }
  }
}

// The flux of the path's bonds from this layer on.
spec fn net_from(path: Path, shifts: [Shift], depth: Size) -> Net {
  net_after(shifts, path.choices).minus(net_after(shifts, path.choices.first_items(depth)))
}

// `narrowed` has the new layers so far, and `goals` is what they lead to.
spec fn is_on_course(
  path: Path,
  layers: [Layer],
  shifts: [Shift],
  rule: FluxRule,
  narrowed: [Layer],
  goals: [Goal],
) -> Bool {
  opaque

  depth = narrowed.size
  at = path.node_at(narrowed, depth)
  is_accepted = rule.accepts(net_after(shifts, path.choices))
  goal = goals.get(at)
    else return (at == -1 or at == dead_end) and not (path.finishes(layers) and is_accepted)

  goal.at == path.node_at(layers, depth)
    and if path.finishes(layers) { goal.rest.has(net_from(path, shifts, depth)) == is_accepted }
}

proof fn step_carries_its_shift(path: Path, shifts: [Shift], depth: Size) {
  require depth < path.choices.size == shifts.size

  spec end = path.choices[depth]
  claim net_from(path, shifts, depth) == net_from(path, shifts, depth + 1).plus(shifts[depth], end)
}

proof fn path_is_in_reach(
  path: Path,
  layers: [Layer],
  shifts: [Shift],
  reaches: [Reach],
  depth: Size,
) {
  require are_reaches(reaches, layers, shifts, 0), path.suits(layers), depth <= layers.size
  decreases layers.size - depth
  claim if path.finishes(layers) {
    can_reach(reaches[depth], path.node_at(layers, depth), net_from(path, shifts, depth))
  }

  if depth == layers.size { return }
  path_is_in_reach(path, layers, shifts, reaches, depth + 1)
  step_carries_its_shift(path, shifts, depth)
}

proof fn path_starts_on_course(
  path: Path,
  layers: [Layer],
  shifts: [Shift],
  rule: FluxRule,
  reaches: [Reach],
  goals: [Goal],
) {
  require are_reaches(reaches, layers, shifts, 0), path.suits(layers)
  require goals.size == layers[0].size
  require goals[path.root].at == path.root and goals[path.root].rest == Region.of(rule)
  claim is_on_course(path, layers, shifts, rule, [], goals)

  // Being in reach, its flux fits in a Flux, so the rule's region has it if the rule accepts it.
  path_is_in_reach(path, layers, shifts, reaches, 0)
}

proof fn path_stays_on_course(
  path: Path,
  layers: [Layer],
  shifts: [Shift],
  rule: FluxRule,
  reaches: [Reach],
  narrowed: [Layer],
  goals: [Goal],
  new_layer: Layer,
  next_goals: [Goal],
) {
  spec depth = narrowed.size

  require are_reaches(reaches, layers, shifts, 0), path.suits(layers), depth < layers.size
  require is_on_course(path, layers, shifts, rule, narrowed, goals), new_layer.size == goals.size
  require are_arcs(new_layer, goals, next_goals, layers[depth], shifts[depth], reaches[depth + 1])

  claim is_on_course(path, layers, shifts, rule, narrowed + [new_layer], next_goals)

  path_is_in_reach(path, layers, shifts, reaches, depth + 1)

  // It takes a step in the old layers, and that bond's shift leaves the flux that's still to come.
  diagram.path_takes_a_step(path, layers, depth)
  step_carries_its_shift(path, shifts, depth)

  // It takes the same step in the new layers, from the node that it had come to there.
  diagram.path_takes_a_step(path, narrowed + [new_layer], depth)
  diagram.later_layer_changes_no_node(narrowed, new_layer, path.root, path.choices[..depth])
}

proof fn path_ends_on_course(
  path: Path,
  layers: [Layer],
  shifts: [Shift],
  rule: FluxRule,
  narrowed: [Layer],
  goals: [Goal],
) {
  require path.suits(layers), narrowed.size == layers.size
  require is_on_course(path, layers, shifts, rule, narrowed, goals)
  require are_within(goals, [no_flux]), every number in 1..goals.size { goals[number] != goals[0] }
  claim path.finishes(narrowed)
    == (path.finishes(layers) and rule.accepts(net_after(shifts, path.choices)))

  // After the last layer there's only one goal to be had, so it's node 0.
  prove every goal in goals { goal == Goal { at: 0, rest: no_flux } }
}
