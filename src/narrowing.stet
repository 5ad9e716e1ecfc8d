// Narrows a diagram's layers to the paths whose flux fits a rule.
//
// A new node is an old one, together with the fluxes that the undecided bonds may add. Most fluxes
// can't be had from a given node, so a first pass works out the region that each can *reach*. The
// second keeps only what's within that, which drops hopeless ways early and merges many others.
part narrowing_lemmas

import ./diagram { Layer, Node, Path, arc_bytes, dead_end, node_bytes }
import ./flux { Flux, FluxRule, Net, net_after }
import ./memory { Need }
import ./network { End, Shift }
import ./region { Region, around, is_in }

// For each node of a layer, a region that has the flux of each path from there to the finish. It's
// none if there's no such path.
type Reach = List<Region?>

const no_flux = Region { low: Flux {}, high: Flux {} }

// An old node takes 56 bytes for its reach, and needs no count.
pub const old_node_bytes = arc_bytes + 56

// The reach of the paths that start with this arc. `next` is that of the layer that it leads to.
fn reach_by(node: Node, shift: Shift, end: End, next: [Region?]) -> Region? {
  claim every net: Net {
    is_in(result, net.plus(shift, end)) == can_reach(next, node.arc(end), net)
  }

  onward = try try next.get(node.arc(end))
  onward.plus(shift, end)
}

fn reach_of(layer: [Node], shift: Shift, next: [Region?]) -> Reach {
  claim is_reach(result, layer, shift, next)

  layer.map(
    node => around(reach_by(node, shift, :first, next), reach_by(node, shift, :second, next))
  )
}

// Returns the reach of each layer, and last that of the finish.
fn reaches_of(layers: [Layer], shifts: [Shift]) -> List<Reach> {
  proved require shifts.size == layers.size
  claim are_reaches(result, layers, shifts, 0)

  var reaches = List.filled(layers.size + 1, List<Region?>())
  reaches[layers.size] = [no_flux]
  for depth in reverse 0..layers.size {
    reaches[depth] = reach_of(layers[depth], shifts[depth], reaches[depth + 1])
  }

  reaches
}

// What a new node stands for: the paths from the old node `at` whose flux is in `rest`.
data Goal { at: u32, rest: Region }

const goal_bytes = 56

// Where this end takes it, unless no path that way can meet it.
fn Goal.after(self, layer: [Node], shift: Shift, end: End, next: [Region?]) -> Goal? {
  claim @leads_to(result, layer, shift, end, next)

  node = layer[@at]
  possible = try @rest.overlap(try reach_by(node, shift, end, next))
  Goal { at: node.arc(end), rest: possible.plus(shift, end.opposite()) }
}

// Gives the goal the next number if it's new, and returns the arc that leads to it.
fn arc_to(goal: Goal?, edit numbered: Map<Goal, ()>) -> u32 {
  proved require numbered.size <= dead_end
  claim numbered.size <= dead_end
  claim numbered.keys().get(result) == goal and (goal is none) == (result == dead_end)
  claim numbered.keys() == (old numbered).keys()
    or (goal is some(new) and numbered.keys() == (old numbered).keys() + [new])

  number = numbered.position_or_insert(goal else return dead_end, ())
  if number >= dead_end { panic("a layer has more nodes than an arc can tell apart") }
  u32(number)
}

// One layer's goals can be most of a run's memory, so they're told of as it's narrowed.
const goals_between_reports = 1 << 18

// A layer's next goals are held twice, as they're copied out of their Map.
fn goals_need(count: Size, decided: Size) -> Need {
  Need { bytes: 2 * count * goal_bytes, decided }
}

// Returns a node for each goal, and the goals that they lead to. The need that it tells of is just
// that of those goals, so far.
fn narrow_layer(
  layer: [Node],
  shift: Shift,
  next: [Region?],
  goals: [Goal],
  decided: Size,
  on_need: fn(Need),
) -> (Layer, List<Goal>) {
  claim result.0.size == goals.size and are_arcs(result.0, goals, result.1, layer, shift, next)
  claim are_within(result.1, next)
    and every number in 1..result.1.size { result.1[number] != result.1[0] }

  var narrowed = List<Node>(), numbered = Map<Goal, ()>()
  narrowed.reserve(goals.size)
  for number, goal in goals {
    invariant narrowed.size == number and are_within(numbered.keys(), next)
    invariant are_arcs(narrowed, goals, numbered.keys(), layer, shift, next)

    first = arc_to(goal.after(layer, shift, :first, next), edit numbered)
    second = arc_to(goal.after(layer, shift, :second, next), edit numbered)
    narrowed.push(Node { first, second })
    if (number + 1) % goals_between_reports == 0 { on_need(goals_need(numbered.size, decided)) }
  }

  on_need(goals_need(numbered.size, decided))
  (narrowed, numbered.keys())
}

// Whether `narrowed` has the same roots as `layers`, and just the paths whose flux the rule
// accepts.
pub spec fn narrows(narrowed: [Layer], layers: [Layer], shifts: [Shift], rule: FluxRule) -> Bool {
  narrowed.size == layers.size > 0 and narrowed[0].size == layers[0].size and every path: Path {
    if path.suits(layers) {
      path.finishes(narrowed)
        == (path.finishes(layers) and rule.accepts(net_after(shifts, path.choices)))
    }
  }
}

// Returns layers with the same roots, and just the paths whose flux the rule accepts. `shifts` has
// that of each layer's bond.
pub fn narrow<E>(
  take layers: List<Layer>,
  shifts: [Shift],
  rule: FluxRule,
  on_need: fn(Need),
  check_limit: fn(Int) fails E,
) -> List<Layer> {
  proved require shifts.size == layers.size > 0
  claim if succeeds { narrows(result, old layers, shifts, rule) }

  spec wide = layers
  var reaches = reaches_of(layers, shifts), narrowed = List<Layer>()
  var goals = List.filled_by(layers[0].size, root => Goal { at: u32(root), rest: Region.of(rule) })
  var old_nodes = layers.sum(layer => layer.size), nodes = 0
  spec all_reaches = reaches

  // At the start, each root's goal is the rule itself.
  prove every path: Path {
    if path.suits(wide) { is_on_course(path, wide, shifts, rule, narrowed, goals) }
  } by {
    path_starts_on_course(path, wide, shifts, rule, all_reaches, goals)
  }

  for depth, layer in take layers {
    invariant narrowed.size == depth
      and wide[0].size == if depth == 0 { goals.size } else { narrowed[0].size }
    invariant if depth > 0 {
      are_within(goals, all_reaches[depth])
        and every number in 1..goals.size { goals[number] != goals[0] }
    }

    invariant every path: Path {
      if path.suits(wide) { is_on_course(path, wide, shifts, rule, narrowed, goals) }
    }

    // A goal leads to two at most, and a Map can take three times their size as it grows.
    nodes += goals.size
    tables = (1 + 2 * 3) * goal_bytes * goals.size
    check_limit(max(old_nodes * old_node_bytes + nodes * arc_bytes + tables, nodes * node_bytes))

    // Each old layer is freed once it's narrowed, and so is its reach.
    next = replace(edit reaches[depth + 1], [])
    held = old_nodes * old_node_bytes + nodes * arc_bytes + goals.size * goal_bytes
    (new_layer, next_goals) = narrow_layer(layer, shifts[depth], next, goals, depth + 1, need => {
      on_need(Need { ..need, bytes: max(held + need.bytes, nodes * node_bytes) })
    })

    prove every path: Path {
      if path.suits(wide) {
        is_on_course(path, wide, shifts, rule, narrowed + [new_layer], next_goals)
      }
    } by {
      path_stays_on_course(
        path, wide, shifts, rule, all_reaches, narrowed, goals, new_layer, next_goals,
      )
    }

    old_nodes -= layer.size
    narrowed.push(new_layer)
    goals = next_goals
  }

  prove every path: Path {
    if path.suits(wide) {
      path.finishes(narrowed)
        == (path.finishes(wide) and rule.accepts(net_after(shifts, path.choices)))
    }
  } by {
    path_ends_on_course(path, wide, shifts, rule, narrowed, goals)
  }

  narrowed
}
