// Narrows a diagram's layers to the paths whose flux fits a rule.
//
// A new node is an old one, together with the fluxes that the undecided bonds may add. Most fluxes
// can't be had from a given node, so a first pass works out the region that each can *reach*. The
// second keeps only what's within that, which drops hopeless ways early and merges many others.
import ./diagram { Layer, Node, arc_bytes, dead_end, node_bytes }
import ./flux { Flux, FluxRule }
import ./network { End, Shift }
import ./region { Region, around }

// For each node of a layer, a region that has the flux of each path from there to the finish. It's
// none if there's no such path.
type Reach = List<Region?>

// An old node takes 56 bytes for its reach, and needs no count.
pub const old_node_bytes = arc_bytes + 56

// The reach of the paths that start with this arc. `next` is that of the layer that it leads to.
fn reach_by(node: Node, shift: Shift, end: End, next: [Region?]) -> Region? {
  onward = try try next.get(node.arc(end))
  onward.plus(shift, end)
}

// Returns the reach of each layer, and last that of the finish.
fn reaches_of(layers: [Layer], shifts: [Shift]) -> List<Reach> {
  var reaches = List.filled(layers.size + 1, List<Region?>())
  reaches[layers.size] = [Region { low: Flux {}, high: Flux {} }]
  for depth in reverse 0..layers.size {
    (shift, next) = (shifts[depth], reaches[depth + 1])
    reaches[depth] = layers[depth].map(node => {
      around(reach_by(node, shift, :first, next), reach_by(node, shift, :second, next))
    })
  }

  reaches
}

// What a new node stands for: the paths from the old node `at` whose flux is in `rest`.
data Goal { at: u32, rest: Region }

const goal_bytes = 56

// Where this end takes it, unless no path that way can meet it.
fn Goal.after(self, layer: [Node], shift: Shift, end: End, next: [Region?]) -> Goal? {
  node = layer[@at]
  possible = try @rest.overlap(try reach_by(node, shift, end, next))
  Goal { at: node.arc(end), rest: possible.plus(shift, end.opposite()) }
}

// Gives the goal the next number if it's new, and returns the arc that leads to it.
fn arc_to(goal: Goal?, edit numbered: Map<Goal, ()>) -> u32 {
  number = numbered.position_or_insert(goal else return dead_end, ())
  if number >= dead_end { panic("a layer has more nodes than an arc can tell apart") }
  u32(number)
}

// Returns a node for each goal, and the goals that they lead to.
fn narrow_layer(
  layer: [Node],
  shift: Shift,
  next: [Region?],
  goals: [Goal],
) -> (Layer, List<Goal>) {
  var narrowed = List<Node>(), numbered = Map<Goal, ()>()
  narrowed.reserve(goals.size)
  for goal in goals {
    first = arc_to(goal.after(layer, shift, :first, next), edit numbered)
    second = arc_to(goal.after(layer, shift, :second, next), edit numbered)
    narrowed.push(Node { first, second })
  }

  (narrowed, numbered.keys())
}

// Returns layers with the same roots, and just the paths whose flux the rule accepts. `shifts` has
// that of each layer's bond. The callbacks are as in `sweep.build`.
pub fn narrow<E>(
  take layers: List<Layer>,
  shifts: [Shift],
  rule: FluxRule,
  on_layer: fn(Size, Size),
  on_need: fn(Int) fails E,
) -> List<Layer> {
  var reaches = reaches_of(layers, shifts), narrowed = List<Layer>()
  var goals = List.filled_by(layers[0].size, root => Goal { at: u32(root), rest: Region.of(rule) })
  var old_nodes = layers.sum(layer => layer.size), nodes = 0
  for depth, layer in take layers {
    // A goal leads to two at most, and a Map can take three times their size as it grows.
    nodes += goals.size
    tables = (1 + 2 * 3) * goal_bytes * goals.size
    on_need(max(old_nodes * old_node_bytes + nodes * arc_bytes + tables, nodes * node_bytes))

    // Each old layer is freed once it's narrowed, and so is its reach.
    next = replace(edit reaches[depth + 1], [])
    (new_layer, next_goals) = narrow_layer(layer, shifts[depth], next, goals)
    old_nodes -= layer.size
    narrowed.push(new_layer)

    // The next goals were held twice, as they were copied out of their Map.
    held = (goals.size + 2 * next_goals.size) * goal_bytes
    on_layer(depth + 1, max(nodes * arc_bytes + held, nodes * node_bytes))
    goals = next_goals
  }

  narrowed
}
