// Sweeps across a network one bond at a time, and builds the diagram of its arrangements.
//
// An oxygen is *open* from its first free bond to its last. All that the undecided bonds need to
// know about the decided ones is the outlook of each open oxygen, and how many defects are still to
// come. That's a *state*, and ways of deciding the bonds that reach the same state share a node.
//
// A state's first word is the number of defects to come. Each of the others has 16 slots of four
// bits, and a slot holds an open oxygen's outlook, or else 0.
part estimate, implied_pins, probe, sweep_model, touch_lemmas, plan_lemmas, build_lemmas

import ./arrangement { defect_count, is_candidate, is_defect, keeps_pins, kept_by }
import ./diagram { Diagram, Layer, Node, arc_bytes, dead_end, node_after, node_bytes }
import ./exact { Placing, has_candidates, is_exact }
import ./flux { Axis, cells_along }
import ./memory { Need, ignore_need, no_limit }
import ./narrowing { old_node_bytes }
import ./network { Bond, End, Network, UpToFour }
import ./order { Order }
import ./states { States, most_bytes }

// What an oxygen needs from its undecided bonds: bit k is set if k more hydrogens would leave it
// within its allowance. Once one bond is decided, there are at most three left, so it fits a slot.
type Outlook = u64

const slot_bits = 4
const slots_per_word = 16
const slot_mask: u64 = 0xf

// The outlook of an oxygen that accepts whatever its undecided bonds bring.
fn anything(bonds_left: UpToFour) -> Outlook { (u64(1) << (bonds_left + 1)) - 1 }

// What deciding a bond does to one of its oxygens. `opening` is its outlook if it isn't open yet.
data Touch { slot: Size, opening: Outlook?, bonds_left: UpToFour } where bonds_left < 4

// Updates the oxygen's outlook, and returns the number of defects that this makes certain.
fn Touch.apply(self, edit state: [u64], gets_hydrogen: Bool) -> u64 {
  claim state == @state_after(old state, gets_hydrogen)
  claim result == Int(@outlook_after(old state, gets_hydrogen) == 0)

  edit word = state[1 + @slot / slots_per_word]
  offset = @slot % slots_per_word * slot_bits
  before = @opening else ((word >> offset) & slot_mask)
  outlook = (before >> Int(gets_hydrogen)) & anything(@bonds_left)

  // A defect is counted as soon as it's certain, and after that the oxygen accepts anything.
  is_certain = outlook == 0
  stored = if @bonds_left == 0 { 0 } else if is_certain { anything(@bonds_left) } else { outlook }
  word = (word & ~(slot_mask << offset)) | (stored << offset)
  if is_certain { 1 } else { 0 }
}

// The deciding of one bond. Only a free bond touches its oxygens, since what any other gives them
// is already in their opening outlooks. `known_defects` are those that no free bond has a say in.
data Step { pin: End?, touches: (Touch, Touch)?, known_defects: u64 = 0 }

// Moves the state on by this step. Returns false if the hydrogen can't be at this end.
fn Step.apply(self, edit state: [u64], end: End) -> Bool {
  proved require state.size > 0
  claim @state_after(old state, end) == if result { state } else { [] }

  if @pin == end.opposite() { return false }

  var defects = @known_defects
  if @touches is some((first, second)) {
    defects += first.apply(edit state, end is :first)
    defects += second.apply(edit state, end is :second)
  }

  if defects > state[0] { return false }
  state[0] -= defects
  true
}

// An oxygen as the planning of the steps sees it.
data Progress { outlook: Outlook, bonds_left: UpToFour = 0, slot: Size? = none }

fn outlook_for(allowance: [UpToFour]) -> Outlook {
  claim result == outlook_of(allowance, 0)

  var outlook: Outlook = 0
  for at, kept in allowance {
    invariant outlook == outlook_of(allowance[..at], 0)

    outlook |= u64(1) << kept
  }

  outlook
}

// Each oxygen's outlook before the sweep, with the hydrogens that it's sure to get.
fn starting_progress(network: Network) -> List<Progress> {
  claim is_start(network, network.bonds.size, result)

  var oxygens = network.oxygens.map(oxygen => Progress { outlook: outlook_for(oxygen.allowance) })
  for position, bond in network.bonds {
    invariant is_start(network, position, oxygens)

    if bond.is_free() {
      oxygens[bond.first].bonds_left += 1
      oxygens[bond.second].bonds_left += 1
    } else {
      // Without a pin, both ends are the same oxygen.
      oxygens[bond.oxygen_at(bond.pin else :first)].outlook >>= 1
    }
  }

  oxygens
}

// Hands out slots, and uses one again once its oxygen has closed.
data Slots { count: Size = 0, unused: List<Size> = [] }

fn Slots.claim_one(edit self) -> Size {
  if @unused.pop() is some(slot) { return slot }
  @count += 1
  @count - 1
}

// Plans the deciding of the next bond of the oxygen at this position.
fn touch(edit oxygens: List<Progress>, at: Size, edit slots: Slots) -> Touch {
  proved require slots.suit(oxygens)
  claim slots.suit(oxygens) and slots.count >= old slots.count and result.slot < slots.count
  claim result.joins(old oxygens, oxygens, at)

  edit oxygen = oxygens[at]
  opening: Outlook? = if oxygen.slot is none { oxygen.outlook } else { none }
  slot = oxygen.slot else slots.claim_one()
  oxygen.slot = slot
  oxygen.bonds_left -= 1
  if oxygen.bonds_left == 0 { slots.unused.push(slot) }
  Touch { slot, opening, bonds_left: oxygen.bonds_left }
}

data Plan { steps: List<Step>, state_width: Size }

fn plan(network: Network, order: Order) -> Plan {
  proved require order.positions.size == network.bonds.size and network.bonds.size > 0
  claim result.steps.size == network.bonds.size and result.state_width > 0

  // From a root, the steps lead to the finish for each candidate with its number of defects, and
  // for no other way to place the hydrogens.
  claim every trial: Trial {
    if trial.ends.size == network.bonds.size
        and trial.root.size == result.state_width
        and is_blank(trial.root) {
      is_finish(state_after(result.steps, trial.root, order.choices(trial.ends)))
        == is_candidate(network, trial.ends, trial.root[0])
    }
  }

  var oxygens = starting_progress(network), slots = Slots {}, steps = List<Step>()
  known_defects = oxygens.count(oxygen => oxygen.bonds_left == 0 and (oxygen.outlook & 1) == 0)
  spec start = oxygens
  proof all_bonds_are_left(network, order, oxygens)
  prove every trial: Trial {
    if trial.suits(network, 0) {
      trial.is_on_track(network, order, start, trial.root, 0)
        and known_defects == counted_defects(start, needs_at(network, order, trial.ends, 0))
    }
  } by {
    trial_starts_on_track(network, order, start, trial)
  }

  for depth, position in order.positions {
    invariant steps.size == depth and (depth > 0 or oxygens == start)

    // Open oxygens have slots of their own, and each knows how many bonds it has left.
    invariant slots.suit(oxygens) and are_left(network, order, oxygens, 2 * depth)

    // Each way to place the hydrogens has reached the state that's right for it.
    invariant every trial: Trial {
      if trial.suits(network, slots.count) { trial.follows(network, order, steps, oxygens) }
    }

    spec before = oxygens
    spec var between = oxygens
    bond = network.bonds[position]
    var step = Step { pin: bond.pin, touches: none }
    if depth == 0 { step.known_defects = u64(known_defects) }
    if bond.is_free() {
      first = touch(edit oxygens, bond.first, edit slots)
      spec between = oxygens
      step.touches = (first, touch(edit oxygens, bond.second, edit slots))
    }

    proof step_takes_its_bond(network, order, depth, step, before, between, oxygens)
    prove every trial: Trial {
      if trial.suits(network, slots.count) {
        trial.follows(network, order, steps + [step], oxygens)
      }
    } by {
      state = state_after(steps, trial.root, order.choices(trial.ends))
      step_keeps_track(
        network, order, depth, step, before, between, oxygens, slots.count, trial, state,
      )
    }

    steps.push(step)
  }

  prove every trial: Trial {
    if trial.ends.size == network.bonds.size
        and is_blank(trial.root)
        and slots.count <= (trial.root.size - 1) * slots_per_word {
      is_finish(state_after(steps, trial.root, order.choices(trial.ends)))
        == is_candidate(network, trial.ends, trial.root[0])
    }
  } by {
    steps_decide_trial(network, order, steps, oxygens, trial)
  }

  Plan { steps, state_width: 1 + slots.count.ceil_div(slots_per_word) }
}

const batch_size = 64

// Takes the step from one state to one end, and keeps where it leads unless that's ruled out.
inline fn try_end(
  step: Step,
  states: States,
  number: Size,
  end: End,
  edit arcs: List<(Size, End)>,
  edit reached: List<u64>,
) {
  proved require number < states.size and states.width > 0
  proved require are_reached(step, states, arcs, reached)
  claim are_reached(step, states, arcs, reached)
  claim arcs
    == if step.state_after(states.state(number), end).is_empty() {
      old arcs
    } else {
      old arcs + [(number, end)]
    }

  at = reached.size
  for word in states.get(number) { reached.push(word) }
  if step.apply(edit reached[at..], end) { arcs.push((number, end)) } else { reached.truncate(at) }
}

// Takes the step from each of these states, to each end. `arcs` gets the ways that aren't ruled
// out, and `reached` the states that they lead to, end to end.
inline fn take_step(
  step: Step,
  states: States,
  start: Size,
  stop: Size,
  edit arcs: List<(Size, End)>,
  edit reached: List<u64>,
) {
  proved require stop <= states.size and states.width > 0
  claim are_reached(step, states, arcs, reached)
  claim every number in start..stop { is_listed(step, states, arcs, number) }

  arcs.clear()
  reached.clear()
  for number in start..stop {
    invariant are_reached(step, states, arcs, reached)

    for end in End.all { try_end(step, states, number, end, edit arcs, edit reached) }
  }
}

// Numbers the states that were reached, and points the arcs at them.
inline fn link(
  step: Step,
  states: States,
  arcs: [(Size, End)],
  reached: [u64],
  edit layer: Layer,
  edit next: States,
) {
  proved require are_reached(step, states, arcs, reached)
    and has_true_arcs(step, states, layer, next)
  claim has_true_arcs(step, states, layer, next) and next.grew_from(old next)
  claim every number: Size, end: End {
    if number < layer.size
        and (arcs.has((number, end)) or (old layer)[number].arc(end) != dead_end) {
      layer[number].arc(end) != dead_end
    }
  }

  next.prefetch(reached)
  for index, (number, end) in arcs {
    invariant every n: Size, e: End {
      if n < layer.size and (arcs[..index].has((n, e)) or (old layer)[n].arc(e) != dead_end) {
        layer[n].arc(e) != dead_end
      }
    }

    target = next.add(reached[index * states.width..][..states.width])
    if end is :first { layer[number].first = target } else { layer[number].second = target }
  }
}

// Returns a node for each state, and adds the states that they lead to to `next`.
fn build_layer(step: Step, states: States, edit next: States) -> Layer {
  proved require states.width > 0
  claim result.size == states.size and next.grew_from(old next)
  claim every number, node in result {
    every end: End {
      next.state(node.arc(end)) == step.state_after(states.state(number), end)
    }
  }

  var layer = List.filled(states.size, Node { first: dead_end, second: dead_end })
  var arcs = List<(Size, End)>(), reached = List<u64>()
  for start in 0..states.size by batch_size {
    // The arcs so far are right, and the earlier batches lack only those that are ruled out.
    invariant has_true_arcs(step, states, layer, next) and next.grew_from(old next)
    invariant every number in 0..min(start, states.size) {
      every end: End {
        layer[number].arc(end) != dead_end or step.state_after(states.state(number), end).is_empty()
      }
    }

    take_step(step, states, start, min(start + batch_size, states.size), edit arcs, edit reached)
    link(step, states, arcs, reached, edit layer, edit next)
  }

  layer
}

// The states of the first layer: one for each number of defects to come.
fn root_states(width: Size, max_defects: Size) -> States {
  proved require width > 0
  claim result.size == max_defects + 1 and result.width == width
  claim every number in 0..max_defects + 1 { result.state(number) == root_state(width, number) }

  var states = States(width, max_defects + 1)
  for defects in 0..max_defects + 1 {
    invariant states.size == defects and states.width == width
    invariant every number in 0..defects { states.state(number) == root_state(width, number) }

    var root = List.filled(width, u64(0))
    root[0] = u64(defects)
    _ = states.add(root)
  }

  states
}

// The layers that `build` would count if there were no flux line. Each of their nodes will come to
// take `bytes_per_node`.
pub fn lay_out<E>(
  network: Network,
  order: Order,
  max_defects: Size,
  bytes_per_node: Size,
  on_need: fn(Need),
  check_limit: fn(Int) fails E = no_limit,
) -> List<Layer> {
  require order.positions.size == network.bonds.size, network.bonds.size > 0
  claim if succeeds { has_candidates(result, network, order, max_defects) }

  pinned = with_implied_pins(network, max_defects)
  Plan { steps, state_width } = plan(pinned, order)
  finish = List.filled(state_width, u64(0))
  var states = root_states(state_width, max_defects), layers = List<Layer>(), nodes = 0
  for depth, step in steps {
    invariant layers.size == depth and states.width == state_width
    invariant max_defects + 1 == if depth == 0 { states.size } else { layers[0].size }
    invariant every walk: Walk {
      walk.root > max_defects or walk.agrees(layers, steps, states)
    }

    invariant if depth == steps.size {
      states.state(0) == finish
        and every number in 1..states.size { states.state(number) != finish }
    }

    // The tables are gone by the time that the nodes get their counts.
    nodes += states.size
    capacity = 2 * states.size + 1
    tables = states.bytes() + most_bytes(state_width, capacity)
    check_limit(max(nodes * arc_bytes + tables, nodes * bytes_per_node))
    var next = States(state_width, capacity)

    // Only node 0 counts after the last layer, so a path that still lacks a defect is left out.
    if depth == steps.size - 1 { _ = next.add(finish) }
    layer = build_layer(step, states, edit next)
    prove every walk: Walk {
      if walk.root <= max_defects { walk.agrees(layers + [layer], steps, next) }
    } by {
      layer_extends_walk(walk, layers, layer, steps, states, next)
    }

    layers.push(layer)
    held = nodes * arc_bytes + states.bytes() + next.bytes()
    on_need(Need { bytes: max(held, nodes * bytes_per_node), decided: depth + 1 })
    states = next
  }

  prove every placing: Placing {
    every root in 0..max_defects + 1 {
      if placing.ends.size == network.bonds.size {
        (node_after(layers, root, order.choices(placing.ends)) == 0)
          == is_candidate(network, placing.ends, root)
      }
    }
  } by {
    trial = Trial { ends: placing.ends, root: root_state(state_width, root) }
    prove is_finish(state_after(steps, trial.root, order.choices(trial.ends)))
      == is_candidate(pinned, trial.ends, trial.root[0])
    path_is_candidate(pinned, order, layers, steps, states, root, placing.ends)
  }

  layers
}

// What each node that `build` lays out comes to take, as it's counted or else narrowed.
fn first_sweep_node_bytes(network: Network) -> Size {
  if network.flux is none { node_bytes } else { old_node_bytes }
}

// Builds the diagram whose layers decide the bonds in this order. The paths from root d are the
// arrangements with exactly d defects. It checks the limit before it lays out each layer, and tells
// of its need afterward. It does both again as each is counted.
pub fn build<E>(
  network: Network,
  order: Order,
  max_defects: Size,
  on_need: fn(Need) = ignore_need,
  check_limit: fn(Int) fails E = no_limit,
) -> Diagram {
  require order.positions.size == network.bonds.size, network.bonds.size > 0
  claim if succeeds { is_exact(result.layers, network, order, max_defects) }

  bytes_per_node = first_sweep_node_bytes(network)
  var layers = lay_out(network, order, max_defects, bytes_per_node, on_need, check_limit)
  if network.flux is some(rule) {
    spec wide = layers
    shifts = order.shifts(network)
    layers = narrowing.narrow(layers, shifts, rule, on_need, check_limit)
    proof exact.narrowing_is_exact(wide, layers, network, order, max_defects, shifts, rule)
  }

  Diagram(layers, on_need, check_limit)
}
