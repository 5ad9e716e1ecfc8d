// Why a plan's steps lead to the finish just for the arrangements that the rules allow. Each lemma
// follows one way to place the hydrogens through the sweep. Time goes in *turns*, two to a bond,
// since a step touches one of the bond's oxygens and then the other.
part of sweep

spec fn turn_of(order: Order, position: Int, end: End) -> Int {
  2 * (order.depths.get(position) else 0) + Int(end is :second)
}

// Whether this bond is free, and has yet to touch this oxygen.
spec fn is_waiting(network: Network, order: Order, position: Int, oxygen: Int, turn: Int) -> Bool {
  network.bonds.get(position) is some(bond)
    and bond.is_free()
    and ((bond.first == oxygen and turn_of(order, position, :first) >= turn)
      or (bond.second == oxygen and turn_of(order, position, :second) >= turn))
}

spec fn bonds_left_at(network: Network, order: Order, oxygen: Int, turn: Int) -> Int {
  range_list(0, network.bonds.size)
    .count(position => is_waiting(network, order, position, oxygen, turn))
}

spec fn are_left(network: Network, order: Order, oxygens: [Progress], turn: Int) -> Bool {
  order.positions.size == network.bonds.size
    and oxygens.size == network.oxygens.size
    and every at, oxygen in oxygens { oxygen.bonds_left == bonds_left_at(network, order, at, turn) }
}

// Whether this bond has given this oxygen its hydrogen before this turn.
spec fn has_given(
  network: Network,
  order: Order,
  ends: [End],
  position: Int,
  oxygen: Int,
  turn: Int,
) -> Bool {
  network.bonds.get(position) is some(bond)
    and ends.get(position) is some(end)
    and bond.oxygen_at(end) == oxygen
    and (not bond.is_free() or turn_of(order, position, end) < turn)
}

spec fn kept_at(network: Network, order: Order, ends: [End], oxygen: Int, turn: Int) -> Int {
  range_list(0, network.bonds.size)
    .count(position => has_given(network, order, ends, position, oxygen, turn))
}

spec fn need_at(network: Network, order: Order, ends: [End], oxygen: Int, turn: Int) -> Outlook {
  found = network.oxygens.get(oxygen) else return 0
  outlook_of(found.allowance, kept_at(network, order, ends, oxygen, turn))
}

// What each oxygen still needs before this turn.
spec fn needs_at(network: Network, order: Order, ends: [End], turn: Int) -> [Outlook] {
  opaque

  claim result.size == network.oxygens.size
  claim every oxygen, need in result { need == need_at(network, order, ends, oxygen, turn) }

  range_list(0, network.oxygens.size).map(oxygen => need_at(network, order, ends, oxygen, turn))
}

// A way to place the hydrogens, and the state of the root that it's followed from.
spec data Trial { ends: List<End>, root: List<u64> }

// Whether it keeps the pins, and its state has room for this many slots.
spec fn Trial.suits(self, network: Network, slot_count: Int) -> Bool {
  keeps_pins(network, @ends) and is_blank(@root) and slot_count <= (@root.size - 1) * slots_per_word
}

// Whether this is the right state for the trial once `depth` bonds are decided.
spec fn Trial.is_on_track(
  self,
  network: Network,
  order: Order,
  oxygens: [Progress],
  state: [u64],
  depth: Int,
) -> Bool {
  opaque

  allowed = @root.first() else return false
  to_come = state.first() else return defect_count(network, @ends) > allowed
  needs = needs_at(network, order, @ends, 2 * depth)
  state.size == @root.size
    and tracks(state, oxygens, needs)
    and if depth == 0 {
      to_come == allowed
    } else {
      to_come + counted_defects(oxygens, needs) == allowed
    }
}

spec fn Trial.follows(
  self,
  network: Network,
  order: Order,
  steps: [Step],
  oxygens: [Progress],
) -> Bool {
  @is_on_track(network, order, oxygens, state_after(steps, @root, order.choices(@ends)), steps.size)
}

// Whether this step decides this bond, and takes the oxygens from `before` to `after`.
spec fn Step.decides(
  self,
  bond: Bond,
  before: [Progress],
  between: [Progress],
  after: [Progress],
) -> Bool {
  (first, second) = @touches else return @pin == bond.pin and not bond.is_free() and after == before
  @pin == bond.pin
    and bond.is_free()
    and first.joins(before, between, bond.first)
    and second.joins(between, after, bond.second)
}

spec fn Step.has_slots_below(self, slot_count: Int) -> Bool {
  (first, second) = @touches else return true
  first.slot < slot_count and second.slot < slot_count
}

proof fn turn_takes_one_bond(
  network: Network,
  order: Order,
  position: Size,
  end: End,
  oxygen: Int,
) {
  require order.positions.size == network.bonds.size, position < network.bonds.size

  spec turn = turn_of(order, position, end)
  spec bond = network.bonds[position]
  claim bonds_left_at(network, order, oxygen, turn + 1)
    == bonds_left_at(network, order, oxygen, turn)
      - Int(bond.is_free() and bond.oxygen_at(end) == oxygen)
}

proof fn turn_gives_one_hydrogen(
  network: Network,
  order: Order,
  ends: [End],
  position: Size,
  end: End,
  oxygen: Int,
) {
  require order.positions.size == network.bonds.size == ends.size, position < network.bonds.size

  spec turn = turn_of(order, position, end)
  spec bond = network.bonds[position]
  spec gets = bond.is_free() and bond.oxygen_at(end) == oxygen and ends[position] == end
  claim kept_at(network, order, ends, oxygen, turn + 1)
    == kept_at(network, order, ends, oxygen, turn) + Int(gets)

  count_differs_at(
    range_list(0, network.bonds.size),
    position,
    each => has_given(network, order, ends, each, oxygen, turn),
    each => has_given(network, order, ends, each, oxygen, turn + 1),
  )
}

proof fn turn_shifts_one_need(
  network: Network,
  order: Order,
  ends: [End],
  position: Size,
  end: End,
) {
  require order.positions.size == network.bonds.size == ends.size, position < network.bonds.size

  spec bond = network.bonds[position]
  spec at = bond.oxygen_at(end)
  spec turn = turn_of(order, position, end)
  spec needs = needs_at(network, order, ends, turn)
  spec later = needs_at(network, order, ends, turn + 1)
  claim if not bond.is_free() { later == needs }
  claim if bond.is_free() and at < needs.size {
    later == needs.with_item_at(at, needs[at] >> Int(ends[position] == end))
  }

  prove every oxygen in 0..needs.size {
    later[oxygen] == needs[oxygen] >> Int(bond.is_free() and oxygen == at and ends[position] == end)
  } by {
    turn_gives_one_hydrogen(network, order, ends, position, end, oxygen)
  }
}

// An oxygen ends with the hydrogens that it has, and at most one more for each bond that's left.
proof fn kept_is_within_reach(network: Network, order: Order, ends: [End], oxygen: Int, turn: Int) {
  require ends.size == network.bonds.size

  spec kept = kept_at(network, order, ends, oxygen, turn)
  claim kept <= kept_by(network, ends, oxygen) <= kept + bonds_left_at(network, order, oxygen, turn)
}

proof fn counted_defects_are_real(
  network: Network,
  order: Order,
  ends: [End],
  oxygens: [Progress],
  turn: Int,
) {
  require ends.size == network.bonds.size and are_left(network, order, oxygens, turn)

  spec needs = needs_at(network, order, ends, turn)
  claim counted_defects(oxygens, needs) <= defect_count(network, ends)
  claim if every oxygen in oxygens { oxygen.bonds_left == 0 } {
    counted_defects(oxygens, needs) == defect_count(network, ends)
  }

  prove every at, oxygen in oxygens {
    (if is_counted_at(oxygens, needs, at) { is_defect(network, ends, at) })
      and (if oxygen.bonds_left == 0 and is_defect(network, ends, at) {
        is_counted_at(oxygens, needs, at)
      })
  } by {
    kept_is_within_reach(network, order, ends, at, turn)
  }
}

proof fn all_bonds_are_left(network: Network, order: Order, oxygens: [Progress]) {
  require order.positions.size == network.bonds.size
    and is_start(network, network.bonds.size, oxygens)
  claim are_left(network, order, oxygens, 0)
}

proof fn trial_starts_on_track(network: Network, order: Order, oxygens: [Progress], trial: Trial) {
  require order.positions.size == network.bonds.size
    and is_start(network, network.bonds.size, oxygens)
  require trial.suits(network, 0)
  claim trial.is_on_track(network, order, oxygens, trial.root, 0)
  claim counted_defects(oxygens, needs_at(network, order, trial.ends, 0))
    == oxygens.count(oxygen => oxygen.bonds_left == 0 and (oxygen.outlook & 1) == 0)

  prove every at in 0..oxygens.size {
    kept_at(network, order, trial.ends, at, 0) == sure_hydrogens(network, network.bonds.size, at)
  }
}

proof fn step_takes_its_bond(
  network: Network,
  order: Order,
  depth: Size,
  step: Step,
  before: [Progress],
  between: [Progress],
  after: [Progress],
) {
  require are_left(network, order, before, 2 * depth) and depth < order.positions.size
  require step.decides(network.bonds[order.positions[depth]], before, between, after)
  claim are_left(network, order, after, 2 * depth + 2)

  prove every at, oxygen in after {
    oxygen.bonds_left == bonds_left_at(network, order, at, 2 * depth + 2)
  } by {
    turn_takes_one_bond(network, order, order.positions[depth], :first, at)
    turn_takes_one_bond(network, order, order.positions[depth], :second, at)
  }
}

proof fn step_keeps_track(
  network: Network,
  order: Order,
  depth: Size,
  step: Step,
  before: [Progress],
  between: [Progress],
  after: [Progress],
  slot_count: Int,
  trial: Trial,
  state: [u64],
) {
  require are_left(network, order, after, 2 * depth + 2) and depth < order.positions.size
  require step.decides(network.bonds[order.positions[depth]], before, between, after)
  require step.has_slots_below(slot_count) and trial.suits(network, slot_count)
  require trial.is_on_track(network, order, before, state, depth)
  require step.known_defects
    == if depth == 0 {
      counted_defects(before, needs_at(network, order, trial.ends, 0))
    } else {
      0
    }

  spec position = order.positions[depth]
  spec end = trial.ends[position]
  claim trial.is_on_track(network, order, after, step.state_after(state, end), depth + 1)

  if state.is_empty() { return }
  turn_shifts_one_need(network, order, trial.ends, position, :first)
  turn_shifts_one_need(network, order, trial.ends, position, :second)
  counted_defects_are_real(network, order, trial.ends, after, 2 * depth + 2)
  needs = needs_at(network, order, trial.ends, 2 * depth)
  last_needs = needs_at(network, order, trial.ends, 2 * depth + 2)
  if step.touches is some((first, second)) {
    bond = network.bonds[position]
    middle = first.state_after(state, end is :first)
    middle_needs = needs_at(network, order, trial.ends, 2 * depth + 1)
    touch_keeps_track(first, before, between, bond.first, state, needs, end is :first)
    touch_keeps_track(second, between, after, bond.second, middle, middle_needs, end is :second)
    spending_keeps_track(
      second.state_after(middle, end is :second),
      after,
      last_needs,
      step.known_defects + counted_defects(after, last_needs) - counted_defects(before, needs),
    )
  } else {
    spending_keeps_track(state, after, last_needs, step.known_defects)
  }
}

proof fn spending_keeps_track(state: [u64], oxygens: [Progress], needs: [Outlook], defects: Int) {
  require tracks(state, oxygens, needs)

  spec later = spend(state, defects)
  claim later.is_empty() or tracks(later, oxygens, needs)
}

proof fn trial_ends_on_track(
  network: Network,
  order: Order,
  oxygens: [Progress],
  trial: Trial,
  state: [u64],
) {
  spec size = network.bonds.size

  require size > 0 and are_left(network, order, oxygens, 2 * size) and trial.suits(network, 0)
  require trial.is_on_track(network, order, oxygens, state, size)

  claim is_finish(state) == (defect_count(network, trial.ends) == trial.root[0])

  prove every at, oxygen in oxygens { oxygen.bonds_left == 0 } by {
    count_range(range_list(0, size), position => is_waiting(network, order, position, at, 2 * size))
  }

  counted_defects_are_real(network, order, trial.ends, oxygens, 2 * size)
  prove every at in 1..state.size { state[at] == 0 } by {
    prove every slot in 0..16 { slot_of_word(state[at], slot) == 0 } by {
      prove slot_in(state, (at - 1) * 16 + slot) == 0
    }
  }
}

proof fn broken_pin_rules_out(steps: [Step], root: [u64], choices: [End]) {
  require steps.size <= choices.size
  claim state_after(steps, root, choices).is_empty()
    or every depth, step in steps { step.pin != choices[depth].opposite() }

  if steps.size > 0 { broken_pin_rules_out(steps[..steps.size - 1], root, choices) }
}

proof fn steps_decide_trial(
  network: Network,
  order: Order,
  steps: [Step],
  oxygens: [Progress],
  trial: Trial,
) {
  require steps.size > 0,
    steps.size == network.bonds.size == trial.ends.size and is_blank(trial.root)
  require are_left(network, order, oxygens, 2 * steps.size)
  require every depth, step in steps { step.pin == network.bonds[order.positions[depth]].pin }
  require if keeps_pins(network, trial.ends) { trial.follows(network, order, steps, oxygens) }

  spec choices = order.choices(trial.ends)
  spec state = state_after(steps, trial.root, choices)
  claim is_finish(state) == is_candidate(network, trial.ends, trial.root[0])

  if keeps_pins(network, trial.ends) {
    trial_ends_on_track(network, order, oxygens, trial, state)
  } else {
    broken_pin_rules_out(steps, trial.root, choices)
  }
}
