// What the steps of a sweep do to a state, as values that claims can name. A state with no words
// stands for a way of deciding the bonds that has been ruled out.
part of sweep

spec fn slot_of_word(word: u64, slot: Int) -> Outlook {
  require 0 <= slot < slots_per_word

  (word >> (slot * slot_bits)) & slot_mask
}

spec fn word_with_slot(word: u64, slot: Int, outlook: Outlook) -> u64 {
  require 0 <= slot < slots_per_word

  (word & ~(slot_mask <<% (slot * slot_bits))) | (outlook <<% (slot * slot_bits))
}

// What the slot holds.
spec fn slot_in(state: [u64], slot: Int) -> Outlook {
  if slot < 0 { return 0 }
  slot_of_word(state.get(1 + slot / slots_per_word) else 0, slot % slots_per_word)
}

spec fn with_slot(state: [u64], slot: Size, outlook: Outlook) -> [u64] {
  claim result.size == state.size

  at = 1 + slot / slots_per_word
  word = state.get(at) else return state
  state.with_item_at(at, word_with_slot(word, slot % slots_per_word, outlook))
}

// What an oxygen with this outlook has in its slot.
spec fn slot_value(outlook: Outlook, bonds_left: UpToFour) -> Outlook {
  if bonds_left == 0 { 0 } else if outlook == 0 { anything(bonds_left) } else { outlook }
}

// The oxygen's outlook after the touch, which is 0 if it has just become certain to be a defect.
spec fn Touch.outlook_after(self, state: [u64], gets_hydrogen: Bool) -> Outlook {
  before = @opening else slot_in(state, @slot)
  (before >> Int(gets_hydrogen)) & anything(@bonds_left)
}

spec fn Touch.state_after(self, state: [u64], gets_hydrogen: Bool) -> [u64] {
  claim result.size == state.size

  with_slot(state, @slot, slot_value(@outlook_after(state, gets_hydrogen), @bonds_left))
}

// The state with this many fewer defects to come.
spec fn spend(state: [u64], defects: Int) -> [u64] {
  to_come = state.first() else return []
  if 0 <= defects <= to_come { state.with_item_at(0, u64(to_come - defects)) } else { [] }
}

spec fn Step.state_after(self, state: [u64], end: End) -> [u64] {
  opaque

  claim result.is_empty() or (result.size == state.size and @pin != end.opposite())

  if @pin == end.opposite() { return [] }
  (first, second) = @touches else return spend(state, @known_defects)
  between = first.state_after(state, end is :first)
  defects = Int(first.outlook_after(state, end is :first) == 0)
    + Int(second.outlook_after(between, end is :second) == 0)
  spend(second.state_after(between, end is :second), @known_defects + defects)
}

// The state that these steps lead to, if each takes the end that `choices` has for it.
spec fn state_after(steps: [Step], root: [u64], choices: [End]) -> [u64] {
  claim result.is_empty() or result.size == root.size

  last = steps.last() else return root
  depth = steps.size - 1
  last.state_after(state_after(steps[..depth], root, choices), choices.get(depth) else :first)
}

// Whether it's a state with no open oxygen, as a root's is.
spec fn is_blank(state: [u64]) -> Bool {
  state.size > 0 and every at in 1..state.size { state[at] == 0 }
}

spec fn is_finish(state: [u64]) -> Bool { is_blank(state) and state[0] == 0 }

// Whether `reached` holds the states that the arcs lead to, end to end.
spec fn are_reached(step: Step, states: States, arcs: [(Size, End)], reached: [u64]) -> Bool {
  reached.size == arcs.size * states.width and every index, (number, end) in arcs {
    reached[index * states.width..][..states.width] == step.state_after(states.state(number), end)
  }
}

// Whether `arcs` has each way on from this state that isn't ruled out.
spec fn is_listed(step: Step, states: States, arcs: [(Size, End)], number: Size) -> Bool {
  every end: End {
    arcs.has((number, end)) or step.state_after(states.state(number), end).is_empty()
  }
}

// Whether each arc that the layer has so far leads to the right state.
spec fn has_true_arcs(step: Step, states: States, layer: [Node], next: States) -> Bool {
  layer.size == states.size and every number, node in layer {
    every end: End {
      node.arc(end) == dead_end
        or (node.arc(end) < next.size
          and next.state(node.arc(end)) == step.state_after(states.state(number), end))
    }
  }
}
