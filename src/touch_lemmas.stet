// Why a touch keeps a state true to the oxygens: open ones never share a slot, and each slot holds
// what its oxygen still needs.
part of sweep

// The outlook of an oxygen that has `kept` hydrogens so far, however many bonds it has left.
spec fn outlook_of(allowance: [UpToFour], kept: Int) -> Outlook {
  bit_if(allows(allowance, kept), 1)
    | bit_if(allows(allowance, kept + 1), 2)
    | bit_if(allows(allowance, kept + 2), 4)
    | bit_if(allows(allowance, kept + 3), 8)
    | bit_if(allows(allowance, kept + 4), 16)
}

spec fn bit_if(is_set: Bool, bit: u64) -> u64 {
  if is_set { bit } else { 0 }
}

spec fn allows(allowance: [UpToFour], kept: Int) -> Bool {
  any allowed in allowance { allowed == kept }
}

proof fn hydrogen_shifts_outlook(allowance: [UpToFour], kept: Int) {
  require kept >= 0

  about outlook_of(allowance, kept)

  claim outlook_of(allowance, kept + 1) == outlook_of(allowance, kept) >> 1
}

// How many of the first `size` bonds are free, and have this oxygen at an end.
spec fn free_bonds(network: Network, size: Int, oxygen: Int) -> Int {
  range_list(0, size).count(position => {
    network.bonds.get(position) is some(bond)
      and bond.is_free()
      and (bond.first == oxygen or bond.second == oxygen)
  })
}

// How many of the first `size` bonds aren't free, and give this oxygen their hydrogen.
spec fn sure_hydrogens(network: Network, size: Int, oxygen: Int) -> Int {
  range_list(0, size).count(position => {
    network.bonds.get(position) is some(bond)
      and not bond.is_free()
      and bond.oxygen_at(bond.pin else :first) == oxygen
  })
}

// Whether this is how the oxygens start, as far as the first `size` bonds go.
spec fn is_start(network: Network, size: Int, oxygens: [Progress]) -> Bool {
  oxygens.size == network.oxygens.size and every at, oxygen in oxygens {
    oxygen.slot is none
      and oxygen.bonds_left == free_bonds(network, size, at)
      and oxygen.outlook
        == outlook_of(network.oxygens[at].allowance, sure_hydrogens(network, size, at))
  }
}

// The oxygen's slot, if it's open.
spec fn Progress.open_slot(self) -> Size? {
  if @bonds_left > 0 { @slot } else { none }
}

// Whether the open oxygens' slots and the unused ones are all different, and have been handed out.
spec fn Slots.suit(self, oxygens: [Progress]) -> Bool {
  (every at, slot in @unused {
    slot < @count and every other in 0..at { @unused[other] != slot }
  })
    and every at, oxygen in oxygens {
      if oxygen.open_slot() is some(slot) {
        slot < @count
          and not @unused.has(slot)
          and every other in 0..oxygens.size { other == at or oxygens[other].open_slot() != slot }
      }
    }
}

// Whether this touch takes the oxygens from `before` to `after`, by a bond of the one at `at`.
spec fn Touch.joins(self, before: [Progress], after: [Progress], at: Int) -> Bool {
  0 <= at < before.size
    and after.size == before.size
    and (every other in 0..before.size {
      other == at or (after[other] == before[other] and before[other].open_slot() != @slot)
    })
    and before[at].bonds_left == @bonds_left + 1
    and after[at].bonds_left == @bonds_left
    and after[at].slot == @slot
    and if before[at].slot is some(slot) {
      slot == @slot and @opening is none
    } else {
      @opening == before[at].outlook
    }
}

// Whether the state's slots are right for oxygens that need this of their undecided bonds.
spec fn tracks(state: [u64], oxygens: [Progress], needs: [Outlook]) -> Bool {
  needs.size == oxygens.size
    and (every at, oxygen in oxygens { oxygen.is_tracked(state, needs[at]) })
    and every slot in 0..state.size * slots_per_word {
      slot_in(state, slot) == 0 or any oxygen in oxygens { oxygen.open_slot() == slot }
    }
}

spec fn Progress.is_tracked(self, state: [u64], need: Outlook) -> Bool {
  slot = @slot else return @outlook == need
  @bonds_left == 0 or slot_in(state, slot) == slot_value(need & anything(@bonds_left), @bonds_left)
}

// Whether the sweep has counted this oxygen as a defect. It only does at a touch, or at the start.
spec fn Progress.is_counted(self, need: Outlook) -> Bool {
  (@slot is not none or @bonds_left == 0) and need & anything(@bonds_left) == 0
}

spec fn is_counted_at(oxygens: [Progress], needs: [Outlook], at: Int) -> Bool {
  oxygens.get(at) is some(oxygen) and needs.get(at) is some(need) and oxygen.is_counted(need)
}

spec fn counted_defects(oxygens: [Progress], needs: [Outlook]) -> Int {
  range_list(0, oxygens.size).count(at => is_counted_at(oxygens, needs, at))
}

proof fn slots_of_a_word_are_apart(word: u64, slot: Int, outlook: Outlook, other: Int) {
  require 0 <= slot < slots_per_word, 0 <= other < slots_per_word, outlook <= slot_mask
  claim slot_of_word(word_with_slot(word, slot, outlook), other)
    == if other == slot { outlook } else { slot_of_word(word, other) }
}

proof fn slots_are_apart(state: [u64], slot: Size, outlook: Outlook, other: Int) {
  require 1 + slot / slots_per_word < state.size and outlook <= slot_mask and other >= 0
  claim slot_in(with_slot(state, slot, outlook), other)
    == if other == slot { outlook } else { slot_in(state, other) }

  word = state[1 + slot / slots_per_word]
  slots_of_a_word_are_apart(word, slot % slots_per_word, outlook, other % slots_per_word)
}

proof fn touch_updates_outlook(
  touch: Touch,
  before: Progress,
  state: [u64],
  need: Outlook,
  gets_hydrogen: Bool,
) {
  require before.is_tracked(state, need) and before.bonds_left == touch.bonds_left + 1
  require if before.slot is some(slot) {
    slot == touch.slot and touch.opening is none
  } else {
    touch.opening == before.outlook
  }

  spec outlook = touch.outlook_after(state, gets_hydrogen)
  spec exact = (need >> Int(gets_hydrogen)) & anything(touch.bonds_left)
  claim slot_value(outlook, touch.bonds_left) == slot_value(exact, touch.bonds_left)
  claim slot_value(outlook, touch.bonds_left) <= slot_mask
  claim Int(exact == 0) == Int(before.is_counted(need)) + Int(outlook == 0)
}

proof fn touch_keeps_track(
  touch: Touch,
  before: [Progress],
  after: [Progress],
  at: Int,
  state: [u64],
  needs: [Outlook],
  gets_hydrogen: Bool,
) {
  require touch.joins(before, after, at) and tracks(state, before, needs)
  require 1 + touch.slot / slots_per_word < state.size

  spec later_needs = needs.with_item_at(at, needs[at] >> Int(gets_hydrogen))
  spec later = touch.state_after(state, gets_hydrogen)
  claim tracks(later, after, later_needs) and later[0] == state[0]
  claim counted_defects(after, later_needs)
    == counted_defects(before, needs) + Int(touch.outlook_after(state, gets_hydrogen) == 0)

  touch_updates_outlook(touch, before[at], state, needs[at], gets_hydrogen)
  stored = slot_value(touch.outlook_after(state, gets_hydrogen), touch.bonds_left)
  prove every slot in 0..state.size * slots_per_word {
    slot_in(later, slot) == if slot == touch.slot { stored } else { slot_in(state, slot) }
  } by {
    slots_are_apart(state, touch.slot, stored, slot)
  }

  count_differs_at(
    range_list(0, before.size),
    at,
    each => is_counted_at(before, needs, each),
    each => is_counted_at(after, later_needs, each),
  )
}
