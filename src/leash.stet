// A leash for the search in numbering_order.stet. The numbering's own search has none, so this is
// free to change.

// Keeps a search's front together: the oxygen that it finishes can be at most `lead` bonds farther
// from the start than the nearest open one. Left to itself, it may run a thin strip along a long
// cell, since each step of that is narrower than going across, and end up with the whole strip
// open.
pub data Leash { lead: Size, distances: Map<Size, Int> }

pub fn Leash.reachable(self, open: [Size]) -> List<Size> {
  nearest = open.map(oxygen => @distance_to(oxygen)).min() else return []
  open.filter(oxygen => @distance_to(oxygen) <= nearest + @lead)
}

fn Leash.distance_to(self, oxygen: Size) -> Int {
  @distances.get(oxygen) else panic("an open oxygen is in the piece that's being swept")
}
