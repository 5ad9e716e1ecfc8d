// Root 0 has the paths first-first, second-first and second-second. Root 1 has second-first, and
// root 2 has an arc that leads nowhere.
fn sample() -> Diagram {
  Diagram([
    [
      Node { first: 0, second: 1 },
      Node { first: dead_end, second: 0 },
      Node { first: 2, second: dead_end },
    ],
    [
      Node { first: 0, second: dead_end },
      Node { first: 0, second: 0 },
      Node { first: dead_end, second: dead_end },
    ],
  ])
}

// Has one root, from which every choice is open.
fn free_choices(depth: Size) -> Diagram {
  Diagram(List.filled_by(depth, _ => [Node { first: 0, second: 0 }]))
}

test "each root has its own number of paths" {
  expect sample().root_counts() == [:small(3), :small(1), :small(0)]
  expect sample().total(0) == Nat.from_u64(4)
}

test "a hundred free choices have 2^100 paths" {
  expect free_choices(100).root_counts()[0].to_nat().decimal() == "1267650600228229401496703205376"
}

test "a tally counts the paths that choose each end, from all the roots" {
  expect sample().tallies(0) == [
    Tally { first: :small(1), second: :small(3) },
    Tally { first: :small(3), second: :small(1) },
  ]
}

test "a total and a tally can leave out the first roots, or all of them" {
  expect sample().total(1) == Nat.from_u64(1) and sample().total_before(1) == Nat.from_u64(3)
  expect sample().tallies(1) == [
    Tally { first: :small(0), second: :small(1) },
    Tally { first: :small(1), second: :small(0) },
  ]

  expect sample().total(3).is_zero() and sample().total_before(3) == Nat.from_u64(4)
  expect sample().tallies(3) == List.filled(2, Tally { first: :small(0), second: :small(0) })
}

test "tallies go on past 64 bits" {
  half = Count.from_nat(Nat.from_u64(1).shl(99))
  expect free_choices(100).tallies(0).all(tally => tally == Tally { first: half, second: half })
}

test "the paths are ranked by their roots, and then by their choices" {
  routes = List.filled_by(5, rank => sample().route(Nat.from_u64(u64(rank))))
  expect routes == [
    Route { root: 0, ends: [:first, :first] },
    Route { root: 0, ends: [:second, :first] },
    Route { root: 0, ends: [:second, :second] },
    Route { root: 1, ends: [:second, :first] },
    none,
  ]
}

test "a rank can be past 64 bits" {
  expect free_choices(100).route(Nat.from_u64(1).shl(99))?.ends
    == [End.second] + List.filled(99, End.first)
}

test "counts past 64 bits add to a diagram's memory" {
  expect free_choices(63).bytes == 63 * 24
  expect free_choices(100).bytes == 100 * 24 + 37 * 64
}
