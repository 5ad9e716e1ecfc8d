import ./diagram { dead_end }
import ./memory { ignore_need }

// Has one root, from which every choice is open.
fn free_choices(depth: Size) -> List<Layer> { List.filled(depth, [Node { first: 0, second: 0 }]) }

fn share(x: Int, y: Int, count: u64) -> Share {
  Share { flux: Flux { x, y }, count: :small(count) }
}

test "paths with the same flux share a count, and the lowest flux comes first" {
  shifts = [Shift { x: 1 }, Shift { y: -2 }, Shift { x: -1 }]
  expect of_roots(free_choices(3), shifts, ignore_need) == [
    [
      share(-2, -2, 1),
      share(-2, 2, 1),
      share(0, -2, 2),
      share(0, 2, 2),
      share(2, -2, 1),
      share(2, 2, 1),
    ],
  ]
}

test "each root has its own spread, and one with no paths has no shares" {
  roots: Layer = [Node { first: dead_end, second: 0 }, Node { first: 1, second: dead_end }]
  expect of_roots([roots], [Shift { x: 3 }], ignore_need) == [[share(-3, 0, 1)], []]
}

test "a share goes on past 64 bits" {
  shares = of_roots(free_choices(100), List.filled(100, Shift { z: 1 }), ignore_need)[0]
  expect shares.size == 101 and shares[50].flux == Flux {}
  expect shares[50].count.to_nat().decimal() == "100891344545564193334812497256"
}

test "the progress tells of the layers, and of the spreads of two of them" {
  var reports = List<Need>()
  _ = of_roots(free_choices(2), [Shift { x: 1 }, Shift { y: 1 }], need => reports.push(need))

  (later, earlier) = (24 + 2 * 40, 24 + 4 * 40)
  expect reports == [
    Need { bytes: 2 * 8 + later, decided: 1 },
    Need { bytes: 2 * 8 + later + earlier, decided: 2 },
  ]
}
