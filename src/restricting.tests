test "a restricted diagram leaves out dead ends, and the nodes that it no longer reaches" {
  whole = Diagram([
    [Node { first: 0, second: 1 }, Node { first: 2, second: 1 }, Node { first: 3, second: 3 }],
    [
      Node { first: 0, second: dead_end },
      Node { first: 0, second: 0 },
      Node { first: dead_end, second: dead_end },
      Node { first: 0, second: 0 },
    ],
  ])

  expect restrict(whole, 2, 0, :first) == [
    [Node { first: 0, second: dead_end }, Node { first: dead_end, second: dead_end }],
    [Node { first: 0, second: dead_end }],
  ]

  expect restrict(whole, 1, 1, :second) == [
    [Node { first: 0, second: 1 }],
    [Node { first: dead_end, second: dead_end }, Node { first: dead_end, second: 0 }],
  ]
}
