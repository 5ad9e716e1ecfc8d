import ./network_file

test "a shift is added if the hydrogen is nearer the first oxygen, and subtracted otherwise" {
  pair = network_file.parse("bond a b 1 0 -1\nbond a b")
  expect of(pair, [:first, :second]) == Flux { x: 1, y: 0, z: -1 }
  expect of(pair, [:second, :second]) == Flux { x: -1, y: 0, z: 1 }
}

test "pinned bonds count, and so do those to an oxygen's own image" {
  loops = network_file.parse("bond a a 0 2 0\nbond a b 1 1 0\npin a b 1 1 0")
  expect of(loops, [:second, :first]) == Flux { x: 1, y: -1, z: 0 }
}

expect of(network_file.parse("bond a b"), [:first]) == Flux {}

test "a range includes both its ends" {
  rule = FluxRule { x: :exactly(1), y: :between(-2, 2), z: :anything }
  (x, y, z) = (each(0..3), each(-3..4), each(Int.min_value(), 0, Int.max_value()))
  expect rule.has(Flux { x, y, z }) == (x == 1 and y.abs() < 3)
}

test "shifts can be added just if their sizes along each axis sum to less than 2^63" {
  largest = "bond a b {Int.max_value() - 1} 0 0\nbond b c -1 {-Int.max_value()} 0\n"
  expect can_add_shifts(network_file.parse(largest))
  expect of(network_file.parse(largest), [:first, :second])
    == Flux { x: Int.max_value(), y: Int.max_value(), z: 0 }
  expect not can_add_shifts(network_file.parse("{largest}bond c d {each("1 0 0", "0 1 0")}"))
}
