import ./flux { FluxRule }
import ./network_file

test "an arrangement doesn't fit with a missing hydrogen, a broken pin or the wrong defects" {
  chain = network_file.parse("bond a b\nbond b c 1 0 0\npin b a\nallow b 1")
  expect Arrangement { ends: [:second, :second], defect_count: 0 }.fits(chain)
  expect Arrangement { ends: [:second, :first], defect_count: 1 }.fits(chain)
  expect defects(chain, [:second, :first]) == [Defect { oxygen: 1, kept: 2 }]

  expect not Arrangement { ends: [:second], defect_count: 0 }.fits(chain)
  expect not Arrangement { ends: [:first, :first], defect_count: 0 }.fits(chain)
  expect not Arrangement { ends: [:second, :first], defect_count: 0 }.fits(chain)
}

test "an arrangement doesn't fit with another flux than the line's" {
  var pair = network_file.parse("bond a b 0 1 0")
  pair.flux = FluxRule { x: :anything, y: :exactly(-1), z: :exactly(0) }
  expect Arrangement { ends: [:second], defect_count: 0 }.fits(pair)
  expect not Arrangement { ends: [:first], defect_count: 0 }.fits(pair)
}
