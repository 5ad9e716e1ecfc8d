// Chooses which arrangements to show when the user doesn't name them.
import big { Nat }

// How many examples there are if `wanted` are asked for.
pub fn count(wanted: Size, total: Nat) -> Size {
  claim result == min(wanted, total.value())

  if total.to_u64() is some(small) and small < wanted { Int(small) } else { wanted }
}

// The number of one of `size` examples. They're spread evenly from the first arrangement to the
// last, since neighbors differ in only a few bonds. Those have the `total` numbers after `skipped`.
pub fn number(index: Size, size: Size, total: Nat, skipped: Nat) -> Nat {
  require index < size and total.compare(Nat.from_u64(u64(size))) >= 0
  claim 1 <= result.value() - skipped.value() <= total.value()
  claim if size == total.value() { result.value() == skipped.value() + index + 1 }
  claim if index == 0 { result.value() == skipped.value() + 1 }
  claim if 0 < index == size - 1 { result.value() == skipped.value() + total.value() }

  one = Nat.from_u64(1)
  first = skipped.add(one)
  if index == 0 { return first }
  span = total.checked_sub(one) else panic("there's an arrangement")
  step = span.mul(Nat.from_u64(u64(index))).div_rem(Nat.from_u64(u64(size - 1)))
    else panic("there are two examples or more")
  step.quotient.add(first)
}

fn numbers(wanted: Size, total: u64, skipped: u64 = 0) -> List<u64> {
  size = count(wanted, Nat.from_u64(total))
  List
    .filled_by(size, index => number(index, size, Nat.from_u64(total), Nat.from_u64(skipped)))
    .filter_map(n => n.to_u64())
}

expect numbers(3, 90) == [1, 45, 90]
expect numbers(1, 90) == [1]
expect numbers(9, 4) == [1, 2, 3, 4]
expect numbers(3, 7, skipped: 3) == [4, 7, 10]

test "no example is shown twice" (wanted: u8, total: u16) {
  expect Set.of(numbers(wanted, total)).size == min(Int(wanted), Int(total))
}
