// An exact count of any size. A sweep holds many millions of counts, and nearly all of them fit in
// 64 bits, so only those that don't are given memory of their own.
import big { Nat }

pub type Count = small(u64) | large(Box<Nat>)

pub spec fn Count.value(self) -> Int {
  claim result >= 0

  match self {
    :small(number) => Int(number)
    :large(number) => number.value.value()
  }
}

pub fn Count.from_nat(take number: Nat) -> Count {
  claim result.value() == old number.value()

  if number.to_u64() is some(small) { :small(small) } else { :large(Box.of(number)) }
}

pub fn Count.to_nat(self) -> Nat {
  claim result.value() == @value()

  match self {
    :small(number) => Nat.from_u64(number)
    :large(number) => number.value
  }
}

pub fn Count.is_zero(self) -> Bool {
  claim result == (@value() == 0)

  match self {
    :small(number) => number == 0
    :large(number) => number.value.is_zero()
  }
}

// The memory that it has of its own: a block for the box, and one for the limbs and a spare.
pub fn Count.heap_bytes(self) -> Int {
  match self {
    :small(_) => 0
    :large(number) => 32 + (8 * (number.value.limbs.size + 1)).round_up(16)
  }
}

pub fn Count.plus(self, other: Count) -> Count {
  claim result.value() == @value() + other.value()

  if self is :small(a) and other is :small(b) and a.checked_add(b) is some(sum) {
    return :small(sum)
  }

  Count.from_nat(@to_nat().add(other.to_nat()))
}

pub fn Count.times(self, other: Count) -> Count {
  claim result.value() == @value() * other.value()

  if self is :small(a) and other is :small(b) and a.checked_mul(b) is some(product) {
    return :small(product)
  }

  Count.from_nat(@to_nat().mul(other.to_nat()))
}

test "sums and products agree with big numbers" (a: u64, b: u64, c: u64) {
  count = Count.small(a).plus(:small(b)).times(:small(c)).plus(:small(a))
  number = Nat.from_u64(a).add(Nat.from_u64(b)).mul(Nat.from_u64(c)).add(Nat.from_u64(a))
  expect count.to_nat() == number and count.is_zero() == number.is_zero()
}

test "a count goes on past 64 bits" {
  expect Count.small(u64.max_value()).plus(:small(1)).to_nat().decimal() == "18446744073709551616"
}
