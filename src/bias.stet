// What a bond's two counts say about it.
import big { Nat }
import ./diagram { Tally }
import ./network { End }

// The end that the hydrogen is nearer in every arrangement, if there are any.
pub fn forced_end(tally: Tally) -> End? {
  claim (result == :first) == (tally.second.value() == 0 and tally.first.value() > 0)
  claim (result == :second) == (tally.first.value() == 0 and tally.second.value() > 0)

  match (tally.first.is_zero(), tally.second.is_zero()) {
    (false, true) => :first
    (true, false) => :second
    else => none
  }
}

const whole = 10_000

// The difference of the counts over their sum, in ten-thousandths. It's rounded toward zero, so
// that a bond that's only nearly forced doesn't look forced.
fn strength(larger: Nat, smaller: Nat) -> Nat {
  proved require larger.value() > smaller.value()
  claim result.value()
    == (larger.value() - smaller.value()) * whole / (larger.value() + smaller.value())
  claim (result.value() >= whole) == (smaller.value() == 0)

  difference = larger.checked_sub(smaller) else panic("the larger count comes first")
  division = difference.mul(Nat.from_u64(whole)).div_rem(larger.add(smaller))
    else panic("the larger count isn't 0")
  division.quotient
}

fn four_places(ten_thousandths: Nat) -> Text {
  digits = ten_thousandths.decimal().pad_start(5, '0')
  "{digits[..digits.size - 4]}.{digits[digits.size - 4..]}"
}

// Runs from +1.0000, for a hydrogen that's always nearer the first end, to -1.0000. It has no sign
// only if the two counts are equal.
pub fn text(tally: Tally) -> Text {
  first = tally.first.to_nat()
  second = tally.second.to_nat()
  match first.compare(second) {
    1 => "+{four_places(strength(first, second))}"
    -1 => "-{four_places(strength(second, first))}"
    else => "0.0000"
  }
}

fn tally_of(first: u64, second: u64) -> Tally {
  Tally { first: :small(first), second: :small(second) }
}

test "a bond is forced only if one count is zero, and the other isn't" {
  expect forced_end(tally_of(3, 0)) == :first and forced_end(tally_of(0, 3)) == :second
  expect forced_end(tally_of(u64.max_value(), 1)) is none and forced_end(tally_of(0, 0)) is none
}

test "only a forced bond has a whole bias, and only an even one has no sign" {
  expect text(tally_of(3, 0)) == "+1.0000" and text(tally_of(0, 3)) == "-1.0000"
  expect text(tally_of(u64.max_value(), 1)) == "+0.9999"
  expect text(tally_of(1, 5)) == "-0.6666"
  expect text(tally_of(1_000_001, 1_000_000)) == "+0.0000" and text(tally_of(7, 7)) == "0.0000"
}
