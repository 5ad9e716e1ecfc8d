// The number that each arrangement has. It's defined from the network and the order of its bonds
// alone, so no defect allowance can change it.
import ./arrangement { defect_count, keeps_pins_and_flux }
import ./network { End, Network }
import ./order { Order }
import ./placings { count_up_to, each_placing_is_listed_once, has_at_most, placings }

// Whether `a` takes the first end, where it first differs from `b`.
pub spec fn is_earlier(a: [End], b: [End]) -> Bool {
  last = b.last() else return false
  start = b[..b.size - 1]
  is_earlier(a, start) or (last is :second and (start + [:first]).is_prefix_of(a))
}

// Arrangements are in order of their defects, and then of their choices.
pub spec fn comes_before(network: Network, order: Order, a: [End], b: [End]) -> Bool {
  keeps_pins_and_flux(network, a)
    and (defect_count(network, a) < defect_count(network, b)
      or (defect_count(network, a) == defect_count(network, b)
        and is_earlier(order.choices(a), order.choices(b))))
}

pub spec fn number_of(network: Network, order: Order, ends: [End]) -> Int {
  1 + placings(network.bonds.size).count(other => comes_before(network, order, other, ends))
}

pub proof fn earlier_is_no_extension(a: [End], b: [End]) {
  decreases b.size
  claim not (is_earlier(a, b) and b.is_prefix_of(a))

  if b.size > 0 { earlier_is_no_extension(a, b[..b.size - 1]) }
}

proof fn one_is_earlier(a: [End], b: [End], size: Int) {
  require 0 <= size <= a.size, size <= b.size
  decreases size
  claim Int(is_earlier(a, b[..size])) + Int(is_earlier(b, a[..size])) + Int(a[..size] == b[..size])
    == 1

  if size == 0 { return }
  one_is_earlier(a, b, size - 1)
}

proof fn earlier_is_transitive(a: [End], b: [End], c: [End], size: Int) {
  require 0 <= size <= a.size, size <= b.size, size <= c.size
  decreases size
  claim if is_earlier(b, c[..size]) and (is_earlier(a, b[..size]) or a[..size] == b[..size]) {
    is_earlier(a, c[..size])
  }

  if size == 0 { return }
  earlier_is_transitive(a, b, c, size - 1)
}

proof fn count_is_smaller(ends: [End], fewer: fn([End]) -> Bool, more: fn([End]) -> Bool) {
  require every other in placings(ends.size) {
    Int(fewer(other)) + Int(other == ends) <= Int(more(other))
  }

  claim placings(ends.size).count(other => fewer(other))
    < placings(ends.size).count(other => more(other))

  each_placing_is_listed_once(ends)
}

proof fn numbers_rise(network: Network, order: Order, a: [End], b: [End]) {
  require comes_before(network, order, a, b)
  claim number_of(network, order, a) < number_of(network, order, b)

  size = order.positions.size
  one_is_earlier(order.choices(a), order.choices(a), size)
  prove every other in placings(a.size) {
    if comes_before(network, order, other, a) { comes_before(network, order, other, b) }
  } by {
    earlier_is_transitive(order.choices(other), order.choices(a), order.choices(b), size)
  }

  count_is_smaller(
    a,
    other => comes_before(network, order, other, a),
    other => comes_before(network, order, other, b),
  )
}

// No two arrangements have the same number.
pub proof fn numbers_differ(network: Network, order: Order, a: [End], b: [End]) {
  require order.positions.size == network.bonds.size,
    keeps_pins_and_flux(network, a),
    keeps_pins_and_flux(network, b)
  claim (number_of(network, order, a) == number_of(network, order, b)) == (a == b)

  order.choices_differ(a, b)
  one_is_earlier(order.choices(a), order.choices(b), order.positions.size)
  if comes_before(network, order, a, b) { numbers_rise(network, order, a, b) }
  if comes_before(network, order, b, a) { numbers_rise(network, order, b, a) }
}

// Arrangements that fit a flux line are in the order that they have without it.
pub proof fn flux_line_keeps_the_order(network: Network, order: Order, a: [End], b: [End]) {
  require order.positions.size == network.bonds.size
  require keeps_pins_and_flux(network, a), keeps_pins_and_flux(network, b)

  spec plain = Network { ..network, flux: none }
  claim (number_of(network, order, a) < number_of(network, order, b))
    == (number_of(plain, order, a) < number_of(plain, order, b))

  // The line changes no defects, so whichever comes first with it does so without it too.
  arrangement.defects_ignore_the_line(network, none, a)
  arrangement.defects_ignore_the_line(network, none, b)
  order.choices_differ(a, b)
  one_is_earlier(order.choices(a), order.choices(b), order.positions.size)
  if comes_before(network, order, a, b) {
    numbers_rise(network, order, a, b)
    numbers_rise(plain, order, a, b)
  } else if comes_before(network, order, b, a) {
    numbers_rise(network, order, b, a)
    numbers_rise(plain, order, b, a)
  }
}

// The arrangements with at most this many defects have the lowest numbers.
pub proof fn allowed_come_first(network: Network, order: Order, ends: [End], max_defects: Int) {
  require has_at_most(network, ends, max_defects)
  claim 1 <= number_of(network, order, ends) <= count_up_to(network, max_defects)

  count_is_smaller(
    ends,
    other => comes_before(network, order, other, ends),
    other => has_at_most(network, other, max_defects),
  )
}

// And those with more have higher ones.
pub proof fn others_come_later(network: Network, order: Order, ends: [End], max_defects: Int) {
  require defect_count(network, ends) > max_defects
  claim number_of(network, order, ends) > count_up_to(network, max_defects)
}
