// Why counting the paths of an exact diagram counts the network's arrangements.
part of exact

// Whether it's an arrangement with `root` defects, for which the sweep first makes these choices.
pub spec fn goes_by(network: Network, order: Order, ends: [End], root: Int, start: [End]) -> Bool {
  is_arrangement(network, ends, root) and start.is_prefix_of(order.choices(ends))
}

pub spec fn count_going_by(network: Network, order: Order, root: Int, start: [End]) -> Int {
  placings(network.bonds.size).count(ends => goes_by(network, order, ends, root, start))
}

spec fn goes_before(network: Network, order: Order, ends: [End], root: Int, start: [End]) -> Bool {
  is_arrangement(network, ends, root) and is_earlier(order.choices(ends), start)
}

pub spec fn count_going_before(network: Network, order: Order, root: Int, start: [End]) -> Int {
  placings(network.bonds.size).count(ends => goes_before(network, order, ends, root, start))
}

proof fn next_choice_splits(network: Network, order: Order, ends: [End], root: Int, start: [End]) {
  require start.size < order.positions.size

  spec next = order.choices(ends)[start.size]
  claim every end: End {
    goes_by(network, order, ends, root, start + [end])
      == (goes_by(network, order, ends, root, start) and next == end)
  }
}

proof fn counts_add_up<T: Exact>(
  items: [T],
  whole: fn(T) -> Bool,
  some_of: fn(T) -> Bool,
  rest: fn(T) -> Bool,
) {
  require every item in items { Int(whole(item)) == Int(some_of(item)) + Int(rest(item)) }
  claim items.count(whole) == items.count(some_of) + items.count(rest)
}

// The next choice splits the arrangements in two, and those that take the first end come first.
pub proof fn next_choice_counts(network: Network, order: Order, root: Int, start: [End]) {
  require start.size < order.positions.size

  spec firsts = count_going_by(network, order, root, start + [:first])
  spec before = count_going_before(network, order, root, start)
  claim count_going_by(network, order, root, start)
    == firsts + count_going_by(network, order, root, start + [:second])
  claim count_going_before(network, order, root, start + [:first]) == before
  claim count_going_before(network, order, root, start + [:second]) == before + firsts

  counts_add_up(
    placings(network.bonds.size),
    ends => goes_by(network, order, ends, root, start),
    ends => goes_by(network, order, ends, root, start + [:first]),
    ends => goes_by(network, order, ends, root, start + [:second]),
  )
  prove every ends in placings(network.bonds.size) {
    not (goes_before(network, order, ends, root, start)
      and goes_by(network, order, ends, root, start + [:first]))
  } by {
    numbering.earlier_is_no_extension(order.choices(ends), start)
  }

  counts_add_up(
    placings(network.bonds.size),
    ends => goes_before(network, order, ends, root, start + [:second]),
    ends => goes_before(network, order, ends, root, start),
    ends => goes_by(network, order, ends, root, start + [:first]),
  )
}

pub proof fn all_choices_are_one_placing(
  network: Network,
  order: Order,
  root: Int,
  placing: [End],
) {
  require placing.size == order.positions.size == network.bonds.size
  claim count_going_by(network, order, root, order.choices(placing))
    == Int(is_arrangement(network, placing, root))

  prove every ends in placings(placing.size) {
    goes_by(network, order, ends, root, order.choices(placing))
      == (is_arrangement(network, placing, root) and ends == placing)
  }

  each_placing_is_listed_once(placing)
}

pub proof fn allowance_adds_a_row(network: Network, defects: Int) {
  claim count_up_to(network, defects)
    == count_up_to(network, defects - 1) + count_with_defects(network, defects)
}

// An arrangement comes after those with fewer defects, and those with as many and earlier choices.
pub proof fn number_is_rank(network: Network, order: Order, root: Int, ends: [End]) {
  require is_arrangement(network, ends, root)
  claim numbering.number_of(network, order, ends)
    == count_up_to(network, root - 1)
      + count_going_before(network, order, root, order.choices(ends))
      + 1

  counts_add_up(
    placings(network.bonds.size),
    other => numbering.comes_before(network, order, other, ends),
    other => has_at_most(network, other, root - 1),
    other => goes_before(network, order, other, root, order.choices(ends)),
  )
}

proof fn whole_path_is_one_placing(
  layers: [Layer],
  network: Network,
  order: Order,
  max_defects: Int,
  root: Int,
  choices: [End],
) {
  require is_exact(layers, network, order, max_defects),
    0 <= root <= max_defects,
    choices.size == layers.size
  claim count_going_by(network, order, root, choices) == Int(node_after(layers, root, choices) == 0)

  placing = Placing { ends: order.depths.map(depth => choices[depth]) }
  prove order.choices(placing.ends) == choices
  all_choices_are_one_placing(network, order, root, placing.ends)
}

proof fn paths_from_are_arrangements(
  layers: [Layer],
  network: Network,
  order: Order,
  max_defects: Int,
  root: Int,
  start: [End],
) {
  require is_exact(layers, network, order, max_defects),
    0 <= root <= max_defects,
    start.size <= layers.size
  decreases layers.size - start.size
  claim paths_from(layers, start.size, node_after(layers, root, start))
    == count_going_by(network, order, root, start)

  if start.size == layers.size {
    whole_path_is_one_placing(layers, network, order, max_defects, root, start)
    return
  }

  paths_from_are_arrangements(layers, network, order, max_defects, root, start + [:first])
  paths_from_are_arrangements(layers, network, order, max_defects, root, start + [:second])
  next_choice_counts(network, order, root, start)
}

pub proof fn root_counts_are_exact(
  layers: [Layer],
  network: Network,
  order: Order,
  max_defects: Int,
  root: Int,
) {
  require is_exact(layers, network, order, max_defects), 0 <= root <= max_defects
  claim paths_from(layers, 0, root) == count_with_defects(network, root)

  paths_from_are_arrangements(layers, network, order, max_defects, root, [])
}

// The first `size` roots have all the arrangements with fewer defects than that.
pub proof fn root_sums_are_exact(
  layers: [Layer],
  network: Network,
  order: Order,
  max_defects: Int,
  size: Int,
) {
  require is_exact(layers, network, order, max_defects), 0 <= size <= max_defects + 1
  decreases size
  claim range_list(0, size).sum(root => paths_from(layers, 0, root))
    == count_up_to(network, size - 1)

  if size == 0 { return }
  root_sums_are_exact(layers, network, order, max_defects, size - 1)
  root_counts_are_exact(layers, network, order, max_defects, size - 1)
  allowance_adds_a_row(network, size - 1)
}

spec fn count_going_by_near(
  network: Network,
  order: Order,
  root: Int,
  start: [End],
  position: Int,
  end: End,
) -> Int {
  placings(network.bonds.size)
    .count(ends => goes_by(network, order, ends, root, start) and ends.get(position) == end)
}

pub proof fn paths_choosing_are_arrangements(
  layers: [Layer],
  network: Network,
  order: Order,
  max_defects: Int,
  root: Int,
  start: [End],
  position: Size,
  end: End,
) {
  require is_exact(layers, network, order, max_defects), 0 <= root <= max_defects
  require position < layers.size, start.size <= order.depths[position]
  decreases layers.size - start.size
  claim paths_choosing(
    layers,
    start.size,
    node_after(layers, root, start),
    order.depths[position],
    end,
  ) == count_going_by_near(network, order, root, start, position, end)

  if start.size == order.depths[position] {
    paths_from_are_arrangements(layers, network, order, max_defects, root, start + [end])
    prove every ends in placings(layers.size) {
      goes_by(network, order, ends, root, start + [end])
        == (goes_by(network, order, ends, root, start) and ends.get(position) == end)
    } by {
      next_choice_splits(network, order, ends, root, start)
    }

    return
  }

  paths_choosing_are_arrangements(
    layers,
    network,
    order,
    max_defects,
    root,
    start + [:first],
    position,
    end,
  )
  paths_choosing_are_arrangements(
    layers,
    network,
    order,
    max_defects,
    root,
    start + [:second],
    position,
    end,
  )
  prove every ends in placings(layers.size) {
    Int(goes_by(network, order, ends, root, start))
      == Int(goes_by(network, order, ends, root, start + [:first]))
        + Int(goes_by(network, order, ends, root, start + [:second]))
  } by {
    next_choice_splits(network, order, ends, root, start)
  }

  counts_add_up(
    placings(layers.size),
    ends => goes_by(network, order, ends, root, start) and ends.get(position) == end,
    ends => goes_by(network, order, ends, root, start + [:first]) and ends.get(position) == end,
    ends => goes_by(network, order, ends, root, start + [:second]) and ends.get(position) == end,
  )
}

pub proof fn tallies_are_exact(
  layers: [Layer],
  network: Network,
  order: Order,
  max_defects: Int,
  size: Int,
  position: Size,
  end: End,
) {
  require is_exact(layers, network, order, max_defects),
    0 <= size <= max_defects + 1,
    position < layers.size
  decreases size
  claim root_paths_choosing(layers, size, order.depths[position], end)
    == count_near_up_to(network, size - 1, position, end)

  if size == 0 { return }
  tallies_are_exact(layers, network, order, max_defects, size - 1, position, end)
  paths_choosing_are_arrangements(layers, network, order, max_defects, size - 1, [], position, end)
  counts_add_up(
    placings(layers.size),
    ends => has_at_most(network, ends, size - 1) and ends.get(position) == end,
    ends => has_at_most(network, ends, size - 2) and ends.get(position) == end,
    ends => goes_by(network, order, ends, size - 1, []) and ends.get(position) == end,
  )
}

proof fn paths_before_are_arrangements(
  layers: [Layer],
  network: Network,
  order: Order,
  max_defects: Int,
  root: Int,
  start: [End],
) {
  require is_exact(layers, network, order, max_defects),
    0 <= root <= max_defects,
    start.size <= layers.size
  decreases start.size
  claim paths_before(layers, root, start) == count_going_before(network, order, root, start)

  last = start.last() else return
  shorter = start[..start.size - 1]
  paths_before_are_arrangements(layers, network, order, max_defects, root, shorter)
  paths_from_are_arrangements(layers, network, order, max_defects, root, shorter + [:first])
  next_choice_counts(network, order, root, shorter)
  prove start == shorter + [last]
}

// The path that these ends choose is an arrangement, and its rank gives that arrangement's number.
pub proof fn ranks_are_exact(
  layers: [Layer],
  network: Network,
  order: Order,
  max_defects: Int,
  root: Int,
  ends: [End],
) {
  require is_exact(layers, network, order, max_defects),
    0 <= root <= max_defects,
    ends.size == layers.size
  require node_after(layers, root, order.choices(ends)) == 0
  claim is_arrangement(network, ends, root)
  claim range_list(0, root).sum(each => paths_from(layers, 0, each))
      + paths_before(layers, root, order.choices(ends))
      + 1
    == numbering.number_of(network, order, ends)

  root_sums_are_exact(layers, network, order, max_defects, root)
  paths_before_are_arrangements(layers, network, order, max_defects, root, order.choices(ends))
  number_is_rank(network, order, root, ends)
}
