// Counts the paths of a diagram that take each arc of each layer.
//
// The paths through an arc are those that reach its node, times those that go on from its far end.
// The diagram holds the second number, so one pass from the roots works out the rest.
part of diagram

// How many arrangements have a bond's hydrogen nearer each of its ends.
pub data Tally { first: Count, second: Count }

// The number of paths from this node to the finish that choose `end` in the layer `target`.
pub spec fn paths_choosing(layers: [Layer], depth: Int, at: Int, target: Int, end: End) -> Int {
  decreases layers.size - depth
  claim result >= 0

  if depth < 0 or depth >= layers.size { return 0 }
  node = layers[depth].get(at) else return 0
  if depth == target { return paths_from(layers, depth + 1, node.arc(end)) }
  paths_choosing(layers, depth + 1, node.first, target, end)
    + paths_choosing(layers, depth + 1, node.second, target, end)
}

// The same for the first `size` nodes of a layer, each counted once for each way to reach it.
spec fn flow(
  layers: [Layer],
  depth: Int,
  inward: [Count],
  size: Int,
  target: Int,
  end: End,
) -> Int {
  decreases size

  if size <= 0 { return 0 }
  flow(layers, depth, inward, size - 1, target, end)
    + value_at(inward, size - 1) * paths_choosing(layers, depth, size - 1, target, end)
}

// The same for the first `size` roots.
pub spec fn root_paths_choosing(layers: [Layer], size: Int, target: Int, end: End) -> Int {
  decreases size

  if size <= 0 { return 0 }
  root_paths_choosing(layers, size - 1, target, end)
    + paths_choosing(layers, 0, size - 1, target, end)
}

fn count_through(
  layers: [Layer],
  depth: Size,
  inward: [Count],
  onward: [Count],
  end: End,
) -> Count {
  proved require depth < layers.size and inward.size == layers[depth].size
  proved require are_path_counts(onward, layers, depth + 1)
  claim result.value() == flow(layers, depth, inward, inward.size, depth, end)

  var sum = Count.small(0)
  for at, node in layers[depth] {
    sum = sum.plus(inward[at].times(count_at(onward, node.arc(end))))
  }

  sum
}

// Adds the paths that arrive by one arc to the node that it leads to.
fn arrive(layers: [Layer], depth: Size, edit inward: List<Count>, at: u32, paths: Count) {
  proved require depth < layers.size and inward.size == layers[depth].size
  claim inward.size == old inward.size
  claim every target: Int, end: End {
    flow(layers, depth, inward, inward.size, target, end)
      == flow(layers, depth, old inward, inward.size, target, end)
        + paths.value() * paths_choosing(layers, depth, at, target, end)
  }

  if at >= inward.size { return }
  inward[at] = inward[at].plus(paths)
  prove every target: Int, end: End {
    flow(layers, depth, inward, inward.size, target, end)
      == flow(layers, depth, old inward, inward.size, target, end)
        + paths.value() * paths_choosing(layers, depth, at, target, end)
  } by {
    flow_after_adding(
      layers,
      depth,
      old inward,
      inward,
      at,
      paths.value(),
      inward.size,
      target,
      end,
    )
  }
}

// Given the number of ways to reach each node of a layer, returns those for the next layer.
fn advance(layers: [Layer], depth: Size, inward: [Count]) -> List<Count> {
  proved require depth + 1 < layers.size and inward.size == layers[depth].size
  claim result.size == layers[depth + 1].size
  claim every target: Int, end: End {
    target == depth
      or flow(layers, depth + 1, result, result.size, target, end)
        == flow(layers, depth, inward, inward.size, target, end)
  }

  var next = List.filled(layers[depth + 1].size, Count.small(0))
  for at, node in layers[depth] {
    invariant every target: Int, end: End {
      target == depth
        or flow(layers, depth + 1, next, next.size, target, end)
          == flow(layers, depth, inward, at, target, end)
    }

    arrive(layers, depth + 1, edit next, node.first, inward[at])
    arrive(layers, depth + 1, edit next, node.second, inward[at])
  }

  next
}

// The number of paths from `first_root` on that choose `end` in the layer `target`.
pub spec fn Diagram.count_choosing(self, first_root: Int, target: Int, end: End) -> Int {
  root_paths_choosing(@layers, @onward[0].size, target, end)
    - root_paths_choosing(@layers, first_root, target, end)
}

// Returns a tally for each layer, of the paths from `first_root` and the roots after it.
pub fn Diagram.tallies(self, first_root: Size, on_need: fn(Need) = ignore_need) -> List<Tally> {
  require first_root <= @onward[0].size
  claim result.size == @layers.size
  claim every depth, tally in result {
    tally.first.value() == @count_choosing(first_root, depth, :first)
      and tally.second.value() == @count_choosing(first_root, depth, :second)
  }

  var tallies = List<Tally>()
  var inward =
    List.filled_by(@onward[0].size, root => Count.small(if root < first_root { 0 } else { 1 }))
  proof flow_from_roots(@layers, inward, first_root, inward.size)
  for depth in 0..@layers.size {
    invariant every target in depth..@layers.size {
      every end: End {
        flow(@layers, depth, inward, inward.size, target, end)
          == @count_choosing(first_root, target, end)
      }
    }

    first = count_through(@layers, depth, inward, @onward[depth + 1], :first)
    second = count_through(@layers, depth, inward, @onward[depth + 1], :second)
    tallies.push(Tally { first, second })
    if depth + 1 < @layers.size { inward = advance(@layers, depth, inward) }

    // It holds the ways to reach two layers at once, and they can have far more digits than its own
    // counts.
    on_need(Need { bytes: @bytes + 2 * inward.sum(count => count_bytes + count.heap_bytes()) })
  }

  tallies
}

// The number of paths from one root that choose the first end in the layer `target`.
pub fn Diagram.count_firsts(self, root: Size, target: Size) -> Count {
  proved require target < @layers.size and root < @layers[0].size
  claim result.value() == paths_choosing(@layers, 0, root, target, :first)

  var inward = List.filled_by(@onward[0].size, at => Count.small(if at == root { 1 } else { 0 }))
  proof flow_from_one_root(@layers, inward, root, inward.size, target)
  for depth in 0..target {
    invariant flow(@layers, depth, inward, inward.size, target, :first)
      == paths_choosing(@layers, 0, root, target, :first)

    inward = advance(@layers, depth, inward)
  }

  count_through(@layers, target, inward, @onward[target + 1], :first)
}

pub proof fn Diagram.choices_sum_to_total(self, first_root: Int, target: Int) {
  require 0 <= target < @layers.size, 0 <= first_root <= @layers[0].size
  claim @count_choosing(first_root, target, :first) + @count_choosing(first_root, target, :second)
    == @path_count() - @paths_of_roots(first_root)

  each_root_path_chooses_one_end(@layers, @onward[0], @onward[0].size, target)
}
