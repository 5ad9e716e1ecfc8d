// Finds out whether a sweep would need some amount of memory, without taking that much.
part of sweep

// A sweep that keeps none of its layers, and goes only as far as it's asked to.
pub type Probe {
  steps: List<Step>,
  bytes_per_node: Size,
  states: States,
  depth: Size = 0,
  nodes: Int = 0,
}
  claim @states.width > 0

pub fn Probe.new(network: Network, order: Order, max_defects: Size) -> Probe {
  require order.positions.size == network.bonds.size, network.bonds.size > 0

  Plan { steps, state_width } = plan(with_implied_pins(network, max_defects), order)
  Probe {
    steps,
    bytes_per_node: first_sweep_node_bytes(network),
    states: root_states(state_width, max_defects),
  }
}

// Whether the nodes that `build` lays out would take this many bytes. It can't see what counts past
// 64 bits would add, or how many nodes a flux line would split those into.
pub fn Probe.reaches(edit self, bytes: Int) -> Bool {
  while @depth < @steps.size and (@nodes + @states.size) * @bytes_per_node < bytes {
    var next = States(@states.width, 2 * @states.size + 1)
    _ = build_layer(@steps[@depth], @states, edit next)
    @nodes += @states.size
    @states = next
    @depth += 1
  }

  @depth < @steps.size or @nodes * @bytes_per_node >= bytes
}
