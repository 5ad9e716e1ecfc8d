// Finds out whether a sweep would need some amount of memory, without taking that much.
part of sweep

// A sweep that keeps none of its layers, and goes only as far as it's asked to.
pub type Probe { steps: List<Step>, states: States, depth: Size = 0, nodes: Int = 0 }
  claim @states.width > 0

pub fn Probe.new(network: Network, order: Order, max_defects: Size) -> Probe {
  require order.positions.size == network.bonds.size, network.bonds.size > 0

  Plan { steps, state_width } = plan(network, order)
  Probe { steps, states: root_states(state_width, max_defects) }
}

// Whether the nodes of the diagram that `build` makes would take this many bytes. It can't see what
// counts past 64 bits would add.
pub fn Probe.reaches(edit self, bytes: Int) -> Bool {
  while @depth < @steps.size and (@nodes + @states.size) * node_bytes < bytes {
    var next = States(@states.width, 2 * @states.size + 1)
    _ = build_layer(@steps[@depth], @states, edit next)
    @nodes += @states.size
    @states = next
    @depth += 1
  }

  @depth < @steps.size or @nodes * node_bytes >= bytes
}
