// Counts a network's arrangements by their defects and their flux.
import ./count { Count }
import ./diagram { arc_bytes, ignore_need }
import ./flux { Flux }
import ./network { Network }
import ./order { Order }
import ./spread
import ./sweep

pub data Row { defects: Size, flux: Flux, count: Count }

// Returns a row for each combination that some arrangement has, sorted by defects and then flux.
// It sweeps without the flux line, since narrowing to a range splits nodes that would then repeat
// each other's counts.
pub fn rows(
  network: Network,
  order: Order,
  max_defects: Size,
  on_layer: fn(Size, Size),
) -> List<Row> {
  layers = sweep.lay_out(network, order, max_defects, arc_bytes, on_layer, ignore_need)
  var found = List<Row>()
  for defects, shares in spread.of_roots(layers, order.shifts(network), on_layer) {
    for share in shares {
      if network.flux is some(rule) and not rule.has(share.flux) { continue }
      found.push(Row { defects, flux: share.flux, count: share.count })
    }
  }

  found
}
