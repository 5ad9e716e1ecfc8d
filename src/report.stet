// Words the parts of the report.
import ./network { Network }

// Says how the network was understood, so that a mistake in it stands out.
pub fn summary(network: Network) -> Text {
  on_surface = network.oxygens.count(oxygen => oxygen.is_on_surface())
  wrapping = network.bonds.count(bond => bond.wraps())
  "Oxygens: {network.oxygens.size} ({on_surface} on the surface)\n"
    + "Bonds: {network.bonds.size} ({wrapping} wrapping)\n"
}
