// Words the parts of the report.
import unicode
import ./census { Census }
import ./network { Network }

const line_width = 100

// Joins the words with spaces, and goes on in an indented line whenever one is full.
fn wrapped(start: Str, words: [Text]) -> Text {
  var text = "{start}", width = start.char_count()
  for word in words {
    if width + 1 + word.char_count() > line_width {
      text.add("\n   ")
      width = 3
    }

    text.add(" {word}")
    width += 1 + word.char_count()
  }

  text + "\n"
}

// Names the surface oxygens, with a line for each allowance. A misspelled name shows up here.
fn surface_allowances(network: Network) -> Text {
  var names_by_allowance = Map<Text, List<Text>>()
  for oxygen in network.oxygens {
    if not oxygen.is_on_surface() { continue }
    allowance = oxygen.allowance.map(kept => "{kept}").join(" or ")
    names_by_allowance.get_or_insert(allowance, []).push(oxygen.name)
  }

  names_by_allowance.map((allowance, names) => wrapped("  may keep {allowance}:", names)).join("")
}

// Says how the network was understood, so that a mistake in it stands out.
pub fn summary(network: Network) -> Text {
  on_surface = network.oxygens.count(oxygen => oxygen.is_on_surface())
  wrapping = network.bonds.count(bond => bond.wraps())
  pinned = network.bonds.count(bond => bond.pin is not none)
  "Oxygens: {network.oxygens.size} ({on_surface} on the surface)\n"
    + surface_allowances(network)
    + "Bonds: {network.bonds.size} ({wrapping} wrapping, {pinned} pinned)\n"
}

pub fn totals(census: Census) -> Text {
  var rows: List<List<Text>> = [["defects", "arrangements"]]
  for defects, total in census.totals_by_defects() { rows.push(["{defects}", total.decimal()]) }
  rows.push(["total", census.total().decimal()])
  unicode.format_table(rows, [:right, :right])
}
