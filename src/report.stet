// Words the parts of the report.
import big { Nat }
import unicode
import ./arrangement
import ./bias
import ./census { Census }
import ./diagram { Tally }
import ./flux { Flux, FluxRule, Span }
import ./flux_table { Row }
import ./memory { Need, ignore_need }
import ./network { Bond, End, Link, Network }

const line_width = 100
const indent = "   "  // Each word brings one more space.

// Joins the words with spaces, and goes on in an indented line whenever one is full.
fn wrapped(start: Str, words: [Text]) -> Text {
  var text = "{start}", width = start.char_count()
  for word in words {
    if width > indent.size and width + 1 + word.char_count() > line_width {
      text.add("\n{indent}")
      width = indent.size
    }

    text.add(" {word}")
    width += 1 + word.char_count()
  }

  text + "\n"
}

// Names the surface oxygens, with a line for each allowance. A misspelled name shows up here.
fn surface_allowances(network: Network) -> Text {
  var names_by_allowance = Map<Text, List<Text>>()
  for oxygen in network.oxygens {
    if not oxygen.is_on_surface() { continue }
    allowance = oxygen.allowance.map(kept => "{kept}").join(" or ")
    names_by_allowance.get_or_insert(allowance, []).push(oxygen.name)
  }

  names_by_allowance.map((allowance, names) => wrapped("  may keep {allowance}:", names)).join("")
}

fn span_text(span: Span) -> Text {
  match span {
    :anything => "*"
    :exactly(value) => "{value}"
    :between(low, high) => "{low}..{high}"
  }
}

fn flux_line(rule: FluxRule) -> Text {
  "Flux: {span_text(rule.x)} {span_text(rule.y)} {span_text(rule.z)}\n"
}

// Says how the network was understood, so that a mistake in it stands out.
pub fn summary(network: Network) -> Text {
  on_surface = network.oxygens.count(oxygen => oxygen.is_on_surface())
  wrapping = network.bonds.count(bond => bond.wraps())
  pinned = network.bonds.count(bond => bond.pin is not none)
  "Oxygens: {network.oxygens.size} ({on_surface} on the surface)\n"
    + surface_allowances(network)
    + "Bonds: {network.bonds.size} ({wrapping} wrapping, {pinned} pinned)\n"
    + (network.flux.map(rule => flux_line(rule)) else "")
}

pub fn nothing_fits(network: Network) -> Str {
  if network.flux is none {
    "No arrangement fits these pins and allowances."
  } else {
    "No arrangement fits these pins, allowances and flux."
  }
}

// `by_defects` has the total for the fewest defects that are allowed, for one more, and so on.
pub fn totals(fewest: Size, by_defects: [Nat], total: Nat) -> Text {
  var rows: List<List<Text>> = [["defects", "arrangements"]]
  for at, count in by_defects { rows.push(["{fewest + at}", count.decimal()]) }
  rows.push(["total", total.decimal()])
  unicode.format_table(rows, [:right, :right])
}

// About the least that a row of the flux table takes, while the table is laid out.
const flux_row_bytes = 330

pub fn totals_by_flux(counts: [Row], on_need: fn(Need)) -> Text {
  on_need(Need { bytes: counts.size * flux_row_bytes })
  var rows: List<List<Text>> = [["defects", "flux x", "flux y", "flux z", "arrangements"]]
  for row in counts {
    Flux { x, y, z } = row.flux
    rows.push(["{row.defects}", "{x}", "{y}", "{z}", row.count.to_nat().decimal()])
  }

  unicode.format_table(rows, [:right, :right, :right, :right, :right])
}

table arrow(end: End) -> Link {
  :first  => :near_first
  :second => :near_second
}

// It points away from the oxygen that keeps the hydrogen.
claim every end: End {
  arrow(end).text == if end is :first { "->" } else { "<-" }
}

fn verdict(network: Network, bond: Bond, tally: Tally) -> Text {
  // A bond is marked exactly when one count is zero and the other isn't.
  claim result.is_empty() == ((tally.first.value() == 0) == (tally.second.value() == 0))

  // The arrow points away from the end that has all the arrangements.
  spec word = if bond.pin is none { "forced" } else { "pinned" }
  claim if tally.first.value() > 0 and tally.second.value() == 0 {
    result == "{word} {network.bond_text(bond, :near_first)}"
  }

  claim if tally.first.value() == 0 and tally.second.value() > 0 {
    result == "{word} {network.bond_text(bond, :near_second)}"
  }

  end = bias.forced_end(tally) else return ""
  cause = if bond.pin is none { "forced" } else { "pinned" }
  "{cause} {network.bond_text(bond, arrow(end))}"
}

pub fn bonds(census: Census, on_need: fn(Need) = ignore_need) -> Text {
  var rows: List<List<Text>> = [["bond", "near first", "near second", "bias"]]
  for position, tally in census.tallies(on_need) {
    bond = census.network.bonds[position]
    rows.push([
      census.network.bond_text(bond, :plain),
      tally.first.to_nat().decimal(),
      tally.second.to_nat().decimal(),
      bias.text(tally),
      verdict(census.network, bond, tally),
    ])
  }

  unicode.format_table(rows, [:left, :right, :right, :right])
}

// Shows the arrangement with this number, which has to be that of a counted one.
pub fn example(
  census: Census,
  number: Nat,
  shows_flux: Bool = false,
  on_need: fn(Need) = ignore_need,
) -> Text {
  found = census.arrangement(number, on_need) else panic("a counted arrangement has the number")
  network = census.network
  defects = arrangement.defects(network, found.ends)
    .map(defect => { "{network.oxygens[defect.oxygen].name} keeps {defect.kept}" })

  var heading = "Arrangement {number.decimal()}: {defects.size.with_noun("defect")}"
  if not defects.is_empty() { heading.add(" ({defects.join(", ")})") }
  if shows_flux {
    own = flux.of(network, found.ends)
    heading.add(", flux {own.x} {own.y} {own.z}")
  }

  directed = List.filled_by(
    found.ends.size,
    at => network.bond_text(network.bonds[at], arrow(found.ends[at])),
  )
  "{heading}\n{wrapped(indent, directed)}"
}
