// Compares the command's printed reports with the model, on random networks.
import sim
import server/scenarios { run_command }
import ./defect_range { DefectRange }
import ./flux { FluxRule }
import ./main { with_tool }
import ./model
import ./network { Network }
import ./samples { FewDefects }

// Writes a random network as a user would, and returns it with that text. An empty allowance can't
// be written, and nor can an oxygen with no bonds, so those are changed to allow keeping none.
fn written_network(seed: u64) -> (Network, Text) {
  var sample = model.random_network(seed), text = ""
  for edit oxygen in sample.oxygens {
    if oxygen.allowance.is_empty() { oxygen.allowance = [0] }
    if 0 < oxygen.bond_count < 4 {
      text.add("allow {oxygen.name} {oxygen.allowance.map(kept => "{kept}").join(" ")}\n")
    }
  }

  for bond in sample.bonds {
    forward = "O{bond.first} O{bond.second} {bond.shift.x} 0 0"
    text.add("bond {forward}\n")
    if bond.pin == :first { text.add("pin {forward}\n") }
    if bond.pin == :second {
      text.add("pin O{bond.second} O{bond.first} {-bond.shift.x} 0 0\n")
    }
  }

  (sample, text)
}

// Gives a written network a flux line, and returns it with the new text.
fn with_flux_line(take sample: Network, text: Str, low: Int, high: Int) -> (Network, Text) {
  sample.flux = FluxRule { x: :between(low, high), y: :exactly(0), z: :anything }
  (sample, "{text}flux {low}..{high} 0 *\n")
}

// Each allowance is tried as a plain N and as a range. This returns it with what the user types.
fn each_allowance(most: Size) -> (DefectRange, Text) {
  if each(true, false) { return (DefectRange { most }, "{most}") }
  fewest = Sim.below(most + 1)
  (DefectRange { fewest, most }, "{fewest}..{most}")
}

fn model_bond(sample: Network, position: Size, link: Str) -> Text {
  bond = sample.bonds[position]
  "O{bond.first}{link}O{bond.second}[{bond.shift.x},0,0]"
}

fn model_bonds(sample: Network, placing: model.Placing) -> Text {
  bonds = List.filled_by(sample.bonds.size, position => {
    model_bond(sample, position, if placing.ends[position] is :first { "->" } else { "<-" })
  })

  bonds.join(" ")
}

// A bond's row of the report, with single spaces.
fn model_row(sample: Network, position: Size, expected: [model.Placing]) -> Text {
  first = expected.count(placing => placing.ends[position] is :first)
  second = expected.count(placing => placing.ends[position] is :second)
  sign = if first > second { "+" } else if first < second { "-" } else { "" }
  size = (first - second).abs() * 10_000 / expected.size
  var row = "{model_bond(sample, position, "--")} {first} {second} "
  row.add("{sign}{size / 10_000}.{(size % 10_000).zero_pad(4)}")

  cause = if sample.bonds[position].pin is none { "forced" } else { "pinned" }
  if second == 0 { row.add(" {cause} {model_bond(sample, position, "->")}") }
  if first == 0 { row.add(" {cause} {model_bond(sample, position, "<-")}") }
  row
}

test "the printed report agrees with the model" (seed: u64, defects: FewDefects) with scenarios {
  (sample, text) = written_network(seed)
  (range, written) = each_allowance(defects)
  expected = model.arrangements(sample, range)
  with_tool(() => {
    output = run_command("- --defects {written} --examples 512", input: text)
    expect output.exit_code == 0 and output.stderr == ""
    parts = output.stdout.split_text("\n\n").list()
    rows = output.stdout.lines().map(line => line.words().list().join(" "))

    expect rows.has("total {expected.size}")
    last = min(defects, sample.oxygens.count(oxygen => oxygen.bond_count > 0))
    expect parts[1].lines().size == 2 + max(last + 1 - range.fewest, 0)
    for count in range.fewest..=last {
      expect rows.has("{count} {expected.count(placing => placing.defects == count)}")
    }

    if expected.is_empty() { return }
    for position in 0..sample.bonds.size { expect rows.has(model_row(sample, position, expected)) }

    shown = parts[3..].map(part => {
      (heading, bonds) = part.cut('\n')
      "{heading.words().list()[2]}: {(bonds else "").words().list().join(" ")}"
    })

    wanted = expected.map(placing => "{placing.defects}: {model_bonds(sample, placing)}")
    expect shown.sorted() == wanted.sorted()
  })
}

test "the printed flux table and examples agree with the model" (
  seed: u64,
  defects: FewDefects,
  low: i8,
  width: u8,
) with scenarios {
  (plain, plain_text) = written_network(seed)
  (sample, text) = with_flux_line(plain, plain_text, Int(low) / 4, Int(low) / 4 + Int(width))
  (range, written) = each_allowance(defects)
  expected = model.arrangements(sample, range)
  with_tool(() => {
    output = run_command("- --defects {written} --examples 512 --by-flux", input: text)
    expect output.exit_code == 0 and output.stderr == ""
    var parts = output.stdout.split_text("\n\n").list()
    if not expected.is_empty() {
      keys = expected.map(placing => (placing.defects, placing.flux.0))
      expect parts.remove(2).lines()[1..].map(line => line.words().list().join(" "))
        == Set.of(keys)
          .keys()
          .sorted()
          .map(key => "{key.0} {key.1} 0 0 {keys.count(each => each == key)}")
    }

    // The option changes nothing else.
    expect parts.join("\n\n")
      == run_command("- --defects {written} --examples 512", input: text).stdout

    shown = parts[3..].map(part => {
      (heading, bonds) = part.cut('\n')
      "{heading.cut_text(", flux ").1 else "none"}: {(bonds else "").words().list().join(" ")}"
    })

    wanted = expected.map(placing => "{placing.flux.0} 0 0: {model_bonds(sample, placing)}")
    expect shown.sorted() == wanted.sorted()
  })
}
