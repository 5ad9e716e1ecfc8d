// These tests run the real main on a simulated machine. This file has the plain counts and
// examples, and the helpers that the main_*.tests files share.
import sim
import server/scenarios { CommandResult, run_command }
import ./flux { FluxRule }
import ./model
import ./samples { FewDefects }
import ./shapes { ring, ring_with_tail, two_pairs }

// Runs the scene on a machine that has the files "ring" and "tailed".
pub fn with_tool(scene: fn()) {
  scenarios.run(main, autostart: false, files: [("ring", ring), ("tailed", ring_with_tail)], scene)
}

pub fn refused(message: Str) -> CommandResult {
  CommandResult { exit_code: 2, stderr: "ice: {message}\n" }
}

// The numbers of the arrangements that a command shows.
pub fn numbers_shown(arguments: Str) -> List<Text> {
  report = run_command(arguments).stdout
  report.lines()
    .filter_map(line => line.strip_prefix("Arrangement "))
    .map(rest => "{rest.cut(':').0}")
}

test "the totals are listed by number of defects" with scenarios {
  with_tool(() => {
    expect run_command("- --defects 2", input: "{ring}allow a 1\nallow b 1\nallow c 1").stdout
      .contains("""
        defects  arrangements
              0             2
              1             0
              2             6
          total             8

        """)
    expect run_command("ring --defects -1").exit_code == 2
  })
}

test "an oxygen is one defect, however far it's outside its allowance" with scenarios {
  star = "bond w a\nbond w b\nbond w c\nbond w d\npin w a\npin w b\npin w c\npin w d\n"
  with_tool(() => {
    expect run_command("- --defects 1", input: star) == CommandResult {
      stdout: """
        Oxygens: 5 (4 on the surface)
          may keep 0 or 1: a b c d
        Bonds: 4 (0 wrapping, 4 pinned)

        defects  arrangements
              0             0
              1             1
          total             1

        bond  near first  near second     bias
        w--a           1            0  +1.0000  pinned w->a
        w--b           1            0  +1.0000  pinned w->b
        w--c           1            0  +1.0000  pinned w->c
        w--d           1            0  +1.0000  pinned w->d

        Arrangement 1: 1 defect (w keeps 4)
            w->a w->b w->c w->d

        """,
    }
  })
}

test "if a defect is allowed, holding a molecule's two hydrogens forces no other bond"
    with scenarios {
  star = "bond w a\nbond w b\nbond w c\nbond w d\npin w a\npin w b\n"
  with_tool(() => {
    expect run_command("- --defects 1 --examples 0", input: star) == CommandResult {
      stdout: """
        Oxygens: 5 (4 on the surface)
          may keep 0 or 1: a b c d
        Bonds: 4 (0 wrapping, 2 pinned)

        defects  arrangements
              0             1
              1             3
          total             4

        bond  near first  near second     bias
        w--a           4            0  +1.0000  pinned w->a
        w--b           4            0  +1.0000  pinned w->b
        w--c           2            2   0.0000
        w--d           2            2   0.0000

        """,
    }
  })
}

test "with no arrangements, no bond is called forced" with scenarios {
  with_tool(() => {
    expect run_command("-", input: "bond a b\nallow a 1\nallow b 1") == CommandResult {
      stdout: """
        Oxygens: 2 (2 on the surface)
          may keep 1: a b
        Bonds: 1 (0 wrapping, 0 pinned)

        defects  arrangements
              0             0
          total             0

        No arrangement fits these pins and allowances.

        """,
    }
  })
}

test "two held molecules that share a bond leave its hydrogen nowhere to go" with scenarios {
  bonds = "bond v w\nbond v v1\nbond v v2\nbond v v3\nbond w w1\nbond w w2\nbond w w3\n"
  pins = "pin v v1\npin v v2\npin w w1\npin w w2\n"
  with_tool(() => {
    expect run_command("-", input: "{bonds}{pins}") == CommandResult {
      stdout: """
        Oxygens: 8 (6 on the surface)
          may keep 0 or 1: v1 v2 v3 w1 w2 w3
        Bonds: 7 (0 wrapping, 4 pinned)

        defects  arrangements
              0             0
          total             0

        No arrangement fits these pins and allowances.

        """,
    }
  })
}

test "examples are spread over all the arrangements, or chosen by number" with scenarios {
  with_tool(() => {
    expect numbers_shown("ring") == ["1", "4", "8"]
    expect numbers_shown("ring --examples 0").is_empty()
    expect numbers_shown("ring --examples 1000000000000").size == 8
    expect numbers_shown("ring --show 8 --show 2") == ["8", "2"]
    expect numbers_shown("ring -s 5 -e 2") == ["1", "8", "5"]
  })
}

test "the spread examples come first, and then each --show in turn, even if it was just shown"
    with scenarios {
  from_windows = "\u{feff}{two_pairs.replace("\n", "\r\n")}"
  with_tool(() => {
    expect run_command("- -d 3 -s 3 -e 2 -s 1", input: from_windows) == CommandResult {
      stdout: """
        Oxygens: 4 (4 on the surface)
          may keep 1: a c
          may keep 0 or 1: b
          may keep 0: d
        Bonds: 2 (0 wrapping, 0 pinned)

        defects  arrangements
              0             1
              1             1
              2             1
              3             1
          total             4

        bond  near first  near second    bias
        a--b           2            2  0.0000
        c--d           2            2  0.0000

        Arrangement 1: 0 defects
            a->b c->d

        Arrangement 4: 3 defects (a keeps 0, c keeps 0, d keeps 1)
            a<-b c<-d

        Arrangement 3: 2 defects (c keeps 0, d keeps 1)
            a->b c<-d

        Arrangement 1: 0 defects
            a->b c->d

        """,
    }
  })
}

test "a number that names no arrangement is refused" with scenarios {
  with_tool(() => {
    expect run_command("ring --show 9") == refused("there's no arrangement 9, since the total is 8")
    for number in ["0", "x", "1.5"] {
      expect run_command("ring --show {number}")
        == refused("--show takes an arrangement's number, and they start at 1")
    }
  })
}

// Writes a random network as a user would, and returns it with that text. An empty allowance can't
// be written, and nor can an oxygen with no bonds, so those are changed to allow keeping none.
fn written_network(seed: u64) -> (Network, Text) {
  var sample = model.random_network(seed), text = ""
  for edit oxygen in sample.oxygens {
    if oxygen.allowance.is_empty() { oxygen.allowance = [0] }
    if 0 < oxygen.bond_count < 4 {
      text.add("allow {oxygen.name} {oxygen.allowance.map(kept => "{kept}").join(" ")}\n")
    }
  }

  for bond in sample.bonds {
    forward = "O{bond.first} O{bond.second} {bond.shift.x} 0 0"
    text.add("bond {forward}\n")
    if bond.pin == :first { text.add("pin {forward}\n") }
    if bond.pin == :second {
      text.add("pin O{bond.second} O{bond.first} {-bond.shift.x} 0 0\n")
    }
  }

  (sample, text)
}

fn model_bond(sample: Network, position: Size, link: Str) -> Text {
  bond = sample.bonds[position]
  "O{bond.first}{link}O{bond.second}[{bond.shift.x},0,0]"
}

fn model_bonds(sample: Network, placing: model.Placing) -> Text {
  bonds = List.filled_by(sample.bonds.size, position => {
    model_bond(sample, position, if placing.ends[position] is :first { "->" } else { "<-" })
  })

  bonds.join(" ")
}

// A bond's row of the report, with single spaces.
fn model_row(sample: Network, position: Size, expected: [model.Placing]) -> Text {
  first = expected.count(placing => placing.ends[position] is :first)
  second = expected.count(placing => placing.ends[position] is :second)
  sign = if first > second { "+" } else if first < second { "-" } else { "" }
  size = (first - second).abs() * 10_000 / expected.size
  var row = "{model_bond(sample, position, "--")} {first} {second} "
  row.add("{sign}{size / 10_000}.{(size % 10_000).zero_pad(4)}")

  cause = if sample.bonds[position].pin is none { "forced" } else { "pinned" }
  if second == 0 { row.add(" {cause} {model_bond(sample, position, "->")}") }
  if first == 0 { row.add(" {cause} {model_bond(sample, position, "<-")}") }
  row
}

// Each allowance is tried as a plain N and as a range. This returns it with what the user types.
fn each_allowance(most: Size) -> (DefectRange, Text) {
  if each(true, false) { return (DefectRange { most }, "{most}") }
  fewest = Sim.below(most + 1)
  (DefectRange { fewest, most }, "{fewest}..{most}")
}

test "the printed report agrees with the model" (seed: u64, defects: FewDefects) with scenarios {
  (sample, text) = written_network(seed)
  (range, written) = each_allowance(defects)
  expected = model.arrangements(sample, range)
  with_tool(() => {
    output = run_command("- --defects {written} --examples 512", input: text)
    expect output.exit_code == 0 and output.stderr == ""
    parts = output.stdout.split_text("\n\n").list()
    rows = output.stdout.lines().map(line => line.words().list().join(" "))

    expect rows.has("total {expected.size}")
    last = min(defects, sample.oxygens.count(oxygen => oxygen.bond_count > 0))
    expect parts[1].lines().size == 2 + max(last + 1 - range.fewest, 0)
    for count in range.fewest..=last {
      expect rows.has("{count} {expected.count(placing => placing.defects == count)}")
    }

    if expected.is_empty() { return }
    for position in 0..sample.bonds.size { expect rows.has(model_row(sample, position, expected)) }

    shown = parts[3..].map(part => {
      (heading, bonds) = part.cut('\n')
      "{heading.words().list()[2]}: {(bonds else "").words().list().join(" ")}"
    })

    wanted = expected.map(placing => "{placing.defects}: {model_bonds(sample, placing)}")
    expect shown.sorted() == wanted.sorted()
  })
}

// Gives a written network a flux line, and returns it with the new text.
fn with_flux_line(take sample: Network, text: Str, low: Int, high: Int) -> (Network, Text) {
  sample.flux = FluxRule { x: :between(low, high), y: :exactly(0), z: :anything }
  (sample, "{text}flux {low}..{high} 0 *\n")
}

test "the printed flux table and examples agree with the model" (
  seed: u64,
  defects: FewDefects,
  low: i8,
  width: u8,
) with scenarios {
  (plain, plain_text) = written_network(seed)
  (sample, text) = with_flux_line(plain, plain_text, Int(low) / 4, Int(low) / 4 + Int(width))
  (range, written) = each_allowance(defects)
  expected = model.arrangements(sample, range)
  with_tool(() => {
    output = run_command("- --defects {written} --examples 512 --by-flux", input: text)
    expect output.exit_code == 0 and output.stderr == ""
    var parts = output.stdout.split_text("\n\n").list()
    if not expected.is_empty() {
      keys = expected.map(placing => (placing.defects, placing.flux.0))
      expect parts.remove(2).lines()[1..].map(line => line.words().list().join(" "))
        == Set.of(keys)
          .keys()
          .sorted()
          .map(key => "{key.0} {key.1} 0 0 {keys.count(each => each == key)}")
    }

    // The option changes nothing else.
    expect parts.join("\n\n")
      == run_command("- --defects {written} --examples 512", input: text).stdout

    shown = parts[3..].map(part => {
      (heading, bonds) = part.cut('\n')
      "{heading.cut_text(", flux ").1 else "none"}: {(bonds else "").words().list().join(" ")}"
    })

    wanted = expected.map(placing => "{placing.flux.0} 0 0: {model_bonds(sample, placing)}")
    expect shown.sorted() == wanted.sorted()
  })
}
