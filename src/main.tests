// These tests run the real main on a simulated machine. This file has the plain counts and
// examples, and the helpers that the main_*.tests files share.
import sim
import server/scenarios { CommandResult, run_command }
import ./flux { FluxRule }
import ./model
import ./samples { FewDefects }
import ./shapes { cubic_cell, ring, ring_with_tail, two_pairs }

// Runs the scene on a machine that has the files "ring" and "tailed".
pub fn with_tool(scene: fn()) {
  scenarios.run(main, autostart: false, files: [("ring", ring), ("tailed", ring_with_tail)], scene)
}

pub fn refused(message: Str) -> CommandResult {
  CommandResult { exit_code: 2, stderr: "ice: {message}\n" }
}

// The numbers of the arrangements that a command shows.
pub fn numbers_shown(arguments: Str) -> List<Text> {
  report = run_command(arguments).stdout
  report.lines()
    .filter_map(line => line.strip_prefix("Arrangement "))
    .map(rest => "{rest.cut(':').0}")
}

test "the totals are listed by number of defects" with scenarios {
  with_tool(() => {
    expect run_command("- --defects 2", input: "{ring}allow a 1\nallow b 1\nallow c 1").stdout
      .contains("""
        defects  arrangements
              0             2
              1             0
              2             6
          total             8

        """)
    expect run_command("ring --defects -1").exit_code == 2
  })
}

test "an oxygen is one defect, however far it's outside its allowance" with scenarios {
  star = "bond w a\nbond w b\nbond w c\nbond w d\npin w a\npin w b\npin w c\npin w d\n"
  with_tool(() => {
    expect run_command("- --defects 1", input: star) == CommandResult {
      stdout: """
        Oxygens: 5 (4 on the surface)
          may keep 0 or 1: a b c d
        Bonds: 4 (0 wrapping, 4 pinned)

        defects  arrangements
              0             0
              1             1
          total             1

        bond  near first  near second     bias
        w--a           1            0  +1.0000  pinned w->a
        w--b           1            0  +1.0000  pinned w->b
        w--c           1            0  +1.0000  pinned w->c
        w--d           1            0  +1.0000  pinned w->d

        Arrangement 1: 1 defect (w keeps 4)
            w->a w->b w->c w->d

        """,
    }
  })
}

test "if a defect is allowed, holding a molecule's two hydrogens forces no other bond"
    with scenarios {
  star = "bond w a\nbond w b\nbond w c\nbond w d\npin w a\npin w b\n"
  with_tool(() => {
    expect run_command("- --defects 1 --examples 0", input: star) == CommandResult {
      stdout: """
        Oxygens: 5 (4 on the surface)
          may keep 0 or 1: a b c d
        Bonds: 4 (0 wrapping, 2 pinned)

        defects  arrangements
              0             1
              1             3
          total             4

        bond  near first  near second     bias
        w--a           4            0  +1.0000  pinned w->a
        w--b           4            0  +1.0000  pinned w->b
        w--c           2            2   0.0000
        w--d           2            2   0.0000

        """,
    }
  })
}

test "with no arrangements, no bond is called forced" with scenarios {
  with_tool(() => {
    expect run_command("-", input: "bond a b\nallow a 1\nallow b 1") == CommandResult {
      stdout: """
        Oxygens: 2 (2 on the surface)
          may keep 1: a b
        Bonds: 1 (0 wrapping, 0 pinned)

        defects  arrangements
              0             0
          total             0

        No arrangement fits these pins and allowances.

        """,
    }
  })
}

test "two held molecules that share a bond leave its hydrogen nowhere to go" with scenarios {
  bonds = "bond v w\nbond v v1\nbond v v2\nbond v v3\nbond w w1\nbond w w2\nbond w w3\n"
  pins = "pin v v1\npin v v2\npin w w1\npin w w2\n"
  with_tool(() => {
    expect run_command("-", input: "{bonds}{pins}") == CommandResult {
      stdout: """
        Oxygens: 8 (6 on the surface)
          may keep 0 or 1: v1 v2 v3 w1 w2 w3
        Bonds: 7 (0 wrapping, 4 pinned)

        defects  arrangements
              0             0
          total             0

        No arrangement fits these pins and allowances.

        """,
    }
  })
}

test "examples are spread over all the arrangements, or chosen by number" with scenarios {
  with_tool(() => {
    expect numbers_shown("ring") == ["1", "4", "8"]
    expect numbers_shown("ring --examples 0").is_empty()
    expect numbers_shown("ring --examples 1000000000000").size == 8
    expect numbers_shown("ring --show 8 --show 2") == ["8", "2"]
    expect numbers_shown("ring -s 5 -e 2") == ["1", "8", "5"]
  })
}

test "the spread examples come first, and then each --show in turn, even if it was just shown"
    with scenarios {
  from_windows = "\u{feff}{two_pairs.replace("\n", "\r\n")}"
  with_tool(() => {
    expect run_command("- -d 3 -s 3 -e 2 -s 1", input: from_windows) == CommandResult {
      stdout: """
        Oxygens: 4 (4 on the surface)
          may keep 1: a c
          may keep 0 or 1: b
          may keep 0: d
        Bonds: 2 (0 wrapping, 0 pinned)

        defects  arrangements
              0             1
              1             1
              2             1
              3             1
          total             4

        bond  near first  near second    bias
        a--b           2            2  0.0000
        c--d           2            2  0.0000

        Arrangement 1: 0 defects
            a->b c->d

        Arrangement 4: 3 defects (a keeps 0, c keeps 0, d keeps 1)
            a<-b c<-d

        Arrangement 3: 2 defects (c keeps 0, d keeps 1)
            a->b c<-d

        Arrangement 1: 0 defects
            a->b c->d

        """,
    }
  })
}

test "a number that names no arrangement is refused" with scenarios {
  with_tool(() => {
    expect run_command("ring --show 9") == refused("there's no arrangement 9, since the total is 8")
    for number in ["0", "x", "1.5"] {
      expect run_command("ring --show {number}")
        == refused("--show takes an arrangement's number, and they start at 1")
    }
  })
}

test "a defect range leaves out the arrangements with fewer defects" with scenarios {
  with_tool(() => {
    expect run_command("- --defects 1..1 --examples 0", input: ring_with_tail) == CommandResult {
      stdout: """
        Oxygens: 5 (5 on the surface)
          may keep 1 or 2: a
          may keep 1: b c
          may keep 0 or 1 or 2: d
          may keep 0 or 1: e
        Bonds: 5 (0 wrapping, 1 pinned)

        defects  arrangements
              1             7
          total             7

        bond  near first  near second     bias
        a--b           3            4  -0.1428
        b--c           4            3  +0.1428
        c--d           5            2  +0.4285
        d--a           4            3  +0.1428
        a--e           7            0  +1.0000  pinned a->e

        """,
    }
  })
}

test "a range has no rows above the number of oxygens" with scenarios {
  with_tool(() => {
    expect run_command("- -d 2..9 -e 0", input: ring_with_tail) == CommandResult {
      stdout: """
        Oxygens: 5 (5 on the surface)
          may keep 1 or 2: a
          may keep 1: b c
          may keep 0 or 1 or 2: d
          may keep 0 or 1: e
        Bonds: 5 (0 wrapping, 1 pinned)

        defects  arrangements
              2             5
              3             1
              4             0
              5             0
          total             6

        bond  near first  near second     bias
        a--b           4            2  +0.3333
        b--c           3            3   0.0000
        c--d           2            4  -0.3333
        d--a           2            4  -0.3333
        a--e           6            0  +1.0000  pinned a->e

        """,
    }
  })
}

test "a range can force a bond" with scenarios {
  text = "bond a b\nbond b c\nbond b d\nbond d e\npin b a\n"
  with_tool(() => {
    expect run_command("- --defects 1..1 --examples 0", input: text) == CommandResult {
      stdout: """
        Oxygens: 5 (5 on the surface)
          may keep 0 or 1: a c e
          may keep 1 or 2: b
          may keep 0 or 1 or 2: d
        Bonds: 4 (0 wrapping, 1 pinned)

        defects  arrangements
              1             2
          total             2

        bond  near first  near second     bias
        a--b           0            2  -1.0000  pinned a<-b
        b--c           2            0  +1.0000  forced b->c
        b--d           2            0  +1.0000  forced b->d
        d--e           1            1   0.0000

        """,
    }
  })
}

test "the flux table has just the rows in the range" with scenarios {
  text = "{cubic_cell}pin O1 O3\nflux 0 0 *\n"
  with_tool(() => {
    expect run_command("- --defects 2..2 --by-flux --examples 0", input: text) == CommandResult {
      stdout: """
        Oxygens: 8 (0 on the surface)
        Bonds: 16 (9 wrapping, 1 pinned)
        Flux: 0 0 *

        defects  arrangements
              2           378
          total           378

        defects  flux x  flux y  flux z  arrangements
              2       0       0      -4             5
              2       0       0      -2            58
              2       0       0       0           173
              2       0       0       2           124
              2       0       0       4            18

        bond             near first  near second     bias
        O1--O3                  378            0  +1.0000  pinned O1->O3
        O2--O3                  152          226  -0.1957
        O1--O4[-1,-1,0]         185          193  -0.0211
        O2--O4                  182          196  -0.0370
        O3--O5                  239          139  +0.2645
        O4--O5[0,1,0]           169          209  -0.1058
        O3--O6                  239          139  +0.2645
        O4--O6[1,0,0]           169          209  -0.1058
        O1--O7[-1,0,-1]         131          247  -0.3068
        O2--O7[0,0,-1]          201          177  +0.0634
        O5--O7                  191          187  +0.0105
        O6--O7[-1,0,0]          231          147  +0.2222
        O1--O8[0,-1,-1]         131          247  -0.3068
        O2--O8[0,0,-1]          201          177  +0.0634
        O5--O8[0,-1,0]          231          147  +0.2222
        O6--O8                  191          187  +0.0105

        """,
    }
  })
}

test "a range's numbers start at 1 if no arrangement has fewer defects" with scenarios {
  text = "bond w a\nbond w b\nbond w c\nbond w d\npin w a\npin w b\npin w c\nallow d 1\n"
  with_tool(() => {
    expect run_command("- --defects 1..2", input: text) == CommandResult {
      stdout: """
        Oxygens: 5 (4 on the surface)
          may keep 0 or 1: a b c
          may keep 1: d
        Bonds: 4 (0 wrapping, 3 pinned)

        defects  arrangements
              1             1
              2             1
          total             2

        bond  near first  near second     bias
        w--a           2            0  +1.0000  pinned w->a
        w--b           2            0  +1.0000  pinned w->b
        w--c           2            0  +1.0000  pinned w->c
        w--d           1            1   0.0000

        Arrangement 1: 1 defect (w keeps 3)
            w->a w->b w->c w<-d

        Arrangement 2: 2 defects (w keeps 4, d keeps 0)
            w->a w->b w->c w->d

        """,
    }
  })
}

test "a range above the number of oxygens has only a total of 0" with scenarios {
  text = "bond a b\n"
  with_tool(() => {
    expect run_command("- --defects 3..4", input: text) == CommandResult {
      stdout: """
        Oxygens: 2 (2 on the surface)
          may keep 0 or 1: a b
        Bonds: 1 (0 wrapping, 0 pinned)

        defects  arrangements
          total             0

        No arrangement fits these pins and allowances.

        """,
    }
  })
}

type Thickness = Int where 3 <= it <= 4

test "a range above the number of oxygens is answered for a network that's too thick to sweep" (
  thickness: Thickness,
  above: u8,
  width: u8,
  has_surface: Bool,
) with scenarios {
  fewest = 8 * 3 * 3 * thickness + 1 + above
  range = "{fewest}..{fewest + width}"
  text = shapes.ice_ih([3, 3, thickness], [true, true, not has_surface])
    + each("", "pin 0.0.0.0 0.0.0.1\nflux 0 0 *\n")
  with_tool(() => {
    output = run_command("- -d {range}{each("", " --by-flux --examples 1000")}", input: text)
    expect output.exit_code == 0 and output.stderr == ""
    expect output.stdout.contains("arrangements\n  total             0\n\nNo arrangement fits")

    expect run_command("- -d {range} --show 7", input: text)
      == refused("arrangement 7 isn't counted, since --defects {range} counts none")
    expect run_command("- -d {range}", input: "bond a a\n{text}").exit_code == 2
  })
}

test "each end of a range is written like a plain N, which means 0..N" with scenarios {
  (written, usual) = each(
    ("0..0", "0"),
    ("0..2", "2"),
    ("-0..+02", "2"),
    ("+02", "2"),
    ("-0", "0"),
    ("+1..01", "1..1"),
    ("2..{1 << 56}", "2..5"),
    ("{1 << 56}..{1 << 56}", "6..6"),
  )
  with_tool(() => {
    output = run_command("tailed --by-flux -d {written}")
    expect output.exit_code == 0 and output == run_command("tailed --by-flux --defects={usual}")
  })
}

test "a range that runs backward, lacks an end or has a bad one is refused" with scenarios {
  range = each(
    "2..1",
    "1..",
    "..1",
    "..",
    "-1..2",
    "0..-1",
    "-2..-1",
    "1...2",
    "1..2..3",
    "1..=2",
    "1.5",
    "x..2",
    "0..{(1 << 56) + 1}",
  )
  message = "must be a whole number N or a range M..N, with 0 <= M <= N and N not too large"
  with_tool(() => {
    expect run_command("- --defects {range}", input: "bond a b\n")
      == refused("--defects {message} (see --help)")
  })
}

test "the help gives the form of a range" with scenarios {
  with_tool(() => { expect run_command("--help").stdout.contains("M..N") })
}

test "a range's examples run from its first arrangement to its last, under their own numbers"
    with scenarios {
  with_tool(() => {
    expect numbers_shown("tailed -d 1..1") == ["4", "7", "10"]
    expect numbers_shown("tailed -d 1..1 -e 1") == ["4"]
    expect numbers_shown("tailed -d 2..2 -e 9") == ["11", "12", "13", "14", "15"]
    expect numbers_shown("tailed -d 3..9") == ["16"]
    expect numbers_shown("tailed -d 1..1 -s 10 -s 4") == ["10", "4"]
  })
}

test "a number outside the range is refused" with scenarios {
  with_tool(() => {
    for number in [1, 3, 11, 17] {
      expect run_command("tailed -d 1..1 -s 4 -s {number}") == refused(
        "arrangement {number} isn't counted, since --defects 1..1 counts numbers 4 to 10"
      )
    }

    expect run_command("tailed -d 4..9 -s 16")
      == refused("arrangement 16 isn't counted, since --defects 4..9 counts none")
  })
}

// Writes a random network as a user would, and returns it with that text. An empty allowance can't
// be written, and nor can an oxygen with no bonds, so those are changed to allow keeping none.
fn written_network(seed: u64) -> (Network, Text) {
  var sample = model.random_network(seed), text = ""
  for edit oxygen in sample.oxygens {
    if oxygen.allowance.is_empty() { oxygen.allowance = [0] }
    if 0 < oxygen.bond_count < 4 {
      text.add("allow {oxygen.name} {oxygen.allowance.map(kept => "{kept}").join(" ")}\n")
    }
  }

  for bond in sample.bonds {
    forward = "O{bond.first} O{bond.second} {bond.shift.x} 0 0"
    text.add("bond {forward}\n")
    if bond.pin == :first { text.add("pin {forward}\n") }
    if bond.pin == :second {
      text.add("pin O{bond.second} O{bond.first} {-bond.shift.x} 0 0\n")
    }
  }

  (sample, text)
}

fn model_bond(sample: Network, position: Size, link: Str) -> Text {
  bond = sample.bonds[position]
  "O{bond.first}{link}O{bond.second}[{bond.shift.x},0,0]"
}

fn model_bonds(sample: Network, placing: model.Placing) -> Text {
  bonds = List.filled_by(sample.bonds.size, position => {
    model_bond(sample, position, if placing.ends[position] is :first { "->" } else { "<-" })
  })

  bonds.join(" ")
}

// A bond's row of the report, with single spaces.
fn model_row(sample: Network, position: Size, expected: [model.Placing]) -> Text {
  first = expected.count(placing => placing.ends[position] is :first)
  second = expected.count(placing => placing.ends[position] is :second)
  sign = if first > second { "+" } else if first < second { "-" } else { "" }
  size = (first - second).abs() * 10_000 / expected.size
  var row = "{model_bond(sample, position, "--")} {first} {second} "
  row.add("{sign}{size / 10_000}.{(size % 10_000).zero_pad(4)}")

  cause = if sample.bonds[position].pin is none { "forced" } else { "pinned" }
  if second == 0 { row.add(" {cause} {model_bond(sample, position, "->")}") }
  if first == 0 { row.add(" {cause} {model_bond(sample, position, "<-")}") }
  row
}

// Each allowance is tried as a plain N and as a range. This returns it with what the user types.
fn each_allowance(most: Size) -> (DefectRange, Text) {
  if each(true, false) { return (DefectRange { most }, "{most}") }
  fewest = Sim.below(most + 1)
  (DefectRange { fewest, most }, "{fewest}..{most}")
}

test "the printed report agrees with the model" (seed: u64, defects: FewDefects) with scenarios {
  (sample, text) = written_network(seed)
  (range, written) = each_allowance(defects)
  expected = model.arrangements(sample, range)
  with_tool(() => {
    output = run_command("- --defects {written} --examples 512", input: text)
    expect output.exit_code == 0 and output.stderr == ""
    parts = output.stdout.split_text("\n\n").list()
    rows = output.stdout.lines().map(line => line.words().list().join(" "))

    expect rows.has("total {expected.size}")
    last = min(defects, sample.oxygens.count(oxygen => oxygen.bond_count > 0))
    expect parts[1].lines().size == 2 + max(last + 1 - range.fewest, 0)
    for count in range.fewest..=last {
      expect rows.has("{count} {expected.count(placing => placing.defects == count)}")
    }

    if expected.is_empty() { return }
    for position in 0..sample.bonds.size { expect rows.has(model_row(sample, position, expected)) }

    shown = parts[3..].map(part => {
      (heading, bonds) = part.cut('\n')
      "{heading.words().list()[2]}: {(bonds else "").words().list().join(" ")}"
    })

    wanted = expected.map(placing => "{placing.defects}: {model_bonds(sample, placing)}")
    expect shown.sorted() == wanted.sorted()
  })
}

// Gives a written network a flux line, and returns it with the new text.
fn with_flux_line(take sample: Network, text: Str, low: Int, high: Int) -> (Network, Text) {
  sample.flux = FluxRule { x: :between(low, high), y: :exactly(0), z: :anything }
  (sample, "{text}flux {low}..{high} 0 *\n")
}

test "the printed flux table and examples agree with the model" (
  seed: u64,
  defects: FewDefects,
  low: i8,
  width: u8,
) with scenarios {
  (plain, plain_text) = written_network(seed)
  (sample, text) = with_flux_line(plain, plain_text, Int(low) / 4, Int(low) / 4 + Int(width))
  (range, written) = each_allowance(defects)
  expected = model.arrangements(sample, range)
  with_tool(() => {
    output = run_command("- --defects {written} --examples 512 --by-flux", input: text)
    expect output.exit_code == 0 and output.stderr == ""
    var parts = output.stdout.split_text("\n\n").list()
    if not expected.is_empty() {
      keys = expected.map(placing => (placing.defects, placing.flux.0))
      expect parts.remove(2).lines()[1..].map(line => line.words().list().join(" "))
        == Set.of(keys)
          .keys()
          .sorted()
          .map(key => "{key.0} {key.1} 0 0 {keys.count(each => each == key)}")
    }

    // The option changes nothing else.
    expect parts.join("\n\n")
      == run_command("- --defects {written} --examples 512", input: text).stdout

    shown = parts[3..].map(part => {
      (heading, bonds) = part.cut('\n')
      "{heading.cut_text(", flux ").1 else "none"}: {(bonds else "").words().list().join(" ")}"
    })

    wanted = expected.map(placing => "{placing.flux.0} 0 0: {model_bonds(sample, placing)}")
    expect shown.sorted() == wanted.sorted()
  })
}

test "a range that skips one arrangement starts at number 2" with scenarios {
  with_tool(() => {
    expect run_command("- --defects 1..2", input: two_pairs) == CommandResult {
      stdout: """
        Oxygens: 4 (4 on the surface)
          may keep 1: a c
          may keep 0 or 1: b
          may keep 0: d
        Bonds: 2 (0 wrapping, 0 pinned)

        defects  arrangements
              1             1
              2             1
          total             2

        bond  near first  near second    bias
        a--b           1            1  0.0000
        c--d           1            1  0.0000

        Arrangement 2: 1 defect (a keeps 0)
            a<-b c->d

        Arrangement 3: 2 defects (c keeps 0, d keeps 1)
            a->b c<-d

        """,
    }

    expect run_command("- --defects 1..2 --show 1", input: two_pairs)
      == refused("arrangement 1 isn't counted, since --defects 1..2 counts numbers 2 to 3")
  })
}
