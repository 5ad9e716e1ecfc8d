// These tests run the real main on a simulated machine.
import server/scenarios { CommandResult, run_command }
import ./model

const ring = "bond a b\nbond b c\nbond c a 1 0 0\n"

fn with_tool(scene: fn()) {
  scenarios.run(main, autostart: false, files: [("ring", ring)], scene)
}

fn refused(message: Str) -> CommandResult {
  CommandResult { exit_code: 2, stderr: "ice: {message}\n" }
}

test "the network comes from a file or from standard input" with scenarios {
  with_tool(() => {
    expect run_command("ring").stdout.starts_with(
      "Oxygens: 3 (3 on the surface)\n  may keep 0 or 1 or 2: a b c\nBonds: 3 (1 wrapping, 0 pinned)\n"
    )
    expect run_command("-", input: ring) == run_command("ring")
  })
}

test "a network that can't be read is refused, with the reason" with scenarios {
  with_tool(() => {
    expect run_command("x") == refused("\"x\": no such file or folder")
    expect run_command("-", input: "") == refused("the network has no bonds")
    expect run_command("-", input: "bond a a")
      == refused("line 1: an oxygen can only bond to itself in another cell, so give a shift")
    expect run_command("-", input: "bond a b\u{a0}")
      == refused("line 1: there's a hidden character, U+00A0. Use plain spaces and newlines")

    scenarios.write_file("binary", [u8(0xff)])
    expect run_command("binary") == refused("the network isn't UTF-8 text")
  })
}

test "a # that touches a word is refused, on any kind of line" with scenarios {
  (text, line) = each(
    ("bond O1 O2#1 1 0 0\n", 1),
    ("bond O1 O2\nbond O1 O2 1 0 0\npin O1 O2#1 1 0 0\n", 3),
    ("bond a b\nbond b c\n\nallow b 1# one only\n", 4),
    ("bond O1#1 O2\n", 1),
    ("bond a b# note\n", 1),
    ("bond a b\nnote# this\n", 2),
  )
  message = "a # touches a word. A name can't hold a #, and a comment needs a space before it"
  with_tool(() => {
    expect run_command("-", input: text) == refused("line {line}: {message}")
  })
}

test "a # starts a comment after a space or a tab, and means nothing inside one" with scenarios {
  text = """
    ## from the table, where O2#1 is O2 one cell along
    bond O1 O2 #plain
    bond O1 O2 1 0 0\t# O1...O2#1
      #pin O2 O1
    pin O1 O2 1 0 0 #
    allow O1 1 # not#2

    """
  with_tool(() => {
    expect run_command("-", input: text) == CommandResult {
      stdout: """
        Oxygens: 2 (2 on the surface)
          may keep 1: O1
          may keep 0 or 1 or 2: O2
        Bonds: 2 (1 wrapping, 1 pinned)

        defects  arrangements
              0             1
          total             1

        bond           near first  near second     bias
        O1--O2                  0            1  -1.0000  forced O1<-O2
        O1--O2[1,0,0]           1            0  +1.0000  pinned O1->O2[1,0,0]

        Arrangement 1: 0 defects
            O1<-O2 O1->O2[1,0,0]

        """,
    }
  })
}

test "the totals are listed by number of defects" with scenarios {
  with_tool(() => {
    expect run_command("- --defects 2", input: "{ring}allow a 1\nallow b 1\nallow c 1").stdout
      .contains("""
        defects  arrangements
              0             2
              1             0
              2             6
          total             8

        """)
    expect run_command("ring --defects -1").exit_code == 2
  })
}

test "an oxygen is one defect, however far it's outside its allowance" with scenarios {
  star = "bond w a\nbond w b\nbond w c\nbond w d\npin w a\npin w b\npin w c\npin w d\n"
  with_tool(() => {
    expect run_command("- --defects 1", input: star) == CommandResult {
      stdout: """
        Oxygens: 5 (4 on the surface)
          may keep 0 or 1: a b c d
        Bonds: 4 (0 wrapping, 4 pinned)

        defects  arrangements
              0             0
              1             1
          total             1

        bond  near first  near second     bias
        w--a           1            0  +1.0000  pinned w->a
        w--b           1            0  +1.0000  pinned w->b
        w--c           1            0  +1.0000  pinned w->c
        w--d           1            0  +1.0000  pinned w->d

        Arrangement 1: 1 defect (w keeps 4)
            w->a w->b w->c w->d

        """,
    }
  })
}

test "with no arrangements, no bond is called forced" with scenarios {
  with_tool(() => {
    expect run_command("-", input: "bond a b\nallow a 1\nallow b 1") == CommandResult {
      stdout: """
        Oxygens: 2 (2 on the surface)
          may keep 1: a b
        Bonds: 1 (0 wrapping, 0 pinned)

        defects  arrangements
              0             0
          total             0

        No arrangement fits these pins and allowances.

        """,
    }
  })
}

test "a flux line is never broken, and can force a bond" with scenarios {
  text = "bond a b\nbond b a 1 0 0\nbond a b 0 1 0\nbond b a 0 0 1\npin a b -1 0 0\nflux -1 1 1\n"
  with_tool(() => {
    expect run_command("- --defects 2", input: text) == CommandResult {
      stdout: """
        Oxygens: 2 (0 on the surface)
        Bonds: 4 (3 wrapping, 1 pinned)
        Flux: -1 1 1

        defects  arrangements
              0             1
              1             0
              2             1
          total             2

        bond         near first  near second     bias
        a--b                  1            1   0.0000
        b--a[1,0,0]           0            2  -1.0000  pinned b<-a[1,0,0]
        a--b[0,1,0]           2            0  +1.0000  forced a->b[0,1,0]
        b--a[0,0,1]           2            0  +1.0000  forced b->a[0,0,1]

        Arrangement 1: 0 defects, flux -1 1 1
            a<-b b<-a[1,0,0] a->b[0,1,0] b->a[0,0,1]

        Arrangement 2: 2 defects (a keeps 3, b keeps 1), flux -1 1 1
            a->b b<-a[1,0,0] a->b[0,1,0] b->a[0,0,1]

        """,
    }

    expect run_command("- --defects 2 --show 3", input: text)
      == refused("there's no arrangement 3, since the total is 2")
  })
}

test "a mistake in a flux line is refused, with the line's number" with scenarios {
  with_tool(() => {
    expect run_command("-", input: "flux 0 0 0\nbond a b 1 0 0\nflux 0 0 0\n")
      == refused("line 3: there's already a flux line")
    expect run_command("-", input: "bond a b 1 0 0\nflux 1..-1 0 0\n")
      == refused("line 2: this range runs backward. Put its lower end first")
  })
}

test "shifts are refused only if flux is asked for, and they're too large to add" with scenarios {
  most = Int.max_value()
  largest = "bond a b {most - 1} 0 0\nbond b c -1 {-most} 0\n"
  with_tool(() => {
    for (line, own) in [
      ("{most} {most} 0", "{most} {most} 0"),
      ("{-most - 1}..{-most} * *", "{-most} {-most} 0"),
      ("0..{most} {-most - 1}..0 0", "{most - 2} {-most} 0"),
    ] {
      report = run_command("-", input: "{largest}flux {line}").stdout
      expect report.contains("total             1\n") and report.contains("defects, flux {own}\n")
    }

    too_large = "{largest}bond c d 1 0 0\n"
    expect run_command("-", input: too_large).exit_code == 0
    expect run_command("-", input: "{too_large}flux * * *")
      == refused("the shifts are too large to add up to a flux")
  })
}

// The numbers of the arrangements that a command shows.
fn numbers_shown(arguments: Str) -> List<Text> {
  report = run_command(arguments).stdout
  report.lines()
    .filter_map(line => line.strip_prefix("Arrangement "))
    .map(rest => "{rest.cut(':').0}")
}

test "examples are spread over all the arrangements, or chosen by number" with scenarios {
  with_tool(() => {
    expect numbers_shown("ring") == ["1", "4", "8"]
    expect numbers_shown("ring --examples 0").is_empty()
    expect numbers_shown("ring --examples 1000000000000").size == 8
    expect numbers_shown("ring --show 8 --show 2") == ["8", "2"]
    expect numbers_shown("ring -s 5 -e 2") == ["1", "8", "5"]
  })
}

test "a number that names no arrangement is refused" with scenarios {
  with_tool(() => {
    expect run_command("ring --show 9") == refused("there's no arrangement 9, since the total is 8")
    for number in ["0", "x", "1.5"] {
      expect run_command("ring --show {number}")
        == refused("--show takes an arrangement's number, and they start at 1")
    }
  })
}

// Writes a random network as a user would, and returns it with that text. An empty allowance can't
// be written, and nor can an oxygen with no bonds, so those are changed to allow keeping none.
fn written_network(seed: u64) -> (Network, Text) {
  var sample = model.random_network(seed), text = ""
  for edit oxygen in sample.oxygens {
    if oxygen.allowance.is_empty() { oxygen.allowance = [0] }
    if 0 < oxygen.bond_count < 4 {
      text.add("allow {oxygen.name} {oxygen.allowance.map(kept => "{kept}").join(" ")}\n")
    }
  }

  for bond in sample.bonds {
    forward = "O{bond.first} O{bond.second} {bond.shift.a} 0 0"
    text.add("bond {forward}\n")
    if bond.pin == :first { text.add("pin {forward}\n") }
    if bond.pin == :second {
      text.add("pin O{bond.second} O{bond.first} {-bond.shift.a} 0 0\n")
    }
  }

  (sample, text)
}

fn model_bond(sample: Network, position: Size, link: Str) -> Text {
  bond = sample.bonds[position]
  "O{bond.first}{link}O{bond.second}[{bond.shift.a},0,0]"
}

// A bond's row of the report, with single spaces.
fn model_row(sample: Network, position: Size, expected: [model.Placing]) -> Text {
  first = expected.count(placing => placing.ends[position] is :first)
  second = expected.count(placing => placing.ends[position] is :second)
  sign = if first > second { "+" } else if first < second { "-" } else { "" }
  size = (first - second).abs() * 10_000 / expected.size
  var row = "{model_bond(sample, position, "--")} {first} {second} "
  row.add("{sign}{size / 10_000}.{(size % 10_000).zero_pad(4)}")

  cause = if sample.bonds[position].pin is none { "forced" } else { "pinned" }
  if second == 0 { row.add(" {cause} {model_bond(sample, position, "->")}") }
  if first == 0 { row.add(" {cause} {model_bond(sample, position, "<-")}") }
  row
}

type Defects = Int where 0 <= it <= 3

test "the printed report agrees with the model" (seed: u64, defects: Defects) with scenarios {
  (sample, text) = written_network(seed)
  expected = model.arrangements(sample, defects)
  with_tool(() => {
    output = run_command("- --defects {defects} --examples 512", input: text)
    expect output.exit_code == 0 and output.stderr == ""
    parts = output.stdout.split_text("\n\n").list()
    rows = output.stdout.lines().map(line => line.words().list().join(" "))

    expect rows.has("total {expected.size}")
    for count in 0..=min(defects, sample.oxygens.count(oxygen => oxygen.bond_count > 0)) {
      expect rows.has("{count} {expected.count(placing => placing.defects == count)}")
    }

    if expected.is_empty() { return }
    for position in 0..sample.bonds.size { expect rows.has(model_row(sample, position, expected)) }

    shown = parts[3..].map(part => {
      (heading, bonds) = part.cut('\n')
      "{heading.words().list()[2]}: {(bonds else "").words().list().join(" ")}"
    })

    wanted = expected.map(placing => {
      bonds = List.filled_by(sample.bonds.size, position => {
        model_bond(sample, position, if placing.ends[position] is :first { "->" } else { "<-" })
      })

      "{placing.defects}: {bonds.join(" ")}"
    })

    expect shown.sorted() == wanted.sorted()
  })
}

test "a damaged network is counted or refused, and never crashes" (position: u16, byte: u8?)
    with scenarios {
  var input = copy "bond a b # x\nbond b a 1 0 -1\nbond b b 0 1 0\npin b a\nallow a 0 2\n".bytes
  input.extend("flux * -1..1 1\n")
  index = Int(position) % input.size
  if byte is some(new_byte) { input[index] = new_byte } else { input.truncate(index) }
  with_tool(() => {
    scenarios.write_file("damaged", input)
    output = run_command("damaged --defects 1")
    expect output.exit_code == if output.stdout.is_empty() { 2 } else { 0 }
  })
}
