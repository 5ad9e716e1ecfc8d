// These tests run the real main on a simulated machine.
import server/scenarios { CommandResult, run_command }

const ring = "bond a b\nbond b c\nbond c a 1 0 0\n"

fn with_tool(scene: fn()) {
  scenarios.run(main, autostart: false, files: [("ring", ring)], scene)
}

fn refused(message: Str) -> CommandResult {
  CommandResult { exit_code: 2, stderr: "ice: {message}\n" }
}

test "the network comes from a file or from standard input" with scenarios {
  with_tool(() => {
    expect run_command("ring").stdout.starts_with(
      "Oxygens: 3 (3 on the surface)\n  may keep 0 or 1 or 2: a b c\nBonds: 3 (1 wrapping, 0 pinned)\n"
    )
    expect run_command("-", input: ring) == run_command("ring")
  })
}

test "a network that can't be read is refused, with the reason" with scenarios {
  with_tool(() => {
    expect run_command("x") == refused("\"x\": no such file or folder")
    expect run_command("-", input: "") == refused("the network has no bonds")
    expect run_command("-", input: "bond a a")
      == refused("line 1: an oxygen can only bond to itself in another cell, so give a shift")

    scenarios.write_file("binary", [u8(0xff)])
    expect run_command("binary") == refused("the network isn't UTF-8 text")
  })
}

test "the totals are listed by number of defects" with scenarios {
  with_tool(() => {
    expect run_command("- --defects 2", input: "{ring}allow a 1\nallow b 1\nallow c 1").stdout
      .contains("""
        defects  arrangements
              0             2
              1             0
              2             6
          total             8

        """)
    expect run_command("ring --defects -1").exit_code == 2
  })
}

test "with no arrangements, no bond is called forced" with scenarios {
  with_tool(() => {
    expect run_command("-", input: "bond a b\nallow a 1\nallow b 1") == CommandResult {
      stdout: """
        Oxygens: 2 (2 on the surface)
          may keep 1: a b
        Bonds: 1 (0 wrapping, 0 pinned)

        defects  arrangements
              0             0
          total             0

        No arrangement fits these pins and allowances.

        """,
    }
  })
}

// The numbers of the arrangements that a command shows.
fn numbers_shown(arguments: Str) -> List<Text> {
  report = run_command(arguments).stdout
  report.lines()
    .filter_map(line => line.strip_prefix("Arrangement "))
    .map(rest => "{rest.cut(':').0}")
}

test "examples are spread over all the arrangements, or chosen by number" with scenarios {
  with_tool(() => {
    expect numbers_shown("ring") == ["1", "4", "8"]
    expect numbers_shown("ring --examples 0").is_empty()
    expect numbers_shown("ring --examples 1000000000000").size == 8
    expect numbers_shown("ring --show 8 --show 2") == ["8", "2"]
    expect numbers_shown("ring -s 5 -e 2") == ["1", "8", "5"]
  })
}

test "a number that names no arrangement is refused" with scenarios {
  with_tool(() => {
    expect run_command("ring --show 9") == refused("there's no arrangement 9, since the total is 8")
    for number in ["0", "x", "1.5"] {
      expect run_command("ring --show {number}")
        == refused("--show takes an arrangement's number, and they start at 1")
    }
  })
}
