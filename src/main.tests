// These tests run the real main on a simulated machine. This file has the plain counts and
// examples, and the helpers that the main_*.tests files share.
import server/scenarios { CommandResult, run_command }
import ./shapes { ring, ring_with_tail, two_pairs }

// Runs the scene on a machine that has the files "ring" and "tailed".
pub fn with_tool(scene: fn()) {
  scenarios.run(main, autostart: false, files: [("ring", ring), ("tailed", ring_with_tail)], scene)
}

pub fn refused(message: Str) -> CommandResult {
  CommandResult { exit_code: 2, stderr: "ice: {message}\n" }
}

// The numbers of the arrangements that a command shows.
pub fn numbers_shown(arguments: Str) -> List<Text> {
  report = run_command(arguments).stdout
  report.lines()
    .filter_map(line => line.strip_prefix("Arrangement "))
    .map(rest => "{rest.cut(':').0}")
}

test "the totals are listed by number of defects" with scenarios {
  with_tool(() => {
    expect run_command("- --defects 2", input: "{ring}allow a 1\nallow b 1\nallow c 1").stdout
      .contains("""
        defects  arrangements
              0             2
              1             0
              2             6
          total             8

        """)
    expect run_command("ring --defects -1").exit_code == 2
  })
}

test "an oxygen is one defect, however far it's outside its allowance" with scenarios {
  star = "bond w a\nbond w b\nbond w c\nbond w d\npin w a\npin w b\npin w c\npin w d\n"
  with_tool(() => {
    expect run_command("- --defects 1", input: star) == CommandResult {
      stdout: """
        Oxygens: 5 (4 on the surface)
          may keep 0 or 1: a b c d
        Bonds: 4 (0 wrapping, 4 pinned)

        defects  arrangements
              0             0
              1             1
          total             1

        bond  near first  near second     bias
        w--a           1            0  +1.0000  pinned w->a
        w--b           1            0  +1.0000  pinned w->b
        w--c           1            0  +1.0000  pinned w->c
        w--d           1            0  +1.0000  pinned w->d

        Arrangement 1: 1 defect (w keeps 4)
            w->a w->b w->c w->d

        """,
    }
  })
}

test "if a defect is allowed, holding a molecule's two hydrogens forces no other bond"
    with scenarios {
  star = "bond w a\nbond w b\nbond w c\nbond w d\npin w a\npin w b\n"
  with_tool(() => {
    expect run_command("- --defects 1 --examples 0", input: star) == CommandResult {
      stdout: """
        Oxygens: 5 (4 on the surface)
          may keep 0 or 1: a b c d
        Bonds: 4 (0 wrapping, 2 pinned)

        defects  arrangements
              0             1
              1             3
          total             4

        bond  near first  near second     bias
        w--a           4            0  +1.0000  pinned w->a
        w--b           4            0  +1.0000  pinned w->b
        w--c           2            2   0.0000
        w--d           2            2   0.0000

        """,
    }
  })
}

test "with no arrangements, no bond is called forced" with scenarios {
  with_tool(() => {
    expect run_command("-", input: "bond a b\nallow a 1\nallow b 1") == CommandResult {
      stdout: """
        Oxygens: 2 (2 on the surface)
          may keep 1: a b
        Bonds: 1 (0 wrapping, 0 pinned)

        defects  arrangements
              0             0
          total             0

        No arrangement fits these pins and allowances.

        """,
    }
  })
}

test "two held molecules that share a bond leave its hydrogen nowhere to go" with scenarios {
  bonds = "bond v w\nbond v v1\nbond v v2\nbond v v3\nbond w w1\nbond w w2\nbond w w3\n"
  pins = "pin v v1\npin v v2\npin w w1\npin w w2\n"
  with_tool(() => {
    expect run_command("-", input: "{bonds}{pins}") == CommandResult {
      stdout: """
        Oxygens: 8 (6 on the surface)
          may keep 0 or 1: v1 v2 v3 w1 w2 w3
        Bonds: 7 (0 wrapping, 4 pinned)

        defects  arrangements
              0             0
          total             0

        No arrangement fits these pins and allowances.

        """,
    }
  })
}

test "examples are spread over all the arrangements, or chosen by number" with scenarios {
  with_tool(() => {
    expect numbers_shown("ring") == ["1", "4", "8"]
    expect numbers_shown("ring --examples 0").is_empty()
    expect numbers_shown("ring --examples 1000000000000").size == 8
    expect numbers_shown("ring --show 8 --show 2") == ["8", "2"]
    expect numbers_shown("ring -s 5 -e 2") == ["1", "8", "5"]
  })
}

test "the spread examples come first, and then each --show in turn, even if it was just shown"
    with scenarios {
  from_windows = "\u{feff}{two_pairs.replace("\n", "\r\n")}"
  with_tool(() => {
    expect run_command("- -d 3 -s 3 -e 2 -s 1", input: from_windows) == CommandResult {
      stdout: """
        Oxygens: 4 (4 on the surface)
          may keep 1: a c
          may keep 0 or 1: b
          may keep 0: d
        Bonds: 2 (0 wrapping, 0 pinned)

        defects  arrangements
              0             1
              1             1
              2             1
              3             1
          total             4

        bond  near first  near second    bias
        a--b           2            2  0.0000
        c--d           2            2  0.0000

        Arrangement 1: 0 defects
            a->b c->d

        Arrangement 4: 3 defects (a keeps 0, c keeps 0, d keeps 1)
            a<-b c<-d

        Arrangement 3: 2 defects (c keeps 0, d keeps 1)
            a->b c<-d

        Arrangement 1: 0 defects
            a->b c->d

        """,
    }
  })
}

test "a number that names no arrangement is refused" with scenarios {
  with_tool(() => {
    expect run_command("ring --show 9") == refused("there's no arrangement 9, since the total is 8")
    for number in ["0", "x", "1.5"] {
      expect run_command("ring --show {number}")
        == refused("--show takes an arrangement's number, and they start at 1")
    }
  })
}
