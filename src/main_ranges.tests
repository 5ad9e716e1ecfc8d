// The command's defect ranges, as in --defects 1..2.
import server/scenarios { CommandResult, run_command }
import ./main { numbers_shown, refused, with_tool }
import ./shapes { cubic_cell, ring_with_tail, two_pairs }

type Thickness = Int where 3 <= it <= 4

test "a defect range leaves out the arrangements with fewer defects" with scenarios {
  with_tool(() => {
    expect run_command("- --defects 1..1 --examples 0", input: ring_with_tail) == CommandResult {
      stdout: """
        Oxygens: 5 (5 on the surface)
          may keep 1 or 2: a
          may keep 1: b c
          may keep 0 or 1 or 2: d
          may keep 0 or 1: e
        Bonds: 5 (0 wrapping, 1 pinned)

        defects  arrangements
              1             7
          total             7

        bond  near first  near second     bias
        a--b           3            4  -0.1428
        b--c           4            3  +0.1428
        c--d           5            2  +0.4285
        d--a           4            3  +0.1428
        a--e           7            0  +1.0000  pinned a->e

        """,
    }
  })
}

test "a range has no rows above the number of oxygens" with scenarios {
  with_tool(() => {
    expect run_command("- -d 2..9 -e 0", input: ring_with_tail) == CommandResult {
      stdout: """
        Oxygens: 5 (5 on the surface)
          may keep 1 or 2: a
          may keep 1: b c
          may keep 0 or 1 or 2: d
          may keep 0 or 1: e
        Bonds: 5 (0 wrapping, 1 pinned)

        defects  arrangements
              2             5
              3             1
              4             0
              5             0
          total             6

        bond  near first  near second     bias
        a--b           4            2  +0.3333
        b--c           3            3   0.0000
        c--d           2            4  -0.3333
        d--a           2            4  -0.3333
        a--e           6            0  +1.0000  pinned a->e

        """,
    }
  })
}

test "a range can force a bond" with scenarios {
  text = "bond a b\nbond b c\nbond b d\nbond d e\npin b a\n"
  with_tool(() => {
    expect run_command("- --defects 1..1 --examples 0", input: text) == CommandResult {
      stdout: """
        Oxygens: 5 (5 on the surface)
          may keep 0 or 1: a c e
          may keep 1 or 2: b
          may keep 0 or 1 or 2: d
        Bonds: 4 (0 wrapping, 1 pinned)

        defects  arrangements
              1             2
          total             2

        bond  near first  near second     bias
        a--b           0            2  -1.0000  pinned a<-b
        b--c           2            0  +1.0000  forced b->c
        b--d           2            0  +1.0000  forced b->d
        d--e           1            1   0.0000

        """,
    }
  })
}

test "the flux table has just the rows in the range" with scenarios {
  text = "{cubic_cell}pin O1 O3\nflux 0 0 *\n"
  with_tool(() => {
    expect run_command("- --defects 2..2 --by-flux --examples 0", input: text) == CommandResult {
      stdout: """
        Oxygens: 8 (0 on the surface)
        Bonds: 16 (9 wrapping, 1 pinned)
        Flux: 0 0 *

        defects  arrangements
              2           378
          total           378

        defects  flux x  flux y  flux z  arrangements
              2       0       0      -4             5
              2       0       0      -2            58
              2       0       0       0           173
              2       0       0       2           124
              2       0       0       4            18

        bond             near first  near second     bias
        O1--O3                  378            0  +1.0000  pinned O1->O3
        O2--O3                  152          226  -0.1957
        O1--O4[-1,-1,0]         185          193  -0.0211
        O2--O4                  182          196  -0.0370
        O3--O5                  239          139  +0.2645
        O4--O5[0,1,0]           169          209  -0.1058
        O3--O6                  239          139  +0.2645
        O4--O6[1,0,0]           169          209  -0.1058
        O1--O7[-1,0,-1]         131          247  -0.3068
        O2--O7[0,0,-1]          201          177  +0.0634
        O5--O7                  191          187  +0.0105
        O6--O7[-1,0,0]          231          147  +0.2222
        O1--O8[0,-1,-1]         131          247  -0.3068
        O2--O8[0,0,-1]          201          177  +0.0634
        O5--O8[0,-1,0]          231          147  +0.2222
        O6--O8                  191          187  +0.0105

        """,
    }
  })
}

test "a range's numbers start at 1 if no arrangement has fewer defects" with scenarios {
  text = "bond w a\nbond w b\nbond w c\nbond w d\npin w a\npin w b\npin w c\nallow d 1\n"
  with_tool(() => {
    expect run_command("- --defects 1..2", input: text) == CommandResult {
      stdout: """
        Oxygens: 5 (4 on the surface)
          may keep 0 or 1: a b c
          may keep 1: d
        Bonds: 4 (0 wrapping, 3 pinned)

        defects  arrangements
              1             1
              2             1
          total             2

        bond  near first  near second     bias
        w--a           2            0  +1.0000  pinned w->a
        w--b           2            0  +1.0000  pinned w->b
        w--c           2            0  +1.0000  pinned w->c
        w--d           1            1   0.0000

        Arrangement 1: 1 defect (w keeps 3)
            w->a w->b w->c w<-d

        Arrangement 2: 2 defects (w keeps 4, d keeps 0)
            w->a w->b w->c w->d

        """,
    }
  })
}

test "a range that skips one arrangement starts at number 2" with scenarios {
  with_tool(() => {
    expect run_command("- --defects 1..2", input: two_pairs) == CommandResult {
      stdout: """
        Oxygens: 4 (4 on the surface)
          may keep 1: a c
          may keep 0 or 1: b
          may keep 0: d
        Bonds: 2 (0 wrapping, 0 pinned)

        defects  arrangements
              1             1
              2             1
          total             2

        bond  near first  near second    bias
        a--b           1            1  0.0000
        c--d           1            1  0.0000

        Arrangement 2: 1 defect (a keeps 0)
            a<-b c->d

        Arrangement 3: 2 defects (c keeps 0, d keeps 1)
            a->b c<-d

        """,
    }

    expect run_command("- --defects 1..2 --show 1", input: two_pairs)
      == refused("arrangement 1 isn't counted, since --defects 1..2 counts numbers 2 to 3")
  })
}

test "a range above the number of oxygens has only a total of 0" with scenarios {
  text = "bond a b\n"
  with_tool(() => {
    expect run_command("- --defects 3..4", input: text) == CommandResult {
      stdout: """
        Oxygens: 2 (2 on the surface)
          may keep 0 or 1: a b
        Bonds: 1 (0 wrapping, 0 pinned)

        defects  arrangements
          total             0

        No arrangement fits these pins and allowances.

        """,
    }
  })
}

test "a range above the number of oxygens is answered for a network that's too thick to sweep" (
  thickness: Thickness,
  above: u8,
  width: u8,
  has_surface: Bool,
) with scenarios {
  fewest = 8 * 3 * 3 * thickness + 1 + above
  range = "{fewest}..{fewest + width}"
  text = shapes.ice_ih([3, 3, thickness], [true, true, not has_surface])
    + each("", "pin 0.0.0.0 0.0.0.1\nflux 0 0 *\n")
  with_tool(() => {
    output = run_command("- -d {range}{each("", " --by-flux --examples 1000")}", input: text)
    expect output.exit_code == 0 and output.stderr == ""
    expect output.stdout.contains("arrangements\n  total             0\n\nNo arrangement fits")

    expect run_command("- -d {range} --show 7", input: text)
      == refused("arrangement 7 isn't counted, since --defects {range} counts none")
    expect run_command("- -d {range}", input: "bond a a\n{text}").exit_code == 2
  })
}

test "each end of a range is written like a plain N, which means 0..N" with scenarios {
  (written, usual) = each(
    ("0..0", "0"),
    ("0..2", "2"),
    ("-0..+02", "2"),
    ("+02", "2"),
    ("-0", "0"),
    ("+1..01", "1..1"),
    ("2..{1 << 56}", "2..5"),
    ("{1 << 56}..{1 << 56}", "6..6"),
  )
  with_tool(() => {
    output = run_command("tailed --by-flux -d {written}")
    expect output.exit_code == 0 and output == run_command("tailed --by-flux --defects={usual}")
  })
}

test "a range that runs backward, lacks an end or has a bad one is refused" with scenarios {
  range = each(
    "2..1",
    "1..",
    "..1",
    "..",
    "-1..2",
    "0..-1",
    "-2..-1",
    "1...2",
    "1..2..3",
    "1..=2",
    "1.5",
    "x..2",
    "0..{(1 << 56) + 1}",
  )
  message = "must be a whole number N or a range M..N, with 0 <= M <= N and N not too large"
  with_tool(() => {
    expect run_command("- --defects {range}", input: "bond a b\n")
      == refused("--defects {message} (see --help)")
  })
}

test "the help gives the form of a range" with scenarios {
  with_tool(() => { expect run_command("--help").stdout.contains("M..N") })
}

test "a range's examples run from its first arrangement to its last, under their own numbers"
    with scenarios {
  with_tool(() => {
    expect numbers_shown("tailed -d 1..1") == ["4", "7", "10"]
    expect numbers_shown("tailed -d 1..1 -e 1") == ["4"]
    expect numbers_shown("tailed -d 2..2 -e 9") == ["11", "12", "13", "14", "15"]
    expect numbers_shown("tailed -d 3..9") == ["16"]
    expect numbers_shown("tailed -d 1..1 -s 10 -s 4") == ["10", "4"]
  })
}

test "a number outside the range is refused" with scenarios {
  with_tool(() => {
    for number in [1, 3, 11, 17] {
      expect run_command("tailed -d 1..1 -s 4 -s {number}") == refused(
        "arrangement {number} isn't counted, since --defects 1..1 counts numbers 4 to 10"
      )
    }

    expect run_command("tailed -d 4..9 -s 16")
      == refused("arrangement 16 isn't counted, since --defects 4..9 counts none")
  })
}
