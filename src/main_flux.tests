// The command's `flux` lines, and --by-flux.
import server/scenarios { CommandResult, run_command }
import ./main { refused, with_tool }
import ./shapes { cubic_cell }

test "a flux line is never broken, and can force a bond" with scenarios {
  text = "bond a b\nbond b a 1 0 0\nbond a b 0 1 0\nbond b a 0 0 1\npin a b -1 0 0\nflux -1 1 1\n"
  with_tool(() => {
    expect run_command("- --defects 2", input: text) == CommandResult {
      stdout: """
        Oxygens: 2 (0 on the surface)
        Bonds: 4 (3 wrapping, 1 pinned)
        Flux: -1 1 1

        defects  arrangements
              0             1
              1             0
              2             1
          total             2

        bond         near first  near second     bias
        a--b                  1            1   0.0000
        b--a[1,0,0]           0            2  -1.0000  pinned b<-a[1,0,0]
        a--b[0,1,0]           2            0  +1.0000  forced a->b[0,1,0]
        b--a[0,0,1]           2            0  +1.0000  forced b->a[0,0,1]

        Arrangement 1: 0 defects, flux -1 1 1
            a<-b b<-a[1,0,0] a->b[0,1,0] b->a[0,0,1]

        Arrangement 2: 2 defects (a keeps 3, b keeps 1), flux -1 1 1
            a->b b<-a[1,0,0] a->b[0,1,0] b->a[0,0,1]

        """,
    }

    expect run_command("- --defects 2 --show 3", input: text)
      == refused("there's no arrangement 3, since the total is 2")
  })
}

test "the unpolarized arrangements of cubic ice can be chosen" with scenarios {
  text = "flux 0 0 0  # no net polarization\n{cubic_cell}"
  with_tool(() => {
    expect run_command("- --examples 0", input: text) == CommandResult {
      stdout: """
        Oxygens: 8 (0 on the surface)
        Bonds: 16 (9 wrapping, 0 pinned)
        Flux: 0 0 0

        defects  arrangements
              0            12
          total            12

        bond             near first  near second    bias
        O1--O3                    6            6  0.0000
        O2--O3                    6            6  0.0000
        O1--O4[-1,-1,0]           6            6  0.0000
        O2--O4                    6            6  0.0000
        O3--O5                    6            6  0.0000
        O4--O5[0,1,0]             6            6  0.0000
        O3--O6                    6            6  0.0000
        O4--O6[1,0,0]             6            6  0.0000
        O1--O7[-1,0,-1]           6            6  0.0000
        O2--O7[0,0,-1]            6            6  0.0000
        O5--O7                    6            6  0.0000
        O6--O7[-1,0,0]            6            6  0.0000
        O1--O8[0,-1,-1]           6            6  0.0000
        O2--O8[0,0,-1]            6            6  0.0000
        O5--O8[0,-1,0]            6            6  0.0000
        O6--O8                    6            6  0.0000

        """,
    }
  })
}

test "--by-flux adds a table between the totals and the bonds" with scenarios {
  text = "bond a a 1 0 0\nbond a a 0 2 -1\n"
  with_tool(() => {
    expect run_command("- --by-flux --examples 0", input: text) == CommandResult {
      stdout: """
        Oxygens: 1 (0 on the surface)
        Bonds: 2 (2 wrapping, 0 pinned)

        defects  arrangements
              0             4
          total             4

        defects  flux x  flux y  flux z  arrangements
              0      -1      -2       1             1
              0      -1       2      -1             1
              0       1      -2       1             1
              0       1       2      -1             1

        bond          near first  near second    bias
        a--a[1,0,0]            2            2  0.0000
        a--a[0,2,-1]           2            2  0.0000

        """,
    }
  })
}

test "the flux table has just the rows that fit the flux line" with scenarios {
  text = "{cubic_cell}pin O1 O3\nflux 0 -2..0 *\n"
  with_tool(() => {
    expect run_command("- --defects 2 --by-flux --examples 0", input: text) == CommandResult {
      stdout: """
        Oxygens: 8 (0 on the surface)
        Bonds: 16 (9 wrapping, 1 pinned)
        Flux: 0 -2..0 *

        defects  arrangements
              0            18
              1             0
              2           509
          total           527

        defects  flux x  flux y  flux z  arrangements
              0       0      -2       0             2
              0       0      -2       2             1
              0       0       0      -2             2
              0       0       0       0             6
              0       0       0       2             6
              0       0       0       4             1
              2       0      -2      -4             2
              2       0      -2      -2            25
              2       0      -2       0            58
              2       0      -2       2            40
              2       0      -2       4             6
              2       0       0      -4             5
              2       0       0      -2            58
              2       0       0       0           173
              2       0       0       2           124
              2       0       0       4            18

        bond             near first  near second     bias
        O1--O3                  527            0  +1.0000  pinned O1->O3
        O2--O3                  222          305  -0.1574
        O1--O4[-1,-1,0]         290          237  +0.1005
        O2--O4                  233          294  -0.1157
        O3--O5                  358          169  +0.3586
        O4--O5[0,1,0]           195          332  -0.2599
        O3--O6                  324          203  +0.2296
        O4--O6[1,0,0]           265          262  +0.0056
        O1--O7[-1,0,-1]         160          367  -0.3927
        O2--O7[0,0,-1]          297          230  +0.1271
        O5--O7                  244          283  -0.0740
        O6--O7[-1,0,0]          342          185  +0.2979
        O1--O8[0,-1,-1]         213          314  -0.1916
        O2--O8[0,0,-1]          262          265  -0.0056
        O5--O8[0,-1,0]          353          174  +0.3396
        O6--O8                  249          278  -0.0550

        """,
    }
  })
}

test "if nothing fits the flux line, there's no table" with scenarios {
  text = "bond a b\nbond b c\nbond c a 0 0 1\nallow a 1\nallow b 1\nallow c 1\nflux * * 0\n"
  with_tool(() => {
    expect run_command("- --by-flux --defects 1", input: text) == CommandResult {
      stdout: """
        Oxygens: 3 (3 on the surface)
          may keep 1: a b c
        Bonds: 3 (1 wrapping, 0 pinned)
        Flux: * * 0

        defects  arrangements
              0             0
              1             0
          total             0

        No arrangement fits these pins, allowances and flux.

        """,
    }
  })
}

test "--by-flux gives each example's flux, and doesn't change what's said if nothing fits"
    with scenarios {
  with_tool(() => {
    expect run_command("ring --by-flux --show 8").stdout.contains("8: 0 defects, flux -1 0 0\n")
    expect run_command("- --by-flux", input: "bond a b").stdout
      .contains("2: 0 defects, flux 0 0 0\n")
    hopeless = "bond a b\nallow a 1\nallow b 1"
    expect run_command("- --by-flux", input: hopeless) == run_command("-", input: hopeless)
  })
}

test "a mistake in a flux line is refused, with the line's number" with scenarios {
  with_tool(() => {
    expect run_command("-", input: "flux 0 0 0\nbond a b 1 0 0\nflux 0 0 0\n")
      == refused("line 3: there's already a flux line")
    expect run_command("-", input: "bond a b 1 0 0\nflux 1..-1 0 0\n")
      == refused("line 2: this range runs backward. Put its lower end first")
  })
}

test "shifts are refused only if flux is asked for, and they're too large to add" with scenarios {
  most = Int.max_value()
  largest = "bond a b {most - 1} 0 0\nbond b c -1 {-most} 0\n"
  with_tool(() => {
    for (line, own) in [
      ("{most} {most} 0", "{most} {most} 0"),
      ("{-most - 1}..{-most} * *", "{-most} {-most} 0"),
      ("0..{most} {-most - 1}..0 0", "{most - 2} {-most} 0"),
    ] {
      report = run_command("- --by-flux", input: "{largest}flux {line}").stdout
      expect report.contains("total             1\n") and report.contains("defects, flux {own}\n")
    }

    too_large = "{largest}bond c d 1 0 0\n"
    expect run_command("-", input: too_large).exit_code == 0
    refusal = refused("the shifts are too large to add up to a flux")
    expect run_command("-", input: "{too_large}flux * * *") == refusal
    expect run_command("- --by-flux", input: too_large) == refusal
    expect run_command("- --by-flux", input: "bond a b {most} 0 0\nbond b c -1 0 0\n") == refusal
  })
}
