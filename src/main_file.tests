// How the command reads a network's file, and what it refuses there.
import server/scenarios { CommandResult, run_command }
import ./main { refused, with_tool }
import ./shapes { ring }

test "the network comes from a file or from standard input" with scenarios {
  with_tool(() => {
    expect run_command("ring").stdout.starts_with(
      "Oxygens: 3 (3 on the surface)\n  may keep 0 or 1 or 2: a b c\nBonds: 3 (1 wrapping, 0 pinned)\n"
    )
    expect run_command("-", input: ring) == run_command("ring")
  })
}

test "a network that can't be read is refused, with the reason" with scenarios {
  with_tool(() => {
    expect run_command("x") == refused("\"x\": no such file or folder")
    expect run_command("-", input: "") == refused("the network has no bonds")
    expect run_command("-", input: "bond a a")
      == refused("line 1: an oxygen can only bond to itself in another cell, so give a shift")
    expect run_command("-", input: "bond a b\u{a0}")
      == refused("line 1: there's a hidden character, U+00A0. Use plain spaces and newlines")
    expect run_command("-", input: "bond a b\nbond b\u{a0}c\n")
      == refused("line 2: there's a hidden character, U+00A0. Use plain spaces and newlines")
    expect run_command("-", input: "bond w a\nbond w b\nbond c w\n\nbond w w 1 0 0\n")
      == refused("line 5: w has more than four bonds")

    scenarios.write_file("binary", [u8(0xff)])
    expect run_command("binary") == refused("the network isn't UTF-8 text")
  })
}

test "a # that touches a word is refused, on any kind of line" with scenarios {
  (text, line) = each(
    ("bond O1 O2#1 1 0 0\n", 1),
    ("bond O1 O2\nbond O1 O2 1 0 0\npin O1 O2#1 1 0 0\n", 3),
    ("bond a b\nbond b c\n\nallow b 1# one only\n", 4),
    ("bond O1#1 O2\n", 1),
    ("bond a b# note\n", 1),
    ("bond a b\nnote# this\n", 2),
  )
  message = "a # touches a word. A name can't hold a #, and a comment needs a space before it"
  with_tool(() => {
    expect run_command("-", input: text) == refused("line {line}: {message}")
  })
}

test "a # starts a comment after a space or a tab, and means nothing inside one" with scenarios {
  text = """
    ## from the table, where O2#1 is O2 one cell along
    bond O1 O2 #plain
    bond O1 O2 1 0 0\t# O1...O2#1
      #pin O2 O1
    pin O1 O2 1 0 0 #
    allow O1 1 # not#2

    """
  with_tool(() => {
    expect run_command("-", input: text) == CommandResult {
      stdout: """
        Oxygens: 2 (2 on the surface)
          may keep 1: O1
          may keep 0 or 1 or 2: O2
        Bonds: 2 (1 wrapping, 1 pinned)

        defects  arrangements
              0             1
          total             1

        bond           near first  near second     bias
        O1--O2                  0            1  -1.0000  forced O1<-O2
        O1--O2[1,0,0]           1            0  +1.0000  pinned O1->O2[1,0,0]

        Arrangement 1: 0 defects
            O1<-O2 O1->O2[1,0,0]

        """,
    }
  })
}

test "two bonds that would be written alike are refused, whatever the options" with scenarios {
  (text, line, shared) = each(
    ("bond a b 1 0 0\nbond b c\nbond a b[1,0,0]\n", 3, "a--b[1,0,0]"),
    ("bond a-> b\nbond a ->b\n", 2, "a->->b"),
    ("bond a-- b\n\nbond a ->b\n", 3, "a--->b"),
  )
  options = each("", " --examples 0", " --defects 9..9", " --show 1")
  message = "this bond and an earlier one would both be written {shared}. Rename an oxygen"
  with_tool(() => {
    expect run_command("-{options}", input: text) == refused("line {line}: {message}")
  })
}

test "a name can have an arrow or brackets, if no two bonds are written alike" with scenarios {
  bonds = "bond a-> b\nbond b O[1] 1 0 0\nbond O[1] b[1,0,0]\n"
  pins = "pin a-> b\npin b O[1] 1 0 0\npin b[1,0,0] O[1]\n"
  with_tool(() => {
    expect run_command("-", input: "{bonds}{pins}") == CommandResult {
      stdout: """
        Oxygens: 4 (4 on the surface)
          may keep 0 or 1: a-> b[1,0,0]
          may keep 0 or 1 or 2: b O[1]
        Bonds: 3 (1 wrapping, 3 pinned)

        defects  arrangements
              0             1
          total             1

        bond            near first  near second     bias
        a->--b                   1            0  +1.0000  pinned a->->b
        b--O[1][1,0,0]           1            0  +1.0000  pinned b->O[1][1,0,0]
        O[1]--b[1,0,0]           0            1  -1.0000  pinned O[1]<-b[1,0,0]

        Arrangement 1: 0 defects
            a->->b b->O[1][1,0,0] O[1]<-b[1,0,0]

        """,
    }
  })
}

test "a damaged network is counted or refused, and never crashes" (position: u16, byte: u8?)
    with scenarios {
  var input = copy "bond a b # x\nbond b a 1 0 -1\nbond b b 0 1 0\npin b a\nallow a 0 2\n".bytes
  input.extend("flux * -1..1 1\n")
  index = Int(position) % input.size
  if byte is some(new_byte) { input[index] = new_byte } else { input.truncate(index) }
  with_tool(() => {
    scenarios.write_file("damaged", input)
    output = run_command("damaged --defects 1")
    expect output.exit_code == if output.stdout.is_empty() { 2 } else { 0 }
  })
}
