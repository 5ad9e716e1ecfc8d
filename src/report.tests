import ./defect_range { DefectRange }
import ./network_file

test "the summary groups the surface oxygens by their allowances" {
  star = network_file.parse("bond a b\nbond a c\nbond a d\nbond a e 0 0 1\nallow c 1\npin b a")
  expect summary(star) == """
    Oxygens: 5 (4 on the surface)
      may keep 0 or 1: b d e
      may keep 1: c
    Bonds: 4 (1 wrapping, 1 pinned)

    """
}

test "the summary ends with the flux line" {
  expect summary(network_file.parse("flux +0 -2..2 *\nbond a a 1 0 0\nbond a a 0 1 0")) == """
    Oxygens: 1 (0 on the surface)
    Bonds: 2 (2 wrapping, 0 pinned)
    Flux: 0 -2..2 *

    """
}

test "a long list goes on in an indented line" {
  word = "x".repeat(48)
  expect wrapped("ab", [word, word, "y"]) == "ab {word} {word}\n    y\n"
  expect wrapped("list", [word, word, "y"]) == "list {word}\n    {word} y\n"
}

test "a bond can be pinned, forced by the pin, or free" {
  chain = network_file.parse(
    "bond a b\nbond c b 0 1 0\nbond c d\nbond d e\npin a b\nallow b 1\nallow d 0 1"
  )
  expect bonds(Census(chain, DefectRange {})) == """
    bond         near first  near second     bias
    a--b                  3            0  +1.0000  pinned a->b
    c--b[0,1,0]           0            3  -1.0000  forced c<-b[0,1,0]
    c--d                  2            1  +0.3333
    d--e                  1            2  -0.3333

    """
}

test "an example names its defects, and gives each bond a direction" {
  pair = network_file.parse("bond a b\nbond b b 0 0 1\npin b b 0 0 -1\nallow a 1\nallow b 1")
  census = Census(pair, DefectRange { most: 2 })
  expect example(census, Nat.from_u64(1)) == "Arrangement 1: 0 defects\n    a->b b<-b[0,0,1]\n"
  expect example(census, Nat.from_u64(2))
    == "Arrangement 2: 2 defects (a keeps 0, b keeps 2)\n    a<-b b<-b[0,0,1]\n"
}
