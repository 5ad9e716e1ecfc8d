import random
import unicode

test "oxygens come from the bonds, and comments and blank lines are skipped" {
  parsed = parse("\u{feff}# a chain\r\n\r\nbond a b  # the first\r\n\tbond c b 0 -1 +2")
  expect parsed.oxygens.map(oxygen => "{oxygen.name} {oxygen.allowance}")
    == ["a [0, 1]", "b [0, 1, 2]", "c [0, 1]"]
  expect parsed.bonds
    == [Bond { first: 0, second: 1 }, Bond { first: 2, second: 1, shift: Shift { y: -1, z: 2 } }]
}

test "bonds to different images of one oxygen are different bonds" {
  expect parse("bond a b\nbond a b 1 0 0\nbond b a 1 0 0").bonds.size == 3
}

test "a bond to an oxygen's own image is two of its four" {
  expect parse("bond a a 1 0 0\nbond a a 0 1 0").oxygens
    == [Oxygen { name: "a", bond_count: 4, allowance: [2] }]
}

test "a bond can't be listed twice, from either end" {
  text = each(
    "bond a b\nbond a b",
    "bond a b\nbond b a 0 0 0",
    "bond a b 1 0 -1\nbond b a -1 0 1",
    "bond a a 1 0 0\nbond a a -1 0 0",
  )
  expect parse(text) fails BadLine { number: 2, problem: :repeated_bond }
}

test "a bond has two oxygens, and a whole shift or none" {
  rest =
    each("", "a", "a b c", "a b 1 0", "a b 1 0 x", "a b 1 0 0 0", "a b 0 0 -9223372036854775808")
  expect parse("bond {rest}") fails BadLine { number: 1, problem: :malformed_bond }
}

expect parse("\nbind a b") fails BadLine { number: 2, problem: :unknown_keyword }
expect parse("bond a a") fails BadLine { number: 1, problem: :bond_to_itself }
expect parse("bond a \u{1b}b") fails BadLine { number: 1, problem: :hidden_character('\u{1b}') }

expect parse("bond a b\nbond a c\nbond a d\nbond a a 1 0 0") fails BadLine {
  number: 4,
  problem: :too_many_bonds("a"),
}

expect parse("# nothing\n") fails NoBonds {}

test "a pin puts the hydrogen near the oxygen that it names first" {
  bonds = "bond a b\nbond a b 1 0 0\nbond a a 0 1 0\n"
  (pin, expected) = each(
    ("a b", "first - -"),
    ("b a", "second - -"),
    ("a b 1 0 0", "- first -"),
    ("b a -1 0 0", "- second -"),
    ("a a 0 1 0", "- - first"),
    ("a a 0 -1 0", "- - second"),
  )

  // It can come before its bond, and be repeated.
  parsed = parse("pin {pin}\n{bonds}pin {pin}")
  expect parsed.bonds.map(bond => bond.pin?.name else "-").join(" ") == expected
}

expect parse("bond a b 1 0 0\npin a b") fails BadLine { number: 2, problem: :no_such_bond }
expect parse("bond a b\npin a b\npin b a") fails BadLine { number: 3, problem: :opposite_pins }

test "an allowance replaces the one that a water molecule has" {
  parsed = parse("allow a 2 0 2\nbond a b\nbond a c")
  expect parsed.oxygens[0].allowance == [0, 2] and parsed.oxygens[1].allowance == [0, 1]
}

test "an allowance is for a surface oxygen, is given once, and fits its bonds" {
  star = "bond a b\nbond a c\nbond a d\nbond a e\nallow e 1\n"
  (rest, problem) = each(
    ("a 2", Problem.not_on_surface("a")),
    ("e 0", Problem.repeated_allowance("e")),
    ("b 0 2", Problem.allowance_above_bonds("b")),
    ("z 1", Problem.no_such_oxygen("z")),
    ("b", Problem.malformed_allowance),
    ("b -1", Problem.malformed_allowance),
  )
  expect parse("{star}allow {rest}") fails BadLine { number: 6, problem }
}

test "a flux line can be anywhere, and has a number, a range or a * for each axis" {
  line = "flux +1 -2..02 *  # 0 0 0"
  expect parse(each("{line}\nbond a b", "bond a b\n{line}")).flux
    == FluxRule { x: :exactly(1), y: :between(-2, 2), z: :anything }
  expect parse("bond a b\nflux -3..-3 0 0").flux?.x == :between(-3, -3)
  expect parse("bond flux b").flux is none
}

test "a flux line has three values, and nothing else is one" {
  rest = each("", "0 0", "0 0 0 0", "0 0 #0", "0 .. 1", "0,0,0")
  expect parse("bond a b\nflux {rest}") fails BadLine { number: 2, problem: :malformed_flux }
}

test "a flux is a whole number, a range of two, or a *" {
  value = each(
    "x",
    "1.5",
    "1e3",
    "1_0",
    "-",
    "**",
    "..",
    "1..",
    "..1",
    "*..1",
    "1..*",
    "1...2",
    "1..=2",
    "1..2..3",
    "9223372036854775808",
  )
  expect parse("flux 0 {value} 0\nbond a b") fails BadLine { number: 1, problem: :malformed_flux }
}

expect parse("bond a b\nflux 1..-1 0 0") fails BadLine { number: 2, problem: :backward_range }
expect parse("bond a b\nflux 0 0 0#1") fails BadLine { number: 2, problem: :hash_touches_word }
expect parse("flux 0 0 0") fails NoBonds {}

expect parse("flux 0 0 0\nbond a b\nflux 0 0 0") fails BadLine {
  number: 3,
  problem: :repeated_flux,
}

test "a character that can't be seen doesn't make another oxygen, or hide a shift" {
  line = each("bond a b\u{a0}", "bond a b\u{200b}", "bond a b\u{a0}1\u{a0}0\u{a0}0")
  expect parse("bond b c\nbond c a\n{line}") fails BadLine { number: 3, .. }
}

test "a comment doesn't swallow what looks like the next line" {
  line_break = each("\r", "\u{2028}")
  expect parse("bond a b\n# the pins{line_break}pin a b") fails BadLine { number: 2, .. }
}

// Each character that an editor shows as something plainer, with what it's shown as. Of a long run
// of code points that show as nothing, this has just the two ends.
fn look_alikes() -> List<(Char, Text)> {
  var found = List<(Char, Text)>()
  for (property, look) in [("White_Space", " "), ("Cc", ""), ("Default_Ignorable_Code_Point", "")] {
    ranges = unicode.property_ranges(property) else panic("Unicode has this property")
    for range in ranges.chunks(2) {
      for code in range[0]..=range[1] {
        c = Char.of(u32(code)) else panic("it's no surrogate")
        if range[0] + 40 < code < range[1] or found.any(known => known.0 == c) { continue }
        found.push((c, if code is 0xa..=0xd | 0x85 | 0x2028 | 0x2029 { "\n" } else { look }))
      }
    }
  }

  found
}

fn network_in(text: Str) -> Network? {
  parse(text) catch _ { none }
}

test "a file is read as it looks, or else refused" {
  text = "bond a b # note\nbond b a 1 0 -1\n# pin a b\npin b a\nallow a 0 2\nflux 1 -1..1 *\n"
  for (c, look) in look_alikes() {
    for at in 0..=text.size {
      if network_in("{text[..at]}{c}{text[at..]}") is some(read) {
        expect network_in("{text[..at]}{look}{text[at..]}") == read
      }
    }
  }
}

// Leaves out each line's words from the first that starts with a #, and splits no word.
fn without_comments(text: Str) -> Text {
  text.lines()
    .map(line => {
      words = line.words().list()
      words[..words.find_where(word => word.starts_with("#")) else words.size].join(" ")
    })
    .join("\n")
}

test "a comment takes whole words, or else the file is refused" (places: List<u8>) {
  var text = "bond a1 b\nbond b a1\t1 0 -1 \nbond a1 c2 0 10 0\n pin b a1 1 0 -1\nallow a1 0 2\n"
  text.add("flux * -1..10 10\n")
  for place in places.first_items(3) { text.insert(Int(place) % text.size, "#") }

  plain = without_comments(text)
  expect network_in(text) == if plain.contains("#") { none } else { network_in(plain) }
}

expect parse("bond a b\u{a0}# note") fails BadLine { problem: :hidden_character('\u{a0}'), .. }
expect parse("bond a b\n\u{c}# a new page").bonds.size == 1

test "names needn't be ASCII, and a comment can have any space" {
  parsed = parse("\u{c}bond Ö1 水 # 2.76\u{a0}Å\u{200b}\r\r\n")
  expect parsed.oxygens.map(oxygen => oxygen.name) == ["Ö1", "水"]
}

test "a file is refused just if two of its bonds could be written alike" (seed: u64) {
  // Each oxygen can get four bonds at most, and these names make many of the texts the same.
  firsts: List<Text> = ["a", "a-", "a--", "a->", "a<", "a<-"]
  seconds: List<Text> = ["b", "-b", ">b", "--b", "->b", "<-b", "b[1,0,0]", "->b[1,0,0]"]
  var rng = random.new(seed), lines = List<Text>(), seen = List<Text>()
  while lines.size < 4 {
    (first, second) = (firsts[rng.below(firsts.size)], seconds[rng.below(seconds.size)])
    (shift, cells) = if rng.chance(0.5) { (" 1 0 0", "[1,0,0]") } else { ("", "") }
    line = "bond {first} {second}{shift}"
    if lines.has(line) { continue }
    lines.push(line)

    texts = ["--", "->", "<-"].map(link => "{first}{link}{second}{cells}")
    is_shared = texts.any(text => seen.has(text))
    expect (network_in(lines.join("\n")) is none) == is_shared
    if is_shared { return }
    seen.append(texts)
  }
}
