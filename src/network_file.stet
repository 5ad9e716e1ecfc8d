// Reads the text that describes a network. README.md gives the format.
import unicode
import ./flux { FluxRule, Span }
import ./network { Bond, End, Link, Network, Oxygen, Shift, UpToFour, full_bonds, water_allowance }

pub type Problem =
  | hidden_character(Char)
  | hash_touches_word
  | unknown_keyword
  | malformed_bond
  | bond_to_itself
  | repeated_bond
  | shared_text(Text)
  | too_many_bonds(Text)
  | no_such_bond
  | opposite_pins
  | no_such_oxygen(Text)
  | malformed_allowance
  | not_on_surface(Text)
  | allowance_above_bonds(Text)
  | repeated_allowance(Text)
  | malformed_flux
  | backward_range
  | repeated_flux

pub fn Problem.message(self) -> Text {
  match self {
    :hidden_character(c) =>
      "there's a hidden character, U+{Int(c).hex(4).upper_ascii()}. Use plain spaces and newlines"
    :hash_touches_word =>
      "a # touches a word. A name can't hold a #, and a comment needs a space before it"
    :unknown_keyword => "a line has to start with bond, pin, allow or flux"
    :malformed_bond => "expected two oxygens, and then three whole numbers if the bond wraps"
    :bond_to_itself => "an oxygen can only bond to itself in another cell, so give a shift"
    :repeated_bond =>
      "this bond is already listed. If it's another that wraps around the cell, give its shift"
    :shared_text(text) =>
      "this bond and an earlier one would both be written {text}. Rename an oxygen"
    :too_many_bonds(name) => "{name} has more than four bonds"
    :no_such_bond => "there's no such bond to pin. If it wraps around the cell, give its shift"
    :opposite_pins => "this bond is already pinned the other way"
    :no_such_oxygen(name) => "{name} isn't in any bond"
    :malformed_allowance => "expected an oxygen, and then each number of hydrogens that it may keep"
    :not_on_surface(name) => "{name} is fully bonded, so it must keep exactly two"
    :allowance_above_bonds(name) => "{name} can't keep more hydrogens than it has bonds"
    :repeated_allowance(name) => "{name} already has an allowance"
    :malformed_flux =>
      "expected three values, each a whole number that fits in 64 bits, a range such as -2..2, or *"
    :backward_range => "this range runs backward. Put its lower end first"
    :repeated_flux => "there's already a flux line"
  }
}

pub data BadLine { number: Int, problem: Problem }
pub data NoBonds {}

// A bond as a line spells it, from one oxygen to an image of another.
data Spelling { from: Text, to: Text, shift: Shift }

// The same bond, as it's seen from its other end.
fn Spelling.reversed(self) -> Spelling {
  Spelling { from: @to, to: @from, shift: Shift { x: -@shift.x, y: -@shift.y, z: -@shift.z } }
}

fn parse_cells(word: Str) -> Int {
  cells = word.to_int() else fail Problem.malformed_bond

  // The lowest Int has no negative, which the bond's other end would need.
  if cells == Int.min_value() { fail Problem.malformed_bond }
  cells
}

fn parse_spelling(words: [Str]) -> Spelling {
  shift = match words {
    [_, _] => Shift {}
    [_, _, x, y, z] => Shift { x: parse_cells(x), y: parse_cells(y), z: parse_cells(z) }
    else => fail Problem.malformed_bond
  }

  Spelling { from: words[0], to: words[1], shift }
}

fn parse_span(word: Str) -> Span {
  if word == "*" { return :anything }
  (start, rest) = word.cut_text("..")
  low = start.to_int() else fail Problem.malformed_flux
  end = rest else return :exactly(low)
  high = end.to_int() else fail Problem.malformed_flux
  if low > high { fail Problem.backward_range }
  :between(low, high)
}

type Builder {
  network: Network = Network { oxygens: [], bonds: [] },
  oxygen_by_name: Map<Text, Size> = Map(),
  // Each bond is here under both of its spellings, with the end that the spelling starts from.
  bond_by_spelling: Map<Spelling, (Size, End)> = Map(),
  // Each bond is here under each of the texts that a report could have for it.
  bond_by_text: Map<Text, Size> = Map(),
  given_allowances: Set<Size> = Set(),
}

// Whether each text of each bond leads back to that bond.
spec fn Builder.knows_texts(self) -> Bool {
  every at, bond in @network.bonds {
    bond.first < @network.oxygens.size
      and bond.second < @network.oxygens.size
      and every link: Link { @bond_by_text.get(@network.bond_text(bond, link)) == at }
  }
}

// Gives the oxygen one more bond, adding it first if it's new, and returns its position.
fn Builder.attach(edit self, name: Str) -> Size {
  claim @network.bonds == old @network.bonds
  claim if succeeds and (old self).knows_texts() { @knows_texts() }
  claim if succeeds {
    result <= old @network.oxygens.size
      and @network.oxygens.size == max(old @network.oxygens.size, result + 1)
      and @network.oxygens[result].bond_count
        == 1 + ((old @network.oxygens).get(result)?.bond_count else 0)
      and @network.oxygens[result].allowance == water_allowance(@network.oxygens[result].bond_count)
      and every at, oxygen in old @network.oxygens {
        at == result or @network.oxygens[at] == oxygen
      }
  }

  position = @oxygen_by_name.get_or_insert(name, @network.oxygens.size)
  if position == @network.oxygens.size {
    @network.oxygens.push(Oxygen { name, bond_count: 0, allowance: [] })
  }

  edit oxygen = @network.oxygens[position]
  if oxygen.bond_count == full_bonds { fail Problem.too_many_bonds(name) }
  oxygen.bond_count += 1
  oxygen.allowance = water_allowance(oxygen.bond_count)
  position
}

fn Builder.add_bond(edit self, spelling: Spelling) {
  claim if succeeds and (old @network).has_ice_rule() { @network.has_ice_rule() }
  claim if succeeds and (old self).knows_texts() { @knows_texts() }

  if spelling.from == spelling.to and spelling.shift.is_zero() { fail Problem.bond_to_itself }

  // A neighbor list names each bond from both ends, which would put two hydrogens on it.
  if @bond_by_spelling.has(spelling) { fail Problem.repeated_bond }

  first = @attach(spelling.from)
  second = @attach(spelling.to)
  bond = Bond { first, second, shift: spelling.shift }
  for link in Link.all {
    text = @network.bond_text(bond, link)
    if @bond_by_text.get_or_insert(text, @network.bonds.size) != @network.bonds.size {
      fail Problem.shared_text(text)
    }
  }

  @bond_by_spelling[spelling] = (@network.bonds.size, :first)
  @bond_by_spelling[spelling.reversed()] = (@network.bonds.size, :second)
  @network.bonds.push(bond)
}

// Pins the bond's hydrogen to the oxygen that the spelling starts from.
fn Builder.add_pin(edit self, spelling: Spelling) {
  claim if succeeds and (old @network).has_ice_rule() { @network.has_ice_rule() }
  claim if succeeds and (old self).knows_texts() { @knows_texts() }

  (position, end) = @bond_by_spelling.get(spelling) else fail Problem.no_such_bond
  edit bond = @network.bonds[position]
  if bond.pin == end.opposite() { fail Problem.opposite_pins }
  bond.pin = end
}

fn Builder.add_allowance(edit self, words: [Str]) {
  claim if succeeds and (old @network).has_ice_rule() { @network.has_ice_rule() }
  claim if succeeds and (old self).knows_texts() { @knows_texts() }

  if words.size < 2 { fail Problem.malformed_allowance }
  name = words[0]
  position = @oxygen_by_name.get(name) else fail Problem.no_such_oxygen(name)
  edit oxygen = @network.oxygens[position]
  if not oxygen.is_on_surface() { fail Problem.not_on_surface(name) }
  if @given_allowances.has(position) { fail Problem.repeated_allowance(name) }

  var allowance = List<UpToFour>()
  for word in words[1..] {
    kept = word.to_u64() else fail Problem.malformed_allowance
    if kept > oxygen.bond_count { fail Problem.allowance_above_bonds(name) }
    allowance.push_unique(Int(kept))
  }

  oxygen.allowance = allowance.sorted()
  @given_allowances.add(position)
}

fn Builder.add_flux(edit self, words: [Str]) {
  claim if succeeds and (old @network).has_ice_rule() { @network.has_ice_rule() }
  claim if succeeds and (old self).knows_texts() { @knows_texts() }

  if @network.flux is not none { fail Problem.repeated_flux }
  [x, y, z] = words else fail Problem.malformed_flux
  @network.flux = FluxRule { x: parse_span(x), y: parse_span(y), z: parse_span(z) }
}

// An editor may start a new line at one of these, though the reader doesn't.
fn looks_like_newline(c: Char) -> Bool { c is '\u{b}'..='\r' | '\u{85}' | '\u{2028}' | '\u{2029}' }

// Whether it would be part of a word, though it looks like a space or like nothing.
fn hides_in_word(c: Char) -> Bool {
  c is not ' ' | '\t'
    and (c.is_space() or c.is_unsafe_to_print() or unicode.is_default_ignorable(c))
}

// The part of a line before its comment. It's refused if it might not have the words that are seen.
fn without_comment(line: Str) -> Str {
  // What's dropped starts with a #, and is no part of a word.
  claim if succeeds {
    result == line
      or (result.is_empty() and line.starts_with("#"))
      or (line.starts_with("{result}#") and result.bytes.last() is some(' ' | '\t'))
  }

  (statement, comment) = line.cut('#')
  for c in statement.chars {
    if hides_in_word(c) { fail Problem.hidden_character(c) }
  }

  // Crystal structures write a symmetry copy as O2#1, which mustn't be taken for O2.
  if comment is not none and statement.bytes.last() is some(last) and last is not ' ' | '\t' {
    fail Problem.hash_touches_word
  }

  statement
}

// The words before the line's comment. It's refused if it might be seen as several lines.
fn words_in(line: Str) -> List<Str> {
  trimmed = line.trim()
  for c in trimmed.chars {
    if looks_like_newline(c) { fail Problem.hidden_character(c) }
  }

  without_comment(trimmed).words().list()
}

type Keyword = bond | pin | allow | flux

// Calls `handle` with the keyword and the other words of each line that has any.
fn each_statement(text: Str, handle: fn(Keyword, [Str]) fails Problem) {
  for index, line in text.trim_prefix("\u{feff}").lines() {
    number = index + 1
    words = words_in(line) catch problem { fail BadLine { number, problem } }
    if words.is_empty() { continue }
    keyword = Keyword.from_name(words[0]) else fail BadLine { number, problem: :unknown_keyword }
    handle(keyword, words[1..]) catch problem { fail BadLine { number, problem } }
  }
}

pub fn parse(text: Str) -> Network {
  claim if succeeds { result.has_ice_rule() and result.bonds.size > 0 }
  claim if succeeds { result.has_distinct_texts() }

  var builder = Builder {}
  each_statement(text, (keyword, words) => {
    invariant builder.knows_texts()

    if keyword is :bond { builder.add_bond(parse_spelling(words)) }
    if keyword is :flux { builder.add_flux(words) }
  })

  // These are read once all the bonds are known, so that the lines can come in any order.
  each_statement(text, (keyword, words) => {
    invariant builder.knows_texts()

    match keyword {
      :bond | :flux => {}
      :pin => builder.add_pin(parse_spelling(words))
      :allow => builder.add_allowance(words)
    }
  })

  if builder.network.bonds.is_empty() { fail NoBonds {} }
  builder.network
}
