// A network of oxygens and the bonds between them, and what the ice rules ask of each oxygen.
import ./flux { FluxRule }

// A fully bonded oxygen has this many bonds. One with fewer is on the surface.
pub const full_bonds = 4

// The end of a bond that its hydrogen is nearer. There's no case for neither or both.
pub type End = first | second

pub fn End.opposite(self) -> End {
  if self is :first { :second } else { :first }
}

// How many cells away an oxygen's periodic image is, along each of the cell's three axes.
pub data Shift { x: Int = 0, y: Int = 0, z: Int = 0 }

pub fn Shift.is_zero(self) -> Bool { self == Shift {} }

// `first` and `second` are positions in the network's oxygens, and `shift` says which image of the
// second one is meant. In a small cell, a bond can join an oxygen to an image of itself.
pub data Bond { first: Size, second: Size, shift: Shift = Shift {}, pin: End? = none }

pub fn Bond.oxygen_at(self, end: End) -> Size {
  if end is :first { @first } else { @second }
}

pub fn Bond.wraps(self) -> Bool { not @shift.is_zero() }

// Whether it's still to be chosen which oxygen gets the hydrogen. A bond to an oxygen's own image
// has two directions like any other, but gives that oxygen one hydrogen in both.
pub fn Bond.is_free(self) -> Bool { @pin is none and @first != @second }

// A number of an oxygen's bonds, or of the hydrogens on them.
pub type UpToFour = Int where 0 <= it <= full_bonds

// `allowance` lists, in rising order, how many hydrogens it may keep close without being a defect.
// A bond to its own image counts as two of its bonds.
pub data Oxygen { name: Text, bond_count: UpToFour, allowance: List<UpToFour> }

pub fn Oxygen.is_on_surface(self) -> Bool { @bond_count < full_bonds }

// `flux` is its flux line, if it has one.
pub data Network { oxygens: List<Oxygen>, bonds: List<Bond>, flux: FluxRule? = none }

pub spec fn Network.is_alike_but_for_pins(self, other: Network) -> Bool {
  @oxygens == other.oxygens
    and @flux == other.flux
    and @bonds.size == other.bonds.size
    and every at, bond in @bonds { other.bonds[at] == Bond { ..bond, pin: other.bonds[at].pin } }
}

pub spec fn Network.with_pin(self, position: Size, end: End) -> Network {
  bond = @bonds.get(position) else return self
  Network { ..self, bonds: @bonds.with_item_at(position, Bond { ..bond, pin: end }) }
}

// What stands between a bond's oxygens when it's written. An arrow points from the oxygen that
// keeps the hydrogen to the one that accepts the bond.
pub table Link | text: Str {
  plain        | "--"
  near_first   | "->"
  near_second  | "<-"
}

// Writes a bond as its two oxygens with a link between them, as in a--b or a->b[1,0,-1].
fn written(first: Str, link: Link, second: Str, shift: Shift) -> Text {
  cells = if shift.is_zero() { "" } else { "[{shift.x},{shift.y},{shift.z}]" }
  "{first}{link.text}{second}{cells}"
}

pub fn Network.bond_text(self, bond: Bond, link: Link) -> Text {
  claim result.starts_with("{@oxygens[bond.first].name}{link.text}{@oxygens[bond.second].name}")

  written(@oxygens[bond.first].name, link, @oxygens[bond.second].name, bond.shift)
}

// Whether a bond's text, with any link, can't be taken for another bond's.
pub spec fn Network.has_distinct_texts(self) -> Bool {
  every at, bond in @bonds {
    every earlier in 0..at {
      every link: Link, other: Link { @bond_text(bond, link) != @bond_text(@bonds[earlier], other) }
    }
  }
}

// How many ends of these bonds are at this oxygen.
pub spec fn ends_at(bonds: [Bond], oxygen: Int) -> Int {
  bonds.sum(bond => Int(bond.first == oxygen) + Int(bond.second == oxygen))
}

// Whether each oxygen has the bonds that it says it has, and must keep exactly two hydrogens if
// that's four.
pub spec fn Network.has_ice_rule(self) -> Bool {
  (every bond in @bonds { bond.first < @oxygens.size and bond.second < @oxygens.size })
    and every at, oxygen in @oxygens {
      oxygen.bond_count == ends_at(@bonds, at)
        and (oxygen.bond_count < 4 or oxygen.allowance == [2])
    }
}

// A water molecule keeps two hydrogens, and each bond that it lacks lets one of them dangle.
pub table water_allowance(bond_count: UpToFour) -> List<UpToFour> {
  0 => [0]
  1 => [0, 1]
  2 => [0, 1, 2]
  3 => [1, 2]
  4 => [2]
}

// It may keep a number of its bonds' hydrogens just if the rest of its two can dangle.
claim every bond_count: UpToFour, kept: UpToFour {
  water_allowance(bond_count).has(kept) == (kept <= bond_count and 0 <= 2 - kept <= 4 - bond_count)
}
