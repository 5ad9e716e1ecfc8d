// The texts of networks whose counts are known.

// All 8 of its arrangements have no defects.
pub const ring = "bond a b\nbond b c\nbond c a 1 0 0\n"

// It has 3 arrangements with no defects, 7 with one, 5 with two and 1 with three.
pub const ring_with_tail =
  "bond a b\nbond b c\nbond c d\nbond d a\nbond a e\npin a e\nallow b 1\nallow c 1\n"

// Two separate bonds, which have one arrangement for each number of defects from 0 to 3.
pub const two_pairs = "bond a b\nbond c d\nallow a 1\nallow c 1\nallow d 0\n"

// The cubic cell of ice Ic, which has 90 arrangements with no defects.
pub const cubic_cell = """
  bond O1 O3
  bond O2 O3
  bond O1 O4 -1 -1 0
  bond O2 O4
  bond O3 O5
  bond O4 O5 0 1 0
  bond O3 O6
  bond O4 O6 1 0 0
  bond O1 O7 -1 0 -1
  bond O2 O7 0 0 -1
  bond O5 O7
  bond O6 O7 -1 0 0
  bond O1 O8 0 -1 -1
  bond O2 O8 0 0 -1
  bond O5 O8 0 -1 0
  bond O6 O8

  """

// Square ice on an n by n torus.
pub fn torus(n: Int) -> Text {
  var text = ""
  for x in 0..n {
    for y in 0..n {
      text.add("bond {x}.{y} {(x + 1) % n}.{y} {(x + 1) / n} 0 0\n")
      text.add("bond {x}.{y} {x}.{(y + 1) % n} 0 {(y + 1) / n} 0\n")
    }
  }

  text
}

// An n by n patch of square ice whose hydrogens are pinned inward at the sides, and outward at the
// top and the bottom.
pub fn domain_wall(n: Int) -> Text {
  var text = ""
  for x in 0..=n {
    for y in 0..=n {
      if y > 0 { text.add("bond {x}.{y} {x + 1}.{y}\n") }
      if x > 0 { text.add("bond {x}.{y} {x}.{y + 1}\n") }
    }
  }

  for k in 1..=n {
    text.add("pin 1.{k} 0.{k}\npin {n}.{k} {n + 1}.{k}\n")
    text.add("pin {k}.0 {k}.1\npin {k}.{n + 1} {k}.{n}\n")
  }

  text
}

// A cage with a ring of n oxygens at each end, and 2n pentagons between them.
pub fn barrel(n: Int) -> Text {
  var text = ""
  for k in 0..n {
    next = (k + 1) % n
    text.add("bond a{k} a{next}\nbond a{k} b{k}\nbond b{k} c{k}\n")
    text.add("bond c{k} b{next}\nbond c{k} d{k}\nbond d{k} d{next}\n")
  }

  text
}

// The bonds of the orthorhombic cell of ice Ih, as two of its 8 oxygens and the second one's shift.
const ih_bonds: List<(Int, Int, [Int; 3])> = [
  (0, 1, [0, 0, 0]),
  (0, 5, [0, 0, -1]),
  (0, 7, [-1, 0, -1]),
  (0, 7, [0, 0, -1]),
  (1, 4, [0, 0, 0]),
  (1, 6, [-1, 0, 0]),
  (1, 6, [0, 0, 0]),
  (2, 3, [0, 0, 0]),
  (2, 5, [0, 0, -1]),
  (2, 5, [1, 0, -1]),
  (2, 7, [0, 1, -1]),
  (3, 4, [0, 0, 0]),
  (3, 4, [1, 0, 0]),
  (3, 6, [0, 1, 0]),
  (4, 5, [0, 0, 0]),
  (6, 7, [0, 0, 0]),
]

// A block of ice Ih that has this many cells along each axis, and wraps along the axes that say so.
// An oxygen's name is its cell and its place there, as in 2.0.1.7.
pub fn ice_ih(cells: [Int; 3], wraps: [Bool; 3] = [true, true, true]) -> Text {
  var text = ""
  for at in 0..cells[0] * cells[1] * cells[2] {
    from = [at % cells[0], at / cells[0] % cells[1], at / cells[0] / cells[1]]
    for (first, second, step) in ih_bonds {
      to = List.filled_by(3, axis => (from[axis] + step[axis]).floor_mod(cells[axis]))
      shift = List.filled_by(3, axis => (from[axis] + step[axis]).floor_div(cells[axis]))
      if [0, 1, 2].any(axis => shift[axis] != 0 and not wraps[axis]) { continue }
      text.add("bond {from[0]}.{from[1]}.{from[2]}.{first} {to[0]}.{to[1]}.{to[2]}.{second}")
      text.add(" {shift[0]} {shift[1]} {shift[2]}\n")
    }
  }

  text
}
