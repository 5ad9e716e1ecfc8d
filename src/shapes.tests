// The texts of networks whose counts are known.

// Square ice on an n by n torus.
pub fn torus(n: Int) -> Text {
  var text = ""
  for x in 0..n {
    for y in 0..n {
      text.add("bond {x}.{y} {(x + 1) % n}.{y} {(x + 1) / n} 0 0\n")
      text.add("bond {x}.{y} {x}.{(y + 1) % n} 0 {(y + 1) / n} 0\n")
    }
  }

  text
}

// An n by n patch of square ice whose hydrogens are pinned inward at the sides, and outward at the
// top and the bottom.
pub fn domain_wall(n: Int) -> Text {
  var text = ""
  for x in 0..=n {
    for y in 0..=n {
      if y > 0 { text.add("bond {x}.{y} {x + 1}.{y}\n") }
      if x > 0 { text.add("bond {x}.{y} {x}.{y + 1}\n") }
    }
  }

  for k in 1..=n {
    text.add("pin 1.{k} 0.{k}\npin {n}.{k} {n + 1}.{k}\n")
    text.add("pin {k}.0 {k}.1\npin {k}.{n + 1} {k}.{n}\n")
  }

  text
}

// A cage with a ring of n oxygens at each end, and 2n pentagons between them.
pub fn barrel(n: Int) -> Text {
  var text = ""
  for k in 0..n {
    next = (k + 1) % n
    text.add("bond a{k} a{next}\nbond a{k} b{k}\nbond b{k} c{k}\n")
    text.add("bond c{k} b{next}\nbond c{k} d{k}\nbond d{k} d{next}\n")
  }

  text
}
