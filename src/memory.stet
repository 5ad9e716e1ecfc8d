// How a run tells of its memory, so that the user can stop one that won't fit.
//
// Each part of a run that can grow large takes an `on_need`, and calls it with a `Need` as it
// grows. That only informs. A sweep that can be given up takes a `check_limit` too. It calls that
// with the most bytes that it may take to go on, and stops if the call fails.

// The least memory that's known to be needed. During a sweep, `decided` is how many bonds that has
// come to. Otherwise the need is the whole network's.
pub data Need { bytes: Size, decided: Size? = none }

// Adds memory that's held meanwhile.
pub fn Need.plus(self, held: Int) -> Need { Need { ..self, bytes: @bytes + held } }

pub fn ignore_need(_need: Need) {}

pub fn no_limit(_bytes: Int) {}

const gigabyte = 1_000_000_000

// Follows the needs of a run on a network with this many bonds.
pub data MemoryWatch { bond_count: Size, next_warning: Int = 1 }

// Returns a warning if this need is past 1 GB, and is double any that was warned of before.
pub fn MemoryWatch.warning(edit self, need: Need) -> LogLine? {
  // A run holds up to about a tenth more than it needs, in blocks that are rounded up or freed.
  gigabytes = (need.bytes + need.bytes / 10) / gigabyte
  if gigabytes < @next_warning { return none }
  @next_warning = 2 * gigabytes
  decided = need.decided else @bond_count
  "the first {decided} of {@bond_count} bonds need over {gigabytes} GB of memory"
}

test "there's a warning at 1 GB, and each time that the need doubles" {
  var watch = MemoryWatch { bond_count: 100 }, warnings = List<Text>()
  for decided in 1..=100 {
    need = Need { bytes: decided * 96_000_000, decided }
    if watch.warning(need) is some(warning) { warnings.push("{warning}") }
  }

  expect warnings == [
    "the first 10 of 100 bonds need over 1 GB of memory",
    "the first 19 of 100 bonds need over 2 GB of memory",
    "the first 38 of 100 bonds need over 4 GB of memory",
    "the first 76 of 100 bonds need over 8 GB of memory",
  ]
}

test "a need that's just short of 1 GB is warned of, since the run then holds that much" {
  var watch = MemoryWatch { bond_count: 7 }
  expect watch.warning(Need { bytes: 900_000_000 }) is none
  expect watch.warning(Need { bytes: 920_000_000 }) is some(warning)
    and "{warning}" == "the first 7 of 7 bonds need over 1 GB of memory"
}
