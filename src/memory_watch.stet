// Tells the user when a run is getting large, so that she can stop one that won't fit.

const gigabyte = 1_000_000_000

pub data MemoryWatch { next_warning: Int = 1 }

// If this need is past 1 GB, and is double any that was returned before, this returns it in whole
// gigabytes.
pub fn MemoryWatch.check(edit self, bytes: Size) -> Int? {
  // A run holds up to about a tenth more than it needs, in blocks that are rounded up or freed.
  gigabytes = (bytes + bytes / 10) / gigabyte
  if gigabytes < @next_warning { return none }
  @next_warning = 2 * gigabytes
  gigabytes
}

test "there's a warning at 1 GB, and each time that the need doubles" {
  var watch = MemoryWatch {}, warnings = List<Int>()
  for layers in 1..=100 {
    if watch.check(layers * 96_000_000) is some(gigabytes) { warnings.push(gigabytes) }
  }

  expect warnings == [1, 2, 4, 8]
}

test "a need that's just short of 1 GB is warned of, since the run then holds that much" {
  var watch = MemoryWatch {}
  expect watch.check(900_000_000) is none and watch.check(920_000_000) == 1
}
