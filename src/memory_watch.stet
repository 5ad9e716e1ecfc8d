// Tells the user when a sweep is getting large, so that she can stop one that won't fit.

const gigabyte = 1_000_000_000

pub data MemoryWatch { next_warning: Int = 1 }

// If this need is past 1 GB, and is double any that was returned before, this returns it in whole
// gigabytes.
pub fn MemoryWatch.check(edit self, bytes: Size) -> Int? {
  gigabytes = bytes / gigabyte
  if gigabytes < @next_warning { return none }
  @next_warning = 2 * gigabytes
  gigabytes
}

test "there's a warning at 1 GB, and each time that the need doubles" {
  var watch = MemoryWatch {}, warnings = List<Int>()
  for layers in 1..=100 {
    if watch.check(layers * 96_000_000) is some(gigabytes) { warnings.push(gigabytes) }
  }

  expect warnings == [1, 2, 4, 8]
}
