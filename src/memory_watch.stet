// Tells the user when a sweep is getting large, so that she can stop one that won't fit.

const gigabyte = 1_000_000_000

pub data MemoryWatch { bytes: Int = 0, next_warning: Int = 1 }

// Adds a layer. If the need has passed 1 GB, or has doubled since it was last returned, this
// returns it in whole gigabytes.
pub fn MemoryWatch.add_layer(edit self, bytes: Size) -> Int? {
  @bytes += bytes
  gigabytes = @bytes / gigabyte
  if gigabytes < @next_warning { return none }
  @next_warning = 2 * gigabytes
  gigabytes
}

test "there's a warning at 1 GB, and each time that the need doubles" {
  var watch = MemoryWatch {}, warnings = List<Int>()
  for _ in 0..100 {
    if watch.add_layer(96_000_000) is some(gigabytes) { warnings.push(gigabytes) }
  }

  expect warnings == [1, 2, 4, 8]
}
