// Numbers the different states of one layer of a sweep. A state is a fixed number of words, and all
// of them share one list, since a Map would allocate memory for each of millions of keys.
import splitmix

const empty: u32 = 0xffff_ffff

pub type States {
  pub readonly width: Size,
  pub readonly size: Size = 0,
  words: List<u64> = [],
  // A hash table of the states' numbers, with linear probing. Its size is a power of two.
  buckets: List<u32>,
}
  claim @size <= empty and @words.size == @size * @width
  claim @buckets.size > 0
  claim every bucket in @buckets { bucket == empty or bucket < @size }
  // Nothing was in the first state's way, so a search for it ends at once.
  claim @size == 0 or @buckets.get(home_bucket(@words[..@width], @buckets.size)) == 0

// The state that has this number, or no words if there's none.
pub spec fn States.state(self, number: Int) -> [u64] {
  opaque

  claim result.size == if 0 <= number < @size { @width } else { 0 }

  if 0 <= number < @size { @words[number * @width..(number + 1) * @width] } else { [] }
}

// Whether this has all the states that `earlier` has, with the same numbers, and hasn't given the
// first of them a second number. Another state that got two would only cost time.
pub spec fn States.grew_from(self, earlier: States) -> Bool {
  @width == earlier.width
    and @size >= earlier.size
    and (every number in max(earlier.size, 1)..@size { @state(number) != @state(0) })
    and every number in 0..earlier.size { @state(number) == earlier.state(number) }
}

fn buckets_for(capacity: Size) -> Int { 1 << (capacity + capacity / 4).bit_width() }

// Makes room for up to `capacity` states of `width` words each.
pub fn States.new(width: Size, capacity: Size) -> States {
  claim result.size == 0 and result.width == width

  States { width, buckets: List.filled(buckets_for(capacity), empty) }
}

pub fn States.bytes(self) -> Int { 8 * @words.size + 4 * @buckets.size }

// The most memory that such a table can take as it's filled. Its words are held twice while they
// move to a larger block.
pub fn most_bytes(width: Size, capacity: Size) -> Int {
  2 * 8 * width * capacity + 4 * buckets_for(capacity)
}

pub fn States.get(self, number: Size) -> [u64] {
  claim if number < @size { result == @state(number) and result.size == @width }

  @words[number * @width..(number + 1) * @width]
}

fn hash(state: [u64]) -> u64 {
  var mixed: u64 = 0
  for word in state { mixed = splitmix.mix(mixed ^ word) }
  mixed
}

fn home_bucket(state: [u64], bucket_count: Size) -> Int {
  require bucket_count > 0
  claim never panics

  Int(hash(state) & u64(bucket_count - 1))
}

// Returns the state's number, and gives it the next one if it's new.
pub fn States.add(edit self, state: [u64]) -> u32 {
  require state.size == @width
  claim result < @size and @state(result) == state
  claim @grew_from(old self)
  claim @size == max(old @size, Int(result) + 1) and result <= old @size

  mask = @buckets.size - 1
  var at = home_bucket(state, @buckets.size)
  while @buckets[at] != empty {
    invariant if @size > 0 and state == @words[..@width] { @buckets.get(at) == 0 }

    if @get(@buckets[at]) == state { return @buckets[at] }
    at = (at + 1) & mask
  }

  // One bucket has to stay empty, or a search could go on forever.
  if @size >= min(mask, Int(empty)) { panic("a layer has more states than it has room for") }
  @buckets[at] = u32(@size)
  @words.extend(state)
  @size += 1
  @buckets[at]
}

// Starts to load what `add` will read for each of these states, which lie end to end. A wide layer
// doesn't fit in the cache, and this lets the waits for memory overlap.
pub fn States.prefetch(self, batch: [u64]) {
  for state in batch.chunks(@width) { @buckets.prefetch(home_bucket(state, @buckets.size)) }
  for state in batch.chunks(@width) {
    @words.prefetch(Int(@buckets[home_bucket(state, @buckets.size)]) * @width)
  }
}

type Word = u64 where it < 4  // With so few, the same state often comes up again.

test "states are numbered as a plain list would number them" (pairs: List<(Word, Word)>) {
  var states = States(2, pairs.size), seen = List<(Word, Word)>()
  for pair in pairs {
    seen.push_unique(pair)
    number = states.add([pair.0, pair.1])
    expect seen.find(pair) == Int(number) and states.get(number) == [pair.0, pair.1]
  }

  expect states.size == seen.size
}

test "a table can be filled to its capacity" {
  capacity = each(0..70)
  var states = States(1, capacity)
  for number in 0..capacity { expect states.add([u64(number)]) == number }
}
