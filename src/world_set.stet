// A set of worlds, as a bit vector. World number w is bit w % 64 of word w / 64.
//
// There's no complement. Every set is cut down from a full one, so the spare bits of the last word
// stay clear.

pub type WorldSet { words: List<u64> }

// Returns the set of the worlds in 0..count.
pub fn WorldSet.full(count: Size) -> WorldSet {
  var words = List.filled(count / 64, u64.max_value())
  if count % 64 != 0 { words.push((u64(1) << (count % 64)) - 1) }
  WorldSet { words }
}

pub inline fn WorldSet.has(self, world: Int) -> Bool {
  0 <= world < 64 * @words.size and (@words[world / 64] >> (world % 64)) & 1 == 1
}

pub simd fn WorldSet.count(self) -> Int { @words.sum(word => word.count_ones()) }

pub fn WorldSet.is_empty(self) -> Bool { @words.all(word => word == 0) }

// Equal sets have the same fingerprint, and different ones almost never do.
pub fn WorldSet.fingerprint(self) -> u64 {
  factor = u64(0x9e37_79b9_7f4a_7c15)  // This is 2^64 over the golden ratio.
  var sum = u64(0)
  for at, word in @words {
    salted = word ^ (u64(at) *% factor)
    sum = sum +% ((salted *% factor) ^ salted.mul_high(factor))
  }

  sum
}

pub fn WorldSet.intersection(self, other: WorldSet) -> WorldSet {
  @combine(other, (ours, theirs) => ours & theirs)
}

pub fn WorldSet.union(self, other: WorldSet) -> WorldSet {
  @combine(other, (ours, theirs) => ours | theirs)
}

pub fn WorldSet.without(self, other: WorldSet) -> WorldSet {
  @combine(other, (ours, theirs) => ours & ~theirs)
}

inline fn WorldSet.combine(self, other: WorldSet, merge: fn(u64, u64) -> u64) -> WorldSet {
  require other.words.size == @words.size

  WorldSet { words: List.filled_by(@words.size, at => merge(@words[at], other.words[at])) }
}

// Visits the worlds in rising order.
pub inline fn WorldSet.each<E>(self, visit: fn(Int) fails E) { each_bit(@words, visit) }

// Returns the lowest-numbered world that passes the test.
pub inline fn WorldSet.first_where(self, passes: fn(Int) -> Bool) -> Int? {
  for at, word in @words {
    var rest = word
    while rest != 0 {
      world = 64 * at + rest.trailing_zeros()
      if passes(world) { return world }
      rest &= rest - 1
    }
  }

  none
}

pub fn WorldSet.first(self) -> Int? { @first_where(_ => true) }

pub inline fn WorldSet.filter(self, passes: fn(Int) -> Bool) -> WorldSet {
  var words = List.filled(@words.size, u64(0))
  for at, word in @words {
    // Neither loop branches on the test, which would often be mispredicted.
    var kept = u64(0)
    if word == u64.max_value() {
      for bit in 0..64 { kept |= u64(passes(64 * at + bit)) << bit }
    } else {
      var rest = word
      while rest != 0 {
        bit = rest.trailing_zeros()
        kept |= u64(passes(64 * at + bit)) << bit
        rest &= rest - 1
      }
    }

    words[at] = kept
  }

  WorldSet { words }
}

pub fn WorldSet.list(self) -> List<Int> {
  var worlds = List<Int>()
  @each(world => worlds.push(world))
  worlds
}

// Filters on all cores. `judge` is given the worlds of `word_count` words at a time, and returns 1
// for each that's to be kept and 0 for each other.
pub fn WorldSet.filter_batches<E>(
  self,
  word_count: Size,
  judge: pure fn([Int]) -> List<Int> fails E,
) -> WorldSet {
  var words = @words
  words.parallel_chunks(word_count, (start, edit part) => {
    var worlds = List<Int>()
    each_bit(part, bit => worlds.push(64 * start + bit))
    part.fill(0)
    for at, verdict in judge(worlds) {
      part[worlds[at] / 64 - start] |= u64(verdict) << (worlds[at] % 64)
    }
  })

  WorldSet { words }
}

// A word with no bits set costs one test for all 64 of them.
inline fn each_bit<E>(words: [u64], visit: fn(Int) fails E) {
  for at, word in words {
    var rest = word
    while rest != 0 {
      visit(64 * at + rest.trailing_zeros())
      rest &= rest - 1
    }
  }
}
