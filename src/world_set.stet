// A set of worlds, as a bit vector. World number w is bit w % 64 of word w / 64.
//
// There's no complement. Every set is cut down from a full one, so the spare bits of the last word
// stay clear.

pub type WorldSet { words: List<u64> }

// Returns the set of the worlds in 0..count.
pub fn WorldSet.full(count: Size) -> WorldSet {
  claim every world: Int { result.has(world) == (0 <= world < count) }

  var words = List.filled(count / 64, u64.max_value())
  if count % 64 != 0 { words.push((u64(1) << (count % 64)) - 1) }
  WorldSet { words }
}

pub inline fn WorldSet.has(self, world: Int) -> Bool {
  0 <= world < 64 * @words.size and (@words[world / 64] >> (world % 64)) & 1 == 1
}

pub simd fn WorldSet.count(self) -> Int { @words.sum(word => word.count_ones()) }

pub fn WorldSet.is_empty(self) -> Bool { @words.all(word => word == 0) }

// Equal sets have the same fingerprint, and different ones almost never do.
pub fn WorldSet.fingerprint(self) -> u64 {
  factor = u64(0x9e37_79b9_7f4a_7c15)  // This is 2^64 over the golden ratio.
  var sum = u64(0)
  for at, word in @words {
    salted = word ^ (u64(at) *% factor)
    sum = sum +% ((salted *% factor) ^ salted.mul_high(factor))
  }

  sum
}

pub fn WorldSet.intersection(self, other: WorldSet) -> WorldSet {
  claim every world: Int { result.has(world) == (@has(world) and other.has(world)) }

  @combine(other, (ours, theirs) => ours & theirs)
}

pub fn WorldSet.union(self, other: WorldSet) -> WorldSet {
  claim every world: Int { result.has(world) == (@has(world) or other.has(world)) }

  @combine(other, (ours, theirs) => ours | theirs)
}

pub fn WorldSet.without(self, other: WorldSet) -> WorldSet {
  claim every world: Int { result.has(world) == (@has(world) and not other.has(world)) }

  @combine(other, (ours, theirs) => ours & ~theirs)
}

inline fn WorldSet.combine(self, other: WorldSet, merge: fn(u64, u64) -> u64) -> WorldSet {
  require other.words.size == @words.size

  WorldSet { words: List.filled_by(@words.size, at => merge(@words[at], other.words[at])) }
}

// The worlds that a loop has yet to visit: the bits of `bits`, which came from word `at`, and all
// those of later words.
pub type Members { words: [u64], at: Int, bits: u64 }

// Gives the worlds in rising order. A word with none costs one test for all 64 of its bits.
pub inline fn WorldSet.members(self) -> Members {
  claim every world: Int { result.has(world) == @has(world) }

  Members { words: @words, at: -1, bits: 0 }
}

pub spec fn Members.has(self, world: Int) -> Bool {
  if world.floor_div(64) == @at { return has_bit(@bits, world.floor_mod(64)) }
  0 <= world < 64 * @words.size and world / 64 > @at and has_bit(@words[world / 64], world % 64)
}

pub spec fn Members.is_within(self, set: WorldSet) -> Bool {
  every world: Int {
    if @has(world) { set.has(world) }
  }
}

pub spec fn Members.has_passed(self, world: Int, set: WorldSet) -> Bool {
  set.has(world) and not @has(world)
}

pub Members is Iterator {
  inline fn next(edit self) -> Int? {
    claim if result is some(world) {
      (old self).has(world)
    } else {
      every world: Int { not (old self).has(world) }
    }

    claim every world: Int { @has(world) == ((old self).has(world) and result != world) }

    while @bits == 0 {
      invariant every world: Int { @has(world) == (old self).has(world) }

      if @at + 1 >= @words.size { return none }
      @at += 1
      @bits = @words[@at]
    }

    64 * @at + take_lowest(edit @bits)
  }
}

// Clears the lowest bit that's set, and returns its position.
inline fn take_lowest(edit bits: u64) -> Int {
  require bits != 0
  claim 0 <= result < 64 and has_bit(old bits, result) by bits
  claim every bit in 0..64 {
    has_bit(bits, bit) == (has_bit(old bits, bit) and bit != result)
  } by bits

  lowest = bits.trailing_zeros()
  bits &= bits - 1
  lowest
}

// Returns the lowest-numbered world that passes the test.
pub inline fn WorldSet.first_where(self, passes: pure fn(Int) -> Bool) -> Int? {
  claim if result is some(world) {
    @has(world) and passes(world)
  } else {
    every world: Int { not (@has(world) and passes(world)) }
  }

  for world in @members() {
    invariant every other: Int {
      if _rest.has(other) { @has(other) }
    }

    invariant every other: Int {
      if @has(other) and not _rest.has(other) { not passes(other) }
    }

    if passes(world) { return world }
  }

  none
}

pub fn WorldSet.first(self) -> Int? { @first_where(_ => true) }

pub inline fn WorldSet.filter(self, passes: pure fn(Int) -> Bool) -> WorldSet {
  claim every world: Int { result.has(world) == (@has(world) and passes(world)) }

  var words = List.filled(@words.size, u64(0))
  for at, word in @words {
    invariant every world in 0..64 * at {
      has_bit(words[world / 64], world % 64) == (@has(world) and passes(world))
    }

    words[at] = filter_word(word, 64 * at, passes)
  }

  WorldSet { words }
}

// The word's lowest bit is world `first`. Neither loop branches on the test, which would often be
// mispredicted.
inline fn filter_word(word: u64, first: Int, passes: pure fn(Int) -> Bool) -> u64 {
  claim every world in first..first + 64 {
    has_bit(result, world - first) == (has_bit(word, world - first) and passes(world))
  }

  var kept = u64(0)
  if word == u64.max_value() {
    for bit in 0..64 {
      invariant every world in first..first + 64 {
        has_bit(kept, world - first) == (world < first + bit and passes(world))
      }

      kept = with_bit_if(kept, bit, passes(first + bit))
    }

    return kept
  }

  var rest = word
  while rest != 0 {
    invariant every bit in 0..64 {
      if has_bit(rest, bit) { has_bit(word, bit) }
    }

    invariant every world in first..first + 64 {
      has_bit(kept, world - first)
        == (has_bit(word, world - first) and not has_bit(rest, world - first) and passes(world))
    }

    bit = take_lowest(edit rest)
    kept = with_bit_if(kept, bit, passes(first + bit))
  }

  kept
}

inline fn with_bit_if(word: u64, bit: Int, is_set: Bool) -> u64 {
  require 0 <= bit < 64
  claim every other in 0..64 {
    has_bit(result, other) == (has_bit(word, other) or (is_set and other == bit))
  } by bits

  word | (u64(is_set) << bit)
}

pub fn WorldSet.list(self) -> List<Int> { @members().list() }

// Filters on all cores. `judge` is given the worlds of `word_count` words at a time, and returns 1
// for each that's to be kept and 0 for each other.
pub fn WorldSet.filter_batches<E>(
  self,
  word_count: Size,
  judge: pure fn([Int]) -> List<Int> fails E,
) -> WorldSet {
  var words = @words
  words.parallel_chunks(word_count, (start, edit part) => {
    var worlds = List<Int>()
    bits = Members { words: part, at: -1, bits: 0 }
    for bit in bits { worlds.push(64 * start + bit) }
    part.fill(0)
    for at, verdict in judge(worlds) {
      part[worlds[at] / 64 - start] |= u64(verdict) << (worlds[at] % 64)
    }
  })

  WorldSet { words }
}
