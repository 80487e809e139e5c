// A set of worlds, as a bit vector. World number w is bit w % 32 of the word whose place is w / 32.
//
// A set lists its words' places, in rising order, so it can leave out the words that have no
// worlds. The sets that are cut down from it share that list, and only those can be combined.
// A *slot* is a position in the bits that are stored, and stands for the same world in all of them.
import masks { bitmask_x32 }
import ./batch { batch_size }

part proofs/world_set

pub const word_bits = 32

// A core filters this many words at a time.
pub const chunk_words = 4096

pub type WorldSet { pub readonly places: Frozen<Places>, pub readonly words: List<u32> }
  claim @words.size == @places.size
  claim is_rising(@places)

pub type Places = List<u32> where every at in 1..it.size { it[at - 1] < it[at] }

pub spec fn is_rising(places: [u32]) -> Bool {
  every later in 0..places.size {
    every at in 0..later { places[at] < places[later] }
  }
}

// Whether the word at this place has the world's bit set.
pub spec fn is_in_word(world: Int, place: u32, word: u32) -> Bool {
  0 <= world - 32 * place < 32 and has_bit(word, world - 32 * place)
}

// This is what a set means. `has` gives the same answer by a binary search.
pub spec fn WorldSet.contains(self, world: Int) -> Bool {
  any at in 0..@words.size { is_in_word(world, @places[at], @words[at]) }
}

// These two are `is_set` and `world_in`, for any number.
pub spec fn WorldSet.has_slot(self, slot: Int) -> Bool {
  0 <= slot < 32 * @words.size and has_bit(@words[slot / 32], slot % 32)
}

pub spec fn WorldSet.world_of(self, slot: Int) -> Int {
  if 0 <= slot < 32 * @words.size { 32 * @places[slot / 32] + slot % 32 } else { -1 }
}

// Whether each slot stands for the same world in both sets.
pub spec fn WorldSet.lines_up_with(self, other: WorldSet) -> Bool { @places == other.places }

// Whether the other set stores every word that this one does, as it would if this was compacted.
pub spec fn WorldSet.is_stored_within(self, other: WorldSet) -> Bool {
  every at in 0..@places.size { other.places.has(@places[at]) }
}

pub spec fn WorldSet.is_subset_of(self, other: WorldSet) -> Bool {
  every world: Int {
    if @contains(world) { other.contains(world) }
  }
}

pub spec fn WorldSet.is_cut_from(self, other: WorldSet) -> Bool {
  @lines_up_with(other) and @is_subset_of(other)
}

pub fn WorldSet.new(take places: Places, take words: List<u32>) -> WorldSet {
  require words.size == places.size
  claim result.places.value == places and result.words == words

  WorldSet { places: Frozen.of(places), words }
}

// Returns the set of the worlds in 0..count.
pub fn WorldSet.full(count: Size) -> WorldSet {
  claim every slot: Int { result.is_set(slot) == (0 <= slot < count) }
  claim every slot in 0..count { result.world_in(slot) == slot }
  claim every world: Int { result.contains(world) == (0 <= world < count) }

  var words = List.filled(count / 32, u32.max_value())
  if count % 32 != 0 { words.push((u32(1) << (count % 32)) - 1) }
  WorldSet { places: Frozen.of(List.filled_by(words.size, at => u32(at))), words }
}

pub fn WorldSet.single(world: Int) -> WorldSet {
  claim every other: Int { result.contains(other) == (other == world) }

  WorldSet { places: Frozen.of([u32(world / 32)]), words: [u32(1) << (world % 32)] }
}

pub inline fn WorldSet.is_set(self, slot: Int) -> Bool {
  0 <= slot < 32 * @words.size and (@words[slot / 32] >> (slot % 32)) & 1 == 1
}

pub inline fn WorldSet.world_in(self, slot: Int) -> Int { world_at(@places[slot / 32], slot % 32) }

pub inline fn world_at(place: u32, bit: Int) -> Int { 32 * Int(place) + bit }

pub fn WorldSet.has(self, world: Int) -> Bool {
  claim result == @contains(world)

  slot = 32 * @places.partition_point(place => place < world / 32) + world % 32
  @is_set(slot) and @world_in(slot) == world
}

pub simd fn WorldSet.count(self) -> Int {
  claim if result == 0 {
    every world: Int { not @contains(world) }
  }

  @words.sum(word => word.count_ones())
}

pub simd fn WorldSet.is_empty(self) -> Bool {
  claim result == every world: Int { not @contains(world) }

  proof words_have_worlds(self)
  @words.all(word => word == 0)
}

pub fn WorldSet.compacted(take self) -> WorldSet {
  claim result.is_compacted_from(self)

  @compact_copy() else self
}

pub spec fn WorldSet.is_compacted_from(self, other: WorldSet) -> Bool {
  @is_stored_within(other) and every world: Int { @contains(world) == other.contains(world) }
}

// Returns the same worlds without the empty words, if there are enough of those to matter.
pub simd fn WorldSet.compact_copy(self) -> WorldSet? {
  claim if result is some(compact) { compact.is_compacted_from(self) }

  count = @words.count(word => word != 0)
  if 4 * count > 3 * @words.size { return none }

  var places = List.filled(count + 1, u32(0)), words = List.filled(count + 1, u32(0)), kept = 0
  for at, word in @words {
    invariant kept == @words[..at].count(each => each != 0) and kept <= count
    invariant is_packing(places[..kept], words[..kept], self, at)

    (places[kept], words[kept]) = (@places[at], word)
    kept += Int(word != 0)
  }

  places.truncate(count)
  words.truncate(count)
  prove is_packing(places, words, self, @words.size)
  WorldSet { places: Frozen.of(places), words }
}

// Keeps just the worlds that are in the other set, or just those that aren't.
pub fn WorldSet.narrow(edit self, other: WorldSet, is_in: Bool) {
  require other.words.size == @words.size
  proved require @lines_up_with(other)
  claim every slot: Int {
    @is_set(slot) == ((old self).is_set(slot) and other.is_set(slot) == is_in)
  }

  claim @lines_up_with(old self)
  claim every world: Int {
    @contains(world) == ((old self).contains(world) and other.contains(world) == is_in)
  }

  narrow_words(edit @words, other.words, is_in)
}

pub simd fn narrow_words(edit words: [u32], others: [u32], is_in: Bool) {
  require others.size == words.size
  claim every at in 0..words.size {
    words[at] == (old words)[at] & if is_in { others[at] } else { ~others[at] }
  }

  for at, edit word in words {
    word &= if is_in { others[at] } else { ~others[at] }
  }
}

pub fn WorldSet.clear(edit self) {
  claim every slot: Int { not @is_set(slot) }
  claim @lines_up_with(old self) and every world: Int { not @contains(world) }

  @words.fill(0)
}

pub fn WorldSet.unset(edit self, slot: Int) {
  claim @lines_up_with(old self)
  claim every other: Int {
    @is_set(other) == ((old self).is_set(other) and other != slot)
  }

  @words[slot / 32] &= ~(u32(1) << (slot % 32))
}

pub fn WorldSet.without(self, other: WorldSet) -> WorldSet {
  proved require @lines_up_with(other)
  claim result.lines_up_with(self)
  claim every world: Int {
    result.contains(world) == (@contains(world) and not other.contains(world))
  }

  var rest = copy self
  rest.narrow(other, false)
  rest
}

// Returns the worlds that are also in a set that this one was compacted from.
pub simd fn WorldSet.shared_with(self, earlier: WorldSet) -> WorldSet {
  proved require @is_stored_within(earlier)
  claim result.lines_up_with(self)
  claim every world: Int {
    result.contains(world) == (@contains(world) and earlier.contains(world))
  }

  if earlier.words.size == @words.size {
    proof same_size_lines_up(self, earlier)
    return @masked(copy earlier.words)
  }

  @masked(earlier.words_at(@places))
}

// Returns the word at each of the places.
inline fn WorldSet.words_at(self, wanted: [u32]) -> List<u32> {
  proved require is_rising(wanted) and every at in 0..wanted.size { @places.has(wanted[at]) }
  claim result.size == wanted.size
  claim every number in 0..wanted.size {
    every at in 0..@words.size {
      if @places[at] == wanted[number] { result[number] == @words[at] }
    }
  }

  // A word's position is its place less the places that were skipped, which seldom changes.
  (places, words) = (@places[..], @words[..])
  var found = List.filled(wanted.size, u32(0)), at: Size = 0, skipped = 0
  for number, place in wanted {
    invariant if number == 0 { at == 0 } else { places.get(at) == wanted[number - 1] }

    if places.get(place - skipped) != place { skipped = place - seek(places, at, place) }
    at = place - skipped
    found[number] = words[at]
  }

  found
}

// Returns the first position from `start` on whose place is at least this one. It's quick if that's
// nearby.
pub fn seek(places: [u32], start: Size, place: Int) -> Size {
  proved require is_rising(places)
  claim start <= result <= places.size
  claim every at in start..places.size { (at < result) == (places[at] < place) }

  var low = start, step = 1
  while low + step < places.size and places[low + step] < place {
    invariant step >= 1 and (low == start or (start < low < places.size and places[low] < place))

    low += step
    step *= 2
  }

  low + places[low..min(low + step, places.size)].partition_point(other => other < place)
}

// The slots that a loop has yet to visit: the bits of `bits`, which came from word `at`, and all
// those of later words.
pub type Slots { words: [u32], at: Int, bits: u32 }

// Gives the slots that are set, in rising order. A word with none costs one test for all 32 of its
// bits.
pub inline fn WorldSet.slots(self) -> Slots {
  claim every slot: Int { result.is_set(slot) == @is_set(slot) }

  Slots { words: @words, at: -1, bits: 0 }
}

pub spec fn Slots.is_set(self, slot: Int) -> Bool {
  if slot.floor_div(32) == @at { return has_bit(@bits, slot.floor_mod(32)) }
  0 <= slot < 32 * @words.size and slot / 32 > @at and has_bit(@words[slot / 32], slot % 32)
}

pub Slots is Iterator {
  inline fn next(edit self) -> Int? {
    claim if result is some(slot) {
      (old self).is_set(slot)
    } else {
      every slot: Int { not (old self).is_set(slot) }
    }

    claim every slot: Int {
      @is_set(slot) == ((old self).is_set(slot) and result != slot)
    }

    while @bits == 0 {
      invariant every slot: Int { @is_set(slot) == (old self).is_set(slot) }

      if @at + 1 >= @words.size { return none }
      @at += 1
      @bits = @words[@at]
    }

    32 * @at + take_lowest(edit @bits)
  }
}

// Clears the lowest bit that's set, and returns its position.
inline fn take_lowest(edit bits: u32) -> Int {
  require bits != 0
  claim 0 <= result < 32 and has_bit(old bits, result) by bits
  claim every bit in 0..32 { bit >= result or not has_bit(old bits, bit) } by bits
  claim every bit in 0..32 {
    has_bit(bits, bit) == (has_bit(old bits, bit) and bit != result)
  } by bits

  lowest = bits.trailing_zeros()
  bits &= bits - 1
  lowest
}

// Returns the lowest-numbered world that passes the test.
pub inline fn WorldSet.first_where(self, passes: pure fn(Int) -> Bool) -> Int? {
  claim if result is some(world) {
    @contains(world) and passes(world)
  } else {
    every world: Int { not (@contains(world) and passes(world)) }
  }

  for at, word in @words {
    for bit in bits_of(word) {
      invariant every world in 32 * @places[at]..32 * @places[at] + _rest.upcoming {
        not (is_in_word(world, @places[at], word) and passes(world))
      }

      if passes(world_at(@places[at], bit)) { return world_at(@places[at], bit) }
    }
  }

  none
}

pub fn WorldSet.first(self) -> Int? {
  claim if result is some(world) {
    @contains(world)
  } else {
    every world: Int { not @contains(world) }
  }

  @first_where(_ => true)
}

pub fn WorldSet.last(self) -> Int? {
  claim if result is some(world) { @contains(world) }

  at = try @words.find_last_where(word => word != 0)
  for slot in reverse 32 * at..32 * at + 32 {
    if @is_set(slot) { return @world_in(slot) }
  }

  none
}

// The bits of a word that a loop has yet to visit. They start at `upcoming`, which is 32 at the
// end.
pub type Bits {
  rest: u32,
  pub readonly word: ProofOnly<u32>,
  pub readonly upcoming: ProofOnly<Int>,
}
  claim @upcoming == 32 or (0 <= @upcoming < 32 and has_bit(@word, @upcoming))
  claim every bit in 0..32 {
    has_bit(@rest, bit) == (has_bit(@word, bit) and bit >= @upcoming)
  }

// The first bit that's set from this one on, or else 32.
pub spec fn next_bit(word: u32, from: Int) -> Int {
  opaque

  decreases 32 - from
  claim min(from, 32) <= result <= 32 and (result == 32 or has_bit(word, result))
  claim every bit in from..result { not has_bit(word, bit) }

  if from >= 32 { 32 } else if has_bit(word, from) { from } else { next_bit(word, from + 1) }
}

// Gives the bits that are set, in rising order.
pub inline fn bits_of(word: u32) -> Bits {
  Bits { rest: word, word: proof_only(word), upcoming: proof_only(next_bit(word, 0)) }
}

pub Bits is Iterator {
  inline fn next(edit self) -> Int? {
    claim @word == old @word
    claim if result is some(bit) {
      bit == old @upcoming and bit < 32 and @upcoming == next_bit(@word, bit + 1)
    } else {
      old @upcoming == 32 and @upcoming == 32
    }

    if @rest == 0 { return none }
    bit = take_lowest(edit @rest)
    @upcoming = proof_only(next_bit(@word, bit + 1))
    bit
  }
}

// Returns the worlds whose bits are also set in the masks, of which there's one for each word.
pub simd fn WorldSet.masked(self, take masks: List<u32>) -> WorldSet {
  require masks.size == @words.size
  claim result.lines_up_with(self)
  claim every at in 0..@words.size { result.words[at] == masks[at] & @words[at] }

  for at, edit mask in masks { mask &= @words[at] }
  WorldSet { places: @places, words: masks }
}

// Returns the set that has these words in place of this one's.
pub fn WorldSet.with_words(self, take words: List<u32>) -> WorldSet {
  require words.size == @words.size

  WorldSet { places: @places, words }
}

// `remove` is given the position of a chunk of `size` words, and clears bits in them, on all cores.
pub inline fn WorldSet.remove_chunks(edit self, size: Size, remove: pure fn(Int, edit [u32])) {
  @words.parallel_chunks(size, remove)
}

// The word's lowest bit is world `first`. Neither loop branches on the test, which would often be
// mispredicted.
pub inline fn filter_word(word: u32, first: Int, passes: pure fn(Int) -> Bool) -> u32 {
  claim every world in first..first + 32 {
    has_bit(result, world - first) == (has_bit(word, world - first) and passes(world))
  }

  var kept = u32(0)
  if word == u32.max_value() {
    for bit in 0..32 {
      invariant every world in first..first + 32 {
        has_bit(kept, world - first) == (world < first + bit and passes(world))
      }

      kept = with_bit_if(kept, bit, passes(first + bit))
    }

    return kept
  }

  var rest = word
  while rest != 0 {
    invariant every bit in 0..32 {
      if has_bit(rest, bit) { has_bit(word, bit) }
    }

    invariant every world in first..first + 32 {
      has_bit(kept, world - first)
        == (has_bit(word, world - first) and not has_bit(rest, world - first) and passes(world))
    }

    bit = take_lowest(edit rest)
    kept = with_bit_if(kept, bit, passes(first + bit))
  }

  kept
}

// Returns a word with the bits low..=high.
pub inline fn bits_between(low: Int, high: Int) -> u32 {
  require 0 <= low < 32, 0 <= high < 32
  claim every bit in 0..32 { has_bit(result, bit) == (low <= bit <= high) } by bits

  (u32.max_value() <<% low) & (u32.max_value() >> (31 - high))
}

pub inline fn with_bit_if(word: u32, bit: Int, is_set: Bool) -> u32 {
  require 0 <= bit < 32
  claim every other in 0..32 {
    has_bit(result, other) == (has_bit(word, other) or (is_set and other == bit))
  } by bits

  word | (u32(is_set) << bit)
}

pub simd fn WorldSet.list(self) -> List<Int> {
  claim every world: Int { result.has(world) == @contains(world) }
  claim rise_below(result, 1 << 37)

  var worlds = List<Int>(), at: Size = 0
  while @words[at..].find_where(word => word != 0) is some(skipped) {
    invariant at <= @words.size and rise_below(worlds, @world_of(32 * at - 1) + 1)
    invariant every world: Int {
      worlds.has(world) == any done in 0..at { is_in_word(world, @places[done], @words[done]) }
    }

    at += skipped
    push_worlds(edit worlds, @places[at], @words[at])
    at += 1
  }

  worlds
}

// Whether they're in rising order, within 0..end.
pub spec fn rise_below(worlds: [Int], end: Int) -> Bool {
  every later in 0..worlds.size {
    0 <= worlds[later] < end and every at in 0..later { worlds[at] < worlds[later] }
  }
}

inline fn push_worlds(edit worlds: List<Int>, place: u32, word: u32) {
  claim if rise_below(old worlds, 32 * place) { rise_below(worlds, 32 * place + 32) }
  claim every world: Int {
    worlds.has(world) == ((old worlds).has(world) or is_in_word(world, place, word))
  }

  for bit in bits_of(word) {
    invariant every world: Int {
      worlds.has(world)
        == ((old worlds).has(world)
          or (is_in_word(world, place, word) and world < 32 * place + _rest.upcoming))
    }

    invariant if rise_below(old worlds, 32 * place) {
      rise_below(worlds, 32 * place + _rest.upcoming)
    }

    worlds.push(world_at(place, bit))
  }
}

pub fn WorldSet.first_outside(self, other: WorldSet) -> Int? {
  require other.words.size == @words.size
  proved require @lines_up_with(other)
  claim if result is some(world) {
    @contains(world) and not other.contains(world)
  } else {
    @is_subset_of(other)
  }

  for at, word in @words {
    outside = word & ~other.words[at]
    if outside != 0 { return world_at(@places[at], outside.trailing_zeros()) }
  }

  none
}

// Returns the worlds that aren't in the other set, unless there are more than `most`.
pub simd fn WorldSet.few_outside(self, other: WorldSet, most: Int) -> List<Int>? {
  require other.words.size == @words.size
  proved require @lines_up_with(other)
  claim if result is some(found) {
    every world: Int {
      found.has(world) == (@contains(world) and not other.contains(world))
    }
  }

  var worlds = List<Int>()
  for at, word in @words {
    outside = word & ~other.words[at]
    if outside == 0 { continue }
    push_worlds(edit worlds, @places[at], outside)
    if worlds.size > most { return none }
  }

  worlds
}

// A batch is a fixed range of the worlds' numbers, or else of the bits that are stored.
pub type Batching = numbered | stored

// Returns the position at which each batch starts, and then where the last one ends.
pub fn WorldSet.batch_bounds(self, batching: Batching) -> List<Size> {
  claim result.size >= 2 and result[0] == 0 and result[result.size - 1] == @words.size

  var bounds: List<Size> = [0], end = 0
  for at, place in @places.value {
    invariant bounds.size >= 1 and bounds[0] == 0

    position = if batching is :numbered { Int(place) } else { at }
    if position >= end {
      if at > 0 { bounds.push(at) }
      end = (position + 1).round_up(batch_size / 32)
    }
  }

  bounds.push(@words.size)
  bounds
}

// Returns the worlds of the words start..end, in order.
pub simd fn WorldSet.worlds_between(self, start: Size, end: Size) -> List<Int> {
  require start <= end <= @words.size
  claim @are_listed(result, 32 * start, 32 * end)

  var worlds = List.filled(@words[start..end].sum(word => word.count_ones()), 0), count = 0
  for at in start..end {
    invariant count == @rank(32 * start, 32 * at) and @are_listed(worlds, 32 * start, 32 * at)

    (word, first) = (@words[at], world_at(@places[at], 0))
    proof ranks_in_word(self, 32 * start, at)
    if word == u32.max_value() {
      for bit, edit world in worlds[count..count + 32] { world = first + bit }
      count += 32
      continue
    }

    for bit in bits_of(word) {
      invariant _rest.word == word and count == @rank(32 * start, 32 * at + _rest.upcoming)
      invariant @are_listed(worlds, 32 * start, 32 * at + _rest.upcoming)

      worlds[count] = first + bit
      count += 1
    }
  }

  worlds
}

// Returns the words start..end with just the worlds whose verdict is 1.
pub simd fn WorldSet.words_after(self, start: Size, end: Size, verdicts: [Int]) -> List<u32> {
  require start <= end <= @words.size
  claim result.size == end - start
  claim every at in start..end { @is_judged(result[at - start], verdicts, 32 * start, at, 32) }

  var words = List.filled(end - start, u32(0)), count = 0
  for at in start..end {
    invariant count == @rank(32 * start, 32 * at)

    word = @words[at]
    var kept = u32(0)
    proof ranks_in_word(self, 32 * start, at)
    if word == u32.max_value() {
      own = verdicts[count..count + 32]
      kept = bitmask_x32(bit => own[bit] == 1)
      count += 32
    } else {
      for bit in bits_of(word) {
        invariant _rest.word == word and count == @rank(32 * start, 32 * at + _rest.upcoming)
        invariant @is_judged(kept, verdicts, 32 * start, at, _rest.upcoming)

        kept = with_bit_if(kept, bit, verdicts[count] == 1)
        count += 1
      }
    }

    words[at - start] = kept
  }

  words
}
