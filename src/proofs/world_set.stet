// Lemmas about how a set's worlds are stored.
part of world_set

// A slot is set just if the set has its world, and every world that it has is in a slot.
pub proof fn slots_are_worlds(set: WorldSet) {
  claim every slot: Int { set.has_slot(slot) == set.contains(set.world_of(slot)) }
  claim every world: Int {
    if set.contains(world) {
      any slot: Int { set.has_slot(slot) and set.world_of(slot) == world }
    }
  }
}

// Where a world's bit is stored, or else -1.
pub spec fn WorldSet.slot_of(self, world: Int) -> Int {
  if world >= 0 and @places.find_where(place => place == world / 32) is some(at) {
    32 * at + world % 32
  } else {
    -1
  }
}

pub proof fn world_has_slot(set: WorldSet, world: Int) {
  claim set.contains(world) == set.has_slot(set.slot_of(world))
  claim if set.contains(world) { set.world_of(set.slot_of(world)) == world }
}

pub proof fn slots_differ(set: WorldSet) {
  claim every one in 0..32 * set.words.size {
    every other in 0..32 * set.words.size {
      (set.world_of(one) == set.world_of(other)) == (one == other)
    }
  }
}

pub proof fn same_size_lines_up(set: WorldSet, earlier: WorldSet) {
  require set.is_stored_within(earlier), set.words.size == earlier.words.size
  claim set.lines_up_with(earlier)

  size = set.places.size
  prove every at in 0..size { set.places[at] >= earlier.places[at] }
  prove every back in 0..size {
    set.places[size - 1 - back] <= earlier.places[size - 1 - back]
  }
}

proof fn words_have_worlds(set: WorldSet) {
  claim every at in 0..set.words.size {
    set.words[at] == 0 or set.contains(32 * set.places[at] + set.words[at].trailing_zeros())
  }
}

// Whether these are just the words that aren't empty among the set's first `count`.
spec fn is_packing(places: [u32], words: [u32], set: WorldSet, count: Int) -> Bool {
  opaque
  places.size == words.size
    and count <= set.words.size
    and is_rising(places)
    and (every at in 0..words.size {
      any from in 0..count {
        places[at] == set.places[from] and words[at] == set.words[from]
      }
    })
    and every from in 0..count {
      set.words[from] == 0 or any at in 0..words.size {
        places[at] == set.places[from] and words[at] == set.words[from]
      }
    }
}

pub proof fn bits_are_worlds(set: WorldSet, at: Int) {
  require 0 <= at < set.words.size
  claim every bit in 0..32 {
    has_bit(set.words[at], bit) == set.contains(32 * set.places[at] + bit)
  }
}

// Places are at least as far apart as their positions.
pub proof fn places_spread(places: [u32], at: Int, later: Int) {
  require is_rising(places), 0 <= at <= later < places.size
  decreases later - at
  claim places[later] - places[at] >= later - at

  if at < later { places_spread(places, at, later - 1) }
}

// How many of the slots from..to are set.
pub spec fn WorldSet.rank(self, from: Int, to: Int) -> Int {
  opaque

  decreases to - from
  claim result >= 0

  if to <= from { 0 } else { @rank(from, to - 1) + Int(@has_slot(to - 1)) }
}

// Whether the list has the world of each of the slots from..to, in order.
pub spec fn WorldSet.are_listed(self, worlds: [Int], from: Int, to: Int) -> Bool {
  every slot in from..to {
    if @has_slot(slot) {
      @rank(from, slot) < min(@rank(from, to), worlds.size)
        and worlds[@rank(from, slot)] == @world_of(slot)
    }
  }
}

// Whether `kept` has just those of a word's first `count` bits whose worlds have a verdict of 1.
pub spec fn WorldSet.is_judged(
  self,
  kept: u32,
  verdicts: [Int],
  from: Int,
  at: Int,
  count: Int,
) -> Bool {
  every slot in 32 * at..32 * at + 32 {
    has_bit(kept, slot - 32 * at)
      == (slot < 32 * at + count
        and @has_slot(slot)
        and @rank(from, slot) < verdicts.size
        and verdicts[@rank(from, slot)] == 1)
  }
}

// Over slots that are all alike, the rank rises by 1 for each or not at all.
proof fn ranks_follow(set: WorldSet, from: Int, low: Int, high: Int, is_set: Bool) {
  require from <= low <= high, every slot in low..high { set.has_slot(slot) == is_set }
  decreases high - low
  claim set.rank(from, high) == set.rank(from, low) + if is_set { high - low } else { 0 }

  if low < high { ranks_follow(set, from, low, high - 1, is_set) }
}

proof fn ranks_in_word(set: WorldSet, from: Int, at: Int) {
  require 0 <= at < set.words.size, from <= 32 * at

  spec word = set.words[at]
  claim set.rank(from, 32 * at + next_bit(word, 0)) == set.rank(from, 32 * at)

  claim every bit in 0..32 {
    if has_bit(word, bit) {
      set.rank(from, 32 * at + next_bit(word, bit + 1)) == set.rank(from, 32 * at + bit) + 1
    }
  } by {
    ranks_follow(set, from, 32 * at + bit + 1, 32 * at + next_bit(word, bit + 1), false)
  }

  claim every slot in 32 * at..=32 * at + 32 {
    if word == u32.max_value() {
      set.rank(from, slot) == set.rank(from, 32 * at) + (slot - 32 * at)
    }
  }
}
