// Sets of worlds, as runs of consecutive numbers.
import ./world_set { WorldSet, is_in_word, word_bits }

// The worlds in start..end.
pub data Stretch { start: Int, end: Int }

pub spec fn Stretch.contains(self, world: Int) -> Bool { @start <= world < @end }

// Whether one of the first `count` stretches has the world.
spec fn is_in_first(count: Int, stretches: [Stretch], world: Int) -> Bool {
  any at in 0..min(count, stretches.size) { stretches[at].contains(world) }
}

pub spec fn is_covered(world: Int, stretches: [Stretch]) -> Bool {
  opaque
  is_in_first(stretches.size, stretches, world)
}

// Whether they're in order within 0..end, and none is empty or overlaps another.
pub spec fn are_in_order(stretches: [Stretch], end: Int) -> Bool {
  every later in 0..stretches.size {
    0 <= stretches[later].start < stretches[later].end <= end
      and every at in 0..later { stretches[at].end <= stretches[later].start }
  }
}

// Adds the worlds start..end, if there are any.
pub inline fn add_stretch(edit stretches: List<Stretch>, start: Int, end: Int) {
  proved require 0 <= start <= end and are_in_order(stretches, start)
  claim are_in_order(stretches, end)
  claim every world: Int {
    is_covered(world, stretches) == (is_covered(world, old stretches) or start <= world < end)
  }

  if start < end { stretches.push(Stretch { start, end }) }
}

pub const no_end = Int.max_value()

pub fn intersection(ours: [Stretch], theirs: [Stretch]) -> List<Stretch> {
  proved require are_in_order(ours, no_end) and are_in_order(theirs, no_end)
  claim are_in_order(result, no_end)
  claim every world: Int {
    is_covered(world, result) == (is_covered(world, ours) and is_covered(world, theirs))
  }

  var found = List<Stretch>(), i = 0, j = 0
  spec var done = 0
  while i < ours.size and j < theirs.size {
    invariant 0 <= i <= ours.size and 0 <= j <= theirs.size and are_in_order(found, done)
    invariant (every at in 0..i { ours[at].end <= done })
      and every at in 0..j { theirs[at].end <= done }
    invariant i == ours.size
      or j == theirs.size
      or (done <= max(ours[i].start, theirs[j].start) and done <= min(ours[i].end, theirs[j].end))
    invariant every world: Int {
      is_covered(world, found)
        == (world < done and is_covered(world, ours) and is_covered(world, theirs))
    }

    (start, end) = (max(ours[i].start, theirs[j].start), min(ours[i].end, theirs[j].end))

    if start < end { add_stretch(edit found, start, end) }
    if ours[i].end == end { i += 1 } else { j += 1 }
    spec done = end
  }

  found
}

pub fn union(ours: [Stretch], theirs: [Stretch]) -> List<Stretch> {
  proved require are_in_order(ours, no_end) and are_in_order(theirs, no_end)
  claim are_in_order(result, no_end)
  claim every world: Int {
    is_covered(world, result) == (is_covered(world, ours) or is_covered(world, theirs))
  }

  var found = List<Stretch>(), i = 0, j = 0, covered = 0
  spec var last_start = 0
  found.reserve(ours.size + theirs.size)
  while i < ours.size or j < theirs.size {
    invariant (i == ours.size or last_start <= ours[i].start)
      and (j == theirs.size or last_start <= theirs[j].start)
    invariant every world in last_start..covered { is_covered(world, found) }
    invariant every world: Int {
      is_covered(world, found) == (is_in_first(i, ours, world) or is_in_first(j, theirs, world))
    }

    is_ours = j == theirs.size or (i < ours.size and ours[i].start <= theirs[j].start)
    next = if is_ours { ours[i] } else { theirs[j] }
    if is_ours { i += 1 } else { j += 1 }
    spec last_start = next.start
    if next.end > covered {
      add_stretch(edit found, max(next.start, covered), next.end)
      covered = next.end
    }
  }

  found
}

// Returns the stretches' worlds that are in `window`.
pub fn to_set(stretches: [Stretch], window: Stretch) -> WorldSet {
  claim every world: Int {
    result.contains(world) == (is_covered(world, stretches) and window.contains(world))
  }

  var places = List<u32>(), words = List<u32>()
  places.reserve(stretches.size)
  words.reserve(stretches.size)
  for stretch in stretches {
    add_worlds(
      edit places,
      edit words,
      Size(max(stretch.start, window.start)),
      min(stretch.end, window.end),
    )
  }

  WorldSet.new(places, words)
}

pub spec fn is_in_words(world: Int, places: [u32], words: [u32]) -> Bool {
  opaque
  any at in 0..min(places.size, words.size) { is_in_word(world, places[at], words[at]) }
}

inline fn add_worlds(edit places: List<u32>, edit words: List<u32>, first: Size, end: Int) {
  proved require places.size == words.size
  claim places.size == words.size
  claim every world: Int {
    is_in_words(world, places, words)
      == (is_in_words(world, old places, old words) or first <= world < end)
  }

  var start = first
  while start < end {
    invariant places.size == words.size and first <= start
    invariant every world: Int {
      is_in_words(world, places, words)
        == (is_in_words(world, old places, old words) or first <= world < min(start, end))
    }

    place = u32(start / word_bits)
    next = word_bits * (Int(place) + 1)
    bits = world_set.bits_between(start % word_bits, (min(end, next) - 1) % word_bits)

    add_word(edit places, edit words, place, bits)
    start = next
  }
}

inline fn add_word(edit places: List<u32>, edit words: List<u32>, place: u32, word: u32) {
  proved require places.size == words.size
  claim places.size == words.size
  claim every world: Int {
    is_in_words(world, places, words)
      == (is_in_words(world, old places, old words) or is_in_word(world, place, word))
  }

  if places.last() == place {
    words[words.size - 1] |= word
  } else {
    places.push(place)
    words.push(word)
  }
}
