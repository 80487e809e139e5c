// Sweeps labels that take strides along each row, as products do.
//
// A table for all of those labels would be far larger than a cache, and each world would visit a
// distant part of it. So, like a segmented sieve for primes, this takes the labels a segment at a
// time, and sweeps just the stretch of each row that falls in that segment.
import masks
import parallel
import ./grid { Grid }
import ./steps { Steps }
import ./sweep { both_sides, no_sides, with_side }
import ./world_set { WorldSet, each_bit, seek, word_bits }

// A segment has this many labels, and a note of one or two bytes for each.
pub const segment_size = 1 << 18

// The results of this many segments are held at once.
const wave_size = 32

// A note can name any one of this many rows, or else be one of two marks.
const max_rows = 0xfffe
const unmet: u16 = 0xffff
const crowded: u16 = 0

// Whether the grid's rows fit in a note, and its bits in an Owner's 32.
pub fn can_sweep(grid: Grid) -> Bool {
  grid.row_count <= max_rows and word_bits * grid.place_count() <= u32.max_value()
}

// The words start..end of the survivors, which are all that they have in one row. The survivors
// there have labels in low..=high.
pub data Track {
  row: Size,
  start: Size,
  end: Size,
  first: u32,
  step: u32,
  low: u32,
  high: u32,
  place: u32,
  has_gaps: Bool,
}

pub fn tracks_of(steps: Steps, survivors: WorldSet) -> List<Track> {
  (grid, places) = (steps.grid, survivors.places[..])
  var tracks = List<Track>(), start: Size = 0
  while start < places.size {
    row = Size(grid.row_of(places[start]))
    next_row = (row + 1) << grid.shift

    // A track is usually about as long as the one before.
    guess = start + max((tracks.last().map(last => last.end - last.start) else 0) - 2, 0)
    end = seek(
      places,
      if guess < places.size and places[guess] < next_row { guess } else { start },
      next_row,
    )
    (first, step) = (steps.firsts[row], steps.step_in(row))
    last = min(grid.offset_of(places[end - 1]) + word_bits, grid.axis.width) - 1
    (low, high) = (first + step * u32(grid.offset_of(places[start])), first + step * u32(last))
    has_gaps = places[end - 1] - places[start] >= end - start
    tracks.push(Track { row, start, end, first, step, low, high, place: places[start], has_gaps })
    start = end
  }

  tracks
}

type Origin = Int where -(1 << 32) < it < 1 << 32

// The stretch of a row that's in a segment: the words start..end, with masks for the first and
// last. The first of them is at `place`. Its lowest bit has the label `origin`, counting from the
// segment's.
data Crossing {
  start: u32,
  end: u32,
  first_mask: u32,
  last_mask: u32,
  origin: Origin,
  place: u32,
  span: u32,    // How many places it covers.
  offset: u32,  // Where its words start in a Sifted.
  step: u32,
}

// Returns how many places after the crossing's first word this one is.
inline fn Crossing.distance_to(self, at: Int, places: [u32]) -> u32 {
  if @span == @end - @start { u32(at - @start) } else { places[at] - @place }
}

type Segment { size: Size, places: [u32], words: [u32], crossings: List<Crossing> }

// Some of a segment's worlds. There's a word for each place that a crossing spans, with its
// position among the survivors' words. One that they've left out is empty, and has the next one's
// position.
data Sifted { positions: List<u32>, words: List<u32> }

pub fn doubts_whether(
  steps: Steps,
  survivors: WorldSet,
  holds: WorldSet,
  size: Size = segment_size,
) -> WorldSet {
  sift(steps, survivors, size, segment => segment.undivided(holds.words))
}

pub fn doubts_world(steps: Steps, survivors: WorldSet, size: Size = segment_size) -> WorldSet {
  sift(steps, survivors, size, segment => segment.alone())
}

// Returns the survivors, without those that `find_sure` returns for any segment.
inline fn sift(
  steps: Steps,
  survivors: WorldSet,
  size: Size,
  find_sure: pure fn(Segment) -> Sifted,
) -> WorldSet {
  (tracks, places) = (tracks_of(steps, survivors), survivors.places[..])
  end = (tracks.map(track => Int(track.high)).max() else 0) + 1
  var doubted = copy survivors
  for first in 0..end.ceil_div(size) by wave_size {
    wave = parallel.filled_by(min(wave_size, end.ceil_div(size) - first), number => {
      low = (first + number) * size
      high = min(low + size, end) - 1
      crossings = crossings_of(tracks, steps, survivors, u32(low), u32(high))
      find_sure(Segment {
        size: if crossings.is_empty() { 0 } else { high - low + 1 },
        places,
        words: survivors.words,
        crossings,
      })
    })

    doubted.remove_chunks(4 * world_set.chunk_words, (start, edit words) => {
      for sure in wave { sure.remove_from(edit words, start) }
    })
  }

  doubted
}

// `words` are the survivors', from position `start` on.
simd fn Sifted.remove_from(self, edit words: [u32], start: Size) {
  first = @positions.partition_point(at => at < start)
  end = @positions.partition_point(at => at < start + words.size)
  sure = @words[first..end]
  for number, at in @positions[first..end] { words[at - start] &= ~sure[number] }
}

simd fn crossings_of(
  tracks: [Track],
  steps: Steps,
  survivors: WorldSet,
  low: u32,
  high: u32,
) -> List<Crossing> {
  var crossings = List<Crossing>(), offset = u32(0)
  crossings.reserve_exact(tracks.size)
  places = survivors.places[..]
  for track in tracks {
    if track.high < low or high < track.low { continue }
    from = Int((max(low, track.low) - track.first).ceil_div(track.step))
    to = Int((min(high, track.high) - track.first) / track.step)
    if from > to { continue }

    place = track.row << steps.grid.shift
    (first, last) = (place + from / word_bits, place + to / word_bits)
    (start, end) = (track.seek(places, first), track.seek(places, last + 1))
    if start == end { continue }
    survivors.words.prefetch(start)
    survivors.words.prefetch(end - 1)
    (first_place, last_place) = if track.has_gaps {
      (places[start], places[end - 1])
    } else {
      (u32(first), u32(last))
    }

    all = u32.max_value()
    crossings.push(Crossing {
      start: u32(start),
      end: u32(end),
      first_mask: if first_place == first { all <<% (from % word_bits) } else { all },
      last_mask: if last_place == last { all >> (word_bits - 1 - to % word_bits) } else { all },
      origin: Int(track.first) + steps.grid.offset_of(first_place) * track.step - low,
      place: first_place,
      span: last_place - first_place + 1,
      offset,
      step: track.step,
    })

    offset += last_place - first_place + 1
  }

  crossings
}

// Returns the position of the track's first word from this place on.
pub inline fn Track.seek(self, places: [u32], place: Int) -> Size {
  if not @has_gaps { return @start + (place - @place) }
  @start + places[@start..@end].partition_point(other => other < place)
}

// Gives the position of each world's word, its bit there, and its label.
inline fn Segment.each_world(self, crossing: Crossing, visit: fn(Size, Int, Int)) {
  Crossing { start, end, first_mask, last_mask, origin, step, .. } = crossing
  words = @words[start..end]
  if crossing.span == words.size and is_solid(words, first_mask, last_mask) {
    first = first_mask.trailing_zeros()
    var label = origin + first * step
    for slot in word_bits * Int(start) + first..word_bits * Int(end) - last_mask.leading_zeros() {
      visit(slot / word_bits, slot % word_bits, label)
      label += step
    }

    return
  }

  var mask = first_mask
  for at, word in words {
    if at == words.size - 1 { mask &= last_mask }
    label = origin + word_bits * Int(crossing.distance_to(start + at, @places) * step)
    each_bit(word & mask, bit => visit(start + at, bit, label + bit * step))
    mask = u32.max_value()
  }
}

inline fn is_solid(words: [u32], first_mask: u32, last_mask: u32) -> Bool {
  var mask = first_mask
  for word in words[..words.size - 1] {
    if word & mask != mask { return false }
    mask = u32.max_value()
  }

  ~words[words.size - 1] & mask & last_mask == 0
}

simd fn Segment.none_sifted(self) -> Sifted {
  size = @crossings.last().map(last => last.offset + last.span) else 0

  // Writing a fixed number at a time saves a mispredicted branch, and the next crossing mends any
  // extra.
  var positions = List.filled(size + 8, u32(0))
  for crossing in @crossings {
    edit own = positions[crossing.offset..]
    if crossing.span == crossing.end - crossing.start {
      for first in 0..crossing.span by 8 {
        edit eight = own[first..first + 8]
        for at in 0..8 { eight[at] = crossing.start + u32(first + at) }
      }
    } else {
      var next = 0
      for at in crossing.start..crossing.end {
        end = @places[at] - crossing.place + 1
        own[next..end].fill(u32(at))
        next = end
      }
    }
  }

  positions.truncate(size)
  Sifted { positions, words: List.filled(size, 0) }
}

// Returns the worlds whose group is all in `holds`, or all outside it.
simd fn Segment.undivided(self, holds: [u32]) -> Sifted {
  var sides = List.filled(@size, no_sides), found = @none_sifted()
  for crossing in @crossings {
    @each_world(crossing, (at, bit, label) => {
      sides[label] = with_side(sides[label], holds[at], bit)
    })
  }

  for crossing in @crossings {
    edit words = found.words[crossing.offset..]
    @each_world(crossing, (at, bit, label) => {
      words[crossing.distance_to(at, @places)] |= u32(sides[label] != both_sides) << bit
    })
  }

  found
}

// Returns the worlds that are alone in their group. A label that's only met once notes the crossing
// that met it, which says which world that was. So the others needn't be visited again.
simd fn Segment.alone(self) -> Sifted {
  var notes = List.filled(@size.round_up(64), unmet), found = @none_sifted()
  @note_owners(edit notes)

  owners = @crossings.map(crossing => Owner.new(crossing))
  edit words = found.words[..]
  for first in 0..notes.size by 64 {
    block = notes[first..first + 64]
    var once = masks.bitmask_x64(at => (block[at] != unmet) & (block[at] != crowded))
    while once != 0 {
      at = masks.first_set_bit(once)
      once = masks.clear_first_set_bit(once)
      bit = owners[Int(block[at]) - 1].bit_of(u64(first + at))
      words[bit / word_bits] |= u32(1) << (bit % word_bits)
    }
  }

  found
}

// Turns a label of a crossing into its world's bit in a Sifted, with 32 bits after the point. The
// reciprocal is rounded up, which is exact for any multiple of the step below 2^32.
data Owner { reciprocal: u64, bias: u64 }

inline fn Owner.new(crossing: Crossing) -> Owner {
  reciprocal = u64(u32.max_value() / crossing.step) + 1
  Owner {
    reciprocal,
    bias: (u64(word_bits * crossing.offset) << 32) -% u64.wrap(crossing.origin) *% reciprocal,
  }
}

inline fn Owner.bit_of(self, label: u64) -> u32 { u32((label *% @reciprocal +% @bias) >> 32) }

simd fn Segment.note_owners(self, edit notes: [u16]) {
  for number, crossing in @crossings {
    owner = u16(number + 1)
    @each_world(crossing, (_, _, label) => {
      notes[label] = if notes[label] == unmet { owner } else { crowded }
    })
  }
}
