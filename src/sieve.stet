// Sweeps labels that take strides along each row, as products do.
//
// A table for all of those labels would be far larger than a cache, and each world would visit a
// distant part of it. So, like a segmented sieve for primes, this takes the labels a segment at a
// time, and sweeps just the stretch of each row that falls in that segment.
import parallel
import ./steps { Steps }
import ./sweep { both_sides, one_more, side_of }
import ./world_set { WorldSet, each_bit, seek, word_bits }

// A segment has this many labels, and a byte for each.
pub const segment_size = 1 << 18

// The words start..end of the survivors, which are all that they have in one row. The survivors
// there have labels in low..=high.
pub data Track { row: Size, start: Size, end: Size, first: u32, step: u32, low: u32, high: u32 }

pub fn tracks_of(steps: Steps, survivors: WorldSet) -> List<Track> {
  (grid, places) = (steps.grid, survivors.places[..])
  var tracks = List<Track>(), start: Size = 0
  while start < places.size {
    row = Size(grid.row_of(places[start]))
    end = seek(places, start, (row + 1) << grid.shift)
    (first, step) = (steps.firsts[row], steps.step_in(row))
    last = min(grid.offset_of(places[end - 1]) + word_bits, grid.axis.width) - 1
    (low, high) = (first + step * u32(grid.offset_of(places[start])), first + step * u32(last))
    tracks.push(Track { row, start, end, first, step, low, high })
    start = end
  }

  tracks
}

pub fn doubts_whether(
  steps: Steps,
  survivors: WorldSet,
  holds: WorldSet,
  size: Size = segment_size,
) -> WorldSet {
  by_segments(steps, survivors, size, (edit notes, segment) => {
    segment.each_word((at, bits, label, step) => {
      truths = holds.words[at]
      each_stride(bits, label, step, (bit, index) => { notes[index] |= side_of(truths, bit) })
    })
  })
}

pub fn doubts_world(steps: Steps, survivors: WorldSet, size: Size = segment_size) -> WorldSet {
  by_segments(steps, survivors, size, (edit notes, segment) => {
    segment.each_word((_, bits, label, step) => {
      each_stride(bits, label, step, (_, index) => { notes[index] = one_more(notes[index]) })
    })
  })
}

// The stretch of a row that's in a segment: the words start..end, with masks for the first and
// last. The row starts at `place` with the label `origin`, counting from the segment's first.
data Crossing {
  start: Size,
  end: Size,
  first_mask: u32,
  last_mask: u32,
  origin: Int,
  place: u32,
  step: u32,
}

type Segment { places: [u32], words: [u32], crossings: [Crossing] }

// The worlds that a segment leaves in doubt, as ranges of the survivors' words and bits for each.
data Sifted { crossings: List<(u32, u32)>, words: List<u32> }

inline fn by_segments(
  steps: Steps,
  survivors: WorldSet,
  size: Size,
  take_notes: pure fn(edit [u8], Segment),
) -> WorldSet {
  tracks = tracks_of(steps, survivors)
  end = (tracks.map(track => Int(track.high)).max() else 0) + 1
  var masks = List.filled(survivors.words.size, u32(0))
  sifted = parallel.filled_by(end.ceil_div(size), number => {
    (low, high) = (number * size, min((number + 1) * size, end) - 1)
    crossings = crossings_of(tracks, steps, survivors, u32(low), u32(high))
    if crossings.is_empty() { return Sifted { crossings: [], words: [] } }

    segment = Segment { places: survivors.places[..], words: survivors.words, crossings }
    var notes = List.filled(high - low + 1, u8(0))
    take_notes(edit notes, segment)
    Sifted {
      words: segment.select(notes),
      crossings: crossings.map(c => (u32(c.start), u32(c.end))),
    }
  })

  for part in sifted {
    var next = 0
    for (start, stop) in part.crossings {
      for at in start..stop {
        masks[at] |= part.words[next]
        next += 1
      }
    }
  }

  survivors.masked(masks)
}

fn crossings_of(
  tracks: [Track],
  steps: Steps,
  survivors: WorldSet,
  low: u32,
  high: u32,
) -> List<Crossing> {
  var crossings = List<Crossing>()
  places = survivors.places[..]
  for track in tracks {
    if track.high < low or high < track.low { continue }
    from = Int((max(low, track.low) - track.first).ceil_div(track.step))
    to = Int((min(high, track.high) - track.first) / track.step)
    if from > to { continue }

    place = track.row << steps.grid.shift
    (first, last) = (place + from / word_bits, place + to / word_bits)
    (start, end) = (track.seek(places, first), track.seek(places, last + 1))
    if start == end { continue }
    all = u32.max_value()
    crossings.push(Crossing {
      start,
      end,
      first_mask: if places[start] == first { all <<% (from % word_bits) } else { all },
      last_mask: if places[end - 1] == last {
        all >> (word_bits - 1 - to % word_bits)
      } else {
        all
      },
      origin: Int(track.first) - low,
      place: u32(place),
      step: track.step,
    })
  }

  crossings
}

// Returns the position of the track's first word from this place on.
pub inline fn Track.seek(self, places: [u32], place: Int) -> Size {
  if places[@end - 1] - places[@start] == @end - 1 - @start {
    return @start + (place - places[@start])
  }

  @start + places[@start..@end].partition_point(other => other < place)
}

// Gives each word's position, its bits in this segment, the label of bit 0, and the step.
inline fn Segment.each_word(self, visit: fn(Size, u32, Int, u32)) {
  for crossing in @crossings {
    var mask = crossing.first_mask
    for at in crossing.start..crossing.end {
      if at == crossing.end - 1 { mask &= crossing.last_mask }
      label = crossing.origin + word_bits * Int((@places[at] - crossing.place) * crossing.step)
      visit(at, @words[at] & mask, label, crossing.step)
      mask = u32.max_value()
    }
  }
}

simd fn Segment.select(self, notes: [u8]) -> List<u32> {
  var kept = List<u32>()
  kept.reserve_exact(@crossings.sum(crossing => crossing.end - crossing.start))
  @each_word((_, bits, label, step) => {
    var word = u32(0)
    each_stride(bits, label, step, (bit, index) => {
      word |= u32(notes[index] == both_sides) << bit
    })

    kept.push(word)
  })

  kept
}

inline fn each_stride(bits: u32, label: Int, step: u32, visit: fn(Int, Int)) {
  if bits == u32.max_value() {
    for bit in 0..word_bits { visit(bit, label + bit * step) }
  } else {
    each_bit(bits, bit => visit(bit, label + bit * step))
  }
}
