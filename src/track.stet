// Splits the survivors by row, for labels that take strides along each one.
import ./grid
import ./steps { Steps }
import ./world_set { WorldSet, places_spread, seek, word_bits }

// The words start..end of the survivors, which are all that they have in one row. The survivors
// there have labels in low..=high.
pub data Track {
  row: Size,
  start: Size,
  end: Size,
  first: u32,
  step: u32 where it > 0,
  low: u32,
  high: u32,
  place: u32,
  has_gaps: Bool,
}

// The label of a slot's world.
pub spec fn label_in(slot: Int, steps: Steps, survivors: WorldSet) -> Int {
  steps.label(survivors.world_of(slot))
}

pub spec fn Track.has_slot(self, slot: Int) -> Bool { 32 * @start <= slot < 32 * @end }

// How far along the row a world is.
pub spec fn Track.column(self, world: Int, steps: Steps) -> Int {
  world - 32 * steps.grid.first_place(@row)
}

pub spec fn Track.last_column(self, steps: Steps, survivors: WorldSet) -> Int {
  min(@column(survivors.world_of(32 * @end - 1), steps), steps.grid.axis.width - 1)
}

pub spec fn Track.is_right(self, steps: Steps, survivors: WorldSet) -> Bool {
  opaque
  @start < @end <= survivors.places.size
    and @place == survivors.places[@start]
    and @first == steps.first(@row)
    and @step == steps.step(@row)
    and @low == @first + @step * @column(32 * @place, steps)
    and @high == @first + @step * @last_column(steps, survivors)
    and @has_gaps == (survivors.places[@end - 1] - @place >= @end - @start)
    and every at in @start..@end { steps.grid.row_at(survivors.places[at]) == @row }
}

// Whether each of the first `count` words is in one of the tracks, which are in order.
pub spec fn are_tracks(tracks: [Track], steps: Steps, survivors: WorldSet, count: Int) -> Bool {
  words_before(tracks, tracks.size) == count and every at in 0..tracks.size {
    tracks[at].is_right(steps, survivors) and tracks[at].start == words_before(tracks, at)
  }
}

pub spec fn words_before(tracks: [Track], at: Int) -> Int {
  if at <= 0 or tracks.size == 0 { 0 } else { tracks[min(at, tracks.size) - 1].end }
}

pub fn tracks_of(steps: Steps, survivors: WorldSet) -> List<Track> {
  claim are_tracks(result, steps, survivors, survivors.words.size)

  var tracks = List<Track>(), start: Size = 0, usual_size: Size = 0
  while start < survivors.words.size {
    // A track is usually about as long as the one before.
    track = Track.starting_at(start, start + max(usual_size - 2, 0), steps, survivors)
    tracks.push(track)
    (usual_size, start) = (track.end - start, track.end)
  }

  tracks
}

// It's quickest if the track ends just after `guess`.
inline fn Track.starting_at(start: Size, guess: Size, steps: Steps, survivors: WorldSet) -> Track {
  require start < survivors.words.size, start <= guess
  claim result.is_right(steps, survivors)
    and result.start == start
    and result.end <= survivors.words.size

  (grid, places) = (steps.grid, survivors.places[..])
  row = Size(grid.row_of(places[start]))
  next_row = grid.start_of(row + 1) / word_bits
  end = seek(
    places,
    if guess < places.size and places[guess] < next_row { guess } else { start },
    next_row,
  )
  prove every at in start..end { grid.row_at(places[at]) == row }

  (first, step) = (steps.firsts[row], steps.step_in(row))
  last = min(grid.offset_of(places[end - 1]) + word_bits, grid.axis.width) - 1
  (low, high) = (first + step * u32(grid.offset_of(places[start])), first + step * u32(last))
  has_gaps = places[end - 1] - places[start] >= end - start
  Track { row, start, end, first, step, low, high, place: places[start], has_gaps }
}

// Returns the position of the track's first word from this place on.
pub inline fn Track.seek(self, places: [u32], place: Int) -> Size {
  proved require world_set.is_rising(places)
    and @start < @end <= places.size
    and @place == places[@start]
  proved require @has_gaps == (places[@end - 1] - @place >= @end - @start)
  proved require @place <= place <= places[@end - 1] + 1
  claim @start <= result <= @end
  claim every at in @start..@end { (at < result) == (places[at] < place) }
  claim every at in @start..@end { @has_gaps or places[at] == @place + (at - @start) }

  prove every at in @start..@end { @has_gaps or places[at] == @place + (at - @start) } by {
    places_spread(places, @start, at)
  }

  if not @has_gaps { return @start + (place - @place) }
  @start + places[@start..@end].partition_point(other => other < place)
}

// A label rises by the track's step for each column, from `low` to `high`.
pub proof fn labels_along(track: Track, steps: Steps, survivors: WorldSet, slot: Int) {
  require track.is_right(steps, survivors), track.has_slot(slot)

  spec (label, column) =
    (label_in(slot, steps, survivors), track.column(survivors.world_of(slot), steps))
  claim label == track.first + track.step * column
  claim 0 <= track.column(32 * track.place, steps) <= column and track.low <= label
  claim if survivors.has_slot(slot) and steps.grid.has_room_for(survivors) {
    column <= track.last_column(steps, survivors) and label <= track.high
  }

  prove steps.grid.row_at(survivors.world_of(slot) / 32) == track.row
}
