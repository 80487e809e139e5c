// Sweeps labels that take strides along each row, as products do.
//
// A table for all of those labels would be far larger than a cache, and each world would visit a
// distant part of it. So, like a segmented sieve for primes, this takes the labels a segment at a
// time, and sweeps just the stretch of each row that falls in that segment.
import masks
import parallel
import ./grid { Grid }
import ./question { Question, Summary, open_where_divided, strangers_add_nothing, summary_means }
import ./steps { Steps }
import ./sweep { both_sides, no_sides, with_side }
import ./track { Track, are_tracks, label_in, labels_along, tracks_of, words_before }
import ./world_set {
  WorldSet, bits_between, bits_of, next_bit, places_spread, seek, with_bit_if, word_bits,
}

part proofs/sieve

// A segment has this many labels, and a note of one or two bytes for each.
pub const segment_size = 1 << 18

// The results of this many segments are held at once.
pub const wave_size = 32

// A note can name any one of this many rows, or else be one of two marks.
const max_rows = 0xfffe
const unmet: u16 = 0xffff
const crowded: u16 = 0

// Whether the grid's rows fit in a note, and its bits in an Owner's 32.
pub fn can_sweep(grid: Grid) -> Bool {
  grid.row_count <= max_rows and word_bits * grid.place_count() <= u32.max_value()
}

type Origin = Int where -(1 << 32) < it < 1 << 32

// The stretch of a row that's in a segment, which is the slots first..=last. Its first word is at
// `place`. That word's lowest bit has the label `origin`, counting from the segment's.
data Crossing {
  first: u32,
  last: u32,
  origin: Origin,
  place: u32,
  span: u32,    // How many places it covers.
  offset: u32,  // Where its words start in a Sifted.
  step: u32,
}

// Its words are start..end.
inline fn Crossing.start(self) -> Size { @first / word_bits }

inline fn Crossing.end(self) -> Size { Int(@last / word_bits) + 1 }

inline fn Crossing.word_count(self) -> u32 { @last / word_bits + 1 - @first / word_bits }

// Returns where one of its words is in a Sifted.
inline fn Crossing.index_of(self, at: Int) -> Int { @offset + (at - @start()) }

// Whether the survivors leave out a word at any of its places.
inline fn Crossing.has_gaps(self) -> Bool { @span != @end() - @start() }

// Returns how many places after the crossing's first word this one is.
inline fn Crossing.distance_to(self, at: Int, survivors: WorldSet) -> u32 {
  proved require @is_placed_in(survivors) and @has_word(at)
  claim result == survivors.places[at] - @place and result < @span

  if @has_gaps() { survivors.places[at] - @place } else { u32(at - @start()) }
}

// Returns the bits of one of its words that are in the crossing.
inline fn Crossing.mask(self, at: Int) -> u32 {
  claim if @has_word(at) {
    every bit in 0..32 { has_bit(result, bit) == @has_slot(32 * at + bit) }
  }

  bits_between(
    if at == @start() { @first % word_bits } else { 0 },
    if at == @end() - 1 { @last % word_bits } else { 31 },
  )
}

// Whether each of its slots has a survivor, with no word left out.
inline fn Crossing.is_solid(self, survivors: WorldSet) -> Bool {
  claim if result {
    @span == @last / 32 + 1 - @first / 32
      and every slot in @first..@last + 1 { survivors.has_slot(slot) }
  }

  if @has_gaps() { return false }
  for at in @start()..@end() {
    if ~survivors.words[at] & @mask(at) != 0 { return false }
  }

  true
}

// The survivors whose labels are in low..low + size.
type Segment {
  steps: read Steps,
  survivors: read WorldSet,
  low: u32,
  size: Size,
  crossings: List<Crossing>,
}
  claim are_crossings(@crossings, @steps, @survivors, @low, @low + @size, @survivors.words.size)
  claim @low + @size <= 1 << 32

// Some of a segment's worlds. There's a word for each of the crossings' words, with its position
// among the survivors'. Their gaps take no room, since those can be far longer than the words.
type Sifted { positions: List<u32>, words: List<u32> }
  claim @words.size == @positions.size and never_falls(@positions, @positions.size)

pub fn doubts_whether(
  steps: Steps,
  survivors: WorldSet,
  holds: WorldSet,
  size: Size = segment_size,
) -> WorldSet {
  spec question = Question { survivors, seen: :steps(steps), asked: :fact(holds) }
  proved require question.is_well_posed()
  claim question.is_open_just_in(result)

  sift(steps, survivors, holds, size)
}

pub fn doubts_world(steps: Steps, survivors: WorldSet, size: Size = segment_size) -> WorldSet {
  spec question = Question { survivors, seen: :steps(steps), asked: :whole_world }
  proved require question.is_well_posed()
  claim question.is_open_just_in(result)

  sift(steps, survivors, none, size)
}

// Returns the survivors that are in doubt about a fact, or about the whole world if there's none.
fn sift(steps: Steps, survivors: WorldSet, holds: read WorldSet?, size: Size) -> WorldSet {
  spec question = question_for(steps, survivors, holds)
  require size > 0
  proved require question.is_well_posed()
  claim question.is_open_just_in(result)

  tracks = tracks_of(steps, survivors)
  end = label_limit(tracks, steps, survivors)
  var doubted = copy survivors, low = 0
  while low < end {
    invariant 0 <= low <= end and doubted.lines_up_with(survivors)
    invariant every slot: Int {
      doubted.has_slot(slot) == (survivors.has_slot(slot) and not is_sure(question, slot, 0, low))
    }

    bounds = wave_bounds(low, end, size)
    wave = parallel.filled_by(bounds.size - 1, number => {
      find_sure(tracks, steps, survivors, holds, bounds[number], bounds[number + 1])
    })

    proof wave_is_sure(wave, bounds, question, wave.size)
    remove_wave(edit doubted, wave)
    low = bounds[wave.size]
  }

  proof unsure_are_doubted(doubted, question, steps, end)
  doubted
}

// Returns a number that's above every survivor's label.
fn label_limit(tracks: [Track], _steps: Steps, _survivors: WorldSet) -> Int {
  proved require are_tracks(tracks, _steps, _survivors, _survivors.words.size)
    and _steps.grid.has_room_for(_survivors)
  claim result >= 0 and are_labels_below(result, _steps, _survivors, _survivors.words.size)

  var limit = 0
  for at, track in tracks {
    invariant limit >= 0 and are_labels_below(limit, _steps, _survivors, words_before(tracks, at))

    prove every slot in 32 * track.start..32 * track.end {
      if _survivors.has_slot(slot) { 0 <= label_in(slot, _steps, _survivors) <= track.high }
    } by {
      labels_along(track, _steps, _survivors, slot)
    }

    limit = max(limit, Int(track.high) + 1)
  }

  limit
}

// Returns the labels at which the next few segments start, and then where the last of them ends.
fn wave_bounds(low: Int, end: Int, size: Size) -> List<Int> {
  require low < end, size > 0
  claim result.size >= 1 and result[0] == low and low <= result[result.size - 1] <= end
  claim every at in 1..result.size { low <= result[at - 1] < result[at] }

  var bounds: List<Int> = [low], last = low
  while last < end and bounds.size <= wave_size {
    invariant bounds.size >= 1
      and bounds[0] == low
      and bounds[bounds.size - 1] == last
      and low <= last <= end

    last = min(last + size, end)
    bounds.push(last)
  }

  bounds
}

// Returns the survivors with labels in low..end that aren't in doubt.
fn find_sure(
  tracks: [Track],
  steps: Steps,
  survivors: WorldSet,
  holds: read WorldSet?,
  low: Int,
  end: Int,
) -> Sifted {
  spec question = question_for(steps, survivors, holds)
  require low < end
  proved require question.is_well_posed()
    and are_tracks(tracks, steps, survivors, survivors.words.size)
  claim result.has_just_sure(question, low, end)

  crossings = crossings_of(tracks, steps, survivors, u32(low), u32(end - 1))
  if crossings.is_empty() { return Sifted { positions: [], words: [] } }

  segment = Segment { steps, survivors, low: u32(low), size: end - low, crossings }
  if holds is some(truths) { segment.undivided(truths) } else { segment.alone() }
}

fn remove_wave(edit doubted: WorldSet, wave: [Sifted]) {
  claim doubted.lines_up_with(old doubted)
  claim every slot: Int {
    doubted.has_slot(slot)
      == ((old doubted).has_slot(slot) and not is_in_wave(slot, wave, wave.size))
  }

  doubted.remove_chunks(
    4 * world_set.chunk_words,
    (start, edit words) => remove_from_chunk(edit words, start, wave),
  )
  prove every at in 0..doubted.words.size {
    has_lost_wave(doubted.words[at], (old doubted).words[at], at, wave, wave.size)
  }
}

// `words` are the survivors', from position `start` on.
fn remove_from_chunk(edit words: [u32], start: Size, wave: [Sifted]) {
  claim every at in start..start + words.size {
    has_lost_wave(words[at - start], (old words)[at - start], at, wave, wave.size)
  }

  for sure in wave { sure.remove_from(edit words, start) }
}

simd fn Sifted.remove_from(self, edit words: [u32], start: Size) {
  claim every at in start..start + words.size {
    @is_removed(words[at - start], (old words)[at - start], at, @words.size)
  }

  first = @positions.partition_point(at => at < start)
  end = @positions.partition_point(at => at < start + words.size)

  (positions, sure) = (@positions[..end], @words[..end])
  for number in first..end {
    invariant every at in start..start + words.size {
      @is_removed(words[at - start], (old words)[at - start], at, number)
    }

    words[positions[number] - start] &= ~sure[number]
  }
}

simd fn crossings_of(
  tracks: [Track],
  steps: Steps,
  survivors: WorldSet,
  low: u32,
  high: u32,
) -> List<Crossing> {
  proved require low <= high
    and are_tracks(tracks, steps, survivors, survivors.words.size)
    and steps.grid.has_room_for(survivors)
  claim are_crossings(result, steps, survivors, low, high + 1, survivors.words.size)

  var crossings = List<Crossing>(), offset = u32(0)
  crossings.reserve_exact(tracks.size)
  for at, track in tracks {
    invariant offset == offset_of(crossings, crossings.size)
    invariant are_crossings(crossings, steps, survivors, low, high + 1, words_before(tracks, at))

    found = Crossing.of(track, steps, survivors, low, high, offset)
    some(crossing) = found else continue
    crossings.push(crossing)
    offset += crossing.word_count()
  }

  crossings
}

// Returns the stretch of a track whose labels are in low..=high, if there's any.
inline fn Crossing.of(
  track: Track,
  steps: Steps,
  survivors: WorldSet,
  low: u32,
  high: u32,
  offset: u32,
) -> Crossing? {
  proved require low <= high
    and track.is_right(steps, survivors)
    and steps.grid.has_room_for(survivors)
  claim is_crossing_of(result, track, steps, survivors, low, high + 1, offset)

  if track.high < low or high < track.low {
    proof track_misses(track, steps, survivors, low, high, offset)
    return none
  }

  from = Int((max(low, track.low) - track.first).ceil_div(track.step))
  to = Int((min(high, track.high) - track.first) / track.step)
  proof columns_in_segment(track, steps, survivors, low, high, from, to)
  if from > to { return none }

  row_start = steps.grid.start_of(track.row)
  some(slots) = slots_between(track, survivors, row_start + from, row_start + to) else return none
  crossing = Crossing {
    first: slots.first,
    last: slots.last,
    origin: Int(track.first) + (word_bits * Int(slots.place) - row_start) * track.step - low,
    place: slots.place,
    span: slots.span,
    offset,
    step: track.step,
  }

  proof crossing_is_right(crossing, track, steps, survivors, low, high + 1, from, to)
  crossing
}

// The slots first..=last, whose words cover `span` places from `place`.
data Slots { first: u32, last: u32, place: u32, span: u32 }

// Returns the slots that a track has for the worlds from..=to, if any.
inline fn slots_between(track: Track, survivors: WorldSet, from: Size, to: Size) -> Slots? {
  proved require track.start < track.end <= survivors.places.size
    and track.place == survivors.places[track.start]
  proved require track.has_gaps
    == (survivors.places[track.end - 1] - track.place >= track.end - track.start)
  proved require 32 * track.place <= from <= to < 32 * survivors.places[track.end - 1] + 32
  claim every slot in 32 * track.start..32 * track.end {
    (from <= survivors.world_of(slot) <= to)
      == (result is some(found) and found.first <= slot <= found.last)
  }

  claim if result is some(found) {
    32 * track.start <= found.first <= found.last < 32 * track.end
      and found.place == survivors.places[found.first / 32]
      and found.span == survivors.places[found.last / 32] - found.place + 1
  }

  (places, first, last) = (survivors.places[..], from / word_bits, to / word_bits)
  (start, end) = (track.seek(places, first), track.seek(places, last + 1))
  if start == end { return none }
  survivors.words.prefetch(start)
  survivors.words.prefetch(end - 1)
  (first_place, last_place) = if track.has_gaps {
    (places[start], places[end - 1])
  } else {
    (u32(first), u32(last))
  }

  Slots {
    first: u32(word_bits * start + if first_place == first { from % word_bits } else { 0 }),
    last: u32(
      word_bits * (end - 1) + if last_place == last { to % word_bits } else { word_bits - 1 }
    ),
    place: first_place,
    span: last_place - first_place + 1,
  }
}

// Returns the label of the lowest bit in one of a crossing's words, counting from the segment's.
inline fn Segment.origin_of(self, crossing: Crossing, at: Int) -> Int {
  proved require @has_crossing(crossing) and crossing.has_word(at)
  claim every slot in 32 * at..32 * at + 32 {
    @label(slot) == result + (slot - 32 * at) * crossing.step
  } by {
    label_in_crossing(self, crossing, slot)
  }

  crossing.origin + word_bits * Int(crossing.distance_to(at, @survivors) * crossing.step)
}

// Updates the note of each world's label. `update` is given the old note and the world's slot, and
// `describes` says what a note means.
inline fn Segment.note_worlds<T: Plain>(
  self,
  crossing: Crossing,
  edit notes: [T],
  update: pure fn(T, Size) -> T,
  question: ProofOnly<Question>,
  describes: pure fn(T, ProofOnly<Summary>) -> ProofOnly<Bool>,
) {
  proved require @has_crossing(crossing) and @is_for(question)
  proved require every slot in crossing.first..crossing.last + 1 {
    every note: T {
      earlier = question.summary(@low + @label(slot), 0, slot)
      if @survivors.has_slot(slot)
          and describes(note, earlier)
          and update(note, slot) returns updated {
        describes(updated, earlier.joined(:agreed(question.answer_in(slot))))
      }
    }
  }

  proved require every label in 0..notes.size {
    describes(notes[label], question.summary(@low + label, 0, crossing.first))
  }

  claim every label in 0..notes.size {
    describes(notes[label], question.summary(@low + label, 0, crossing.last + 1))
  }

  (first, end, step) = (Int(crossing.first), Int(crossing.last) + 1, Int(crossing.step))
  if crossing.is_solid(@survivors) {
    var label = crossing.origin + first % word_bits * step
    for slot in first..end {
      invariant every other in 0..notes.size {
        describes(notes[other], question.summary(@low + other, 0, slot))
      }

      proof {
        label_in_solid(self, crossing, slot, label)
        visits_slot(self, question, slot)
      }

      notes[label] = update(notes[label], slot)
      label += step
    }

    return
  }

  for at in crossing.start()..crossing.end() {
    invariant every other in 0..notes.size {
      describes(notes[other], question.summary(@low + other, 0, crossing.clamped(32 * at)))
    }

    (word, origin) = (crossing.word(at, @survivors), @origin_of(crossing, at))
    proof skips_bits(crossing, question, at, word, 0)
    for bit in bits_of(word) {
      invariant every other in 0..notes.size {
        describes(
          notes[other],
          question.summary(@low + other, 0, crossing.clamped(32 * at + _rest.upcoming)),
        )
      }

      (slot, label) = (word_bits * at + bit, origin + bit * step)
      proof {
        prove crossing.has_slot(slot) and @survivors.has_slot(slot) and @label(slot) == label
        prove crossing.clamped(slot) == slot and crossing.clamped(32 * at + (bit + 1)) == slot + 1
        visits_slot(self, question, slot)
        skips_bits(crossing, question, at, word, bit + 1)
      }

      notes[label] = update(notes[label], slot)
    }
  }
}

// Returns the crossing's survivors in one of its words.
inline fn Crossing.word(self, at: Int, survivors: WorldSet) -> u32 {
  claim if @has_word(at) { @is_word(result, at, survivors) }

  survivors.words[at] & @mask(at)
}

// Returns the position of each word in a Sifted.
simd fn Segment.positions(self) -> List<u32> {
  claim result.size == offset_of(@crossings, @crossings.size)
    and @has_positions(result, @crossings.size)

  size = @crossings.last().map(last => last.offset + last.word_count()) else 0
  var positions = List.filled(Int(size) + 8, u32(0))
  for number, crossing in @crossings {
    invariant positions.size == size + 8 and @has_positions(positions, number)

    crossing.fill_positions(edit positions)
  }

  positions.truncate(size)
  positions
}

inline fn Crossing.fill_positions(self, edit positions: [u32]) {
  proved require @first <= @last
  claim @index_of(@end()) <= positions.size
    and every index in 0..@offset { positions[index] == (old positions)[index] }
  claim every index in @offset..@index_of(@end()) { @index_of(positions[index]) == index }

  (offset, start) = (Int(@offset), u32(@start()))
  var next = offset

  // Writing a fixed number at a time saves a mispredicted branch, and the next crossing mends any
  // extra.
  while next < offset + @word_count() {
    invariant offset <= next and (next == offset or next <= positions.size)

    count_up(edit positions[next..next + 8], start + u32(next - offset))
    next += 8
  }
}

inline fn count_up(edit eight: [u32], from: u32) {
  require eight.size == 8, from < 1 << 31
  claim every at in 0..8 { eight[at] == from + at }

  for at in 0..8 { eight[at] = from + u32(at) }
}

// Returns the worlds whose group is all in `holds`, or all outside it.
simd fn Segment.undivided(self, holds: WorldSet) -> Sifted {
  spec question = question_for(@steps, @survivors, holds)
  proved require holds.lines_up_with(@survivors)
  claim result.has_just_sure(question, @low, @low + @size)

  (sides, positions) = (@note_sides(holds), @positions())
  var words = List.filled(positions.size, u32(0))
  for number, crossing in @crossings {
    invariant words.size == positions.size
      and @has_sure_before(positions, words, question, end_of(@crossings, number))

    proof sure_skip_to(self, positions, words, question, number)
    for at in crossing.start()..crossing.end() {
      index = crossing.index_of(at)
      sure = @undivided_in_word(crossing, at, sides, proof_only(question))
      proof word_is_sifted(self, positions, words, question, number, at, sure)
      words[index] |= sure
    }
  }

  proof sure_skip_to(self, positions, words, question, @crossings.size)
  Sifted { positions, words }
}

simd fn Segment.note_sides(self, holds: WorldSet) -> List<u8> {
  spec question = question_for(@steps, @survivors, holds)
  proved require holds.lines_up_with(@survivors)
  claim @has_sides(result, question, 32 * @survivors.words.size)

  truths = holds.words[..]
  var sides = List.filled(@size, no_sides)
  for number, crossing in @crossings {
    invariant @has_sides(sides, question, slots_before(@crossings, number))

    proof {
      skips_to_crossing(self, question, number)
      sides_are_updated(question, holds)
    }

    @note_worlds(
      crossing,
      edit sides,
      (note, slot) => with_side(note, truths[slot / word_bits], slot % word_bits),
      proof_only(question),
      describes_sides,
    )
  }

  proof skips_to_crossing(self, question, @crossings.size)
  sides
}

inline fn Segment.undivided_in_word(
  self,
  crossing: Crossing,
  at: Int,
  sides: [u8],
  question: ProofOnly<Question>,
) -> u32 {
  proved require @has_crossing(crossing) and crossing.has_word(at) and @is_for(question)
  proved require @has_sides(sides, question, 32 * @survivors.words.size)
  claim every bit in 0..32 {
    has_bit(result, bit) == is_sure(question, 32 * at + bit, @low, @low + @size)
  }

  (word, origin) = (crossing.word(at, @survivors), @origin_of(crossing, at))
  proof word_is_in_segment(self, crossing, question, at, word)
  var sure = u32(0)
  for bit in bits_of(word) {
    invariant every other in 0..32 {
      has_bit(sure, other)
        == (other < _rest.upcoming and is_sure(question, 32 * at + other, @low, @low + @size))
    }

    label = origin + bit * crossing.step
    is_undivided = sides[label] != both_sides
    sure = with_bit_if(sure, bit, is_undivided)
  }

  sure
}

// Returns the worlds that are alone in their group. A label that's only met once notes the crossing
// that met it, which says which world that was. So the others needn't be visited again.
simd fn Segment.alone(self) -> Sifted {
  spec question = question_for(@steps, @survivors, none)
  claim result.has_just_sure(question, @low, @low + @size)

  (notes, positions) = (@note_owners(), @positions())
  if word_bits * positions.size > u32.max_value() { panic("`can_sweep` limits a grid's bits") }

  owners = @crossings.map(crossing => Owner.new(crossing))
  var words = List.filled(positions.size, u32(0)), bookmarks = @bookmarks()
  for number in 0..notes.size / 64 {
    invariant words.size == positions.size and @has_sure_below(positions, words, 64 * number)

    @sift_block(notes, 64 * number, owners, edit bookmarks, edit words, positions)
  }

  Sifted { positions, words }
}

// Sets the bit of each world that's alone with one of the 64 labels from `first`.
inline fn Segment.sift_block(
  self,
  notes: [u16],
  first: Size,
  owners: [Owner],
  edit bookmarks: [Bookmark],
  edit words: [u32],
  _positions: [u32],
) {
  proved require @can_find_owners(notes, owners, _positions) and words.size == _positions.size
  proved require @has_sure_below(_positions, words, first) and @has_bookmarks(bookmarks)
  claim @has_sure_below(_positions, words, first + 64) and @has_bookmarks(bookmarks)

  block = notes[first..first + 64]
  var once = masks.bitmask_x64(at => (block[at] != unmet) & (block[at] != crowded))
  spec var done = 0
  while once != 0 {
    invariant 0 <= done <= 64 and @has_sure_below(_positions, words, first + done)
    invariant every label in first..first + 64 {
      has_bit(once, label - first) == (label >= first + done and is_owned(notes[label]))
    }

    at = masks.first_set_bit(once)
    proof owner_is_sifted(self, notes, owners, _positions, words, first + at)
    once = masks.clear_first_set_bit(once)
    bit = @bit_of(first + at, Int(block[at]) - 1, owners, edit bookmarks)
    words[bit / word_bits] |= u32(1) <<% (bit % word_bits)
    spec done = at + 1
  }

  proof skips_labels(self, notes, owners, _positions, words, first + done, first + 64)
}

// Returns the bit in a Sifted of the one world with this label, which is in crossing `number`.
inline fn Segment.bit_of(
  self,
  label: Int,
  number: Int,
  owners: [Owner],
  edit bookmarks: [Bookmark],
) -> u32 {
  proved require @is_owner_of(label, number, owners) and @has_bookmarks(bookmarks)
  claim result == @crossings[number].bit_for(@lone_slot(label)) and @has_bookmarks(bookmarks)

  owner = owners[number]
  steps = owner.steps_to(u32.wrap(label))
  if number >= bookmarks.size or not bookmarks[number].has_gaps { return owner.first_bit +% steps }

  bookmarks[number].move_to(steps / word_bits, @crossings[number], @survivors)
  word_bits * bookmarks[number].index + steps % word_bits
}

// The last word that was found in a crossing: how many places along it is, and where in a Sifted.
// A crossing's labels come in order, so the next word that's wanted is seldom far off.
data Bookmark { has_gaps: Bool, distance: u32, index: u32 }

// Returns one for each crossing, unless none of them has gaps.
inline fn Segment.bookmarks(self) -> List<Bookmark> {
  claim @has_bookmarks(result)

  if not @crossings.any(crossing => crossing.has_gaps()) { return [] }

  @crossings.map(crossing => {
    Bookmark { has_gaps: crossing.has_gaps(), distance: 0, index: crossing.offset }
  })
}

inline fn Bookmark.move_to(edit self, distance: u32, crossing: Crossing, survivors: WorldSet) {
  proved require @is_for(crossing, survivors)
  proved require any at in crossing.start()..crossing.end() {
    crossing.has_word_at(at, distance, survivors)
  }

  claim @is_for(crossing, survivors) and @distance == distance

  if @distance == distance { return }
  from = crossing.start() + if @distance < distance { @index - crossing.offset + 1 } else { 0 }
  place = Int(crossing.place) + distance
  at = if survivors.places[from] == place { from } else { seek(survivors.places, from, place) }
  (@distance, @index) = (distance, u32(crossing.index_of(at)))
}

// Finds how far along a crossing a label is. The reciprocal has 32 bits after the point and is
// rounded up, which is exact for any multiple of the step below 2^32.
data Owner { reciprocal: u64, origin: u32, first_bit: u32 }

inline fn Owner.new(crossing: Crossing) -> Owner {
  claim result.is_for(crossing)

  Owner {
    reciprocal: u64(u32.max_value() / crossing.step) + 1,
    origin: u32.wrap(crossing.origin),
    first_bit: word_bits * crossing.offset,
  }
}

inline fn Owner.steps_to(self, label: u32) -> u32 {
  u32.wrap((u64(label -% @origin) *% @reciprocal) >> 32)
}

simd fn Segment.note_owners(self) -> List<u16> {
  spec question = question_for(@steps, @survivors, none)
  require @crossings.size <= max_rows
  claim result.size % 64 == 0 and result.size >= @size
  claim @has_owners(result[..@size], 32 * @survivors.words.size)
  claim every label in @size..result.size { result[label] == unmet }

  var notes = List.filled(@size, unmet)
  crossings = @crossings[..]
  for number, crossing in crossings {
    invariant notes.size == @size and @has_owners(notes, slots_before(@crossings, number))

    owner = u16(number + 1)
    proof skips_to_crossing(self, question, number)
    @note_worlds(
      crossing,
      edit notes,
      (note, _) => if note == unmet { owner } else { crowded },
      proof_only(question),
      (note, summary) => describes_owner(note, summary, crossings),
    )
  }

  proof skips_to_crossing(self, question, @crossings.size)
  notes.grow_to(@size.round_up(64), unmet)
  notes
}
