// Why a segment's crossings visit each of its survivors once, and find those that are sure.
part of sieve

spec fn question_for(steps: Steps, survivors: WorldSet, holds: read WorldSet?) -> Question {
  Question {
    survivors,
    seen: :steps(steps),
    asked: if holds is some(truths) { :fact(truths) } else { :whole_world },
  }
}

// Whether the slot has a survivor with a label in low..end, whose group agrees on the answer.
spec fn is_sure(question: Question, slot: Int, low: Int, end: Int) -> Bool {
  label = question.seen.of(question.survivors.world_of(slot))
  question.survivors.has_slot(slot)
    and low <= label < end
    and question.verdict(label) is not :divided
}

// Whether one of the first `count` words has the slot's bit.
spec fn is_sifted(slot: Int, positions: [u32], words: [u32], count: Int) -> Bool {
  any index in 0..min(count, min(positions.size, words.size)) {
    world_set.is_in_word(slot, positions[index], words[index])
  }
}

spec fn Sifted.has_slot(self, slot: Int) -> Bool {
  opaque
  is_sifted(slot, @positions, @words, @words.size)
}

spec fn Sifted.has_just_sure(self, question: Question, low: Int, end: Int) -> Bool {
  every slot: Int { @has_slot(slot) == is_sure(question, slot, low, end) }
}

spec fn is_in_wave(slot: Int, wave: [Sifted], count: Int) -> Bool {
  any number in 0..min(count, wave.size) { wave[number].has_slot(slot) }
}

spec fn has_lost_wave(word: u32, before: u32, at: Int, wave: [Sifted], count: Int) -> Bool {
  opaque
  every bit in 0..32 {
    has_bit(word, bit) == (has_bit(before, bit) and not is_in_wave(32 * at + bit, wave, count))
  }
}

spec fn Sifted.is_removed(self, word: u32, before: u32, at: Int, count: Int) -> Bool {
  every bit in 0..32 {
    has_bit(word, bit)
      == (has_bit(before, bit) and not is_sifted(32 * at + bit, @positions, @words, count))
  }
}

proof fn wave_is_sure(wave: [Sifted], bounds: [Int], question: Question, count: Int) {
  require 0 <= count <= wave.size, bounds.size == wave.size + 1
  require every at in 1..bounds.size { bounds[0] <= bounds[at - 1] < bounds[at] }
  require every at in 0..wave.size { wave[at].has_just_sure(question, bounds[at], bounds[at + 1]) }
  decreases count
  claim every slot: Int {
    is_in_wave(slot, wave, count) == is_sure(question, slot, bounds[0], bounds[count])
  }

  if count > 0 { wave_is_sure(wave, bounds, question, count - 1) }
}

spec fn are_labels_below(limit: Int, steps: Steps, survivors: WorldSet, word_count: Int) -> Bool {
  every slot in 0..32 * word_count {
    if survivors.has_slot(slot) { 0 <= label_in(slot, steps, survivors) < limit }
  }
}

proof fn unsure_are_doubted(doubted: WorldSet, question: Question, steps: Steps, end: Int) {
  spec survivors = question.survivors

  require identical(question.seen, :steps(steps)), doubted.lines_up_with(survivors)
  require are_labels_below(end, steps, survivors, survivors.words.size)
  require every slot: Int {
    doubted.has_slot(slot) == (survivors.has_slot(slot) and not is_sure(question, slot, 0, end))
  }

  claim question.is_open_just_in(doubted)

  open_where_divided(question)
  world_set.slots_are_worlds(survivors)
  world_set.slots_are_worlds(doubted)
}

spec fn Crossing.has_slot(self, slot: Int) -> Bool { @first <= slot <= @last }

spec fn Crossing.has_word(self, at: Int) -> Bool { @first / 32 <= at <= @last / 32 }

spec fn Crossing.clamped(self, slot: Int) -> Int { max(Int(@first), min(slot, @last + 1)) }

spec fn Crossing.is_word(self, word: u32, at: Int, survivors: WorldSet) -> Bool {
  every slot in 32 * at..32 * at + 32 {
    has_bit(word, slot - 32 * at) == (@has_slot(slot) and survivors.has_slot(slot))
  }
}

spec fn Crossing.is_placed_in(self, survivors: WorldSet) -> Bool {
  @first <= @last < 32 * survivors.places.size
    and @place == survivors.places[@first / 32]
    and @span == survivors.places[@last / 32] - @place + 1
}

// Whether it gives its words' labels, and has just those of their survivors that are in low..end.
spec fn Crossing.is_right(self, steps: Steps, survivors: WorldSet, low: Int, end: Int) -> Bool {
  @is_placed_in(survivors)
    and @step > 0
    and low + @origin >= 0
    and every slot in 32 * (@first / 32)..32 * (@last / 32 + 1) {
      @is_right_for(slot, steps, survivors, low, end)
    }
}

spec fn Crossing.is_right_for(
  self,
  slot: Int,
  steps: Steps,
  survivors: WorldSet,
  low: Int,
  end: Int,
) -> Bool {
  opaque
  label = label_in(slot, steps, survivors)
  label == low + @origin + (survivors.world_of(slot) - 32 * @place) * @step
    and (not survivors.has_slot(slot) or (low <= label < end) == @has_slot(slot))
}

spec fn is_in_segment(slot: Int, steps: Steps, survivors: WorldSet, low: Int, end: Int) -> Bool {
  opaque
  survivors.has_slot(slot) and low <= label_in(slot, steps, survivors) < end
}

spec fn is_crossing_of(
  found: Crossing?,
  track: Track,
  steps: Steps,
  survivors: WorldSet,
  low: Int,
  end: Int,
  offset: Int,
) -> Bool {
  (every slot in 32 * track.start..32 * track.end {
    if is_in_segment(slot, steps, survivors, low, end) {
      found is some(crossing) and crossing.has_slot(slot)
    }
  })
    and if found is some(crossing) {
      crossing.is_right(steps, survivors, low, end)
        and crossing.offset == offset
        and track.has_slot(crossing.first)
        and track.has_slot(crossing.last)
    } else {
      true
    }
}

// These three say how far the crossings before this one reach: in a Sifted, in the survivors' words
// and in their slots.
spec fn offset_of(crossings: [Crossing], number: Int) -> Int {
  if 0 < number <= crossings.size {
    crossings[number - 1].index_of(crossings[number - 1].end())
  } else {
    0
  }
}

spec fn end_of(crossings: [Crossing], number: Int) -> Int {
  if 0 < number <= crossings.size { crossings[number - 1].last / 32 + 1 } else { 0 }
}

spec fn slots_before(crossings: [Crossing], number: Int) -> Int {
  if 0 < number <= crossings.size { crossings[number - 1].last + 1 } else { 0 }
}

spec fn is_gap(from: Int, to: Int, steps: Steps, survivors: WorldSet, low: Int, end: Int) -> Bool {
  every slot in from..to { not is_in_segment(slot, steps, survivors, low, end) }
}

// Whether they're in order, and leave out none of the segment's survivors in the first few words.
spec fn are_crossings(
  crossings: [Crossing],
  steps: Steps,
  survivors: WorldSet,
  low: Int,
  end: Int,
  word_count: Int,
) -> Bool {
  opaque
  end_of(crossings, crossings.size) <= word_count
    and is_gap(slots_before(crossings, crossings.size), 32 * word_count, steps, survivors, low, end)
    and every number in 0..crossings.size {
      crossing = crossings[number]
      crossing.is_right(steps, survivors, low, end)
        and crossing.offset == offset_of(crossings, number)
        and end_of(crossings, number) <= crossing.first / 32
        and is_gap(slots_before(crossings, number), crossing.first, steps, survivors, low, end)
    }
}

proof fn track_misses(
  track: Track,
  steps: Steps,
  survivors: WorldSet,
  low: Int,
  high: Int,
  offset: Int,
) {
  require track.is_right(steps, survivors),
    steps.grid.has_room_for(survivors),
    track.high < low or high < track.low
  claim is_crossing_of(none, track, steps, survivors, low, high + 1, offset)

  prove every slot in 32 * track.start..32 * track.end {
    not is_in_segment(slot, steps, survivors, low, high + 1)
  } by {
    labels_along(track, steps, survivors, slot)
  }
}

proof fn quotients_compare(step: Int, column: Int, distance: Int) {
  require step > 0, distance >= 0
  claim (column >= (distance + step - 1) / step) == (step * column >= distance)
  claim (column <= distance / step) == (step * column <= distance)
}

spec fn are_columns(
  from: Int,
  to: Int,
  track: Track,
  steps: Steps,
  survivors: WorldSet,
  low: Int,
  end: Int,
) -> Bool {
  every slot in 32 * track.start..32 * track.end {
    is_in_segment(slot, steps, survivors, low, end)
      == (survivors.has_slot(slot) and from <= track.column(survivors.world_of(slot), steps) <= to)
  }
}

proof fn columns_in_segment(
  track: Track,
  steps: Steps,
  survivors: WorldSet,
  low: Int,
  high: Int,
  from: Int,
  to: Int,
) {
  spec (least, most) =
    (max(low, Int(track.low)) - track.first, min(high, Int(track.high)) - track.first)

  require track.is_right(steps, survivors),
    steps.grid.has_room_for(survivors),
    least >= 0,
    most >= 0
  require from == (least + track.step - 1) / track.step, to == most / track.step

  claim are_columns(from, to, track, steps, survivors, low, high + 1)
  claim from >= track.column(32 * track.place, steps) and to <= track.last_column(steps, survivors)

  prove every slot in 32 * track.start..32 * track.end {
    is_in_segment(slot, steps, survivors, low, high + 1)
      == (survivors.has_slot(slot) and from <= track.column(survivors.world_of(slot), steps) <= to)
  } by {
    labels_along(track, steps, survivors, slot)
    quotients_compare(track.step, track.column(survivors.world_of(slot), steps), least)
  }
}

proof fn crossing_is_right(
  crossing: Crossing,
  track: Track,
  steps: Steps,
  survivors: WorldSet,
  low: Int,
  end: Int,
  from: Int,
  to: Int,
) {
  require track.is_right(steps, survivors), are_columns(from, to, track, steps, survivors, low, end)
  require crossing.is_placed_in(survivors),
    track.has_slot(crossing.first),
    track.has_slot(crossing.last)
  require crossing.step == track.step,
    crossing.origin == track.first + track.column(32 * crossing.place, steps) * track.step - low
  require every slot in 32 * track.start..32 * track.end {
    crossing.has_slot(slot) == (from <= track.column(survivors.world_of(slot), steps) <= to)
  }

  claim is_crossing_of(crossing, track, steps, survivors, low, end, crossing.offset)

  prove every slot in 32 * track.start..32 * track.end {
    crossing.is_right_for(slot, steps, survivors, low, end)
  } by {
    labels_along(track, steps, survivors, slot)
    prove is_in_segment(slot, steps, survivors, low, end)
      == (survivors.has_slot(slot) and crossing.has_slot(slot))
  }
}

// A slot's label, counting from the segment's first.
spec fn Segment.label(self, slot: Int) -> Int { label_in(slot, @steps, @survivors) - @low }

spec fn Segment.has_crossing(self, crossing: Crossing) -> Bool {
  crossing.is_right(@steps, @survivors, @low, @low + @size)
}

spec fn Segment.is_for(self, question: Question) -> Bool {
  identical(question.survivors, @survivors) and identical(question.seen, :steps(@steps))
}

// The first slot of a crossing, or the end of them all.
spec fn Segment.first_slot(self, number: Int) -> Int {
  if 0 <= number < @crossings.size {
    Int(@crossings[number].first)
  } else {
    32 * @survivors.words.size
  }
}

proof fn crossing_in_order(segment: Segment, number: Int) {
  spec crossings = segment.crossings

  require 0 <= number <= crossings.size

  claim if number < crossings.size {
    segment.has_crossing(crossings[number])
      and crossings[number].offset == offset_of(crossings, number)
  }

  claim slots_before(crossings, number)
    <= 32 * end_of(crossings, number)
    <= segment.first_slot(number)
  claim is_gap(
    slots_before(crossings, number),
    segment.first_slot(number),
    segment.steps,
    segment.survivors,
    segment.low,
    segment.low + segment.size,
  )
}

proof fn label_in_crossing(segment: Segment, crossing: Crossing, slot: Int) {
  require segment.has_crossing(crossing), slot >= 0, crossing.has_word(slot / 32)
  claim segment.label(slot)
    == crossing.origin
      + (32 * (segment.survivors.places[slot / 32] - crossing.place) + slot % 32) * crossing.step
  claim if segment.survivors.has_slot(slot) {
    (0 <= segment.label(slot) < segment.size) == crossing.has_slot(slot)
  }

  prove crossing.is_right_for(
    slot,
    segment.steps,
    segment.survivors,
    segment.low,
    segment.low + segment.size,
  )
}

proof fn visits_slot(segment: Segment, question: Question, slot: Int) {
  require segment.is_for(question), segment.survivors.has_slot(slot)
  claim every label: Int {
    earlier = question.summary(label, 0, slot)
    question.summary(label, 0, slot + 1)
      == if label == segment.low + segment.label(slot) {
        earlier.joined(:agreed(question.answer_in(slot)))
      } else {
        earlier
      }
  }
}

proof fn label_in_solid(segment: Segment, crossing: Crossing, slot: Int, own: Int) {
  require segment.has_crossing(crossing), crossing.has_slot(slot), segment.survivors.has_slot(slot)
  require crossing.span == crossing.last / 32 + 1 - crossing.first / 32
  require own == crossing.origin + (slot - 32 * (crossing.first / 32)) * crossing.step
  claim segment.label(slot) == own

  places_spread(segment.survivors.places, crossing.first / 32, slot / 32)
  places_spread(segment.survivors.places, slot / 32, crossing.last / 32)
}

// Nothing is learned before the word's next bit.
proof fn skips_bits(crossing: Crossing, question: Question, at: Int, word: u32, bit: Int) {
  require 0 <= bit <= 32,
    crossing.has_word(at),
    crossing.first <= crossing.last,
    crossing.is_word(word, at, question.survivors)

  spec (from, to) =
    (crossing.clamped(32 * at + bit), crossing.clamped(32 * at + next_bit(word, bit)))
  claim every label: Int {
    question.summary(label, 0, to) == question.summary(label, 0, from)
  }
}

proof fn skips_to_crossing(segment: Segment, question: Question, number: Int) {
  require segment.is_for(question), 0 <= number <= segment.crossings.size

  spec (from, to) = (slots_before(segment.crossings, number), segment.first_slot(number))
  claim number == segment.crossings.size or segment.has_crossing(segment.crossings[number])
  claim every label in segment.low..segment.low + segment.size {
    question.summary(label, 0, to) == question.summary(label, 0, from)
  }

  prove every label in segment.low..segment.low + segment.size {
    question.summary(label, 0, to) == question.summary(label, 0, from)
  } by {
    strangers_add_nothing(question, label, from, to)
  }
}

spec fn never_falls(positions: [u32], count: Int) -> Bool {
  count <= positions.size and every later in 0..count {
    every index in 0..later { positions[index] <= positions[later] }
  }
}

// Whether each of the crossing's words has its position, among the first `size`.
spec fn Crossing.has_positions(self, positions: [u32], size: Int) -> Bool {
  every at in @start()..@end() {
    0 <= @index_of(at) < size <= positions.size and positions[@index_of(at)] == at
  }
}

// Whether the positions of the first `count` crossings have been filled in.
spec fn Segment.has_positions(self, positions: [u32], count: Int) -> Bool {
  filled = offset_of(@crossings, count)
  never_falls(positions, filled)
    and (every index in 0..filled { positions[index] < end_of(@crossings, count) })
    and every number in 0..min(count, @crossings.size) {
      @crossings[number].has_positions(positions, filled)
    }
}

fn describes_sides(note: u8, summary: ProofOnly<Summary>) -> ProofOnly<Bool> {
  proof_only(sweep.is_sides_note(note, summary))
}

spec fn Segment.has_sides(self, sides: [u8], question: Question, to: Int) -> Bool {
  sides.size == @size and every label in 0..@size {
    sweep.is_sides_note(sides[label], question.summary(@low + label, 0, to))
  }
}

proof fn sides_are_updated(question: Question, holds: WorldSet) {
  require identical(question.asked, :fact(holds)), holds.lines_up_with(question.survivors)
  claim every slot in 0..32 * holds.words.size {
    question.answer_in(slot) == (holds.words[slot / 32] >> (slot % 32)) & 1
  }
}

// Whether the words have just the sure survivors that come before the word at `at`.
spec fn Segment.has_sure_before(
  self,
  positions: [u32],
  words: [u32],
  question: Question,
  at: Int,
) -> Bool {
  opaque
  every slot: Int {
    is_sifted(slot, positions, words, words.size)
      == (slot < 32 * at and is_sure(question, slot, @low, @low + @size))
  }
}

proof fn sure_skip_to(
  segment: Segment,
  positions: [u32],
  words: [u32],
  question: Question,
  number: Int,
) {
  require segment.is_for(question), 0 <= number <= segment.crossings.size
  require segment.has_sure_before(positions, words, question, end_of(segment.crossings, number))
  claim segment.has_sure_before(positions, words, question, segment.first_slot(number) / 32)
  claim number == segment.crossings.size or segment.has_crossing(segment.crossings[number])

  crossing_in_order(segment, number)
}

proof fn word_is_sifted(
  segment: Segment,
  positions: [u32],
  words: [u32],
  question: Question,
  number: Int,
  at: Int,
  sure: u32,
) {
  require 0 <= number < segment.crossings.size,
    segment.has_positions(positions, segment.crossings.size),
    words.size == positions.size

  spec crossing = segment.crossings[number]

  require crossing.has_word(at),
    at < segment.survivors.places.size,
    segment.has_sure_before(positions, words, question, at)
  require every bit in 0..32 {
    has_bit(sure, bit) == is_sure(question, 32 * at + bit, segment.low, segment.low + segment.size)
  }

  spec index = crossing.index_of(at)
  claim 0 <= index < words.size
    and segment.has_sure_before(
      positions,
      words.with_item_at(index, words[index] | sure),
      question,
      at + 1,
    )
}

proof fn word_is_in_segment(
  segment: Segment,
  crossing: Crossing,
  question: Question,
  at: Int,
  word: u32,
) {
  require segment.is_for(question),
    segment.has_crossing(crossing),
    crossing.has_word(at),
    crossing.is_word(word, at, segment.survivors)
  claim every bit in 0..32 {
    is_sure(question, 32 * at + bit, segment.low, segment.low + segment.size)
      == (has_bit(word, bit)
        and question.verdict(segment.low + segment.label(32 * at + bit)) is not :divided)
  } by {
    label_in_crossing(segment, crossing, 32 * at + bit)
  }
}

spec fn is_owned(note: u16) -> Bool { note != unmet and note != crowded }

spec fn is_owner_note(note: u16, summary: Summary, crossings: [Crossing]) -> Bool {
  match summary {
    :unmet => note == unmet
    :agreed(slot) =>
      is_owned(note) and note <= crossings.size and crossings[note - 1].has_slot(slot)
    :divided => note == crowded
  }
}

fn describes_owner(
  note: u16,
  summary: ProofOnly<Summary>,
  crossings: [Crossing],
) -> ProofOnly<Bool> {
  proof_only(is_owner_note(note, summary, crossings))
}

spec fn Segment.has_owners(self, notes: [u16], to: Int) -> Bool {
  every label in 0..notes.size {
    is_owner_note(
      notes[label],
      question_for(@steps, @survivors, none).summary(@low + label, 0, to),
      @crossings,
    )
  }
}

spec fn Owner.is_for(self, crossing: Crossing) -> Bool {
  opaque
  crossing.step > 0
    and @reciprocal == 0xffff_ffff / crossing.step + 1
    and @first_bit == 32 * crossing.offset
    and @origin == if crossing.origin < 0 { crossing.origin + (1 << 32) } else { crossing.origin }
}

spec fn Segment.can_find_owners(self, notes: [u16], owners: [Owner], positions: [u32]) -> Bool {
  opaque
  notes.size >= @size
    and @has_owners(notes[..@size], 32 * @survivors.words.size)
    and (every label in @size..notes.size { notes[label] == unmet })
    and @has_positions(positions, @crossings.size)
    and 32 * positions.size < 1 << 32
    and owners.size == @crossings.size
    and every number in 0..owners.size { owners[number].is_for(@crossings[number]) }
}

// Whether the words have just the survivors that are alone with one of the first `count` labels.
spec fn Segment.has_sure_below(self, positions: [u32], words: [u32], count: Int) -> Bool {
  opaque
  every slot: Int {
    is_sifted(slot, positions, words, words.size)
      == is_sure(question_for(@steps, @survivors, none), slot, @low, @low + min(count, @size))
  }
}

proof fn skips_labels(
  segment: Segment,
  notes: [u16],
  owners: [Owner],
  positions: [u32],
  words: [u32],
  from: Int,
  to: Int,
) {
  require segment.can_find_owners(notes, owners, positions),
    segment.has_sure_below(positions, words, from)
  require 0 <= from <= to <= notes.size, every label in from..to { not is_owned(notes[label]) }
  claim segment.has_sure_below(positions, words, to)

  question = question_for(segment.steps, segment.survivors, none)
  prove every slot: Int {
    not is_sure(question, slot, segment.low + from, segment.low + min(to, segment.size))
  } by {
    label = segment.label(slot)
    prove from <= label < min(to, segment.size) and question.has_member(segment.low + label, slot)
    prove is_owner_note(
      notes[..segment.size][label],
      question.verdict(segment.low + label),
      segment.crossings,
    )
    summary_means(question, segment.low + label, 0, 32 * segment.survivors.words.size)
  }
}

proof fn reciprocal_divides(step: Int, count: Int, reciprocal: Int) {
  require 0 < step < 1 << 32,
    count >= 0,
    count * step < 1 << 32,
    reciprocal == 0xffff_ffff / step + 1
  claim count * (1 << 32) <= count * step * reciprocal < (count + 1) * (1 << 32) and count < 1 << 32
}

proof fn owner_counts_steps(owner: Owner, crossing: Crossing, label: u32, count: Int) {
  require owner.is_for(crossing), count >= 0, label == crossing.origin + count * crossing.step
  require label - crossing.origin < 1 << 32
  claim owner.steps_to(label) == count

  reciprocal_divides(crossing.step, count, owner.reciprocal)
}

// Whether its word at `at` is this many places after its first.
spec fn Crossing.has_word_at(self, at: Int, distance: Int, survivors: WorldSet) -> Bool {
  @is_placed_in(survivors) and @has_word(at) and survivors.places[at] == @place + distance
}

// The bit in a Sifted of one of its slots.
spec fn Crossing.bit_for(self, slot: Int) -> Int { slot + 32 * (@offset - @first / 32) }

spec fn Bookmark.is_for(self, crossing: Crossing, survivors: WorldSet) -> Bool {
  @has_gaps == crossing.has_gaps()
    and crossing.has_word_at(crossing.start() + @index - crossing.offset, @distance, survivors)
}

spec fn Segment.has_bookmarks(self, bookmarks: [Bookmark]) -> Bool {
  every number in 0..@crossings.size {
    if number < bookmarks.size {
      bookmarks[number].is_for(@crossings[number], @survivors)
    } else {
      not @crossings[number].has_gaps()
    }
  }
}

// The slot of the only survivor with this label, if there's just one.
spec fn Segment.lone_slot(self, label: Int) -> Int {
  if question_for(@steps, @survivors, none).verdict(@low + label) is :agreed(only) {
    only
  } else {
    -1
  }
}

// Whether this crossing has the label's lone survivor, and its owner counts the steps to that.
spec fn Segment.is_owner_of(self, label: Int, number: Int, owners: [Owner]) -> Bool {
  if not (0 <= number < min(owners.size, @crossings.size)) { return false }
  (crossing, slot) = (@crossings[number], @lone_slot(label))
  steps = owners[number].steps_to(u32.wrap(label))
  crossing.has_word_at(slot / 32, steps / 32, @survivors)
    and slot >= 0
    and steps % 32 == slot % 32
    and crossing.bit_for(slot) < 1 << 32
    and (crossing.has_gaps() or crossing.bit_for(slot) == owners[number].first_bit + steps)
}

// A label that has an owner has one survivor, whose bit the owner finds.
proof fn owner_has_slot(
  segment: Segment,
  notes: [u16],
  owners: [Owner],
  positions: [u32],
  label: Int,
) {
  require segment.can_find_owners(notes, owners, positions),
    0 <= label < notes.size,
    is_owned(notes[label])

  spec question = question_for(segment.steps, segment.survivors, none)
  spec bit = segment.crossings[notes[label] - 1].bit_for(segment.lone_slot(label))
  claim label < segment.size
    and segment.is_owner_of(label, notes[label] - 1, owners)
    and bit / 32 < positions.size
    and every slot: Int {
      is_sure(question, slot, segment.low + label, segment.low + label + 1)
        == (slot == 32 * positions[bit / 32] + bit % 32)
    }

  prove is_owner_note(
    notes[..segment.size][label],
    question.verdict(segment.low + label),
    segment.crossings,
  )
  summary_means(question, segment.low + label, 0, 32 * segment.survivors.words.size)
  if question.verdict(segment.low + label) is :agreed(only) {
    crossing = segment.crossings[notes[label] - 1]
    prove every slot: Int {
      question.has_member(segment.low + label, slot) == (slot == only)
    }

    prove segment.survivors.has_slot(only) and segment.label(only) == label
    label_in_crossing(segment, crossing, only)
    index = crossing.index_of(only / 32)
    prove crossing.offset <= index < positions.size and positions[index] == only / 32
    places_spread(segment.survivors.places, crossing.first / 32, only / 32)
    places_spread(segment.survivors.places, only / 32, crossing.last / 32)
    owner_counts_steps(
      owners[notes[label] - 1],
      crossing,
      u32.wrap(label),
      32 * (segment.survivors.places[only / 32] - crossing.place) + only % 32,
    )
  }
}

proof fn owner_is_sifted(
  segment: Segment,
  notes: [u16],
  owners: [Owner],
  positions: [u32],
  words: [u32],
  label: Int,
) {
  require segment.can_find_owners(notes, owners, positions),
    0 <= label < notes.size,
    is_owned(notes[label])
  require words.size == positions.size, segment.has_sure_below(positions, words, label)

  spec bit = segment.crossings[notes[label] - 1].bit_for(segment.lone_slot(label))
  claim segment.is_owner_of(label, notes[label] - 1, owners)
    and bit / 32 < words.size
    and segment.has_sure_below(
      positions,
      words.with_item_at(bit / 32, words[bit / 32] | (u32(1) <<% (bit % 32))),
      label + 1,
    )

  owner_has_slot(segment, notes, owners, positions, label)
}
