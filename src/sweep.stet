// Sweeps any groups, a world at a time.
//
// A sweep never gathers a group's members. It passes over the survivors twice, in order: once to
// note something about each one's group, and once to read those notes back.
import parallel
import ./labels { Labels, WordLabels, mixed, unseen }
import ./question {
  Aspect, Question, Summary, clear_bits_add_nothing, open_where_divided, summaries_join,
}
import ./world_set {
  WorldSet, bits_of, chunk_words, filter_word, is_in_word, next_bit, word_bits, world_at,
}

part proofs/sweep

// A core's share of the first pass should be worth starting it, and worth a table of its own.
const min_part_words = 8192
const notes_per_word = 128
const max_parts = 4

// Testing every bit of a word is quicker than finding this many that are set.
const dense_bits = 12

// About this many labels' notes can be cleared in the time that it takes to hash one world's.
const labels_per_hash = 512

// A note with a bit for each side that its group hasn't shown yet, so it's mixed once they're
// clear. A table that started as zeros would be slower, since a new page is faulted in twice if
// it's read before it's written.
pub const no_sides: u8 = 3
pub const both_sides: u8 = 0

pub inline fn with_side(note: u8, holds: u32, bit: Int) -> u8 {
  note & u8(1 + ((holds >> bit) & 1))
}

inline fn joined_sides(note: u8, later: u8) -> u8 {
  claim if note == no_sides and later <= 3 { result == later } by bits
  claim if note <= 2 and later <= 3 {
    result == if later == no_sides or later == note { note } else { both_sides }
  } by bits

  note & later
}

inline fn joined_counts(note: u8, later: u8) -> u8 {
  if note == no_sides { later } else if later == no_sides { note } else { both_sides }
}

inline fn joined_answers(note: u32, later: u32) -> u32 {
  if later == unseen { note } else { with_note(note, later) }
}

// Returns how many cores should each make a table of `size` notes.
pub fn part_count(survivors: WorldSet, size: Size) -> Int {
  (survivors.words.size / max(min_part_words, size / notes_per_word)).clamp(1, max_parts)
}

// Returns a table of about `size` notes. `note` makes one from a range of the survivors' words, and
// `merge` adds one that was made from the next range. `is_right` says what a range's table holds.
pub inline fn take_notes<T: Owned>(
  survivors: WorldSet,
  size: Size,
  note: pure fn(Size, Size) -> T,
  merge: fn(edit T, T),
  question: ProofOnly<Question>,
  is_right: pure fn(ProofOnly<Question>, T, Int, Int) -> ProofOnly<Bool>,
) -> T {
  proved require every end in 0..=survivors.words.size {
    every start in 0..=end {
      if note(start, end) returns table { is_right(question, table, start, end) }
    }
  }

  claim is_right(question, result, 0, survivors.words.size)

  bounds = split(survivors.words.size, part_count(survivors, size))
  var tables = parallel.filled_by(bounds.size - 1, part => note(bounds[part], bounds[part + 1]))

  var merged = tables.remove(0)
  for done, other in tables {
    invariant is_right(question, merged, 0, bounds[done + 1])

    prove is_right(question, other, bounds[done + 1], bounds[done + 2])
    proof summaries_join(question, 0, 32 * bounds[done + 1], 32 * bounds[done + 2])
    merge(edit merged, other)
  }

  merged
}

// Returns the bounds of some nearly equal parts of 0..count.
fn split(count: Size, parts: Int) -> List<Size> {
  require 1 <= parts <= max_parts
  claim result.size == parts + 1 and result[0] == 0 and result[parts] == count
  claim every part in 0..parts { result[part] <= result[part + 1] <= count }

  List.filled_by(parts + 1, part => Size(count * part / parts))
}

inline fn merge_each<T: Plain>(edit notes: [T], later: [T], merge: pure fn(T, T) -> T) {
  require later.size == notes.size
  claim every at in 0..notes.size { identical(notes[at], merge((old notes)[at], later[at])) }

  for at, edit ours in notes { ours = merge(ours, later[at]) }
}

pub simd fn doubts_whether(labels: Labels, survivors: WorldSet, holds: WorldSet) -> WorldSet {
  spec question = Question { survivors, seen: :labels(labels), asked: :fact(holds) }
  proved require question.is_well_posed()
  claim question.is_open_just_in(result)

  notes = take_notes(
    survivors,
    labels.limit,
    (start, end) => note_sides(labels, survivors, holds, start, end),
    (edit sides, later) => merge_each(edit sides, later, joined_sides),
    proof_only(question),
    are_sides_right,
  )

  proof open_where_divided(question)
  select(labels, survivors, label => notes[label] == both_sides)
}

simd fn note_sides(
  labels: Labels,
  survivors: WorldSet,
  holds: WorldSet,
  start: Size,
  end: Size,
) -> List<u8> {
  spec question = Question { survivors, seen: :labels(labels), asked: :fact(holds) }
  require start <= end <= survivors.words.size
  claim if question.is_well_posed() { has_sides(question, result, 32 * start, 32 * end) }

  var sides = List.filled(labels.limit, no_sides), own: WordLabels = [0; word_bits]
  for at in start..end {
    invariant if question.is_well_posed() { has_sides(question, sides, 32 * start, 32 * at) }

    (word, truths) = (survivors.words[at], holds.words[at])
    proof starts_word(question, 32 * start, at)
    if word == 0 { continue }
    labels.fill(survivors.places[at], edit own)
    for bit in bits_of(word) {
      invariant if question.is_well_posed() {
        has_sides(question, sides, 32 * start, 32 * at + _rest.upcoming)
      }

      proof visits_bit(question, 32 * start, at, bit)
      prove if question.is_well_posed() { question.answer_in(32 * at + bit) == (truths >> bit) & 1 }
      sides[own[bit]] = with_side(sides[own[bit]], truths, bit)
    }
  }

  sides
}

pub simd fn doubts_world(labels: Labels, survivors: WorldSet) -> WorldSet {
  spec question = Question { survivors, seen: :labels(labels), asked: :whole_world }
  proved require question.is_well_posed()
  claim question.is_open_just_in(result)

  notes = take_notes(
    survivors,
    labels.limit,
    (start, end) => note_counts(labels, survivors, start, end),
    (edit counts, later) => merge_each(edit counts, later, joined_counts),
    proof_only(question),
    are_counts_right,
  )

  proof open_where_divided(question)
  select(labels, survivors, label => notes[label] == both_sides)
}

// Each world clears another bit of its group's note.
simd fn note_counts(labels: Labels, survivors: WorldSet, start: Size, end: Size) -> List<u8> {
  spec question = Question { survivors, seen: :labels(labels), asked: :whole_world }
  require start <= end <= survivors.words.size
  claim if question.is_well_posed() { has_counts(question, result, 32 * start, 32 * end) }

  var counts = List.filled(labels.limit, no_sides), own: WordLabels = [0; word_bits]
  for at in start..end {
    invariant if question.is_well_posed() { has_counts(question, counts, 32 * start, 32 * at) }

    word = survivors.words[at]
    proof starts_word(question, 32 * start, at)
    if word == 0 { continue }
    labels.fill(survivors.places[at], edit own)
    for bit in bits_of(word) {
      invariant if question.is_well_posed() {
        has_counts(question, counts, 32 * start, 32 * at + _rest.upcoming)
      }

      proof visits_bit(question, 32 * start, at, bit)
      counts[own[bit]] >>= 1
    }
  }

  counts
}

pub simd fn doubts_which(labels: Labels, survivors: WorldSet, subject: Labels) -> WorldSet {
  spec question = Question { survivors, seen: :labels(labels), asked: :labels(subject) }
  proved require question.is_well_posed()
  claim question.is_open_just_in(result)

  notes = take_notes(
    survivors,
    labels.limit,
    (start, end) => note_answers(labels, survivors, subject, start, end),
    (edit found, later) => merge_each(edit found, later, joined_answers),
    proof_only(question),
    are_answers_right,
  )

  proof open_where_divided(question)
  select(labels, survivors, label => notes[label] == mixed)
}

simd fn note_answers(
  labels: Labels,
  survivors: WorldSet,
  subject: Labels,
  start: Size,
  end: Size,
) -> List<u32> {
  spec question = Question { survivors, seen: :labels(labels), asked: :labels(subject) }
  require start <= end <= survivors.words.size
  claim if question.is_well_posed() { has_answers(question, result, 32 * start, 32 * end) }

  var found = List.filled(labels.limit, unseen)
  var own: WordLabels = [0; word_bits], answers: WordLabels = [0; word_bits]
  for at in start..end {
    invariant if question.is_well_posed() { has_answers(question, found, 32 * start, 32 * at) }

    word = survivors.words[at]
    proof starts_word(question, 32 * start, at)
    if word == 0 { continue }
    labels.fill(survivors.places[at], edit own)
    subject.fill(survivors.places[at], edit answers)
    for bit in bits_of(word) {
      invariant if question.is_well_posed() {
        has_answers(question, found, 32 * start, 32 * at + _rest.upcoming)
      }

      proof visits_bit(question, 32 * start, at, bit)
      found[own[bit]] = with_answer(found[own[bit]], answers[bit])
    }
  }

  found
}

// Whether there are so few survivors that making a table would take longer than hashing their
// labels.
pub fn are_few(labels: Labels, survivors: WorldSet) -> Bool {
  most = labels.limit / labels_per_hash
  survivors.words.size <= most and survivors.count() <= most
}

// Returns the survivors whose group has some with different answers. `answer_in` is given a slot.
pub fn doubts_of_few(
  labels: Labels,
  survivors: WorldSet,
  asked: ProofOnly<Aspect>,
  answer_in: pure fn(Int) -> u32,
) -> WorldSet {
  spec question = Question { survivors, seen: :labels(labels), asked }
  proved require labels.suits(survivors)
  proved require every slot in 0..32 * survivors.words.size {
    if answer_in(slot) returns answer { answer == question.answer_in(slot) }
  }

  claim question.is_open_just_in(result)

  var notes = Map<u32, u32>()
  for at, word in survivors.words {
    invariant has_hashed(question, notes, 32 * at)

    for bit in bits_of(word) {
      invariant has_hashed(question, notes, 32 * at + _rest.upcoming)

      proof visits_bit(question, 0, at, bit)
      edit note = notes.get_or_insert(labels.label_of(world_at(survivors.places[at], bit)), unseen)
      note = with_answer(note, answer_in(word_bits * at + bit))
    }
  }

  proof open_where_divided(question)
  select(labels, survivors, label => notes.get(label) == mixed)
}

// For a note that's `unseen`, its group's only answer, or `mixed`.
pub inline fn with_answer(note: u32, answer: u32) -> u32 {
  require answer < mixed

  with_note(note, answer)
}

inline fn with_note(note: u32, other: u32) -> u32 {
  if (note == unseen) | (note == other) { other } else { mixed }
}

// Returns the survivors whose labels pass the test.
pub inline fn select(
  labels: Labels,
  survivors: WorldSet,
  passes: pure fn(u32) -> Bool,
) -> WorldSet {
  proved require labels.suits(survivors)
  claim result.is_cut_from(survivors)
  claim every world: Int {
    if survivors.contains(world) {
      u32.of(labels.label(world)) is some(label) and passes(label) == result.contains(world)
    }
  }

  var words = List.filled(survivors.words.size, u32(0))
  words.parallel_chunks(chunk_words, (start, edit kept) => {
    invariant every at in 0..words.size {
      at >= start
        or is_selected(labels, survivors.places[at], survivors.words[at], words[at], passes)
    }

    select_words(labels, survivors, start, edit kept, passes)
  })

  survivors.with_words(words)
}

inline fn select_words(
  labels: Labels,
  survivors: WorldSet,
  start: Int,
  edit kept: [u32],
  passes: pure fn(u32) -> Bool,
) {
  require 0 <= start, start + kept.size <= survivors.words.size
  claim every at in start..start + kept.size {
    is_selected(labels, survivors.places[at], survivors.words[at], kept[at - start], passes)
  }

  var own: WordLabels = [0; word_bits]
  for at in start..start + kept.size {
    invariant every done in start..at {
      is_selected(labels, survivors.places[done], survivors.words[done], kept[done - start], passes)
    }

    kept[at - start] =
      select_in_word(labels, survivors.places[at], survivors.words[at], edit own, passes)
  }
}

// `own` is scratch space.
inline fn select_in_word(
  labels: Labels,
  place: u32,
  word: u32,
  edit own: WordLabels,
  passes: pure fn(u32) -> Bool,
) -> u32 {
  claim is_selected(labels, place, word, result, passes)

  if word == 0 { return 0 }
  labels.fill(place, edit own)
  tested_bits = if word.count_ones() < dense_bits { word } else { u32.max_value() }
  word & filter_word(tested_bits, 0, bit => passes(own[bit]))
}
