// Sweeps any groups, a world at a time.
//
// A sweep never gathers a group's members. It passes over the survivors twice, in order: once to
// note something about each one's group, and once to read those notes back.
import parallel
import ./labels { Labels, WordLabels, mixed, unseen }
import ./world_set { WorldSet, each_bit, filter_word, word_bits }

// A core's share of the first pass should be worth starting it, and worth a table of its own.
const min_part_words = 8192
const notes_per_word = 32
const max_parts = 4

// Testing every bit of a word is quicker than finding this many that are set.
const dense_bits = 12

// About this many labels' notes can be cleared in the time that it takes to hash one world's.
const labels_per_hash = 512

// A note of two bits, which says that its group is mixed when both are set.
pub const both_sides: u8 = 3

pub inline fn side_of(holds: u32, bit: Int) -> u8 { u8(1 + ((holds >> bit) & 1)) }

// For a note that counts its group's worlds: 0, 1 and then `both_sides`.
pub inline fn one_more(note: u8) -> u8 { 2 * (note & 1) + 1 }

// Returns a table of notes. `note` adds those of a range of the survivors' words, and `merge` joins
// two notes that were made from different ranges.
pub inline fn take_notes<T: Plain>(
  survivors: WorldSet,
  size: Size,
  blank: T,
  note: pure fn(edit [T], Size, Size),
  merge: pure fn(T, T) -> T,
) -> List<T> {
  word_count = survivors.words.size
  parts = (word_count / max(min_part_words, size / notes_per_word)).clamp(1, max_parts)
  var tables = parallel.filled_by(parts, part => {
    var notes = List.filled(size, blank)
    note(edit notes, word_count * part / parts, word_count * (part + 1) / parts)
    notes
  })

  var merged = tables.remove(0)
  for other in tables {
    for at, edit ours in merged { ours = merge(ours, other[at]) }
  }

  merged
}

pub fn doubts_whether(labels: Labels, survivors: WorldSet, holds: WorldSet) -> WorldSet {
  notes = take_notes(
    survivors,
    labels.limit,
    u8(0),
    (edit sides, start, end) => {
      var own: WordLabels = [0; word_bits]
      for at in start..end {
        labels.fill(survivors.places[at], edit own)
        truths = holds.words[at]
        each_bit(survivors.words[at], bit => { sides[own[bit]] |= side_of(truths, bit) })
      }
    },
    (a, b) => a | b,
  )

  select(labels, survivors, label => notes[label] == both_sides)
}

pub fn doubts_world(labels: Labels, survivors: WorldSet) -> WorldSet {
  notes = take_notes(
    survivors,
    labels.limit,
    u8(0),
    (edit counts, start, end) => {
      var own: WordLabels = [0; word_bits]
      for at in start..end {
        labels.fill(survivors.places[at], edit own)
        each_bit(survivors.words[at], bit => { counts[own[bit]] = one_more(counts[own[bit]]) })
      }
    },
    (a, b) => a | b | (2 * (a & b & 1)),
  )

  select(labels, survivors, label => notes[label] == both_sides)
}

pub fn doubts_which(labels: Labels, survivors: WorldSet, subject: Labels) -> WorldSet {
  notes = take_notes(survivors, labels.limit, unseen, (edit found, start, end) => {
    var own: WordLabels = [0; word_bits], answers: WordLabels = [0; word_bits]
    for at in start..end {
      labels.fill(survivors.places[at], edit own)
      subject.fill(survivors.places[at], edit answers)
      each_bit(survivors.words[at], bit => {
        found[own[bit]] = with_answer(found[own[bit]], answers[bit])
      })
    }
  }, merge_answers)

  select(labels, survivors, label => notes[label] == mixed)
}

// Whether there are so few survivors that making a table would take longer than hashing their
// labels.
pub fn are_few(labels: Labels, survivors: WorldSet) -> Bool {
  most = labels.limit / labels_per_hash
  survivors.words.size <= most and survivors.count() <= most
}

// Returns the survivors whose group has some with different answers. `answer_in` is given a slot.
pub fn doubts_of_few(labels: Labels, survivors: WorldSet, answer_in: fn(Int) -> u32) -> WorldSet {
  var notes = Map<u32, u32>()
  for slot in survivors.slots() {
    edit note = notes.get_or_insert(labels.label_of(survivors.world_in(slot)), unseen)
    note = with_answer(note, answer_in(slot))
  }

  survivors.filter(world => notes[labels.label_of(world)] == mixed)
}

// For a note that's `unseen`, its group's only answer, or `mixed`.
pub inline fn with_answer(note: u32, answer: u32) -> u32 {
  if (note == unseen) | (note == answer) { answer } else { mixed }
}

pub inline fn merge_answers(one: u32, other: u32) -> u32 {
  if other == unseen { one } else { with_answer(one, other) }
}

// Returns the survivors whose labels pass the test.
pub inline fn select(
  labels: Labels,
  survivors: WorldSet,
  passes: pure fn(u32) -> Bool,
) -> WorldSet {
  survivors.filter_chunks((places, words, edit kept) => {
    var own: WordLabels = [0; word_bits]
    for at, word in words {
      labels.fill(places[at], edit own)
      tested_bits = if word.count_ones() < dense_bits { word } else { u32.max_value() }
      kept[at] = word & filter_word(tested_bits, 0, bit => passes(own[bit]))
    }
  })
}
