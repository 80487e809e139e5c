// Sweeps any groups, a world at a time.
//
// A sweep never gathers a group's members. It passes over the survivors twice, in order: once to
// note something about each one's group, and once to read those notes back.
import parallel
import ./labels { Labels, WordLabels, mixed, unseen }
import ./world_set { WorldSet, each_bit, filter_word, word_bits }

// A core's share of the first pass should be worth starting it, and worth a table of its own.
const min_part_words = 8192
const notes_per_word = 128
const max_parts = 4

// Testing every bit of a word is quicker than finding this many that are set.
const dense_bits = 12

// About this many labels' notes can be cleared in the time that it takes to hash one world's.
const labels_per_hash = 512

// A note with a bit for each side that its group hasn't shown yet, so it's mixed once they're
// clear. A table that started as zeros would be slower, since a new page is faulted in twice if
// it's read before it's written.
pub const no_sides: u8 = 3
pub const both_sides: u8 = 0

pub inline fn with_side(note: u8, holds: u32, bit: Int) -> u8 {
  note & u8(1 + ((holds >> bit) & 1))
}

// Returns how many cores should each make a table of `size` notes.
pub fn part_count(survivors: WorldSet, size: Size) -> Int {
  (survivors.words.size / max(min_part_words, size / notes_per_word)).clamp(1, max_parts)
}

// Returns a table of about `size` notes. `note` makes one from a range of the survivors' words, and
// `merge` adds one that was made from another range.
pub inline fn take_notes<T: Owned>(
  survivors: WorldSet,
  size: Size,
  note: pure fn(Size, Size) -> T,
  merge: fn(edit T, T),
) -> T {
  word_count = survivors.words.size
  parts = part_count(survivors, size)
  var tables = parallel.filled_by(parts, part => {
    note(word_count * part / parts, word_count * (part + 1) / parts)
  })

  var merged = tables.remove(0)
  for other in tables { merge(edit merged, other) }
  merged
}

// Returns a note for each label. `note` is given the table, a word's position and its labels.
inline fn note_labels<T: Plain>(
  labels: Labels,
  survivors: WorldSet,
  blank: T,
  note: pure fn(edit [T], Size, WordLabels),
  merge: fn(T, T) -> T,
) -> List<T> {
  take_notes(
    survivors,
    labels.limit,
    (start, end) => {
      var notes = List.filled(labels.limit, blank), own: WordLabels = [0; word_bits]
      for at in start..end {
        if survivors.words[at] == 0 { continue }
        labels.fill(survivors.places[at], edit own)
        note(edit notes, at, own)
      }

      notes
    },
    (edit notes, later) => {
      for at, edit ours in notes { ours = merge(ours, later[at]) }
    },
  )
}

pub simd fn doubts_whether(labels: Labels, survivors: WorldSet, holds: WorldSet) -> WorldSet {
  notes = note_labels(
    labels,
    survivors,
    no_sides,
    (edit sides, at, own) => {
      truths = holds.words[at]
      each_bit(survivors.words[at], bit => {
        sides[own[bit]] = with_side(sides[own[bit]], truths, bit)
      })
    },
    (a, b) => a & b,
  )

  select(labels, survivors, label => notes[label] == both_sides)
}

// Each world clears another bit of its group's note.
pub simd fn doubts_world(labels: Labels, survivors: WorldSet) -> WorldSet {
  notes = note_labels(
    labels,
    survivors,
    no_sides,
    (edit counts, at, own) => {
      each_bit(survivors.words[at], bit => { counts[own[bit]] >>= 1 })
    },
    (a, b) => if a | b == no_sides { a & b } else { both_sides },
  )

  select(labels, survivors, label => notes[label] == both_sides)
}

pub simd fn doubts_which(labels: Labels, survivors: WorldSet, subject: Labels) -> WorldSet {
  notes = note_labels(
    labels,
    survivors,
    unseen,
    (edit found, at, own) => {
      var answers: WordLabels = [0; word_bits]
      subject.fill(survivors.places[at], edit answers)
      each_bit(survivors.words[at], bit => {
        found[own[bit]] = with_answer(found[own[bit]], answers[bit])
      })
    },
    (a, b) => if b == unseen { a } else { with_answer(a, b) },
  )

  select(labels, survivors, label => notes[label] == mixed)
}

// Whether there are so few survivors that making a table would take longer than hashing their
// labels.
pub fn are_few(labels: Labels, survivors: WorldSet) -> Bool {
  most = labels.limit / labels_per_hash
  survivors.words.size <= most and survivors.count() <= most
}

// Returns the survivors whose group has some with different answers. `answer_in` is given a slot.
pub fn doubts_of_few(labels: Labels, survivors: WorldSet, answer_in: fn(Int) -> u32) -> WorldSet {
  var notes = Map<u32, u32>()
  for slot in survivors.slots() {
    edit note = notes.get_or_insert(labels.label_of(survivors.world_in(slot)), unseen)
    note = with_answer(note, answer_in(slot))
  }

  survivors.filter(world => notes[labels.label_of(world)] == mixed)
}

// For a note that's `unseen`, its group's only answer, or `mixed`.
pub inline fn with_answer(note: u32, answer: u32) -> u32 {
  if (note == unseen) | (note == answer) { answer } else { mixed }
}

// Returns the survivors whose labels pass the test.
pub inline fn select(
  labels: Labels,
  survivors: WorldSet,
  passes: pure fn(u32) -> Bool,
) -> WorldSet {
  survivors.filter_chunks((places, words, edit kept) => {
    var own: WordLabels = [0; word_bits]
    for at, word in words {
      if word == 0 { continue }
      labels.fill(places[at], edit own)
      tested_bits = if word.count_ones() < dense_bits { word } else { u32.max_value() }
      kept[at] = word & filter_word(tested_bits, 0, bit => passes(own[bit]))
    }
  })
}
