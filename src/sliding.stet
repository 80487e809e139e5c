// Sweeps a word of worlds at a time, where the labels along a row are level or rise by 1.
//
// A word's worlds then have consecutive labels, so sliding the word along gives the set of those
// labels. If the row is level, the word first shrinks to one bit.
//
// A set of labels is kept in overlapping *windows*. Window w has the 64 labels from 32 * w, so any
// word's labels fit in just one.
import ./labels { mixed, unseen }
import ./steps { Steps }
import ./sweep { take_notes, with_answer }
import ./world_set { WorldSet, each_bit, word_bits }

pub simd fn doubts_whether(steps: Steps, survivors: WorldSet, holds: WorldSet) -> WorldSet? {
  sides = take_notes(
    survivors,
    window_count(steps),
    (u64(0), u64(0)),
    (edit notes, start, end) => note_sides(edit notes, steps, survivors, holds, start, end),
    (a, b) => (a.0 | b.0, a.1 | b.1),
  )

  select(steps, survivors, overlaid(sides, (a, b) => (a.0 | b.0) & (a.1 | b.1)))
}

simd fn note_sides(
  edit notes: [(u64, u64)],
  steps: Steps,
  survivors: WorldSet,
  holds: WorldSet,
  start: Size,
  end: Size,
) {
  (words, truths) = (survivors.words[start..end], holds.words[start..end])
  each_word(steps, survivors.places[start..end], (at, slide) => {
    edit note = notes[slide.window()]
    note.0 |= slide.to_labels(truths[at])
    note.1 |= slide.to_labels(words[at] & ~truths[at])
  })
}

pub simd fn doubts_world(steps: Steps, survivors: WorldSet) -> WorldSet? {
  counts = take_notes(
    survivors,
    window_count(steps),
    (u64(0), u64(0)),
    (edit notes, start, end) => note_counts(edit notes, steps, survivors, start, end),
    add_counts,
  )

  select(steps, survivors, overlaid(counts, (a, b) => add_counts(a, b).1))
}

// A count has the labels that have been met at least once, and those met at least twice.
inline fn add_counts(a: (u64, u64), b: (u64, u64)) -> (u64, u64) {
  (a.0 | b.0, a.1 | b.1 | (a.0 & b.0))
}

simd fn note_counts(
  edit notes: [(u64, u64)],
  steps: Steps,
  survivors: WorldSet,
  start: Size,
  end: Size,
) {
  words = survivors.words[start..end]
  each_word(steps, survivors.places[start..end], (at, slide) => {
    repeats = if slide.is_level { u32(words[at].count_ones() > 1) } else { 0 }
    edit note = notes[slide.window()]
    note = add_counts(note, (slide.to_labels(words[at]), slide.to_labels(repeats)))
  })
}

// What's already known of a window's labels: some are mixed, and some have `answer` as their note.
data Settled { mixed: u64 = 0, agreeing: u64 = 0, answer: u32 = unseen }

// The subject has to be level. Most words add nothing to what's settled, so their worlds are
// skipped.
pub simd fn doubts_which(steps: Steps, survivors: WorldSet, subject: Steps) -> WorldSet? {
  require subject.pace is :level

  var notes = List.filled(steps.limit, unseen)
  var windows = List.filled(window_count(steps), Settled {})
  (places, words, answers) = (survivors.places[..], survivors.words[..], subject.firsts[..])
  grid = subject.grid
  each_word(steps, places, (at, slide) => {
    edit settled = windows[slide.window()]
    open = slide.to_labels(words[at]) & ~settled.mixed
    if open == 0 { return }

    answer = answers[grid.row_of(places[at])]
    if settled.answer != answer { settled = Settled { mixed: settled.mixed, answer } }
    each_bit(u32((open & ~settled.agreeing) >> slide.shift()), bit => {
      edit note = notes[slide.label + bit]
      note = with_answer(note, answer)
      settled.mixed |= u64(note == mixed) << (slide.shift() + bit)
    })

    settled.agreeing |= open
  })

  select(steps, survivors, overlaid(windows.map(each => (each.mixed, u64(0))), (a, b) => a.0 | b.0))
}

fn window_count(steps: Steps) -> Size { steps.limit / word_bits + 2 }

// Returns a word for each 32 labels. `decide` is given the notes of both windows that have them.
inline fn overlaid(notes: [(u64, u64)], decide: fn((u64, u64), (u64, u64)) -> u64) -> List<u32> {
  List.filled_by(notes.size, at => {
    before = if at == 0 { (u64(0), u64(0)) } else { notes[at - 1] }
    u32.wrap(decide(notes[at], (before.0 >> word_bits, before.1 >> word_bits)))
  })
}

// Returns the survivors whose labels are in the bit vector, or none if that's empty.
fn select(steps: Steps, survivors: WorldSet, chosen: [u32]) -> WorldSet? {
  if chosen.all(word => word == 0) { return none }

  windows =
    List.filled_by(chosen.size - 1, at => u64(chosen[at]) | (u64(chosen[at + 1]) << word_bits))
  survivors.filter_chunks((places, words, edit kept) => {
    select_words(steps, windows, places, words, edit kept)
  })
}

simd fn select_words(steps: Steps, windows: [u64], places: [u32], words: [u32], edit kept: [u32]) {
  require words.size == places.size, kept.size == places.size

  each_word(steps, places, (at, slide) => {
    kept[at] = words[at] & slide.to_worlds(windows[slide.window()])
  })
}

// Moves between a word's bits and their labels. `label` is that of its lowest bit.
data Slide { label: Size, is_level: Bool }

inline fn Slide.window(self) -> Size { @label / word_bits }

inline fn Slide.shift(self) -> Int { @label % word_bits }

inline fn Slide.to_labels(self, word: u32) -> u64 {
  (if @is_level { u64(word != 0) } else { u64(word) }) << @shift()
}

inline fn Slide.to_worlds(self, window: u64) -> u32 {
  slid = u32.wrap(window >> @shift())
  if @is_level { (slid & 1) * u32.max_value() } else { slid }
}

// Each case has a loop of its own, so that it's only tested once.
inline fn each_word(steps: Steps, places: [u32], visit: fn(Int, Slide)) {
  (grid, firsts) = (steps.grid, steps.firsts[..])
  if steps.pace is :level {
    for at, place in places {
      visit(at, Slide { label: firsts[grid.row_of(place)], is_level: true })
    }
  } else if grid.shift == 0 {
    for at, place in places { visit(at, Slide { label: firsts[place], is_level: false }) }
  } else {
    for at, place in places {
      visit(at, Slide {
        label: firsts[grid.row_of(place)] + grid.offset_of(place),
        is_level: false,
      })
    }
  }
}
