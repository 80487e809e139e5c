// Sweeps a word of worlds at a time, where the labels along a row are level or rise by 1.
//
// A word's worlds then have consecutive labels, so sliding the word along gives the set of those
// labels. If the row is level, the word first shrinks to one bit.
//
// A set of labels is kept in overlapping *windows*. Window w has the 64 labels from 32 * w, so any
// word's labels fit in just one.
import ./extent { Extent }
import ./labels { mixed, unseen }
import ./question { Question }
import ./steps { Steps }
import ./sweep { take_notes, with_answer }
import ./world_set { WorldSet, each_bit, word_bits }

// A long row is swept this many words at a time, side by side.
const lanes = 8

// Two sets of labels, as windows.
type Notes { ones: List<u64>, others: List<u64> }

fn Notes.new(steps: Steps) -> Notes {
  Notes { ones: List.filled(window_count(steps), 0), others: List.filled(window_count(steps), 0) }
}

type Pair = (u64, u64)

// These have the labels of worlds where a fact holds, and those where it doesn't.
inline fn add_sides(a: Pair, b: Pair) -> Pair { (a.0 | b.0, a.1 | b.1) }

// These have the labels that have been met at least once, and those met at least twice.
inline fn add_counts(a: Pair, b: Pair) -> Pair { (a.0 | b.0, a.1 | b.1 | (a.0 & b.0)) }

inline fn Notes.add(
  edit self,
  first: Size,
  count: Size,
  sum: fn(Pair, Pair) -> Pair,
  more: fn(Int) -> Pair,
) {
  edit ones = @ones[first..first + count]
  edit others = @others[first..first + count]
  for at in 0..count {
    (ones[at], others[at]) = sum((ones[at], others[at]), more(at))
  }
}

inline fn Notes.merge(edit self, later: Notes, sum: fn(Pair, Pair) -> Pair) {
  @add(0, later.ones.size, sum, at => (later.ones[at], later.others[at]))
}

// Returns a word for each 32 labels. `decide` is given the notes of both windows that have them.
inline fn Notes.overlaid(self, decide: fn(Pair, Pair) -> u64) -> List<u32> {
  List.filled_by(@ones.size, at => {
    before: Pair = if at == 0 { (0, 0) } else { (@ones[at - 1], @others[at - 1]) }
    u32.wrap(decide((@ones[at], @others[at]), (before.0 >> word_bits, before.1 >> word_bits)))
  })
}

pub fn doubts_whether(steps: Frozen<Steps>, survivors: WorldSet, holds: WorldSet) -> Extent {
  sides = take_notes(
    survivors,
    window_count(steps),
    (start, end) => note_sides(
      steps,
      survivors.places[start..end],
      survivors.words[start..end],
      holds.words[start..end],
    ),
    (edit notes, later) => notes.merge(later, add_sides),
    proof_only(Question { survivors, seen: :steps(steps), asked: :fact(holds) }),
    is_anything,
  )

  met = sides.overlaid((a, b) => a.0 | b.0 | a.1 | b.1)
  select(steps, survivors, sides.overlaid((a, b) => (a.0 | b.0) & (a.1 | b.1)), met)
}

simd fn note_sides(steps: Steps, places: [u32], words: [u32], holds: [u32]) -> Notes {
  require words.size == places.size, holds.size == places.size

  var notes = Notes.new(steps)
  if has_few_slides(steps, places.size) {
    for label, both in gather_sides(steps, places, words, holds) {
      slide = Slide { label, is_level: steps.pace is :level }
      sides = (slide.to_labels(u32.wrap(both)), slide.to_labels(u32(both >> word_bits)))
      notes.add(slide.window(), 1, add_sides, _ => sides)
    }

    return notes
  }

  each_run(steps, places, (start, count, slide) => {
    (alive, truths) = (words[start..start + count], holds[start..start + count])
    notes.add(slide.window(), count, add_sides, at => {
      (slide.to_labels(truths[at]), slide.to_labels(alive[at] & ~truths[at]))
    })
  })

  notes
}

// Whether each row is one word, and so many start with the same label that they should slide as
// one.
fn has_few_slides(steps: Steps, word_count: Size) -> Bool {
  steps.grid.shift == 0 and 8 * steps.limit <= word_count
}

// Merges the words that start with each label. The low half has the bits where the fact holds.
simd fn gather_sides(steps: Steps, places: [u32], words: [u32], holds: [u32]) -> List<u64> {
  require words.size == places.size, holds.size == places.size

  firsts = steps.firsts[..]
  var sides = List.filled(steps.limit, u64(0))
  for at, place in places {
    sides[firsts[place]] |= u64(holds[at]) | (u64(words[at] & ~holds[at]) << word_bits)
  }

  sides
}

pub fn doubts_world(steps: Frozen<Steps>, survivors: WorldSet) -> Extent {
  counts = take_notes(
    survivors,
    window_count(steps),
    (start, end) => note_counts(steps, survivors.places[start..end], survivors.words[start..end]),
    (edit notes, later) => notes.merge(later, add_counts),
    proof_only(Question { survivors, seen: :steps(steps), asked: :whole_world }),
    is_anything,
  )

  met = counts.overlaid((a, b) => a.0 | b.0)
  select(steps, survivors, counts.overlaid((a, b) => add_counts(a, b).1), met)
}

simd fn note_counts(steps: Steps, places: [u32], words: [u32]) -> Notes {
  require words.size == places.size

  var notes = Notes.new(steps)
  each_run(steps, places, (start, count, slide) => {
    alive = words[start..start + count]
    notes.add(slide.window(), count, add_counts, at => {
      repeats = if slide.is_level { u32(alive[at].count_ones() > 1) } else { 0 }
      (slide.to_labels(alive[at]), slide.to_labels(repeats))
    })
  })

  notes
}

// What's already known of a window's labels: which have been met, are mixed, or have `answer` as
// their note.
data Settled { met: u64 = 0, mixed: u64 = 0, agreeing: u64 = 0, answer: u32 = unseen }

// The subject has to be level. Most words add nothing to what's settled, so their worlds are
// skipped.
pub simd fn doubts_which(steps: Frozen<Steps>, survivors: WorldSet, subject: Steps) -> Extent {
  require subject.pace is :level

  var notes = List.filled(steps.limit, unseen)
  var windows = List.filled(window_count(steps), Settled {})
  (places, words, answers) = (survivors.places[..], survivors.words[..], subject.firsts[..])
  grid = subject.grid
  each_word(steps, places, (at, slide) => {
    edit settled = windows[slide.window()]
    open = slide.to_labels(words[at]) & ~settled.mixed
    if open == 0 { return }

    answer = answers[grid.row_of(places[at])]
    if settled.answer != answer { settled = Settled { ..settled, agreeing: 0, answer } }
    each_bit(u32((open & ~settled.agreeing) >> slide.shift()), bit => {
      edit note = notes[slide.label + bit]
      note = with_answer(note, answer)
      settled.mixed |= u64(note == mixed) << (slide.shift() + bit)
    })

    settled.agreeing |= open
    settled.met |= open
  })

  found = Notes { ones: windows.map(each => each.met), others: windows.map(each => each.mixed) }
  select(steps, survivors, found.overlaid((a, b) => a.1 | b.1), found.overlaid((a, b) => a.0 | b.0))
}

fn window_count(steps: Steps) -> Size { steps.limit / word_bits + 2 }

// The worlds that have one of a set of labels. If it's worth it, `slid` has the mask for a word
// that starts with each label.
pub type Selection { steps: Frozen<Steps>, windows: List<u64>, slid: List<u32> }

// Returns the survivors with the chosen labels, out of all those that they've `met`.
fn select(steps: Frozen<Steps>, survivors: WorldSet, chosen: [u32], met: [u32]) -> Extent {
  if chosen.all(word => word == 0) { return :nowhere }
  if chosen == met { return :everywhere }

  windows =
    List.filled_by(chosen.size - 1, at => u64(chosen[at]) | (u64(chosen[at + 1]) << word_bits))
  slide_count = if has_few_slides(steps, survivors.words.size) { steps.limit } else { 0 }
  slid = List.filled_by(slide_count, label => {
    Slide { label, is_level: steps.pace is :level }.to_worlds(windows[label / word_bits])
  })

  is_small = 2 * windows.size < survivors.words.size
  selection = Selection { steps, windows, slid }
  if is_small { return :only(:selected(Frozen.of(selection))) }
  Extent.of(survivors.masked(selection.masks_at(survivors.places)), survivors)
}

// Returns the selection's word at each place. It may have bits for worlds that aren't survivors.
pub simd fn Selection.masks_at(self, places: [u32]) -> List<u32> {
  (firsts, windows, slid) = (@steps.firsts[..], @windows[..], @slid[..])
  if not slid.is_empty() { return places.map(place => slid[firsts[place]]) }

  var masks = List.filled(places.size, u32(0))
  each_run(@steps, places, (start, count, slide) => {
    chosen = windows[slide.window()..slide.window() + count]
    edit run = masks[start..start + count]
    for at in 0..count { run[at] = slide.to_worlds(chosen[at]) }
  })

  masks
}

// Moves between a word's bits and their labels. `label` is that of its lowest bit.
data Slide { label: Size, is_level: Bool }

inline fn Slide.window(self) -> Size { @label / word_bits }

inline fn Slide.shift(self) -> Int { @label % word_bits }

inline fn Slide.to_labels(self, word: u32) -> u64 {
  (if @is_level { u64(word != 0) } else { u64(word) }) << @shift()
}

inline fn Slide.to_worlds(self, window: u64) -> u32 {
  slid = u32.wrap(window >> @shift())
  if @is_level { (slid & 1) * u32.max_value() } else { slid }
}

// Gives a position, a count of words from there whose windows follow on, and the first one's slide.
inline fn each_run(steps: Steps, places: [u32], visit: fn(Size, Size, Slide)) {
  (grid, firsts) = (steps.grid, steps.firsts[..])
  if steps.pace is :level or (1 << grid.shift) < lanes {
    each_word(steps, places, (at, slide) => visit(at, 1, slide))
    return
  }

  var at: Size = 0
  while at < places.size {
    (place, row) = (places[at], grid.row_of(places[at]))
    slide = Slide { label: firsts[row] + grid.offset_of(place), is_level: false }
    if places.get(at + lanes - 1) is some(last)
        and last - place == lanes - 1
        and grid.row_of(last) == row {
      visit(at, lanes, slide)
      at += lanes
    } else {
      visit(at, 1, slide)
      at += 1
    }
  }
}

// Each case has a loop of its own, so that it's only tested once.
inline fn each_word(steps: Steps, places: [u32], visit: fn(Int, Slide)) {
  (grid, firsts) = (steps.grid, steps.firsts[..])
  if steps.pace is :level {
    for at, place in places {
      visit(at, Slide { label: firsts[grid.row_of(place)], is_level: true })
    }
  } else if grid.shift == 0 {
    for at, place in places { visit(at, Slide { label: firsts[place], is_level: false }) }
  } else {
    for at, place in places {
      visit(at, Slide {
        label: firsts[grid.row_of(place)] + grid.offset_of(place),
        is_level: false,
      })
    }
  }
}

// Nothing is claimed of these notes yet.
fn is_anything(
  _question: ProofOnly<Question>,
  _notes: Notes,
  _start: Int,
  _end: Int,
) -> ProofOnly<Bool> {
  proof_only(true)
}
