// Sweeps a word of worlds at a time, where the labels along a row are level or rise by 1.
//
// A word's worlds then have consecutive labels, so sliding the word along gives the set of those
// labels. If the row is level, the word first shrinks to one bit.
//
// A set of labels is kept in overlapping *windows*. Window w has the 64 labels from 32 * w, so any
// word's labels fit in just one.
import ./extent { Extent }
import ./grid
import ./labels { mixed, unseen }
import ./question { Question, open_where_divided, summaries_join, summary_means }
import ./steps { Steps }
import ./sweep { is_answer_note, take_notes, with_answer }
import ./world_set { WorldSet, bits_of, is_in_word, is_rising, word_bits }

part proofs/sliding

// A long row is swept this many words at a time, side by side.
const lanes = 8

// Two sets of labels, as windows. A label that's in either has been met, and one that's in both is
// in doubt.
type Notes { ones: List<u64>, others: List<u64> }
  claim @ones.size == @others.size

// What a sweep's two sets of notes stand for. `sides` has the labels of worlds where a fact holds,
// and those where it doesn't. `counts` has the labels that have been met at least once, and those
// met at least twice.
type Marking = sides | counts

fn Notes.new(steps: Steps) -> Notes {
  claim every window: Int { result.pair(window) == (0, 0) }

  Notes { ones: List.filled(window_count(steps), 0), others: List.filled(window_count(steps), 0) }
}

type Pair = (u64, u64)

inline fn Marking.add(self, a: Pair, b: Pair) -> Pair {
  (a.0 | b.0, a.1 | b.1 | if self is :counts { a.0 & b.0 } else { 0 })
}

// Returns what one word of survivors adds to its window. Counts ignore `truths`.
inline fn Marking.note(self, slide: Slide, word: u32, truths: u32) -> Pair {
  match self {
    :sides => (slide.to_labels(truths), slide.to_labels(word & ~truths))
    :counts =>
      (slide.to_labels(word), slide.to_labels(if slide.is_level { word & (word -% 1) } else { 0 }))
  }
}

// Adds some words whose windows follow on from the slide's.
inline fn Notes.add_run(edit self, marking: Marking, slide: Slide, words: [u32], truths: [u32]) {
  require truths.size == words.size
  claim has_added_run(self, old self, marking, slide, words, truths)

  first = slide.window()
  edit ones = @ones[first..first + words.size]
  edit others = @others[first..first + words.size]
  for at, word in words {
    (ones[at], others[at]) =
      marking.add((ones[at], others[at]), marking.note(slide, word, truths[at]))
  }
}

inline fn Notes.merge(edit self, later: Notes, marking: Marking) {
  require later.ones.size == @ones.size
  claim every label: Int {
    @marks(marking, label)
      == marking.sum((old self).marks(marking, label), later.marks(marking, label))
  } by {
    merging_sums_marks(self, old self, later, marking, label)
  }

  for at in 0..later.ones.size {
    (@ones[at], @others[at]) =
      marking.add((@ones[at], @others[at]), (later.ones[at], later.others[at]))
  }
}

// Returns the notes of the 32 labels from 32 * at, out of both windows that have them.
inline fn Notes.overlaid(self, marking: Marking, at: Size) -> (u32, u32) {
  claim every label in 32 * at..32 * at + 32 {
    (has_bit(result.0, label % 32), has_bit(result.1, label % 32)) == @marks(marking, label)
  }

  own: Pair = (@ones.get(at) else 0, @others.get(at) else 0)
  before: Pair = (@ones.get(at - 1) else 0, @others.get(at - 1) else 0)
  both = marking.add(own, (before.0 >> word_bits, before.1 >> word_bits))
  (u32.wrap(both.0), u32.wrap(both.1))
}

pub fn doubts_whether(steps: Frozen<Steps>, survivors: WorldSet, holds: WorldSet) -> Extent {
  spec question = Question { survivors, seen: :steps(steps.value), asked: :fact(holds) }
  proved require steps.can_slide() and holds.is_cut_from(survivors)
  claim question.is_settled_by(result)

  sides = take_notes(
    survivors,
    window_count(steps),
    (start, end) => note_sides(steps, survivors, holds, start, end),
    (edit notes, later) => notes.merge(later, :sides),
    proof_only(question),
    are_sides_right,
  )

  select(steps, survivors, sides, :sides, proof_only(question))
}

simd fn note_sides(
  steps: Steps,
  survivors: WorldSet,
  holds: WorldSet,
  start: Size,
  end: Size,
) -> Notes {
  spec question = Marking.sides.question(steps, survivors, holds)
  require start <= end <= survivors.words.size,
    holds.words.size == survivors.words.size,
    steps.can_slide()
  claim if holds.is_cut_from(survivors) { result.are_for(question, :sides, start, end) }

  if not has_few_slides(steps, end - start) {
    return note_runs(:sides, steps, survivors, holds, start, end)
  }

  slide_gathered(steps, gather_sides(steps, survivors, holds, start, end))
}

inline fn note_runs(
  marking: Marking,
  steps: Steps,
  survivors: WorldSet,
  holds: WorldSet,
  start: Size,
  end: Size,
) -> Notes {
  spec question = marking.question(steps, survivors, holds)
  require start <= end <= survivors.words.size,
    holds.words.size == survivors.words.size,
    steps.can_slide()
  claim if holds.is_cut_from(survivors) { result.are_for(question, marking, start, end) }

  (words, truths) = (survivors.words[..], holds.words[..])
  var notes = Notes.new(steps)
  spec var done = start
  each_run(steps, survivors.places, start, end, (at, count, slide) => {
    invariant if holds.is_cut_from(survivors) { notes.are_for(question, marking, start, done) }

    prove at == done and slide.starts_run(steps, survivors.places, at, count)
    spec before = notes
    notes.add_run(marking, slide, words[at..at + count], truths[at..at + count])
    proof if holds.is_cut_from(survivors) {
      run_is_noted(notes, before, marking, steps, survivors, holds, slide, start, at, count)
    }

    spec done += count
  })

  notes
}

// Whether each row is one word, and so many start with the same label that they should slide as
// one.
fn has_few_slides(steps: Steps, word_count: Size) -> Bool {
  steps.grid.shift == 0 and 8 * steps.limit <= word_count
}

// Merges the words that start with each label, into the bits where the fact holds and the others.
simd fn gather_sides(
  steps: Steps,
  survivors: WorldSet,
  holds: WorldSet,
  start: Size,
  end: Size,
) -> List<u64> {
  spec question = Marking.sides.question(steps, survivors, holds)
  require start <= end <= survivors.words.size, holds.words.size == survivors.words.size
  proved require steps.can_slide() and steps.grid.shift == 0
  claim if holds.is_cut_from(survivors) { is_gathered(result, steps, question, start, end) }

  (firsts, places, words, truths) =
    (steps.firsts[..], survivors.places[..end], survivors.words[..end], holds.words[..end])
  var sides = List.filled(steps.limit, u64(0))
  for at in start..end {
    spec before = sides
    sides[firsts[places[at]]] |= side_by_side(truths[at], words[at] & ~truths[at])
    proof if holds.is_cut_from(survivors) {
      word_is_gathered(sides, before, steps, survivors, holds, start, at, firsts[places[at]])
    }
  }

  sides
}

inline fn side_by_side(low: u32, high: u32) -> u64 { u64(low) | (u64(high) <<% word_bits) }

inline fn halves(both: u64) -> (u32, u32) { (u32.wrap(both), u32.wrap(both >> word_bits)) }

inline fn slide_gathered(steps: Steps, gathered: [u64]) -> Notes {
  claim every label: Int {
    result.marks(:sides, label) == gathered_marks(gathered, steps, gathered.size, label)
  }

  var notes = Notes.new(steps)
  for first, both in gathered {
    notes.add_sides(Slide { label: first, is_level: steps.pace is :level }, halves(both))
  }

  notes
}

inline fn Notes.add_sides(edit self, slide: Slide, sides: (u32, u32)) {
  claim every label: Int {
    @marks(:sides, label) == Marking.sides.sum(
      (old self).marks(:sides, label),
      (slide.shows(sides.0, label), slide.shows(sides.1, label)),
    )
  } by {
    adding_sums_bits(
      :sides,
      (old self).pair(slide.label / 32),
      (slide.to_labels(sides.0), slide.to_labels(sides.1)),
    )
  }

  at = slide.window()
  (@ones[at], @others[at]) = Marking.sides.add(
    (@ones[at], @others[at]),
    (slide.to_labels(sides.0), slide.to_labels(sides.1)),
  )
}

pub fn doubts_world(steps: Frozen<Steps>, survivors: WorldSet) -> Extent {
  spec question = Question { survivors, seen: :steps(steps.value), asked: :whole_world }
  proved require steps.can_slide()
  claim question.is_settled_by(result)

  counts = take_notes(
    survivors,
    window_count(steps),
    (start, end) => note_counts(steps, survivors, start, end),
    (edit notes, later) => notes.merge(later, :counts),
    proof_only(question),
    are_counts_right,
  )

  select(steps, survivors, counts, :counts, proof_only(question))
}

simd fn note_counts(steps: Steps, survivors: WorldSet, start: Size, end: Size) -> Notes {
  claim result.are_for(Marking.counts.question(steps, survivors, survivors), :counts, start, end)

  note_runs(:counts, steps, survivors, survivors, start, end)
}

// What's already known of a window's labels: which have been met, are mixed, or have had `answer`.
data Settled { met: u64 = 0, mixed: u64 = 0, agreeing: u64 = 0, answer: u32 = unseen }

// The subject has to be level.
pub fn doubts_which(steps: Frozen<Steps>, survivors: WorldSet, subject: Steps) -> Extent {
  spec question = Question { survivors, seen: :steps(steps.value), asked: :steps(subject) }
  require subject.pace is :level
  proved require steps.can_slide()
  claim question.is_settled_by(result)

  select(steps, survivors, note_answers(steps, survivors, subject), :sides, proof_only(question))
}

// Returns the labels that are met, and those that are met with different answers.
simd fn note_answers(steps: Steps, survivors: WorldSet, subject: Steps) -> Notes {
  spec question = Question { survivors, seen: :steps(steps), asked: :steps(subject) }
  proved require steps.can_slide() and subject.pace is :level
  claim result.give_verdicts(question, :sides)

  var notes = List.filled(steps.limit, unseen)
  var windows = List.filled(window_count(steps), Settled {})
  (places, words, answers) = (survivors.places[..], survivors.words[..], subject.firsts[..])
  grid = subject.grid
  spec var done = 0
  each_word(steps, places, 0, places.size, (at, slide) => {
    spec before = notes
    answer = answers[grid.row_of(places[at])]
    add_answer(edit windows, edit notes, slide, words[at], answer)
    proof answer_is_noted(notes, before, steps, survivors, subject, slide, at, answer)
    spec done += 1
  })

  found = Notes { ones: windows.map(each => each.met), others: windows.map(each => each.mixed) }
  proof settled_marks(found, windows, notes)
  found
}

// Notes the answer for each of a word's labels. Most words add nothing to what's settled, so their
// worlds are skipped.
inline fn add_answer(
  edit windows: [Settled],
  edit notes: [u32],
  slide: Slide,
  word: u32,
  answer: u32,
) {
  require answer < mixed
  proved require are_settled(windows, notes)
  claim are_settled(windows, notes) and has_added_answer(notes, old notes, slide, word, answer)

  at = slide.window()
  open = slide.to_labels(word) & ~windows[at].mixed
  if open != 0 { windows[at].add(edit notes, slide, open, answer) }
  proof window_is_settled(windows, notes, old windows, old notes, slide, word, answer)
}

inline fn Settled.add(edit self, edit notes: [u32], slide: Slide, open: u64, answer: u32) {
  spec fresh = (old self).fresh(slide, open, answer)
  require answer < labels.mixed
  claim @answer == answer and @met == old @met | open
  claim @agreeing == open | if old @answer == answer { old @agreeing } else { 0 }
  claim has_noted_bits(@mixed, notes, old @mixed, old notes, slide.label, fresh, 32, answer)

  if @answer != answer { (@agreeing, @answer) = (0, answer) }
  bits = u32.wrap((open & ~@agreeing) >> slide.shift())
  var now_mixed = @mixed
  for bit in bits_of(bits) {
    invariant has_noted_bits(
      now_mixed,
      notes,
      old @mixed,
      old notes,
      slide.label,
      bits,
      _rest.upcoming,
      answer,
    )

    note = with_answer(notes[slide.label + bit], answer)
    notes[slide.label + bit] = note
    now_mixed = with_label_if(now_mixed, slide.shift() + bit, note == labels.mixed)
  }

  (@mixed, @agreeing, @met) = (now_mixed, @agreeing | open, @met | open)
}

inline fn with_label_if(window: u64, bit: Int, is_set: Bool) -> u64 {
  require 0 <= bit < 64
  claim every other in 0..64 {
    has_bit(result, other) == (has_bit(window, other) or (is_set and other == bit))
  } by bits

  window | (u64(is_set) << bit)
}

fn window_count(steps: Steps) -> Size { steps.limit / word_bits + 2 }

// The worlds that have one of the `chosen` labels. If it's worth it, `slid` has the mask for a word
// that starts with each label.
pub type Selection {
  steps: Frozen<Steps>,
  chosen: ProofOnly<List<u32>>,
  windows: List<u64>,
  slid: List<u32>,
}
  claim @steps.pace is :level | :unit and (@slid.size == 0 or @steps.grid.shift == 0)
  claim every at in 0..@windows.size { is_window(@windows[at], @chosen, at) }
  claim every label in 0..@slid.size {
    is_mask(@slid[label], @chosen, label, @steps.pace is :level)
  }

pub spec fn Selection.contains(self, world: Int) -> Bool { has_label(@chosen, @steps.label(world)) }

// `chosen` has a word for each 32 labels.
fn Selection.new(steps: Frozen<Steps>, chosen: [u32], word_count: Size) -> Selection {
  proved require steps.can_slide()
  claim identical(result.steps, steps) and result.chosen == chosen

  windows = List.filled_by(chosen.size - 1, at => window_of(chosen, at))
  slide_count = if has_few_slides(steps, word_count) { steps.limit } else { 0 }
  is_level = steps.pace is :level
  slid = List.filled_by(
    slide_count,
    label => Slide { label, is_level }.to_worlds(windows[label / word_bits]),
  )
  prove every label in 0..slid.size { is_mask(slid[label], chosen, label, is_level) } by {
    window_gives_mask(Slide { label, is_level }, 0, windows[label / 32], chosen)
  }

  Selection { steps, chosen: proof_only(chosen), windows, slid }
}

inline fn window_of(chosen: [u32], at: Int) -> u64 {
  claim is_window(result, chosen, at)

  (low, high) = (chosen[at], chosen[at + 1])
  side_by_side(low, high)
}

// Returns the survivors whose labels are in doubt.
fn select(
  steps: Frozen<Steps>,
  survivors: WorldSet,
  notes: Notes,
  marking: Marking,
  question: ProofOnly<Question>,
) -> Extent {
  proved require steps.can_slide()
    and identical(question.survivors, survivors)
    and identical(question.seen, :steps(steps.value))
  proved require notes.give_verdicts(question, marking)
  claim question.is_settled_by(result)

  (chosen, met) = notes.doubted_and_met(marking)
  proof labels_settle(question, steps.value, notes, marking, chosen, met)
  if chosen.all(word => word == 0) { return :nowhere }
  if chosen == met { return :everywhere }

  selection = Selection.new(steps, chosen, survivors.words.size)
  if 2 * selection.windows.size < survivors.words.size {
    return :only(:selected(Frozen.of(selection)))
  }

  var doubted = copy survivors
  selection.narrow(edit doubted, true)
  Extent.of(doubted, survivors)
}

// Each result has a word for each 32 labels.
fn Notes.doubted_and_met(self, marking: Marking) -> (List<u32>, List<u32>) {
  claim every label: Int { @is_read_as(marking, result.0, result.1, label) }

  var doubted = List.filled(@ones.size + 1, u32(0)), met = List.filled(@ones.size + 1, u32(0))
  for at in 0..@ones.size + 1 {
    invariant every label in 0..32 * at { @is_read_as(marking, doubted, met, label) }

    (ones, others) = @overlaid(marking, at)
    (doubted[at], met[at]) = (ones & others, ones | others)
  }

  (doubted, met)
}

// Keeps just the worlds that are in the selection, or just those that aren't.
pub fn Selection.narrow(self, edit worlds: WorldSet, is_in: Bool) {
  claim worlds.lines_up_with(old worlds)
  claim every world: Int {
    worlds.contains(world) == ((old worlds).contains(world) and @contains(world) == is_in)
  }

  places = copy worlds.places
  worlds.remove_chunks(
    world_set.chunk_words,
    (start, edit words) => @narrow_words(places, start, edit words, is_in),
  )
}

fn Selection.narrow_words(self, places: [u32], start: Int, edit words: [u32], is_in: Bool) {
  require 0 <= start, start + words.size <= places.size
  claim if is_rising(places) {
    every at in start..start + words.size {
      @has_narrowed(words[at - start], (old words)[at - start], places[at], is_in)
    }
  }

  masks = @masks_at(places[start..start + words.size])
  world_set.narrow_words(edit words, masks, is_in)
}

// Returns the selection's word at each place. It may have bits for worlds that aren't survivors.
pub simd fn Selection.masks_at(self, places: [u32]) -> List<u32> {
  claim result.size == places.size
  claim if is_rising(places) {
    every at in 0..places.size { @is_word_at(result[at], places[at]) }
  }

  (firsts, windows, slid) = (@steps.firsts[..], @windows[..], @slid[..])
  if not slid.is_empty() { return places.map(place => slid[firsts[place]]) }

  var masks = List.filled(places.size, u32(0))
  spec var done = 0
  each_run(@steps, places, 0, places.size, (start, count, slide) => {
    invariant if is_rising(places) {
      every at in 0..done { @is_word_at(masks[at], places[at]) }
    }

    prove start == done
      and if is_rising(places) { slide.starts_run(@steps.value, places, start, count) }
    slide.fill_masks(windows, start, edit masks[start..start + count], @chosen)
    spec done += count
  })

  masks
}

// Fills in the masks of a run of words from position `start`, whose windows follow on from the
// slide's.
inline fn Slide.fill_masks(
  self,
  windows: [u64],
  _start: Size,
  edit run: [u32],
  _chosen: ProofOnly<List<u32>>,
) {
  proved require every at in 0..windows.size { is_window(windows[at], _chosen, at) }
  claim every at in _start.._start + run.size {
    is_mask(run[at - _start], _chosen, @label + 32 * (at - _start), @is_level)
  } by {
    window_gives_mask(self, at - _start, windows[@label / 32 + at - _start], _chosen)
  }

  own = windows[@window()..@window() + run.size]
  for at in 0..run.size { run[at] = @to_worlds(own[at]) }
}

// Moves between a word's bits and their labels. `label` is that of its lowest bit.
data Slide { label: Size, is_level: Bool }

inline fn Slide.window(self) -> Size { @label / word_bits }

inline fn Slide.shift(self) -> Int { @label % word_bits }

inline fn Slide.to_labels(self, word: u32) -> u64 {
  (if @is_level { u64(word != 0) } else { u64(word) }) <<% @shift()
}

inline fn Slide.to_worlds(self, window: u64) -> u32 {
  slid = u32.wrap(window >> @shift())
  if @is_level { 0 -% (slid & 1) } else { slid }
}

// Gives a position in start..end, a count of words from there whose windows follow on, and the
// first one's slide.
inline fn each_run(
  steps: Steps,
  places: [u32],
  start: Size,
  end: Size,
  visit: fn(Size, Size, Slide),
) {
  (grid, firsts) = (steps.grid, steps.firsts[..])
  if steps.pace is :level or (1 << grid.shift) < lanes {
    each_word(steps, places, start, end, (at, slide) => visit(at, 1, slide))
    return
  }

  var at = start
  while at < end {
    slide = Slide {
      label: firsts[grid.row_of(places[at])] + grid.offset_of(places[at]),
      is_level: false,
    }

    if at + lanes <= end and is_full_run(steps, places, at) {
      visit(at, lanes, slide)
      at += lanes
    } else {
      visit(at, 1, slide)
      at += 1
    }
  }
}

// Whether the next few words are neighbors in one row.
inline fn is_full_run(steps: Steps, places: [u32], at: Size) -> Bool {
  require at + lanes <= places.size
  claim if result and is_rising(places) and steps.pace is :unit {
    every next in at..at + lanes {
      first_label(steps, places[next]) == first_label(steps, places[at]) + 32 * (next - at)
    }
  } by {
    neighbors_follow_on(steps, places, at)
  }

  (first, last) = (places[at], places[at + lanes - 1])
  Int(last) - first == lanes - 1 and steps.grid.row_of(last) == steps.grid.row_of(first)
}

// Each case has a loop of its own, so that it's only tested once.
inline fn each_word(steps: Steps, places: [u32], start: Size, end: Size, visit: fn(Size, Slide)) {
  (grid, firsts) = (steps.grid, steps.firsts[..])
  if steps.pace is :level {
    for at in start..end {
      visit(at, Slide { label: firsts[grid.row_of(places[at])], is_level: true })
    }
  } else if grid.shift == 0 {
    for at in start..end {
      visit(at, Slide { label: firsts[places[at]], is_level: false })
    }
  } else {
    for at in start..end {
      visit(at, Slide {
        label: firsts[grid.row_of(places[at])] + grid.offset_of(places[at]),
        is_level: false,
      })
    }
  }
}
