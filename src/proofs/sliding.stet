// Why sliding a word along notes the same as visiting each of its worlds.
part of sliding

// The label of a word's lowest bit.
spec fn first_label(steps: Steps, place: u32) -> Int {
  claim if steps.grid.shift == 0 { result == steps.first(place) }

  row = steps.grid.row_at(place)
  steps.first(row)
    + if steps.pace is :level { 0 } else { 32 * (place - steps.grid.first_place(row)) }
}

spec fn Slide.starts_run(self, steps: Steps, places: [u32], at: Int, count: Int) -> Bool {
  @is_level == (steps.pace is :level)
    and 0 <= at < at + count <= places.size
    and every next in at..at + count {
      first_label(steps, places[next]) == @label + 32 * (next - at)
    }
}

proof fn neighbors_follow_on(steps: Steps, places: [u32], at: Int) {
  require 0 <= at, at + lanes <= places.size, is_rising(places), steps.pace is :unit

  spec (first, last) = (places[at], places[at + lanes - 1])

  require last - first == lanes - 1, steps.grid.row_at(last) == steps.grid.row_at(first)

  claim every next in at..at + lanes {
    first_label(steps, places[next]) == first_label(steps, first) + 32 * (next - at)
  }
}

// Whether a word that starts with the label `first` has a world with this label.
spec fn is_shown(first: Int, is_level: Bool, word: u32, label: Int) -> Bool {
  if is_level {
    word != 0 and label == first
  } else {
    0 <= label - first < 32 and has_bit(word, label - first)
  }
}

spec fn Slide.shows(self, word: u32, label: Int) -> Bool {
  is_shown(@label, @is_level, word, label)
}

proof fn sliding_shows_labels(slide: Slide, word: u32, label: Int) {
  claim has_bit(slide.to_labels(word), label - 32 * (slide.label / 32)) == slide.shows(word, label)
}

// Whether a label is in each of the two sets of some notes.
type Marks = (Bool, Bool)

spec fn marks_in(pair: Pair, bit: Int) -> Marks { (has_bit(pair.0, bit), has_bit(pair.1, bit)) }

spec fn Marking.sum(self, a: Marks, b: Marks) -> Marks {
  (a.0 or b.0, a.1 or b.1 or (self is :counts and a.0 and b.0))
}

proof fn adding_sums_bits(marking: Marking, a: Pair, b: Pair) {
  claim every bit in 0..64 {
    marks_in(marking.add(a, b), bit) == marking.sum(marks_in(a, bit), marks_in(b, bit))
  }
}

spec fn Notes.pair(self, window: Int) -> Pair {
  if 0 <= window < @ones.size { (@ones[window], @others[window]) } else { (0, 0) }
}

spec fn Notes.marks(self, marking: Marking, label: Int) -> Marks {
  opaque
  if label < 0 { return (false, false) }
  marking.sum(
    marks_in(@pair(label / 32), label % 32),
    marks_in(@pair(label / 32 - 1), label % 32 + 32),
  )
}

proof fn merging_sums_marks(
  merged: Notes,
  ours: Notes,
  later: Notes,
  marking: Marking,
  label: Int,
) {
  require merged.ones.size == ours.ones.size, later.ones.size == ours.ones.size
  require every at in 0..ours.ones.size {
    merged.pair(at) == marking.add(ours.pair(at), later.pair(at))
  }

  claim merged.marks(marking, label)
    == marking.sum(ours.marks(marking, label), later.marks(marking, label))

  adding_sums_bits(marking, ours.pair(label / 32), later.pair(label / 32))
  adding_sums_bits(marking, ours.pair(label / 32 - 1), later.pair(label / 32 - 1))
}

spec fn Marking.question(self, steps: Steps, survivors: WorldSet, holds: WorldSet) -> Question {
  Question {
    survivors,
    seen: :steps(steps),
    asked: if self is :sides { :fact(holds) } else { :whole_world },
  }
}

spec fn Marking.suits(self, question: Question) -> Bool {
  if self is :sides { question.asked is :fact(_) } else { question.asked is :whole_world }
}

// The marks that the words from..to should give a label.
spec fn Marking.due(self, question: Question, label: Int, from: Int, to: Int) -> Marks {
  match question.summary(label, 32 * from, 32 * to) {
    :unmet => (false, false)
    :agreed(answer) => if self is :counts or answer == 1 { (true, false) } else { (false, true) }
    :divided => (true, true)
  }
}

proof fn marks_join(marking: Marking, question: Question, from: Int, middle: Int, to: Int) {
  require marking.suits(question), from <= middle <= to
  claim every label: Int {
    marking.due(question, label, from, to) == marking.sum(
      marking.due(question, label, from, middle),
      marking.due(question, label, middle, to),
    )
  }

  summaries_join(question, 32 * from, 32 * middle, 32 * to)
}

spec fn Notes.are_for(self, question: Question, marking: Marking, from: Int, to: Int) -> Bool {
  marking.suits(question) and every label: Int {
    @marks(marking, label) == marking.due(question, label, from, to)
  }
}

// These two let `take_notes` be given a rule.
fn are_sides_right(
  question: ProofOnly<Question>,
  notes: Notes,
  start: Int,
  end: Int,
) -> ProofOnly<Bool> {
  proof_only(notes.are_for(question, :sides, start, end))
}

fn are_counts_right(
  question: ProofOnly<Question>,
  notes: Notes,
  start: Int,
  end: Int,
) -> ProofOnly<Bool> {
  proof_only(notes.are_for(question, :counts, start, end))
}

// Says which of a word's slots have the label.
proof fn members_in_word(question: Question, steps: Steps, at: Int, label: Int) {
  require identical(question.seen, :steps(steps)),
    steps.pace is :level | :unit,
    0 <= at < question.survivors.words.size

  spec place = question.survivors.places[at]
  claim every slot in 32 * at..32 * at + 32 {
    question.has_member(label, slot)
      == (has_bit(question.survivors.words[at], slot - 32 * at)
        and label
          == first_label(steps, place) + if steps.pace is :level { 0 } else { slot - 32 * at })
  }
}

// Some of a word's worlds show a label just if one of them is a member of its group.
proof fn shown_by_member(question: Question, steps: Steps, at: Int, label: Int, part: u32) {
  require identical(question.seen, :steps(steps)),
    steps.pace is :level | :unit,
    0 <= at < question.survivors.words.size
  require every bit in 0..32 {
    if has_bit(part, bit) { has_bit(question.survivors.words[at], bit) }
  }

  spec first = first_label(steps, question.survivors.places[at])
  claim is_shown(first, steps.pace is :level, part, label) == any slot in 32 * at..32 * at + 32 {
    question.has_member(label, slot) and has_bit(part, slot - 32 * at)
  }

  members_in_word(question, steps, at, label)
}

proof fn sides_of_word(steps: Steps, survivors: WorldSet, holds: WorldSet, at: Int, label: Int) {
  require steps.pace is :level | :unit, 0 <= at < survivors.words.size, holds.is_cut_from(survivors)

  spec question = Marking.sides.question(steps, survivors, holds)
  spec (first, is_level) = (first_label(steps, survivors.places[at]), steps.pace is :level)
  spec (truths, others) = (holds.words[at], survivors.words[at] & ~holds.words[at])
  claim Marking.sides.due(question, label, at, at + 1)
    == (is_shown(first, is_level, truths, label), is_shown(first, is_level, others, label))

  world_set.bits_are_worlds(holds, at)
  shown_by_member(question, steps, at, label, truths)
  shown_by_member(question, steps, at, label, others)
  prove every slot in 32 * at..32 * at + 32 {
    if question.has_member(label, slot) {
      question.answer_in(slot) == Int(has_bit(truths, slot - 32 * at))
        and has_bit(others, slot - 32 * at) != has_bit(truths, slot - 32 * at)
    }
  }

  summary_means(question, label, 32 * at, 32 * (at + 1))
}

proof fn has_two_bits(word: u32) {
  spec rest = word & (word -% 1)
  spec (one, other) = (word.trailing_zeros(), rest.trailing_zeros())
  claim if rest != 0 {
    0 <= one < other < 32 and has_bit(word, one) and has_bit(word, other)
  } by bits

  claim every bit in 0..32 { rest != 0 or bit == one or not has_bit(word, bit) } by bits
}

proof fn counts_of_word(steps: Steps, survivors: WorldSet, at: Int, label: Int) {
  require steps.pace is :level | :unit, 0 <= at < survivors.words.size

  spec question = Marking.counts.question(steps, survivors, survivors)
  spec (first, is_level, word) =
    (first_label(steps, survivors.places[at]), steps.pace is :level, survivors.words[at])
  spec is_repeated = is_level and label == first and word & (word -% 1) != 0
  claim Marking.counts.due(question, label, at, at + 1)
    == (is_shown(first, is_level, word, label), is_repeated)

  members_in_word(question, steps, at, label)
  shown_by_member(question, steps, at, label, word)
  has_two_bits(word)
  prove if is_repeated {
    question.has_member(label, 32 * at + word.trailing_zeros())
      and question.has_member(label, 32 * at + (word & (word -% 1)).trailing_zeros())
  }

  summary_means(question, label, 32 * at, 32 * (at + 1))
}

// What a word in a run adds to its window is what's due.
proof fn lane_is_due(
  marking: Marking,
  steps: Steps,
  survivors: WorldSet,
  holds: WorldSet,
  slide: Slide,
  at: Int,
  lane: Int,
  label: Int,
) {
  require steps.pace is :level | :unit, 0 <= at < survivors.words.size, holds.is_cut_from(survivors)
  require slide.is_level == (steps.pace is :level),
    first_label(steps, survivors.places[at]) == slide.label + 32 * lane

  spec (word, truths) = (survivors.words[at], holds.words[at])
  claim marking.due(marking.question(steps, survivors, holds), label, at, at + 1)
    == marks_in(marking.note(slide, word, truths), label - 32 * lane - 32 * (slide.label / 32))

  if marking is :sides {
    sides_of_word(steps, survivors, holds, at, label)
  } else {
    counts_of_word(steps, survivors, at, label)
    sliding_shows_labels(slide, word, label - 32 * lane)
  }
}

spec fn Marking.due_from_word(
  self,
  question: Question,
  label: Int,
  at: Int,
  from: Int,
  to: Int,
) -> Marks {
  if from <= at < to { @due(question, label, at, at + 1) } else { (false, false) }
}

// In a run, only the word at `own` and the one before it can have the label.
proof fn two_words_are_due(
  marking: Marking,
  question: Question,
  label: Int,
  from: Int,
  to: Int,
  own: Int,
) {
  require marking.suits(question), from <= to, Int.min_value() <= label <= Int.max_value()
  require every at in from..to {
    at == own or at == own - 1 or marking.due(question, label, at, at + 1) == (false, false)
  }

  decreases to - from
  claim marking.due(question, label, from, to) == marking.sum(
    marking.due_from_word(question, label, own, from, to),
    marking.due_from_word(question, label, own - 1, from, to),
  )

  if from < to {
    two_words_are_due(marking, question, label, from, to - 1, own)
    marks_join(marking, question, from, to - 1, to)
  }
}

spec fn has_added_run(
  notes: Notes,
  before: Notes,
  marking: Marking,
  slide: Slide,
  words: [u32],
  truths: [u32],
) -> Bool {
  truths.size == words.size and every window: Int {
    lane = window - slide.label / 32
    notes.pair(window)
      == if 0 <= lane < words.size {
        marking.add(before.pair(window), marking.note(slide, words[lane], truths[lane]))
      } else {
        before.pair(window)
      }
  }
}

proof fn run_marks_window(
  notes: Notes,
  before: Notes,
  marking: Marking,
  steps: Steps,
  survivors: WorldSet,
  holds: WorldSet,
  slide: Slide,
  at: Int,
  count: Int,
  label: Int,
  window: Int,
) {
  require steps.pace is :level | :unit,
    holds.is_cut_from(survivors),
    slide.starts_run(steps, survivors.places, at, count)
  require has_added_run(
    notes,
    before,
    marking,
    slide,
    survivors.words[at..at + count],
    holds.words[at..at + count],
  )
  require -1 <= window <= Int.max_value()

  spec (lane, bit) = (window - slide.label / 32, label - 32 * window)
  claim marks_in(notes.pair(window), bit) == marking.sum(
    marks_in(before.pair(window), bit),
    marking.due_from_word(
      marking.question(steps, survivors, holds),
      label,
      at + lane,
      at,
      at + count,
    ),
  )

  if 0 <= lane < count {
    lane_is_due(marking, steps, survivors, holds, slide, at + lane, lane, label)
    adding_sums_bits(
      marking,
      before.pair(window),
      marking.note(slide, survivors.words[at + lane], holds.words[at + lane]),
    )
  }
}

proof fn run_is_noted(
  notes: Notes,
  before: Notes,
  marking: Marking,
  steps: Steps,
  survivors: WorldSet,
  holds: WorldSet,
  slide: Slide,
  start: Int,
  at: Int,
  count: Int,
) {
  spec question = marking.question(steps, survivors, holds)

  require steps.pace is :level | :unit,
    holds.is_cut_from(survivors),
    slide.starts_run(steps, survivors.places, at, count)
  require has_added_run(
    notes,
    before,
    marking,
    slide,
    survivors.words[at..at + count],
    holds.words[at..at + count],
  )
  require start <= at, before.are_for(question, marking, start, at)

  claim notes.are_for(question, marking, start, at + count)

  prove every label: Int {
    notes.marks(marking, label)
      == marking.sum(before.marks(marking, label), marking.due(question, label, at, at + count))
  } by {
    own = if label < 0 { -1 } else { at + label / 32 - slide.label / 32 }
    prove every next in at..at + count {
      next == own
        or next == own - 1
        or marking.due(question, label, next, next + 1) == (false, false)
    } by {
      lane_is_due(marking, steps, survivors, holds, slide, next, next - at, label)
    }

    two_words_are_due(marking, question, label, at, at + count, own)
    if label >= 0 {
      run_marks_window(
        notes,
        before,
        marking,
        steps,
        survivors,
        holds,
        slide,
        at,
        count,
        label,
        label / 32,
      )
      run_marks_window(
        notes,
        before,
        marking,
        steps,
        survivors,
        holds,
        slide,
        at,
        count,
        label,
        label / 32 - 1,
      )
    }
  }

  marks_join(marking, question, start, at, at + count)
}

// The marks that a gathered word gives a label.
spec fn shown_sides(both: u64, steps: Steps, first: Int, label: Int) -> Marks {
  (
    is_shown(first, steps.pace is :level, halves(both).0, label),
    is_shown(first, steps.pace is :level, halves(both).1, label),
  )
}

spec fn gathered_marks(gathered: [u64], steps: Steps, count: Int, label: Int) -> Marks {
  (
    any first in 0..min(count, gathered.size) {
      shown_sides(gathered[first], steps, first, label).0
    },
    any first in 0..min(count, gathered.size) {
      shown_sides(gathered[first], steps, first, label).1
    },
  )
}

spec fn is_gathered(gathered: [u64], steps: Steps, question: Question, from: Int, to: Int) -> Bool {
  opaque
  every label: Int {
    gathered_marks(gathered, steps, gathered.size, label)
      == Marking.sides.due(question, label, from, to)
  }
}

proof fn gathering_sums_marks(
  gathered: [u64],
  before: [u64],
  steps: Steps,
  first: Int,
  low: u32,
  high: u32,
  label: Int,
) {
  require 0 <= first < before.size,
    gathered == before.with_item_at(first, before[first] | side_by_side(low, high))

  spec added = (
    is_shown(first, steps.pace is :level, low, label),
    is_shown(first, steps.pace is :level, high, label),
  )
  claim gathered_marks(gathered, steps, before.size, label)
    == Marking.sides.sum(gathered_marks(before, steps, before.size, label), added)

  prove halves(before[first] | side_by_side(low, high))
    == (halves(before[first]).0 | low, halves(before[first]).1 | high)
  prove shown_sides(gathered[first], steps, first, label)
    == Marking.sides.sum(shown_sides(before[first], steps, first, label), added)
}

proof fn word_is_gathered(
  gathered: [u64],
  before: [u64],
  steps: Steps,
  survivors: WorldSet,
  holds: WorldSet,
  start: Int,
  at: Int,
  first: Int,
) {
  spec question = Marking.sides.question(steps, survivors, holds)

  require steps.pace is :level | :unit,
    0 <= start <= at < survivors.words.size,
    holds.is_cut_from(survivors)

  spec (truths, others) = (holds.words[at], survivors.words[at] & ~holds.words[at])

  require first == first_label(steps, survivors.places[at]), 0 <= first < before.size
  require gathered == before.with_item_at(first, before[first] | side_by_side(truths, others))
  require is_gathered(before, steps, question, start, at)

  claim is_gathered(gathered, steps, question, start, at + 1)

  prove every label: Int {
    gathered_marks(gathered, steps, before.size, label) == Marking.sides.sum(
      gathered_marks(before, steps, before.size, label),
      Marking.sides.due(question, label, at, at + 1),
    )
  } by {
    gathering_sums_marks(gathered, before, steps, first, truths, others, label)
    sides_of_word(steps, survivors, holds, at, label)
  }

  marks_join(:sides, question, start, at, at + 1)
}

spec fn note_of(notes: [u32], label: Int) -> u32 {
  if 0 <= label < notes.size { notes[label] } else { unseen }
}

spec fn after_answer(note: u32, answer: u32) -> u32 {
  if note == unseen or note == answer { answer } else { mixed }
}

// Whether what a window says of one of its bits is true of that label's note.
spec fn Settled.is_true_of(self, bit: Int, note: u32) -> Bool {
  (note != unseen or not has_bit(@met, bit))
    and (note == labels.mixed or not has_bit(@mixed, bit))
    and (note == labels.mixed
      or (note == @answer and note != unseen)
      or not has_bit(@agreeing, bit))
}

spec fn settled_marks_in(windows: [Settled], at: Int, label: Int) -> Marks {
  if 0 <= at < windows.size {
    marks_in((windows[at].met, windows[at].mixed), label - 32 * at)
  } else {
    (false, false)
  }
}

// Whether the label's two windows say only what's true, and between them say if it's met or mixed.
spec fn is_settled(windows: [Settled], note: u32, label: Int) -> Bool {
  opaque
  at = label / 32
  (at >= windows.size or at < 0 or windows[at].is_true_of(label - 32 * at, note))
    and (at > windows.size or at < 1 or windows[at - 1].is_true_of(label - 32 * (at - 1), note))
    and Marking.sides.sum(
      settled_marks_in(windows, at, label),
      settled_marks_in(windows, at - 1, label),
    ) == (note != unseen, note == mixed)
}

spec fn are_settled(windows: [Settled], notes: [u32]) -> Bool {
  every label: Int {
    label < 0 or is_settled(windows, note_of(notes, label), label)
  }
}

spec fn has_added_answer(
  notes: [u32],
  before: [u32],
  slide: Slide,
  word: u32,
  answer: u32,
) -> Bool {
  every label: Int {
    note_of(notes, label)
      == if slide.shows(word, label) {
        after_answer(note_of(before, label), answer)
      } else {
        note_of(before, label)
      }
  }
}

// The bits of a word whose labels aren't known to have had this answer.
spec fn Settled.fresh(self, slide: Slide, open: u64, answer: u32) -> u32 {
  u32.wrap((open & ~(if @answer == answer { @agreeing } else { u64(0) })) >> (slide.label % 32))
}

// Whether the answer has been noted for the first `count` bits of a word that starts with `first`.
spec fn has_noted_bits(
  now_mixed: u64,
  notes: [u32],
  was_mixed: u64,
  before: [u32],
  first: Int,
  word: u32,
  count: Int,
  answer: u32,
) -> Bool {
  every label: Int {
    is_noted = 0 <= label - first < count and has_bit(word, label - first)
    bit = label - 32 * (first / 32)
    note_of(notes, label)
        == (if is_noted {
          after_answer(note_of(before, label), answer)
        } else {
          note_of(before, label)
        })
      and has_bit(now_mixed, bit)
        == (has_bit(was_mixed, bit) or (is_noted and note_of(notes, label) == mixed))
  }
}

// Whether `add_answer` has changed a window and the notes like this.
spec fn is_window_step(
  now: Settled,
  notes: [u32],
  was: Settled,
  before: [u32],
  slide: Slide,
  word: u32,
  answer: u32,
) -> Bool {
  open = slide.to_labels(word) & ~was.mixed
  if open == 0 { return now == was and notes == before }
  now.answer == answer
    and now.met == was.met | open
    and now.agreeing == open | (if was.answer == answer { was.agreeing } else { 0 })
    and has_noted_bits(
      now.mixed,
      notes,
      was.mixed,
      before,
      slide.label,
      was.fresh(slide, open, answer),
      32,
      answer,
    )
}

proof fn step_settles_label(
  now: Settled,
  notes: [u32],
  was: Settled,
  before: [u32],
  slide: Slide,
  word: u32,
  answer: u32,
  label: Int,
) {
  spec bit = label - 32 * (slide.label / 32)
  spec (note, earlier) = (note_of(notes, label), note_of(before, label))

  require Int.min_value() <= label <= Int.max_value()
  require answer < mixed,
    is_window_step(now, notes, was, before, slide, word, answer),
    was.is_true_of(bit, earlier)

  claim note == if slide.shows(word, label) { after_answer(earlier, answer) } else { earlier }
  claim now.is_true_of(bit, note)
  claim if has_bit(was.met, bit) or note != earlier { has_bit(now.met, bit) }
  claim if has_bit(was.mixed, bit) or (note == mixed and earlier != mixed) {
    has_bit(now.mixed, bit)
  }
}

proof fn window_is_settled(
  windows: [Settled],
  notes: [u32],
  earlier: [Settled],
  before: [u32],
  slide: Slide,
  word: u32,
  answer: u32,
) {
  spec at = slide.label / 32

  require answer < mixed,
    are_settled(earlier, before),
    at < earlier.size,
    windows.size == earlier.size
  require every other in 0..windows.size { other == at or windows[other] == earlier[other] }
  require is_window_step(windows[at], notes, earlier[at], before, slide, word, answer)

  claim are_settled(windows, notes) and has_added_answer(notes, before, slide, word, answer)

  prove every label: Int {
    (label < 0 or is_settled(windows, note_of(notes, label), label))
      and note_of(notes, label)
        == if slide.shows(word, label) {
          after_answer(note_of(before, label), answer)
        } else {
          note_of(before, label)
        }
  } by {
    prove label < 0 or is_settled(earlier, note_of(before, label), label)
    step_settles_label(windows[at], notes, earlier[at], before, slide, word, answer, label)
  }
}

proof fn answer_of_word(steps: Steps, survivors: WorldSet, subject: Steps, at: Int, label: Int) {
  require steps.pace is :level | :unit, subject.pace is :level, 0 <= at < survivors.words.size

  spec question = Question { survivors, seen: :steps(steps), asked: :steps(subject) }
  spec (place, word) = (survivors.places[at], survivors.words[at])
  claim question.summary(label, 32 * at, 32 * at + 32)
    == if is_shown(first_label(steps, place), steps.pace is :level, word, label) {
      :agreed(first_label(subject, place))
    } else {
      :unmet
    }

  shown_by_member(question, steps, at, label, word)
  prove every slot in 32 * at..32 * at + 32 {
    question.answer_in(slot) == first_label(subject, place)
  }

  summary_means(question, label, 32 * at, 32 * at + 32)
}

proof fn answer_is_noted(
  notes: [u32],
  before: [u32],
  steps: Steps,
  survivors: WorldSet,
  subject: Steps,
  slide: Slide,
  at: Int,
  answer: u32,
) {
  spec question = Question { survivors, seen: :steps(steps), asked: :steps(subject) }

  require steps.pace is :level | :unit,
    subject.pace is :level,
    slide.starts_run(steps, survivors.places, at, 1)
  require answer < mixed, answer == first_label(subject, survivors.places[at])
  require sweep.has_answers(question, before, 0, 32 * at),
    has_added_answer(notes, before, slide, survivors.words[at], answer)

  claim sweep.has_answers(question, notes, 0, 32 * at + 32)

  summaries_join(question, 0, 32 * at, 32 * at + 32)
  prove every label: Int {
    is_answer_note(note_of(notes, label), question.summary(label, 0, 32 * at + 32))
  } by {
    answer_of_word(steps, survivors, subject, at, label)
  }
}

proof fn settled_marks(found: Notes, windows: [Settled], notes: [u32]) {
  require are_settled(windows, notes), found.ones.size == windows.size
  require every at in 0..windows.size {
    found.ones[at] == windows[at].met and found.others[at] == windows[at].mixed
  }

  claim every label: Int {
    found.marks(:sides, label) == (note_of(notes, label) != unseen, note_of(notes, label) == mixed)
  }
}

spec fn Notes.give_verdicts(self, question: Question, marking: Marking) -> Bool {
  every label: Int {
    (one, other) = @marks(marking, label)
    (one or other) == (question.verdict(label) is not :unmet)
      and (one and other) == (question.verdict(label) is :divided)
  }
}

spec fn has_label(labels: [u32], label: Int) -> Bool {
  0 <= label < 32 * labels.size and has_bit(labels[label / 32], label % 32)
}

spec fn Notes.is_read_as(self, marking: Marking, doubted: [u32], met: [u32], label: Int) -> Bool {
  (one, other) = @marks(marking, label)
  has_label(doubted, label) == (one and other) and has_label(met, label) == (one or other)
}

proof fn labels_settle(
  question: Question,
  steps: Steps,
  notes: Notes,
  marking: Marking,
  doubted: [u32],
  met: [u32],
) {
  require steps.pace is :level | :unit,
    identical(question.seen, :steps(steps)),
    notes.give_verdicts(question, marking)
  require every label: Int { notes.is_read_as(marking, doubted, met, label) }
  claim every world: Int {
    if question.survivors.contains(world) {
      has_label(met, steps.label(world))
        and has_label(doubted, steps.label(world)) == question.is_open_in(world)
    }
  } by {
    open_where_divided(question)
  }
}

spec fn is_window(window: u64, chosen: [u32], at: Int) -> Bool {
  opaque
  every bit in 0..64 { has_bit(window, bit) == has_label(chosen, 32 * at + bit) }
}

// Whether it has the chosen worlds of a word that starts with the label `first`.
spec fn is_mask(mask: u32, chosen: [u32], first: Int, is_level: Bool) -> Bool {
  opaque
  every bit in 0..32 {
    has_bit(mask, bit) == has_label(chosen, first + if is_level { 0 } else { bit })
  }
}

proof fn window_gives_mask(slide: Slide, lane: Int, window: u64, chosen: [u32]) {
  require is_window(window, chosen, slide.label / 32 + lane)
  claim is_mask(slide.to_worlds(window), chosen, slide.label + 32 * lane, slide.is_level)

  prove every bit in 0..32 {
    has_bit(slide.to_worlds(window), bit)
      == has_bit(window, slide.label % 32 + if slide.is_level { 0 } else { bit })
  }
}

spec fn Selection.is_word_at(self, mask: u32, place: u32) -> Bool {
  is_mask(mask, @chosen, first_label(@steps.value, place), @steps.pace is :level)
}

spec fn Selection.has_narrowed(self, word: u32, before: u32, place: u32, is_in: Bool) -> Bool {
  opaque
  every world in 32 * place..32 * place + 32 {
    is_in_word(world, place, word)
      == (is_in_word(world, place, before) and @contains(world) == is_in)
  }
}
