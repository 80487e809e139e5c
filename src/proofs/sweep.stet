// What each kind of note says about a group, and how a pass over the survivors moves on.
part of sweep

pub spec fn is_sides_note(note: u8, summary: Summary) -> Bool {
  match summary {
    :unmet => note == no_sides
    :agreed(answer) => 0 <= answer <= 1 and note == 1 + answer
    :divided => note == both_sides
  }
}

spec fn is_count_note(note: u8, summary: Summary) -> Bool {
  match summary {
    :unmet => note == no_sides
    :agreed(_) => note == 1
    :divided => note == both_sides
  }
}

pub spec fn is_answer_note(note: u32, summary: Summary) -> Bool {
  match summary {
    :unmet => note == unseen
    :agreed(answer) => note == answer and note < mixed
    :divided => note == mixed
  }
}

spec fn has_sides(question: Question, notes: [u8], from: Int, to: Int) -> Bool {
  every label: Int {
    is_sides_note(notes.get(label) else no_sides, question.summary(label, from, to))
  }
}

spec fn has_counts(question: Question, notes: [u8], from: Int, to: Int) -> Bool {
  question.asked is :whole_world and every label: Int {
    is_count_note(notes.get(label) else no_sides, question.summary(label, from, to))
  }
}

pub spec fn has_answers(question: Question, notes: [u32], from: Int, to: Int) -> Bool {
  every label: Int {
    is_answer_note(notes.get(label) else unseen, question.summary(label, from, to))
  }
}

// These three let `take_notes` be given a rule, for the words start..end.
fn are_sides_right(
  question: ProofOnly<Question>,
  notes: List<u8>,
  start: Int,
  end: Int,
) -> ProofOnly<Bool> {
  proof_only(has_sides(question, notes, 32 * start, 32 * end))
}

fn are_counts_right(
  question: ProofOnly<Question>,
  notes: List<u8>,
  start: Int,
  end: Int,
) -> ProofOnly<Bool> {
  proof_only(has_counts(question, notes, 32 * start, 32 * end))
}

fn are_answers_right(
  question: ProofOnly<Question>,
  notes: List<u32>,
  start: Int,
  end: Int,
) -> ProofOnly<Bool> {
  proof_only(has_answers(question, notes, 32 * start, 32 * end))
}

spec fn has_hashed(question: Question, notes: Map<u32, u32>, to: Int) -> Bool {
  every label: u32 {
    is_answer_note(notes.get(label) else unseen, question.summary(label, 0, to))
  }
}

proof fn starts_word(question: Question, from: Int, at: Int) {
  require 0 <= at < question.survivors.words.size

  spec word = question.survivors.words[at]
  claim word != 0 or next_bit(word, 0) == 32
  claim every label: Int {
    question.summary(label, from, 32 * at + next_bit(word, 0))
      == question.summary(label, from, 32 * at)
  }

  clear_bits_add_nothing(question, from, at, 0, next_bit(word, 0))
}

proof fn visits_bit(question: Question, from: Int, at: Int, bit: Int) {
  require 0 <= at < question.survivors.words.size, from <= 32 * at

  spec word = question.survivors.words[at]
  spec world = 32 * question.survivors.places[at] + bit

  require 0 <= bit < 32, has_bit(word, bit)

  claim question.survivors.contains(world)
  claim question.asked is :whole_world
    or question.answer_in(32 * at + bit) == question.asked.of(world)
  claim every label: Int {
    earlier = question.summary(label, from, 32 * at + bit)
    question.summary(label, from, 32 * at + next_bit(word, bit + 1))
      == if label == question.seen.of(world) {
        earlier.joined(:agreed(question.answer_in(32 * at + bit)))
      } else {
        earlier
      }
  }

  clear_bits_add_nothing(question, from, at, bit + 1, next_bit(word, bit + 1))
}

// Whether `kept` has just those of a word's worlds whose labels pass the test.
spec fn is_selected(
  labels: Labels,
  place: u32,
  word: u32,
  kept: u32,
  passes: fn(u32) -> Bool,
) -> Bool {
  opaque
  every world in 32 * place..32 * place + 32 {
    if not is_in_word(world, place, word) {
      not is_in_word(world, place, kept)
    } else if labels.covers(world) {
      u32.of(labels.label(world)) is some(label) and passes(label) == is_in_word(world, place, kept)
    } else {
      true
    }
  }
}
