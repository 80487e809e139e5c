// What a sweep has learned about a group, once it has passed over some of the slots.
part of question

pub spec type Summary = unmet | agreed(answer: Int) | divided

pub spec fn Summary.joined(self, later: Summary) -> Summary {
  if self is :unmet { later } else if later is :unmet or later == self { self } else { :divided }
}

// Whether the slot has a survivor with this label.
pub spec fn Question.has_member(self, label: Int, slot: Int) -> Bool {
  @survivors.has_slot(slot) and @seen.of(@survivors.world_of(slot)) == label
}

// A slot stands for its world here, since that makes it plain that no two slots agree.
pub spec fn Question.answer_in(self, slot: Int) -> Int {
  if @asked is :whole_world { slot } else { @asked.of(@survivors.world_of(slot)) }
}

// Sums up the group's answers in the slots from..to.
pub spec fn Question.summary(self, label: Int, from: Int, to: Int) -> Summary {
  opaque

  decreases to - from
  claim if @asked is :whole_world and result is :agreed(slot) { from <= slot < to }
  claim if @asked is :fact(_) and result is :agreed(truth) { 0 <= truth <= 1 }

  if to <= from { return :unmet }
  earlier = @summary(label, from, to - 1)
  if @has_member(label, to - 1) { earlier.joined(:agreed(@answer_in(to - 1))) } else { earlier }
}

pub proof fn summary_means(question: Question, label: Int, from: Int, to: Int) {
  decreases to - from
  claim match question.summary(label, from, to) {
    :unmet => every slot in from..to { not question.has_member(label, slot) }
    :agreed(answer) => (any slot in from..to { question.has_member(label, slot) })
      and every slot in from..to {
        if question.has_member(label, slot) { question.answer_in(slot) == answer }
      }
    :divided => any one in from..to {
      question.has_member(label, one) and any other in from..to {
        question.has_member(label, other) and question.answer_in(one) != question.answer_in(other)
      }
    }
  }

  if from < to { summary_means(question, label, from, to - 1) }
}

pub proof fn summaries_join(question: Question, from: Int, middle: Int, to: Int) {
  require from <= middle <= to
  decreases to - middle
  claim every label: Int {
    question.summary(label, from, to)
      == question.summary(label, from, middle).joined(question.summary(label, middle, to))
  }

  if middle < to { summaries_join(question, from, middle, to - 1) }
}

pub proof fn strangers_add_nothing(question: Question, label: Int, from: Int, to: Int) {
  require from <= to, every slot in from..to { not question.has_member(label, slot) }
  decreases to - from
  claim question.summary(label, 0, to) == question.summary(label, 0, from)

  if from < to { strangers_add_nothing(question, label, from, to - 1) }
}

// Nothing is learned from the clear bits low..high of a word.
pub proof fn clear_bits_add_nothing(question: Question, from: Int, at: Int, low: Int, high: Int) {
  require 0 <= at < question.survivors.words.size, 0 <= low <= high <= 32
  require every bit in low..high { not has_bit(question.survivors.words[at], bit) }
  decreases high - low
  claim every label: Int {
    question.summary(label, from, 32 * at + high) == question.summary(label, from, 32 * at + low)
  }

  if low < high { clear_bits_add_nothing(question, from, at, low, high - 1) }
}

// Sums up all of the answers in a group.
pub spec fn Question.verdict(self, label: Int) -> Summary {
  @summary(label, 0, 32 * @survivors.words.size)
}

pub proof fn open_where_divided(question: Question) {
  claim every world: Int {
    if question.survivors.contains(world) {
      verdict = question.verdict(question.seen.of(world))
      verdict is not :unmet and (verdict is :divided) == question.is_open_in(world)
    }
  } by {
    verdict_of_world(question, world)
  }
}

proof fn verdict_of_world(question: Question, world: Int) {
  require question.survivors.contains(world)

  spec verdict = question.verdict(question.seen.of(world))
  claim verdict is not :unmet
  claim if verdict is :divided { question.is_open_in(world) }
  claim if verdict is :agreed(_) { not question.is_open_in(world) }

  world_set.slots_are_worlds(question.survivors)
  world_set.slots_differ(question.survivors)
  summary_means(question, question.seen.of(world), 0, 32 * question.survivors.words.size)
}

// A set that's right for every slot is right for every world.
pub proof fn open_in_slots(question: Question, doubted: WorldSet) {
  spec survivors = question.survivors

  require doubted.lines_up_with(survivors)
  require every slot: Int {
    doubted.has_slot(slot)
      == (survivors.has_slot(slot) and question.is_open_in(survivors.world_of(slot)))
  }

  claim question.is_open_just_in(doubted)

  world_set.slots_are_worlds(survivors)
  world_set.slots_are_worlds(doubted)
}

// Labels that come from steps see what those do.
pub proof fn steps_see_the_same(question: Question, labels: Labels, steps: Steps) {
  require identical(question.seen, :labels(labels)),
    labels.source is :stepped(own) and identical(own.value, steps)

  spec stepped = Question { ..question, seen: :steps(steps) }
  claim stepped.is_well_posed() == question.is_well_posed()
  claim every world: Int { stepped.is_open_in(world) == question.is_open_in(world) }
}
