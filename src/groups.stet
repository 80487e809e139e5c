// The groups of worlds that look the same in a view, and the sweeps that find who is in doubt.
import ./extent { Extent }
import ./labels { Labels, WordLabels }
import ./probe
import ./question { Aspect, Question, steps_see_the_same }
import ./sieve
import ./sliding
import ./steps { Steps }
import ./sweep
import ./term { Term }
import ./world_set { WorldSet, bits_of, is_in_word, word_bits, world_at }
import ./worlds { Worlds }

pub type Groups =
  | separate  // Every world is in a group of its own.
  | labeled(Labels)

// Two worlds are in the same group if they're alike in this.
pub spec fn Groups.aspect(self) -> Aspect {
  if self is :labeled(labels) { :labels(labels) } else { :whole_world }
}

// Whether two worlds share a group just if they give these terms the same values.
pub spec fn Groups.are_for(self, terms: [Term], worlds: Worlds) -> Bool {
  @aspect().suits(worlds.all.value) and every one: Int {
    every other: Int {
      if worlds.all.contains(one) and worlds.all.contains(other) {
        (@aspect().of(one) == @aspect().of(other)) == worlds.look_same(terms, one, other)
      }
    }
  }
}

pub fn Groups.look_same(self, one: Int, other: Int) -> Bool {
  claim result == (@aspect().of(one) == @aspect().of(other))

  match self {
    :separate => one == other
    :labeled(labels) => labels.label_of(one) == labels.label_of(other)
  }
}

pub fn Groups.strides(self) -> read Steps? {
  :labeled(Labels { source: :stepped(steps), .. }) = self else return none
  if steps.pace is :strided(_) { steps.value } else { none }
}

// Returns the survivors whose group has some that are in `holds`, and some that aren't.
pub fn Groups.doubts_whether(self, survivors: WorldSet, holds: WorldSet) -> Extent {
  spec question = Question { survivors, seen: @aspect(), asked: :fact(holds) }
  proved require question.is_well_posed()
  claim question.is_settled_by(result)

  :labeled(labels) = self else return :nowhere
  proof if labels.source is :stepped(steps) { steps_see_the_same(question, labels, steps.value) }
  doubted = match labels.source {
    _ if sweep.are_few(labels, survivors) => {
      sweep.doubts_of_few(
        labels,
        survivors,
        proof_only(:fact(holds)),
        slot => u32(holds.is_set(slot)),
      )
    }
    :stepped(steps) if steps.can_slide() => return sliding.doubts_whether(steps, survivors, holds)
    :stepped(steps) => {
      // Every group that's in doubt has a world on the smaller side.
      (count, holding) = (survivors.count(), holds.count())
      most = probe.max_lookups(steps, count)
      if holding <= most { return probe.doubts_whether(steps, survivors, holds) }
      if count - holding <= most {
        return probe.doubts_whether(steps, survivors, survivors.without(holds))
      }

      sieve.doubts_whether(steps, survivors, holds)
    }
    else => sweep.doubts_whether(labels, survivors, holds)
  }

  Extent.of(doubted, survivors)
}

// Returns the survivors whose group has more than one.
pub fn Groups.doubts_world(self, survivors: WorldSet) -> Extent {
  spec question = Question { survivors, seen: @aspect(), asked: :whole_world }
  proved require question.is_well_posed()
  claim question.is_settled_by(result)

  :labeled(labels) = self else return :nowhere
  proof if labels.source is :stepped(steps) { steps_see_the_same(question, labels, steps.value) }
  doubted = match labels.source {
    _ if sweep.are_few(labels, survivors) =>
      sweep.doubts_of_few(labels, survivors, proof_only(:whole_world), slot => u32(slot))
    :stepped(steps) if steps.can_slide() => return sliding.doubts_world(steps, survivors)
    :stepped(steps) => sieve.doubts_world(steps, survivors)
    else => sweep.doubts_world(labels, survivors)
  }

  Extent.of(doubted, survivors)
}

// The same, for strided groups in which each survivor had company until the `lost` worlds went. If
// those are listed, only their groups are looked at.
pub fn Groups.still_doubts_world(self, survivors: WorldSet, lost: List<Int>?) -> WorldSet {
  spec question = Question { survivors, seen: @aspect(), asked: :whole_world }
  proved require question.is_well_posed()
  proved require if lost is some(few) {
    every world: Int {
      if survivors.contains(world) {
        question.is_open_in(world)
          or any other in few { @aspect().of(other) == @aspect().of(world) }
      }
    }
  }

  claim question.is_open_just_in(result)

  :labeled(labels) = self else panic("strided groups have labels")
  :stepped(steps) = labels.source else panic("strided labels have steps")
  proof steps_see_the_same(question, labels, steps.value)
  prove every world: Int { @aspect().of(world) == steps.label(world) }
  if lost is some(few) { return probe.doubts_world(steps, survivors, few) }
  if sweep.are_few(labels, survivors) {
    return sweep.doubts_of_few(labels, survivors, proof_only(:whole_world), slot => u32(slot))
  }

  sieve.doubts_world(steps, survivors)
}

// Returns the survivors whose group has some from different groups of the subject.
pub fn Groups.doubts_which(self, survivors: WorldSet, subject: Groups) -> Extent {
  spec question = Question { survivors, seen: @aspect(), asked: subject.aspect() }
  proved require question.is_well_posed()
  claim question.is_settled_by(result)

  :labeled(labels) = self else return :nowhere
  :labeled(answers) = subject else return @doubts_world(survivors)
  doubted = match (labels.source, answers.source) {
    _ if sweep.are_few(labels, survivors) => {
      sweep.doubts_of_few(
        labels,
        survivors,
        proof_only(:labels(answers)),
        slot => answers.label_of(survivors.world_in(slot)),
      )
    }
    (:stepped(steps), :stepped(level)) if steps.can_slide() and level.pace is :level => {
      return sliding.doubts_which(steps, survivors, level)
    }
    else => sweep.doubts_which(labels, survivors, answers)
  }

  Extent.of(doubted, survivors)
}

// Returns the survivors that look the same as this one.
pub fn Groups.group_of(self, world: Int, survivors: WorldSet) -> WorldSet {
  proved require survivors.contains(world) and @aspect().suits(survivors)
  claim result.is_stored_within(survivors) and result.is_subset_of(survivors)

  :labeled(labels) = self else return WorldSet.single(world)
  wanted = labels.label_of(world)
  if labels.source is :stepped(steps) { return steps.members(wanted, survivors) }
  sweep.select(labels, survivors, label => label == wanted).compacted()
}

// Whether there are survivors, and all of them are in the same group.
pub spec fn Groups.has_one_left(self, survivors: WorldSet) -> Bool {
  any one: Int {
    survivors.contains(one) and every other: Int {
      if survivors.contains(other) { @aspect().of(other) == @aspect().of(one) }
    }
  }
}

pub fn Groups.is_one_left(self, survivors: WorldSet) -> Bool {
  claim result == @has_one_left(survivors)

  first = survivors.first() else return false

  // Neighbors often agree, so the last is the likeliest to differ.
  if survivors.last() is some(last) and not @look_same(last, first) { return false }
  for at, word in survivors.words {
    invariant every done in 0..at {
      @is_word_like(first, survivors.places[done], survivors.words[done], 32)
    }

    for bit in bits_of(word) {
      invariant _rest.word == word
        and @is_word_like(first, survivors.places[at], word, _rest.upcoming)

      if not @look_same(world_at(survivors.places[at], bit), first) { return false }
    }
  }

  true
}

// Whether the worlds in a word's first `count` bits are all in this one's group.
spec fn Groups.is_word_like(self, one: Int, place: u32, word: u32, count: Int) -> Bool {
  every world in 32 * place..32 * place + count {
    if is_in_word(world, place, word) { @aspect().of(world) == @aspect().of(one) }
  }
}

// Returns the first survivor of each group that has any.
pub fn Groups.one_of_each(self, survivors: WorldSet) -> WorldSet {
  :labeled(labels) = self else return survivors
  var is_met = List.filled(labels.limit, false), own: WordLabels = [0; word_bits]
  survivors.masked(List.filled_by(survivors.words.size, at => {
    labels.fill(survivors.places[at], edit own)
    var firsts = u32(0)
    for bit in bits_of(survivors.words[at]) {
      firsts |= u32(not replace(edit is_met[own[bit]], true)) << bit
    }

    firsts
  }))
}
