// Why looking up a label finds each of its survivors once.
part of probe

spec fn Block.has_track(self, lane: Int, track: Track) -> Bool {
  opaque
  0 <= lane < lanes
    and @lowest <= track.low <= track.high <= @highest
    and @low[lane] == track.low
    and @count[lane] == (track.high - track.low) / track.step + 1
    and @twos[lane] < 32
    and @twos[lane] == track.step.trailing_zeros()
    and (track.step >> Int(@twos[lane])) *% @inverse[lane] == 1
}

spec fn Block.may_have(self, lane: Int, label: u32) -> Bool {
  opaque
  0 <= lane < lanes
    and @lowest <= label <= @highest
    and is_multiple(label -% @low[lane], @twos[lane], @inverse[lane], @count[lane])
}

spec fn Probe.has_member(self, label: Int, slot: Int) -> Bool {
  @survivors.has_slot(slot) and label_in(slot, @steps, @survivors) == label
}

// Whether these are the label's slots in the first `count` tracks, in order.
spec fn Probe.has_found(self, slots: [Int], label: Int, count: Int) -> Bool {
  (every at in 1..slots.size { slots[at - 1] < slots[at] }) and every slot: Int {
    slots.has(slot) == (@has_member(label, slot) and slot < 32 * words_before(@tracks, count))
  }
}

proof fn step_has_odd_part(step: u32, twos: Int) {
  require step > 0, twos == step.trailing_zeros(), 0 <= twos < 32
  claim step == Int(step >> twos) * (1 << twos)
}

proof fn inverse_divides(odd: u32, inverse: u32, count: Int, product: u32) {
  require odd *% inverse == 1, 0 <= count < 1 << 32, product == count * odd
  claim product *% inverse == count

  laps = Int(odd) * inverse / (1 << 32)
  prove Int(product) * inverse == count * laps * (1 << 32) + count
}

proof fn multiple_divides(step: Int, count: Int, distance: Int) {
  require step > 0, distance >= 0
  claim (distance == step * count) == (distance % step == 0 and count == distance / step)
  claim (count <= distance / step) == (step * count <= distance)
}

proof fn member_is_hit(probe: Probe, block: Block, lane: Int, track: Track, label: u32, slot: Int) {
  require block.has_track(lane, track),
    track.is_right(probe.steps, probe.survivors),
    track.has_slot(slot),
    probe.has_member(label, slot)
  claim block.may_have(lane, label)

  labels_along(track, probe.steps, probe.survivors, slot)
  count = probe.survivors.world_of(slot) - 32 * track.place
  (distance, twos) = (label -% track.low, Int(block.twos[lane]))
  prove distance == count * track.step and 0 <= count < 1 << 32
  step_has_odd_part(track.step, twos)
  inverse_divides(track.step >> twos, block.inverse[lane], count, distance >> twos)
  multiple_divides(track.step, count, track.high - track.low)
}

proof fn skips_tracks(probe: Probe, slots: [Int], label: u32, from: Int, to: Int) {
  require 0 <= from <= to <= 32 * probe.blocks.size, probe.has_found(slots, label, from)
  require every number in from..to { not probe.blocks[number / 32].may_have(number % 32, label) }
  decreases to - from
  claim probe.has_found(slots, label, to)

  if from < to {
    skips_tracks(probe, slots, label, from, to - 1)
    if to <= probe.tracks.size {
      track = probe.tracks[to - 1]
      prove every slot in 32 * track.start..32 * track.end {
        not probe.has_member(label, slot)
      } by {
        member_is_hit(probe, probe.blocks[(to - 1) / 32], (to - 1) % 32, track, label, slot)
      }
    }
  }
}

proof fn skips_misses(probe: Probe, slots: [Int], label: u32, number: Int, hits: u32, lane: Int) {
  require 0 <= number < probe.blocks.size,
    0 <= lane <= 32,
    probe.has_found(slots, label, 32 * number + lane)
  require every other in 0..lanes {
    has_bit(hits, other) == probe.blocks[number].may_have(other, label)
  }

  claim probe.has_found(slots, label, 32 * number + next_bit(hits, lane))

  skips_tracks(probe, slots, label, 32 * number + lane, 32 * number + next_bit(hits, lane))
}

proof fn label_has_one_column(probe: Probe, track: Track, label: Int) {
  require track.is_right(probe.steps, probe.survivors)

  spec distance = label - track.first
  claim if track.low <= label <= track.high {
    track.column(32 * track.place, probe.steps)
      <= distance / track.step
      <= track.last_column(probe.steps, probe.survivors)
  }

  claim every slot in 32 * track.start..32 * track.end {
    probe.has_member(label, slot)
      == (probe.survivors.has_slot(slot)
        and track.low <= label <= track.high
        and distance % track.step == 0
        and track.column(probe.survivors.world_of(slot), probe.steps) == distance / track.step)
  } by {
    labels_along(track, probe.steps, probe.survivors, slot)
    if distance >= 0 {
      multiple_divides(
        track.step,
        track.column(probe.survivors.world_of(slot), probe.steps),
        distance,
      )
    }
  }
}

spec fn is_masked(slot: Int, masks: [u32]) -> Bool {
  0 <= slot < 32 * masks.size and has_bit(masks[slot / 32], slot % 32)
}

spec fn Probe.has_member_outside(self, label: Int, few: WorldSet) -> Bool {
  opaque
  any slot: Int { @has_member(label, slot) and not few.has_slot(slot) }
}

// Whether a survivor has one of the first `count` labels, and its group isn't all in `few`.
spec fn Probe.is_split(self, slot: Int, few: WorldSet, labels: [u32], count: Int) -> Bool {
  any at in 0..min(count, labels.size) {
    @has_member(labels[at], slot) and @has_member_outside(labels[at], few)
  }
}

spec fn are_labels_of(labels: [u32], worlds: WorldSet, steps: Steps) -> Bool {
  (every at in 0..labels.size {
    any world: Int { worlds.contains(world) and steps.label(world) == labels[at] }
  })
    and every world: Int {
      if worlds.contains(world) {
        any at in 0..labels.size { steps.label(world) == labels[at] }
      }
    }
}

proof fn split_is_open(probe: Probe, few: WorldSet, labels: [u32]) {
  spec survivors = probe.survivors
  spec question = Question { survivors, seen: :steps(probe.steps), asked: :fact(few) }

  require few.is_cut_from(survivors), are_labels_of(labels, few, probe.steps)

  claim every slot: Int {
    probe.is_split(slot, few, labels, labels.size)
      == (survivors.has_slot(slot) and question.is_open_in(survivors.world_of(slot)))
  } by {
    (world, label) = (survivors.world_of(slot), label_in(slot, probe.steps, survivors))
    prove survivors.has_slot(slot) and survivors.contains(world)
    member_is_outside(probe, few, label)
    is_in_few = any one: Int { few.contains(one) and probe.steps.label(one) == label }
    prove question.is_open_in(world) == (is_in_few and probe.has_member_outside(label, few))
  }
}

proof fn member_is_outside(probe: Probe, few: WorldSet, label: Int) {
  require few.lines_up_with(probe.survivors)
  claim probe.has_member_outside(label, few) == any world: Int {
    probe.survivors.contains(world)
      and probe.steps.label(world) == label
      and not few.contains(world)
  }

  world_set.slots_are_worlds(probe.survivors)
  prove every slot: Int {
    few.has_slot(slot) == few.contains(probe.survivors.world_of(slot))
  }
}

spec fn is_alone(slot: Int, steps: Steps, survivors: WorldSet) -> Bool {
  opaque
  not Question { survivors, seen: :steps(steps), asked: :whole_world }.is_open_in(
    survivors.world_of(slot)
  )
}

spec fn is_left_alone(
  slot: Int,
  steps: Steps,
  survivors: WorldSet,
  lost: [Int],
  count: Int,
) -> Bool {
  survivors.has_slot(slot)
    and is_alone(slot, steps, survivors)
    and has_label_of(survivors.world_of(slot), lost, count, steps)
}

proof fn alone_if_only(probe: Probe, slots: [Int], label: Int) {
  require probe.has_found(slots, label, probe.tracks.size),
    every slot in slots { Int.min_value() <= slot <= Int.max_value() }
  claim every slot: Int {
    if probe.has_member(label, slot) {
      is_alone(slot, probe.steps, probe.survivors) == (slots.size == 1)
    }
  }

  world_set.slots_are_worlds(probe.survivors)
  world_set.slots_differ(probe.survivors)
  prove if slots.size > 1 {
    slots[0] < slots[1] and probe.has_member(label, slots[0]) and probe.has_member(label, slots[1])
  }
}

proof fn alone_are_dropped(rest: WorldSet, survivors: WorldSet, lost: [Int], steps: Steps) {
  spec question = Question { survivors, seen: :steps(steps), asked: :whole_world }

  require rest.lines_up_with(survivors)
  require every slot: Int {
    rest.has_slot(slot)
      == (survivors.has_slot(slot) and not is_left_alone(slot, steps, survivors, lost, lost.size))
  }

  claim every world: Int {
    rest.contains(world)
      == (survivors.contains(world)
        and (question.is_open_in(world) or not has_label_of(world, lost, lost.size, steps)))
  } by {
    world_set.world_has_slot(survivors, world)
  }
}
