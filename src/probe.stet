// Looks up single groups of strided labels, for when only a few can have changed. That's like
// factoring: a row has a label if its step divides the distance from its lowest one.
import ./extent { Extent }
import ./question { Question, open_in_slots }
import ./steps { Steps }
import ./track { Track, are_tracks, label_in, labels_along, tracks_of, words_before }
import ./world_set { WorldSet, bits_of, next_bit, with_bit_if, word_bits }

part proofs/probe

const lanes = 32

pub type Probe {
  steps: read Steps,
  survivors: read WorldSet,
  tracks: List<Track>,
  blocks: List<Block>,
}
  claim @steps.grid.has_room_for(@survivors)
    and are_tracks(@tracks, @steps, @survivors, @survivors.words.size)
  claim @tracks.size <= 32 * @blocks.size
  claim every number in 0..@tracks.size {
    @blocks[number / 32].has_track(number % 32, @tracks[number])
  }

// The tracks that are tested together. A step is an odd number times 2^twos, and multiplying by
// that number's `inverse` divides any multiple of it, in 32 bits.
data Block {
  lowest: u32 = u32.max_value(),
  highest: u32 = 0,
  low: [u32; lanes] = [0; lanes],
  count: [u32; lanes] = [0; lanes],
  twos: [u32; lanes] = [0; lanes],
  inverse: [u32; lanes] = [0; lanes],
}

// Returns how many groups can be looked up in about the time that sweeping `count` worlds takes.
pub fn max_lookups(steps: Steps, count: Int) -> Int { count / (steps.grid.row_count / 16 + 32) }

pub fn Probe.new(steps: Steps, survivors: WorldSet) -> Probe {
  proved require steps.grid.has_room_for(survivors)
  claim identical(result.steps, steps) and identical(result.survivors, survivors)

  tracks = tracks_of(steps, survivors)
  var blocks = List.filled(tracks.size.ceil_div(lanes), Block {})
  for number, track in tracks { blocks[number / lanes].put(number % lanes, track) }

  Probe { steps, survivors, tracks, blocks }
}

inline fn Block.put(edit self, lane: Int, track: Track) {
  require 0 <= lane < lanes
  claim @has_track(lane, track)
  claim every other in 0..lanes {
    every earlier: Track {
      if other != lane and (old self).has_track(other, earlier) { @has_track(other, earlier) }
    }
  }

  twos = track.step.trailing_zeros()
  (@lowest, @highest) = (min(@lowest, track.low), max(@highest, track.high))
  @low[lane] = track.low
  @count[lane] = (track.high - track.low) / track.step + 1
  @twos[lane] = u32(twos)
  @inverse[lane] = inverse_of(track.step >> twos)
}

// An odd number is its own inverse in 2 bits, and each step of Newton's method doubles that.
fn inverse_of(odd: u32) -> u32 {
  require odd % 2 == 1
  claim odd *% result == 1

  var inverse = odd
  while odd *% inverse != 1 { inverse = inverse *% (2 -% odd *% inverse) }
  inverse
}

// Returns a bit for each track that may have the label.
inline fn Block.hits(self, label: u32) -> u32 {
  claim every lane in 0..lanes { has_bit(result, lane) == @may_have(lane, label) }

  if label < @lowest or @highest < label { return 0 }

  var hits = u32(0)
  for lane in 0..lanes {
    invariant every other in 0..lanes {
      has_bit(hits, other) == (other < lane and @may_have(other, label))
    }

    is_hit = is_multiple(label -% @low[lane], @twos[lane], @inverse[lane], @count[lane])
    hits |= if is_hit { u32(1) <<% lane } else { 0 }
  }

  hits
}

// Whether the distance is fewer than `count` whole steps.
inline fn is_multiple(distance: u32, twos: u32, inverse: u32, count: u32) -> Bool {
  halved = distance >> Int(twos & 31)
  (halved <<% Int(twos & 31) == distance) & (halved *% inverse < count)
}

// Replaces `slots` with those of the survivors that have this label.
simd fn Probe.look_up(self, label: u32, edit slots: List<Int>) {
  claim @has_found(slots, label, @tracks.size)

  slots.clear()
  for number, block in @blocks {
    invariant @has_found(slots, label, 32 * number)

    hits = block.hits(label)
    for lane in bits_of(hits) {
      invariant _rest.word == hits and @has_found(slots, label, 32 * number + _rest.upcoming)

      @look_in(number * lanes + lane, label, edit slots)
      proof skips_misses(self, slots, label, number, hits, lane + 1)
    }
  }
}

inline fn Probe.look_in(self, number: Size, label: u32, edit slots: List<Int>) {
  proved require @has_found(slots, label, number)
  claim @has_found(slots, label, number + 1)

  if @slot_in(@tracks[number], label) is some(slot) { slots.push(slot) }
}

// Returns the slot of the track's survivor with this label, if it has one.
inline fn Probe.slot_in(self, track: Track, label: u32) -> Int? {
  proved require track.is_right(@steps, @survivors)
  claim if result is some(slot) { track.has_slot(slot) }
  claim every slot in 32 * track.start..32 * track.end {
    (result == slot) == @has_member(label, slot)
  }

  proof label_has_one_column(self, track, label)
  if label < track.low or track.high < label { return none }
  (distance, step) = (label - track.first, track.step)
  if distance % step != 0 { return none }

  world = @steps.grid.start_of(track.row) + distance / step
  at = track.seek(@survivors.places, world / word_bits)
  slot = word_bits * at + world % word_bits
  if at < track.end and @survivors.is_set(slot) and @survivors.world_in(slot) == world {
    slot
  } else {
    none
  }
}

// Returns the survivors whose group has some that are in `few`, and some that aren't.
pub fn doubts_whether(steps: Steps, survivors: WorldSet, few: WorldSet) -> Extent {
  spec question = Question { survivors, seen: :steps(steps), asked: :fact(few) }
  proved require question.is_well_posed()
  claim question.is_settled_by(result)

  probe = Probe.new(steps, survivors)
  labels = labels_of(few, steps)
  var masks = List<u32>(), slots = List<Int>()
  for done, label in labels {
    invariant every slot: Int {
      is_masked(slot, masks) == probe.is_split(slot, few, labels, done)
    }

    probe.look_up(label, edit slots)
    is_split = slots.any(slot => not few.is_set(slot))
    prove is_split == probe.has_member_outside(label, few)
    if not is_split { continue }
    add_to_masks(edit masks, survivors.words.size, slots)
  }

  proof split_is_open(probe, few, labels)
  if masks.is_empty() { return :nowhere }

  spec chosen = masks
  doubted = survivors.masked(masks)
  prove every slot: Int {
    doubted.has_slot(slot) == (survivors.has_slot(slot) and is_masked(slot, chosen))
  }

  proof open_in_slots(question, doubted)
  Extent.of(doubted, survivors)
}

// Returns each label once.
fn labels_of(worlds: WorldSet, steps: Steps) -> List<u32> {
  claim are_labels_of(result, worlds, steps)

  Set.of(worlds.list().map(world => steps.label_of(world))).keys()
}

// The masks are only given their `size` once they have a bit to hold.
fn add_to_masks(edit masks: List<u32>, size: Size, slots: [Int]) {
  claim every slot: Int {
    is_masked(slot, masks) == (is_masked(slot, old masks) or slots.has(slot))
  }

  masks.grow_to(size, 0)
  for slot in slots {
    masks[slot / word_bits] = with_bit_if(masks[slot / word_bits], slot % word_bits, true)
  }
}

// Drops each world that's now alone in the group of one that was lost.
pub fn doubts_world(steps: Steps, take worlds: WorldSet, lost: [Int]) -> WorldSet {
  spec question = Question { survivors: old worlds, seen: :steps(steps), asked: :whole_world }
  proved require question.is_well_posed()
  claim result.lines_up_with(worlds)
  claim every world: Int {
    result.contains(world)
      == (worlds.contains(world)
        and (question.is_open_in(world) or not has_label_of(world, lost, lost.size, steps)))
  }

  if lost.is_empty() { return worlds }

  spec before = worlds
  alone = slots_left_alone(steps, worlds, lost)
  for done, slot in alone {
    invariant every other: Int {
      worlds.has_slot(other) == (before.has_slot(other) and not alone[..done].has(other))
    }

    worlds.unset(slot)
  }

  proof alone_are_dropped(worlds, before, lost, steps)
  worlds
}

// Whether the world has the same label as one of the first `count` others.
pub spec fn has_label_of(world: Int, others: [Int], count: Int, steps: Steps) -> Bool {
  opaque
  any at in 0..min(count, others.size) { steps.label(others[at]) == steps.label(world) }
}

fn slots_left_alone(steps: Steps, survivors: WorldSet, lost: [Int]) -> List<Int> {
  proved require steps.grid.has_room_for(survivors)
  claim every slot: Int {
    result.has(slot) == is_left_alone(slot, steps, survivors, lost, lost.size)
  }

  probe = Probe.new(steps, survivors)
  var alone = List<Int>(), slots = List<Int>()
  for done, world in lost {
    invariant every slot: Int {
      alone.has(slot) == is_left_alone(slot, steps, survivors, lost, done)
    }

    label = steps.label_of(world)
    probe.look_up(label, edit slots)
    proof alone_if_only(probe, slots, label)
    if slots is [only] { alone.push(only) }
  }

  alone
}
