// Looks up single groups of strided labels, for when only a few can have changed. That's like
// factoring: a row has a label if its step divides the distance from its lowest one.
import ./extent { Extent }
import ./steps { Steps }
import ./track { Track, tracks_of }
import ./world_set { WorldSet, each_bit, word_bits }

const lanes = 32

pub type Probe {
  steps: read Steps,
  survivors: read WorldSet,
  tracks: List<Track>,
  blocks: List<Block>,
}

// The tracks that are tested together. A step is an odd number times 2^twos, and multiplying by
// that number's `inverse` divides any multiple of it, in 32 bits.
data Block {
  lowest: u32 = u32.max_value(),
  highest: u32 = 0,
  low: [u32; lanes] = [0; lanes],
  count: [u32; lanes] = [0; lanes],
  twos: [u32; lanes] = [0; lanes],
  inverse: [u32; lanes] = [0; lanes],
}

// Returns how many groups can be looked up in about the time that sweeping `count` worlds takes.
pub fn max_lookups(steps: Steps, count: Int) -> Int { count / (steps.grid.row_count / 16 + 32) }

pub fn Probe.new(steps: Steps, survivors: WorldSet) -> Probe {
  tracks = tracks_of(steps, survivors)
  var blocks = List.filled(tracks.size.ceil_div(lanes), Block {})
  for number, track in tracks {
    edit block = blocks[number / lanes]
    (lane, twos) = (number % lanes, track.step.trailing_zeros())
    (block.lowest, block.highest) = (min(block.lowest, track.low), max(block.highest, track.high))
    block.low[lane] = track.low
    block.count[lane] = (track.high - track.low) / track.step + 1
    block.twos[lane] = u32(twos)
    block.inverse[lane] = inverse_of(track.step >> twos)
  }

  Probe { steps, survivors, tracks, blocks }
}

// An odd number is its own inverse in 3 bits, and each step of Newton's method doubles that.
fn inverse_of(odd: u32) -> u32 {
  var inverse = odd
  for _ in 0..4 { inverse = inverse *% (2 -% odd *% inverse) }
  inverse
}

// Replaces `slots` with those of the survivors that have this label.
simd fn Probe.look_up(self, label: u32, edit slots: List<Int>) {
  slots.clear()
  for number, block in @blocks {
    if label < block.lowest or block.highest < label { continue }

    var hits = u32(0)
    for lane in 0..lanes {
      (distance, twos) = (label -% block.low[lane], Int(block.twos[lane] & 31))
      halved = distance >> twos
      is_hit = (halved <<% twos == distance) & (halved *% block.inverse[lane] < block.count[lane])
      hits |= if is_hit { u32(1) << lane } else { 0 }
    }

    each_bit(hits, lane => {
      track = @tracks[number * lanes + lane]
      world = @steps.grid.start_of(track.row) + (label - track.first) / track.step
      slot = word_bits * track.seek(@survivors.places, world / word_bits) + world % word_bits
      if @survivors.is_set(slot) and @survivors.world_in(slot) == world { slots.push(slot) }
    })
  }
}

// Returns the survivors whose group has some that are in `few`, and some that aren't.
pub fn doubts_whether(steps: Steps, survivors: WorldSet, few: WorldSet) -> Extent {
  probe = Probe.new(steps, survivors)
  var masks = List<u32>(), slots = List<Int>()
  for label in Set.of(few.list().map(world => steps.label_of(world))) {
    probe.look_up(label, edit slots)
    if slots.all(slot => few.is_set(slot)) { continue }
    masks.grow_to(survivors.words.size, 0)
    for slot in slots { masks[slot / word_bits] |= u32(1) << (slot % word_bits) }
  }

  if masks.is_empty() { :nowhere } else { Extent.of(survivors.masked(masks), survivors) }
}

// Returns the worlds that still share their group. All of them did, until the `lost` ones went.
pub fn doubts_world(steps: Steps, take worlds: WorldSet, lost: [Int]) -> WorldSet {
  if lost.is_empty() { return worlds }

  probe = Probe.new(steps, worlds)
  var alone = List<Int>(), slots = List<Int>()
  for world in lost {
    probe.look_up(steps.label_of(world), edit slots)
    if slots is [only] { alone.push(only) }
  }

  for slot in alone { worlds.unset(slot) }
  worlds
}
