// Sizes up many subsets of the survivors without making them. It takes a block of words at a time,
// so each set that they're cut from is only read from memory once.
import parallel
import ./extent { Subset }
import ./world_set { WorldSet, word_bits, world_at }

const block_words = 512

// A core takes this many blocks at a time.
const part_blocks = 64

// Keeps the survivors that are in one of the sources, or those that aren't.
pub data Cut { source: Size, is_in: Bool }

// Equal sets have the same fingerprint, and different ones almost never do. Each half adds up the
// words, after multiplying them by a pseudorandom key for their place.
pub type Fingerprint = (u64, u64)

// `ends` is the lowest-numbered world and the highest.
pub data Tally { count: Int = 0, fingerprint: Fingerprint = (0, 0), ends: (Int, Int)? = none }

fn Tally.add(edit self, later: Tally) {
  some((first, last)) = later.ends else return
  @count += later.count
  @fingerprint = (@fingerprint.0 +% later.fingerprint.0, @fingerprint.1 +% later.fingerprint.1)
  @ends = (@ends.map(ends => ends.0) else first, last)
}

// Returns a tally for each list of cuts, of the survivors that all of its cuts keep.
pub fn of_each(survivors: WorldSet, sources: [Subset], subsets: [List<Cut>]) -> List<Tally> {
  require subsets.all(cuts => not cuts.is_empty())

  if subsets.is_empty() { return [] }

  block_count = survivors.words.size.ceil_div(block_words)
  parallel.fold(
    block_count,
    block_count / part_blocks + 1,
    subsets.map(_ => Tally {}),
    (edit tallies, block) => add_block(
      edit tallies,
      survivors,
      sources,
      subsets,
      block * block_words,
    ),
    (edit tallies, take later) => {
      for at, edit tally in tallies { tally.add(later[at]) }
    },
  )
}

simd fn add_block(
  edit tallies: [Tally],
  survivors: WorldSet,
  sources: [Subset],
  subsets: [List<Cut>],
  start: Size,
) {
  words = survivors.words[start..].first_items(block_words)
  places = survivors.places[start..start + words.size]
  low_keys = places.map(place => scrambled(place +% 0x9e37_79b9))
  high_keys = low_keys.map(key => scrambled(key +% 0x7f4a_7c15))
  whole = tally_of(words, words.sum(word => word.count_ones()), places, low_keys, high_keys)

  masks = sources.map(source => match source {
    :stored(worlds) => copy worlds.words[start..start + words.size]
    :selected(groups) => groups.masks_at(places)
  })

  var kept = copy words
  for number, cuts in subsets {
    count = cut_block(edit kept, words, cuts, masks)
    if count == whole.count {
      tallies[number].add(whole)
    } else if count > 0 {
      tallies[number].add(tally_of(kept, count, places, low_keys, high_keys))
    }
  }
}

// Returns how many worlds are kept.
simd fn cut_block(edit kept: [u32], words: [u32], cuts: [Cut], masks: [List<u32>]) -> Int {
  require kept.size == words.size, words.size <= block_words

  for number, cut in cuts {
    others = masks[cut.source][..words.size]
    flip = if cut.is_in { 0 } else { u32.max_value() }
    var any_left = u32(0)
    if number == 0 {
      for at, edit word in kept {
        word = words[at] & (others[at] ^ flip)
        any_left |= word
      }
    } else {
      for at, edit word in kept {
        word &= others[at] ^ flip
        any_left |= word
      }
    }

    if any_left == 0 { return 0 }
  }

  kept.sum(word => word.count_ones())
}

simd fn tally_of(
  words: [u32],
  count: Int,
  places: [u32],
  low_keys: [u32],
  high_keys: [u32],
) -> Tally {
  require low_keys.size == words.size, high_keys.size == words.size

  var low = u64(0), high = u64(0)
  for at, word in words {
    low = low +% u64(word) * u64(low_keys[at])
    high = high +% u64(word) * u64(high_keys[at])
  }

  first = words.find_where(word => word != 0) else return Tally {}
  last = words.find_last_where(word => word != 0) else first
  ends = (
    world_at(places[first], words[first].trailing_zeros()),
    world_at(places[last], word_bits - 1 - words[last].leading_zeros()),
  )
  Tally { count, fingerprint: (low, high), ends }
}

// This is the last step of MurmurHash3.
inline fn scrambled(number: u32) -> u32 {
  once = (number ^ (number >> 16)) *% 0x85eb_ca6b
  twice = (once ^ (once >> 13)) *% 0xc2b2_ae35
  twice ^ (twice >> 16)
}
