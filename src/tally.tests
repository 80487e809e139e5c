import random
import sim
import ./helpers { filtered }

// It has several blocks.
fn multiples_of(factor: Int) -> WorldSet {
  filtered(WorldSet.full(40_000), world => world % factor == 0)
}

fn tally_of_cuts(survivors: WorldSet, cuts: [(WorldSet, Bool)]) -> Tally {
  sources = cuts.map(((worlds, _)) => Subset.stored(Frozen.of(worlds)))
  numbered = List.filled_by(cuts.size, at => Cut { source: at, is_in: cuts[at].1 })
  of_each(survivors, sources, [numbered])[0]
}

test "a tally describes the set that its cuts would leave" {
  (kept, dropped) = (each(1, 3, 9001), each(1, 2, 39_999))
  left = multiples_of(kept).without(multiples_of(dropped))
  found =
    tally_of_cuts(multiples_of(1), [(multiples_of(kept), true), (multiples_of(dropped), false)])
  worlds = left.list()
  expect found.count == worlds.size
  expect found.ends == worlds.last().map(last => (worlds[0], last))

  // How the set is stored makes no difference.
  compact = left.compacted()
  expect tally_of_cuts(compact, [(compact, true)]) == found
}

test "sets that differ by a world have different fingerprints" {
  all = WorldSet.full(300)
  tallies =
    List.filled_by(300, odd => tally_of_cuts(all, [(filtered(all, world => world == odd), false)]))
  expect Set.of(tallies.map(found => found.fingerprint)).size == 300
}

test "a tally that's split into parts describes the same set as one that isn't" (seed: u64) {
  var rng = random.new(seed)
  size = part_blocks * block_words * sim.one_of([1, 2, 3]) + rng.below(2000)
  var masks = List.filled(size, u32(0))
  for _ in 0..sim.one_of([1, 3, 400]) { masks[rng.below(size)] = u32(rng.below(1 << 32)) }
  survivors = WorldSet.full(word_bits * size).masked(masks)
  kept = filtered(survivors, world => world % 3 != 0)
  dropped = filtered(survivors, world => world % 1000 < 300)

  found = tally_of_cuts(survivors, [(kept, true), (dropped, false)])
  worlds = survivors.list().filter(world => world % 3 != 0 and world % 1000 >= 300)
  expect found.count == worlds.size
  expect found.ends == worlds.last().map(last => (worlds[0], last))

  compact = kept.without(dropped).compacted()
  expect tally_of_cuts(compact, [(compact, true)]) == found
}
