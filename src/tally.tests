// It has several blocks.
fn multiples_of(factor: Int) -> WorldSet {
  WorldSet.full(40_000).filter(world => world % factor == 0)
}

fn cut(factor: Int, is_in: Bool) -> Cut { Cut { worlds: Frozen.of(multiples_of(factor)), is_in } }

test "a tally describes the set that its cuts would leave" {
  (kept, dropped) = (each(1, 3, 9001), each(1, 2, 39_999))
  left = multiples_of(kept).without(multiples_of(dropped))
  found = of_each(multiples_of(1), [[cut(kept, true), cut(dropped, false)]])[0]
  worlds = left.list()
  expect found.count == worlds.size
  expect found.ends == worlds.last().map(last => (worlds[0], last))

  // How the set is stored makes no difference.
  compact = Frozen.of(left.compacted())
  expect of_each(compact, [[Cut { worlds: compact, is_in: true }]]) == [found]
}

test "sets that differ by a world have different fingerprints" {
  all = WorldSet.full(300)
  subsets = List.filled_by(300, odd => {
    List.filled(1, Cut { worlds: Frozen.of(all.filter(world => world == odd)), is_in: false })
  })

  expect Set.of(of_each(all, subsets).map(found => found.fingerprint)).size == 300
}
