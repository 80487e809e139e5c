import ./helpers { filtered }

test "a full set has just the worlds below its count" {
  count = each(0, 1, 63, 64, 65, 128, 200)
  set = WorldSet.full(count)
  expect set.list() == List.filled_by(count, world => world)
  expect set.count() == count and set.is_empty() == (count == 0)
  expect not set.has(count) and not set.has(-1)
}

test "sets agree with plain lists" (left: List<u8>, right: List<u8>) {
  all = List.filled_by(256, world => world)
  ours = all.filter(world => left.has(u8(world)))
  theirs = all.filter(world => right.has(u8(world)))
  a = filtered(WorldSet.full(256), world => ours.has(world))
  b = filtered(WorldSet.full(256), world => theirs.has(world))

  expect a.list() == ours and a.count() == ours.size and a.first() == ours.first()
  expect all.filter(world => a.has(world)) == ours
  expect a.first_where(world => b.has(world)) == ours.first_where(world => theirs.has(world))
  expect a.compacted().shared_with(b).list() == ours.filter(world => theirs.has(world))
  expect a.without(b).list() == ours.filter(world => not theirs.has(world))
}

test "leaving out empty words keeps the same worlds" (members: List<u8>) {
  set = filtered(WorldSet.full(5000), world => world % 20 == 0 and members.has(u8(world / 20)))
  compact = set.compacted()
  expect compact.list() == set.list()
  for world in -40..5040 by 10 { expect compact.has(world) == set.has(world) }
}
