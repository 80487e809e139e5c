import random
import sim
import ./helpers { filtered, model_of }
import ./model { Model }

type Small = Int where 0 <= it <= 2
data Sample { is_alive: Bool, seen: Small, secret: Small }

fn groups_by(columns: [List<Int>]) -> Groups {
  var listing = labels.Listing.new(columns[0].size)
  for values in columns { listing.split(values) }
  :labeled(listing.into_labels())
}

// A scale of 1 takes the table, and the other takes the hash map and spans nearly every Int.
test "worlds stay together just if all their values match" (rows: List<(Small, Small)>) {
  for scale in [1, Int.max_value()] {
    groups = groups_by([rows.map(row => Int(row.0)), rows.map(row => (row.1 - 1) * scale)])
    for one in 0..rows.size {
      for other in 0..rows.size {
        expect groups.look_same(one, other) == (rows[one] == rows[other])
      }
    }
  }
}

test "the sweeps agree with comparing every pair of worlds" (samples: List<Sample>) {
  all = WorldSet.full(samples.size)
  survivors = filtered(all, world => samples[world].is_alive)
  view = groups_by([samples.map(sample => Int(sample.seen))])
  secret = groups_by([samples.map(sample => Int(sample.secret))])
  positive = filtered(survivors, world => samples[world].secret > 0)
  knows_positive = positive.without(worlds_in(view.doubts_whether(survivors, positive), survivors))
  knows_secret = survivors.without(worlds_in(view.doubts_which(survivors, secret), survivors))
  knows_world = survivors.without(worlds_in(view.doubts_world(survivors), survivors))
  for world, real in samples {
    alike = samples.filter(other => other.is_alive and other.seen == real.seen)
    expect knows_positive.has(world) == (real.is_alive and alike.all(other => other.secret > 0))
    expect knows_world.has(world) == (real.is_alive and alike.size == 1)
    expect knows_secret.has(world)
      == (real.is_alive and alike.all(other => other.secret == real.secret))
  }

  secrets_left = Set.of(survivors.list().map(world => Int(samples[world].secret))).size
  expect secret.one_of_each(survivors).count() == secrets_left
  expect secret.is_one_left(survivors) == (secrets_left == 1)
}

const draws_in_rows: List<Text> = [
  "choose x, y from 1..4\nchoose z from 1..70",
  "choose x, y from 2..6\nchoose z from -5..26",
  "choose x from 1..3\nchoose y from 2\nchoose z from 1..512\ngiven z > 40 * x - 40",
  "choose x from 1..2\nchoose y from 1..60\nchoose z from 1..9",
  "choose x from 1..3\ndeal y, z from 1..12",
  "choose x from 1..20\nchoose y from 2\nchoose z from 1..64\ngiven x < z",
]

const stepped_views: List<Text> = [
  "x",
  "x * y",
  "z",
  "x + z",
  "y - z",
  "x, y + z",
  "z, y + 2 * z",
  "x * z",
  "y - x * z",
  "3 * z + x",
  "z, z + count(x > 2 and y > 2 or prime(y))",
]

fn some_of(worlds: WorldSet, edit rng: random.Rng) -> WorldSet {
  share = sim.one_of([0.01, 0.1, 0.5, 0.99, 1.0])
  chosen = Set.of(worlds.list().filter(_ => rng.chance(share)))
  filtered(worlds, world => chosen.has(world))
}

fn seen_by(model: Model, character: Size, world: Int) -> List<Int> {
  model.puzzle.characters[character].sees.parts.map(part => model.worlds.value_in(world, part))
}

// Returns the survivors that look the same to A as one with another secret.
fn plain_doubts(model: Model, survivors: WorldSet, secret: fn(Int) -> List<Int>) -> List<Int> {
  groups = survivors.list().group_by(world => seen_by(model, 0, world)).values()
  groups.filter(group => Set.of(group.map(world => secret(world))).size > 1).flatten().sorted()
}

fn worlds_in(extent: Extent, take survivors: WorldSet) -> WorldSet {
  extent.narrow(edit survivors, true)
  survivors
}

fn listed(survivors: WorldSet, doubts: Extent) -> List<Int> { worlds_in(doubts, survivors).list() }

test "sweeps along rows agree with gathering each group" (seed: u64) {
  views = "A sees {sim.one_of(stepped_views)}\nB sees {sim.one_of(stepped_views)}"
  source = "{sim.one_of(draws_in_rows)}\n{views}\nask x, y, z"
  trace(source)
  model = model_of(source)
  expect model.worlds.layout is :in_rows(_)

  var rng = random.new(seed)
  survivors = some_of(model.all_worlds(), edit rng).compacted()
  holds = some_of(survivors, edit rng)
  groups = model.groups_of(0)
  crowded = plain_doubts(model, survivors, world => [world])
  divided = plain_doubts(model, survivors, world => [Int(holds.has(world))])
  expect listed(survivors, groups.doubts_world(survivors)) == crowded
  expect listed(survivors, groups.doubts_whether(survivors, holds)) == divided
  expect listed(survivors, groups.doubts_which(survivors, model.groups_of(1)))
    == plain_doubts(model, survivors, world => seen_by(model, 1, world))

  if groups.strides() is some(steps) {
    size = sim.one_of([1, 7, 100])
    expect sieve.doubts_world(steps, survivors, size).list() == crowded
    expect sieve.doubts_whether(steps, survivors, holds, size).list() == divided
    expect listed(survivors, probe.doubts_whether(steps, survivors, holds)) == divided

    rest = sieve.doubts_world(steps, survivors).without(holds)
    expect probe.doubts_world(steps, rest, holds.list()).list()
      == plain_doubts(model, survivors.without(holds), world => [world])
  }

  real = rng.choice(survivors.list()) else return
  expect groups.group_of(real, survivors).list()
    == survivors.list().filter(world => seen_by(model, 0, world) == seen_by(model, 0, real))
}

test "a few survivors with many labels are swept by hashing" {
  pairs = groups_by([List.filled_by(10_000, world => world / 2)])
  thirds = groups_by([List.filled_by(10_000, world => world / 3)])
  survivors = filtered(WorldSet.full(10_000), world => [0, 1, 2, 3, 9000].has(world)).compacted()
  expect listed(survivors, pairs.doubts_world(survivors)) == [0, 1, 2, 3]
  expect listed(survivors, pairs.doubts_which(survivors, thirds)) == [2, 3]
  expect listed(survivors, pairs.doubts_whether(survivors, filtered(survivors, world => world > 0)))
    == [0, 1]
}

test "the sieve steps over the words that a row has lost" {
  model = model_of("choose x from 1..6\nchoose z from 1..600\nA sees x * z\nask x, z")
  survivors = filtered(
    model.all_worlds(),
    world => world / 32 % 5 < 2 and world % 1024 < 600 - world / 12,
  ).compacted()
  odd = filtered(survivors, world => world % 2 == 1)
  steps = model.groups_of(0).strides() else panic("a product is strided")
  size = each(50, sieve.segment_size)
  expect sieve.doubts_world(steps, survivors, size).list()
    == plain_doubts(model, survivors, world => [world])
  expect sieve.doubts_whether(steps, survivors, odd, size).list()
    == plain_doubts(model, survivors, world => [world % 2])
}

// Each has enough words for a sweep to be split into parts. Their rows are long, a few words, and
// one word, and the last two have no rows.
const large_draws: List<Text> = [
  "choose x from 1..150\nchoose y from 1..8\nchoose z from 1..1000",
  "choose x from 1..130\nchoose y from 1..70\nchoose z from 1..70",
  "choose x, y from 1..190\nchoose z from 1..30",
  "choose x from 1..400\nchoose y from 1..200\nchoose z from 1..7",
  "choose x from 1..300\nchoose y from 1..900\nchoose z from 5, 1, 2",
]

// Returns a few hundred of the worlds, with every word kept. So a group's members are few, and
// often in different parts. Some are in the words where a half, a third or a quarter ends.
fn scattered(all: WorldSet, edit rng: random.Rng) -> WorldSet {
  size = all.words.size
  var masks = List.filled(size, u32(0))
  for _ in 0..sim.one_of([30, 300, 1500]) { masks[rng.below(size)] |= u32(1) << rng.below(32) }
  for twelfth in 0..=12 {
    for at in max(size * twelfth / 12 - 1, 0)..min(size * twelfth / 12 + 1, size) {
      masks[at] |= u32(rng.below(64))
    }
  }

  all.masked(masks)
}

test "a sweep that's split into parts agrees with gathering each group" (seed: u64) {
  set_time_limit(120s)
  views = "A sees {sim.one_of(stepped_views)}\nB sees {sim.one_of(stepped_views)}"
  source = "{sim.one_of(large_draws)}\n{views}\nask x, y, z"
  trace(source)
  model = model_of(source)

  var rng = random.new(seed)
  survivors = scattered(model.all_worlds(), edit rng)
  holds = survivors.masked(survivors.words.map(_ => u32(rng.below(1 << 32))))
  groups = model.groups_of(0)
  expect groups is :labeled(labels) and sweep.part_count(survivors, labels.limit) > 1
  expect listed(survivors, groups.doubts_world(survivors))
    == plain_doubts(model, survivors, world => [world])
  expect listed(survivors, groups.doubts_whether(survivors, holds))
    == plain_doubts(model, survivors, world => [Int(holds.has(world))])
  expect listed(survivors, groups.doubts_which(survivors, model.groups_of(1)))
    == plain_doubts(model, survivors, world => seen_by(model, 1, world))
}

// A sweep's table has this many notes.
fn Groups.label_limit(self) -> Int {
  if self is :labeled(labels) { labels.limit } else { 0 }
}

test "a view of plain variables has no label for each pair that the givens rule out" {
  source = "choose a, b from 1..300\nchoose c from 0..1\ngiven abs(a - b) = 1\nA sees a, b\nask c"
  model = model_of(source)
  expect model.groups_of(0).label_limit() <= 8 * model.worlds.all.count()
}
