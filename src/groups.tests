type Small = Int where 0 <= it <= 2
data Sample { is_alive: Bool, seen: Small, secret: Small }

fn groups_by(columns: [List<Int>]) -> Groups {
  var listing = labels.Listing.new(columns[0].size)
  for values in columns { listing.split(values) }
  :labeled(listing.into_labels())
}

// A scale of 1 takes the table, and the other takes the hash map and spans nearly every Int.
test "worlds stay together just if all their values match" (rows: List<(Small, Small)>) {
  for scale in [1, Int.max_value()] {
    groups = groups_by([rows.map(row => Int(row.0)), rows.map(row => (row.1 - 1) * scale)])
    for one in 0..rows.size {
      for other in 0..rows.size {
        expect groups.look_same(one, other) == (rows[one] == rows[other])
      }
    }
  }
}

test "the sweeps agree with comparing every pair of worlds" (samples: List<Sample>) {
  all = WorldSet.full(samples.size)
  survivors = all.filter(world => samples[world].is_alive)
  view = groups_by([samples.map(sample => Int(sample.seen))])
  secret = groups_by([samples.map(sample => Int(sample.secret))])
  positive = survivors.filter(world => samples[world].secret > 0)
  nowhere = all.without(all)
  knows_positive = positive.without(view.doubts_whether(survivors, positive) else nowhere)
  knows_secret = survivors.without(view.doubts_which(survivors, secret) else nowhere)
  knows_world = survivors.without(view.doubts_world(survivors) else nowhere)
  for world, real in samples {
    alike = samples.filter(other => other.is_alive and other.seen == real.seen)
    expect knows_positive.has(world) == (real.is_alive and alike.all(other => other.secret > 0))
    expect knows_world.has(world) == (real.is_alive and alike.size == 1)
    expect knows_secret.has(world)
      == (real.is_alive and alike.all(other => other.secret == real.secret))
  }

  secrets_left = Set.of(survivors.list().map(world => Int(samples[world].secret))).size
  expect secret.one_of_each(survivors).count() == secrets_left
  expect secret.is_one_left(survivors) == (secrets_left == 1)
}
