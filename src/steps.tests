test "Sum and Product is sieved, up to the largest size that the sieve takes" {
  most = each(99, 14_000, 45_000, 65_534, 65_535)
  var space = Space.new()
  space.choose(2, :run(2, most - 1))
  grid = Grid.of(space) else panic("the last draw is a long range")
  plan = Plan.of([:binary(:multiply, :variable(0), :variable(1))], grid, space)
  expect plan is some(sieved) and sieved.min_worlds <= (most - 3) * (most - 3) / 4
}
