import ./helpers { filtered }
import ./puzzle { Mistake }

fn formula(term: Term) -> Formula { Formula { term, kind: :number, text: "f", line: 7 } }

// Variable 0 and variable 1 each run from 0 to 59, which takes several batches.
fn square() -> Space {
  var space = Space.new()
  space.choose(2, :run(0, 60))
  space
}

fn second_divides_first() -> Term {
  :unary(:is_zero, :binary(:remainder, :variable(0), :variable(1)))
}

test "the possible worlds are numbered in order, across batches" {
  worlds = Worlds.new(square(), [formula(:binary(:unequal, :variable(0), :variable(1)))])
  expected = List.filled_by(3600, code => (code / 60, code % 60)).filter(((x, y)) => x != y)
  expect worlds.values(formula(:variable(0))) == expected.map(pair => pair.0)
  expect worlds.values(formula(:variable(1))) == expected.map(pair => pair.1)
  expect worlds.value_in(0, formula(:variable(1))) == 1

  among = filtered(WorldSet.full(worlds.all.count()), world => expected[world].1 != 0)
  expect worlds.meeting(formula(second_divides_first()), among)
    == filtered(among, world => expected[world].0 % expected[world].1 == 0)
}

test "dividing by zero is a mistake, unless an earlier condition rules it out" {
  expect Worlds.new(square(), [formula(second_divides_first())]) fails Mistake {
    line: some(7),
    message: "`f` divides by zero in some world",
  }

  is_zero = Term.unary(:is_zero, :variable(1))
  is_safe = Term.unary(:is_zero, is_zero)
  count = Worlds.new(square(), [formula(is_safe), formula(second_divides_first())]).all.count()
  expect Worlds.new(square(), [formula(:both(is_safe, second_divides_first()))]).all.count()
    == count
  expect Worlds.new(square(), [formula(:either(is_zero, second_divides_first()))]).all.count()
    == count + 60
}

test "a condition is tried in each world of a set that has left out words" (members: List<u8>) {
  worlds = Worlds.new(square(), [])
  among = filtered(worlds.all, world => world % 15 == 0 and members.has(u8(world / 15))).compacted()
  is_even = formula(:unary(:is_zero, :binary(:remainder, :variable(1), :constant(2))))
  expect worlds.layout.try_each(square(), is_even, among, each(Batching.all)).list()
    == among.list().filter(world => world % 2 == 0)
}
