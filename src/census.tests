import sim
import ./puzzle_file
import ./samples

fn compare_with_every_code(setup: Str) {
  parsed = puzzle_file.parse("{setup}\nask 1")
  expected: List<u32>? = try_every_code(parsed.space, parsed.givens, Budget.new()) catch _ { none }
  for min_for_rows in [none, some(0)] {
    found: Found? = possible(parsed.space, parsed.givens, min_for_rows, Budget.new()) catch _ {
      none
    }

    expect found.map(worlds => columns_of(worlds, parsed.space))
      == expected.map(codes => columns_of(:packed(copy codes), parsed.space))
  }
}

fn columns_of(found: Found, space: Space) -> List<List<Int>> {
  var batch = match found {
    :packed(codes) => Batch.new(space, copy codes)
    :in_rows(grid, worlds) => grid.batch(space, worlds.list())
  }

  List.filled_by(
    space.variable_count(),
    variable => Term.variable(variable).safe_values(edit batch),
  )
}

test "solving the givens finds the same worlds as trying every code" (_run: u64) {
  var setup = samples.any_draw()
  for _ in 0..Sim.below(3) { setup.add("\ngiven {samples.any_condition(Sim.below(4))}") }
  trace(setup)
  compare_with_every_code(setup)
}

test "that holds across windows, and at the ends of the range" {
  compare_with_every_code(
    each(
      "choose a, b, c from 1..40\ngiven a = b + c or b = a + c or c = a + b",
      "choose a, b, c from 1..20\ngiven 2 * max(a, b, c) = a + b + c or abs(a - c) = min(b, c)",
      "deal a, b, c from 1..36\ngiven 3 * c != a + b and gcd(a, c) = 1",
      "choose x from 1..2200000\ngiven x < 3 or 2097100 < x <= 2097200",
      "choose x, y from 9223372036854775798..9223372036854775807\ngiven x < y",
      "choose x from -9223372036854775808..-9223372036854775799\ngiven x < 0 and x != 9",
      "choose x from 1..1048600\ngiven x < 500 or x = 1048590",
      "choose x from 1..2200000\ngiven x < 9 or x = 1100000 or x = 1200000 or x = 1300000",
      "choose x from 0..9\ngiven x - 9223372036854775807 < 0",
    )
  )
}
