import sim
import ./plain
import ./puzzle { Puzzle }
import ./puzzle_file
import ./samples

fn asking(formula: Str, draw: Str = "choose x, y from 2..9") -> (Puzzle, Term) {
  parsed = puzzle_file.parse("{draw}\nask {formula}")
  (parsed, parsed.question.parts[0].term)
}

test "a term has a range unless it might fail" {
  (parsed, term) = asking("x * y - abs(x - y)")
  expect range_of(term, parsed.space) == Range { low: -3, high: 81 }
  risky = each("x / (y - 2)", "x % (y - 9)", "x * 1152921504606846976", "x > 1 or 1 / (x - 3) = 0")
  expect can_fail(asking(risky).1, parsed.space)
}

test "a term has a slope unless it bends" {
  expect slope_of(asking("3 * (x - y) + max(x, 4)").1, 1) == Term.constant(-3)
  expect slope_of(asking("x * y").1, 1) == Term.variable(0)
  expect slope_of(asking(each("y * y", "abs(y)", "y / 2", "x < y")).1, 1) is none
}

test "every value is in its range, and on its slope" (_run: u64) {
  formula = samples.any_number(Sim.below(4))
  trace(formula)
  (parsed, term) = asking(formula, samples.any_draw())
  range = range_of(term, parsed.space) else return
  slope = slope_of(term, 2)
  for world in plain.worlds_of(parsed) {
    value = plain.value(term, world)
    expect range.has(value)
    if slope is some(rise) and world[2] < parsed.space.range_of(2).high {
      expected = plain.value(rise, world) catch _ { continue }
      expect i128(plain.value(term, [world[0], world[1], world[2] + 1])) - value == expected
    }
  }
}

fn fix_both(formulas: Str, draw: Str = "choose x, y from 2..9") -> Bool {
  (parsed, _) = asking(formulas, draw)
  fix_every_variable(parsed.question.terms(), parsed.space)
}

test "some values fix the others" {
  expect fix_both(each("y, x", "x * y, x", "x - 2 * y, 3 - y"))
  expect not fix_both(each("x", "x + y", "x, y / 2", "x, y - y"))
  expect not fix_both("x * y, x", "choose x, y from 0..9")
}
