// Solves a condition for whole rows of a grid, without trying their worlds one at a time.
//
// That works if the two sides of each comparison change by equal steps along a row. Their
// difference then crosses zero at most once, and one division says where.
import ./algebra { is_slope_of }
import ./band { Band }
import ./grid { Grid, row_is_wide_enough, rows_are_in_order }
import ./space { Assignment, Space }
import ./stretch { Stretch, add_stretch, are_in_order, intersection, is_covered, no_end, union }
import ./term { Binary, Term }

pub type Linear =
  | sign(difference: Term, slope: Term, Signs)
  | both(Linear, Linear)
  | either(Linear, Linear)

// The signs that a difference may have.
pub data Signs { negative: Bool = false, zero: Bool = false, positive: Bool = false }

spec fn Signs.allow(self, value: Int) -> Bool {
  if value < 0 { @negative } else if value == 0 { @zero } else { @positive }
}

pub spec fn Linear.holds(self, assignment: Assignment) -> Bool {
  match self {
    :sign(difference, _, signs) => signs.allow(difference.value(assignment))
    :both(left, right) => left.holds(assignment) and right.holds(assignment)
    :either(left, right) => left.holds(assignment) or right.holds(assignment)
  }
}

pub spec fn Linear.has_slopes_along(self, axis: Int) -> Bool {
  match self {
    :sign(difference, slope, _) => is_slope_of(slope, difference, axis)
    :both(left, right) | :either(left, right) =>
      left.has_slopes_along(axis) and right.has_slopes_along(axis)
  }
}

// Returns the rule that a condition is true, or that it's false, if that can be solved.
pub fn Linear.of(
  condition: Term,
  is_true: Bool,
  space: Space,
  axis: Size,
  bends: Int = 0,
) -> Linear? {
  claim if result is some(rule) { rule.has_slopes_along(axis) }
  claim if result is some(rule) {
    every assignment: Assignment {
      if space.has_cards(assignment) {
        condition.value(assignment) == Int(rule.holds(assignment) == is_true)
      }
    }
  }

  if algebra.ignores(condition, axis) {
    range = try algebra.range_of(condition, space)
    if range.low < 0 or range.high > 1 { return none }
    return :sign(condition, :constant(0), Signs { positive: true }.or_opposite(is_true))
  }

  match condition {
    :unary(:is_zero, inner) => Linear.of(inner, not is_true, space, axis, bends)
    :both(left, right) | :either(left, right) => {
      one = try Linear.of(left, is_true, space, axis, bends)
      other = try Linear.of(right, is_true, space, axis, bends)
      if (condition is :both(_, _)) == is_true { :both(one, other) } else { :either(one, other) }
    }
    :binary(_, _, _) if bends < max_bends and Bend.find(condition, axis) is some(bend) => {
      otherwise = Term.both(:unary(:is_zero, bend.test), bend.if_false)
      Linear.of(:either(:both(bend.test, bend.if_true), otherwise), is_true, space, axis, bends + 1)
    }
    :binary(operator, left, right) => {
      difference = algebra.folded(:subtract, copy left, copy right)
      slope = try algebra.slope_of(difference, axis)

      // Solving may negate either of them.
      for term in [difference, slope] {
        if (try algebra.range_of(term, space)).low == Int.min_value() { return none }
      }

      :sign(difference, slope, (try signs_for(operator)).or_opposite(is_true))
    }
    else => none
  }
}

// A term with an abs, a min or a max that changes along a row is one of two terms without it.
data Bend { test: Term, if_true: Term, if_false: Term }

spec fn Bend.gives(self, value: Int, assignment: Assignment) -> Bool {
  if @test.value(assignment) == 1 {
    @if_true.value(assignment) == value
  } else {
    @test.value(assignment) == 0 and @if_false.value(assignment) == value
  }
}

// Each one at least doubles the work of solving.
const max_bends = 3

// Finds an innermost one.
fn Bend.find(term: Term, axis: Size) -> Bend? {
  claim if result is some(bend) {
    every assignment: Assignment { bend.gives(term.value(assignment), assignment) }
  }

  match term {
    :unary(:absolute, operand) => {
      if Bend.find(operand, axis) is some(inner) {
        return inner.within(case => :unary(:absolute, case))
      }

      if algebra.ignores(operand, axis) { return none }
      negated = Term.binary(:subtract, :constant(0), operand)
      Bend { test: :binary(:less, operand, :constant(0)), if_true: negated, if_false: operand }
    }
    :binary(operator, left, right) => {
      if Bend.find(left, axis) is some(inner) {
        return inner.within(case => :binary(operator, case, right))
      }

      if Bend.find(right, axis) is some(inner) {
        return inner.within(case => :binary(operator, left, case))
      }

      if operator is not :least | :greatest or algebra.ignores(term, axis) { return none }
      test = Term.binary(if operator is :least { :less } else { :greater }, left, right)
      Bend { test, if_true: left, if_false: right }
    }
    else => none
  }
}

fn Bend.within(self, surround: fn(Term) -> Term) -> Bend {
  Bend { test: @test, if_true: surround(@if_true), if_false: surround(@if_false) }
}

pub fn Linear.always() -> Linear {
  claim (every assignment: Assignment { result.holds(assignment) })
    and every axis: Int { result.has_slopes_along(axis) }

  :sign(:constant(0), :constant(0), Signs { zero: true })
}

fn signs_for(comparison: Binary) -> Signs? {
  match comparison {
    :equal => Signs { zero: true }
    :unequal => Signs { negative: true, positive: true }
    :less => Signs { negative: true }
    :at_most => Signs { negative: true, zero: true }
    :greater => Signs { positive: true }
    :at_least => Signs { zero: true, positive: true }
    else => none
  }
}

fn Signs.or_opposite(self, is_kept: Bool) -> Signs {
  Signs { negative: @negative == is_kept, zero: @zero == is_kept, positive: @positive == is_kept }
}

// Whether the world is in one of the rows first..end, and not in its padding.
pub spec fn is_in_rows(world: Int, grid: Grid, first: Int, end: Int) -> Bool {
  world >= 0 and first <= grid.row_at(world / 32) < end and grid.column_of(world) < grid.axis.width
}

// Returns the worlds of the band that follow the rule.
pub fn Linear.solve(self, edit band: Band) -> List<Stretch> {
  proved require @has_slopes_along(band.grid.axis.variable) and band.grid.is_for(band.space)
  claim band.has_rows_of(old band) and are_in_order(result, no_end)
  claim every world: Int {
    is_covered(world, result)
      == (is_in_rows(world, band.grid, band.first_row, band.end_row)
        and @holds(band.grid.assignment(band.space, world)))
  }

  match self {
    :sign(difference, slope, signs) => {
      (firsts, slopes) = (band.firsts(difference), band.firsts(slope))
      proof values_along_rows(band.grid, band.space, difference, slope)
      signs.find(band.grid, band.first_row, firsts, slopes)
    }
    :both(left, right) => intersection(left.solve(edit band), right.solve(edit band))
    :either(left, right) => union(left.solve(edit band), right.solve(edit band))
  }
}

pub proof fn values_along_rows(grid: Grid, space: Space, term: Term, slope: Term) {
  require grid.is_for(space), is_slope_of(slope, term, grid.axis.variable)
  claim every world: Int {
    start = grid.assignment_at(space, grid.row_at(world / 32), 0)
    term.value(grid.assignment(space, world))
      == term.value(start) + slope.value(start) * grid.column_of(world)
  }
}

// Whether the world is in one of `count` rows, and its difference has one of the signs.
spec fn Signs.are_met(
  self,
  world: Int,
  grid: Grid,
  first_row: Int,
  firsts: [Int],
  slopes: [Int],
  count: Int,
) -> Bool {
  at = grid.row_at(world / 32) - first_row
  is_in_rows(world, grid, first_row, first_row + count)
    and at < min(firsts.size, slopes.size)
    and @allow(firsts[at] + slopes[at] * grid.column_of(world))
}

simd fn Signs.find(
  self,
  grid: Grid,
  first_row: Size,
  firsts: [Int],
  slopes: [Int],
) -> List<Stretch> {
  require slopes.size == firsts.size
  claim are_in_order(result, no_end)
  claim every world: Int {
    is_covered(world, result) == @are_met(world, grid, first_row, firsts, slopes, firsts.size)
  }

  var found = List<Stretch>()
  found.reserve(firsts.size)
  for at, first in firsts {
    start = grid.start_of(first_row + at)
    proof row_is_wide_enough(grid, first_row + at)
    prove every world: Int {
      is_in_rows(world, grid, first_row + at, first_row + at + 1)
        == (start <= world < start + grid.axis.width)
    } by {
      if world >= 0 { rows_are_in_order(grid, world / 32, first_row + at) }
    }

    @add_row(edit found, start, grid.axis.width, first, slopes[at])
  }

  found
}

inline fn Signs.add_row(
  self,
  edit found: List<Stretch>,
  start: Int,
  width: Size,
  first: Int,
  slope: Int,
) {
  proved require start >= 0 and are_in_order(found, start)
  claim are_in_order(found, start + width)
  claim every world: Int {
    is_covered(world, found)
      == (is_covered(world, old found)
        or (start <= world < start + width and @allow(first + slope * (world - start))))
  }

  // A falling difference is solved as a rising one, with the signs swapped.
  is_falling = slope < 0
  (value, step) = if is_falling { (-first, -slope) } else { (first, slope) }
  if step == 1 and self == Signs { zero: true } {
    if -width < value <= 0 { add_stretch(edit found, start - value, start - value + 1) }
    return
  }

  (zero, past) = crossing(value, step, width)
  (before, after) = if is_falling { (@positive, @negative) } else { (@negative, @positive) }
  prove every world in start..start + width {
    @allow(first + slope * (world - start))
      == if world < start + zero { before } else if world < start + past { @zero } else { after }
  } by {
    prove has_crossed(value, step, world - start, zero, past)
  }

  if before { add_stretch(edit found, start, start + zero) }
  if @zero { add_stretch(edit found, start + zero, start + past) }
  if after { add_stretch(edit found, start + past, start + width) }
}

spec fn has_crossed(value: Int, step: Int, column: Int, zero: Int, past: Int) -> Bool {
  opaque
  (value + step * column < 0) == (column < zero) and (value + step * column <= 0) == (column < past)
}

// Returns how many steps, up to `width`, take a value to at least zero, and how many take it past.
inline fn crossing(value: Int, step: Int, width: Size) -> (Int, Int) {
  proved require step >= 0
  claim 0 <= result.0 <= result.1 <= width
  claim every column in 0..width { has_crossed(value, step, column, result.0, result.1) }

  if value > 0 { return (0, 0) }
  if step == 0 {
    return (if value == 0 { 0 } else { width }, width)
  }

  steps = if step == 1 { -value } else { -value / step }
  if steps >= width { (width, width) } else { (steps + Int(steps * step < -value), steps + 1) }
}
