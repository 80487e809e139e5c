// Solves a condition for whole rows of a grid, without trying their worlds one at a time.
//
// That works if the two sides of each comparison change by equal steps along a row. Their
// difference then crosses zero at most once, and one division says where.
import ./algebra
import ./grid { Band }
import ./space { Space }
import ./term { Binary, Term }
import ./world_set { word_bits }

pub type Linear =
  | sign(difference: Term, slope: Term, Signs)
  | both(Linear, Linear)
  | either(Linear, Linear)

// The signs that a difference may have.
pub data Signs { negative: Bool = false, zero: Bool = false, positive: Bool = false }

// The worlds in start..end. In a list, they're in order, and none is empty or overlaps another.
pub data Stretch { start: Int, end: Int }

// Returns the rule that a condition is true, or that it's false, if that can be solved.
pub fn Linear.of(
  condition: Term,
  is_true: Bool,
  space: Space,
  axis: Size,
  bends: Int = 0,
) -> Linear? {
  if algebra.ignores(condition, axis) {
    if algebra.can_fail(condition, space) { return none }
    return :sign(condition, :constant(0), Signs { positive: true }.or_opposite(is_true))
  }

  match condition {
    :unary(:is_zero, inner) => Linear.of(inner, not is_true, space, axis, bends)
    :both(left, right) | :either(left, right) => {
      one = try Linear.of(left, is_true, space, axis, bends)
      other = try Linear.of(right, is_true, space, axis, bends)
      if (condition is :both(_, _)) == is_true { :both(one, other) } else { :either(one, other) }
    }
    :binary(_, _, _) if bends < max_bends and Bend.find(condition, axis) is some(bend) => {
      otherwise = Term.both(:unary(:is_zero, bend.test), bend.if_false)
      Linear.of(:either(:both(bend.test, bend.if_true), otherwise), is_true, space, axis, bends + 1)
    }
    :binary(operator, left, right) => {
      difference = algebra.folded(:subtract, copy left, copy right)
      slope = try algebra.slope_of(difference, axis)

      // Solving may negate either of them.
      for term in [difference, slope] {
        if (try algebra.range_of(term, space)).low == Int.min_value() { return none }
      }

      :sign(difference, slope, (try signs_for(operator)).or_opposite(is_true))
    }
    else => none
  }
}

// A term with an abs, a min or a max that changes along a row is one of two terms without it.
data Bend { test: Term, if_true: Term, if_false: Term }

// Each one at least doubles the work of solving.
const max_bends = 3

// Finds an innermost one.
fn Bend.find(term: Term, axis: Size) -> Bend? {
  match term {
    :unary(:absolute, operand) => {
      if Bend.find(operand, axis) is some(inner) {
        return inner.within(case => :unary(:absolute, case))
      }

      if algebra.ignores(operand, axis) { return none }
      negated = Term.binary(:subtract, :constant(0), operand)
      Bend { test: :binary(:less, operand, :constant(0)), if_true: negated, if_false: operand }
    }
    :binary(operator, left, right) => {
      if Bend.find(left, axis) is some(inner) {
        return inner.within(case => :binary(operator, case, right))
      }

      if Bend.find(right, axis) is some(inner) {
        return inner.within(case => :binary(operator, left, case))
      }

      if operator is not :least | :greatest or algebra.ignores(term, axis) { return none }
      test = Term.binary(if operator is :least { :less } else { :greater }, left, right)
      Bend { test, if_true: left, if_false: right }
    }
    else => none
  }
}

fn Bend.within(self, surround: fn(Term) -> Term) -> Bend {
  Bend { test: @test, if_true: surround(@if_true), if_false: surround(@if_false) }
}

pub fn Linear.always() -> Linear { :sign(:constant(0), :constant(0), Signs { zero: true }) }

fn signs_for(comparison: Binary) -> Signs? {
  match comparison {
    :equal => Signs { zero: true }
    :unequal => Signs { negative: true, positive: true }
    :less => Signs { negative: true }
    :at_most => Signs { negative: true, zero: true }
    :greater => Signs { positive: true }
    :at_least => Signs { zero: true, positive: true }
    else => none
  }
}

fn Signs.or_opposite(self, is_kept: Bool) -> Signs {
  Signs { negative: @negative == is_kept, zero: @zero == is_kept, positive: @positive == is_kept }
}

// Returns the worlds of the band that follow the rule.
pub fn Linear.solve(self, edit band: Band) -> List<Stretch> {
  match self {
    :sign(difference, slope, signs) => {
      firsts = difference.safe_values(edit band.starts)
      slopes = slope.safe_values(edit band.starts)
      signs.find(band, firsts, slopes)
    }
    :both(left, right) => intersection(left.solve(edit band), right.solve(edit band))
    :either(left, right) => union(left.solve(edit band), right.solve(edit band))
  }
}

simd fn Signs.find(self, band: Band, firsts: [Int], slopes: [Int]) -> List<Stretch> {
  require slopes.size == firsts.size

  (width, row_size) = (band.grid.axis.width, band.grid.start_of(1))
  var found = List<Stretch>(), start = band.grid.start_of(band.first_row)
  found.reserve(firsts.size)
  is_equation = self == Signs { zero: true }
  for row, first in firsts {
    // A falling difference is solved as a rising one, with the signs swapped.
    is_falling = slopes[row] < 0
    (value, step) = if is_falling { (-first, -slopes[row]) } else { (first, slopes[row]) }
    if is_equation and step == 1 {
      if -width < value <= 0 {
        found.push(Stretch { start: start - value, end: start - value + 1 })
      }
    } else {
      (zero, past) = crossing(value, step, width)
      (before, after) = if is_falling { (@positive, @negative) } else { (@negative, @positive) }
      if before and zero > 0 { found.push(Stretch { start, end: start + zero }) }
      if @zero and zero < past {
        found.push(Stretch { start: start + zero, end: start + past })
      }

      if after and past < width {
        found.push(Stretch { start: start + past, end: start + width })
      }
    }

    start += row_size
  }

  found
}

// Returns how many steps, up to `width`, take a value to at least zero, and how many take it past.
inline fn crossing(value: Int, step: Int, width: Int) -> (Int, Int) {
  if value > 0 { return (0, 0) }
  if step == 0 {
    return (if value == 0 { 0 } else { width }, width)
  }

  steps = if step == 1 { -value } else { -value / step }
  if steps >= width { (width, width) } else { (steps + Int(steps * step < -value), steps + 1) }
}

fn intersection(ours: [Stretch], theirs: [Stretch]) -> List<Stretch> {
  var found = List<Stretch>(), i = 0, j = 0
  while i < ours.size and j < theirs.size {
    (start, end) = (max(ours[i].start, theirs[j].start), min(ours[i].end, theirs[j].end))
    if start < end { found.push(Stretch { start, end }) }
    if ours[i].end == end { i += 1 } else { j += 1 }
  }

  found
}

fn union(ours: [Stretch], theirs: [Stretch]) -> List<Stretch> {
  var found = List<Stretch>(), i = 0, j = 0, covered = 0
  found.reserve(ours.size + theirs.size)
  while i < ours.size or j < theirs.size {
    is_ours = j == theirs.size or (i < ours.size and ours[i].start <= theirs[j].start)
    next = if is_ours { ours[i] } else { theirs[j] }
    if is_ours { i += 1 } else { j += 1 }
    if next.end > covered {
      found.push(Stretch { start: max(next.start, covered), end: next.end })
      covered = next.end
    }
  }

  found
}

// Returns the places and words of a bit vector with the stretches' worlds that are in `window`.
pub fn to_words(stretches: [Stretch], window: Stretch) -> (List<u32>, List<u32>) {
  var places = List<u32>(), words = List<u32>(), last = -1
  places.reserve(stretches.size)
  words.reserve(stretches.size)
  for stretch in stretches {
    var start = Size(max(stretch.start, window.start))
    end = min(stretch.end, window.end)
    while start < end {
      (place, bit) = (start / word_bits, start % word_bits)
      count = min(end - start, word_bits - bit)
      bits = u32(((u64(1) << count) - 1) << bit)
      if place == last {
        words[words.size - 1] |= bits
      } else {
        places.push(u32(place))
        words.push(bits)
      }

      (last, start) = (place, word_bits * (place + 1))
    }
  }

  (places, words)
}
