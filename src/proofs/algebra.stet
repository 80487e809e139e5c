// Lemmas about ranges and slopes.
part of algebra

spec fn is_between(value: Int, one: Int, other: Int) -> Bool {
  min(one, other) <= value <= max(one, other)
}

proof fn quotient_rounds_down(a: Int, b: Int) {
  require b != 0

  spec rest = a - b * floor_quotient(a, b)
  claim if b > 0 { 0 <= rest < b } else { b < rest <= 0 }
}

// Says when a quotient is at least some number, without dividing.
proof fn quotient_reaches(a: Int, b: Int, least: Int) {
  require b != 0
  claim (Binary.divide.of(a, b) >= least) == if b > 0 { a >= b * least } else { a <= b * least }
}

proof fn product_is_between(factor: Int, low: Int, x: Int, high: Int) {
  require low <= x <= high
  claim is_between(x * factor, low * factor, high * factor)
}

proof fn between_divisors(x: Int, low: Int, y: Int, high: Int) {
  require low <= y <= high, low > 0 or high < 0
  claim is_between(Binary.divide.of(x, y), Binary.divide.of(x, low), Binary.divide.of(x, high))

  own = Binary.divide.of(x, y)
  quotient_reaches(x, y, own)
  quotient_reaches(x, low, own)
  quotient_reaches(x, high, own + 1)
}

spec fn is_bounded(operator: Binary, x: Int, y: Int, a: Range, b: Range) -> Bool {
  if operator is :remainder { return min(y, -1) < operator.of(x, y) < max(y, 1) }
  operator is not :multiply | :divide
    or (is_between(operator.of(x, y), operator.of(a.low, y), operator.of(a.high, y))
      and is_between(operator.of(a.low, y), operator.of(a.low, b.low), operator.of(a.low, b.high))
      and is_between(
        operator.of(a.high, y),
        operator.of(a.high, b.low),
        operator.of(a.high, b.high),
      ))
}

proof fn value_is_bounded(operator: Binary, x: Int, y: Int, a: Range, b: Range) {
  require a.low <= x <= a.high,
    b.low <= y <= b.high,
    operator is not :divide | :remainder or not b.has(0)
  claim is_bounded(operator, x, y, a, b)

  if operator is :remainder { quotient_rounds_down(x, y) }
  if operator is :multiply { product_is_between(a.low, b.low, y, b.high) }

  if operator is :divide {
    between_divisors(a.low, b.low, y, b.high)
    between_divisors(a.high, b.low, y, b.high)
  }
}

proof fn bounded_by_corners(operator: Binary, a: Range, b: Range) {
  require operator is not :divide | :remainder or not b.has(0)
  claim every x in a.low..=a.high {
    every y in b.low..=b.high { is_bounded(operator, x, y, a, b) }
  } by {
    value_is_bounded(operator, x, y, a, b)
  }
}

spec fn are_confused(terms: [Term], one: Assignment, other: Assignment, space: Space) -> Bool {
  opaque
  space.has_cards(one) and space.has_cards(other) and look_same(terms, one, other)
}

spec fn is_fixed(variable: Int, terms: [Term], space: Space) -> Bool {
  opaque
  every one: Assignment {
    every other: Assignment {
      if are_confused(terms, one, other, space) { one.value(variable) == other.value(variable) }
    }
  }
}

spec fn fix_all_but(terms: [Term], is_open: [Bool], space: Space) -> Bool {
  is_open.size == space.variable_count()
    and every variable in 0..is_open.size { is_open[variable] or is_fixed(variable, terms, space) }
}

spec fn ignores_other_open(term: Term, only: Int, is_open: [Bool], count: Int) -> Bool {
  every variable in 0..min(count, is_open.size) {
    variable == only or not is_open[variable] or is_ignored(variable, term)
  }
}

// Gives an assignment the other's first `count` values, apart from one.
spec fn blended(one: Assignment, other: Assignment, kept: Int, count: Int) -> Assignment {
  decreases count
  claim result.values.size == one.values.size
  claim every at in 0..one.values.size {
    result.values[at] == if at < count and at != kept { other.value(at) } else { one.values[at] }
  }

  if count <= 0 { return one }
  earlier = blended(one, other, kept, count - 1)
  if count - 1 == kept { earlier } else { earlier.with_value(count - 1, other.value(count - 1)) }
}

proof fn blending_is_ignored(
  term: Term,
  one: Assignment,
  other: Assignment,
  kept: Int,
  count: Int,
) {
  require count <= one.values.size,
    every at in 0..count {
      at == kept or one.value(at) == other.value(at) or is_ignored(at, term)
    }

  decreases count
  claim term.value(blended(one, other, kept, count)) == term.value(one)

  if count > 0 { blending_is_ignored(term, one, other, kept, count - 1) }
}

proof fn slope_tells_apart(
  terms: [Term],
  term: Term,
  only: Int,
  slope: Term,
  is_open: [Bool],
  space: Space,
  one: Assignment,
  other: Assignment,
) {
  require terms.has(term),
    fix_all_but(terms, is_open, space),
    ignores_other_open(term, only, is_open, is_open.size)
  require is_slope_of(slope, term, only),
    slope.value(other) != 0,
    are_confused(terms, one, other, space)
  claim one.value(only) == other.value(only)

  blending_is_ignored(term, one, other, only, is_open.size)
}

proof fn slope_fixes(
  terms: [Term],
  term: Term,
  only: Int,
  slope: Term,
  slopes: Range,
  is_open: [Bool],
  space: Space,
) {
  require terms.has(term),
    fix_all_but(terms, is_open, space),
    ignores_other_open(term, only, is_open, is_open.size)
  require is_slope_of(slope, term, only), is_range_of(slopes, slope, space), not slopes.has(0)
  claim is_fixed(only, terms, space)

  prove every one: Assignment {
    every other: Assignment {
      if are_confused(terms, one, other, space) { one.value(only) == other.value(only) }
    }
  } by {
    slope_tells_apart(terms, term, only, slope, is_open, space, one, other)
  }
}

proof fn digit_is_added(
  label: Term,
  before: Term,
  terms: [Term],
  done: Int,
  range: Range,
  space: Space,
) {
  spec span = range.high - range.low + 1

  require 0 <= done < terms.size,
    is_label_for(before, terms[..done], space),
    is_range_of(range, terms[done], space)
  require every assignment: Assignment {
    label.value(assignment)
      == before.value(assignment) * span + (terms[done].value(assignment) - range.low)
  }

  claim is_label_for(label, terms[..done + 1], space)
}
