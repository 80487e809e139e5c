// What can be told about a term without evaluating it.
import ./arithmetic { ArithmeticError }
import ./space { Range, Space, max_codes }
import ./term { Binary, Term }

const truth_values = Range { low: 0, high: 1 }

// Returns a range that has the term's value whichever cards the variables take, even the same one.
// Returns none if the term might overflow or divide by zero.
pub fn range_of(term: Term, space: Space) -> Range? {
  bound(term, space) catch _ { none }
}

pub fn can_fail(term: Term, space: Space) -> Bool { range_of(term, space) is none }

fn bound(term: Term, space: Space) -> Range {
  match term {
    :constant(value) => Range { low: value, high: value }
    :variable(index) => space.range_of(index)
    :unary(operator, operand) => {
      range = bound(operand, space)
      if operator is :absolute { magnitudes(range) } else { truth_values }
    }
    :binary(operator, left, right) => combine(operator, bound(left, space), bound(right, space))
    :both(left, right) | :either(left, right) => {
      _ = (bound(left, space), bound(right, space))
      truth_values
    }
  }
}

fn magnitudes(range: Range) -> Range {
  (one, other) = (arithmetic.absolute(range.low), arithmetic.absolute(range.high))
  Range { low: if range.has(0) { 0 } else { min(one, other) }, high: max(one, other) }
}

fn combine(operator: Binary, a: Range, b: Range) -> Range {
  if operator is :divide | :remainder and b.has(0) { fail ArithmeticError.division_by_zero }
  match operator {
    :add => over_corners(a, b, arithmetic.add)
    :subtract => over_corners(a, b, arithmetic.subtract)
    :multiply => over_corners(a, b, arithmetic.multiply)
    :divide => over_corners(a, b, arithmetic.divide)
    :remainder => Range { low: min(b.low, -1) + 1, high: max(b.high, 1) - 1 }
    :least => Range { low: min(a.low, b.low), high: min(a.high, b.high) }
    :greatest => Range { low: max(a.low, b.low), high: max(a.high, b.high) }
    :gcd => Range { low: 0, high: max(magnitudes(a).high, magnitudes(b).high) }
    :equal | :unequal | :less | :at_most | :greater | :at_least => truth_values
  }
}

// For an operation that only rises or only falls while either operand is held still.
fn over_corners<E>(a: Range, b: Range, operation: fn(Int, Int) -> Int fails E) -> Range {
  corners = [(a.low, b.low), (a.low, b.high), (a.high, b.low), (a.high, b.high)]
  values = corners.map(((x, y)) => operation(x, y)).sorted()
  Range { low: values[0], high: values[3] }
}

// Returns how much the term grows when the variable grows by 1, if that's plainly the same whatever
// the variable's value is. In x * y + 2 * y, the slope along y is x + 2.
pub fn slope_of(term: Term, variable: Size) -> Term? {
  match term {
    :constant(_) => :constant(0)
    :variable(index) => :constant(Int(index == variable))
    :binary(operator, left, right) if operator is :add | :subtract => {
      folded(operator, try slope_of(left, variable), try slope_of(right, variable))
    }
    :binary(:multiply, left, right) => {
      match (try slope_of(left, variable), try slope_of(right, variable)) {
        (:constant(0), :constant(0)) => :constant(0)
        (:constant(0), slope) => folded(:multiply, copy left, copy slope)
        (slope, :constant(0)) => folded(:multiply, copy right, copy slope)
        else => none
      }
    }
    :unary(_, operand) => if ignores(operand, variable) { :constant(0) } else { none }
    :binary(_, left, right) | :both(left, right) | :either(left, right) => {
      if ignores(left, variable) and ignores(right, variable) { :constant(0) } else { none }
    }
  }
}

pub fn ignores(term: Term, variable: Size) -> Bool { slope_of(term, variable) == Term.constant(0) }

// Returns the term with a number in place of the variable.
pub fn substituted(term: Term, variable: Size, value: Int) -> Term {
  match term {
    :variable(index) if index == variable => :constant(value)
    :constant(_) | :variable(_) => term
    :unary(operator, operand) => :unary(operator, substituted(operand, variable, value))
    :binary(operator, left, right) => {
      :binary(operator, substituted(left, variable, value), substituted(right, variable, value))
    }
    :both(left, right) =>
      :both(substituted(left, variable, value), substituted(right, variable, value))
    :either(left, right) =>
      :either(substituted(left, variable, value), substituted(right, variable, value))
  }
}

// Joins two terms, and does the arithmetic now if it can.
pub fn folded(operator: Binary, take left: Term, take right: Term) -> Term {
  value = match (operator, left, right) {
    (:add | :subtract, _, :constant(0)) | (:multiply, _, :constant(1)) => return left
    (:add, :constant(0), _) => return right
    (:add, :constant(a), :constant(b)) => a.checked_add(b)
    (:subtract, :constant(a), :constant(b)) => a.checked_sub(b)
    (:multiply, :constant(a), :constant(b)) => a.checked_mul(b)
    else => none
  }

  if value is some(known) { :constant(known) } else { :binary(operator, left, right) }
}

// Returns true only if the terms' values leave one possible value for each variable. It finds that
// x * y and x fix y, if x can't be 0, but it doesn't solve equations together.
pub fn fix_every_variable(terms: [Term], space: Space) -> Bool {
  var open = List.filled_by(space.variable_count(), variable => variable).filter(variable => {
    range = space.range_of(variable)
    range.low < range.high and not terms.has(:variable(variable))
  })

  while terms.filter_map(term => solved_by(term, open, space)).first() is some(solved) {
    open.retain(variable => variable != solved)
  }

  open.is_empty()
}

// Returns the only open variable that the term depends on, if the term always changes with it.
fn solved_by(term: Term, open: [Int], space: Space) -> Int? {
  [only] = open.filter(variable => not ignores(term, variable)) else return none
  slopes = try range_of(try slope_of(term, only), space)
  if slopes.has(0) { none } else { only }
}

// A formula for a label, which has each of some terms as one of its digits.
pub data Numbering { label: Term, limit: Size }

pub fn Numbering.of(terms: [Term], space: Space) -> Numbering? {
  var label = Term.constant(0), limit = 1
  for term in terms {
    range = try range_of(term, space)
    if (i128(range.high) - range.low + 1) * limit > max_codes { return none }
    span = range.high - range.low + 1
    digit = folded(:subtract, copy term, :constant(range.low))
    label = folded(:add, folded(:multiply, label, :constant(span)), digit)
    limit *= span
  }

  Numbering { label, limit }
}
