// What can be told about a term without evaluating it.
import ./arithmetic { ArithmeticError }
import ./space { Assignment, Range, Space, max_codes }
import ./term { Binary, Term, floor_quotient }

part proofs/algebra

const truth_values = Range { low: 0, high: 1 }

pub spec fn is_range_of(range: Range, term: Term, space: Space) -> Bool {
  every assignment: Assignment {
    if space.has_cards(assignment) { range.low <= term.value(assignment) <= range.high }
  }
}

pub spec fn is_ignored(variable: Int, term: Term) -> Bool {
  every one: Assignment {
    every other: Assignment {
      if one.differs_only_in(other, variable) { term.value(one) == term.value(other) }
    }
  }
}

pub spec fn is_slope_of(slope: Term, term: Term, variable: Int) -> Bool {
  every one: Assignment {
    every other: Assignment {
      if one.differs_only_in(other, variable) {
        slope.value(one) == slope.value(other)
          and term.value(other)
            == term.value(one) + slope.value(one) * (other.value(variable) - one.value(variable))
      }
    }
  }
}

// Whether someone who sees these terms can't tell the assignments apart.
pub spec fn look_same(terms: [Term], one: Assignment, other: Assignment) -> Bool {
  every term in terms { term.value(one) == term.value(other) }
}

// Returns a range that has the term's value whichever cards the variables take, even the same one.
// Returns none if the term might overflow or divide by zero.
pub fn range_of(term: Term, space: Space) -> Range? {
  claim if result is some(range) { is_range_of(range, term, space) }

  bound(term, space) catch _ { none }
}

pub fn can_fail(term: Term, space: Space) -> Bool { range_of(term, space) is none }

fn bound(term: Term, space: Space) -> Range {
  claim if succeeds { is_range_of(result, term, space) }

  match term {
    :constant(value) => Range { low: value, high: value }
    :variable(index) => space.range_of(index)
    :unary(operator, operand) => {
      range = bound(operand, space)
      match operator {
        :absolute => magnitudes(range)
        :is_prime | :is_zero => truth_values
        :measure(measure, hands) => measure.bound(hands.face_range(), hands.size)
      }
    }
    :binary(operator, left, right) => combine(operator, bound(left, space), bound(right, space))
    :both(left, right) | :either(left, right) => {
      (one, other) = (bound(left, space), bound(right, space))
      Range { low: min(one.low, other.low), high: max(one.high, other.high) }
    }
  }
}

fn magnitudes(range: Range) -> Range {
  (one, other) = (arithmetic.absolute(range.low), arithmetic.absolute(range.high))
  Range { low: if range.has(0) { 0 } else { min(one, other) }, high: max(one, other) }
}

fn combine(operator: Binary, a: Range, b: Range) -> Range {
  claim if succeeds {
    every x in a.low..=a.high {
      every y in b.low..=b.high { result.low <= operator.of(x, y) <= result.high }
    }
  }

  if operator is :divide | :remainder and b.has(0) { fail ArithmeticError.division_by_zero }
  proof bounded_by_corners(operator, a, b)
  match operator {
    :add | :subtract | :multiply | :divide => over_corners(operator, a, b)
    :remainder => Range { low: min(b.low, -1) + 1, high: max(b.high, 1) - 1 }
    :least => Range { low: min(a.low, b.low), high: min(a.high, b.high) }
    :greatest => Range { low: max(a.low, b.low), high: max(a.high, b.high) }
    :gcd => Range { low: 0, high: max(magnitudes(a).high, magnitudes(b).high) }
    :equal | :unequal | :less | :at_most | :greater | :at_least | :same_cards(_, _) => truth_values
    :copies(hands) => Range { low: 0, high: hands.size }
  }
}

// For an operation that only rises or only falls while either operand is held still.
fn over_corners(operator: Binary, a: Range, b: Range) -> Range {
  claim if succeeds {
    every x in [a.low, a.high] {
      every y in [b.low, b.high] { result.low <= operator.of(x, y) <= result.high }
    }
  }

  values = operator.apply([a.low, a.low, a.high, a.high], [b.low, b.high, b.low, b.high])
  Range {
    low: min(min(values[0], values[1]), min(values[2], values[3])),
    high: max(max(values[0], values[1]), max(values[2], values[3])),
  }
}

// Returns how much the term grows when the variable grows by 1, if that's plainly the same whatever
// the variable's value is. In x * y + 2 * y, the slope along y is x + 2.
pub fn slope_of(term: Term, variable: Size) -> Term? {
  claim if result is some(slope) { is_slope_of(slope, term, variable) }

  match term {
    :constant(_) => :constant(0)
    :variable(index) => :constant(Int(index == variable))
    :binary(operator, left, right) if operator is :add | :subtract => {
      folded(operator, try slope_of(left, variable), try slope_of(right, variable))
    }
    :binary(:multiply, left, right) => {
      match (try slope_of(left, variable), try slope_of(right, variable)) {
        (:constant(0), :constant(0)) => :constant(0)
        (:constant(0), slope) => folded(:multiply, copy left, copy slope)
        (slope, :constant(0)) => folded(:multiply, copy right, copy slope)
        else => none
      }
    }
    :unary(_, operand) => if ignores(operand, variable) { :constant(0) } else { none }
    :binary(_, left, right) | :both(left, right) | :either(left, right) => {
      if ignores(left, variable) and ignores(right, variable) { :constant(0) } else { none }
    }
  }
}

pub fn ignores(term: Term, variable: Size) -> Bool {
  claim if result { is_ignored(variable, term) }

  slope_of(term, variable) is some(:constant(0))
}

// Returns the term with a number in place of the variable.
pub fn substituted(term: Term, variable: Size, value: Int) -> Term {
  claim every assignment: Assignment {
    if variable < assignment.values.size {
      result.value(assignment) == term.value(assignment.with_value(variable, value))
    }
  }

  match term {
    :variable(index) if index == variable => :constant(value)
    :constant(_) | :variable(_) => term
    :unary(operator, operand) => :unary(operator, substituted(operand, variable, value))
    :binary(operator, left, right) => {
      :binary(operator, substituted(left, variable, value), substituted(right, variable, value))
    }
    :both(left, right) =>
      :both(substituted(left, variable, value), substituted(right, variable, value))
    :either(left, right) =>
      :either(substituted(left, variable, value), substituted(right, variable, value))
  }
}

// Joins two terms, and does the arithmetic now if it can.
pub fn folded(operator: Binary, take left: Term, take right: Term) -> Term {
  claim every assignment: Assignment {
    result.value(assignment) == operator.of(left.value(assignment), right.value(assignment))
  }

  value = match (operator, left, right) {
    (:add | :subtract, _, :constant(0)) | (:multiply, _, :constant(1)) => return left
    (:add, :constant(0), _) => return right
    (:add, :constant(a), :constant(b)) => a.checked_add(b)
    (:subtract, :constant(a), :constant(b)) => a.checked_sub(b)
    (:multiply, :constant(a), :constant(b)) => a.checked_mul(b)
    else => none
  }

  if value is some(known) { :constant(known) } else { :binary(operator, left, right) }
}

// Returns true only if the terms' values leave one possible value for each variable. It finds that
// x * y and x fix y, if x can't be 0, but it doesn't solve equations together.
pub fn fix_every_variable(terms: [Term], space: Space) -> Bool {
  claim if result { tell_assignments_apart(terms, space) }

  var is_open =
    List.filled_by(space.variable_count(), variable => is_hidden(variable, terms, space))
  while first_solved(terms, is_open, space) is some(solved) {
    invariant fix_all_but(terms, is_open, space)

    is_open[solved] = false
  }

  not is_open.has(true)
}

pub spec fn tell_assignments_apart(terms: [Term], space: Space) -> Bool {
  every one: Assignment {
    every other: Assignment {
      if space.has_cards(one) and space.has_cards(other) and look_same(terms, one, other) {
        one == other
      }
    }
  }
}

fn is_hidden(variable: Size, terms: [Term], space: Space) -> Bool {
  claim result or is_fixed(variable, terms, space)

  range = space.range_of(variable)
  range.low < range.high and not terms.has(:variable(variable))
}

fn first_solved(terms: [Term], is_open: [Bool], space: Space) -> Int? {
  claim if result is some(solved) and fix_all_but(terms, is_open, space) {
    is_fixed(solved, terms, space)
  }

  for term in terms {
    some(only) = only_open_in(term, is_open) else continue

    // It's solved if the term always changes with it.
    some(slope) = slope_of(term, only) else continue
    if range_of(slope, space) is some(slopes) and not slopes.has(0) {
      proof if fix_all_but(terms, is_open, space) {
        slope_fixes(terms, term, only, slope, slopes, is_open, space)
      }

      return only
    }
  }

  none
}

// Returns the only open variable that the term depends on.
fn only_open_in(term: Term, is_open: [Bool]) -> Size? {
  claim if result is some(only) { ignores_other_open(term, only, is_open, is_open.size) }

  var found: Size? = none
  for variable in 0..is_open.size {
    invariant ignores_other_open(
      term,
      if found is some(only) { Int(only) } else { -1 },
      is_open,
      variable,
    )

    if not is_open[variable] or ignores(term, variable) { continue }
    if found is not none { return none }
    found = variable
  }

  found
}

// A formula for a label, which has each of some terms as one of its digits.
pub data Numbering { label: Term, limit: Size }

// Whether two assignments get the same label just if they look the same.
pub spec fn is_label_for(label: Term, terms: [Term], space: Space) -> Bool {
  every one: Assignment {
    every other: Assignment {
      if space.has_cards(one) and space.has_cards(other) {
        (label.value(one) == label.value(other)) == look_same(terms, one, other)
      }
    }
  }
}

pub fn Numbering.of(terms: [Term], space: Space) -> Numbering? {
  claim if result is some(numbering) { is_label_for(numbering.label, terms, space) }

  var label = Term.constant(0), limit = 1
  for done, term in terms {
    range = try range_of(term, space)
    if (i128(range.high) - range.low + 1) * limit > max_codes { return none }
    span = range.high - range.low + 1
    digit = folded(:subtract, copy term, :constant(range.low))
    spec before = label
    label = folded(:add, folded(:multiply, label, :constant(span)), digit)
    proof digit_is_added(label, before, terms, done, range, space)
    limit *= span
  }

  Numbering { label, limit }
}
