// Expressions over the hidden values. They're evaluated for a batch of worlds at a time, so the
// cost of walking the tree is shared, and each operator is one tight loop.
import ./arithmetic
import ./batch { Batch }
import ./hands { Hands }
import ./measure { Measure }
import ./space { Assignment }

// A condition's value is 1 or 0, and a word's value is its number in the puzzle's list of words.
pub type Term =
  | constant(Int)
  | variable(Size)
  | unary(Unary, Term)
  | binary(Binary, Term, Term)
  | both(Term, Term)
  | either(Term, Term)

pub type Unary = absolute | is_prime | is_zero | measure(Measure, Frozen<Hands>)

pub type Binary =
  | add
  | subtract
  | multiply
  | divide
  | remainder
  | least
  | greatest
  | gcd
  | equal
  | unequal
  | less
  | at_most
  | greater
  | at_least
  | copies(Frozen<Hands>)  // How often the hand that has the first number has the second as a card.
  | same_cards(Frozen<Hands>, Frozen<Hands>)  // For hands that their decks number differently.

// This is what a term means. Its arithmetic is exact.
pub spec fn Term.value(self, assignment: Assignment) -> Int {
  match self {
    :constant(value) => value
    :variable(index) => assignment.value(index)
    :unary(operator, operand) => operator.of(operand.value(assignment))
    :binary(operator, left, right) => operator.of(left.value(assignment), right.value(assignment))
    :both(left, right) => if left.value(assignment) == 1 {
      right.value(assignment)
    } else {
      left.value(assignment)
    }
    :either(left, right) => if left.value(assignment) == 0 {
      right.value(assignment)
    } else {
      left.value(assignment)
    }
  }
}

pub spec fn Unary.of(self, a: Int) -> Int {
  match self {
    :absolute => max(a, -a)
    :is_prime => Int(fits(a) and arithmetic.known_primality(a) == true)
    :is_zero => Int(a == 0)
    :measure(measure, hands) => measure.of(hands.cards_in(a))
  }
}

pub spec fn Binary.of(self, a: Int, b: Int) -> Int {
  opaque
  match self {
    :add => a + b
    :subtract => a - b
    :multiply => a * b
    :divide => floor_quotient(a, b)
    :remainder => a - b * floor_quotient(a, b)
    :least => min(a, b)
    :greatest => max(a, b)
    :gcd => if fits(a) and fits(b) { arithmetic.known_gcd(a, b) else 0 } else { 0 }
    :equal => Int(a == b)
    :unequal => Int(a != b)
    :less => Int(a < b)
    :at_most => Int(a <= b)
    :greater => Int(a > b)
    :at_least => Int(a >= b)
    :copies(hands) => hands.cards_in(a).count_of(b)
    :same_cards(one, other) => Int(is_permutation(one.cards_in(a), other.cards_in(b)))
  }
}

pub spec fn floor_quotient(a: Int, b: Int) -> Int {
  if b == 0 { 0 } else { a / b - Int(a % b != 0 and (a < 0) != (b < 0)) }
}

spec fn fits(a: Int) -> Bool { Int.min_value() <= a <= Int.max_value() }

pub spec fn Term.has_values(self, values: [Int], batch: Batch) -> Bool {
  values.size == batch.size()
    and every at in 0..values.size { values[at] == @value(batch.assignment(at)) }
}

// Returns the term's value in each of the batch's worlds.
pub fn Term.values(self, edit batch: Batch) -> List<Int> {
  claim batch.has_worlds_of(old batch)
  claim if succeeds { @has_values(result, old batch) }

  match self {
    :constant(value) => List.filled(batch.size(), value)
    :variable(index) => {
      batch.load(index)
      copy batch.column(index)
    }
    :unary(operator, operand) => operator.apply(operand.values(edit batch))
    :binary(operator, left, right) => {
      first = left.values(edit batch)
      :variable(index) = right else return operator.apply(first, right.values(edit batch))
      batch.load(index)
      operator.apply(first, batch.column(index))
    }
    :both(left, right) | :either(left, right) => {
      first = left.values(edit batch)
      right.settle(first, Int(self is :both(_, _)), edit batch)
    }
  }
}

// For a term that has been shown not to overflow or divide by zero.
pub fn Term.safe_values(self, edit batch: Batch) -> List<Int> {
  claim batch.has_worlds_of(old batch) and @has_values(result, old batch)

  @values(edit batch) catch _ { panic("a term that has a range can't fail") }
}

// Replaces each value that's `undecided` with this term's. The term isn't evaluated anywhere else,
// so `y != 0 and x / y > 1` never divides by zero.
fn Term.settle(self, take values: List<Int>, undecided: Int, edit batch: Batch) -> List<Int> {
  require values.size == batch.size()
  claim batch.has_worlds_of(old batch)
  claim if succeeds {
    result.size == values.size and every at in 0..values.size {
      result[at]
        == if values[at] == undecided { @value((old batch).assignment(at)) } else { values[at] }
    }
  }

  if values.all(value => value == undecided) { return @values(edit batch) }
  open = positions_of(undecided, values)
  if open.is_empty() { return values }

  var rest = batch.select(open)
  for number, value in @values(edit rest) {
    invariant values.size == batch.size() and every at in 0..values.size {
      values[at]
        == if open[..number].has(at) { @value(batch.assignment(at)) } else { (old values)[at] }
    }

    values[open[number]] = value
  }

  values
}

inline fn positions_of(wanted: Int, values: [Int]) -> List<Int> {
  claim every at: Int { result.has(at) == (values.get(at) == wanted) }

  var found = List.filled(values.size, 0), count = 0
  for at, value in values {
    found[count] = at
    count += Int(value == wanted)
  }

  found.truncate(count)
  found
}

fn Unary.apply(self, take values: List<Int>) -> List<Int> {
  claim if succeeds {
    result.size == values.size and every at in 0..values.size { result[at] == @of(values[at]) }
  }

  match self {
    :absolute => for edit value in values { value = arithmetic.absolute(value) }
    :is_prime => for edit value in values { value = Int(arithmetic.known_primality(value) == true) }
    :is_zero => for edit value in values { value = Int(value == 0) }
    :measure(measure, hands) => measure_each(measure, hands, edit values)
  }

  values
}

pub simd fn Binary.apply(self, take left: List<Int>, right: [Int]) -> List<Int> {
  require left.size == right.size
  claim if succeeds {
    result.size == left.size and every at in 0..left.size { result[at] == @of(left[at], right[at]) }
  }

  match self {
    :add => merge(edit left, right, arithmetic.add)
    :subtract => merge(edit left, right, arithmetic.subtract)
    :multiply => merge(edit left, right, arithmetic.multiply)
    :divide => merge(edit left, right, arithmetic.divide)
    :remainder => merge(edit left, right, arithmetic.remainder)
    :least => merge(edit left, right, (a, b) => min(a, b))
    :greatest => merge(edit left, right, (a, b) => max(a, b))
    :gcd => merge(edit left, right, arithmetic.gcd)
    :equal => merge(edit left, right, (a, b) => Int(a == b))
    :unequal => merge(edit left, right, (a, b) => Int(a != b))
    :less => merge(edit left, right, (a, b) => Int(a < b))
    :at_most => merge(edit left, right, (a, b) => Int(a <= b))
    :greater => merge(edit left, right, (a, b) => Int(a > b))
    :at_least => merge(edit left, right, (a, b) => Int(a >= b))
    :copies(hands) => count_copies(hands, edit left, right)
    :same_cards(one, other) => compare_cards(one, other, edit left, right)
  }

  left
}

inline fn merge<E>(edit left: [Int], right: [Int], operation: fn(Int, Int) -> Int fails E) {
  require left.size == right.size

  for at in 0..left.size { left[at] = operation(left[at], right[at]) }
}

fn measure_each(measure: Measure, hands: Hands, edit numbers: [Int]) {
  claim if succeeds {
    every at in 0..numbers.size { numbers[at] == measure.of(hands.cards_in((old numbers)[at])) }
  }

  var cards = List.filled(hands.size, 0)
  for edit number in numbers {
    hands.fill_cards(number, edit cards)
    number = measure.apply(cards)
  }
}

fn count_copies(hands: Hands, edit numbers: [Int], wanted: [Int]) {
  require numbers.size == wanted.size
  claim every at in 0..numbers.size {
    numbers[at] == hands.cards_in((old numbers)[at]).count_of(wanted[at])
  }

  var cards = List.filled(hands.size, 0)
  for at, edit number in numbers {
    hands.fill_cards(number, edit cards)
    number = cards.count(card => card == wanted[at])
  }
}

fn compare_cards(one: Hands, other: Hands, edit numbers: [Int], other_numbers: [Int]) {
  require numbers.size == other_numbers.size
  claim every at in 0..numbers.size {
    numbers[at]
      == Int(is_permutation(one.cards_in((old numbers)[at]), other.cards_in(other_numbers[at])))
  }

  var cards = List.filled(one.size, 0), other_cards = List.filled(other.size, 0)
  for at, edit number in numbers {
    one.fill_cards(number, edit cards)
    other.fill_cards(other_numbers[at], edit other_cards)
    number = Int(are_same_cards(cards, other_cards))
  }
}

inline fn are_same_cards(one: [Int], other: [Int]) -> Bool {
  claim result == is_permutation(one, other)

  one.all(card => is_as_often_in(card, one, other))
    and other.all(card => is_as_often_in(card, one, other))
}

inline fn is_as_often_in(card: Int, one: [Int], other: [Int]) -> Bool {
  one.count(each => each == card) == other.count(each => each == card)
}
