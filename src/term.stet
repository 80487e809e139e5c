// Expressions over the hidden values. They're evaluated for a batch of worlds at a time, so the
// cost of walking the tree is shared, and each operator is one tight loop.
import ./arithmetic
import ./space { Space }

// A condition's value is 1 or 0, and a word's value is its number in the puzzle's list of words.
pub type Term =
  | constant(Int)
  | variable(Size)
  | unary(Unary, Term)
  | binary(Binary, Term, Term)
  | both(Term, Term)
  | either(Term, Term)

pub type Unary = absolute | is_prime | is_zero

pub type Binary =
  | add
  | subtract
  | multiply
  | divide
  | remainder
  | least
  | greatest
  | gcd
  | equal
  | unequal
  | less
  | at_most
  | greater
  | at_least

// Returns the term's value under each of the codes.
pub fn Term.values(self, space: Space, codes: [u32]) -> List<Int> {
  match self {
    :constant(value) => List.filled(codes.size, value)
    :variable(index) => space.values(index, codes)
    :unary(operator, operand) => operator.apply(operand.values(space, codes))
    :binary(operator, left, right) => {
      operator.apply(left.values(space, codes), right.values(space, codes))
    }
    :both(left, right) => right.settle(left.values(space, codes), 1, space, codes)
    :either(left, right) => right.settle(left.values(space, codes), 0, space, codes)
  }
}

// Replaces each value that's `undecided` with this term's. The term isn't evaluated anywhere else,
// so `y != 0 and x / y > 1` never divides by zero.
fn Term.settle(
  self,
  take values: List<Int>,
  undecided: Int,
  space: Space,
  codes: [u32],
) -> List<Int> {
  var open = List<Int>()
  for at, value in values {
    if value == undecided { open.push(at) }
  }

  for at, value in @values(space, open.map(position => codes[position])) {
    values[open[at]] = value
  }

  values
}

fn Unary.apply(self, take values: List<Int>) -> List<Int> {
  match self {
    :absolute => for edit value in values { value = arithmetic.absolute(value) }
    :is_prime => for edit value in values { value = Int(arithmetic.is_prime(value)) }
    :is_zero => for edit value in values { value = Int(value == 0) }
  }

  values
}

fn Binary.apply(self, take left: List<Int>, right: [Int]) -> List<Int> {
  match self {
    :add => merge(edit left, right, arithmetic.add)
    :subtract => merge(edit left, right, arithmetic.subtract)
    :multiply => merge(edit left, right, arithmetic.multiply)
    :divide => merge(edit left, right, arithmetic.divide)
    :remainder => merge(edit left, right, arithmetic.remainder)
    :least => merge(edit left, right, (a, b) => min(a, b))
    :greatest => merge(edit left, right, (a, b) => max(a, b))
    :gcd => merge(edit left, right, arithmetic.gcd)
    :equal => merge(edit left, right, (a, b) => Int(a == b))
    :unequal => merge(edit left, right, (a, b) => Int(a != b))
    :less => merge(edit left, right, (a, b) => Int(a < b))
    :at_most => merge(edit left, right, (a, b) => Int(a <= b))
    :greater => merge(edit left, right, (a, b) => Int(a > b))
    :at_least => merge(edit left, right, (a, b) => Int(a >= b))
  }

  left
}

inline fn merge<E>(edit left: [Int], right: [Int], operation: fn(Int, Int) -> Int fails E) {
  require left.size == right.size

  for at in 0..left.size { left[at] = operation(left[at], right[at]) }
}
