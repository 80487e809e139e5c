// Expressions over the hidden values. They're evaluated for a batch of worlds at a time, so the
// cost of walking the tree is shared, and each operator is one tight loop.
import ./arithmetic
import ./batch { Batch }

// A condition's value is 1 or 0, and a word's value is its number in the puzzle's list of words.
pub type Term =
  | constant(Int)
  | variable(Size)
  | unary(Unary, Term)
  | binary(Binary, Term, Term)
  | both(Term, Term)
  | either(Term, Term)

pub type Unary = absolute | is_prime | is_zero

pub type Binary =
  | add
  | subtract
  | multiply
  | divide
  | remainder
  | least
  | greatest
  | gcd
  | equal
  | unequal
  | less
  | at_most
  | greater
  | at_least

// Returns the term's value in each of the batch's worlds.
pub fn Term.values(self, edit batch: Batch) -> List<Int> {
  match self {
    :constant(value) => List.filled(batch.size(), value)
    :variable(index) => copy batch.column(index)
    :unary(operator, operand) => operator.apply(operand.values(edit batch))
    :binary(operator, left, right) => {
      first = left.values(edit batch)
      if right is :variable(index) { return operator.apply(first, batch.column(index)) }
      operator.apply(first, right.values(edit batch))
    }
    :both(left, right) | :either(left, right) => {
      first = left.values(edit batch)
      right.settle(first, Int(self is :both(_, _)), edit batch)
    }
  }
}

// For a term that has been shown not to overflow or divide by zero.
pub fn Term.safe_values(self, edit batch: Batch) -> List<Int> {
  @values(edit batch) catch _ { panic("a term that has a range can't fail") }
}

// Replaces each value that's `undecided` with this term's. The term isn't evaluated anywhere else,
// so `y != 0 and x / y > 1` never divides by zero.
fn Term.settle(self, take values: List<Int>, undecided: Int, edit batch: Batch) -> List<Int> {
  var open = List.filled(values.size, 0), count = 0
  for at, value in values {
    open[count] = at
    count += Int(value == undecided)
  }

  if count == 0 { return values }
  if count == values.size { return @values(edit batch) }
  var rest = batch.select(open[..count])
  for at, value in @values(edit rest) { values[open[at]] = value }
  values
}

fn Unary.apply(self, take values: List<Int>) -> List<Int> {
  match self {
    :absolute => for edit value in values { value = arithmetic.absolute(value) }
    :is_prime => for edit value in values { value = Int(arithmetic.is_prime(value)) }
    :is_zero => for edit value in values { value = Int(value == 0) }
  }

  values
}

simd fn Binary.apply(self, take left: List<Int>, right: [Int]) -> List<Int> {
  match self {
    :add => merge(edit left, right, arithmetic.add)
    :subtract => merge(edit left, right, arithmetic.subtract)
    :multiply => merge(edit left, right, arithmetic.multiply)
    :divide => merge(edit left, right, arithmetic.divide)
    :remainder => merge(edit left, right, arithmetic.remainder)
    :least => merge(edit left, right, (a, b) => min(a, b))
    :greatest => merge(edit left, right, (a, b) => max(a, b))
    :gcd => merge(edit left, right, arithmetic.gcd)
    :equal => merge(edit left, right, (a, b) => Int(a == b))
    :unequal => merge(edit left, right, (a, b) => Int(a != b))
    :less => merge(edit left, right, (a, b) => Int(a < b))
    :at_most => merge(edit left, right, (a, b) => Int(a <= b))
    :greater => merge(edit left, right, (a, b) => Int(a > b))
    :at_least => merge(edit left, right, (a, b) => Int(a >= b))
  }

  left
}

inline fn merge<E>(edit left: [Int], right: [Int], operation: fn(Int, Int) -> Int fails E) {
  require left.size == right.size

  for at in 0..left.size { left[at] = operation(left[at], right[at]) }
}
