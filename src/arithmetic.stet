// The operations in a puzzle's formulas. Each gives an exact answer or fails.

pub table ArithmeticError | message: Str {
  overflow                | "doesn't fit in 64 bits"
  division_by_zero        | "divides by zero"
}

pub inline fn add(a: Int, b: Int) -> Int { a.checked_add(b) else fail ArithmeticError.overflow }

pub inline fn subtract(a: Int, b: Int) -> Int {
  a.checked_sub(b) else fail ArithmeticError.overflow
}

pub inline fn multiply(a: Int, b: Int) -> Int {
  a.checked_mul(b) else fail ArithmeticError.overflow
}

// Rounds down.
pub inline fn divide(a: Int, b: Int) -> Int {
  if b == 0 { fail ArithmeticError.division_by_zero }
  if b == -1 { subtract(0, a) } else { a.floor_div(b) }
}

// Has the sign of b, so that -3 % 2 is 1.
pub inline fn remainder(a: Int, b: Int) -> Int {
  if b == 0 { fail ArithmeticError.division_by_zero }
  a.floor_mod(b)
}

pub inline fn absolute(a: Int) -> Int {
  if a < 0 { subtract(0, a) } else { a }
}

pub fn gcd(a: Int, b: Int) -> Int { known_gcd(a, b) else fail ArithmeticError.overflow }

// These two let a claim use the answers, without a proof that the calls return.
pub fn known_gcd(a: Int, b: Int) -> Int? {
  claim if result is some(divisor) { 0 <= divisor <= max(max(a, -a), max(b, -b)) }

  Int.of(magnitude(a).gcd(magnitude(b)))
}

pub fn known_primality(number: Int) -> Bool? { is_prime(number) }

fn magnitude(a: Int) -> u64 { u64(max(i128(a), -i128(a))) }

const small_primes: [u64; 12] = [2, 3, 5, 7, 11, 13, 17, 19, 23, 29, 31, 37]

// This is the Miller-Rabin test, which is exact with these bases: no composite below 3,215,031,751
// passes the first four, and none below 2^64 passes all twelve.
pub fn is_prime(number: Int) -> Bool {
  if number < 2 { return false }
  n = u64(number)
  for prime in small_primes {
    if n % prime == 0 { return n == prime }
  }

  if n < 41 * 41 { return true }
  base_count = if n < 3_215_031_751 { 4 } else { 12 }
  small_primes[..base_count].all(base => is_probable_prime(n, base))
}

fn is_probable_prime(n: u64, base: u64) -> Bool {
  twos = (n - 1).trailing_zeros()
  var power = u64(1), square = base, exponent = (n - 1) >> twos
  while exponent != 0 {
    if exponent & 1 == 1 { power = multiply_mod(power, square, n) }
    square = multiply_mod(square, square, n)
    exponent >>= 1
  }

  if power == 1 { return true }
  for _ in 0..twos {
    if power == n - 1 { return true }
    power = multiply_mod(power, power, n)
  }

  false
}

inline fn multiply_mod(a: u64, b: u64, n: u64) -> u64 { a.mul_high(b).div_wide(a *% b, n).1 }
