test "primes agree with a sieve" {
  var is_crossed_out = List.filled(20_000, false)
  for n in 2..20_000 {
    expect is_prime(n) == not is_crossed_out[n]
    for factor in 2..=19_999 / n { is_crossed_out[n * factor] = true }
  }
}

test "large primes, and composites that pass for some bases" {
  expect is_prime(2_147_483_647) and is_prime(9_223_372_036_854_775_783)
  expect not is_prime(each(-7, 0, 1, 25_326_001, 3_215_031_751, 3_825_123_056_546_413_051))
}

test "division rounds down, and the ends of the range fail cleanly" {
  expect divide(-3, 2) == -2 and remainder(-3, 2) == 1 and gcd(-12, 18) == 6
  expect divide(1, 0) fails :division_by_zero
  expect remainder(1, 0) fails :division_by_zero
  expect divide(Int.min_value(), -1) fails :overflow
  expect absolute(Int.min_value()) fails :overflow
  expect gcd(Int.min_value(), 0) fails :overflow
  expect remainder(Int.min_value(), -1) == 0 and gcd(Int.min_value(), 6) == 2
}
