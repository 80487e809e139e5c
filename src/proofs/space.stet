// Lemmas about the digits of a code.
part of space

proof fn digit_by_remainder(code: Int, stride: Int, radix: Int) {
  require code >= 0, stride > 0, radix > 0
  claim code / stride / radix == code / (stride * radix)
  claim code % (stride * radix) == code / stride % radix * stride + code % stride

  rest = code / stride % radix * stride + code % stride
  prove 0 <= rest < stride * radix
  prove code == code / stride / radix * (stride * radix) + rest
  division_is_unique(code, stride * radix, code / stride / radix, rest)
}

pub proof fn division_is_unique(number: Int, divisor: Int, quotient: Int, rest: Int) {
  require number >= 0, 0 <= rest < divisor, number == quotient * divisor + rest
  claim number / divisor == quotient and number % divisor == rest
}

// The product's low 64 bits are the fraction of code / size, with an error below 1 / size.
proof fn keeps_fraction(reciprocal: Int, size: Int, code: Int) {
  require 0 < size < 1 << 32, 0 <= code < 1 << 32, reciprocal == ((1 << 64) - 1) / size + 1
  claim code % size * (1 << 64)
    <= reciprocal * code % (1 << 64) * size
    < (code % size + 1) * (1 << 64)

  excess = reciprocal * size - (1 << 64)
  fraction = reciprocal * code - code / size * (1 << 64)
  prove 0 <= excess < size and 0 <= code * excess < 1 << 64
  prove fraction * size == code % size * (1 << 64) + code * excess
  prove 0 <= fraction * size < (1 << 64) * size
  prove 0 <= fraction < 1 << 64
  prove reciprocal * code % (1 << 64) == fraction
}

proof fn fraction_gives_digit(fraction: Int, stride: Int, radix: Int, digit: Int, rest: Int) {
  require 0 <= rest < stride, radix > 0, digit >= 0
  require (digit * stride + rest) * (1 << 64)
    <= fraction * (stride * radix)
    < (digit * stride + rest + 1) * (1 << 64)
  claim fraction * radix / (1 << 64) == digit

  prove (digit * (1 << 64)) * stride
    <= (fraction * radix) * stride
    < ((digit + 1) * (1 << 64)) * stride
  prove digit * (1 << 64) <= fraction * radix < (digit + 1) * (1 << 64)
}

proof fn reciprocal_reads(digit: Digit, stride: Int, radix: Int) {
  require stride > 0, radix > 0, stride * radix < 1 << 32, digit.radix == radix

  spec reciprocal = ((1 << 64) - 1) / (stride * radix) + 1

  require digit.reciprocal == reciprocal % (1 << 64)

  claim digit.reads(stride, radix)

  prove every code: u32 { digit.value_in(code) == digit_of(code, stride, radix) } by {
    prove reciprocal == digit.reciprocal or (reciprocal == 1 << 64 and digit.reciprocal == 0)
    prove digit.reciprocal * code % (1 << 64) == reciprocal * code % (1 << 64)
    keeps_fraction(reciprocal, stride * radix, code)
    digit_by_remainder(code, stride, radix)
    fraction_gives_digit(
      reciprocal * code % (1 << 64),
      stride,
      radix,
      code / stride % radix,
      code % stride,
    )
  }
}

// Whether a variable has a digit for each card that's left, and follows any that share its deck.
spec fn is_dealt_right(variables: [Variable], index: Int) -> Bool {
  if not (0 <= index < variables.size) { return false }
  own = variables[index]
  own.radix + own.dealt_before == own.deck.size()
    and own.dealt_before <= index
    and if own.dealt_before > 0 {
      earlier = variables[index - 1]
      earlier.dealt_before == own.dealt_before - 1
        and earlier.deck == own.deck
        and earlier.stride == own.stride * own.radix
    } else {
      true
    }
}

spec fn Variable.is_scaled(self, before: Variable, factor: Int) -> Bool {
  @deck == before.deck
    and @radix == before.radix
    and @dealt_before == before.dealt_before
    and @stride == before.stride * factor
}

spec fn run_of(code: Int, stride: Int) -> Int {
  opaque
  if stride > 0 { code / stride } else { 0 }
}

proof fn runs_are_multiples(code: Int, stride: Int, run: Int) {
  require code >= 0, stride > 0
  claim code - code % stride == stride * run_of(code, stride)
  claim (run_of(code, stride) == run) == (0 <= code - stride * run < stride)
}

spec fn run_start(starts: [Int], run: Int, count: Int) -> Int {
  if 0 <= run < starts.size { starts[run] } else { count }
}

// Whether they split the first `count` codes into runs.
spec fn are_runs(starts: [Int], codes: [u32], stride: Int, count: Int) -> Bool {
  run_start(starts, 0, count) == 0 and every run in 0..starts.size {
    end = run_start(starts, run + 1, count)
    0 <= starts[run] < end <= count <= codes.size and every at in starts[run]..end {
      run_of(codes[at], stride) == run_of(codes[starts[run]], stride)
    }
  }
}

proof fn same_run_same_cards(space: Space, index: Int, position: Int, one: Int, other: Int) {
  require 0 <= index < space.variables.size, one >= 0, other >= 0

  spec own = space.variables[index]

  require one / own.stride == other / own.stride
  decreases index

  claim space.put_back(position, space.first_dealt(index), index, one)
    == space.put_back(position, space.first_dealt(index), index, other)

  if own.dealt_before > 0 {
    prove is_dealt_right(space.variables, index)
    digit_by_remainder(one, own.stride, own.radix)
    digit_by_remainder(other, own.stride, own.radix)
    prove space.digit(index - 1, one) == space.digit(index - 1, other)
    same_run_same_cards(
      space,
      index - 1,
      position + Int(position >= space.digit(index - 1, one)),
      one,
      other,
    )
  }
}

proof fn same_run_same_value(space: Space, index: Int, one: Int, other: Int) {
  require 0 <= index < space.variables.size, one >= 0, other >= 0
  require run_of(one, space.variables[index].stride) == run_of(other, space.variables[index].stride)
  claim space.value(index, one) == space.value(index, other)
    and space.digit(index, one) == space.digit(index, other)

  prove space.digit(index, one) == space.digit(index, other)

  same_run_same_cards(space, index, space.digit(index, one), one, other)
}
