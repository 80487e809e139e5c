// Lemmas about the digits of a code.
part of space

pub proof fn digit_by_remainder(code: Int, stride: Int, radix: Int) {
  require code >= 0, stride > 0, radix > 0
  claim code / stride / radix == code / (stride * radix)
  claim code % (stride * radix) == code / stride % radix * stride + code % stride
}

pub proof fn division_is_unique(number: Int, divisor: Int, quotient: Int, rest: Int) {
  require number >= 0, 0 <= rest < divisor, number == quotient * divisor + rest
  claim number / divisor == quotient and number % divisor == rest
}

// The product's low 64 bits are the fraction of code / size, with an error below 1 / size.
proof fn keeps_fraction(reciprocal: Int, size: Int, code: Int) {
  require 0 < size < 1 << 32, 0 <= code < 1 << 32, reciprocal == ((1 << 64) - 1) / size + 1
  claim code % size * (1 << 64)
    <= reciprocal * code % (1 << 64) * size
    < (code % size + 1) * (1 << 64)

  excess = reciprocal * size - (1 << 64)
  fraction = reciprocal * code - code / size * (1 << 64)
  prove 0 <= excess < size and 0 <= code * excess < 1 << 64
  prove 0 <= fraction * size < (1 << 64) * size
}

proof fn fraction_gives_digit(fraction: Int, stride: Int, radix: Int, digit: Int, rest: Int) {
  require 0 <= rest < stride, radix > 0, digit >= 0
  require (digit * stride + rest) * (1 << 64)
    <= fraction * (stride * radix)
    < (digit * stride + rest + 1) * (1 << 64)
  claim fraction * radix / (1 << 64) == digit

  prove (digit * (1 << 64)) * stride
    <= (fraction * radix) * stride
    < ((digit + 1) * (1 << 64)) * stride
}

proof fn reciprocal_reads(digit: Digit, stride: Int, radix: Int) {
  require stride > 0, radix > 0, stride * radix < 1 << 32, digit.radix == radix

  spec reciprocal = ((1 << 64) - 1) / (stride * radix) + 1

  require digit.reciprocal == reciprocal % (1 << 64)

  claim digit.reads(stride, radix)

  prove every code: u32 { digit.value_in(code) == digit_of(code, stride, radix) } by {
    prove reciprocal == digit.reciprocal or (reciprocal == 1 << 64 and digit.reciprocal == 0)
    keeps_fraction(reciprocal, stride * radix, code)
    fraction_gives_digit(
      reciprocal * code % (1 << 64),
      stride,
      radix,
      code / stride % radix,
      code % stride,
    )
  }
}

// Whether a variable has a digit for each card that's left, and follows any that share its deck.
spec fn is_dealt_right(variables: [Variable], index: Int) -> Bool {
  if not (0 <= index < variables.size) { return false }
  own = variables[index]
  own.radix + own.dealt_before == own.deck.size()
    and own.dealt_before <= index
    and if own.dealt_before > 0 {
      earlier = variables[index - 1]
      earlier.dealt_before == own.dealt_before - 1
        and not earlier.is_picked
        and not own.is_picked
        and earlier.deck == own.deck
        and earlier.stride == own.stride * own.radix
    } else {
      true
    }
}

spec fn Variable.is_scaled(self, before: Variable, factor: Int) -> Bool {
  @is_picked == before.is_picked
    and @deck == before.deck
    and @radix == before.radix
    and @dealt_before == before.dealt_before
    and @stride == before.stride * factor
}

spec fn run_of(code: Int, stride: Int) -> Int {
  opaque
  if stride > 0 { code / stride } else { 0 }
}

spec fn run_start(starts: [Int], run: Int, count: Int) -> Int {
  if 0 <= run < starts.size { starts[run] } else { count }
}

// Whether they split the first `count` codes into runs.
spec fn are_runs(starts: [Int], codes: [u32], stride: Int, count: Int) -> Bool {
  run_start(starts, 0, count) == 0 and every run in 0..starts.size {
    end = run_start(starts, run + 1, count)
    0 <= starts[run] < end <= count <= codes.size and every at in starts[run]..end {
      run_of(codes[at], stride) == run_of(codes[starts[run]], stride)
    }
  }
}

proof fn same_run_same_cards(space: Space, index: Int, position: Int, one: Int, other: Int) {
  require 0 <= index < space.variables.size, one >= 0, other >= 0

  spec own = space.variables[index]

  require one / own.stride == other / own.stride
  decreases index

  claim space.put_back(position, space.first_dealt(index), index, one)
    == space.put_back(position, space.first_dealt(index), index, other)

  if own.dealt_before > 0 {
    digit_by_remainder(one, own.stride, own.radix)
    same_run_same_cards(
      space,
      index - 1,
      position + Int(position >= space.digit(index - 1, one)),
      one,
      other,
    )
  }
}

proof fn same_run_same_value(space: Space, index: Int, one: Int, other: Int) {
  require 0 <= index < space.variables.size, one >= 0, other >= 0
  require run_of(one, space.variables[index].stride) == run_of(other, space.variables[index].stride)
  claim space.value(index, one) == space.value(index, other)
    and space.digit(index, one) == space.digit(index, other)

  same_run_same_cards(space, index, space.digit(index, one), one, other)
}

// The stride of the digit before this one. Before the first, it's the number of codes.
spec fn stride_before(variables: [Variable], index: Int, code_count: Int) -> Int {
  if 0 < index <= variables.size { Int(variables[index - 1].stride) } else { code_count }
}

// Whether a variable's digit is the one before it, or fills that one's stride. The last stride
// is 1.
spec fn has_stride(variables: [Variable], index: Int, code_count: Int) -> Bool {
  opaque
  if not (0 <= index < variables.size) { return stride_before(variables, index, code_count) == 1 }
  own = variables[index]
  stride_before(variables, index, code_count) == own.stride * own.radix
    or (own.is_picked and index > 0 and variables[index - 1].stride == own.stride)
}

spec fn Variable.tells_apart(self, own: Variable, one: Int, other: Int) -> Bool {
  @is_picked
    and @stride == own.stride
    and @radix == own.radix
    and @deck.card(one) != @deck.card(other)
}

// Whether any two positions give different cards, to the variable or to one that's picked with it.
spec fn shows_digit(variables: [Variable], index: Int) -> Bool {
  opaque
  if not (0 <= index < variables.size) { return false }
  own = variables[index]
  (own.deck is not :run(_, _) or not own.is_picked) and every later in 0..own.deck.size() {
    every position in 0..later {
      if own.is_picked {
        any fellow in 0..variables.size { variables[fellow].tells_apart(own, position, later) }
      } else {
        own.deck.card(position) != own.deck.card(later)
      }
    }
  }
}

// Whether some decks of one size have no row twice, and have been dealt from as often as is said.
spec fn can_follow(variables: [Variable], decks: [Deck], dealt_before: Int) -> Bool {
  decks.size > 0
    and (every deck in decks {
      deck.size() == decks[0].size() and (decks.size == 1 or deck is not :run(_, _))
    })
    and (dealt_before == 0
      or (decks.size == 1
        and variables.last() is some(last)
        and not last.is_picked
        and last.dealt_before == dealt_before - 1
        and last.deck == decks[0]))
    and every later in 0..decks[0].size() {
      every position in 0..later {
        any column in 0..decks.size { decks[column].card(position) != decks[column].card(later) }
      }
    }
}

spec fn has_added_digit(
  variables: [Variable],
  earlier: [Variable],
  decks: [Deck],
  dealt_before: Int,
) -> Bool {
  if not can_follow(earlier, decks, dealt_before) or variables.size != earlier.size + decks.size {
    return false
  }

  radix = decks[0].size() - dealt_before
  (every index in 0..earlier.size { variables[index].is_scaled(earlier[index], radix) })
    and every index in earlier.size..variables.size {
      own = variables[index]
      own.deck == decks[index - earlier.size]
        and own.radix == radix
        and own.stride == 1
        and own.dealt_before == dealt_before
        and own.is_picked == (decks.size > 1)
    }
}

proof fn digit_keeps_order(variables: [Variable], before: Space, decks: [Deck], dealt_before: Int) {
  require has_added_digit(variables, before.variables, decks, dealt_before)
  claim decks.size > 0 and every index in 0..=variables.size {
    has_stride(variables, index, before.code_count * (decks[0].size() - dealt_before))
  }

  claim every index in 0..variables.size { is_dealt_right(variables, index) }
  claim every index in 0..variables.size { shows_digit(variables, index) }

  count = before.variables.size

  prove every index in 0..count { shows_digit(variables, index) } by {
    prove shows_digit(before.variables, index)
  }
}

pub proof fn assignment_has_cards(space: Space, code: Int) {
  claim space.has_cards(space.assignment(code))

  prove every index in 0..space.variables.size {
    space.is_card(index, space.value(index, code))
  } by {
    if space.variables[index].deck is :dealt(deal, name) {
      value_can_be_taken(deal.value, name, space.position(index, code))
    }
  }
}

// With the same cards taken out, positions keep their order when those are put back.
proof fn putting_back_keeps_order(
  space: Space,
  position: Int,
  rival: Int,
  first: Int,
  end: Int,
  one: Int,
  other: Int,
) {
  require every index in first..end { space.digit(index, one) == space.digit(index, other) }
  decreases end - first
  claim (space.put_back(position, first, end, one) < space.put_back(rival, first, end, other))
    == (position < rival)
  claim (space.put_back(position, first, end, one) == space.put_back(rival, first, end, other))
    == (position == rival)

  if first < end {
    digit = space.digit(end - 1, one)
    putting_back_keeps_order(
      space,
      position + Int(position >= digit),
      rival + Int(rival >= digit),
      first,
      end - 1,
      one,
      other,
    )
  }
}

proof fn value_shows_digit(space: Space, index: Int, one: Int, other: Int) {
  require 0 <= index < space.variables.size, not space.variables[index].is_picked
  require every earlier in space.first_dealt(index)..index {
    space.digit(earlier, one) == space.digit(earlier, other)
  }

  claim (space.value(index, one) == space.value(index, other))
    == (space.digit(index, one) == space.digit(index, other))

  putting_back_keeps_order(
    space,
    space.digit(index, one),
    space.digit(index, other),
    space.first_dealt(index),
    index,
    one,
    other,
  )
}

proof fn assignment_shows_digits(space: Space, count: Int, one: Int, other: Int) {
  require 0 <= count <= space.variables.size, space.assignment(one) == space.assignment(other)
  decreases count
  claim every index in 0..count { space.digit(index, one) == space.digit(index, other) }

  if count > 0 {
    assignment_shows_digits(space, count - 1, one, other)
    own = space.variables[count - 1]
    (a, b) = (space.digit(count - 1, one), space.digit(count - 1, other))
    if own.is_picked {
      prove every fellow in 0..space.variables.size {
        not space.variables[fellow].tells_apart(own, min(a, b), max(a, b))
      }
    } else {
      value_shows_digit(space, count - 1, one, other)
    }
  }
}

// Different codes give different values.
pub proof fn assignment_shows_code(space: Space, one: Int, other: Int) {
  require 0 <= one < space.code_count,
    0 <= other < space.code_count,
    space.assignment(one) == space.assignment(other)
  claim one == other

  assignment_shows_digits(space, space.variables.size, one, other)
  digits_show_run(space, space.variables.size, one, other)
}

proof fn runs_split(stride: Int, radix: Int, one: Int, other: Int) {
  require stride > 0, radix > 0, one >= 0, other >= 0
  claim (run_of(one, stride) == run_of(other, stride))
    == (run_of(one, stride * radix) == run_of(other, stride * radix)
      and digit_of(one, stride, radix) == digit_of(other, stride, radix))

  digit_by_remainder(one, stride, radix)
  digit_by_remainder(other, stride, radix)
}

proof fn digits_show_run(space: Space, count: Int, one: Int, other: Int) {
  require 0 <= one < space.code_count,
    0 <= other < space.code_count,
    0 <= count <= space.variables.size
  require every index in 0..count { space.digit(index, one) == space.digit(index, other) }
  decreases count

  spec stride = stride_before(space.variables, count, space.code_count)
  claim run_of(one, stride) == run_of(other, stride)

  if count > 0 {
    digits_show_run(space, count - 1, one, other)
    prove has_stride(space.variables, count - 1, space.code_count)
      and space.digit(count - 1, one) == space.digit(count - 1, other)
    runs_split(stride, space.variables[count - 1].radix, one, other)
  }
}

// Along a row, every digit but the last stays the same.
proof fn row_keeps_digits(space: Space, axis: Axis, index: Int, one: Int, other: Int) {
  require space.has_axis(axis),
    0 <= index < axis.variable,
    one >= 0,
    other >= 0,
    one / axis.radix == other / axis.radix
  decreases axis.variable - index
  claim run_of(one, space.variables[index].stride) == run_of(other, space.variables[index].stride)

  next = space.variables[index + 1]
  prove has_stride(space.variables, index + 1, space.code_count)
    and shows_digit(space.variables, index + 1)
  if index + 1 < axis.variable {
    row_keeps_digits(space, axis, index + 1, one, other)
    runs_split(next.stride, next.radix, one, other)
  } else {
    prove has_stride(space.variables, index + 2, space.code_count)
  }
}

proof fn strides_divide_count(space: Space, index: Int) {
  require 0 <= index <= space.variables.size
  decreases index
  claim space.code_count % stride_before(space.variables, index, space.code_count) == 0

  if index > 0 { strides_divide_count(space, index - 1) }
}

pub proof fn axis_is_last(space: Space, axis: Axis) {
  require space.has_axis(axis)
  claim 0 < axis.radix <= axis.width
    and axis.width - axis.radix <= axis.variable
    and axis.variable == space.variable_count() - 1
  claim space.code_count % axis.radix == 0

  strides_divide_count(space, axis.variable)
}

// Where the card of a variable that shares the axis's deck is, in a row.
pub spec fn Space.dealt_column(self, axis: Axis, variable: Int, row: Int) -> Int {
  @value(variable, row * axis.radix) - axis.low
}

pub spec fn Axis.first_sharing(self) -> Int { @variable - (@width - @radix) }

// Whether one of the variables before `end` has taken the card in this column.
pub spec fn Space.is_dealt(self, axis: Axis, row: Int, column: Int, end: Int) -> Bool {
  decreases end - axis.first_sharing()

  end > axis.first_sharing()
    and (@dealt_column(axis, end - 1, row) == column or @is_dealt(axis, row, column, end - 1))
}

// How many of the cards before this column those variables have left.
pub spec fn Space.left_before(self, axis: Axis, row: Int, column: Int, end: Int) -> Int {
  decreases end - axis.first_sharing()

  if end <= axis.first_sharing() { return column }
  @left_before(axis, row, column, end - 1) - Int(@dealt_column(axis, end - 1, row) < column)
}

proof fn shares_axis_deck(space: Space, axis: Axis, index: Int) {
  require space.has_axis(axis), axis.first_sharing() <= index <= axis.variable
  decreases axis.variable - index
  claim index >= 0
    and space.first_dealt(index) == axis.first_sharing()
    and space.variables[index].deck == space.variables[axis.variable].deck

  if index < axis.variable { shares_axis_deck(space, axis, index + 1) }
}

// Counting the cards that are left undoes putting the others back.
proof fn counting_undoes_putting_back(
  space: Space,
  axis: Axis,
  row: Int,
  column: Int,
  position: Int,
  end: Int,
) {
  spec (first, code) = (axis.first_sharing(), row * axis.radix)

  require space.has_axis(axis), first <= end <= axis.variable
  decreases end - first

  claim (space.put_back(position, first, end, code) == column)
    == (not space.is_dealt(axis, row, column, end)
      and space.left_before(axis, row, column, end) == position)
  claim (0 <= space.put_back(position, first, end, code) < axis.width)
    == (0 <= position < axis.width - (end - first))

  if first < end {
    (digit, left) = (space.digit(end - 1, code), space.left_before(axis, row, column, end - 1))
    shares_axis_deck(space, axis, end - 1)
    counting_undoes_putting_back(
      space,
      axis,
      row,
      column,
      position + Int(position >= digit),
      end - 1,
    )
    counting_undoes_putting_back(space, axis, row, column, left, end - 1)
    putting_back_keeps_order(space, digit, left, first, end - 1, code, code)
  }
}

// The column that a row's last digit stands for.
pub spec fn Space.column_for(self, axis: Axis, row: Int, digit: Int) -> Int {
  opaque
  @put_back(digit, axis.first_sharing(), axis.variable, row * axis.radix)
}

// A row's digits stand for just the columns that haven't been dealt.
pub proof fn digits_are_columns(space: Space, axis: Axis, row: Int, digit: Int, column: Int) {
  require space.has_axis(axis)
  claim (space.column_for(axis, row, digit) == column)
    == (not space.is_dealt(axis, row, column, axis.variable)
      and space.left_before(axis, row, column, axis.variable) == digit)
  claim (0 <= space.column_for(axis, row, digit) < axis.width) == (0 <= digit < axis.radix)

  counting_undoes_putting_back(space, axis, row, column, digit, axis.variable)
}

pub proof fn columns_rise(space: Space, axis: Axis, row: Int, digit: Int, later: Int) {
  require digit < later
  claim space.column_for(axis, row, digit) < space.column_for(axis, row, later)

  putting_back_keeps_order(
    space,
    digit,
    later,
    axis.first_sharing(),
    axis.variable,
    row * axis.radix,
    row * axis.radix,
  )
}

pub proof fn assignment_in_row(space: Space, axis: Axis, row: Int, digit: Int) {
  require space.has_axis(axis), row >= 0, 0 <= digit < axis.radix

  spec start = row * axis.radix
  claim space.assignment(start + digit) == space.assignment(start)
    .with_value(axis.variable, axis.low + space.column_for(axis, row, digit))

  division_is_unique(start, axis.radix, row, 0)
  prove every index in 0..axis.variable {
    space.value(index, start + digit) == space.value(index, start)
      and space.digit(index, start + digit) == space.digit(index, start)
  } by {
    row_keeps_digits(space, axis, index, start + digit, start)
    same_run_same_value(space, index, start + digit, start)
  }

  prove has_stride(space.variables, axis.variable + 1, space.code_count)
  putting_back_keeps_order(
    space,
    digit,
    digit,
    axis.first_sharing(),
    axis.variable,
    start + digit,
    start,
  )
}

spec fn Field.agrees(self, one: Int, other: Int) -> Bool {
  digit_of(one, @stride, @radix) == digit_of(other, @stride, @radix)
}

spec fn fields_agree(fields: [Field], one: Int, other: Int) -> Bool {
  opaque
  every field in fields { field.agrees(one, other) }
}

proof fn merged_digit(code: Int, stride: Int, radix: Int, high_radix: Int) {
  require code >= 0, stride > 0, radix > 0, high_radix > 0
  claim digit_of(code, stride, high_radix * radix)
    == digit_of(code, stride * radix, high_radix) * radix + digit_of(code, stride, radix)

  digit_by_remainder(code, stride, radix)
}

proof fn fields_merge(merged: Field, high: Field, low: Field) {
  require high.stride == low.stride * low.radix,
    merged.stride == low.stride,
    merged.radix == high.radix * low.radix
  claim every one: u32 {
    every other: u32 {
      merged.agrees(one, other) == (high.agrees(one, other) and low.agrees(one, other))
    }
  } by {
    merged_digit(one, low.stride, low.radix, high.radix)
    merged_digit(other, low.stride, low.radix, high.radix)
  }
}

pub proof fn digits_are_unique(radix: Int, high: Int, low: Int, other_high: Int, other_low: Int) {
  require 0 <= low < radix, 0 <= other_low < radix
  claim (high * radix + low == other_high * radix + other_low)
    == (high == other_high and low == other_low)
}

// Whether those of the variables that are below `count` have digits of their own, and include any
// that were dealt before them.
spec fn Space.can_be_read_alone(self, variables: [Size], count: Int) -> Bool {
  every index in 0..min(count, @variables.size) {
    if variables.has(index) {
      not @variables[index].is_picked
        and (@variables[index].dealt_before == 0 or (index > 0 and variables.has(index - 1)))
    }
  }
}

spec fn Space.digits_agree(self, variables: [Size], count: Int, one: Int, other: Int) -> Bool {
  every index in 0..min(count, @variables.size) {
    if variables.has(index) { @digit(index, one) == @digit(index, other) }
  }
}

spec fn Space.are_fields_for(self, fields: [Field], variables: [Size], count: Int) -> Bool {
  every one: u32 {
    every other: u32 {
      fields_agree(fields, one, other) == @digits_agree(variables, count, one, other)
    }
  }
}

proof fn earlier_cards_are_seen(space: Space, variables: [Size], index: Int) {
  require 0 <= index < space.variables.size,
    variables.has(index),
    space.can_be_read_alone(variables, space.variables.size)
  decreases index
  claim every earlier in space.first_dealt(index)..index { earlier >= 0 and variables.has(earlier) }

  if space.variables[index].dealt_before > 0 { earlier_cards_are_seen(space, variables, index - 1) }
}

proof fn digits_show_values(space: Space, variables: [Size], count: Int, one: Int, other: Int) {
  require 0 <= count <= space.variables.size,
    space.can_be_read_alone(variables, space.variables.size)
  decreases count
  claim space.digits_agree(variables, count, one, other) == every index in 0..count {
    if variables.has(index) { space.value(index, one) == space.value(index, other) }
  }

  if count > 0 {
    digits_show_values(space, variables, count - 1, one, other)
    if variables.has(count - 1) and space.digits_agree(variables, count - 1, one, other) {
      earlier_cards_are_seen(space, variables, count - 1)
      value_shows_digit(space, count - 1, one, other)
    }
  }
}

proof fn fields_show_values(
  space: Space,
  fields: [Field],
  variables: [Size],
  high: Field,
  low: Field,
) {
  require space.can_be_read_alone(variables, space.variables.size),
    space.are_fields_for(fields, variables, space.variables.size)
  require fields.size <= 2,
    high == (fields.get(0) else Field {}),
    low == (fields.get(1) else Field {})
  claim every one: u32 {
    every other: u32 {
      (high.agrees(one, other) and low.agrees(one, other)) == space.agree_on(variables, one, other)
    }
  } by {
    digits_show_values(space, variables, space.variables.size, one, other)
  }
}
