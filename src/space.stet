// Gives a code to every way that the hidden values can fall.
//
// A code is a mixed-radix number with a digit for each choice, the first being the most
// significant. The values are never stored, since any of them can be read back from the code.
import ./deal { Deal, numbers_give_different_deals, value_can_be_taken }
import ./world_set { is_rising }

part proofs/space

// A code fits in a u32, with room for the two marks that a sweep uses.
pub const max_codes = 0xffff_fffe

// The values that a variable can take. A run needs no memory, however long it is. Nor does
// the list of what one name gets in each way to make a deal.
pub type Deck = run(low: Int, count: Size) | listed(List<Int>) | dealt(Frozen<Deal>, name: Size)

// It includes both ends.
pub data Range { low: Int, high: Int }

pub fn Range.has(self, value: Int) -> Bool { @low <= value <= @high }

pub type SetupError = too_many_worlds | too_few_cards

// The variable's digit is code / stride % radix. `dealt_before` is how many of the variables just
// before it have taken cards from the same deck, which its digit skips. One that `is_picked`
// shares its digit with others.
type Variable {
  deck: Deck,
  radix: u32 where it > 0,
  stride: u32 where it > 0,
  dealt_before: Size,
  is_picked: Bool,
}

// Reads code / stride % radix by multiplying, where dividing would take much longer.
pub type Digit { reciprocal: u64, pub readonly radix: u32 }

fn Digit.new(stride: u32, radix: u32) -> Digit {
  require stride > 0, radix > 0
  claim result.reads(stride, radix) by { reciprocal_reads(result, stride, radix) }

  // This is 2^64 / (stride * radix), rounded up, in 64 bits.
  Digit { reciprocal: u64.max_value() / u64(stride * radix) +% 1, radix }
}

// The first product keeps just the fraction of code / (stride * radix). Both of those are below
// 2^32, so its error is too small to reach the next code's.
pub inline fn Digit.of(self, code: u32) -> u32 {
  claim result == @value_in(code)

  u32((@reciprocal *% u64(code)).mul_high(@radix))
}

pub spec fn Digit.value_in(self, code: u32) -> Int {
  opaque

  claim 0 <= result and (@radix == 0 or result < @radix)

  @reciprocal * code % (1 << 64) * @radix / (1 << 64)
}

pub spec fn Digit.reads(self, stride: Int, radix: Int) -> Bool {
  @radix == radix and every code: u32 { @value_in(code) == digit_of(code, stride, radix) }
}

spec fn digit_of(code: Int, stride: Int, radix: Int) -> Int {
  opaque

  claim result >= 0 and (radix <= 0 or result < radix)

  if code >= 0 and stride > 0 and radix > 0 { code / stride % radix } else { 0 }
}

// Says that the variables in first..end can't use a card more often than the deck has it.
type Stock { first: Size, end: Size, copies: List<Int> }

// A deal of hands that can run short of cards, and one of its variables.
type ShortDeal { deal: Frozen<Deal>, variable: Size }

pub type Space {
  pub readonly code_count: Size = 1,
  variables: List<Variable> = [],
  stocks: List<Stock> = [],
  short_deals: List<ShortDeal> = [],
}
  claim 1 <= @code_count <= max_codes
  claim every index in 0..@variables.size { is_dealt_right(@variables, index) }
  claim every index in 0..=@variables.size { has_stride(@variables, index, @code_count) }
  claim every index in 0..@variables.size { shows_digit(@variables, index) }

// A value for each variable. A whole hand of cards is one variable's value.
pub spec data Assignment { values: List<Int> }

pub spec fn Assignment.value(self, variable: Int) -> Int {
  if 0 <= variable < @values.size { @values[variable] } else { 0 }
}

pub spec fn Assignment.with_value(self, variable: Int, value: Int) -> Assignment {
  if 0 <= variable < @values.size {
    Assignment { values: @values.with_item_at(variable, value) }
  } else {
    self
  }
}

pub spec fn Assignment.differs_only_in(self, other: Assignment, variable: Int) -> Bool {
  opaque
  @values.size == other.values.size and every index in 0..@values.size {
    index == variable or @values[index] == other.values[index]
  }
}

// This is what a code means.
pub spec fn Space.assignment(self, code: Int) -> Assignment {
  opaque

  claim result.values.size == @variables.size
    and every index in 0..@variables.size { result.values[index] == @value(index, code) }

  Assignment { values: range_list(0, @variables.size).map(index => @value(index, code)) }
}

pub spec fn Space.value(self, index: Int, code: Int) -> Int {
  opaque
  if 0 <= index < @variables.size { @variables[index].deck.card(@position(index, code)) } else { 0 }
}

// Where a variable's card is in its deck.
spec fn Space.position(self, index: Int, code: Int) -> Int {
  @put_back(@digit(index, code), @first_dealt(index), index, code)
}

spec fn Space.digit(self, index: Int, code: Int) -> Int {
  if 0 <= index < @variables.size {
    digit_of(code, @variables[index].stride, @variables[index].radix)
  } else {
    0
  }
}

spec fn Space.first_dealt(self, index: Int) -> Int {
  if 0 <= index < @variables.size { index - @variables[index].dealt_before } else { index }
}

// Turns a position among the cards that the variables first..end have left into one in the deck.
spec fn Space.put_back(self, position: Int, first: Int, end: Int, code: Int) -> Int {
  decreases end - first
  claim position <= result <= position + max(end - first, 0)

  if end <= first { return position }
  @put_back(position + Int(position >= @digit(end - 1, code)), first, end - 1, code)
}

spec fn Deck.card(self, position: Int) -> Int {
  match self {
    :run(low, _) => low + position
    :listed(cards) => if 0 <= position < cards.size { cards[position] } else { 0 }
    :dealt(deal, name) => deal.value_for(name, position)
  }
}

pub fn Space.new() -> Space { Space {} }

pub fn Space.variable_count(self) -> Size { @variables.size }

// A last variable whose deck is the `width` numbers from `low`. `radix` of those haven't been
// dealt.
pub data Axis { variable: Size, low: Int, width: Size, radix: Size }

// The variables from this one on share the axis's deck.
pub fn Axis.first_dealt(self) -> Size { @variable - (@width - @radix) }

pub spec fn Space.has_axis(self, axis: Axis) -> Bool {
  @stocks.size == 0
    and @short_deals.size == 0
    and axis.variable == @variables.size - 1
    and @variables[axis.variable].radix == axis.radix
    and @variables[axis.variable].deck is :run(low, width)
    and low == axis.low
    and width == axis.width
}

// Returns none if the last deck isn't a run, or if some codes can't be supplied.
pub fn Space.axis(self) -> Axis? {
  claim if result is some(axis) { @has_axis(axis) }

  last = try @variables.last()
  :run(low, width) = last.deck else return none
  if not (@stocks.is_empty() and @short_deals.is_empty()) { return none }
  Axis { variable: @variables.size - 1, low, width, radix: last.radix }
}

pub spec fn Space.is_card(self, variable: Int, value: Int) -> Bool {
  0 <= variable < @variables.size and match @variables[variable].deck {
    :run(low, count) => low <= value < low + count
    :listed(cards) => cards.has(value)
    :dealt(deal, name) => deal.can_take(name, value)
  }
}

// Whether each value is a card of its variable's deck, even if two have taken the same one.
pub spec fn Space.has_cards(self, assignment: Assignment) -> Bool {
  opaque
  assignment.values.size == @variables.size
    and every variable in 0..@variables.size { @is_card(variable, assignment.values[variable]) }
}

pub fn Space.range_of(self, variable: Size) -> Range {
  claim every assignment: Assignment {
    if @has_cards(assignment) { result.low <= assignment.value(variable) <= result.high }
  }

  match @variables[variable].deck {
    :run(low, count) => Range { low, high: low + (count - 1) }
    :listed(cards) => {
      (some(low), some(high)) = (cards.min(), cards.max()) else panic("a deck has a card")
      Range { low, high }
    }
    :dealt(deal, name) => deal.range_of(name)
  }
}

// Returns two parts of a code that say what these variables are and nothing more, if there are any.
pub fn Space.digits_for(self, variables: [Size]) -> (Digit, Digit)? {
  claim if result is some((high, low)) {
    low.radix > 0 and every one: u32 {
      every other: u32 {
        (high.value_in(one) == high.value_in(other) and low.value_in(one) == low.value_in(other))
          == @agree_on(variables, one, other)
      }
    }
  }

  var fields = List<Field>()
  for index, variable in @variables {
    invariant @can_be_read_alone(variables, index) and @are_fields_for(fields, variables, index)
    invariant if index > 0 and variables.has(index - 1) {
      fields.last() is some(last) and last.stride == @variables[index - 1].stride
    }

    if not variables.has(index) { continue }
    follows = index > 0 and variables.has(index - 1)
    if variable.is_picked or (variable.dealt_before > 0 and not follows) { return none }

    add_field(edit fields, Field { stride: variable.stride, radix: variable.radix }, follows)
  }

  if fields.size > 2 { return none }
  (high, low) = (fields.get(0) else Field {}, fields.get(1) else Field {})
  proof fields_show_values(self, fields, variables, high, low)
  (Digit.new(high.stride, high.radix), Digit.new(low.stride, low.radix))
}

pub spec fn Space.agree_on(self, variables: [Size], one: Int, other: Int) -> Bool {
  opaque
  every index in 0..@variables.size {
    if variables.has(index) { @value(index, one) == @value(index, other) }
  }
}

// Some neighboring digits of a code, taken as one.
data Field { stride: u32 where it > 0 = 1, radix: u32 where it > 0 = 1 }

// If the field `follows` the last one, it's merged with that.
fn add_field(edit fields: List<Field>, field: Field, follows: Bool) {
  proved require if follows {
    fields.last() is some(last) and last.stride == field.stride * field.radix
  }

  claim fields.last() is some(last) and last.stride == field.stride
  claim every one: u32 {
    every other: u32 {
      fields_agree(fields, one, other)
        == (fields_agree(old fields, one, other) and field.agrees(one, other))
    }
  }

  if follows and fields.pop() is some(earlier) {
    merged = Field { stride: field.stride, radix: earlier.radix * field.radix }
    proof fields_merge(merged, earlier, field)
    fields.push(merged)
  } else {
    fields.push(field)
  }
}

// Adds variables that each take any value of the deck, whatever the others take.
pub fn Space.choose(edit self, count: Size, deck: Deck) {
  require deck is not :dealt(_, _)

  distinct = if deck is :listed(cards) { Deck.listed(Set.of(cards).keys()) } else { deck }
  for _ in 0..count { @add_digit([copy distinct], 0) }
}

// Adds variables that each take a card out of the deck.
pub fn Space.deal(edit self, count: Size, deck: Deck) {
  require deck is not :dealt(_, _)

  if count > deck.size() { fail SetupError.too_few_cards }

  // Swapping two equal cards doesn't make another world. So a deck with repeats is chosen from by
  // value, and `codes_in` leaves out the choices that it can't supply.
  if deck is :listed(cards) and Set.of(cards).size < cards.size {
    var copies = Map<Int, Int>()
    for card in cards { copies.increment(card) }
    first = @variables.size
    @choose(count, :listed(copies.keys()))
    @stocks.push(Stock { first, end: @variables.size, copies: copies.values() })
    return
  }

  for dealt_before in 0..count { @add_digit([copy deck], dealt_before) }
}

// Adds a variable for each of the deal's names. They share one digit, which is the deal's number.
pub fn Space.deal_hands(edit self, deal: Frozen<Deal>) {
  variable = @variables.size
  decks = List.filled_by(deal.name_count(), name => Deck.dealt(deal, name))
  prove every later in 0..deal.count {
    every position in 0..later {
      any column in 0..decks.size { decks[column].card(position) != decks[column].card(later) }
    }
  } by {
    numbers_give_different_deals(deal.value, position, later)
  }

  @add_digit(decks, 0)
  if deal.can_run_short { @short_deals.push(ShortDeal { deal, variable }) }
}

// Adds a variable for each column. They share one digit, which picks the row.
pub fn Space.pick(edit self, rows: [List<Int>]) {
  require rows.size > 0, rows[0].size > 0
  proved require every row in rows { row.size == rows[0].size }

  distinct = Set.of(rows).keys()
  decks = List.filled_by(rows[0].size, column => Deck.listed(distinct.map(row => row[column])))
  prove every later in 0..distinct.size {
    every position in 0..later {
      any column in 0..decks.size { decks[column].card(position) != decks[column].card(later) }
    }
  } by {
    prove distinct[position] != distinct[later]
      and distinct[position].size == decks.size
      and distinct[later].size == decks.size
    prove every column in 0..decks.size {
      decks[column].card(position) == distinct[position][column]
        and decks[column].card(later) == distinct[later][column]
    }
  }

  @add_digit(decks, 0)
}

// Adds a least significant digit, and a variable for each deck that it picks a card from.
fn Space.add_digit(edit self, decks: [Deck], dealt_before: Size) {
  proved require can_follow(@variables, decks, dealt_before)
  claim if succeeds and decks.size == 1 {
    @variables.last() is some(last)
      and not last.is_picked
      and last.dealt_before == dealt_before
      and last.deck == decks[0]
  }

  radix = decks[0].size() - dealt_before
  if radix > max_codes / @code_count { fail SetupError.too_many_worlds }

  is_picked = decks.size > 1
  added =
    decks.map(deck => Variable { deck, radix: u32(radix), stride: 1, dealt_before, is_picked })
  spec before = self
  for edit variable in @variables { variable.stride *= u32(radix) }
  @variables.append(added)
  proof digit_keeps_order(@variables, before, decks, dealt_before)
  @code_count *= radix
}

// Whether no deck has to give more copies of a card than it has.
pub spec fn Space.can_supply(self, code: Int) -> Bool {
  @has_stock(code)
    and every short in @short_deals { short.deal.can_supply(@digit(short.variable, code)) }
}

spec fn Space.has_stock(self, code: Int) -> Bool {
  every stock in @stocks {
    stock.has_enough(range_list(stock.first, stock.end).map(index => @digit(index, code)))
  }
}

spec fn Stock.has_enough(self, cards: [Int]) -> Bool {
  every card in cards {
    0 <= card < @copies.size and cards.count(other => other == card) <= @copies[card]
  }
}

// Returns the codes in start..end that the decks can supply.
pub fn Space.codes_in(self, start: Size, end: Size) -> List<u32> {
  require start <= end <= @code_count
  claim is_rising(result) and every code: u32 {
    result.has(code) == (start <= code < end and @can_supply(code))
  }

  var codes = @codes_in_stock(start, end)
  for short in @short_deals { codes = @supplied(short, codes) }

  codes
}

fn Space.supplied(self, short: ShortDeal, codes: [u32]) -> List<u32> {
  proved require is_rising(codes)
  claim is_rising(result) and every code: u32 {
    result.has(code) == (codes.has(code) and short.deal.can_supply(@digit(short.variable, code)))
  }

  var kept = List<u32>()
  for at, is_supplied in short.deal.supplied(@variables[short.variable].digits_of(codes)) {
    if is_supplied { kept.push(codes[at]) }
  }

  kept
}

fn Space.codes_in_stock(self, start: Size, end: Size) -> List<u32> {
  require start <= end <= @code_count
  claim is_rising(result) and every code: u32 {
    result.has(code) == (start <= code < end and @has_stock(code))
  }

  all = List.filled_by(end - start, at => u32(start + at))
  prove every code in start..end { all[code - start] == code }
  if @stocks.is_empty() { return all }

  digits = @variables.map(variable => variable.digit())
  var codes = List<u32>(), cards = List<Int>()
  for at, code in all {
    invariant every other: u32 {
      codes.has(other) == (start <= other < start + at and @has_stock(other))
    }

    if @is_in_stock(code, digits, edit cards) { codes.push(code) }
  }

  codes
}

// `cards` is scratch space.
inline fn Space.is_in_stock(self, code: u32, digits: [Digit], edit cards: List<Int>) -> Bool {
  proved require digits.size == @variables.size
  proved require every index in 0..digits.size {
    digits[index].reads(@variables[index].stride, @variables[index].radix)
  }

  claim result == @has_stock(code)

  for stock in @stocks {
    cards.clear()
    for index in stock.first..stock.end {
      invariant cards == range_list(stock.first, index).map(each => @digit(each, code))

      cards.push(digits[index].of(code))
    }

    if not stock.can_deal(cards) { return false }
  }

  true
}

inline fn Stock.can_deal(self, cards: [Int]) -> Bool {
  claim result == @has_enough(cards)

  for card in cards {
    if cards.count(other => other == card) > @copies[card] { return false }
  }

  true
}

// Returns one variable's value under each of the codes.
pub simd fn Space.values(self, index: Size, codes: [u32]) -> List<Int> {
  claim result.size == codes.size
    and every at in 0..codes.size { result[at] == @value(index, codes[at]) }

  stride = @variables[index].stride
  [first, .., last] = codes else return @decode(index, codes)
  if last < first or 8 * Int((last - first) / stride + 1) > codes.size {
    return @decode(index, codes)
  }

  // The value only changes at a multiple of the stride, so decode one code from each run.
  starts = run_starts(codes, stride)
  var values = List<Int>()
  values.reserve_exact(codes.size)
  for run, value in @decode(index, starts.map(at => codes[at])) {
    invariant values.size == run_start(starts, run, codes.size)

    end = starts.get(run + 1) else codes.size
    prove every at in starts[run]..end {
      at < codes.size and value == @value(index, codes[at])
    } by {
      same_run_same_value(self, index, codes[at], codes[starts[run]])
    }

    values.grow_to(end, value)
  }

  values
}

// Returns the position of each code that starts another multiple of the stride.
inline fn run_starts(codes: [u32], stride: u32) -> List<Int> {
  require stride > 0
  claim are_runs(result, codes, stride, codes.size)

  var starts = List<Int>(), low = u32(0)
  for at, code in codes {
    invariant at == 0 or low == stride * run_of(codes[at - 1], stride)

    if at == 0 or code < low or code - low >= stride {
      starts.push(at)
      low = code - code % stride
    }
  }

  starts
}

simd fn Space.decode(self, index: Size, codes: [u32]) -> List<Int> {
  claim result.size == codes.size
    and every at in 0..codes.size { result[at] == @value(index, codes[at]) }

  variable = @variables[index]
  var positions = variable.digits_of(codes)

  // A dealt card's digit is its position among the cards that were left. Putting the earlier cards
  // back, the latest first, turns that into its position in the whole deck.
  first = index - variable.dealt_before
  for earlier in reverse first..index {
    invariant every at in 0..codes.size {
      @put_back(positions[at], first, earlier, codes[at]) == @position(index, codes[at])
    }

    skip_card(edit positions, @variables[earlier].digit(), codes)
  }

  match variable.deck {
    :run(low, _) => positions.map(position => low + position)
    :listed(cards) => positions.map(position => cards[position])
    :dealt(deal, name) => deal.values(name, positions)
  }
}

inline fn skip_card(edit positions: [u32], digit: Digit, codes: [u32]) {
  require positions.size == codes.size
  claim every at in 0..codes.size {
    positions[at] == (old positions)[at] + Int((old positions)[at] >= digit.value_in(codes[at]))
  }

  for at, edit position in positions { position += u32(position >= digit.of(codes[at])) }
}

fn Variable.digit(self) -> Digit { Digit.new(@stride, @radix) }

inline fn Variable.digits_of(self, codes: [u32]) -> List<u32> {
  digit = @digit()
  codes.map(code => digit.of(code))
}

fn Deck.size(self) -> Size {
  match self {
    :run(_, count) => count
    :listed(cards) => cards.size
    :dealt(deal, _) => deal.count
  }
}
