type Card = Int where 0 <= it <= 5
type Cards = List<Card> where 1 <= it.size <= 5
type HandSize = Int where 1 <= it <= 4

fn Space.rows(self) -> List<List<Int>> {
  @codes_in(0, @code_count).map(code => {
    List.filled_by(@variables.size, index => @values(index, [code])[0])
  })
}

// Deals by taking each card out in turn, so equal cards give the same hand more than once.
fn plain_deals(cards: [Int], count: Int) -> List<List<Int>> {
  if count == 0 { return [[]] }
  var deals = List<List<Int>>()
  for at, card in cards {
    for rest in plain_deals(cards[..at] + cards[at + 1..], count - 1) { deals.push([card] + rest) }
  }

  deals
}

test "a deal has every hand once" (deck: Cards, count: HandSize) {
  cards = deck.map(card => Int(card))
  var space = Space.new()
  if count > cards.size {
    expect space.deal(count, :listed(cards)) fails :too_few_cards
    return
  }

  space.deal(count, :listed(cards))
  expect space.rows().sorted() == Set.of(plain_deals(cards, count)).keys().sorted()
}

test "a deck with no repeats wastes no codes" {
  var space = Space.new()
  space.deal(5, :run(1, 5))
  expect space.code_count == 120 and space.rows() == plain_deals([1, 2, 3, 4, 5], 5)
}

test "separate draws combine in every way, and a repeated option counts once" {
  var space = Space.new(), expected = List<List<Int>>()
  space.choose(1, :listed([7, 3, 7]))
  space.deal(2, :run(-1, 2))
  space.deal(2, :listed([4, 4, 5]))
  space.pick([[1, 10], [2, 20], [1, 10]])
  for chosen in [7, 3] {
    for (a, b) in [(-1, 0), (0, -1)] {
      for (c, d) in [(4, 4), (4, 5), (5, 4)] {
        for row in [1, 2] { expected.push([chosen, a, b, c, d, row, 10 * row]) }
      }
    }
  }

  expect space.rows() == expected
}

test "the last code can be read, and one more is refused" {
  var space = Space.new()
  space.choose(1, :run(1, 2))
  space.choose(1, :run(1, max_codes / 2))
  expect space.values(0, [max_codes - 1]) == [2]
  expect space.values(1, [max_codes - 1]) == [max_codes / 2]

  var larger = Space.new()
  expect larger.choose(1, :run(1, max_codes + 1)) fails :too_many_worlds
}

test "multiplying finds the same digit as dividing" (code: u32, stride: u32, radix: u32) {
  step = max(stride, 1)
  base = radix.clamp(1, u32.max_value() / step)
  for near in [code, code - code % step, max(code - code % step, 1) - 1, u32.max_value()] {
    expect Digit.new(step, base).of(near) == near / step % base
  }
}

test "a view is only read from the codes if it's whole digits, in at most two runs" {
  var space = Space.new()
  space.choose(3, :run(0, 10))
  space.deal(2, :run(0, 5))
  space.pick([[1, 1], [1, 2]])
  expect space.digits_for([4, 0, 3, 1]).map(((high, low)) => (high.radix, low.radix)) == (100, 20)
  expect space.digits_for([0, 2, 4]) is none and space.digits_for([5]) is none

  space.choose(1, :run(0, 3))
  expect space.digits_for([0, 2, 7]) is none
}
