import ./space { Space }

type Card = Int where 0 <= it <= 6
type Cards = List<Card> where 1 <= it.size <= 7
type Few = Int where 1 <= it <= 3
type Sizes = List<Few> where 1 <= it.size <= 3

// Each name's cards.
type Dealt = List<List<Int>>

fn deal_of(cards: [Int], sizes: [Int]) -> Frozen<Deal> {
  var deck = Map<Int, Int>()
  for card in cards { deck.increment(card) }
  Frozen.of(Deal.new(deck, sizes.map(size => HandSize(size))))
}

// Reads the deal that starts at the variable `first`, under each code that can be supplied.
fn read_all(space: Space, deal: Deal, first: Size = 0) -> List<Dealt> {
  codes = space.codes_in(0, space.code_count)
  columns = List.filled_by(deal.name_count(), name => {
    own = deal.hands_of(name)
    space.values(first + name, codes)
      .map(value => if own.size == 1 { List.filled(1, value) } else { own.cards(value) })
  })

  List.filled_by(codes.size, at => columns.map(column => copy column[at]))
}

// Returns every order in which some cards could come out of the deck.
fn orders(cards: [Int], count: Int) -> List<List<Int>> {
  if count == 0 { return [[]] }
  var found = List<List<Int>>()
  for at, card in cards {
    for rest in orders(cards[..at] + cards[at + 1..], count - 1) { found.push([card] + rest) }
  }

  found
}

// Deals in every order, and then forgets each hand's.
fn plain_deals(cards: [Int], sizes: [Int]) -> List<Dealt> {
  places = cards.map(card => Int(cards.find(card) else panic("it's in the deck")))
  deals = orders(places, sizes.sum()).map(order => {
    List.filled_by(sizes.size, name => order[sizes[..name].sum()..sizes[..name + 1].sum()].sorted())
  })

  Set.of(deals).keys().sorted().map(deal => deal.map(hand => hand.map(place => cards[place])))
}

test "each different deal has one code, in the deck's order" (
  deck: Cards,
  few: Sizes,
  has_repeats: Bool,
) {
  listed = deck.map(card => Int(card))
  cards = if has_repeats {
    listed
  } else {
    Set.of(listed + [9, 8, 7]).keys().first_items(7).map(card => card)
  }

  sizes = few.map(size => Int(size))
  if sizes.sum() > cards.size {
    expect deal_of(cards, sizes) fails :too_few_cards
    return
  }

  var space = Space.new()
  deal = deal_of(cards, sizes)
  space.deal_hands(deal)
  expected = plain_deals(cards, sizes)
  expect read_all(space, deal) == expected
  expect space.code_count
    == if Set.of(cards).size == cards.size {
      expected.size
    } else {
      var count = 1
      for size in sizes { count *= plain_deals(cards, [size]).size }
      count
    }
}

test "a deal combines in every way with the draws around it" {
  cards = each([3, 1, 2, 5, 4], [3, 1, 3, 1, 4])
  deal = deal_of(cards, [2, 1, 2])
  var space = Space.new()
  space.deal(2, :listed([7, 7, 8]))
  space.deal_hands(deal)
  space.choose(1, :run(0, 20))
  once = plain_deals(cards, [2, 1, 2]).flat_map(dealt => List.filled(20, dealt))
  expect read_all(space, deal, 2) == once + once + once
}

test "a later draw can have rows, unless the deal can run short" {
  (cards, has_rows) = each(([3, 1, 2], true), ([3, 1, 3], false))
  var space = Space.new()
  space.deal_hands(deal_of(cards, [2, 1]))
  space.choose(1, :run(0, 20))
  expect (space.axis() is not none) == has_rows
}

test "only the different deals count toward the limit" {
  cards = List.filled_by(23, card => card)
  expect deal_of(cards[..13], [4, 4, 4]).count == 450_450
  expect deal_of(cards[..20], [20]).count == 1
  expect deal_of(cards[..21], [7, 7, 7]).count == 399_072_960
  expect deal_of(cards, [7, 7, 7]) fails :too_many_worlds
}
